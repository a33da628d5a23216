// The questionnaire that the statistics office supplies. Every tablet has the same one.

// Whether a question is asked once, or once for each member.
pub type Scope = household | person

pub data Bounds { low: Int, high: Int } where low <= high
pub type Choices = List<Text> where it.size > 0
pub type Kind = number(Bounds) | choice(Choices) | text

// An answer. A choice is held as its text.
pub type Value = number(Int) | text(Text)

pub data Question { name: Text, prompt: Text, scope: Scope, kind: Kind }

// Questions are asked in this order, and other modules refer to them by position.
pub data Questionnaire { questions: List<Question> = [] }

pub fn Questionnaire.find(self, name: Str) -> Size? {
  @questions.find_where(question => question.name == name)
}

pub fn Kind.allows(self, value: Value) -> Bool {
  match self {
    :number(bounds) => value is :number(n) and bounds.low <= n <= bounds.high
    :choice(choices) => value is :text(text) and choices.has(text)
    :text => value is :text(_)
  }
}

pub fn Kind.describe(self) -> Text {
  match self {
    :number(bounds) => "a number from {bounds.low} to {bounds.high}"
    :choice(choices) => "one of {choices.join(", ")}"
    :text => "any text"
  }
}
