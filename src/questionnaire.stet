// The questionnaire that the statistics office supplies. Every tablet has the same one.
import ./rules

// Whether a question is asked once, or once for each member.
pub type Scope = household | person

pub data Bounds { low: Int, high: Int } where low <= high
pub type Choices = List<Text> where it.size >= 2
pub type Kind = number(Bounds) | choice(Choices) | text

// Why somebody who was asked gave no ordinary answer.
pub type Gap = refused | unknown

pub fn Gap.describe(self) -> Text { "({@name})" }

pub const gap_spellings: List<Text> = Gap.all.map(gap => gap.describe())

// An answer. A choice is held as its text.
pub type Value = number(Int) | text(Text) | gap(Gap)

// A symbol comes before any other that it starts with, since they're tried in order.
pub table Operator | symbol: Str {
  at_most          | "<="
  at_least         | ">="
  differs          | "!="
  below            | "<"
  above            | ">"
  equals           | "="
}

// Tests the answer to an earlier question. Only numbers are tested for their order.
pub data Comparison { question: Size, operator: Operator, value: Value }

pub type Condition =
  | compare(Comparison)
  | negated(Condition)
  | all_of(List<Condition>)
  | any_of(List<Condition>)
  | anyone(Condition)  // It holds for some member of the household.

// Says whether any part of the condition tests this question.
pub spec fn tests(condition: Condition, question: Int) -> Bool {
  match condition {
    :compare(comparison) => comparison.question == question
    :negated(inner) | :anyone(inner) => tests(inner, question)
    :all_of(parts) | :any_of(parts) => any part in parts { tests(part, question) }
  }
}

pub fn Condition.tested_questions(self, looks_in_anyone: Bool) -> List<Size> {
  claim if looks_in_anyone {
    every question: Size { result.has(question) == tests(self, question) }
  }

  match self {
    :compare(comparison) => [comparison.question]
    :negated(inner) => inner.tested_questions(looks_in_anyone)
    :all_of(parts) | :any_of(parts) =>
      parts.flat_map(part => part.tested_questions(looks_in_anyone))
    :anyone(inner) => if looks_in_anyone { inner.tested_questions(looks_in_anyone) } else { [] }
  }
}

pub data Question {
  name: Text,
  prompt: Text,
  scope: Scope,
  kind: Kind,
  conditions: List<Condition> = [],  // It applies if all of them hold: its sections', then its own.
  is_required: Bool = false,         // Only a supervisor's gap will do in place of a usable answer.
  controls_path: Bool = false,       // Some condition tests its answer.
}

// Questions are asked in this order, and other modules refer to them by position.
pub type Questionnaire { pub readonly questions: List<Question> = [] }
  // A question is marked as controlling the path exactly when some condition tests it.
  claim every position, question in @questions {
    question.controls_path == any other in @questions { depends_on(other, position) }
  }

  // A condition tests only earlier questions, so a path never depends on itself.
  claim every position, question in @questions {
    every tested: Size {
      if depends_on(question, tested) { tested < position }
    }
  }

pub spec fn depends_on(question: Question, other: Int) -> Bool {
  any condition in question.conditions { tests(condition, other) }
}

pub fn Questionnaire.new() -> Questionnaire { Questionnaire {} }

pub fn Questionnaire.add(edit self, take question: Question) {
  require not question.controls_path
  claim @questions.size == (old @questions).size + 1 and @questions.last() == old question

  // Earlier questions change only by being marked.
  claim every position, before in old @questions {
    before == Question { ..@questions[position], controls_path: before.controls_path }
  }

  tested = question.conditions.flat_map(part => part.tested_questions(looks_in_anyone: true))
  prove every position: Size { tested.has(position) == depends_on(question, position) }
  for done, position in tested {
    invariant every earlier in tested[..done] { earlier < @questions.size }
    invariant every at, before in old @questions {
      @questions[at]
        == Question { ..before, controls_path: before.controls_path or tested[..done].has(at) }
    }

    @questions[position].controls_path = true
  }

  @questions.push(question)
}

pub fn Questionnaire.find(self, name: Str) -> Size? {
  @questions.find_where(question => question.name == name)
}

pub fn Kind.allows(self, value: Value) -> Bool {
  value is :gap(_) or match self {
    :number(bounds) => value is :number(n) and bounds.low <= n <= bounds.high
    :choice(choices) => value is :text(text) and choices.has(text)
    :text => value is :text(_)
  }
}

// Says whether any number within the bounds, compared with `other`, makes the comparison true.
pub fn Bounds.can_satisfy(self, operator: Operator, other: Int) -> Bool {
  claim result == any answer: Int { @is_satisfied_by(answer, operator, other) }

  // If any answer does, then one of these does.
  prove (any answer: Int { @is_satisfied_by(answer, operator, other) })
    == (@is_satisfied_by(@low, operator, other)
      or @is_satisfied_by(@high, operator, other)
      or @is_satisfied_by(other, operator, other))

  match operator {
    :equals => @low <= other <= @high
    :differs => @low != other or @high != other
    :below => @low < other
    :at_most => @low <= other
    :above => @high > other
    :at_least => @high >= other
  }
}

spec fn Bounds.is_satisfied_by(self, answer: Int, operator: Operator, other: Int) -> Bool {
  Kind.number(self).allows(:number(answer)) and rules.satisfies(:number(answer), Comparison {
    question: 0,
    operator,
    value: :number(other),
  })
}

pub fn Kind.describe(self) -> Text {
  match self {
    :number(bounds) => "a number from {bounds.low} to {bounds.high}"
    :choice(choices) => "one of {choices.join(", ")}"
    :text => "any text"
  }
}

// Returns the conditions as a questionnaire would have them, joined by "and".
pub fn Questionnaire.describe(self, conditions: [Condition]) -> Text {
  if conditions is [only] { return @describe_one(only) }
  conditions
    .map(part => if part is :any_of(_) { "({@describe_one(part)})" } else { @describe_one(part) })
    .join(" and ")
}

fn Questionnaire.describe_one(self, condition: Condition) -> Text {
  match condition {
    :compare(comparison) => {
      name = @questions[comparison.question].name
      "{name} {comparison.operator.symbol} {comparison.value.describe()}"
    }
    :negated(inner) => "not ({@describe_one(inner)})"
    :all_of(parts) => @describe(parts)
    :any_of(parts) => parts.map(part => @describe_one(part)).join(" or ")
    :anyone(inner) => "anyone({@describe_one(inner)})"
  }
}

pub fn Value.describe(self) -> Text {
  match self {
    :number(n) => "{n}"
    :text(text) if gap_spellings.has(text) => "\"{text}\""  // It isn't a gap.
    :text(text) => text
    :gap(gap) => gap.describe()
  }
}
