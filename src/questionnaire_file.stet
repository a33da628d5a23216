// Reads a questionnaire from the format that README.md describes.
import scan { Scanner }
import ./questionnaire { Bounds, Kind, Question, Questionnaire, Scope }
import ./syntax { eat_keyword, read_number, read_quoted, read_word }

pub fn parse(text: Str) -> Questionnaire {
  var form = Questionnaire {}
  syntax.each_statement(text, (_, edit input) => {
    form.questions.push(read_question(edit input, form))
  })

  if form.questions.is_empty() {
    fail syntax.BadLine { number: 1, message: "there are no questions" }
  }

  form
}

fn read_question(edit input: Scanner, earlier: Questionnaire) -> Question {
  starts = "`household` or `person`"
  scope = Scope.from_name(read_word(edit input, starts)) else fail input.error("expected {starts}")
  name = read_word(edit input, "the question's name")
  if earlier.find(name) is not none { fail input.error("there's already a question named {name}") }
  prompt = read_quoted(edit input, "the question's wording")
  Question { name, prompt, scope, kind: read_kind(edit input) }
}

fn read_kind(edit input: Scanner) -> Kind {
  if eat_keyword(edit input, "text") { return :text }
  if eat_keyword(edit input, "number") {
    low = read_number(edit input)
    input.expect_token("..")
    high = read_number(edit input)
    if low > high { fail input.error("no number is in {low}..{high}") }
    return :number(Bounds { low, high })
  }

  if not eat_keyword(edit input, "choice") {
    fail input.error("expected `number`, `choice` or `text`")
  }

  var choices = List<Text>()
  loop {
    choice = read_word(edit input, "a choice")
    if choices.has(choice) { fail input.error("{choice} is listed twice") }
    choices.push(choice)
    if not input.eat_token(",") { return :choice(choices) }
  }
}
