// Reads a questionnaire from the format that README.md describes.
import scan { Scanner }
import ./condition_syntax { read_condition }
import ./questionnaire { Bounds, Condition, Kind, Question, Questionnaire, Scope }
import ./syntax { BadLine, eat_keyword, read_number, read_quoted, read_word }

// A section that has begun, and hasn't ended yet.
data Section { line_number: Int, condition: Condition }

pub fn parse(text: Str) -> Questionnaire {
  var form = Questionnaire.new(), sections = List<Section>()
  syntax.each_statement(text, (line, edit input) => {
    if eat_keyword(edit input, "section") {
      if not eat_keyword(edit input, "if") { fail input.error("expected `if`") }
      sections.push(Section {
        line_number: line.number,
        condition: read_condition(edit input, form),
      })
    } else if eat_keyword(edit input, "end") {
      if sections.pop() is none { fail input.error("there's no section to end") }
    } else {
      form.add(read_question(edit input, form, sections))
    }
  })

  if sections.last() is some(section) {
    fail BadLine { number: section.line_number, message: "this section has no `end`" }
  }

  if form.questions.is_empty() {
    fail BadLine { number: 1, message: "there are no questions" }
  }

  form
}

fn read_question(edit input: Scanner, earlier: Questionnaire, sections: [Section]) -> Question {
  is_required = eat_keyword(edit input, "required")
  starts = if is_required {
    "`household` or `person`"
  } else {
    "`household`, `person`, `required`, `section` or `end`"
  }

  scope = Scope.from_name(read_word(edit input, starts)) else fail input.error("expected {starts}")
  name = read_word(edit input, "the question's name")
  if name is "not" | "anyone" { fail input.error("a question can't be named {name}") }
  if earlier.find(name) is not none { fail input.error("there's already a question named {name}") }
  prompt = read_quoted(edit input, "the question's wording")
  kind = read_kind(edit input)

  var conditions = sections.map(section => section.condition)
  if eat_keyword(edit input, "if") { conditions.push(read_condition(edit input, earlier)) }
  if scope == :household {
    for position in conditions.flat_map(part => part.tested_questions(looks_in_anyone: false)) {
      tested = earlier.questions[position]
      if tested.scope == :person {
        fail input.error(
          "{name} is about the household, so it needs anyone(...) to test {tested.name}"
        )
      }
    }
  }

  Question { name, prompt, scope, kind, conditions, is_required }
}

fn read_kind(edit input: Scanner) -> Kind {
  if eat_keyword(edit input, "text") { return :text }
  if eat_keyword(edit input, "number") {
    low = read_number(edit input)
    input.expect_token("..")
    high = read_number(edit input)
    if low > high { fail input.error("no number is in {low}..{high}") }
    return :number(Bounds { low, high })
  }

  if not eat_keyword(edit input, "choice") {
    fail input.error("expected `number`, `choice` or `text`")
  }

  var choices = List<Text>()
  loop {
    choice = read_word(edit input, "a choice")
    if choices.has(choice) { fail input.error("{choice} is listed twice") }
    choices.push(choice)
    if not input.eat_token(",") { break }
  }

  if choices.size < 2 {
    fail input.error("a question needs two or more choices, with a comma (,) between them")
  }

  :choice(choices)
}
