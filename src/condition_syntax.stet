// Reads a branching condition. `not` binds most tightly, then `and`, and then `or`.
import scan { Scanner }
import ./questionnaire { Comparison, Condition, Operator, Questionnaire, Value }
import ./syntax { eat_keyword, read_gap, read_number, read_word }

// A condition can only name the `earlier` questions, so a path never depends on itself.
pub fn read_condition(edit input: Scanner, earlier: Questionnaire) -> Condition {
  read_alternatives(edit input, earlier, is_in_anyone: false) catch TooDeep(_) {
    fail input.error("the condition is nested too deeply")
  }
}

fn read_alternatives(edit input: Scanner, earlier: Questionnaire, is_in_anyone: Bool) -> Condition {
  var parts: List<Condition> = [read_conjunction(edit input, earlier, is_in_anyone)]
  while eat_keyword(edit input, "or") {
    parts.push(read_conjunction(edit input, earlier, is_in_anyone))
  }

  if parts is [only] { only } else { :any_of(parts) }
}

fn read_conjunction(edit input: Scanner, earlier: Questionnaire, is_in_anyone: Bool) -> Condition {
  var parts: List<Condition> = [read_term(edit input, earlier, is_in_anyone)]
  while eat_keyword(edit input, "and") { parts.push(read_term(edit input, earlier, is_in_anyone)) }
  if parts is [only] { only } else { :all_of(parts) }
}

fn read_term(edit input: Scanner, earlier: Questionnaire, is_in_anyone: Bool) -> Condition {
  // 500 levels, and the comparison inside them. This keeps everything that walks a condition well
  // inside the stack.
  max_depth 501

  if eat_keyword(edit input, "not") {
    return :negated(read_term(edit input, earlier, is_in_anyone))
  }

  if eat_keyword(edit input, "anyone") {
    // Each level would multiply the work by the household's size, and could say nothing new.
    if is_in_anyone { fail input.error("anyone(...) can't be inside another") }
    input.expect_token("(")
    inner = read_alternatives(edit input, earlier, is_in_anyone: true)
    input.expect_token(")")
    return :anyone(inner)
  }

  if not input.eat_token("(") { return :compare(read_comparison(edit input, earlier)) }
  inner = read_alternatives(edit input, earlier, is_in_anyone)
  input.expect_token(")")
  inner
}

fn read_comparison(edit input: Scanner, earlier: Questionnaire) -> Comparison {
  name = read_word(edit input, "a question's name")
  question = earlier.find(name) else fail input.error("no earlier question is named {name}")
  operator = read_operator(edit input)
  if read_gap(edit input) is some(gap) {
    if operator is not :equals | :differs {
      fail input.error("a gap has no order, so test it with = or !=")
    }

    return Comparison { question, operator, value: :gap(gap) }
  }

  kind = earlier.questions[question].kind
  value: Value = match kind {
    :number(bounds) => {
      number = read_number(edit input)
      if not bounds.can_satisfy(operator, number) {
        fail input.error(
          "{name} {operator.symbol} {number} can never hold, since {name} is {kind.describe()}"
        )
      }

      :number(number)
    }
    :choice(choices) => {
      if operator is not :equals | :differs {
        fail input.error("{name} is a choice, so test it with = or !=")
      }

      choice = read_word(edit input, "a choice")
      if not choices.has(choice) { fail input.error("{name} is {kind.describe()}") }
      :text(choice)
    }
    :text => fail input.error("{name} is free text, which can only be compared with a gap")
  }

  Comparison { question, operator, value }
}

fn read_operator(edit input: Scanner) -> Operator {
  for operator in Operator.all {
    if input.eat_token(operator.symbol) { return operator }
  }

  fail input.error("expected =, !=, <, <=, > or >=")
}
