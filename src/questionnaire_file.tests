import random
import server/scenarios { CommandResult }
import ./model
import ./story

fn problem(text: Str) -> Text {
  _ = parse(text) catch e { return "{e.number}: {e.message}" }
  "none"
}

test "each kind of question is read" {
  form = parse("""
    # A comment, and then a blank line.

    household tenure "Is it ""yours"", #1?" choice owned, rented  # Another comment.
    person balance "Balance?" number -5..120
    person job "Job?" text
    """)
  expect form.questions == [
    Question {
      name: "tenure",
      prompt: `Is it "yours", #1?`,
      scope: :household,
      kind: :choice(["owned", "rented"]),
    },
    Question {
      name: "balance",
      prompt: "Balance?",
      scope: :person,
      kind: :number(Bounds { low: -5, high: 120 }),
    },
    Question { name: "job", prompt: "Job?", scope: :person, kind: :text },
  ]
}

test "a byte-order mark and CR LF are accepted" {
  expect problem("\u{feff}person a \"A?\" text\r\nperson b \"B?\" text\r\n") == "none"
}

test "names and choices may be in any alphabet" {
  text = "person noté \"A?\" choice sí, नहीं\nperson b \"B?\" text if noté = नहीं"
  expect problem(text) == "none"
}

test problem {
  `people a "A?" text`                   => "1: expected `household`, `person`, `required`, `section` or `end`"
  "required section if a = 1"            => "1: expected `household` or `person`"
  `required required person a "A?" text` => "1: expected `household` or `person`"
  `required person required "A?" text`   => "none"
  `person "A?" text`                     => "1: expected the question's name"
  `person not "A?" text`                 => "1: a question can't be named not"
  "section a = 1"                        => "1: expected `if`"
  ""                                     => "1: there are no questions"
  `person a A? text`                     => "1: expected the question's wording, in quotes"
  `person a "A? text`                    => "1: a quote isn't closed"
  `person a " " text`                    => "1: expected the question's wording between the quotes"
  "person a \"\u{1b}[2J\" text"          => "1: quoted text can't have control characters"
  `person a "A?" date`                   => "1: expected `number`, `choice` or `text`"
  `person a "A?" number 5..4`            => "1: no number is in 5..4"
  `person a "A?" number 0..99999999999999999999` => "1: expected a whole number"
  `person a "A?" choice x, x`            => "1: x is listed twice"
  `person a "A?" choice x, y z`          => "1: unexpected `z`"
  `person a "A?" choice x`               => "1: a question needs two or more choices, with a comma (,) between them"
  `person a "A?" choice x y`             => "1: a question needs two or more choices, with a comma (,) between them"
  "person a \"A?\" text\nhousehold a \"B?\" text" => "2: there's already a question named a"
}

const three_questions = """
  person age "Age?" number 0..120
  person works "Works?" choice yes, no
  person job "Job?" text

  """

// Reads these lines after three questions, and returns the last question's condition or the
// problem.
fn last_condition(lines: Str) -> Text {
  form = parse(three_questions + lines) catch e { return "{e.number}: {e.message}" }
  form.describe(form.questions[form.questions.size - 1].conditions)
}

fn condition(text: Str) -> Text { last_condition("person last \"Last?\" text if {text}") }

test condition {
  "age>=15"                                => "age >= 15"
  "(age < 5) or (age > 9 and works != no)" => "age < 5 or age > 9 and works != no"
  "(age < 5 or age > 9) and works = no"    => "(age < 5 or age > 9) and works = no"
  "not age <= 5 and anyone(works = yes)"   => "not (age <= 5) and anyone(works = yes)"
  "last = 1"                               => "4: no earlier question is named last"
  "age 1"                                  => "4: expected =, !=, <, <=, > or >="
  "age = yes"                              => "4: expected a whole number"
  "works = maybe"                          => "4: works is one of yes, no"
  "works < yes"                            => "4: works is a choice, so test it with = or !="
  "job = cook"                             => "4: job is free text, which can only be compared with a gap"
  `job = "(refused)"`                      => "4: job is free text, which can only be compared with a gap"
  "job != (unknown) or (age=(refused))"    => "job != (unknown) or age = (refused)"
  "not anyone(works = (refused))"          => "not (anyone(works = (refused)))"
  "age = (5)"                              => "4: expected (refused) or (unknown)"
  "anyone(anyone(age = 1))"                => "4: anyone(...) can't be inside another"
}

expect condition("(".repeat(500) + "age = 1" + ")".repeat(500)) == "age = 1"
expect condition("(".repeat(100_000)) == "4: the condition is nested too deeply"

test "any way of nesting may go 500 deep, and no deeper" (seed: Int) {
  var rng = random.new(seed), text = "age = 1"
  anyone_at = rng.below(1000)
  for depth in 0..500 {
    text = match rng.below(3) {
      _ if depth == anyone_at => "anyone({text})"
      0 => "not {text}"
      1 => "(age = 2 or {text})"
      else => "(age = 2 or age = 3 and {text})"
    }
  }

  expect condition(text).contains("age = 1")
  expect condition("({text})") == "4: the condition is nested too deeply"
}

test "a comparison is refused exactly when no number that its question allows makes it true" {
  (low, high) = each(
    (0, 99),
    (-3, -2),
    (5, 5),
    (Int.min_value() + 1, Int.min_value() + 2),
    (Int.max_value() - 2, Int.max_value() - 1),
  )
  sign = each("=", "!=", "<", "<=", ">", ">=")
  other =
    each(Int.min_value(), low - 1, low, low + 1, high - 1, high, high + 1, 150, Int.max_value())
  found = problem("person n \"N?\" number {low}..{high}\nperson b \"B?\" text if n {sign} {other}")
  expect found
    == if model.can_hold(low, high, sign, :number(other)) {
      "none"
    } else {
      "2: n {sign} {other} can never hold, since n is a number from {low} to {high}"
    }
}

test "a comparison that can never hold is refused wherever it stands" {
  refusal = "4: age > 120 can never hold, since age is a number from 0 to 120"
  text = each("not age > 120", "age = 1 or age > 120", "age > 120 and age = 1", "anyone(age > 120)")
  expect condition(text) == refusal
  expect last_condition("section if {text}\nend") == refusal
}

test "no kind of question is tested for its order against a gap" {
  text =
    "{each("age", "works", "job")} {each("<", "<=", ">", ">=")} {each("(refused)", "(unknown)")}"
  expect condition(text) == "4: a gap has no order, so test it with = or !="
}

test "a question has the conditions of the sections that it's in" {
  nested = "section if age < 5 or age > 9\nsection if works = yes\n"
  last = "person last \"Last?\" text if age != 3\n"
  expect last_condition("{nested}{last}end\nend")
    == "(age < 5 or age > 9) and works = yes and age != 3"
  expect last_condition("{nested}end\nend\n{last}") == "age != 3"
  expect last_condition("{nested}{last}end") == "4: this section has no `end`"
  expect last_condition("end") == "4: there's no section to end"
}

test "a household's question tests a person's answer only through anyone" {
  last = "household last \"Last?\" text"
  refusal = "last is about the household, so it needs anyone(...) to test age"
  expect last_condition("{last} if anyone(age < 5)") == "anyone(age < 5)"
  expect last_condition("{last} if not age < 5") == "4: {refusal}"
  expect last_condition("section if age < 5\n{last}\nend") == "5: {refusal}"

  // It may be in any of the question's conditions, and in any part of one.
  (fair, unfair) = ("anyone(works = no)", "age < 5")
  (first, second) = each((fair, unfair), (unfair, fair))
  expect last_condition("section if {first}\n{last} if {second}\nend") == "5: {refusal}"
  expect last_condition("{last} if {first} {each("and", "or")} {second}") == "4: {refusal}"
}

test "a question controls the path if a condition tests it" {
  form = parse(three_questions + `household last "Last?" text if not anyone(works = no)`)
  expect form.questions.map(question => question.controls_path) == [false, true, false, false]
}

test "a comment doesn't swallow choices, or lines that end in a lone CR" {
  expect problem(`person a "A?" choice Java, C#, Go`)
    == "1: a comment needs a space on each side of its #, and text with a # needs quotes"
  expect problem("person a \"A?\" text # First.\rperson b \"B?\" text\r")
    == "1: a line has to end in LF or CR LF"
}

test "a choice or a question's name is the same however its accents were typed" {
  expect problem("person a \"A?\" choice s\u{ed}, si\u{301}") == "1: s\u{ed} is listed twice"
  expect problem("person \u{e9} \"A?\" choice x, y\nperson b \"B?\" text if e\u{301} = x") == "none"
}

test "a comparison that can never hold is refused by each command that reads it" with scenarios {
  form = """
    person age "How old?" number 0..99
    section if age >= 150
      person works "Any work?" choice yes, no
    end
    """
  expect story.command(each("check form", "simulate form"), form) == CommandResult {
    exit_code: 1,
    stderr: "survey: form:2: age >= 150 can never hold, since age is a number from 0 to 99\n",
  }
}

test "each comparison is judged alone, for whether it can hold" with scenarios {
  form = """
    person age "How old?" number 0..99
    person a "A?" text if age >= 99
    person b "B?" text if age != 150
    person c "C?" text if age < 5 and age > 15
    """
  expect story.command("check form", form) == CommandResult {
    stdout: """
      age  person  a number from 0 to 99
      a    person  any text               if age >= 99
      b    person  any text               if age != 150
      c    person  any text               if age < 5 and age > 15

      """,
  }
}

test "choices that no comma separates are refused" with scenarios {
  expect story.command("check form", `person works "Any work?" choice はい、いいえ`)
    == CommandResult {
      exit_code: 1,
      stderr: "survey: form:1: a question needs two or more choices, with a comma (,) between them\n",
    }
}

test "a gap can't be tested for its order" with scenarios {
  form = """
    required person age "How old?" number 0..99
    person works "Any work?" choice yes, no if age >= (unknown)
    """
  expect story.command("check form", form) == CommandResult {
    exit_code: 1,
    stderr: "survey: form:2: a gap has no order, so test it with = or !=\n",
  }
}

test "nested sections' conditions are listed in full, from a file with a byte-order mark and CR LF"
    with scenarios {
  lines = """
    person age "How old?" number 0..99
    person works "Any work?" choice yes, no
    section if age < 5 or age > 9
      section if works = yes  # Inner.
        person job "What job?" text if not age = 20
      end
    end
    household help "Any help?" choice yes, no if anyone((age < 5) or (age > 80 and works = no))

    """
  expect story.command("check form", "\u{feff}" + lines.replace("\n", "\r\n")) == CommandResult {
    stdout: """
      age    person     a number from 0 to 99
      works  person     one of yes, no
      job    person     any text               if (age < 5 or age > 9) and works = yes and not (age = 20)
      help   household  one of yes, no         if anyone(age < 5 or age > 80 and works = no)

      """,
  }
}

test "a household's question is refused in a section that tests a person" with scenarios {
  form = """
    person age "How old?" number 0..99
    section if age < 5
      household care "Any childcare?" choice yes, no
    end
    """
  expect story.command("check form", form) == CommandResult {
    exit_code: 1,
    stderr: "survey: form:3: care is about the household, so it needs anyone(...) to test age\n",
  }
}
