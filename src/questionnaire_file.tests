fn problem(text: Str) -> Text {
  _ = parse(text) catch e { return "{e.number}: {e.message}" }
  "none"
}

test "each kind of question is read" {
  form = parse("""
    # A comment, and then a blank line.

    household tenure "Is it ""yours"", #1?" choice owned, rented  # Another comment.
    person balance "Balance?" number -5..120
    person job "Job?" text
    """)
  expect form.questions == [
    Question {
      name: "tenure",
      prompt: `Is it "yours", #1?`,
      scope: :household,
      kind: :choice(["owned", "rented"]),
    },
    Question {
      name: "balance",
      prompt: "Balance?",
      scope: :person,
      kind: :number(Bounds { low: -5, high: 120 }),
    },
    Question { name: "job", prompt: "Job?", scope: :person, kind: :text },
  ]
}

test "a byte-order mark and CR LF are accepted" {
  expect problem("\u{feff}person a \"A?\" text\r\nperson b \"B?\" text\r\n") == "none"
}

test problem {
  ""                            => "1: there are no questions"
  `person a A? text`            => "1: expected the question's wording, in quotes"
  `person a "A? text`           => "1: a quote isn't closed"
  `person a " " text`           => "1: expected the question's wording between the quotes"
  "person a \"\u{1b}[2J\" text" => "1: quoted text can't have control characters"
  `person a "A?" date`          => "1: expected `number`, `choice` or `text`"
  `person a "A?" number 5..4`   => "1: no number is in 5..4"
  `person a "A?" number 0..99999999999999999999` => "1: expected a whole number"
  `person a "A?" choice x, x`   => "1: x is listed twice"
  `person a "A?" choice x y`    => "1: unexpected `y`"
  "person a \"A?\" text\nhousehold a \"B?\" text" => "2: there's already a question named a"
}
