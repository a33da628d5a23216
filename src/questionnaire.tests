test "a question allows only values of its own kind, and within its limits" {
  values: List<Value> = [
    :number(0),
    :number(1),
    :number(3),
    :number(4),
    :text("no"),
    :text("No"),
    :text("1"),
  ]
  expect values.filter(value => Kind.number(Bounds { low: 1, high: 3 }).allows(value))
    == values[1..3]
  expect values.filter(value => Kind.choice(["yes", "no"]).allows(value)) == values[4..5]
  expect values.filter(value => Kind.text.allows(value)) == values[4..]
}

test "every kind of question allows both gaps" (kind: Kind, gap: Gap) {
  expect kind.allows(:gap(gap))
}
