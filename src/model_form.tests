// The model's own questionnaires. Each is built a line at a time, as text for the program to read
// and as data for the model, so the model relies on none of the program's reading.
import random { Rng }
import ./model
import ./questionnaire { Value }

pub type Test =
  | compare(question: Size, sign: Text, value: Value)
  | negated(Test)
  | both(Test, Test)
  | either(Test, Test)
  | anyone(Test)

pub type Answers = up_to(Int) | yes_or_no | words

// `tests` has those of the sections that the question is in, and then its own.
pub data Ask {
  name: Text,
  is_personal: Bool,
  answers: Answers,
  tests: List<Test>,
  is_required: Bool,
}

pub type Form {
  pub readonly text: Text = "",
  pub readonly asks: List<Ask> = [],
  sections: List<Test> = [],
}

fn Form.open(edit self, take test: Test) {
  @text.add("section if {@write(test)}\n")
  @sections.push(test)
}

fn Form.close(edit self) {
  @text.add("end\n")
  _ = @sections.pop()
}

fn Form.ask(
  edit self,
  scope: Str,
  name: Str,
  answers: Answers,
  test: Test? = none,
  is_required: Bool = false,
) {
  kind = match answers {
    :up_to(high) => "number 0..{high}"
    :yes_or_no => "choice yes, no"
    :words => "text"
  }

  if is_required { @text.add("required ") }
  @text.add("{scope} {name} \"{name}?\" {kind}")
  var tests = copy @sections
  if test is some(own) {
    @text.add(" if {@write(own)}")
    tests.push(own)
  }

  @text.add("\n")
  @asks.push(Ask { name, is_personal: scope == "person", answers, tests, is_required })
}

// This uses as few parentheses as it can. `binding` is 1 inside `and`, and 2 inside `not`.
fn Form.write(self, test: Test, binding: Int = 0) -> Text {
  (text, own_binding) = match test {
    :compare(question, sign, value) => ("{@asks[question].name} {sign} {show(value)}", 2)
    :anyone(inner) => ("anyone({@write(inner)})", 2)
    :negated(inner) => ("not {@write(inner, 2)}", 2)
    :both(a, b) => ("{@write(a, 1)} and {@write(b, 1)}", 1)
    :either(a, b) => ("{@write(a)} or {@write(b)}", 0)
  }

  if own_binding < binding { "({text})" } else { text }
}

pub fn show(value: Value) -> Text {
  match value {
    :number(n) => "{n}"
    :text("(refused)") => `"(refused)"`
    :text("(unknown)") => `"(unknown)"`
    :text(text) => text
    :gap(:refused) => "(refused)"
    :gap(:unknown) => "(unknown)"
  }
}

// Returns the questions that a test names. With `is_direct`, it leaves out what's in an `anyone`.
fn named(test: Test, is_direct: Bool) -> List<Size> {
  match test {
    :compare(question, _, _) => [question]
    :negated(inner) => named(inner, is_direct)
    :both(a, b) | :either(a, b) => named(a, is_direct) + named(b, is_direct)
    :anyone(inner) => if is_direct { [] } else { named(inner, is_direct) }
  }
}

pub fn Form.controls(self, question: Size) -> Bool {
  @asks.any(ask => ask.tests.any(test => named(test, is_direct: false).has(question)))
}

fn Form.test(self, name: Str, sign: Str, value: Str) -> Test {
  question = @asks.find_where(ask => ask.name == name) else panic("it was asked earlier")
  :compare(question, sign, if value.to_int() is some(n) { :number(n) } else { :text(value) })
}

// Once its one question is answered, only the list can hold up an interview.
pub fn Form.shortest() -> Form {
  var form = Form {}
  form.ask("household", "rooms", :up_to(3))
  form
}

// This uses every operator and every way of combining them.
pub fn Form.sample() -> Form {
  var form = Form {}
  form.ask("household", "rents", :yes_or_no)
  form.ask("household", "rent", :up_to(3), form.test("rents", "=", "yes"))
  form.ask("person", "age", :up_to(5))
  form.open(form.test("age", ">=", "2"))
  form.ask("person", "works", :yes_or_no, is_required: true)
  young_or_dear = Test.either(form.test("age", "<", "5"), form.test("rent", ">", "1"))
  form.ask("person", "hours", :up_to(3), :both(form.test("works", "!=", "no"), young_or_dear))
  form.close()
  form.ask("person", "idle", :yes_or_no, :negated(form.test("works", "=", "yes")))
  nobody_idle = Test.negated(:anyone(:negated(form.test("idle", "=", "no"))))
  any_baby = Test.anyone(form.test("age", "<=", "1"))
  form.ask("household", "care", :up_to(3), :either(any_baby, nobody_idle))
  any_full_time = Test.anyone(form.test("hours", "=", "3"))
  form.ask("person", "carer", :yes_or_no, :both(form.test("care", ">", "0"), any_full_time))
  form
}

expect Form.sample().text == """
  household rents "rents?" choice yes, no
  household rent "rent?" number 0..3 if rents = yes
  person age "age?" number 0..5
  section if age >= 2
  required person works "works?" choice yes, no
  person hours "hours?" number 0..3 if works != no and (age < 5 or rent > 1)
  end
  person idle "idle?" choice yes, no if not works = yes
  household care "care?" number 0..3 if anyone(age <= 1) or not anyone(not idle = no)
  person carer "carer?" choice yes, no if care > 0 and anyone(hours = 3)

  """

// Makes up 2 to 8 questions, in sections that may nest or be empty.
pub fn Form.made_up(edit rng: Rng) -> Form {
  var form = Form {}
  form.ask(
    if rng.below(3) == 0 { "household" } else { "person" },
    "q0",
    :up_to(2),
    is_required: rng.below(4) == 0,
  )
  for number in 1..rng.between(2, 8) {
    while rng.below(4) == 0 { form.open(form.made_up_test(edit rng, 1, rng.below(2) == 0)) }
    while not form.sections.is_empty() and rng.below(4) == 0 { form.close() }
    tested = form.sections.flat_map(test => named(test, is_direct: true))
    is_personal = tested.any(question => form.asks[question].is_personal) or rng.below(3) > 0
    answers = pick<Answers>(edit rng, [:up_to(2), :up_to(2), :yes_or_no, :yes_or_no, :words])
    test: Test? = if rng.below(3) > 0 { form.made_up_test(edit rng, 2, is_personal) } else { none }
    scope = if is_personal { "person" } else { "household" }
    form.ask(scope, "q{number}", answers, test, is_required: rng.below(4) == 0)
  }

  while not form.sections.is_empty() { form.close() }
  form
}

// Without a person in hand, a person's answer can only be tested through `anyone`.
fn Form.made_up_test(
  self,
  edit rng: Rng,
  depth: Int,
  has_person: Bool,
  is_in_anyone: Bool = false,
) -> Test {
  shape = if depth > 0 { rng.below(8) } else { 7 }
  if shape < 3 {
    a = @made_up_test(edit rng, depth - 1, has_person, is_in_anyone)
    if shape == 0 { return :negated(a) }
    b = @made_up_test(edit rng, depth - 1, has_person, is_in_anyone)
    return if shape == 1 { :both(a, b) } else { :either(a, b) }
  }

  if shape == 3 and not is_in_anyone { return :anyone(@made_up_test(edit rng, depth, true, true)) }

  question = Size(rng.below(@asks.size))
  ask = @asks[question]
  (sign, value) = ask.made_up_comparison(edit rng)
  test = Test.compare(question, sign, value)
  if ask.is_personal and not has_person { :anyone(test) } else { test }
}

fn Ask.made_up_comparison(self, edit rng: Rng) -> (Text, Value) {
  signs: List<Text> = ["=", "!=", "<", "<=", ">", ">="]
  if @answers == :words or rng.below(6) == 0 {
    return (pick(edit rng, signs[..2]), made_up_gap(edit rng))
  }

  sign = pick(edit rng, if @answers == :yes_or_no { signs[..2] } else { signs[..] })
  var value = @made_up_value(edit rng)
  while @answers is :up_to(high) and not model.can_hold(0, high, sign, value) {
    value = @made_up_value(edit rng)
  }

  (sign, value)
}

pub fn Ask.made_up_answer(self, edit rng: Rng) -> Value {
  if rng.below(5) == 0 { made_up_gap(edit rng) } else { @made_up_value(edit rng) }
}

fn made_up_gap(edit rng: Rng) -> Value {
  :gap(if rng.below(2) == 0 { :refused } else { :unknown })
}

fn Ask.made_up_value(self, edit rng: Rng) -> Value {
  match @answers {
    :up_to(high) => :number(rng.between(0, high))
    :yes_or_no => :text(if rng.below(2) == 0 { "yes" } else { "no" })
    :words => :text(pick<Text>(edit rng, ["oak", "elm", "(refused)", "(unknown)"]))
  }
}

pub fn pick<T: Copy>(edit rng: Rng, items: [T]) -> T {
  rng.choice(items) else panic("there's one to pick")
}
