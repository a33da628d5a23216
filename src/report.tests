import scan
import server/scenarios
import ./by_hand { act, add, age, answer, hear, small_form, street, works }
import ./household { Place }
import ./questionnaire { Value }
import ./questionnaire_file
import ./story { has_row, played }
import ./syntax
import ./tablet { Action, Tablet }

test "every section of a report" {
  var ivy = Tablet.new("ivy", :interviewer), sam = Tablet.new("sam", :supervisor)
  (ana, ben, cy) = (add(edit ivy, "Ana"), add(edit ivy, "Ben"), add(edit ivy, "Cy"))
  hear(edit sam, from: edit ivy)
  for person in [ana, ben, cy] {
    answer(edit ivy, person, age, :number(17))
    answer(edit ivy, person, works, :text("yes"))
  }

  answer(edit ivy, ana, age, :number(14))
  act(edit ivy, :remove(ben))
  act(edit ivy, :rename(cy, "Cyd"))
  act(edit sam, :rename(cy, "Cyril"))
  answer(edit sam, cy, age, :number(12))
  _ = add(edit sam, "Ana")
  hear(edit ivy, from: edit sam)
  expect of_survey(small_form(), ivy.households) == """
    Household home: incomplete
      Members: Ana@ivy.1, Ben (removed), Cyd/Cyril, Ana@sam.3
      Usable answers:
        Ana@ivy.1  age  14
      Shelved answers:
        Ana@ivy.1  works  yes  skipped: needs age >= 15
        Ben        age    17   skipped: not on the list
        Ben        works  yes  skipped: not on the list
        Cyd/Cyril  works  yes  held until it's known whether age >= 15
      Return visit:
        Ana@ivy.1    (namesake)  may be listed twice          same name as Ana@sam.3
        Cyd/Cyril    (name)      disputed                     Cyd (ivy) or Cyril (sam)
        Ana@sam.3    (namesake)  may be listed twice          same name as Ana@ivy.1
        (household)  street      unanswered                   Which street?
        Cyd/Cyril    age         disputed, controls the path  17 (ivy) or 12 (sam)
        Ana@sam.3    age         unanswered                   Age?
      May also be needed:
        Ana@sam.3  works  if age >= 15

    Totals of usable answers: 1 interview, 0 complete
      age     1 answer   sum 14
      works   0 answers  yes 0, no 0
      street  0 answers

    """
}

test "a household with nobody on its list needs a return visit" {
  var ivy = Tablet.new("ivy", :interviewer)
  act(edit ivy, :answer(Place { subject: :household, question: street }, :text("Mill Lane")))
  expect of_survey(small_form(), ivy.households).starts_with("""
    Household home: incomplete
      Members: none
      Usable answers:
        (household)  street  Mill Lane
      Shelved answers: none
      Return visit:
        (household)  (members)  unanswered  Who lives here?
    """)
}

test "a shelved answer that's also disputed is listed with both its sides" {
  var ivy = Tablet.new("ivy", :interviewer), sam = Tablet.new("sam", :supervisor)
  ana = add(edit ivy, "Ana")
  hear(edit sam, from: edit ivy)
  answer(edit ivy, ana, works, :text("yes"))
  answer(edit sam, ana, works, :text("no"))
  answer(edit sam, ana, age, :number(14))
  hear(edit ivy, from: edit sam)
  expect of_survey(small_form(), ivy.households).contains("""
      Shelved answers:
        Ana  works  yes (ivy) or no (sam)  skipped: needs age >= 15
      Return visit:
    """)
}

// Reads a list of members as a person would, and returns each one's names. A name that isn't in
// quotes ends at any mark that has a meaning in a report.
fn names_read_from(list: Str) -> List<List<Text>> {
  if list == "none" { return [] }
  var input = scan.new(list), members: List<List<Text>> = [[]]
  loop {
    name: Text = if input.rest.starts_with(`"`) {
      syntax.read_quoted(edit input, "a name")
    } else {
      input.eat_until_one_of(ascii_set(`/,(@"`))
    }

    members[members.size - 1].push(name)
    if input.eat("/") { continue }
    if input.eat("@") { _ = input.eat_until(',') }
    if input.is_at_end() { return members }
    expect input.eat(", ")
    members.push([])
  }
}

table Mark | written: Str {
  letter   | "a"
  space    | " a"
  slash    | "/"
  comma    | ", a"
  removed  | " (removed)"
  id       | "@ivy.1"
  quote    | `"`
  dot      | "."
}

type Marks = List<Mark> where it.size <= 3
type Renamings = List<(Marks, Marks)> where 1 <= it.size <= 4

fn name_with(start: Text, marks: Marks) -> Text { start + marks.map(mark => mark.written).join("") }

// This needs no model, so it can't share a model's mistakes.
test "whatever members are called, a reader can tell who is on the list" (renamings: Renamings) {
  var ivy = Tablet.new("ivy", :interviewer), sam = Tablet.new("sam", :supervisor)
  var meant = List<List<Text>>()
  start: Text = each("B", "none")
  for (ivys, sams) in renamings {
    person = add(edit ivy, "Ana")
    hear(edit sam, from: edit ivy)
    act(edit ivy, :rename(person, name_with(start, ivys)))
    act(edit sam, :rename(person, name_with(start, sams)))
    meant.push(Set.of([name_with(start, ivys), name_with(start, sams)]).keys())
  }

  hear(edit ivy, from: edit sam)
  members = of_survey(small_form(), ivy.households).lines()[1].trim_prefix("  Members: ")
  expect names_read_from(members) == meant
}

test "large counts of gaps have commas, like the number of answers beside them" {
  var ivy = Tablet.new("ivy", :interviewer)
  form = small_form()
  refusal = Action.answer(Place { subject: :household, question: street }, :gap(:refused))
  for number in 0..1000 { _ = ivy.enter(form, "{number}", refusal) }
  expect of_survey(form, ivy.households).ends_with("street  0 answers, 1,000 refused\n")
}

test "every kind of count and sum in the totals has commas, and an answer has none" {
  form = questionnaire_file.parse("""
    household debt "Debt?" number -9223372036854775807..0
    household year "Built in?" choice 1900, 2000
    household gas "Gas?" text
    household bill "Bill?" number 0..9
    """)
  answers: List<Value> = [:number(-Int.max_value()), :text("1900"), :gap(:unknown), :number(1)]
  var ivy = Tablet.new("ivy", :interviewer)
  for number in 0..1000 {
    _ = ivy.enter(form, "{number}", :add_member("Ana"))
    for question, value in answers {
      _ = ivy.enter(form, "{number}", :answer(Place { subject: :household, question }, value))
    }
  }

  printed = of_survey(form, ivy.households)
  expect printed.contains("debt  -9223372036854775807\n")
  expect printed.ends_with("""
    Totals of usable answers: 1,000 interviews, 1,000 complete
      debt  1,000 answers             sum -9,223,372,036,854,775,807,000
      year  1,000 answers             1900 1,000, 2000 0
      gas   0 answers, 1,000 unknown
      bill  1,000 answers             sum 1,000

    """)
}

test "a dispute on an undecided branch may need the return visit too" {
  output =
    played("ivy answers works = yes for Ana\nian answers works = no for Ana\nsync\nsam reports")
  expect has_row(output, "Ana works no (ian) or yes (ivy) held until it's known whether age >= 15")
  expect has_row(output, "Ana works if age >= 15")
}

test "any kind of question takes a gap, and free text that looks like one stays an answer"
    with scenarios {
  form = """
    household rent "Monthly rent?" number 0..5000
    person job "What job?" text
    person union "In a union?" choice yes, no
    """
  script = """
    interviewer ivy
    household A
    ivy answers rent = (refused)
    ivy adds Ana
    ivy answers job = (unknown) for Ana
    ivy answers union = (refused) for Ana
    ivy adds Bo
    ivy answers job = "(refused)" for Bo
    ivy answers union = (unknown) for Bo
    household B
    ivy answers rent = (unknown)
    ivy answers rent = 700
    ivy adds Cy
    ivy answers job = cook for Cy
    ivy answers union = yes for Cy
    ivy crashes
    ivy restarts
    ivy reports
    """
  expect story.printed(form, script) == """
    == ivy's copy ==
    Household A: complete
      Members: Ana, Bo
      Usable answers:
        Bo  job  "(refused)"
      Gaps:
        (household)  rent   (refused)
        Ana          job    (unknown)
        Ana          union  (refused)
        Bo           union  (unknown)
      Shelved answers: none
      Return visit: none

    Household B: complete
      Members: Cy
      Usable answers:
        (household)  rent   700
        Cy           job    cook
        Cy           union  yes
      Shelved answers: none
      Return visit: none

    Totals of usable answers: 2 interviews, 2 complete
      rent   1 answer, 1 refused             sum 700
      job    2 answers, 1 unknown
      union  1 answer, 1 refused, 1 unknown  yes 1, no 0

    """
}

test "a name that could be misread is printed in quotes" with scenarios {
  script = """
    interviewer ivy
    supervisor sam
    household H
    ivy adds "A/B"
    ivy adds "(household)"
    ivy adds Kim
    ivy answers age = 5 for "A/B"
    sync
    ivy renames Kim to "Lee, Kim"
    sam renames Kim to "Kim Lee"
    sync
    ivy reports
    """
  expect story.printed(story.ages, script) == """
    == ivy's copy ==
    Household H: incomplete
      Members: "A/B", "(household)", "Lee, Kim"/Kim Lee
      Usable answers:
        "A/B"  age  5
      Shelved answers: none
      Return visit:
        "Lee, Kim"/Kim Lee  (name)  disputed    "Lee, Kim" (ivy) or Kim Lee (sam)
        "(household)"       age     unanswered  How old?
        "Lee, Kim"/Kim Lee  age     unanswered  How old?

    Totals of usable answers: 1 interview, 0 complete
      age  1 answer  sum 5

    """
}

test "a sum has commas, a member named none is quoted, and a quoted address keeps its #"
    with scenarios {
  form = """
    household rent "Monthly rent?" number 0..5000
    household savings "Savings, less debts?" number -9000..9000
    person age "How old?" number 0..99
    """
  script = """
    interviewer ivy
    household "Flat # 4"  # At the top.
    ivy adds none  # As written on the form.
    ivy answers rent = 1200
    ivy answers savings = -1200
    ivy answers age = 30 for none
    household "Flat # 5"
    ivy answers rent = 500
    ivy reports
    """
  expect story.printed(form, script) == """
    == ivy's copy ==
    Household Flat # 4: complete
      Members: "none"
      Usable answers:
        (household)  rent     1200
        (household)  savings  -1200
        "none"       age      30
      Shelved answers: none
      Return visit: none

    Household Flat # 5: incomplete
      Members: none
      Usable answers:
        (household)  rent  500
      Shelved answers: none
      Return visit:
        (household)  (members)  unanswered  Who lives here?
        (household)  savings    unanswered  Savings, less debts?

    Totals of usable answers: 2 interviews, 1 complete
      rent     2 answers  sum 1,700
      savings  1 answer   sum -1,200
      age      1 answer   sum 30

    """
}
