// Prints a copy of the survey: each household's usable answers, its gaps, its shelved answers and
// what a return visit has to ask, and then the totals.
import unicode
import ./completeness { Assessment }
import ./household { Household, Member, Subject }
import ./interview { Slot }
import ./namesakes { Namesakes }
import ./path { Truth }
import ./questionnaire { Gap, Questionnaire }
import ./register { Reading, Version }
import ./syntax
import ./totals { Totals }

type Row = List<Text>

// How the household, or one of its members, appears in the report.
data Heading { line: Size, label: Text, is_listed: Truth }

data Sections {
  usable: List<Row> = [],
  gaps: List<Row> = [],
  shelved: List<Row> = [],
  return_visit: List<Row> = [],
  possible: List<Row> = [],
}

pub fn of_survey(form: Questionnaire, households: Map<Text, Household>) -> Text {
  claim before of_totals(_, shown) {
    shown.are_for(form, households.entry_list().map(entry => entry.value))
  }

  var text = "", sums = Totals.new()
  addresses = households.keys().sorted()
  for done, address in addresses {
    invariant sums.are_for(form, homes_at(households, addresses[..done]))

    judged = sums.add_household(form, households[address])
    text.add(of_interview(form, address, judged) + "\n")
  }

  prove identical(
    homes_at(households, households.keys()),
    households.entry_list().map(entry => entry.value),
  )
  prove is_permutation(
    homes_at(households, addresses),
    households.entry_list().map(entry => entry.value),
  )
  text + of_totals(form, sums)
}

spec fn homes_at(households: Map<Text, Household>, addresses: [Text]) -> [Household] {
  addresses.map(address => households.get(address) else Household.new())
}

fn of_interview(form: Questionnaire, address: Str, judged: Assessment) -> Text {
  visit = judged.visit
  headings = headings_of(visit.members, judged.namesakes)
  var sections = Sections {}, names = List<Text>()
  labels = visit.members.map(member => headings[:person(member.id)].label)
  for line, member in visit.members {
    heading = headings[:person(member.id)]
    sections.add_member(heading.label, member)
    sections.add_namesakes(labels, line, "may be listed twice", judged.namesakes[line].to_check)
    sections.add_namesakes(labels, line, "may still live here", judged.namesakes[line].lost)
    names.push(match heading.is_listed {
      :yes => heading.label
      :no => "{heading.label} (removed)"
      :undecided => "{heading.label} (disputed)"
      :blocked => panic("no gap hides whether somebody is on the list")
    })
  }

  if not visit.has_members() {
    sections.return_visit.push([household_label, "(members)", "unanswered", "Who lives here?"])
  }

  for slot in visit.slots.sorted_by(slot => headings[slot.place.subject].line) {
    sections.add_slot(form, headings[slot.place.subject], slot)
  }

  "Household {address}: {if judged.is_complete { "complete" } else { "incomplete" }}\n"
    + "  Members: {if names.is_empty() { no_members } else { names.join(", ") }}\n"
    + section("Usable answers", sections.usable)
    + optional_section("Gaps", sections.gaps)
    + section("Shelved answers", sections.shelved)
    + section("Return visit", sections.return_visit)
    + optional_section("May also be needed", sections.possible)
}

const household_label = "(household)"
const no_members = "none"

// These have a meaning of their own beside a name.
const report_marks = ascii_set(`/,(@"`)

fn printed_name(name: Str) -> Text {
  if name == no_members { return "\"{name}\"" }
  if name.find_in(report_marks) is none { name } else { syntax.write_text(name) }
}

// Members who share a name are told apart by their ids, as a script would write them.
fn headings_of(members: [Member], found: [Namesakes]) -> Map<Subject, Heading> {
  var headings = Map<Subject, Heading>()
  headings[:household] = Heading { line: 0, label: household_label, is_listed: :yes }
  for index, member in members {
    var label = member.names().map(name => printed_name(name)).join("/")
    if found[index].shares_a_name { label.add("@{member.id.describe()}") }
    headings[:person(member.id)] = Heading { line: index + 1, label, is_listed: member.is_listed() }
  }

  headings
}

fn Sections.add_member(edit self, label: Str, member: Member) {
  if member.listing is :disputed(versions) {
    sides =
      describe_sides(versions, presence => if presence is :listed { "listed" } else { "removed" })
    @return_visit.push([label, "(on the list)", "disputed, controls the path", sides])
  }

  if member.name is :disputed(_) and member.is_listed() != :no {
    @return_visit.push([
      label,
      "(name)",
      "disputed",
      describe(member.name, name => printed_name(name)),
    ])
  }
}

fn Sections.add_namesakes(edit self, labels: [Text], line: Size, why: Str, others: [Size]) {
  if others.is_empty() { return }
  names = others.map(other => labels[other]).join(", ")
  @return_visit.push([labels[line], "(namesake)", why, "same name as {names}"])
}

fn Sections.add_slot(edit self, form: Questionnaire, heading: Heading, slot: Slot) {
  // Every answer is in one of the first four lists, whether or not it's disputed.
  spec is_agreed = slot.reading is :agreed(_)
  spec counts = slot.applies == :yes and is_agreed
  spec is_gap = slot.reading is :agreed(:gap(_))
  claim gains_row(old @usable, @usable, counts and not is_gap, form, heading, slot)
  claim gains_row(
    old @gaps,
    @gaps,
    (counts and is_gap) or slot.applies == :blocked,
    form,
    heading,
    slot,
  )
  claim gains_row(
    old @return_visit,
    @return_visit,
    slot.applies == :yes and (not is_agreed or (is_gap and slot.needs_supervisor)),
    form,
    heading,
    slot,
  )
  claim gains_row(
    old @shelved,
    @shelved,
    slot.applies != :yes and slot.reading is not :blank,
    form,
    heading,
    slot,
  )
  claim gains_row(
    old @possible,
    @possible,
    slot.applies == :undecided and not is_agreed,
    form,
    heading,
    slot,
  )

  question = form.questions[slot.place.question]
  start: Row = [heading.label, question.name]
  answer = describe(slot.reading, value => value.describe())
  match slot.status() {
    :usable => @usable.push(start + [answer])
    :gap => {
      @gaps.push(start + [answer])
      if slot.needs_supervisor { @return_visit.push(start + ["required", question.prompt]) }
    }
    :unanswered => @return_visit.push(start + ["unanswered", question.prompt])
    :disputed => {
      why = if slot.controls_path { "disputed, controls the path" } else { "disputed" }
      @return_visit.push(start + [why, answer])
    }
    :skipped_answer => {
      why = if heading.is_listed == :no {
        "not on the list"
      } else {
        "needs {form.describe(question.conditions)}"
      }

      @shelved.push(start + [answer, "skipped: {why}"])
    }
    :held => {
      issue = open_issue(form, heading, slot)
      @shelved.push(start + [answer, "held until it's known whether {issue}"])
      if slot.reading is :disputed(_) { @possible.push(start + ["if {issue}"]) }
    }
    :possible => @possible.push(start + ["if {open_issue(form, heading, slot)}"])
    :blocked => {
      @gaps.push(start + ["blocked"])
      if slot.reading is not :blank {
        why = "can't tell whether {form.describe(question.conditions)}"
        @shelved.push(start + [answer, "blocked: {why}"])
      }
    }
    :skipped => {}
  }
}

// Says whether the list has gained the slot's row if that's due, and is otherwise as it was.
spec fn gains_row(
  before: [Row],
  after: [Row],
  is_due: Bool,
  form: Questionnaire,
  heading: Heading,
  slot: Slot,
) -> Bool {
  if not is_due { return after == before }
  after.size == before.size + 1
    and after.starts_with(before)
    and after[before.size].get(0) == heading.label
    and after[before.size].get(1) == form.questions.get(slot.place.question)?.name
}

// Says what an undecided slot waits for.
fn open_issue(form: Questionnaire, heading: Heading, slot: Slot) -> Text {
  conditions = form.questions[slot.place.question].conditions
  if heading.is_listed == :yes { return form.describe(conditions) }
  if conditions.is_empty() { "on the list" } else { "on the list, and {form.describe(conditions)}" }
}

fn describe<T>(reading: Reading<T>, show: fn(T) -> Text) -> Text {
  match reading {
    :blank => ""
    :agreed(value) => show(value)
    :disputed(versions) => describe_sides(versions, show)
  }
}

fn describe_sides<T>(versions: [Version<T>], show: fn(T) -> Text) -> Text {
  versions.map(version => "{show(version.value)} ({version.stamp.id.tablet})").join(" or ")
}

fn of_totals(form: Questionnaire, sums: Totals) -> Text {
  var rows = List<Row>()
  for position, question in form.questions {
    var row: Row = [question.name, counts_of(sums, position)]
    match question.kind {
      :number(_) => row.push("sum {sums.sum(position).text().with_commas()}")
      :choice(choices) => {
        row.push(
          choices
            .map(choice => "{choice} {sums.count(position, :answer(:text(choice))).with_commas()}")
            .join(", ")
        )
      }
      :text => {}
    }

    rows.push(row)
  }

  interviews = sums.interviews.with_noun("interview", "interviews")
  "Totals of usable answers: {interviews}, {sums.complete_interviews.with_commas()} complete\n"
    + indented(rows, "  ")
}

// For example, "2 answers, 1 refused, 3 blocked".
fn counts_of(sums: Totals, question: Size) -> Text {
  omissions = Gap.all.map(gap => (gap.name, sums.count(question, :gap(gap))))
    + [("blocked", sums.count(question, :blocked))]
  var text = sums.answers(question).with_noun("answer", "answers")
  for (name, count) in omissions {
    if count > 0 { text.add(", {count.with_commas()} {name}") }
  }

  text
}

fn section(title: Str, rows: [Row]) -> Text {
  if rows.is_empty() { "  {title}: none\n" } else { "  {title}:\n" + indented(rows, "    ") }
}

fn optional_section(title: Str, rows: [Row]) -> Text {
  if rows.is_empty() { "" } else { section(title, rows) }
}

fn indented(rows: [Row], indent: Str) -> Text {
  unicode.format_table(rows, []).lines().map(line => "{indent}{line}\n").join("")
}
