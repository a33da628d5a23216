// Compares a tablet's copy with the model.
import random { Rng }
import ./household { Change, PersonId, Place, Subject }
import ./interview { Interview, Slot }
import ./model { Home }
import ./model_form { Form, pick }
import ./model_report
import ./questionnaire_file
import ./register { EntryId, Stamp }
import ./report
import ./tablet { Entry, Tablet }

fn check_slot(slot: Slot, home: Home) {
  expect Int(slot.applies) == home.applies[slot.place]
  expect slot.controls_path == home.form.controls(slot.place.question)

  values = match slot.reading {
    :blank => []
    :agreed(value) => [value]
    :disputed(versions) => versions.map(version => version.value)
  }

  expect Set.of(values) == Set.of(home.values(slot.place))
  expect (slot.reading is :disputed(_)) == (home.values(slot.place).size > 1)
}

// `standing` has the entries of the tablet's log that the model says still stand.
pub fn check(model_form: Form, running: Tablet, standing: [Entry]) {
  form = questionnaire_file.parse(model_form.text)
  homes = model.homes(model_form, standing)
  for home in homes {
    visit = Interview.of(form, running.households[home.address])
    expect visit.members.map(member => member.id) == home.people()
    expect visit.slots.map(slot => slot.place) == home.applies.keys()
    for slot in visit.slots { check_slot(slot, home) }
    expect visit.is_complete() == home.is_complete()
  }

  printed =
    report.of_survey(form, running.households).lines().map(line => line.words().list().join(" "))
  expect printed == model_report.lines(model_form, homes)
}

// Entries from tablets that never saw each other's, so all of them stand. They take no notice of
// the path, which reaches mixes of shelved and disputed answers that fieldwork seldom does.
type Jumble { rng: Rng, entries: List<Entry> = [] }

fn Jumble.next_id(self, tablet: Str) -> EntryId {
  EntryId { tablet, number: @entries.count(entry => entry.stamp.id.tablet == tablet) + 1 }
}

fn Jumble.enter(edit self, tablet: Str, address: Str, take change: Change) {
  stamp = Stamp { id: @next_id(tablet), role: :interviewer, replaces: [] }
  @entries.push(Entry { stamp, address, change })
}

fn Jumble.add_person(edit self, address: Str) -> PersonId {
  names: List<Text> = ["Ana", "Ben", "Cy", "Di", "Eli"]
  author = if @rng.below(2) == 0 { "ivy" } else { "ian" }
  id = PersonId { added_by: @next_id(author) }
  @enter(author, address, :name(id, pick(edit @rng, names)))
  if @rng.below(5) == 0 { @enter("sam", address, :name(id, pick(edit @rng, names))) }
  if @rng.below(5) == 0 { @enter("sam", address, :presence(id, :removed)) }
  if @rng.below(5) == 0 { @enter("ivy", address, :presence(id, :listed)) }
  id
}

fn Jumble.add_household(edit self, form: Form, address: Str) {
  var people = List<Subject>()
  for _ in 0..pick(edit @rng, [0, 1, 1, 1, 2, 2, 3]) { people.push(:person(@add_person(address))) }

  answered_percent = pick(edit @rng, [70, 100])
  for question, ask in form.asks {
    subjects: List<Subject> = if ask.is_personal { people } else { [:household] }
    for subject in subjects {
      for (tablet, percent) in [("ivy", answered_percent), ("ian", 20), ("sam", 10)] {
        if @rng.below(100) >= percent { continue }
        @enter(tablet, address, :answer(Place { subject, question }, ask.made_up_value(edit @rng)))
      }
    }
  }
}

fn jumbled_survey(edit rng: Rng, form: Form) -> List<Entry> {
  var jumble = Jumble { rng: random.new(rng.below(1 << 40)) }
  for address in ["c", "a", "d", "b"] { jumble.add_household(form, address) }
  jumble.entries
}

test "any mix of answers matches the model, on made-up questionnaires" (seed: Int) {
  set_time_limit(120s)
  var rng = random.new(seed)
  for _ in 0..10 {
    form = Form.made_up(edit rng)
    entries = jumbled_survey(edit rng, form)
    check(form, Tablet.new("ivy", :interviewer, entries), entries)
  }
}

// Without this, the test above could pass on jumbles that never reach the harder rows.
test "jumbles reach every mix of a branch and an answer, and every remark in a report" {
  var rng = random.new(1), mixes = Set<(Int, Int)>(), printed = ""
  for _ in 0..30 {
    form = Form.made_up(edit rng)
    homes = model.homes(form, jumbled_survey(edit rng, form))
    for home in homes {
      for place, applies in home.applies { mixes.add((applies, min(home.values(place).size, 2))) }
    }

    printed.add(model_report.lines(form, homes).join("\n"))
  }

  expect mixes.size == 3 * 3
  remarks = [
    ": complete",
    "(removed)",
    "(on the list)",
    "(name)",
    "(members)",
    "@ivy",
    "skipped: needs",
    "skipped: not on the list",
    "whether on the list, and",
    "anyone(",
    "not (",
    "and (",
  ]
  for remark in remarks { expect printed.contains(remark) }
}
