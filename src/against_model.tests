// Compares a tablet's copy with the model.
import random { Rng }
import ./by_hand
import ./completeness { assess }
import ./device { Device }
import ./fleet { Fleet }
import ./household { Change, Household, Member, PersonId, Place, Subject }
import ./interview { Interview, Slot }
import ./model { Home }
import ./model_form { Form, pick }
import ./model_report
import ./network { Faults }
import ./path { Truth }
import ./questionnaire { Questionnaire, Value }
import ./questionnaire_file
import ./register { EntryId, Role, Stamp }
import ./report
import ./story
import ./tablet { Action, Entry, Tablet }

fn check_slot(slot: Slot, home: Home) {
  expect slot.applies == home.applies[slot.place]
  expect slot.controls_path == home.form.controls(slot.place.question)

  values = match slot.reading {
    :blank => []
    :agreed(value) => [value]
    :disputed(versions) => versions.map(version => version.value)
  }

  expect Set.of(values) == Set.of(home.values(slot.place))
  expect (slot.reading is :disputed(_)) == (home.values(slot.place).size > 1)
}

// `standing` has the entries of the tablet's log that the model says still stand.
fn check(model_form: Form, running: Tablet, standing: [Entry], devices: [Device] = []) {
  form = questionnaire_file.parse(model_form.text)
  homes = model.homes(model_form, standing, devices)
  for home in homes {
    visit = Interview.of(form, running.households[home.address])
    expect visit.members.map(member => member.id) == home.people()
    expect visit.slots.map(slot => slot.place) == home.applies.keys()
    for slot in visit.slots { check_slot(slot, home) }
    expect assess(visit).is_complete == home.is_complete()
  }

  printed = story.rows(report.of_survey(form, running.households))
  expect printed == model_report.lines(model_form, homes)
}

// Checks a tablet's copy, given the devices that its entries were made on.
pub fn check_copy(form: Form, running: Tablet, devices: [Device]) {
  check(form, running, model.standing(running.log, devices), devices)
}

// Made-up fieldwork keeps each role to its usual jobs. This draws from all that a tablet offers.
fn any_action(edit rng: Rng, form: Form, home: Household) -> Action {
  names: List<Text> = ["Ana", "Ben", "Cy"]
  people = home.members().map(member => member.id)
  if people.is_empty() or rng.below(8) == 0 { return :add_member(pick(edit rng, names)) }
  person = pick(edit rng, people)
  question = Size(rng.below(form.asks.size))
  ask = form.asks[question]
  subject: Subject = if ask.is_personal { :person(person) } else { :household }
  match rng.below(8) {
    0 => :rename(person, pick(edit rng, names))
    1 => :remove(person)
    2 => :restore(person)
    else => :answer(Place { subject, question }, ask.made_up_answer(edit rng))
  }
}

// Says whether this copy now says something other than the action did, or has dropped the person
// whom it answered for, with no dispute.
fn is_overruled(home: Household, action: Action, id: EntryId) -> Bool {
  members = Map.of(home.members(), member => (member.id, member))
  match action {
    :add_member(name) => {
      person = PersonId { added_by: id }
      is_overruled(home, :rename(person, name), id) or is_overruled(home, :restore(person), id)
    }
    :rename(person, name) => members[person].name is :agreed(now) and now != name
    :remove(person) => members[person].is_listed() == :yes
    :restore(person) => members[person].is_listed() == :no
    :answer(place, value) => {
      is_struck_off = place.subject is :person(person) and members[person].is_listed() == :no
      is_struck_off or (home.answer(place) is :agreed(now) and now != value)
    }
  }
}

fn Device.running(self) -> read Tablet { @memory else panic("it never crashes") }

fn Device.home(self) -> Household { @running().households.get("home") else Household.new() }

// Returns what was done, or none if it drew an answer to a skipped question.
fn Device.act(edit self, edit rng: Rng, form: Form) -> (Action, EntryId)? {
  action = any_action(edit rng, form, @home())
  id = @enter(questionnaire_file.parse(form.text), "home", action) catch e {
    expect e is tablet.Refusal(:skipped)
    return none
  }

  (action, id)
}

fn team(seed: Int) -> Fleet {
  var tablets = Fleet.new(Faults {}, seed)
  for name in ["ivy", "ian"] { tablets.devices.push(Device.new(name, :interviewer)) }
  for name in ["sam", "sue"] { tablets.devices.push(Device.new(name, :supervisor)) }
  tablets
}

test "each copy matches the model, whoever does what" (seed: Int) {
  set_time_limit(120s)
  var rng = random.new(seed), tablets = team(seed)
  form = Form.made_up(edit rng)
  for _ in 0..40 {
    (actor, other) = (Size(rng.below(4)), Size(rng.below(4)))
    if other != actor { tablets.sync([actor, other]) }
    _ = tablets.devices[actor].act(edit rng, form)
    check_copy(form, tablets.devices[actor].running(), tablets.devices)
  }
}

// This needs no model, so it can't share a model's mistakes.
test "interviewers can dispute what a supervisor last did, but never overrule it" (seed: Int) {
  set_time_limit(120s)
  var rng = random.new(seed), tablets = team(seed)
  form = Form.made_up(edit rng)
  for _ in 0..8 {
    (action, id) = tablets.devices[2].act(edit rng, form) else continue
    for _ in 0..8 {
      _ = tablets.devices[rng.below(2)].act(edit rng, form)
      tablets.sync(tablets.everyone())
      expect not is_overruled(tablets.devices[2].home(), action, id)
    }
  }
}

// The `expect` here needs no model, so it can't share a model's mistakes.
test "whoever has answered what, an interviewer's gap never ends a dispute with a supervisor's answer" (
  seed: Int,
) {
  var rng = random.new(seed), tablets = team(seed)
  rooms = Place { subject: :household, question: 0 }
  values: List<Value> = [:number(1), :number(2), :number(3), :gap(:refused), :gap(:unknown)]
  for _ in 0..20 {
    (at, other) = (Size(rng.below(4)), Size(rng.below(4)))
    if other != at { tablets.sync([at, other]) }
    (before, value) = (tablets.devices[at].home().answer(rooms), pick(edit rng, values))
    tablets.devices[at].record(:answer(rooms, value))
    actor = tablets.devices[at]
    if actor.role == :interviewer
        and value is :gap(_)
        and before is :disputed(sides)
        and sides.any(side => side.stamp.role == :supervisor and side.value is not :gap(_)) {
      expect actor.home().answer(rooms) == before
    }

    check_copy(Form.shortest(), actor.running(), tablets.devices)
  }
}

// All four tablets start from a complete interview with Cy. Then `extra` more people are added,
// anywhere and under either of two names.
fn team_with_namesakes(edit rng: Rng, extra: Int) -> Fleet {
  var tablets = team(rng.below(1 << 40))
  tablets.devices[0].record(:add_member("Cy"))
  tablets.devices[0].record(:answer(Place { subject: :household, question: 0 }, :number(1)))
  for _ in 0..extra {
    tablets.devices[rng.below(4)].record(:add_member(either_name(edit rng)))
  }

  tablets.sync(tablets.everyone())
  tablets
}

fn either_name(edit rng: Rng) -> Text { pick<Text>(edit rng, ["Ana", "Ana", "Anna"]) }

fn shortest_form() -> Questionnaire { questionnaire_file.parse(Form.shortest().text) }

fn Device.record(edit self, action: Action) { _ = @enter(shortest_form(), "home", action) }

fn Device.all_but_cy(self) -> List<Member> {
  @home().members().filter(member => not member.names().has("Cy"))
}

// This mostly removes, since namesakes are lost only once all of them are removed.
fn any_list_change(edit rng: Rng, person: PersonId) -> Action {
  match rng.below(8) {
    0 | 1 => :rename(person, either_name(edit rng))
    2 => :restore(person)
    else => :remove(person)
  }
}

// Returns the last tablet's report after each round.
fn check_list_changes(seed: Int) -> Text {
  var rng = random.new(seed), printed = ""
  var tablets = team_with_namesakes(edit rng, extra: rng.between(2, 4))
  for _ in 0..6 {
    for _ in 0..4 {
      edit actor = tablets.devices[rng.below(4)]
      person = pick(edit rng, actor.all_but_cy()).id
      actor.record(any_list_change(edit rng, person))
    }

    tablets.sync(tablets.everyone().filter(at => at == 3 or rng.below(3) > 0))
    running = tablets.devices[3].running()
    check_copy(Form.shortest(), running, tablets.devices)
    printed.add(report.of_survey(shortest_form(), running.households))
  }

  printed
}

test "however namesakes are removed, restored and renamed, the report matches the model" (
  seed: Int,
) {
  _ = check_list_changes(seed)
}

// Without this, the test above could pass on runs in which nobody is lost.
test "changes to the list reach lost namesakes, even three of them or under a disputed name" {
  rows = List
    .filled_by(100, seed => check_list_changes(seed))
    .join("")
    .lines()
    .filter(row => row.contains("may still live here"))
  expect rows.any(row => row.contains("/")) and rows.any(row => row.contains(", "))
}

// This needs no model. Everybody but Cy is the same person, whom no remover means to drop.
test "however a duplicate is settled, an interview is never complete without the person" (
  seed: Int,
) {
  var rng = random.new(seed)
  var tablets = team_with_namesakes(edit rng, extra: rng.between(2, 3))
  for _ in 0..8 {
    for _ in 0..4 {
      edit actor = tablets.devices[rng.below(4)]
      copies = actor.all_but_cy()
      person = pick(edit rng, copies).id
      change = any_list_change(edit rng, person)
      keeps_one = copies.any(other => other.id != person and other.is_listed() != :no)
      if keeps_one or change is not :remove(_) { actor.record(change) }
    }

    tablets.sync(tablets.everyone().filter(_ => rng.below(4) > 0))
    for one in tablets.devices {
      copies = one.all_but_cy()
      is_one_name = copies[0].names().any(name => copies.all(other => other.names().has(name)))
      if is_one_name and assess(Interview.of(shortest_form(), one.home())).is_complete {
        expect copies.any(member => member.is_listed() == :yes)
      }
    }
  }
}

// Entries from tablets that never saw each other's, so all of them stand. They take no notice of
// the path, which reaches mixes of shelved and disputed answers that fieldwork seldom does.
type Jumble { rng: Rng, odd_name: Text, entries: List<Entry> = [] }

fn Jumble.next_id(self, tablet: Str) -> EntryId {
  EntryId { tablet, number: @entries.count(entry => entry.stamp.id.tablet == tablet) + 1 }
}

fn Jumble.enter(edit self, tablet: Str, address: Str, take change: Change) {
  // Nobody can remove or restore a person without having seen them added.
  replaces: List<EntryId> = if change is :presence(person, _) { [person.added_by] } else { [] }
  role: Role = if tablet == "sam" { :supervisor } else { :interviewer }
  stamp = Stamp { id: @next_id(tablet), role, replaces }
  @entries.push(Entry { stamp, address, change })
}

fn Jumble.add_person(edit self, address: Str) -> PersonId {
  names: List<Text> = ["Ana", "Ben", "Cy", "Di O'Neil #2", @odd_name]
  author = if @rng.below(2) == 0 { "ivy" } else { "ian" }
  id = PersonId { added_by: @next_id(author) }
  @enter(author, address, :name(id, pick(edit @rng, names)))
  if @rng.below(5) == 0 { @enter("sam", address, :name(id, pick(edit @rng, names))) }
  if @rng.below(5) == 0 {
    @enter("sam", address, :presence(id, by_hand.lone_removal()))
  }

  if @rng.below(5) == 0 { @enter("ivy", address, :presence(id, :listed)) }
  id
}

fn Jumble.add_household(edit self, form: Form, address: Str) {
  var people = List<Subject>()
  for _ in 0..pick(edit @rng, [0, 1, 1, 1, 2, 2, 3]) { people.push(:person(@add_person(address))) }

  answered_percent = pick(edit @rng, [70, 100])
  for question, ask in form.asks {
    subjects: List<Subject> = if ask.is_personal { people } else { [:household] }
    for subject in subjects {
      for (tablet, percent) in [("ivy", answered_percent), ("ian", 20), ("sam", 10)] {
        if @rng.below(100) >= percent { continue }
        @enter(tablet, address, :answer(Place { subject, question }, ask.made_up_answer(edit @rng)))
      }
    }
  }
}

fn jumbled_survey(edit rng: Rng, form: Form) -> List<Entry> {
  odd_names: List<Text> = [
    "Ana/Ben",
    "Ana, Ben",
    "(household)",
    "Ana@ivy.1",
    `"Ana"`,
    "Ben :)",
    "none",
  ]
  var jumble = Jumble { rng: random.new(rng.below(1 << 40)), odd_name: pick(edit rng, odd_names) }
  for address in ["c", "a", "d", "b"] { jumble.add_household(form, address) }
  jumble.entries
}

// A jumble's additions count only as names, since any word on that person's place replaces the
// rest.
fn standing_in(jumble: [Entry]) -> List<Entry> {
  jumble.flat_map(entry => if entry.change is :name(_, _) {
    [entry]
  } else {
    model.one_for_each_fact(entry)
  })
}

test "any mix of answers matches the model, on made-up questionnaires" (seed: Int) {
  set_time_limit(120s)
  var rng = random.new(seed)
  for _ in 0..10 {
    form = Form.made_up(edit rng)
    entries = jumbled_survey(edit rng, form)
    check(form, Tablet.new("ivy", :interviewer, entries), standing_in(entries))
  }
}

// Without this, the test above could pass on jumbles that never reach the harder rows.
test "jumbles reach every mix of a branch and an answer, and every remark in a report" {
  var rng = random.new(1), mixes = Set<(Truth, Int)>(), printed = ""
  for _ in 0..30 {
    form = Form.made_up(edit rng)
    homes = model.homes(form, standing_in(jumbled_survey(edit rng, form)))
    for home in homes {
      for place, applies in home.applies { mixes.add((applies, min(home.values(place).size, 2))) }
    }

    printed.add(model_report.lines(form, homes).join("\n"))
  }

  expect mixes.size == 4 * 3
  remarks = [
    ": complete",
    "(removed)",
    "(on the list)",
    "(name)",
    "(namesake)",
    "(members)",
    "@ivy",
    `"@ivy`,
    `"/`,
    "skipped: needs",
    "skipped: not on the list",
    "whether on the list, and",
    "Gaps:",
    " required q",
    "refused, 1 unknown",
    "unknown, 1 blocked",
    "blocked: can't tell whether",
    "(refused) skipped",
    "(unknown) held",
    `"(unknown)"`,
    " = (refused)",
    "!= (unknown)",
    "or (refused) (",
    "anyone(",
    "not (",
    "and (",
  ]
  for remark in remarks { expect printed.contains(remark) }
}
