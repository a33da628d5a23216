// A slow, plain model of the survey, written from the rules in README.md. It shares the program's
// data types and calls none of its code. It ignores what an entry says that it replaces, and goes
// by what was on its author's disk when it was made.
import ./device { Device }
import ./household { Change, PersonId }
import ./questionnaire { Value }
import ./tablet { Entry }

// This uses every operator and every way of combining them. `Home.applies` says the same in code.
pub const form_text = """
  household rents "Rents?" choice yes, no
  household rent "Rent?" number 0..3 if rents = yes
  person age "Age?" number 0..5
  section if age >= 2
    person works "Works?" choice yes, no
    person hours "Hours?" number 0..3 if works != no and (age < 5 or rent > 1)
  end
  person idle "Idle?" choice yes, no if not works = yes
  household care "Care?" number 0..3 if anyone(age <= 1) or not anyone(not idle = no)
  person carer "Carer?" choice yes, no if care > 0 and anyone(hours = 3)
  """

pub table Ask | is_personal: Bool | controls: Bool {
  rents       | false             | true
  rent        | false             | true
  age         | true              | true
  works       | true              | true
  hours       | true              | true
  idle        | true              | true
  care        | false             | true
  carer       | true              | false
}

fn is_same_fact(a: Entry, b: Entry) -> Bool {
  a.address == b.address and match (a.change, b.change) {
    (:name(x, _), :name(y, _)) | (:presence(x, _), :presence(y, _)) => x == y
    (:answer(x, _), :answer(y, _)) => x == y
    else => false
  }
}

fn overrules(later: Entry, earlier: Entry, devices: [Device]) -> Bool {
  if not is_same_fact(later, earlier) { return false }
  if later.stamp.role == :interviewer and earlier.stamp.role == :supervisor { return false }
  author = devices.first_where(one => one.name == later.stamp.id.tablet) else panic("it has one")
  at = author.disk.find(later) else panic("an entry is saved before it's sent")
  author.disk[..at].has(earlier)
}

// The changes to one household that nothing in the log overrules.
pub data Home { changes: List<Change> }

pub fn Home.of(log: [Entry], address: Str, devices: [Device]) -> Home {
  entries = log.filter(entry => entry.address == address)
  standing = entries.filter(entry => not entries.any(other => overrules(other, entry, devices)))
  Home { changes: standing.map(entry => entry.change) }
}

pub fn Home.people(self) -> List<PersonId> {
  Set.of(@changes.filter_map(change => if change is :name(id, _) { id } else { none })).keys()
}

pub fn Home.subjects(self, ask: Ask) -> List<PersonId?> {
  var subjects = List<PersonId?>()
  if not ask.is_personal { subjects.push(none) }
  for id in @people() {
    if ask.is_personal { subjects.push(id) }
  }

  subjects
}

pub fn Home.values(self, ask: Ask, person: PersonId?) -> List<Value> {
  var values = List<Value>()
  for change in @changes {
    :answer(place, value) = change else continue
    is_theirs = match place.subject {
      :household => true
      :person(id) => person == id
    }

    if place.question == Int(ask) and is_theirs { values.push_unique(value) }
  }

  values
}

// Truth is a number here: 0 for no, 1 for undecided and 2 for yes. So `and` is min, `or` is max,
// and `not` is subtraction from 2.
pub fn Home.listed(self, id: PersonId) -> Int {
  if not @changes.has(:presence(id, :removed)) { return 2 }
  if @changes.has(:presence(id, :listed)) { 1 } else { 0 }
}

fn Home.is_so(self, ask: Ask, person: PersonId?, accepted: [Int]) -> Int {
  applies = @applies(ask, person)
  if applies == 0 { return 0 }
  [value] = @values(ask, person) else return 1
  if applies == 1 { return 1 }
  number = match value {
    :number(n) => n
    :text(text) => if text == "yes" { 1 } else { 0 }
  }

  if accepted.has(number) { 2 } else { 0 }
}

fn Home.anyone(self, truth: fn(PersonId) -> Int) -> Int {
  @people().map(id => min(@listed(id), truth(id))).max() else 0
}

pub fn Home.applies(self, ask: Ask, person: PersonId?) -> Int {
  condition = match ask {
    :rents | :age => 2
    :rent => @is_so(:rents, none, [1])
    :works => @is_so(:age, person, [2, 3, 4, 5])
    :hours => min(
      min(@is_so(:age, person, [2, 3, 4, 5]), @is_so(:works, person, [1])),
      max(@is_so(:age, person, [0, 1, 2, 3, 4]), @is_so(:rent, none, [2, 3])),
    )
    :idle => 2 - @is_so(:works, person, [1])
    :care =>
      max(@anyone(id => @is_so(:age, id, [0, 1])), 2 - @anyone(id => 2 - @is_so(:idle, id, [0])))
    :carer => min(@is_so(:care, none, [1, 2, 3]), @anyone(id => @is_so(:hours, id, [3])))
  }

  if ask.is_personal and person is some(id) { min(@listed(id), condition) } else { condition }
}

pub fn Home.usable(self, ask: Ask) -> List<Value> {
  @subjects(ask)
    .filter(person => @applies(ask, person) == 2 and @values(ask, person).size == 1)
    .map(person => @values(ask, person)[0])
}

pub fn Home.is_complete(self) -> Bool {
  for ask in Ask.all {
    for person in @subjects(ask) {
      (applies, answers) = (@applies(ask, person), @values(ask, person).size)
      if applies == 1 or (applies == 2 and (answers == 0 or (answers > 1 and ask.controls))) {
        return false
      }
    }
  }

  listed = @people().map(id => @listed(id))
  listed.has(2) and not listed.has(1)
}

// The report's totals, with one space between columns.
pub fn totals(homes: [Home]) -> List<Text> {
  complete = homes.count(home => home.is_complete())
  interviews = homes.size.with_noun("interview", "interviews")
  var lines: List<Text> = ["Totals of usable answers: {interviews}, {complete} complete"]
  for ask in Ask.all {
    values = homes.flat_map(home => home.usable(ask))
    total = if ask is :rent | :age | :hours | :care {
      "sum {values.sum(value => if value is :number(n) { n } else { 0 })}"
    } else {
      "yes {values.count(value => value == :text("yes"))}, no {values.count(value => value == :text("no"))}"
    }

    lines.push("{ask.name} {values.size.with_noun("answer", "answers")} {total}")
  }

  lines
}
