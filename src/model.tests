// A slow, plain model of the survey, written from the rules in README.md. It shares the program's
// data types and calls none of its code. It ignores what an entry says that it replaces, and goes
// by what was on its author's disk when it was made.
import ./device { Device }
import ./household { PersonId, Place, Subject }
import ./model_form { Form, Test }
import ./questionnaire { Value }
import ./tablet { Entry }

fn is_same_fact(a: Entry, b: Entry) -> Bool {
  a.address == b.address and match (a.change, b.change) {
    (:name(x, _), :name(y, _)) | (:presence(x, _), :presence(y, _)) => x == y
    (:answer(x, _), :answer(y, _)) => x == y
    else => false
  }
}

fn overrules(later: Entry, earlier: Entry, devices: [Device]) -> Bool {
  if not is_same_fact(later, earlier) { return false }
  if later.stamp.role == :interviewer and earlier.stamp.role == :supervisor { return false }
  author = devices.first_where(one => one.name == later.stamp.id.tablet) else panic("it has one")
  at = author.disk.find_where(entry => entry.stamp.id == later.stamp.id)
    else panic("an entry is saved before it's sent")
  author.disk[..at].any(entry => entry.stamp.id == earlier.stamp.id)
}

// Whoever adds a person says two things: what they're called, and that they're on the list.
fn one_for_each_fact(entry: Entry) -> List<Entry> {
  if entry.change is :name(id, _) and id.added_by == entry.stamp.id {
    [entry, Entry { ..entry, change: :presence(id, :listed) }]
  } else {
    [entry]
  }
}

// Returns the entries that nothing in the log overrules.
pub fn standing(log: [Entry], devices: [Device]) -> List<Entry> {
  said = log.flat_map(entry => one_for_each_fact(entry))
  said.filter(entry => not said.any(other => overrules(other, entry, devices)))
}

// Truth is a number here: 0 for no, 1 for undecided and 2 for yes. So `and` is min, `or` is max,
// and `not` is subtraction from 2.
pub data Home { form: Form, address: Text, entries: List<Entry>, applies: Map<Place, Int> = Map() }

// Returns the households that these standing entries are about, in order of address.
pub fn homes(form: Form, entries: [Entry]) -> List<Home> {
  Set.of(entries.map(entry => entry.address)).keys().sorted().map(address => {
    own = entries.filter(entry => entry.address == address).sorted_by(entry => entry.stamp.id)
    var home = Home { form, address, entries: own }
    for question, ask in form.asks {
      for subject in home.subjects(question) {
        condition = ask.tests.map(test => home.truth(test, subject)).min() else 2
        home.applies[Place { subject, question }] = min(home.listed(subject), condition)
      }
    }

    home
  })
}

pub fn Home.people(self) -> List<PersonId> {
  ids = @entries.filter_map(entry => if entry.change is :name(id, _) { id } else { none })
  Set.of(ids).keys().sorted_by(id => id.added_by)
}

pub fn Home.names(self, person: PersonId) -> List<Text> {
  var names = List<Text>()
  for entry in @entries {
    if entry.change is :name(id, name) and id == person { names.push_unique(name) }
  }

  names
}

pub fn Home.share_a_name(self, a: PersonId, b: PersonId) -> Bool {
  @names(a).any(name => @names(b).has(name))
}

pub fn Home.namesakes_to_check(self, id: PersonId) -> List<PersonId> {
  @people().filter(other => {
    other.added_by.tablet != id.added_by.tablet
      and @share_a_name(id, other)
      and min(@listed(:person(id)), @listed(:person(other))) > 0
  })
}

fn Home.subjects(self, question: Size) -> List<Subject> {
  if @form.asks[question].is_personal { @people().map(id => :person(id)) } else { [:household] }
}

pub fn Home.values(self, place: Place) -> List<Value> {
  var values = List<Value>()
  for entry in @entries {
    if entry.change is :answer(at, value) and at == place { values.push_unique(value) }
  }

  values
}

pub fn Home.listed(self, subject: Subject) -> Int {
  :person(id) = subject else return 2
  if not @entries.any(entry => entry.change == :presence(id, :removed)) { return 2 }
  if @entries.any(entry => entry.change == :presence(id, :listed)) { 1 } else { 0 }
}

fn Home.truth(self, test: Test, subject: Subject) -> Int {
  match test {
    :negated(inner) => 2 - @truth(inner, subject)
    :both(a, b) => min(@truth(a, subject), @truth(b, subject))
    :either(a, b) => max(@truth(a, subject), @truth(b, subject))
    :anyone(inner) =>
      @people().map(id => min(@listed(:person(id)), @truth(inner, :person(id)))).max() else 0
    :compare(question, sign, other) => {
      is_personal = @form.asks[question].is_personal
      place = Place { subject: if is_personal { subject } else { :household }, question }
      if @applies[place] < 2 { return @applies[place] }
      [value] = @values(place) else return 1
      if is_so(value, sign, other) { 2 } else { 0 }
    }
  }
}

fn is_so(value: Value, sign: Str, other: Value) -> Bool {
  if sign == "!=" { return value != other }
  if value == other { return sign.contains("=") }
  (:number(a), :number(b)) = (value, other) else return false
  sign.contains(if a < b { "<" } else { ">" })
}

// Says whether any answer from `low` to `high` makes the comparison true, by trying them all.
pub fn can_hold(low: Int, high: Int, sign: Str, other: Value) -> Bool {
  for answer in low..=high {
    if is_so(:number(answer), sign, other) { return true }
  }

  false
}

fn Home.usable(self, question: Size) -> List<Value> {
  @subjects(question)
    .map(subject => Place { subject, question })
    .filter(place => @applies[place] == 2 and @values(place).size == 1)
    .map(place => @values(place)[0])
}

pub fn Home.is_complete(self) -> Bool {
  for place, applies in @applies {
    answers = @values(place).size
    is_open = answers == 0 or (answers > 1 and @form.controls(place.question))
    if applies == 1 or (applies == 2 and is_open) { return false }
  }

  if @people().any(id => not @namesakes_to_check(id).is_empty()) { return false }
  listed = @people().map(id => @listed(:person(id)))
  listed.has(2) and not listed.has(1)
}

// The report's totals, with one space between columns.
pub fn totals(form: Form, all: [Home]) -> List<Text> {
  complete = all.count(home => home.is_complete())
  interviews = all.size.with_noun("interview", "interviews")
  var lines: List<Text> = ["Totals of usable answers: {interviews}, {complete} complete"]
  for question, ask in form.asks {
    values = all.flat_map(home => home.usable(question))
    (yes, no) = (values.count(one => one == :text("yes")), values.count(one => one == :text("no")))
    total = match ask.answers {
      :up_to(_) => " sum {values.sum(value => if value is :number(n) { n } else { 0 })}"
      :yes_or_no => " yes {yes}, no {no}"
      :words => ""
    }

    lines.push("{ask.name} {values.size.with_noun("answer", "answers")}{total}")
  }

  lines
}
