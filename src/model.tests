// A slow, plain model of the survey, written from the rules in README.md. It shares the program's
// data types and calls none of its code. It ignores what an entry says that it replaces or kept,
// and goes by what was on its author's disk when it was made.
import ./device { Device }
import ./household { PersonId, Place, Subject }
import ./model_form { Form, Test }
import ./path { Truth }
import ./questionnaire { Value }
import ./register { EntryId }
import ./tablet { Entry }

fn is_same_fact(a: Entry, b: Entry) -> Bool {
  a.address == b.address and match (a.change, b.change) {
    (:name(x, _), :name(y, _)) | (:presence(x, _), :presence(y, _)) => x == y
    (:answer(x, _), :answer(y, _)) => x == y
    else => false
  }
}

// Returns what was on its author's disk when this entry was made.
fn seen_before(made: Entry, devices: [Device]) -> [Entry] {
  author = devices.first_where(one => one.name == made.stamp.id.tablet) else return []
  at = author.disk.find_where(entry => entry.stamp.id == made.stamp.id)
    else panic("an entry is saved before it's sent")
  author.disk[..at]
}

fn overrules(later: Entry, earlier: Entry, devices: [Device]) -> Bool {
  if not is_same_fact(later, earlier) { return false }
  if later.stamp.role == :interviewer and earlier.stamp.role == :supervisor { return false }
  seen = seen_before(later, devices)
  if not seen.any(entry => entry.stamp.id == earlier.stamp.id) { return false }
  if later.stamp.role == :supervisor or later.change is not :answer(_, :gap(_)) { return true }

  // An interviewer's gap spares ordinary answers, if a supervisor's stood on their tablet.
  not is_ordinary(earlier) or not seen.any(entry => {
    entry.stamp.role == :supervisor
      and is_ordinary(entry)
      and is_same_fact(entry, later)
      and not seen.any(other => overrules(other, entry, devices))
  })
}

fn is_ordinary(entry: Entry) -> Bool { entry.change is :answer(_, :number(_) | :text(_)) }

fn removes(entry: Entry, person: PersonId) -> Bool {
  entry.change is :presence(id, :removed(_)) and id == person
}

// Whoever adds a person also says that they're on the list, and so does a supervisor who answers
// for them.
pub fn one_for_each_fact(entry: Entry) -> List<Entry> {
  if entry.change is :name(id, _) and id.added_by == entry.stamp.id {
    [entry, Entry { ..entry, change: :presence(id, :listed) }]
  } else if entry.change is :answer(Place { subject: :person(id), .. }, _)
      and entry.stamp.role == :supervisor {
    [entry, Entry { ..entry, change: :presence(id, :listed) }]
  } else {
    [entry]
  }
}

// Returns the entries that nothing in the log overrules.
pub fn standing(log: [Entry], devices: [Device]) -> List<Entry> {
  said = log.flat_map(entry => one_for_each_fact(entry))
  said.filter(entry => not said.any(other => overrules(other, entry, devices)))
}

// Returns the first in `order` that any part is, or the last if there are no parts.
fn first_of(order: [Truth], parts: [Truth]) -> Truth {
  order.first_where(truth => parts.has(truth)) else order[order.size - 1]
}

fn all_of(parts: [Truth]) -> Truth { first_of([:no, :undecided, :blocked, :yes], parts) }

fn any_of(parts: [Truth]) -> Truth { first_of([:yes, :undecided, :blocked, :no], parts) }

// Says whether the entry is a gap that gives way to one of these. A supervisor's never does to an
// interviewer's, since that would undo it.
fn gives_way(entry: Entry, entries: [Entry]) -> Bool {
  :answer(place, :gap(_)) = entry.change else return false
  entries.any(other => {
    other.change is :answer(at, :number(_) | :text(_))
      and at == place
      and (entry.stamp.role == :interviewer or other.stamp.role == :supervisor)
  })
}

// `entries` leaves out the gaps that give way, so all else goes as if they weren't there.
pub data Home {
  form: Form,
  address: Text,
  entries: List<Entry>,
  applies: Map<Place, Truth> = Map(),
  before_removal: Map<EntryId, Home> = Map(),  // The copy that each removal was made on.
}

// Returns the households that these standing entries are about, in order of address. An entry
// whose author isn't among the devices was made without sight of any other.
pub fn homes(form: Form, entries: [Entry], devices: [Device] = []) -> List<Home> {
  Set.of(entries.map(entry => entry.address)).keys().sorted().map(address => {
    own = entries.filter(entry => entry.address == address).sorted_by(entry => entry.stamp.id)
    var home = Home { form, address, entries: own.filter(entry => not gives_way(entry, own)) }
    for entry in own {
      if entry.change is not :presence(_, :removed(_)) { continue }
      seen = seen_before(entry, devices).filter(other => other.address == address)
      home.before_removal[entry.stamp.id] = Home { form, address, entries: standing(seen, devices) }
    }

    for question, ask in form.asks {
      for subject in home.subjects(question) {
        condition = all_of(ask.tests.map(test => home.truth(test, subject)))
        home.applies[Place { subject, question }] = all_of([home.listed(subject), condition])
      }
    }

    home
  })
}

pub fn Home.people(self) -> List<PersonId> {
  ids = @entries.filter_map(entry => if entry.change is :name(id, _) { id } else { none })
  Set.of(ids).keys().sorted_by(id => id.added_by)
}

pub fn Home.names(self, person: PersonId) -> List<Text> {
  var names = List<Text>()
  for entry in @entries {
    if entry.change is :name(id, name) and id == person { names.push_unique(name) }
  }

  names
}

pub fn Home.share_a_name(self, a: PersonId, b: PersonId) -> Bool {
  @names(a).any(name => @names(b).has(name))
}

pub fn Home.namesakes_to_check(self, id: PersonId) -> List<PersonId> {
  @people().filter(other => {
    other.added_by.tablet != id.added_by.tablet
      and @share_a_name(id, other)
      and @listed(:person(id)) != :no
      and @listed(:person(other)) != :no
  })
}

// Says whether two or more have this name, and each was removed only by tablets that listed
// another.
fn Home.is_lost(self, name: Text) -> Bool {
  bearers = @people().filter(id => @names(id).has(name))
  bearers.size >= 2 and bearers.all(id => {
    @listed(:person(id)) == :no and @entries.all(entry => {
      if not removes(entry, id) { return true }
      before = @before_removal[entry.stamp.id]
      before.people().any(other => {
        shared_it = before.names(id).has(name) and before.names(other).has(name)
        other != id and before.listed(:person(other)) != :no and (shared_it or bearers.has(other))
      })
    })
  })
}

pub fn Home.lost_namesakes(self, id: PersonId) -> List<PersonId> {
  lost = @names(id).filter(name => @is_lost(name))
  @people().filter(other => other != id and @names(other).any(name => lost.has(name)))
}

fn Home.subjects(self, question: Size) -> List<Subject> {
  if @form.asks[question].is_personal { @people().map(id => :person(id)) } else { [:household] }
}

pub fn Home.values(self, place: Place) -> List<Value> {
  var values = List<Value>()
  for entry in @entries {
    if entry.change is :answer(at, value) and at == place { values.push_unique(value) }
  }

  values
}

pub fn Home.listed(self, subject: Subject) -> Truth {
  :person(id) = subject else return :yes
  if not @entries.any(entry => removes(entry, id)) { return :yes }
  if @entries.any(entry => entry.change == :presence(id, :listed)) { :undecided } else { :no }
}

fn Home.truth(self, test: Test, subject: Subject) -> Truth {
  match test {
    :negated(inner) => {
      inside = @truth(inner, subject)
      if inside == :yes { :no } else if inside == :no { :yes } else { inside }
    }
    :both(a, b) => all_of([@truth(a, subject), @truth(b, subject)])
    :either(a, b) => any_of([@truth(a, subject), @truth(b, subject)])
    :anyone(inner) =>
      any_of(@people().map(id => all_of([@listed(:person(id)), @truth(inner, :person(id))])))
    :compare(question, sign, other) => {
      is_personal = @form.asks[question].is_personal
      place = Place { subject: if is_personal { subject } else { :household }, question }
      if @applies[place] != :yes { return @applies[place] }
      [value] = @values(place) else return :undecided
      if value is :gap(_) and other is not :gap(_) { return :blocked }
      if is_so(value, sign, other) { :yes } else { :no }
    }
  }
}

fn is_so(value: Value, sign: Str, other: Value) -> Bool {
  if sign == "!=" { return value != other }
  if value == other { return sign.contains("=") }
  (:number(a), :number(b)) = (value, other) else return false
  sign.contains(if a < b { "<" } else { ">" })
}

// Says whether any answer from `low` to `high` makes the comparison true, by trying them all.
pub fn can_hold(low: Int, high: Int, sign: Str, other: Value) -> Bool {
  for answer in low..=high {
    if is_so(:number(answer), sign, other) { return true }
  }

  false
}

// Returns the usable answer or the gap that counts, if there's one.
pub fn Home.counting(self, place: Place) -> Value? {
  if @applies[place] == :yes and @values(place) is [value] { value } else { none }
}

fn Home.usable(self, question: Size) -> List<Value> {
  @subjects(question)
    .filter_map(subject => @counting(Place { subject, question }))
    .filter(value => value is not :gap(_))
}

// Returns a word for each of the question's rows under Gaps.
fn Home.omissions(self, question: Size) -> List<Text> {
  @subjects(question).filter_map(subject => {
    place = Place { subject, question }
    if @applies[place] == :blocked { return "blocked" }
    if @counting(place) is some(:gap(gap)) { gap.name } else { none }
  })
}

// Says whether it's a required question that applies, with no usable answer or supervisor's gap.
pub fn Home.is_still_required(self, place: Place) -> Bool {
  if not @form.asks[place.question].is_required or @applies[place] != :yes { return false }
  value = @counting(place) else return true
  value is :gap(_)
    and not @entries.any(
      entry => entry.stamp.role == :supervisor and entry.change == :answer(place, value)
    )
}

pub fn Home.is_complete(self) -> Bool {
  for place, applies in @applies {
    answers = @values(place).size
    is_open = answers == 0 or (answers > 1 and @form.controls(place.question))
    if applies == :undecided or (applies == :yes and is_open) { return false }
    if @is_still_required(place) { return false }
  }

  if @people().any(id => not @namesakes_to_check(id).is_empty()) { return false }
  if @people().any(id => not @lost_namesakes(id).is_empty()) { return false }
  listed = @people().map(id => @listed(:person(id)))
  listed.has(:yes) and not listed.has(:undecided)
}

// The report's totals, with one space between columns.
pub fn totals(form: Form, all: [Home]) -> List<Text> {
  complete = all.count(home => home.is_complete())
  interviews = all.size.with_noun("interview", "interviews")
  var lines: List<Text> = [
    "Totals of usable answers: {interviews}, {complete.with_commas()} complete",
  ]
  for question, ask in form.asks {
    values = all.flat_map(home => home.usable(question))
    (yes, no) = (values.count(one => one == :text("yes")), values.count(one => one == :text("no")))
    total = match ask.answers {
      :up_to(_) =>
        " sum {values.sum(value => if value is :number(n) { n } else { 0 }).with_commas()}"
      :yes_or_no => " yes {yes.with_commas()}, no {no.with_commas()}"
      :words => ""
    }

    var counts = values.size.with_noun("answer", "answers")
    omissions = all.flat_map(home => home.omissions(question))
    for word in ["refused", "unknown", "blocked"] {
      if omissions.has(word) {
        counts.add(", {omissions.count(one => one == word).with_commas()} {word}")
      }
    }

    lines.push("{ask.name} {counts}{total}")
  }

  lines
}
