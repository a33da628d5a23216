// The rules that every tablet follows, whether it's an interviewer's or a supervisor's. All that it
// knows follows from its log, which only grows.
import ./household { Change, Household, PersonId, Place, is_same_fact }
import ./interview { Interview }
import ./questionnaire { Questionnaire, Value }
import ./register { EntryId, Role, Stamp }

// `address` says which household it's about.
pub data Entry { stamp: Stamp, address: Text, change: Change }

// What somebody does on a tablet.
pub type Action = add_member(name: Text) | change(Change)

pub table Refusal | message: Str {
  unknown_person  | "this tablet doesn't know that person"
  wrong_subject   | "that question isn't put to them"
  wrong_value     | "that isn't one of the question's answers"
  skipped         | "that question is skipped on this tablet"
}

// How many entries a tablet has from each author.
pub type Summary = Map<Text, Size>

// A tablet asks another for news, and asks again later whether or not it's answered. So nothing is
// acknowledged, and a message may be lost, late or repeated.
pub type Message = request(has: Summary) | news(after: Summary, entries: List<Entry>)

pub type Tablet {
  pub readonly name: Text,
  pub readonly role: Role,

  // An entry comes after all that its author had seen, so any first part of this makes sense alone.
  pub readonly log: List<Entry> = [],

  // For each author, where their entries are in the log, in order of number and with none missing.
  positions: Map<Text, List<Size>> = Map(),
  pub readonly households: Map<Text, Household> = Map(),
}
  // The households have heard all that's in the log, each its own entries, and nothing else.
  claim every address: Text {
    every stamp: Stamp {
      every change: Change {
        @log.has(Entry { stamp, address, change })
          == (@households.get(address) is some(home) and home.has_heard(stamp, change))
      }
    }
  }

  claim every address, _ in @households {
    any entry in @log { entry.address == address }
  }

  // `positions` points to each entry, and to nothing else. So no two entries have the same id.
  claim every at, entry in @log {
    @positions.get(entry.stamp.id.tablet) is some(own) and own.get(entry.stamp.id.number - 1) == at
  }

  claim every author, own in @positions {
    every index, at in own {
      at < @log.size
        and @log[at].stamp.id.tablet == author
        and @log[at].stamp.id.number == index + 1
    }
  }

  claim every method { @name == old @name and @role == old @role }

pub spec fn has_id(log: [Entry], id: EntryId) -> Bool {
  any entry in log { entry.stamp.id == id }
}

// Says whether the entry is among those that this tablet's readings are made from.
pub spec fn Tablet.stands(self, entry: Entry) -> Bool {
  @households.get(entry.address) is some(home) and home.stands(entry.stamp, entry.change)
}

// Says whether the entry records this action, for this household.
pub spec fn records(entry: Entry, address: Str, action: Action) -> Bool {
  entry.address == address and match action {
    :add_member(name) =>
      entry.change is :name(person, given) and person.added_by == entry.stamp.id and given == name
    :change(change) => entry.change == change
  }
}

// Says whether `later` may replace `earlier`, if its author has seen that.
pub spec fn may_replace(later: Entry, earlier: Entry) -> Bool {
  later.address == earlier.address
    and is_same_fact(earlier.change, later.change)
    and (later.stamp.role == :supervisor or earlier.stamp.role == :interviewer)
}

// Starts a tablet from what it had saved, which is nothing the first time.
pub fn Tablet.new(name: Str, role: Role, saved: [Entry] = []) -> Tablet {
  claim result.log == saved and result.name == name and result.role == role

  var tablet = Tablet { name, role }
  for entry in saved { tablet.record(entry) }

  tablet
}

// Records an action, and returns its entry's id. The log has to be saved before the tablet sends
// anything more, or after a crash it could give the same id to another entry.
pub fn Tablet.enter(edit self, form: Questionnaire, address: Str, action: Action) -> EntryId {
  claim if fails { identical(self, old self) }
  claim if succeeds {
    @log.size == (old @log).size + 1 and @log.starts_with(old @log)
  }

  // The new entry says what was done and by whom, under an id that's new to this log.
  claim if succeeds {
    @log.last() is some(entry)
      and records(entry, address, action)
      and entry.stamp.id == result
      and result.tablet == @name
      and entry.stamp.role == @role
      and not has_id(old @log, result)
  }

  // It replaces what stood on this copy, and so nothing that its author hadn't seen.
  claim if succeeds and @log.last() is some(entry) {
    every id: EntryId {
      entry.stamp.replaces.has(id) == any seen in old @log {
        seen.stamp.id == id and (old self).stands(seen) and may_replace(entry, seen)
      }
    }
  }

  id = EntryId { tablet: @name, number: @count_from(@name) + 1 }
  nothing_known = Household.new()
  home = @households.get(address) else nothing_known
  change: Change = match action {
    :add_member(name) => :name(PersonId { added_by: id }, name)
    :change(change) => {
      if refusal(form, home, change) is some(reason) { fail reason }
      change
    }
  }

  stamp = Stamp { id, role: @role, replaces: home.replaced_by(change, @role) }
  @record(Entry { stamp, address, change })
  id
}

fn refusal(form: Questionnaire, home: Household, change: Change) -> Refusal? {
  match change {
    :name(person, _) | :presence(person, _) => if home.has_person(person) {
      none
    } else {
      :unknown_person
    }
    :answer(place, value) => answer_refusal(form, home, place, value)
  }
}

// A question on an undecided branch may be answered, so that one dispute doesn't stop a visit.
fn answer_refusal(form: Questionnaire, home: Household, place: Place, value: Value) -> Refusal? {
  if place.subject is :person(person) and not home.has_person(person) { return :unknown_person }
  visit = Interview.of(form, home)
  slot = visit.slot(place) else return :wrong_subject
  if slot.applies == :no { return :skipped }
  if form.questions[place.question].kind.allows(value) { none } else { :wrong_value }
}

pub fn Tablet.summary(self) -> Summary {
  Map.of_pairs(@positions.map((author, positions) => (copy author, Size(positions.size))))
}

// Returns the reply, if there is one.
pub fn Tablet.receive(edit self, message: Message) -> Message? {
  // No message can remove or change an entry.
  claim @log.starts_with(old @log)

  match message {
    :request(has) => {
      entries = @entries_beyond(has)
      if entries.is_empty() { none } else { :news(has, entries) }
    }
    :news(after, entries) => {
      // A crash since the request may have lost entries that these build on.
      if after.any((author, count) => @count_from(author) < count) { return none }
      for entry in entries {
        if entry.stamp.id.number > @count_from(entry.stamp.id.tablet) { @record(entry) }
      }

      none
    }
  }
}

// This includes other authors' entries, so news can travel between tablets that never meet.
fn Tablet.entries_beyond(self, has: Summary) -> List<Entry> {
  var missing = List<Size>()
  for author, positions in @positions {
    known = has.get(author) else 0
    if known < positions.size { missing.extend(positions[known..]) }
  }

  missing.sort()
  missing.map(position => @log[position])
}

fn Tablet.count_from(self, author: Str) -> Size { @positions.get(author)?.size else 0 }

fn Tablet.record(edit self, entry: Entry) {
  require entry.stamp.id.number == @count_from(entry.stamp.id.tablet) + 1
  claim @log == old @log + [entry]

  @positions.get_or_insert(entry.stamp.id.tablet, []).push(@log.size)
  @households
    .get_or_insert_by(entry.address, () => Household.new())
    .merge(entry.stamp, entry.change)
  @log.push(entry)
}
