// The rules that every tablet follows, whether it's an interviewer's or a supervisor's. All that it
// knows follows from its log, which only grows.
import ./household { Change, Household, PersonId, Place, is_same_fact, says }
import ./interview { Interview }
import ./questionnaire { Questionnaire, Value }
import ./register { EntryId, Role, Stamp }
import ./removal { Kept }
import ./rules

// `address` says which household it's about.
pub data Entry { stamp: Stamp, address: Text, change: Change }

// What somebody does on a tablet.
pub type Action =
  | add_member(name: Text)
  | rename(PersonId, Text)
  | remove(PersonId)
  | restore(PersonId)
  | answer(Place, Value)

pub table Refusal | message: Str {
  unknown_person  | "this tablet doesn't know that person"
  wrong_subject   | "that question isn't put to them"
  wrong_value     | "that isn't one of the question's answers"
  skipped         | "that question is skipped on this tablet"
}

// How many entries a tablet has from each author.
pub type Summary = Map<Text, Size>

// A tablet asks another for news, and asks again later whether or not it's answered. So nothing is
// acknowledged, and a message may be lost, late or repeated.
pub type Message = request(has: Summary) | news(after: Summary, entries: List<Entry>)

pub type Tablet {
  pub readonly name: Text,
  pub readonly role: Role,

  // An entry comes after all that its author had seen, so any first part of this makes sense alone.
  pub readonly log: List<Entry> = [],

  // For each author, where their entries are in the log, in order of number and with none missing.
  positions: Map<Text, List<Size>> = Map(),
  pub readonly households: Map<Text, Household> = Map(),
}
  // The households have heard all that the log says, each its own entries, and nothing else.
  claim every address: Text {
    every stamp: Stamp {
      every change: Change {
        is_said(@log, Entry { stamp, address, change })
          == (@households.get(address) is some(home) and home.has_heard(stamp, change))
      }
    }
  }

  claim every address, _ in @households {
    any entry in @log { entry.address == address }
  }

  // `positions` points to each entry, and to nothing else. So no two entries have the same id.
  claim every at, entry in @log {
    @positions.get(entry.stamp.id.tablet) is some(own) and own.get(entry.stamp.id.number - 1) == at
  }

  claim every author, own in @positions {
    every index, at in own {
      at < @log.size
        and @log[at].stamp.id.tablet == author
        and @log[at].stamp.id.number == index + 1
    }
  }

  claim every method { @name == old @name and @role == old @role }

pub spec fn has_id(log: [Entry], id: EntryId) -> Bool {
  any entry in log { entry.stamp.id == id }
}

// Says whether the entry is in the log, or is the other half of one there that lists a person.
pub spec fn is_said(log: [Entry], entry: Entry) -> Bool {
  any made in log {
    made.stamp == entry.stamp
      and made.address == entry.address
      and says(made.stamp, made.change, entry.change)
  }
}

// Says whether the entry is among those that this tablet's readings are made from.
pub spec fn Tablet.stands(self, entry: Entry) -> Bool {
  @households.get(entry.address) is some(home) and home.stands(entry.stamp, entry.change)
}

// Says whether the entry records this action, for this household.
pub spec fn records(entry: Entry, address: Str, action: Action) -> Bool {
  entry.address == address and match action {
    :add_member(name) =>
      entry.change is :name(person, given) and person.added_by == entry.stamp.id and given == name
    :rename(person, name) => entry.change == :name(person, name)
    :remove(person) => entry.change is :presence(removed, :removed(_)) and removed == person
    :restore(person) => entry.change == :presence(person, :listed)
    :answer(place, value) => entry.change == :answer(place, value)
  }
}

// Says whether `later`, if it's made on this tablet, may replace `earlier`.
pub spec fn Tablet.may_replace(self, later: Entry, earlier: Entry) -> Bool {
  later.address == earlier.address
    and @households.get(later.address) is some(home)
    and home.supersedes(later.stamp.role, later.change, earlier.change)
    and (later.stamp.role == :supervisor or earlier.stamp.role == :interviewer)
}

// An entry stands from when it's in the log until another there names it as replaced.
pub proof fn stands_until_replaced(tablet: Tablet, entry: Entry) {
  claim tablet.stands(entry)
    == (is_said(tablet.log, entry) and not any later: Entry {
      is_said(tablet.log, later)
        and later.address == entry.address
        and is_same_fact(later.change, entry.change)
        and later.stamp.replaces.has(entry.stamp.id)
    })

  if tablet.households.get(entry.address) is some(home) {
    household.stands_until_replaced(home, entry.stamp, entry.change)
  }
}

// The harm: a supervisor has answered for somebody, who is then dropped with nobody asked. That
// takes an entry which names the answer as replaced, and `enter` makes none for an interviewer.
pub proof fn answered_for_until_replaced(tablet: Tablet, answer: Entry, person: PersonId) {
  require tablet.log.has(answer), answer.stamp.role == :supervisor
  require answer.change is :answer(place, _) and place.subject == :person(person)
  require every later in tablet.log { not later.stamp.replaces.has(answer.stamp.id) }
  claim tablet.households.get(answer.address) is some(home)
    and rules.on_list(home, :person(person)) != :no

  stands_until_replaced(tablet, Entry { ..answer, change: :presence(person, :listed) })
}

// Tablets with the same entries, in any order, reach the same conclusions about every household.
pub proof fn same_entries_agree(form: Questionnaire, a: Tablet, b: Tablet, address: Text) {
  require every entry: Entry { a.log.has(entry) == b.log.has(entry) }
  claim a.households.has(address) == b.households.has(address)
  claim if a.households.get(address) is some(x) and b.households.get(address) is some(y) {
    rules.agree(form, x, y)
  }

  if a.households.get(address) is some(x) and b.households.get(address) is some(y) {
    rules.same_changes_agree(form, x, y)
  }
}

// Starts a tablet from what it had saved, which is nothing the first time.
pub fn Tablet.new(name: Str, role: Role, saved: [Entry] = []) -> Tablet {
  claim result.log == saved and result.name == name and result.role == role

  var tablet = Tablet { name, role }
  for entry in saved { tablet.record(entry) }

  tablet
}

// Records an action, and returns its entry's id. The log has to be saved before the tablet sends
// anything more, or after a crash it could give the same id to another entry.
pub fn Tablet.enter(edit self, form: Questionnaire, address: Str, action: Action) -> EntryId {
  claim if fails { identical(self, old self) }
  claim if succeeds {
    @log.size == (old @log).size + 1 and @log.starts_with(old @log)
  }

  // It's refused exactly when it doesn't fit this copy.
  claim fails == not fits(form, (old @households).get(address) else Household.new(), action)

  // The new entry says what was done and by whom, under an id that's new to this log.
  claim if succeeds {
    @log.last() is some(entry)
      and records(entry, address, action)
      and entry.stamp.id == result
      and result.tablet == @name
      and entry.stamp.role == @role
      and not has_id(old @log, result)
  }

  // It replaces what stood on this copy, and so nothing that its author hadn't seen.
  claim if succeeds and @log.last() is some(entry) {
    every id: EntryId {
      entry.stamp.replaces.has(id) == any seen: Entry {
        seen.stamp.id == id and (old self).stands(seen) and (old self).may_replace(entry, seen)
      }
    }
  }

  // A removal says whom it left on this copy's list.
  claim if succeeds
      and @log.last() is some(entry)
      and entry.change is :presence(person, :removed(kept)) {
    (old @households).get(address) is some(home) and kept.value.is_for(home, person)
  }

  // An interviewer never undoes what a supervisor said, such as that somebody is on the list.
  claim if @role == :interviewer {
    every said: Entry {
      if said.stamp.role == :supervisor and (old self).stands(said) { @stands(said) }
    }
  }

  // Nor does their gap take a side out of a dispute with a supervisor's ordinary answer.
  claim if @role == :interviewer
      and action is :answer(place, :gap(_))
      and (old @households).get(address) is some(home)
      and home.answer(place) is :disputed(sides)
      and any side in sides { side.stamp.role == :supervisor and side.value is not :gap(_) } {
    every side in sides {
      @stands(Entry { stamp: side.stamp, address, change: :answer(place, side.value) })
    }
  }

  id = EntryId { tablet: @name, number: @count_from(@name) + 1 }
  nothing_known = Household.new()
  home = @households.get(address) else nothing_known
  if refusal(form, home, action) is some(reason) { fail reason }
  change: Change = match action {
    :add_member(name) => :name(PersonId { added_by: id }, name)
    :rename(person, name) => :name(person, name)
    :remove(person) => :presence(person, :removed(Frozen.of(Kept.of(home, person))))
    :restore(person) => :presence(person, :listed)
    :answer(place, value) => :answer(place, value)
  }

  stamp = Stamp { id, role: @role, replaces: home.replaced_by(change, @role) }
  prove every seen: Stamp {
    every other: Change {
      home.stands(seen, other) == @stands(Entry { stamp: seen, address, change: other })
    }
  }

  added = Entry { stamp, address, change }
  spec before = self
  @record(added)
  proof the_rest_stands(before, self, added)
  id
}

// An id belongs to one entry, so an interviewer can't name a supervisor's by naming another, or an
// ordinary answer by naming a gap.
proof fn the_rest_stands(before: Tablet, after: Tablet, added: Entry) {
  require after.log == before.log + [added]
  require every other: EntryId {
    if added.stamp.replaces.has(other) {
      any seen: Entry {
        seen.stamp.id == other and before.stands(seen) and before.may_replace(added, seen)
      }
    }
  }

  claim every said: Entry {
    if added.stamp.role == :interviewer and said.stamp.role == :supervisor and before.stands(said) {
      after.stands(said)
    }
  } by {
    stands_until_replaced(before, said)
    stands_until_replaced(after, said)
    prove every seen: Entry {
      if before.stands(seen) and seen.stamp.id == said.stamp.id { seen.stamp.role == :supervisor }
    } by {
      stands_until_replaced(before, seen)
    }
  }

  claim every said: Entry {
    if added.stamp.role == :interviewer
        and said.change is :answer(_, _)
        and before.stands(said)
        and not before.may_replace(added, said) {
      after.stands(said)
    }
  } by {
    stands_until_replaced(before, said)
    stands_until_replaced(after, said)
    prove every seen: Entry {
      if before.stands(seen) and seen.stamp.id == said.stamp.id and seen.change is :answer(_, _) {
        seen == said
      }
    } by {
      stands_until_replaced(before, seen)
    }
  }
}

pub spec fn fits(form: Questionnaire, home: Household, action: Action) -> Bool {
  match action {
    :add_member(_) => true
    :rename(person, _) | :remove(person) | :restore(person) => home.has_person(person)
    :answer(place, value) => rules.is_asked(form, home, place)
      and rules.applies(form, home, place) != :no
      and form.questions[place.question].kind.allows(value)
  }
}

fn refusal(form: Questionnaire, home: Household, action: Action) -> Refusal? {
  claim (result is none) == fits(form, home, action)

  match action {
    :add_member(_) => none
    :rename(person, _) | :remove(person) | :restore(person) => {
      if home.has_person(person) { none } else { :unknown_person }
    }
    :answer(place, value) => answer_refusal(form, home, place, value)
  }
}

// A question on an undecided branch may be answered, so that one dispute doesn't stop a visit.
fn answer_refusal(form: Questionnaire, home: Household, place: Place, value: Value) -> Refusal? {
  if place.subject is :person(person) and not home.has_person(person) { return :unknown_person }
  visit = Interview.of(form, home)
  slot = visit.slot(place) else return :wrong_subject
  if slot.applies == :no { return :skipped }
  if form.questions[place.question].kind.allows(value) { none } else { :wrong_value }
}

// Says whether the summary's sender has the entry with this id.
pub spec fn covers(summary: Summary, id: EntryId) -> Bool {
  id.number <= (summary.get(id.tablet) else 0)
}

// Says whether the log has all that the summary's sender had.
pub spec fn has_all(log: [Entry], summary: Summary) -> Bool {
  every id: EntryId {
    if id.number > 0 and covers(summary, id) { has_id(log, id) }
  }
}

pub fn Tablet.summary(self) -> Summary {
  claim every id: EntryId {
    if id.number > 0 { covers(result, id) == has_id(@log, id) }
  }

  proof ids_are_counted(self)
  Map.of_pairs(@positions.map((author, positions) => (copy author, Size(positions.size))))
}

// Returns the reply, if there is one.
pub fn Tablet.receive(edit self, message: Message) -> Message? {
  // No message can remove or change an entry.
  claim @log.starts_with(old @log)

  // The reply to a request has just the entries that its sender lacks.
  claim if message is :request(has) {
    identical(self, old self) and match result {
      none => every entry in @log { covers(has, entry.stamp.id) }
      some(reply) => reply is :news(after, entries)
        and identical(after, has)
        and every entry: Entry {
          entries.has(entry) == (@log.has(entry) and not covers(has, entry.stamp.id))
        }
    }
  }

  // All of the news is kept, unless it builds on something that this tablet has lost.
  claim if message is :news(after, entries) {
    if has_all(old @log, after) {
      every entry in entries { entry.stamp.id.number == 0 or has_id(@log, entry.stamp.id) }
    } else {
      identical(self, old self)
    }
  }

  // Nothing else is added, and news gets no reply.
  claim if message is :news(_, entries) {
    result is none and every entry in @log { (old @log).has(entry) or entries.has(entry) }
  }

  match message {
    :request(has) => {
      entries = @entries_beyond(has)
      if entries.is_empty() { none } else { :news(has, entries) }
    }
    :news(after, entries) => {
      prove every author, count in after {
        covers(after, EntryId { tablet: author, number: count })
      }

      // A crash since the request may have lost entries that these build on.
      if after.any((author, count) => @count_from(author) < count) { return none }
      for entry in entries {
        proof ids_are_counted(self)
        if entry.stamp.id.number > @count_from(entry.stamp.id.tablet) { @record(entry) }
      }

      none
    }
  }
}

// This includes other authors' entries, so news can travel between tablets that never meet.
fn Tablet.entries_beyond(self, has: Summary) -> List<Entry> {
  claim every entry: Entry {
    result.has(entry) == (@log.has(entry) and not covers(has, entry.stamp.id))
  }

  var missing = List<Size>()
  for author, positions in @positions {
    invariant every at in missing { at < @log.size and not covers(has, @log[at].stamp.id) }
    invariant every at, entry in @log {
      _rest.has(entry.stamp.id.tablet) or covers(has, entry.stamp.id) or missing.has(at)
    }

    known = has.get(author) else 0
    if known < positions.size { missing.extend(positions[known..]) }
  }

  missing.sort()
  missing.map(position => @log[position])
}

fn Tablet.count_from(self, author: Str) -> Size { @positions.get(author)?.size else 0 }

proof fn ids_are_counted(tablet: Tablet) {
  claim every id: EntryId {
    has_id(tablet.log, id) == (1 <= id.number <= tablet.count_from(id.tablet))
  }

  prove every id: EntryId {
    if tablet.positions.get(id.tablet) is some(own) and 1 <= id.number <= own.size {
      tablet.log[own[id.number - 1]].stamp.id == id
    }
  }
}

fn Tablet.record(edit self, entry: Entry) {
  require entry.stamp.id.number == @count_from(entry.stamp.id.tablet) + 1
  claim @log == old @log + [entry]

  @positions.get_or_insert(entry.stamp.id.tablet, []).push(@log.size)
  @households
    .get_or_insert_by(entry.address, () => Household.new())
    .merge(entry.stamp, entry.change)
  @log.push(entry)
}
