// One copy of what's known about a household. It knows nothing of branches: an answer is kept in
// the same way whether or not its question applies, which is why a shelved one can come back.
// This file stores and merges. Its parts read what's stored, and say what a new entry replaces.
import ./path { Truth }
import ./questionnaire { Value }
import ./register { EntryId, Reading, Register, Role, Stamp, Version, is_reading_of, reading_of }
import ./removal { Kept }
import ./rules

part giving_way, members, replacing

// A person is known by the entry that added them, and never by a name or a line on the list.
pub data PersonId { added_by: EntryId }

pub fn PersonId.describe(self) -> Text { "{@added_by.tablet}.{@added_by.number}" }

pub type Subject = household | person(PersonId)

// Where an answer belongs: whom it's about, and its question's position in the questionnaire.
pub data Place { subject: Subject, question: Size }

// What an entry says of a person's place on the list. All copies of a removal share what it kept.
pub type Presence = listed | removed(Frozen<Kept>)

pub type Change =
  | name(PersonId, Text)  // A person's first name adds them to the list.
  | presence(PersonId, Presence)
  | answer(Place, Value)

// Says whether whoever made the change `made` has thereby said `change`. To add a person is to name
// them and also to say that they're on the list, so a removal has to overrule that like any other.
// A supervisor who answers for a person says so too.
pub spec fn says(stamp: Stamp, made: Change, change: Change) -> Bool {
  change == made
    or (made is :name(person, _)
      and person.added_by == stamp.id
      and change == :presence(person, :listed))
    or (made is :answer(place, _)
      and place.subject is :person(answered_for)
      and stamp.role == :supervisor
      and change == :presence(answered_for, :listed))
}

// Returns the person whom an answer puts on the list, if somebody in this role gives it.
fn vouched_for(place: Place, role: Role) -> PersonId? {
  if role == :supervisor and place.subject is :person(person) { person } else { none }
}

pub type Household {
  names: Map<PersonId, Register<Text>> = Map(),
  presences: Map<PersonId, Register<Presence>> = Map(),
  answers: Map<Place, Register<Value>> = Map(),
}
  claim every _, name in @names { name.heard.size > 0 }

// Says whether this change is among those merged for its own fact.
pub spec fn Household.has_heard(self, stamp: Stamp, change: Change) -> Bool {
  match change {
    :name(person, value) => heard_in(@names.get(person)).has(Version { stamp, value })
    :presence(person, value) => heard_in(@presences.get(person)).has(Version { stamp, value })
    :answer(place, value) => heard_in(@answers.get(place)).has(Version { stamp, value })
  }
}

// Says whether this change is among those that its fact's reading is made from.
pub spec fn Household.stands(self, stamp: Stamp, change: Change) -> Bool {
  match change {
    :name(person, value) => @standing_names(person).has(Version { stamp, value })
    :presence(person, value) => @standing_presences(person).has(Version { stamp, value })
    :answer(place, value) => @standing_answers(place).has(Version { stamp, value })
  }
}

pub spec fn Household.standing_names(self, person: PersonId) -> [Version<Text>] {
  if @names.get(person) is some(fact) { fact.standing } else { [] }
}

pub spec fn Household.standing_presences(self, person: PersonId) -> [Version<Presence>] {
  if @presences.get(person) is some(fact) { fact.standing } else { [] }
}

pub spec fn Household.standing_answers(self, place: Place) -> [Version<Value>] {
  if @answers.get(place) is some(fact) { fact.standing } else { [] }
}

spec fn heard_in<T: Key + Copy + Owned>(fact: Register<T>?) -> [Version<T>] {
  if fact is some(known) { known.heard } else { [] }
}

pub spec fn is_same_fact(a: Change, b: Change) -> Bool {
  match a {
    :name(person, _) => b is :name(other, _) and other == person
    :presence(person, _) => b is :presence(other, _) and other == person
    :answer(place, _) => b is :answer(other, _) and other == place
  }
}

// A change stands from when it's heard until one is heard that's about the same fact and names it
// as replaced.
pub proof fn stands_until_replaced(home: Household, stamp: Stamp, change: Change) {
  claim home.stands(stamp, change)
    == (home.has_heard(stamp, change) and not any later: Stamp {
      any other: Change {
        home.has_heard(later, other)
          and is_same_fact(other, change)
          and later.replaces.has(stamp.id)
      }
    })

  match change {
    :name(person, _) => prove every one in heard_in(home.names.get(person)) {
      home.has_heard(one.stamp, :name(person, one.value))
    }
    :presence(person, _) => prove every one in heard_in(home.presences.get(person)) {
      home.has_heard(one.stamp, :presence(person, one.value))
    }
    :answer(place, _) => prove every one in heard_in(home.answers.get(place)) {
      home.has_heard(one.stamp, :answer(place, one.value))
    }
  }
}

pub fn Household.new() -> Household {
  claim every any_stamp: Stamp {
    every any_change: Change { not result.has_heard(any_stamp, any_change) }
  }

  Household {}
}

pub fn Household.merge(edit self, stamp: Stamp, change: Change) {
  // It hears what this change says and nothing else, and forgets nothing.
  claim every any_stamp: Stamp {
    every any_change: Change {
      @has_heard(any_stamp, any_change)
        == ((old self).has_heard(any_stamp, any_change)
          or (any_stamp == stamp and says(stamp, change, any_change)))
    }
  }

  // Only a person's own name adds or renames them, and nothing takes them out of the household.
  claim every person: PersonId {
    if change is :name(named, _) and named == person {
      @has_person(person)
    } else {
      @has_person(person) == (old self).has_person(person)
        and @standing_names(person) == (old self).standing_names(person)
    }
  }

  // Only adding a person, a supervisor's answer for them or a change to their own presence puts
  // them on the list or takes them off.
  claim every person: PersonId {
    says(stamp, change, :presence(person, :listed))
      or (change is :presence(changed, _) and changed == person)
      or @standing_presences(person) == (old self).standing_presences(person)
  }

  // No change to the list touches an answer, and an answer touches no other.
  claim every place: Place {
    (change is :answer(changed, _) and changed == place)
      or identical(@answer(place), (old self).answer(place))
  }

  // An answer is merged with the others for its own person and question.
  claim if change is :answer(place, value) {
    @answers.get(place) is some(after) and after.heard.has(Version { stamp, value })
  }

  claim every place, before in old @answers {
    @answers.get(place) is some(after)
      and every version in before.heard { after.heard.has(version) }
  }

  match change {
    :name(person, name) => {
      @names.get_or_insert(person, Register.new()).merge(Version { stamp, value: name })
      if person.added_by == stamp.id { @merge_presence(stamp, person, :listed) }
    }
    :presence(person, presence) => @merge_presence(stamp, person, presence)
    :answer(place, value) => {
      @answers.get_or_insert(place, Register.new()).merge(Version { stamp, value })
      if vouched_for(place, stamp.role) is some(person) { @merge_presence(stamp, person, :listed) }
    }
  }
}

fn Household.merge_presence(edit self, stamp: Stamp, person: PersonId, value: Presence) {
  @presences.get_or_insert(person, Register.new()).merge(Version { stamp, value })
}

// Says whether a supervisor gave any of the answers that stand here.
pub fn Household.has_supervisors_answer(self, place: Place) -> Bool {
  claim result == any version in @standing_answers(place) { version.stamp.role == :supervisor }

  @answers.get(place)?.standing.any(version => version.stamp.role == :supervisor) else false
}

pub fn Household.has_person(self, person: PersonId) -> Bool {
  claim result == any stamp: Stamp {
    any name: Text { @has_heard(stamp, :name(person, name)) }
  }

  prove if heard_in(@names.get(person)).first() is some(one) {
    @has_heard(one.stamp, :name(person, one.value))
  }

  @names.has(person)
}

// Everybody who was ever added, in no set order.
pub spec fn Household.people(self) -> [PersonId] {
  claim every person: PersonId { result.has(person) == @has_person(person) }
  claim result.all_distinct(person => person)

  @names.entry_list().map(entry => entry.key)
}
