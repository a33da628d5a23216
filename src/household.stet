// One copy of what's known about a household. It knows nothing of branches: an answer is kept in
// the same way whether or not its question applies, which is why a shelved one can come back.
import ./questionnaire { Value }
import ./register { EntryId, Reading, Register, Role, Stamp, Version }

// A person is known by the entry that added them, and never by a name or a line on the list.
pub data PersonId { added_by: EntryId }

pub fn PersonId.describe(self) -> Text { "{@added_by.tablet}.{@added_by.number}" }

pub type Subject = household | person(PersonId)

// Where an answer belongs: whom it's about, and its question's position in the questionnaire.
pub data Place { subject: Subject, question: Size }

pub type Presence = listed | removed

pub type Change =
  | name(PersonId, Text)  // A person's first name adds them to the list.
  | presence(PersonId, Presence)
  | answer(Place, Value)

// Somebody who is on the list, or once was. Their presence is blank until they're first removed.
pub data Member { id: PersonId, name: Reading<Text>, presence: Reading<Presence> }

// There's more than one while the name is disputed.
pub fn Member.names(self) -> List<Text> {
  match @name {
    :blank => panic("a person is added by giving them a name")
    :agreed(name) => [name]
    :disputed(versions) => Set.of(versions.map(version => version.value)).into_list()
  }
}

pub type Household {
  names: Map<PersonId, Register<Text>> = Map(),
  presences: Map<PersonId, Register<Presence>> = Map(),
  answers: Map<Place, Register<Value>> = Map(),
}

pub fn Household.new() -> Household { Household {} }

pub fn Household.merge(edit self, stamp: Stamp, change: Change) {
  // No change to the list touches an answer, and an answer touches no other.
  claim every place: Place {
    (change is :answer(changed, _) and changed == place)
      or identical(@answer(place), (old self).answer(place))
  }

  // An answer is merged with the others for its own person and question.
  claim if change is :answer(place, value) {
    @answers.get(place) is some(after) and after.heard.has(Version { stamp, value })
  }

  claim every place, before in old @answers {
    @answers.get(place) is some(after)
      and every version in before.heard { after.heard.has(version) }
  }

  match change {
    :name(person, name) => {
      @names.get_or_insert(person, Register.new()).merge(Version { stamp, value: name })
    }
    :presence(person, presence) => {
      @presences.get_or_insert(person, Register.new()).merge(Version { stamp, value: presence })
    }
    :answer(place, value) => {
      @answers.get_or_insert(place, Register.new()).merge(Version { stamp, value })
    }
  }
}

// Returns the entries that this change replaces, if somebody in this role makes it on this copy.
pub fn Household.replaced_by(self, change: Change, role: Role) -> List<EntryId> {
  match change {
    :name(person, _) => @names.get(person)?.replaced_by(role) else []
    :presence(person, _) => @presences.get(person)?.replaced_by(role) else []
    :answer(place, _) => @answers.get(place)?.replaced_by(role) else []
  }
}

pub fn Household.answer(self, place: Place) -> Reading<Value> {
  @answers.get(place)?.reading() else :blank
}

pub fn Household.has_person(self, person: PersonId) -> Bool { @names.has(person) }

// The order doesn't depend on when this copy heard of each person.
pub fn Household.members(self) -> List<Member> {
  var members = @names.map((id, name) => {
    Member { id, name: name.reading(), presence: @presences.get(id)?.reading() else :blank }
  })

  members.sort_by(member => member.id.added_by)
  members
}
