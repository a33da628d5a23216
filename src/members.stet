// Reads the list of members.
part of household

// Somebody who is on the list, or once was. `removals` has what each removal that stands had kept.
pub data Member {
  id: PersonId,
  name: Reading<Text>,
  presence: Reading<Presence>,
  removals: List<Frozen<Kept>?> = [],
}

pub spec fn Member.goes_by(self, name: Text) -> Bool {
  @name == :agreed(name)
    or (@name is :disputed(versions) and any version in versions { version.value == name })
}

// There's more than one while the name is disputed.
pub fn Member.names(self) -> List<Text> {
  claim every name: Text { result.has(name) == @goes_by(name) }

  match @name {
    :blank => panic("a person is added by giving them a name")
    :agreed(name) => [name]
    :disputed(versions) => Set.of(versions.map(version => version.value)).into_list()
  }
}

pub fn Member.is_listed(self) -> Truth {
  match @presence {
    :blank | :agreed(:listed) => :yes
    :agreed(:removed) => :no
    :disputed(_) => :undecided
  }
}

// Says whether the member has what each of their removals that stand had kept, and nothing else.
pub spec fn Household.has_removals_of(self, member: Member) -> Bool {
  every kept: Frozen<Kept>? {
    member.removals.has(kept) == any version in @standing_presences(member.id) {
      version.value == :removed and version.stamp.kept == kept
    }
  }
}

// The order doesn't depend on when this copy heard of each person.
pub fn Household.members(self) -> List<Member> {
  // Everybody who was ever added is here once, with their own name and presence.
  claim every person: PersonId {
    @has_person(person) == any member in result { member.id == person }
  }

  claim every j in 0..result.size {
    every i in 0..j { result[i].id != result[j].id }
  }

  claim every member in result {
    is_reading_of(member.name, @standing_names(member.id))
      and is_reading_of(member.presence, @standing_presences(member.id))
  }

  claim every member in result {
    every name: Text { member.goes_by(name) == rules.goes_by(self, member.id, name) }
  }

  claim every member in result { @has_removals_of(member) }

  var members = @names.map((id, name) => {
    presence = @presences.get(id) else return Member { id, name: name.reading(), presence: :blank }
    removals = presence.standing.filter(version => version.value == :removed)
    Member {
      id,
      name: name.reading(),
      presence: presence.reading(),
      removals: removals.map(version => version.stamp.kept),
    }
  })

  members.sort_by(member => member.id.added_by)
  members
}
