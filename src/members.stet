// Reads the list of members.
part of household

// Somebody who is on the list, or once was.
pub data Member { id: PersonId, name: Reading<Text>, listing: Listing }

// A member's place on the list. Removals agree with each other, whomever each had kept.
pub type Listing = listed | removed(List<Frozen<Kept>>) | disputed(List<Version<Presence>>)

pub spec fn Member.goes_by(self, name: Text) -> Bool {
  @name == :agreed(name)
    or (@name is :disputed(versions) and any version in versions { version.value == name })
}

// There's more than one while the name is disputed.
pub fn Member.names(self) -> List<Text> {
  claim every name: Text { result.has(name) == @goes_by(name) }

  match @name {
    :blank => panic("a person is added by giving them a name")
    :agreed(name) => [name]
    :disputed(versions) => Set.of(versions.map(version => version.value)).into_list()
  }
}

pub fn Member.is_listed(self) -> Truth {
  match @listing {
    :listed => :yes
    :removed(_) => :no
    :disputed(_) => :undecided
  }
}

pub spec fn is_listing_of(listing: Listing, standing: [Version<Presence>]) -> Bool {
  match listing {
    :listed => every version in standing { version.value == :listed }
    :removed(removals) => not standing.is_empty()
      and (every version in standing { version.value is :removed(kept) and removals.has(kept) })
      and every kept in removals {
        any version in standing { version.value == :removed(kept) }
      }
    :disputed(versions) => is_permutation(versions, standing)
      and (any version in standing { version.value == :listed })
      and any version in standing { version.value is :removed(_) }
  }
}

fn listing_of(standing: [Version<Presence>]) -> Listing {
  claim is_listing_of(result, standing)

  if standing.all(version => version.value is :listed) { return :listed }
  if standing.any(version => version.value is :listed) {
    return :disputed(standing.sorted_by(version => version.stamp.id))
  }

  :removed(standing.filter_map(version => if version.value is :removed(kept) {
    kept
  } else {
    none
  }))
}

// Says whether everybody who was ever added is here once, with their own names and place.
pub spec fn are_members_of(members: [Member], home: Household) -> Bool {
  (every person: PersonId {
    home.has_person(person) == any member in members { member.id == person }
  })
    and members.all_distinct(member => member.id)
    and every member in members {
      is_listing_of(member.listing, home.standing_presences(member.id))
        and every name: Text { member.goes_by(name) == rules.goes_by(home, member.id, name) }
    }
}

// The order doesn't depend on when this copy heard of each person.
pub fn Household.members(self) -> List<Member> {
  claim are_members_of(result, self)
  claim every member in result { is_reading_of(member.name, @standing_names(member.id)) }

  var members = @names.map((id, name) => Member {
    id,
    name: name.reading(),
    listing: listing_of(@presences.get(id)?.standing else []),
  })

  members.sort_by(member => member.id.added_by)
  members
}
