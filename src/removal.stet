// What a removal records: who else its tablet still listed. That tells somebody who has left from a
// duplicate who was removed in favour of another.
import ./household { Household, PersonId }
import ./register { EntryId }
import ./rules

// Who else was on the list when somebody was removed. `names` has those of the removed person's
// names that one of them shared.
pub data Kept { names: List<Text>, people: List<AddedBy> }

// Several people's ids. These take far less memory than a whole id for each.
pub data AddedBy { tablet: Text, numbers: List<Size> }

pub spec fn Kept.has(self, person: PersonId) -> Bool {
  any added in @people {
    added.tablet == person.added_by.tablet and added.numbers.has(person.added_by.number)
  }
}

pub fn Kept.has_any(self, wanted: Set<PersonId>) -> Bool {
  claim result == any person: PersonId { @has(person) and wanted.has(person) }

  @people.any(added => {
    added.numbers.any(number => wanted.has(PersonId {
      added_by: EntryId { tablet: added.tablet, number },
    }))
  })
}

// A removal keeps everybody else who is on this copy's list, even if their place is disputed.
pub spec fn Kept.is_for(self, home: Household, removed: PersonId) -> Bool {
  (every other: PersonId {
    @has(other)
      == (other != removed
        and home.has_person(other)
        and rules.on_list(home, :person(other)) != :no)
  })
    and every name: Text {
      @names.has(name)
        == (rules.goes_by(home, removed, name)
          and any other: PersonId { @has(other) and rules.goes_by(home, other, name) })
    }
}

// Returns whom removing this person keeps on this copy's list.
pub fn Kept.of(home: Household, removed: PersonId) -> Kept {
  claim result.is_for(home, removed)

  members = home.members()
  own = members.first_where(member => member.id == removed)?.names()
    else panic("only a member is removed")
  others = members.filter(member => member.id != removed and member.is_listed() != :no)
  prove every id: PersonId {
    (any other in others { other.id == id })
      == (id != removed and home.has_person(id) and rules.on_list(home, :person(id)) != :no)
  }

  prove every name: Text { own.has(name) == rules.goes_by(home, removed, name) }
  prove every name: Text {
    (any other in others { other.goes_by(name) }) == any id: PersonId {
      id != removed
        and home.has_person(id)
        and rules.on_list(home, :person(id)) != :no
        and rules.goes_by(home, id, name)
    }
  }

  kept = Kept {
    names: own.filter(name => others.any(other => other.names().has(name))),
    people: by_tablet(others.map(other => other.id.added_by)),
  }

  prove every id: PersonId {
    kept.has(id) == any other in others { other.id == id }
  }

  prove every name: Text {
    kept.names.has(name) == (own.has(name) and any other in others { other.goes_by(name) })
  }

  kept
}

fn by_tablet(ids: [EntryId]) -> List<AddedBy> {
  claim every id: EntryId {
    ids.has(id)
      == any added in result { added.tablet == id.tablet and added.numbers.has(id.number) }
  }

  groups = ids.group_by(id => id.tablet)
  groups.map((tablet, group) => AddedBy { tablet, numbers: group.map(id => id.number) })
}
