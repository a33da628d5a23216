// What a new entry replaces, on the copy where it's made.
part of household

// Says whether the change `made`, by somebody in this role, replaces `other` if that stands on this
// copy and their role may replace its author's.
pub spec fn Household.supersedes(self, role: Role, made: Change, other: Change) -> Bool {
  :answer(place, value) = made else return is_same_fact(other, made)
  match other {
    :name(_, _) => false
    :presence(person, _) => role == :supervisor and place.subject == :person(person)
    :answer(at, earlier) => at == place
      and not (role == :interviewer
        and value is :gap(_)
        and earlier is not :gap(_)
        and any said in @standing_answers(place) {
          said.stamp.role == :supervisor and said.value is not :gap(_)
        })
  }
}

// Returns the entries that this change replaces, if somebody in this role makes it on this copy.
pub fn Household.replaced_by(self, change: Change, role: Role) -> List<EntryId> {
  claim every id: EntryId {
    result.has(id) == any seen: Stamp {
      any other: Change {
        @stands(seen, other)
          and @supersedes(role, change, other)
          and seen.id == id
          and (role == :supervisor or seen.role == :interviewer)
      }
    }
  }

  prove match change {
    :name(person, _) => every one in @standing_names(person) {
      @stands(one.stamp, :name(person, one.value))
    }
    :presence(person, _) => every one in @standing_presences(person) {
      @stands(one.stamp, :presence(person, one.value))
    }
    :answer(place, _) => every one in @standing_answers(place) {
      @stands(one.stamp, :answer(place, one.value))
    }
  }

  prove if change is :answer(place, _) and place.subject is :person(person) {
    every one in @standing_presences(person) { @stands(one.stamp, :presence(person, one.value)) }
  }

  match change {
    :name(person, _) => @names.get(person)?.replaced_by(role) else []
    :presence(person, _) => @presences.get(person)?.replaced_by(role) else []
    :answer(place, value) => {
      answers = @answers_replaced_by(place, value, role)
      person = vouched_for(place, role) else return answers
      answers + (@presences.get(person)?.replaced_by(role) else [])
    }
  }
}

// Beside a supervisor's ordinary answer, an interviewer's gap only gives way. If it replaced the
// other ordinary answers too, it would end a dispute with nobody agreeing.
fn Household.answers_replaced_by(self, place: Place, value: Value, role: Role) -> List<EntryId> {
  fact = @answers.get(place) else return []
  if role == :interviewer and value is :gap(_) and has_supervisors_ordinary(fact.standing) {
    return register.replaced_among(fact.standing.filter(version => version.value is :gap(_)), role)
  }

  fact.replaced_by(role)
}
