// Proves that the verdict is the one that the rules give, and that it does none of these harms.
part of completeness

// From the stored answers to the verdict, with nothing taken on trust from the slots.
pub proof fn complete_just_when_rules_say(form: Questionnaire, home: Household) {
  claim if Interview.of(form, home) returns visit and assess(visit) returns verdict {
    verdict.is_complete == rules.is_complete(form, home)
  }

  if Interview.of(form, home) returns visit {
    namesakes.just_as_rules_say(home, visit.members)
    prove every slot in visit.slots { is_settled(slot) == rules.is_settled(form, home, slot.place) }
  }
}

// The harm: an interview is signed off, while it's in dispute what should have been asked.
pub proof fn never_complete_over_a_dispute(
  form: Questionnaire,
  home: Household,
  place: Place,
  a: Version<Value>,
  b: Version<Value>,
) {
  require rules.is_asked(form, home, place), rules.applies(form, home, place) is :yes | :undecided
  require any later in form.questions { depends_on(later, place.question) }
  require home.stands(a.stamp, :answer(place, a.value)),
    home.stands(b.stamp, :answer(place, b.value))
  require a.value != b.value
  require not rules.gives_way(a, home.standing_answers(place)),
    not rules.gives_way(b, home.standing_answers(place))
  claim if Interview.of(form, home) returns visit and assess(visit) returns verdict {
    not verdict.is_complete
  }

  // The verdict is the rules' own, so only the rules have to be followed from here.
  complete_just_when_rules_say(form, home)
  prove not rules.is_settled(form, home, place)
}

// The harm: an interview is signed off, while somebody whom two tablets added is counted twice.
pub proof fn never_complete_with_somebody_counted_twice(
  form: Questionnaire,
  home: Household,
  a: PersonId,
  b: PersonId,
  question: Size,
) {
  require a.added_by.tablet != b.added_by.tablet
  require any name: Text {
    rules.goes_by(home, a, name) and rules.goes_by(home, b, name)
  }

  require any value: Value {
    rules.is_usable(form, home, Place { subject: :person(a), question }, value)
  }

  require any value: Value {
    rules.is_usable(form, home, Place { subject: :person(b), question }, value)
  }

  claim if Interview.of(form, home) returns visit and assess(visit) returns verdict {
    not verdict.is_complete
  }

  complete_just_when_rules_say(form, home)
}

// The harm: somebody was listed more than once, each was removed in favour of another, and the
// interview is signed off without them.
pub proof fn never_complete_with_somebody_lost(
  form: Questionnaire,
  home: Household,
  name: Text,
  a: PersonId,
  b: PersonId,
) {
  require a != b, rules.goes_by(home, a, name), rules.goes_by(home, b, name)
  require every person: PersonId {
    every removal in home.standing_presences(person) {
      if rules.goes_by(home, person, name) and removal.value is :removed(kept) {
        kept.value.names.has(name)
      }
    }
  }

  claim if Interview.of(form, home) returns visit
      and assess(visit) returns verdict
      and verdict.is_complete {
    any person: PersonId {
      rules.goes_by(home, person, name) and rules.on_list(home, :person(person)) == :yes
    }
  }

  complete_just_when_rules_say(form, home)
  prove if rules.are_all_gone(home, name) { rules.are_lost_namesakes(home, a, b) }
}

// The harm: an interview is signed off without an answer that the office requires, and no
// supervisor has agreed to that.
pub proof fn never_complete_without_what_is_required(
  form: Questionnaire,
  home: Household,
  place: Place,
) {
  require rules.is_asked(form, home, place), rules.applies(form, home, place) == :yes
  require form.questions[place.question].is_required
  claim if Interview.of(form, home) returns visit
      and assess(visit) returns verdict
      and verdict.is_complete {
    any given in home.standing_answers(place) {
      (given.value is not :gap(_) or given.stamp.role == :supervisor)
        and every other in home.standing_answers(place) {
          other.value == given.value or rules.gives_way(other, [given])
        }
    }
  }

  // The verdict is the rules' own, so only the rules have to be followed from here.
  complete_just_when_rules_say(form, home)
  if rules.is_settled(form, home, place) {
    judged = rules.judged_answers(home, place)

    // A supervisor's gap gives way only to a supervisor's answer, so take one if there is one.
    given = judged.first_where(one => one.stamp.role == :supervisor) else judged[0]
    prove home.standing_answers(place).has(given)
    prove every other in home.standing_answers(place) {
      other.value == given.value or rules.gives_way(other, [given])
    }
  }
}
