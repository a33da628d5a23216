// README.md's rules for which questions apply and which answers are usable, written for claims to
// be judged by. None of this runs. It goes straight from the answers that stand, and has to stay
// apart from the code in path and interview, or one slip would change both.
import ./household { Change, Household, PersonId, Place, Subject }
import ./interview { Outcome }
import ./path { Truth }
import ./questionnaire { Comparison, Condition, Questionnaire, Value, depends_on }
import ./register { Stamp, Version }
import ./removal { Kept }

// Says whether the place's question is put to its subject.
pub spec fn is_asked(form: Questionnaire, home: Household, place: Place) -> Bool {
  form.questions.get(place.question) is some(question) and match place.subject {
    :household => question.scope == :household
    :person(person) => question.scope == :person and home.has_person(person)
  }
}

pub spec fn on_list(home: Household, subject: Subject) -> Truth {
  :person(person) = subject else return :yes
  standing = home.standing_presences(person)
  if every version in standing { version.value == :listed } { return :yes }
  if every version in standing { version.value is :removed(_) } { :no } else { :undecided }
}

// A gap gives way to an ordinary answer beside it, but a supervisor's doesn't to an interviewer's.
pub spec fn gives_way(version: Version<Value>, standing: [Version<Value>]) -> Bool {
  version.value is :gap(_) and any other in standing {
    other.value is not :gap(_)
      and not (version.stamp.role == :supervisor and other.stamp.role == :interviewer)
  }
}

// The answers that a question is judged by.
pub spec fn judged_answers(home: Household, place: Place) -> [Version<Value>] {
  claim every version: Version<Value> {
    result.has(version)
      == (home.standing_answers(place).has(version)
        and not gives_way(version, home.standing_answers(place)))
  }

  claim result.is_empty() == home.standing_answers(place).is_empty()

  standing = home.standing_answers(place)
  standing.filter(version => not gives_way(version, standing))
}

// Returns none if there's no answer, or a dispute.
pub spec fn agreed_answer(home: Household, place: Place) -> Value? {
  judged = judged_answers(home, place)
  first = judged.first() else return none
  if every version in judged { version.value == first.value } { first.value } else { none }
}

pub spec fn is_disputed(home: Household, place: Place) -> Bool {
  not home.standing_answers(place).is_empty() and agreed_answer(home, place) is none
}

pub spec fn is_usable(form: Questionnaire, home: Household, place: Place, value: Value) -> Bool {
  is_asked(form, home, place)
    and applies(form, home, place) == :yes
    and agreed_answer(home, place) == value
    and value is not :gap(_)
}

// Says whether the question has this usable answer, has this gap and it counts, or is blocked.
pub spec fn has_outcome(
  form: Questionnaire,
  home: Household,
  place: Place,
  outcome: Outcome,
) -> Bool {
  is_asked(form, home, place) and match outcome {
    :answer(value) => is_usable(form, home, place, value)
    :gap(gap) => applies(form, home, place) == :yes and agreed_answer(home, place) == Value.gap(gap)
    :blocked => applies(form, home, place) == :blocked
  }
}

pub spec fn times_had(
  form: Questionnaire,
  home: Household,
  question: Size,
  outcome: Outcome,
) -> Int {
  subjects(home).count(subject => has_outcome(form, home, Place { subject, question }, outcome))
}

pub spec fn subjects(home: Household) -> [Subject] {
  claim every subject: Subject {
    result.has(subject) == if subject is :person(person) { home.has_person(person) } else { true }
  }

  claim result.all_distinct(subject => subject)

  home.people().map(person => Subject.person(person)) + [Subject.household]
}

// A question applies if its subject is on the list and all its conditions hold.
pub spec fn applies(form: Questionnaire, home: Household, place: Place) -> Truth {
  decreases (place.question, 1, 0)

  question = form.questions.get(place.question) else return :no
  listed = on_list(home, place.subject)
  verdict(
    is_so: listed == :yes
      and every part in question.conditions { truth(form, home, part, place) == :yes },
    is_not: listed == :no
      or any part in question.conditions { truth(form, home, part, place) == :no },
    waits: listed == :undecided
      or any part in question.conditions { truth(form, home, part, place) == :undecided },
  )
}

// Says whether a condition holds, for the question and the subject at `place`.
pub spec fn truth(
  form: Questionnaire,
  home: Household,
  condition: Condition,
  place: Place,
) -> Truth {
  decreases (place.question, 0, weight(condition))

  match condition {
    :compare(comparison) => {
      if comparison.question >= place.question { return :undecided }  // No questionnaire has this.
      tested = tested_place(form, comparison.question, place.subject)
      branch = applies(form, home, tested)
      if branch != :yes { return branch }
      answer = agreed_answer(home, tested) else return :undecided
      if answer is :gap(_) and comparison.value is not :gap(_) { return :blocked }
      if satisfies(answer, comparison) { :yes } else { :no }
    }
    :negated(inner) => {
      inside = truth(form, home, inner, place)
      verdict(is_so: inside == :no, is_not: inside == :yes, waits: inside == :undecided)
    }
    :all_of(parts) => verdict(
      is_so: every part in parts { truth(form, home, part, place) == :yes },
      is_not: any part in parts { truth(form, home, part, place) == :no },
      waits: any part in parts { truth(form, home, part, place) == :undecided },
    )
    :any_of(parts) => verdict(
      is_so: any part in parts { truth(form, home, part, place) == :yes },
      is_not: every part in parts { truth(form, home, part, place) == :no },
      waits: any part in parts { truth(form, home, part, place) == :undecided },
    )
    :anyone(inner) => verdict(
      is_so: any person: PersonId {
        home.has_person(person)
          and on_list(home, :person(person)) == :yes
          and truth(form, home, inner, Place { ..place, subject: :person(person) }) == :yes
      },
      is_not: every person: PersonId {
        not home.has_person(person)
          or on_list(home, :person(person)) == :no
          or truth(form, home, inner, Place { ..place, subject: :person(person) }) == :no
      },
      waits: any person: PersonId {
        home.has_person(person)
          and waits_for(
            on_list(home, :person(person)),
            truth(form, home, inner, Place { ..place, subject: :person(person) }),
          )
      },
    )
  }
}

// What's neither true nor false is blocked, unless it waits for something that's undecided.
pub spec fn verdict(is_so: Bool, is_not: Bool, waits: Bool) -> Truth {
  if is_so { :yes } else if is_not { :no } else if waits { :undecided } else { :blocked }
}

// Says whether `anyone` has to wait for a member, given their place on the list and their answers.
pub spec fn waits_for(listed: Truth, holds: Truth) -> Bool {
  listed != :no and holds != :no and (listed == :undecided or holds == :undecided)
}

// A person's condition tests that person's own answer, or else the household's.
pub spec fn tested_place(form: Questionnaire, question: Size, subject: Subject) -> Place {
  is_personal = form.questions.get(question)?.scope == :person
  Place { subject: if is_personal { subject } else { :household }, question }
}

pub spec fn satisfies(answer: Value, comparison: Comparison) -> Bool {
  is_below = answer is :number(a) and comparison.value is :number(b) and a < b
  is_equal = answer == comparison.value
  match comparison.operator {
    :equals => is_equal
    :differs => not is_equal
    :below => is_below
    :at_most => is_below or is_equal
    :above => not is_below and not is_equal
    :at_least => not is_below
  }
}

// Either side of a disputed name counts.
pub spec fn goes_by(home: Household, person: PersonId, name: Text) -> Bool {
  any version in home.standing_names(person) { version.value == name }
}

pub spec fn are_namesakes_to_check(home: Household, a: PersonId, b: PersonId) -> Bool {
  home.has_person(a)
    and home.has_person(b)
    and a.added_by.tablet != b.added_by.tablet
    and on_list(home, :person(a)) != :no
    and on_list(home, :person(b)) != :no
    and any name: Text { goes_by(home, a, name) and goes_by(home, b, name) }
}

// Somebody who was kept counts if they shared the name then, or have it now.
pub spec fn keeps_one(home: Household, kept: Kept, name: Text) -> Bool {
  kept.names.has(name) or any other: PersonId { kept.has(other) and goes_by(home, other, name) }
}

// Says whether all who go by this name are removed, each time in favour of another of them.
pub spec fn are_all_gone(home: Household, name: Text) -> Bool {
  every person: PersonId {
    if goes_by(home, person, name) {
      on_list(home, :person(person)) == :no and every removal in home.standing_presences(person) {
        removal.value is :removed(kept) and keeps_one(home, kept.value, name)
      }
    }
  }
}

pub spec fn are_lost_namesakes(home: Household, a: PersonId, b: PersonId) -> Bool {
  a != b and any name: Text {
    goes_by(home, a, name) and goes_by(home, b, name) and are_all_gone(home, name)
  }
}

pub spec fn is_complete(form: Questionnaire, home: Household) -> Bool {
  (any person: PersonId {
    home.has_person(person) and on_list(home, :person(person)) == :yes
  })
    and (every person: PersonId {
      not home.has_person(person) or on_list(home, :person(person)) != :undecided
    })
    and (every a: PersonId {
      every b: PersonId {
        not are_namesakes_to_check(home, a, b) and not are_lost_namesakes(home, a, b)
      }
    })
    and every place: Place {
      not is_asked(form, home, place) or is_settled(form, home, place)
    }
}

pub spec fn is_settled(form: Questionnaire, home: Household, place: Place) -> Bool {
  match applies(form, home, place) {
    :no | :blocked => true
    :undecided => false
    :yes => if is_disputed(home, place) {
      not is_tested(form, place.question) and not is_required(form, place.question)
    } else {
      agreed_answer(home, place) is not none and not needs_supervisor(form, home, place)
    }
  }
}

pub spec fn is_required(form: Questionnaire, question: Size) -> Bool {
  form.questions.get(question)?.is_required == true
}

// Says whether the question is required, and has a gap that only interviewers gave.
pub spec fn needs_supervisor(form: Questionnaire, home: Household, place: Place) -> Bool {
  is_required(form, place.question)
    and agreed_answer(home, place) is some(:gap(_))
    and every version in home.standing_answers(place) { version.stamp.role == :interviewer }
}

pub spec fn is_tested(form: Questionnaire, question: Size) -> Bool {
  any other in form.questions { depends_on(other, question) }
}

pub spec fn have_same_list(a: Household, b: Household) -> Bool {
  every person: PersonId {
    a.has_person(person) == b.has_person(person)
      and on_list(a, :person(person)) == on_list(b, :person(person))
  }
}

// Says whether two copies have the same list, and differ at most in answers that `a` has shelved.
pub spec fn differ_only_off_path(form: Questionnaire, a: Household, b: Household) -> Bool {
  have_same_list(a, b) and every place: Place {
    if applies(form, a, place) == :yes { agreed_answer(a, place) == agreed_answer(b, place) }
  }
}

// Shelved answers could be anything, or missing, and the path would be the same. So they decide
// nothing, and putting a correction back brings back the path that there was.
pub proof fn shelved_answers_decide_nothing(
  form: Questionnaire,
  a: Household,
  b: Household,
  place: Place,
) {
  require differ_only_off_path(form, a, b)
  decreases (place.question, 1, 0)
  claim applies(form, a, place) == applies(form, b, place)

  if form.questions.get(place.question) is some(question) {
    prove every part in question.conditions {
      truth(form, a, part, place) == truth(form, b, part, place)
    } by {
      same_truth(form, a, b, part, place)
    }
  }
}

proof fn same_truth(
  form: Questionnaire,
  a: Household,
  b: Household,
  condition: Condition,
  place: Place,
) {
  require differ_only_off_path(form, a, b)
  decreases (place.question, 0, weight(condition))
  claim truth(form, a, condition, place) == truth(form, b, condition, place)

  match condition {
    :compare(comparison) => if comparison.question < place.question {
      shelved_answers_decide_nothing(
        form,
        a,
        b,
        tested_place(form, comparison.question, place.subject),
      )
    }
    :negated(inner) => same_truth(form, a, b, inner, place)
    :all_of(parts) | :any_of(parts) => {
      prove every part in parts { truth(form, a, part, place) == truth(form, b, part, place) } by {
        same_truth(form, a, b, part, place)
      }
    }
    :anyone(inner) => {
      prove every person: PersonId {
        truth(form, a, inner, Place { ..place, subject: :person(person) })
          == truth(form, b, inner, Place { ..place, subject: :person(person) })
      } by {
        same_truth(form, a, b, inner, Place { ..place, subject: :person(person) })
      }
    }
  }
}

spec fn have_same_namesakes(a: Household, b: Household) -> Bool {
  every one: PersonId {
    every other: PersonId {
      are_namesakes_to_check(a, one, other) == are_namesakes_to_check(b, one, other)
        and are_lost_namesakes(a, one, other) == are_lost_namesakes(b, one, other)
    }
  }
}

// Says whether two copies have the same members, namesakes, path, agreed answers, disputes and
// verdict.
pub spec fn agree(form: Questionnaire, a: Household, b: Household) -> Bool {
  have_same_list(a, b)
    and have_same_namesakes(a, b)
    and is_complete(form, a) == is_complete(form, b)
    and every place: Place {
      applies(form, a, place) == applies(form, b, place)
        and agreed_answer(a, place) == agreed_answer(b, place)
        and is_disputed(a, place) == is_disputed(b, place)
    }
}

pub proof fn same_changes_agree(form: Questionnaire, a: Household, b: Household) {
  require every stamp: Stamp {
    every change: Change { a.has_heard(stamp, change) == b.has_heard(stamp, change) }
  }

  claim agree(form, a, b)

  prove every stamp: Stamp {
    every change: Change { a.stands(stamp, change) == b.stands(stamp, change) }
  } by {
    // On each copy, what stands follows from what was heard.
    household.stands_until_replaced(a, stamp, change)
    household.stands_until_replaced(b, stamp, change)
  }

  prove every person: PersonId { a.has_person(person) == b.has_person(person) }
  prove every person: PersonId {
    on_list(a, :person(person)) == on_list(b, :person(person))
      and (every one in a.standing_presences(person) { b.standing_presences(person).has(one) })
      and every one in b.standing_presences(person) { a.standing_presences(person).has(one) }
  } by {
    prove every one in a.standing_presences(person) {
      b.stands(one.stamp, :presence(person, one.value)) and b.standing_presences(person).has(one)
    }

    prove every one in b.standing_presences(person) {
      a.stands(one.stamp, :presence(person, one.value)) and a.standing_presences(person).has(one)
    }
  }

  prove every person: PersonId {
    every name: Text { goes_by(a, person, name) == goes_by(b, person, name) }
  } by {
    prove every one in a.standing_names(person) {
      b.stands(one.stamp, :name(person, one.value)) and b.standing_names(person).has(one)
    }

    prove every one in b.standing_names(person) {
      a.stands(one.stamp, :name(person, one.value)) and a.standing_names(person).has(one)
    }
  }

  prove every name: Text { are_all_gone(a, name) == are_all_gone(b, name) }
  prove have_same_namesakes(a, b)
  prove every place: Place {
    agreed_answer(a, place) == agreed_answer(b, place)
      and is_disputed(a, place) == is_disputed(b, place)
      and needs_supervisor(form, a, place) == needs_supervisor(form, b, place)
  } by {
    prove every one in a.standing_answers(place) {
      b.stands(one.stamp, :answer(place, one.value)) and b.standing_answers(place).has(one)
    }

    prove every one in b.standing_answers(place) {
      a.stands(one.stamp, :answer(place, one.value)) and a.standing_answers(place).has(one)
    }
  }

  prove every place: Place { applies(form, a, place) == applies(form, b, place) } by {
    shelved_answers_decide_nothing(form, a, b, place)
  }
}

// Take away the gaps that give way, and the path, the answers that count and the verdict are the
// same.
pub proof fn gaps_that_give_way_decide_nothing(form: Questionnaire, a: Household, b: Household) {
  require have_same_list(a, b), have_same_namesakes(a, b)
  require every place: Place { b.standing_answers(place) == judged_answers(a, place) }
  claim agree(form, a, b)

  prove every place: Place {
    agreed_answer(a, place) == agreed_answer(b, place)
      and is_disputed(a, place) == is_disputed(b, place)
      and needs_supervisor(form, a, place) == needs_supervisor(form, b, place)
  } by {
    prove every one in b.standing_answers(place) { not gives_way(one, b.standing_answers(place)) }
  }

  prove every place: Place { applies(form, a, place) == applies(form, b, place) } by {
    shelved_answers_decide_nothing(form, a, b, place)
  }

  prove every place: Place {
    is_asked(form, a, place) == is_asked(form, b, place)
      and is_settled(form, a, place) == is_settled(form, b, place)
  }
}

// This only shows that the recursion ends.
spec fn weight(condition: Condition) -> Int {
  claim result > 0
  claim if condition is :all_of(parts) | :any_of(parts) {
    every part in parts { weight(part) < result }
  }

  match condition {
    :compare(_) => 1
    :negated(inner) | :anyone(inner) => 1 + weight(inner)
    :all_of(parts) | :any_of(parts) => 1 + parts.sum(part => weight(part))
  }
}
