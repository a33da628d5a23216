// Reads the answers that stand for a question, less the gaps that give way.
part of household

// A gap that gives way is left out of the reading, but it still stands until it's replaced.
pub fn Household.answer(self, place: Place) -> Reading<Value> {
  claim is_reading_of(result, rules.judged_answers(self, place))

  fact = @answers.get(place) else return :blank

  // This is only for speed. Few questions have a gap, and taking gaps out copies the answers.
  if fact.standing.all(version => version.value is not :gap(_)) { return fact.reading() }
  reading_of(without_gaps_that_give_way(fact.standing))
}

// A supervisor's gap gives way only to a supervisor's answer, or an interviewer could undo it.
fn without_gaps_that_give_way(standing: [Version<Value>]) -> List<Version<Value>> {
  has_ordinary = standing.any(version => version.value is not :gap(_))
  has_supervisors = has_supervisors_ordinary(standing)
  standing.filter(
    version => version.value is not :gap(_) or match version.stamp.role {
      :interviewer => not has_ordinary
      :supervisor => not has_supervisors
    }
  )
}

fn has_supervisors_ordinary(standing: [Version<Value>]) -> Bool {
  standing.any(version => version.value is not :gap(_) and version.stamp.role == :supervisor)
}

// The harm: a gap hides that two visits got different answers, and one of them is totalled.
pub proof fn answers_that_differ_are_disputed(
  home: Household,
  place: Place,
  a: Version<Value>,
  b: Version<Value>,
) {
  require home.standing_answers(place).has(a), home.standing_answers(place).has(b)
  require a.value is not :gap(_), b.value is not :gap(_), a.value != b.value
  claim home.answer(place) is :disputed(sides) and sides.has(a) and sides.has(b)
}

// The harm: a supervisor has spoken, and the report goes by what only interviewers say.
pub proof fn interviewers_never_overrule_a_supervisor(home: Household, place: Place) {
  require any said in home.standing_answers(place) { said.stamp.role == :supervisor }
  claim match home.answer(place) {
    :blank => false
    :agreed(value) => any said in home.standing_answers(place) {
      said.stamp.role == :supervisor and said.value == value
    }
    :disputed(sides) => any side in sides { side.stamp.role == :supervisor }
  }
}
