// Counts the outcomes of many interviews: their usable answers, their gaps and their blocked
// questions.
import ./completeness { Assessment, assess }
import ./household { Household, Place }
import ./interview { Interview, Outcome, Slot }
import ./questionnaire { Questionnaire }
import ./rules

pub type Totals {
  counts: Map<Size, Map<Outcome, Int>> = Map(),  // How often each question had each outcome.
  pub readonly interviews: Int = 0,
  pub readonly complete_interviews: Int = 0,
  pub readonly counted: ProofOnly<List<(Size, Outcome)>> = proof_only([]),
}
  // No gap is among the answers that are counted and summed.
  claim every one in @counted { one.1 is not :answer(:gap(_)) }

  // All the figures for a question come from the same outcomes.
  claim every question: Size {
    every outcome: Outcome {
      @count(question, outcome) == @counted.count_of((question, outcome))
    }
  }

  claim every question: Size {
    counts_for(@counts, question)
        .sum(entry => if entry.key is :answer(_) { entry.value } else { 0 })
      == @counted.count(one => one.0 == question and one.1 is :answer(_))
  }

  claim every question: Size {
    counts_for(@counts, question).sum(entry => amount(entry.key) * entry.value)
      == @counted.sum(one => if one.0 == question { amount(one.1) } else { 0 })
  }

spec fn counts_for(
  counts: Map<Size, Map<Outcome, Int>>,
  question: Size,
) -> [MapEntry<Outcome, Int>] {
  if counts.get(question) is some(own) { own.entry_list() } else { [] }
}

pub spec fn amount(outcome: Outcome) -> Int {
  if outcome is :answer(:number(n)) { n } else { 0 }
}

// Says whether these are the totals of every usable answer, gap that counts and blocked question
// in these households, and of no other.
pub spec fn Totals.are_for(self, form: Questionnaire, homes: [Household]) -> Bool {
  @interviews == homes.size
    and @complete_interviews == homes.count(home => rules.is_complete(form, home))
    and every question: Size {
      every outcome: Outcome {
        @count(question, outcome)
          == homes.sum(home => rules.times_had(form, home, question, outcome))
      }
    }
}

pub fn Totals.new() -> Totals {
  claim result.interviews == 0 and result.complete_interviews == 0
  claim every question: Size {
    every outcome: Outcome { result.count(question, outcome) == 0 }
  }

  Totals {}
}

// Adds a household, and returns the assessment that it was counted by.
pub fn Totals.add_household(edit self, form: Questionnaire, home: Household) -> Assessment {
  claim every homes: List<Household> {
    if (old self).are_for(form, homes) { @are_for(form, homes + [home]) }
  }

  judged = assess(Interview.of(form, home))
  proof completeness.complete_just_when_rules_say(form, home)
  prove every question: Size {
    every outcome: Outcome {
      judged.visit.slots.count(slot => has(slot, question, outcome))
        == rules.times_had(form, home, question, outcome)
    }
  } by {
    counts_each_once(form, home, question, outcome)
  }

  @add(judged)
  judged
}

fn Totals.add(edit self, judged: Assessment) {
  // Each slot's outcome is counted once, and nothing else is counted.
  claim every question: Size {
    every outcome: Outcome {
      @count(question, outcome)
        == (old self).count(question, outcome)
          + judged.visit.slots.count(slot => has(slot, question, outcome))
    }
  }

  claim @interviews == old @interviews + 1
  claim @complete_interviews == old @complete_interviews + Int(judged.is_complete)

  @interviews += 1
  if judged.is_complete { @complete_interviews += 1 }
  for at, slot in judged.visit.slots {
    invariant every question: Size {
      every outcome: Outcome {
        @count(question, outcome)
          == (old self).count(question, outcome)
            + judged.visit.slots[..at].count(done => has(done, question, outcome))
      }
    }

    if slot.outcome() is some(outcome) { @count_one(slot.place.question, outcome) }
  }
}

fn Totals.count_one(edit self, question: Size, outcome: Outcome) {
  proved require outcome is not :answer(:gap(_))
  claim @counted == old @counted + [(question, outcome)]

  @counts.get_or_insert(question, Map()).get_or_insert(outcome, 0) += 1
  @counted = proof_only(@counted + [(question, outcome)])
}

pub fn Totals.count(self, question: Size, outcome: Outcome) -> Int {
  @counts.get(question)?.get(outcome) else 0
}

pub fn Totals.answers(self, question: Size) -> Int {
  claim result == @counted.count(one => one.0 == question and one.1 is :answer(_))

  counts = @counts.get(question) else return 0
  counts.map((outcome, count) => if outcome is :answer(_) { count } else { 0 }).sum()
}

// Adds up the answers that are numbers.
pub fn Totals.sum(self, question: Size) -> i128 {
  claim result == @counted.sum(one => if one.0 == question { amount(one.1) } else { 0 })

  counts = @counts.get(question) else return 0
  var total: i128 = 0
  for outcome, count in counts {
    invariant total + _rest.entry_list().sum(entry => amount(entry.key) * entry.value)
      == counts.entry_list().sum(entry => amount(entry.key) * entry.value)

    if outcome is :answer(:number(n)) { total += i128(n) * count }
  }

  total
}

spec fn has(slot: Slot, question: Size, outcome: Outcome) -> Bool {
  slot.place.question == question and slot.outcome() == outcome
}

// What `add` counts of a household's interview is the outcomes that the rules give, each once.
proof fn counts_each_once(form: Questionnaire, home: Household, question: Size, outcome: Outcome) {
  claim if Interview.of(form, home) returns visit {
    visit.slots.count(slot => has(slot, question, outcome))
      == rules.times_had(form, home, question, outcome)
  }

  if Interview.of(form, home) returns visit {
    // A slot is counted just when the rules give it this outcome.
    prove every slot in visit.slots {
      has(slot, question, outcome)
        == (slot.place.question == question and rules.has_outcome(form, home, slot.place, outcome))
    }

    slots = visit.slots.filter(slot => has(slot, question, outcome))
    subjects = rules.subjects(home)
      .filter(subject => rules.has_outcome(form, home, Place { subject, question }, outcome))
    prove visit.slots.all_distinct(slot => slot.place)
    prove slots.all_distinct(slot => slot.place)
    pigeonhole(slots, slot => slot.place.subject, subjects)
    prove every subject in subjects {
      any slot in slots { slot.place == Place { subject, question } }
    }

    pigeonhole(subjects, subject => subject, slots.map(slot => slot.place.subject))
  }
}
