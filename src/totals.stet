// Counts the usable answers of many interviews, and apart from them the gaps and blocked questions.
import ./completeness { Assessment, assess }
import ./household { Household, Place }
import ./interview { Interview, Omission, Slot }
import ./questionnaire { Questionnaire, Value }
import ./rules

pub type Totals {
  // For each question that has usable answers, how often each was given.
  counts: Map<Size, Map<Value, Int>> = Map(),
  omissions: Map<(Size, Omission), Int> = Map(),  // How often each question had each.
  pub readonly interviews: Int = 0,
  pub readonly complete_interviews: Int = 0,
  pub readonly counted: ProofOnly<List<(Size, Value)>> = proof_only([]),
}
  // No gap is among the answers that are counted and summed.
  claim every answer in @counted { answer.1 is not :gap(_) }

  // All three figures for a question come from the same answers.
  claim every question: Size {
    every value: Value {
      @count(question, value) == @counted.count_of((question, value))
    }
  }

  claim every question: Size {
    counts_for(@counts, question).sum(entry => entry.value)
      == @counted.count(answer => answer.0 == question)
  }

  claim every question: Size {
    counts_for(@counts, question).sum(entry => amount(entry.key) * entry.value)
      == @counted.sum(answer => if answer.0 == question { amount(answer.1) } else { 0 })
  }

spec fn counts_for(counts: Map<Size, Map<Value, Int>>, question: Size) -> [MapEntry<Value, Int>] {
  if counts.get(question) is some(own) { own.entry_list() } else { [] }
}

pub spec fn amount(value: Value) -> Int {
  if value is :number(n) { n } else { 0 }
}

// Says whether these are the totals of every usable answer, gap that counts and blocked question
// in these households, and of no other.
pub spec fn Totals.are_for(self, form: Questionnaire, homes: [Household]) -> Bool {
  @interviews == homes.size
    and @complete_interviews == homes.count(home => rules.is_complete(form, home))
    and (every question: Size {
      every value: Value {
        @count(question, value) == homes.sum(home => rules.times_given(form, home, question, value))
      }
    })
    and every question: Size {
      every why: Omission {
        @omitted(question, why) == homes.sum(home => rules.times_omitted(form, home, question, why))
      }
    }
}

pub fn Totals.new() -> Totals {
  claim result.interviews == 0 and result.complete_interviews == 0
  claim every question: Size {
    every value: Value { result.count(question, value) == 0 }
  }

  claim every question: Size {
    every why: Omission { result.omitted(question, why) == 0 }
  }

  Totals {}
}

// Adds a household, and returns the assessment that it was counted by.
pub fn Totals.add_household(edit self, form: Questionnaire, home: Household) -> Assessment {
  claim every homes: List<Household> {
    if (old self).are_for(form, homes) { @are_for(form, homes + [home]) }
  }

  visit = Interview.of(form, home)
  proof completeness.complete_just_when_rules_say(form, home)
  prove every question: Size {
    every value: Value {
      visit.slots.count(slot => gives(slot, question, value))
        == rules.times_given(form, home, question, value)
    }
  } by {
    counts_usable_answers(form, home, question, value)
  }

  prove every question: Size {
    every why: Omission {
      visit.slots.count(slot => omits(slot, question, why))
        == rules.times_omitted(form, home, question, why)
    }
  } by {
    counts_omissions(form, home, question, why)
  }

  judged = assess(visit)
  @add(judged)
  judged
}

fn Totals.add(edit self, judged: Assessment) {
  // Each usable answer is counted once, and nothing else is counted.
  claim every question: Size {
    every value: Value {
      @count(question, value)
        == (old self).count(question, value)
          + judged.visit.slots.count(slot => gives(slot, question, value))
    }
  }

  claim every question: Size {
    every why: Omission {
      @omitted(question, why)
        == (old self).omitted(question, why)
          + judged.visit.slots.count(slot => omits(slot, question, why))
    }
  }

  claim @interviews == old @interviews + 1
  claim @complete_interviews == old @complete_interviews + Int(judged.is_complete)

  @interviews += 1
  if judged.is_complete { @complete_interviews += 1 }
  for at, slot in judged.visit.slots {
    invariant every question: Size {
      every value: Value {
        @count(question, value)
          == (old self).count(question, value)
            + judged.visit.slots[..at].count(done => gives(done, question, value))
      }
    }

    invariant every question: Size {
      every why: Omission {
        @omitted(question, why)
          == (old self).omitted(question, why)
            + judged.visit.slots[..at].count(done => omits(done, question, why))
      }
    }

    if slot.fact() is :known(value) { @count_one(slot.place.question, value) }
    if slot.omission() is some(why) { @omissions.get_or_insert((slot.place.question, why), 0) += 1 }
  }
}

fn Totals.count_one(edit self, question: Size, value: Value) {
  proved require value is not :gap(_)
  claim @counted == old @counted + [(question, value)]

  @counts.get_or_insert(question, Map()).get_or_insert(value, 0) += 1
  @counted = proof_only(@counted + [(question, value)])
}

spec fn gives(slot: Slot, question: Size, value: Value) -> Bool {
  slot.place.question == question
    and slot.applies == :yes
    and slot.reading == :agreed(value)
    and value is not :gap(_)
}

spec fn omits(slot: Slot, question: Size, why: Omission) -> Bool {
  slot.place.question == question and slot.omission() == why
}

// What `add` counts of a household's interview is its usable answers, each once.
proof fn counts_usable_answers(form: Questionnaire, home: Household, question: Size, value: Value) {
  claim if Interview.of(form, home) returns visit {
    visit.slots.count(slot => gives(slot, question, value))
      == rules.times_given(form, home, question, value)
  }

  if Interview.of(form, home) returns visit {
    // A slot is counted just when the rules call its answer usable.
    prove every slot in visit.slots {
      gives(slot, question, value)
        == (slot.place.question == question and rules.is_usable(form, home, slot.place, value))
    }

    slots = visit.slots.filter(slot => gives(slot, question, value))
    subjects = rules.subjects(home)
      .filter(subject => rules.is_usable(form, home, Place { subject, question }, value))
    prove slots.all_distinct(slot => slot.place)
    pigeonhole(slots, slot => slot.place.subject, subjects)
    prove every subject in subjects {
      any slot in slots { slot.place == Place { subject, question } }
    }

    pigeonhole(subjects, subject => subject, slots.map(slot => slot.place.subject))
  }
}

// And likewise its gaps that count, and its blocked questions.
proof fn counts_omissions(form: Questionnaire, home: Household, question: Size, why: Omission) {
  claim if Interview.of(form, home) returns visit {
    visit.slots.count(slot => omits(slot, question, why))
      == rules.times_omitted(form, home, question, why)
  }

  if Interview.of(form, home) returns visit {
    prove every slot in visit.slots {
      omits(slot, question, why)
        == (slot.place.question == question and rules.is_omitted(form, home, slot.place, why))
    }

    slots = visit.slots.filter(slot => omits(slot, question, why))
    subjects = rules.subjects(home)
      .filter(subject => rules.is_omitted(form, home, Place { subject, question }, why))
    prove visit.slots.all_distinct(slot => slot.place)
    prove slots.all_distinct(slot => slot.place)
    pigeonhole(slots, slot => slot.place.subject, subjects)
    prove every subject in subjects {
      any slot in slots { slot.place == Place { subject, question } }
    }

    pigeonhole(subjects, subject => subject, slots.map(slot => slot.place.subject))
  }
}

pub fn Totals.count(self, question: Size, value: Value) -> Int {
  @counts.get(question)?.get(value) else 0
}

pub fn Totals.omitted(self, question: Size, why: Omission) -> Int {
  @omissions.get((question, why)) else 0
}

pub fn Totals.answers(self, question: Size) -> Int {
  claim result == @counted.count(answer => answer.0 == question)

  @counts.get(question)?.values().sum() else 0
}

// Adds up the answers that are numbers.
pub fn Totals.sum(self, question: Size) -> i128 {
  claim result == @counted.sum(answer => if answer.0 == question { amount(answer.1) } else { 0 })

  counts = @counts.get(question) else return 0
  var total: i128 = 0
  for value, count in counts {
    invariant total + _rest.entry_list().sum(entry => amount(entry.key) * entry.value)
      == counts.entry_list().sum(entry => amount(entry.key) * entry.value)

    if value is :number(n) { total += i128(n) * count }
  }

  total
}
