// Counts the usable answers of many interviews.
import ./interview { Interview, Slot }
import ./questionnaire { Value }

pub type Totals {
  // For each question that has usable answers, how often each was given.
  counts: Map<Size, Map<Value, Int>> = Map(),
  pub readonly interviews: Int = 0,
  pub readonly complete_interviews: Int = 0,
  pub readonly counted: ProofOnly<List<(Size, Value)>> = proof_only([]),
}
  // All three figures for a question come from the same answers.
  claim every question: Size {
    every value: Value {
      @count(question, value) == @counted.count_of((question, value))
    }
  }

  claim every question: Size {
    counts_for(@counts, question).sum(entry => entry.value)
      == @counted.count(answer => answer.0 == question)
  }

  claim every question: Size {
    counts_for(@counts, question).sum(entry => amount(entry.key) * entry.value)
      == @counted.sum(answer => if answer.0 == question { amount(answer.1) } else { 0 })
  }

spec fn counts_for(counts: Map<Size, Map<Value, Int>>, question: Size) -> [MapEntry<Value, Int>] {
  if counts.get(question) is some(own) { own.entry_list() } else { [] }
}

pub spec fn amount(value: Value) -> Int {
  if value is :number(n) { n } else { 0 }
}

pub fn Totals.new() -> Totals {
  claim result.interviews == 0 and result.complete_interviews == 0
  claim every question: Size {
    every value: Value { result.count(question, value) == 0 }
  }

  Totals {}
}

pub fn Totals.add(edit self, visit: Interview) {
  // Each agreed answer to a question that applies is counted once, and nothing else is counted.
  claim every question: Size {
    every value: Value {
      @count(question, value)
        == (old self).count(question, value)
          + visit.slots.count(slot => gives(slot, question, value))
    }
  }

  claim @interviews == old @interviews + 1
  claim @complete_interviews == old @complete_interviews + Int(visit.is_complete())

  @interviews += 1
  if visit.is_complete() { @complete_interviews += 1 }
  for at, slot in visit.slots {
    invariant every question: Size {
      every value: Value {
        @count(question, value)
          == (old self).count(question, value)
            + visit.slots[..at].count(done => gives(done, question, value))
      }
    }

    if slot.fact() is :known(value) { @count_one(slot.place.question, value) }
  }
}

fn Totals.count_one(edit self, question: Size, value: Value) {
  claim @counted == old @counted + [(question, value)]

  @counts.get_or_insert(question, Map()).get_or_insert(value, 0) += 1
  @counted = proof_only(@counted + [(question, value)])
}

spec fn gives(slot: Slot, question: Size, value: Value) -> Bool {
  slot.place.question == question and slot.applies == :yes and slot.reading == :agreed(value)
}

pub fn Totals.count(self, question: Size, value: Value) -> Int {
  @counts.get(question)?.get(value) else 0
}

pub fn Totals.answers(self, question: Size) -> Int {
  claim result == @counted.count(answer => answer.0 == question)

  @counts.get(question)?.values().sum() else 0
}

// Adds up the answers that are numbers.
pub fn Totals.sum(self, question: Size) -> i128 {
  claim result == @counted.sum(answer => if answer.0 == question { amount(answer.1) } else { 0 })

  counts = @counts.get(question) else return 0
  var total: i128 = 0
  for value, count in counts {
    invariant total + _rest.entry_list().sum(entry => amount(entry.key) * entry.value)
      == counts.entry_list().sum(entry => amount(entry.key) * entry.value)

    if value is :number(n) { total += i128(n) * count }
  }

  total
}
