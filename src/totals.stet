// Counts the usable answers of many interviews.
import ./interview { Interview, Slot }
import ./questionnaire { Value }

pub type Totals {
  // For each question that has usable answers, how often each was given.
  counts: Map<Size, Map<Value, Int>> = Map(),
  pub readonly interviews: Int = 0,
  pub readonly complete_interviews: Int = 0,
}

pub fn Totals.new() -> Totals {
  claim every question: Size {
    every value: Value { result.count(question, value) == 0 }
  }

  Totals {}
}

pub fn Totals.add(edit self, visit: Interview) {
  // Each agreed answer to a question that applies is counted once, and nothing else is counted.
  claim every question: Size {
    every value: Value {
      @count(question, value)
        == (old self).count(question, value)
          + visit.slots.count(slot => gives(slot, question, value))
    }
  }

  @interviews += 1
  if visit.is_complete() { @complete_interviews += 1 }
  for at, slot in visit.slots {
    invariant every question: Size {
      every value: Value {
        @count(question, value)
          == (old self).count(question, value)
            + visit.slots[..at].count(done => gives(done, question, value))
      }
    }

    if slot.fact() is :known(value) {
      @counts.get_or_insert(slot.place.question, Map()).get_or_insert(value, 0) += 1
    }
  }
}

spec fn gives(slot: Slot, question: Size, value: Value) -> Bool {
  slot.place.question == question and slot.applies == :yes and slot.reading == :agreed(value)
}

pub fn Totals.count(self, question: Size, value: Value) -> Int {
  @counts.get(question)?.get(value) else 0
}

pub fn Totals.answers(self, question: Size) -> Int { @counts.get(question)?.values().sum() else 0 }

// Adds up the answers that are numbers.
pub fn Totals.sum(self, question: Size) -> i128 {
  counts = @counts.get(question) else return 0
  var total: i128 = 0
  for value, count in counts {
    if value is :number(n) { total += i128(n) * count }
  }

  total
}
