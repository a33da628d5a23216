import ./household { Place }
import ./path { Truth }
import ./questionnaire { Value }
import ./register { Reading }

fn slot(applies: Truth, take reading: Reading<Value>) -> Slot {
  Slot { place: Place { subject: :household, question: 0 }, applies, controls_path: false, reading }
}

fn totals_of(slots: [Slot]) -> Totals {
  var totals = Totals.new()
  for one in slots { totals.add(assess(Interview { members: [], slots: [one] })) }
  totals
}

test "only usable answers are counted" {
  totals = totals_of([
    slot(:yes, :agreed(:number(3))),
    slot(:yes, :agreed(:number(3))),
    slot(:yes, :agreed(:number(-1))),
    slot(:no, :agreed(:number(100))),
    slot(:undecided, :agreed(:number(1000))),
    slot(:yes, :disputed([])),
    slot(:yes, :blank),
    slot(:blocked, :agreed(:number(10_000))),
    slot(:yes, :agreed(:gap(:refused))),
  ])
  expect totals.answers(0) == 3 and totals.sum(0) == 5 and totals.count(0, :answer(:number(3))) == 2
  expect totals.answers(1) == 0 and totals.sum(1) == 0
  expect totals.interviews == 9 and totals.complete_interviews == 0
}

test "a sum may be larger than any answer can be" {
  largest = slot(:yes, :agreed(:number(Int.max_value())))
  expect totals_of([largest, largest]).sum(0) == i128(Int.max_value()) * 2
}

test "gaps that count and blocked questions are counted apart from the answers" {
  refused = Reading.agreed(Value.gap(:refused))
  totals = totals_of([
    slot(:yes, refused),
    slot(:yes, refused),
    slot(:yes, :agreed(:gap(:unknown))),
    slot(:no, refused),
    slot(:undecided, refused),
    slot(:blocked, refused),
    slot(:blocked, :blank),
    slot(:blocked, :disputed([])),
  ])
  expect totals.count(0, :gap(:refused)) == 2 and totals.count(0, :gap(:unknown)) == 1
  expect totals.count(0, :blocked) == 3 and totals.count(1, :blocked) == 0
  expect totals.answers(0) == 0
}
