import ./completeness { assess }
import ./household { Household }
import ./questionnaire { Bounds }
import ./questionnaire_file
import ./story
import ./tablet { Tablet }

test "a made-up value is one that its question allows" (kind: Kind, seed: Int) {
  var rng = random.new(seed)
  expect kind.allows(value(edit rng, kind))
}

test "the widest range of numbers can be drawn from" (seed: Int) {
  var rng = random.new(seed)
  widest = Kind.number(Bounds { low: Int.min_value(), high: Int.max_value() })
  expect widest.allows(value(edit rng, widest))
}

test "an interviewer runs out of things to do only when the interview is complete" (seed: Int) {
  form = questionnaire_file.parse(story.labour)
  gaps: Percent = each(0, 30, 100)
  var rng = random.new(seed), ivy = Tablet.new("ivy", :interviewer)
  loop {
    visit = Interview.of(form, ivy.households.get("home") else Household.new())
    next = action(edit rng, form, :interviewer, visit, gaps) else {
      expect assess(visit).is_complete
      return
    }

    _ = ivy.enter(form, "home", next)
  }
}

test "about as many new answers as are asked for are gaps, half of each kind" {
  form = questionnaire_file.parse(story.labour)
  slot = Interview.of(form, Household.new()).slots[0]
  gaps: Percent = each(0, 3, 50, 100)
  var rng = random.new(1)
  answers = List.filled_by(10_000, _ => new_answer(edit rng, form, slot, gaps))
  for gap in Gap.all {
    found = answers.count(answer => answer == :answer(slot.place, :gap(gap)))
    expect 40 * gaps <= found <= 60 * gaps
  }

  if gaps == 100 { expect answers.all(answer => answer is :answer(_, :gap(_))) }
}
