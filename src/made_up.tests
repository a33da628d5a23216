import ./household { Household }
import ./questionnaire { Bounds }
import ./questionnaire_file
import ./tablet { Tablet }

const labour: Str = embed "../examples/labour.survey"

test "a made-up value is one that its question allows" (kind: Kind, seed: Int) {
  var rng = random.new(seed)
  expect kind.allows(value(edit rng, kind))
}

test "the widest range of numbers can be drawn from" (seed: Int) {
  var rng = random.new(seed)
  widest = Kind.number(Bounds { low: Int.min_value(), high: Int.max_value() })
  expect widest.allows(value(edit rng, widest))
}

test "an interviewer runs out of things to do only when the interview is complete" (seed: Int) {
  form = questionnaire_file.parse(labour)
  var rng = random.new(seed), ivy = Tablet.new("ivy", :interviewer)
  loop {
    visit = Interview.of(form, ivy.households.get("home") else Household.new())
    next = action(edit rng, form, :interviewer, visit) else {
      expect visit.is_complete()
      return
    }

    _ = ivy.enter(form, "home", next)
  }
}
