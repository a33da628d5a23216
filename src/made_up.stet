// Makes up what interviewers and supervisors do. Each looks only at their own tablet's copy.
import random { Rng }
import ./household { Member }
import ./interview { Interview, Slot }
import ./network { Percent, happens }
import ./questionnaire { Gap, Kind, Questionnaire, Value }
import ./register { Role }
import ./tablet { Action }

// There are few enough that two members sometimes share one.
const names: List<Text> = [
  "Ana", "Ben", "Chidi", "Dara", "Emil", "Farah", "Gus", "Hana", "Ines", "Jun", "Kofi", "Lena",
  "Mateo", "Noor", "Omar", "Priya", "Rosa", "Sven", "Tariq", "Uma", "Vera", "Wei", "Yara", "Zeno",
]

const texts: List<Text> = ["alder", "birch", "cedar", "elm", "hazel", "maple", "oak", "willow"]

// Returns none if there's nothing that they'd do in this household now. About `gaps` percent of
// new answers are gaps.
pub fn action(
  edit rng: Rng,
  form: Questionnaire,
  role: Role,
  visit: Interview,
  gaps: Percent,
) -> Action? {
  match role {
    :interviewer => interviewer_action(edit rng, form, visit, gaps)
    :supervisor => supervisor_action(edit rng, form, visit, gaps)
  }
}

// An interviewer lists the household, and then asks the first open question.
fn interviewer_action(
  edit rng: Rng,
  form: Questionnaire,
  visit: Interview,
  gaps: Percent,
) -> Action? {
  listed = visit.members.count(member => member.is_listed() != :no)
  if listed == 0 or (listed < 4 and happens(edit rng, 8)) {
    return :add_member(pick(edit rng, names))
  }

  if happens(edit rng, 2) { return list_change(edit rng, pick(edit rng, visit.members)) }

  slot = try visit.slots.first_where(slot => slot.status() == :unanswered)
  new_answer(edit rng, form, slot, gaps)
}

// A supervisor settles disputes, and corrects answers, most often those that control the path.
fn supervisor_action(
  edit rng: Rng,
  form: Questionnaire,
  visit: Interview,
  gaps: Percent,
) -> Action? {
  if visit.members.first_where(member => member.listing is :disputed(_)) is some(member) {
    return if happens(edit rng, 50) { :restore(member.id) } else { :remove(member.id) }
  }

  if visit.slots.first_where(slot => slot.status() == :disputed) is some(slot) {
    :disputed(versions) = slot.reading else panic("its status says so")
    return :answer(slot.place, pick(edit rng, versions).value)
  }

  if happens(edit rng, 60) { return none }
  if happens(edit rng, 15) { return list_change(edit rng, try rng.choice(visit.members)) }
  needs_control = happens(edit rng, 70)
  candidates = visit.slots.filter(
    slot => slot.status() is :usable | :gap and (slot.controls_path or not needs_control)
  )
  new_answer(edit rng, form, try rng.choice(candidates), gaps)
}

fn list_change(edit rng: Rng, member: Member) -> Action {
  if member.is_listed() != :yes { return :restore(member.id) }
  if happens(edit rng, 50) { :remove(member.id) } else { :rename(member.id, pick(edit rng, names)) }
}

fn new_answer(edit rng: Rng, form: Questionnaire, slot: Slot, gaps: Percent) -> Action {
  // Nothing is drawn if there are to be no gaps. An extra draw would change every seed's run.
  if gaps > 0 and happens(edit rng, gaps) {
    return :answer(slot.place, :gap(pick(edit rng, Gap.all)))
  }

  :answer(slot.place, value(edit rng, form.questions[slot.place.question].kind))
}

fn value(edit rng: Rng, kind: Kind) -> Value {
  match kind {
    :number(bounds) => {
      // The bounds may be further apart than an Int can say.
      count = i128(bounds.high) - bounds.low + 1
      :number(Int(bounds.low + i128(rng.next()) % count))
    }
    :choice(choices) => :text(pick(edit rng, choices))
    :text => :text(pick(edit rng, texts))
  }
}

fn pick<T: Copy>(edit rng: Rng, items: [T]) -> T {
  rng.choice(items) else panic("there's one to pick")
}
