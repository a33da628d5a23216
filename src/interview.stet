// Works out which questions apply to a household, from its answers alone. Nothing here is stored or
// sent: each tablet works it out again from what it has merged.
import ./household { Household, Member, PersonId, Place }
import ./namesakes
import ./path { Fact, Source, Truth, Walk }
import ./questionnaire { Comparison, Gap, Questionnaire, Value, depends_on }
import ./register { Reading, Version }
import ./rules

// One question, as put to the household or to one member.
pub data Slot {
  place: Place,
  applies: Truth,
  controls_path: Bool,
  reading: Reading<Value>,
  is_required: Bool = false,
  needs_supervisor: Bool = false,  // It's required, and has a gap that only interviewers gave.
}

pub type Status =
  | usable
  | gap  // It has a gap that counts.
  | unanswered
  | disputed
  | shelved  // It has an answer, on a skipped branch.
  | skipped
  | held      // It has an answer, on a branch that's undecided.
  | possible  // It has no answer, and may need one when its branch is decided.
  | blocked   // A gap hides whether it applies. Any answer that it has is shelved.

// Why a slot has a row under Gaps.
pub type Omission = gap(Gap) | blocked

// The slots are in the questionnaire's order.
pub data Interview { members: List<Member>, slots: List<Slot> }

table status_of(applies: Truth, reading: Reading<Value>) -> Status {
  :yes       | :agreed(:gap(_)) => :gap
  :yes       | :agreed(_)       => :usable
  :yes       | :blank           => :unanswered
  :yes       | :disputed(_)     => :disputed
  :no        | :blank           => :skipped
  :no        | _                => :shelved
  :undecided | :blank           => :possible
  :undecided | _                => :held
  :blocked   | _                => :blocked
}

pub fn Slot.status(self) -> Status { status_of(@applies, @reading) }

// Later conditions and the totals see a slot only through this.
pub fn Slot.fact(self) -> Fact {
  claim (result is :known(_)) == (@status() == :usable)
  claim if result is :known(value) { @applies == :yes and @reading == :agreed(value) }
  claim (result is :skipped) == (@applies == :no)

  match @applies {
    :no => :skipped
    :undecided => :pending
    :blocked => :blocked
    :yes => match @reading {
      :agreed(:gap(gap)) => :gap(gap)
      :agreed(value) => :known(value)
      :blank | :disputed(_) => :pending
    }
  }
}

pub fn Slot.omission(self) -> Omission? {
  if @applies == :blocked { return :blocked }
  if @applies == :yes and @reading is :agreed(:gap(gap)) { :gap(gap) } else { none }
}

pub fn Interview.of(form: Questionnaire, home: Household) -> Interview {
  // Whatever the path, a slot shows what's stored for its own person and question.
  claim every slot in result.slots { identical(slot.reading, home.answer(slot.place)) }
  claim every slot in result.slots {
    form.questions.get(slot.place.question)?.controls_path == slot.controls_path
  }

  claim every slot in result.slots {
    slot.is_required == rules.is_required(form, slot.place.question)
      and slot.needs_supervisor == rules.needs_supervisor(form, home, slot.place)
  }

  // There's one slot for each question that's put to the household or to a member, and no other.
  claim every place: Place {
    rules.is_asked(form, home, place) == any slot in result.slots { slot.place == place }
  }

  claim are_distinct(result.slots)

  // Everybody who was ever added is a member, who is on the list or not as the rules say.
  claim household.are_members_of(result.members, home)
  claim every member in result.members {
    member.is_listed() == rules.on_list(home, :person(member.id))
  }

  // A slot applies, is skipped or is undecided just as the rules say.
  claim every slot in result.slots { slot.applies == rules.applies(form, home, slot.place) }

  members = home.members()
  spec source = Source { form, home, people: members.map(member => member.id) }
  var walk = Walk { listed: members.map(member => member.is_listed()), source: proof_only(source) }
  var slots = List<Slot>()
  for position, question in form.questions {
    invariant walk.is_right() and walk.facts.size == position and identical(walk.source, source)

    // The slots so far are those of the earlier questions.
    invariant every place: Place {
      (any slot in slots { slot.place == place })
        == (place.question < position and rules.is_asked(form, home, place))
    }

    match question.scope {
      :household => {
        applies = walk.all_hold(question.conditions, none)
        slot = slot_for(form, home, Place { subject: :household, question: position }, applies)
        walk.facts.push(:household(slot.fact()))
        slots.push(slot)
      }
      :person => {
        var facts = List<Fact>()
        for line, member in members {
          invariant facts.size == line
          invariant every at, fact in facts {
            path.is_right_fact(fact, source, Place {
              subject: :person(members[at].id),
              question: position,
            })
          }

          invariant every slot in slots { slot.applies == rules.applies(form, home, slot.place) }
          invariant every place: Place {
            (any slot in slots { slot.place == place })
              == if place.question == position {
                any done in members[..line] { place.subject == :person(done.id) }
              } else {
                place.question < position and rules.is_asked(form, home, place)
              }
          }

          applies = path.both(walk.listed[line], walk.all_hold(question.conditions, line))
          slot =
            slot_for(form, home, Place { subject: :person(member.id), question: position }, applies)
          facts.push(slot.fact())
          slots.push(slot)
        }

        walk.facts.push(:members(facts))
      }
    }
  }

  Interview { members, slots }
}

pub spec fn are_distinct(slots: [Slot]) -> Bool {
  every j in 0..slots.size {
    every i in 0..j { slots[i].place != slots[j].place }
  }
}

fn slot_for(form: Questionnaire, home: Household, take place: Place, applies: Truth) -> Slot {
  reading = home.answer(place)
  question = form.questions[place.question]
  is_required = question.is_required
  needs_supervisor =
    is_required and reading is :agreed(:gap(_)) and not home.has_supervisors_answer(place)
  Slot {
    place,
    applies,
    controls_path: question.controls_path,
    reading,
    is_required,
    needs_supervisor,
  }
}

// Returns none if the question isn't put to this subject.
pub fn Interview.slot(self, place: Place) -> read Slot? {
  @slots.first_where(slot => slot.place == place)
}

pub fn Interview.has_members(self) -> Bool { @members.any(member => member.is_listed() == :yes) }

fn Interview.has_namesakes(self) -> Bool {
  namesakes.find(@members).any(found => not found.to_check.is_empty() or not found.lost.is_empty())
}

pub fn Interview.is_complete(self) -> Bool {
  // A dispute over the path holds the interview up, unless it's on a skipped or blocked branch.
  claim if result {
    every slot in @slots {
      slot.applies is :no | :blocked or not (slot.controls_path and slot.reading is :disputed(_))
    }
  }

  claim if result {
    every member in @members { member.listing is not :disputed(_) }
  }

  claim if result {
    every slot in @slots { slot.applies is :no | :blocked or slot.reading is not :blank }
  }

  claim if result { not @has_namesakes() }

  // Nothing on a skipped or blocked branch does, and nor does a gap that needs no supervisor.
  claim if @has_members()
      and not @has_namesakes()
      and (every member in @members { member.listing is not :disputed(_) })
      and (every slot in @slots {
        slot.applies is :no | :blocked
          or slot.status() == :usable
          or (slot.status() == :gap and not slot.needs_supervisor)
      }) {
    result
  }

  @has_members()
    and @members.all(member => member.is_listed() != :undecided)
    and @slots.all(slot => is_settled(slot))
    and not @has_namesakes()
}

// From the stored answers to the verdict, with nothing taken on trust from the slots.
pub proof fn complete_just_when_rules_say(form: Questionnaire, home: Household) {
  claim if Interview.of(form, home) returns visit and visit.is_complete() returns verdict {
    verdict == rules.is_complete(form, home)
  }

  if Interview.of(form, home) returns visit {
    namesakes.just_as_rules_say(home, visit.members)
    prove every slot in visit.slots { is_settled(slot) == rules.is_settled(form, home, slot.place) }
  }
}

// The harm: an interview is signed off, while it's in dispute what should have been asked.
pub proof fn never_complete_over_a_dispute(
  form: Questionnaire,
  home: Household,
  place: Place,
  a: Version<Value>,
  b: Version<Value>,
) {
  require rules.is_asked(form, home, place), rules.applies(form, home, place) is :yes | :undecided
  require any later in form.questions { depends_on(later, place.question) }
  require home.stands(a.stamp, :answer(place, a.value)),
    home.stands(b.stamp, :answer(place, b.value))
  require a.value != b.value
  require not rules.gives_way(a, home.standing_answers(place)),
    not rules.gives_way(b, home.standing_answers(place))
  claim if Interview.of(form, home) returns visit { not visit.is_complete() }
}

// The harm: an interview is signed off, while somebody whom two tablets added is counted twice.
pub proof fn never_complete_with_somebody_counted_twice(
  form: Questionnaire,
  home: Household,
  a: PersonId,
  b: PersonId,
  question: Size,
) {
  require a.added_by.tablet != b.added_by.tablet
  require any name: Text {
    rules.goes_by(home, a, name) and rules.goes_by(home, b, name)
  }

  require any value: Value {
    rules.is_usable(form, home, Place { subject: :person(a), question }, value)
  }

  require any value: Value {
    rules.is_usable(form, home, Place { subject: :person(b), question }, value)
  }

  claim if Interview.of(form, home) returns visit and visit.is_complete() returns verdict {
    not verdict
  }

  complete_just_when_rules_say(form, home)
  prove rules.are_namesakes_to_check(home, a, b)
}

// The harm: somebody was listed more than once, each was removed in favour of another, and the
// interview is signed off without them.
pub proof fn never_complete_with_somebody_lost(
  form: Questionnaire,
  home: Household,
  name: Text,
  a: PersonId,
  b: PersonId,
) {
  require a != b, rules.goes_by(home, a, name), rules.goes_by(home, b, name)
  require every person: PersonId {
    every removal in home.standing_presences(person) {
      if rules.goes_by(home, person, name) and removal.value is :removed(kept) {
        kept.value.names.has(name)
      }
    }
  }

  claim if Interview.of(form, home) returns visit
      and visit.is_complete() returns verdict
      and verdict {
    any person: PersonId {
      rules.goes_by(home, person, name) and rules.on_list(home, :person(person)) == :yes
    }
  }

  complete_just_when_rules_say(form, home)
  prove if rules.are_all_gone(home, name) { rules.are_lost_namesakes(home, a, b) }
}

// The harm: an interview is signed off without an answer that the office requires, and no
// supervisor has agreed to that.
pub proof fn never_complete_without_what_is_required(
  form: Questionnaire,
  home: Household,
  place: Place,
) {
  require rules.is_asked(form, home, place), rules.applies(form, home, place) == :yes
  require form.questions[place.question].is_required
  claim if Interview.of(form, home) returns visit
      and visit.is_complete() returns verdict
      and verdict {
    any given in home.standing_answers(place) {
      (given.value is not :gap(_) or given.stamp.role == :supervisor)
        and every other in home.standing_answers(place) {
          other.value == given.value or rules.gives_way(other, [given])
        }
    }
  }

  complete_just_when_rules_say(form, home)
  prove if rules.is_complete(form, home) { rules.is_settled(form, home, place) }
  if rules.is_settled(form, home, place) {
    judged = rules.judged_answers(home, place)
    prove every one in judged { rules.agreed_answer(home, place) == one.value }

    // A supervisor's gap gives way only to a supervisor's answer, so take one if there is one.
    given = judged.first_where(one => one.stamp.role == :supervisor) else judged[0]
    prove home.standing_answers(place).has(given)
    prove given.value is not :gap(_) or given.stamp.role == :supervisor
    prove every other in home.standing_answers(place) {
      other.value == given.value or rules.gives_way(other, [given])
    }
  }
}

// The harm: a refusal is read as an answer, so that somebody is asked a question or let off it.
pub proof fn a_gap_is_never_taken_for_a_value(
  form: Questionnaire,
  home: Household,
  place: Place,
  comparison: Comparison,
) {
  require rules.is_asked(form, home, place), rules.on_list(home, place.subject) == :yes
  require comparison.value is not :gap(_)
  require form.questions[place.question].conditions == [:compare(comparison)]
    or form.questions[place.question].conditions == [:negated(:compare(comparison))]
  claim if Interview.of(form, home) returns visit {
    every tested in visit.slots {
      if tested.place == rules.tested_place(form, comparison.question, place.subject)
          and tested.status() == :gap {
        every slot in visit.slots { slot.place != place or slot.applies == :blocked }
      }
    }
  }

  source = rules.tested_place(form, comparison.question, place.subject)
  if rules.applies(form, home, source) == :yes
      and rules.agreed_answer(home, source) is some(:gap(_)) {
    prove depends_on(form.questions[place.question], comparison.question)
    prove comparison.question < place.question
    prove rules.truth(form, home, :compare(comparison), place) == :blocked
    prove rules.applies(form, home, place) == :blocked
  }
}

// The harm: somebody did answer, and yet a refusal picks their branch or is counted in the totals.
pub proof fn no_gap_counts_beside_an_answer(form: Questionnaire, home: Household) {
  claim if Interview.of(form, home) returns visit {
    every slot in visit.slots {
      if any given in home.standing_answers(slot.place) { given.value is not :gap(_) } {
        slot.fact() is not :gap(_) and slot.omission() is not some(:gap(_))
      }
    }
  }
}

fn is_settled(slot: Slot) -> Bool {
  match slot.status() {
    :usable | :shelved | :skipped | :blocked => true
    :gap => not slot.needs_supervisor
    :disputed => not slot.controls_path and not slot.is_required
    :unanswered | :held | :possible => false
  }
}
