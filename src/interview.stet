// Works out which questions apply to a household, from its answers alone. Nothing here is stored or
// sent: each tablet works it out again from what it has merged.
import ./household { Household, Member, Place }
import ./path { Fact, Source, Truth, Walk }
import ./questionnaire { Comparison, Gap, Questionnaire, Value, depends_on }
import ./register { Reading }
import ./rules

// One question, as put to the household or to one member.
pub data Slot {
  place: Place,
  applies: Truth,
  controls_path: Bool,
  reading: Reading<Value>,
  is_required: Bool = false,
  needs_supervisor: Bool = false,  // It's required, and has a gap that only interviewers gave.
}

// README.md calls an answer shelved if its slot is `skipped_answer`, `held` or `blocked`.
pub type Status =
  | usable
  | gap  // It has a gap that counts.
  | unanswered
  | disputed
  | skipped_answer  // It has an answer, on a skipped branch.
  | skipped
  | held      // It has an answer, on a branch that's undecided.
  | possible  // It has no answer, and may need one when its branch is decided.
  | blocked   // A gap hides whether it applies. It may have an answer.

// What a slot adds to the totals: a usable answer, a gap that counts or a blocked question.
pub type Outcome = answer(Value) | gap(Gap) | blocked

// The slots are in the questionnaire's order.
pub data Interview { members: List<Member>, slots: List<Slot> }

table status_of(applies: Truth, reading: Reading<Value>) -> Status {
  :yes       | :agreed(:gap(_)) => :gap
  :yes       | :agreed(_)       => :usable
  :yes       | :blank           => :unanswered
  :yes       | :disputed(_)     => :disputed
  :no        | :blank           => :skipped
  :no        | _                => :skipped_answer
  :undecided | :blank           => :possible
  :undecided | _                => :held
  :blocked   | _                => :blocked
}

pub fn Slot.status(self) -> Status { status_of(@applies, @reading) }

// Later conditions and the totals see a slot only through this.
pub fn Slot.fact(self) -> Fact {
  claim (result is :known(_)) == (@status() == :usable)
  claim if result is :known(value) { @applies == :yes and @reading == :agreed(value) }
  claim (result is :skipped) == (@applies == :no)

  match @applies {
    :no => :skipped
    :undecided => :pending
    :blocked => :blocked
    :yes => match @reading {
      :agreed(:gap(gap)) => :gap(gap)
      :agreed(value) => :known(value)
      :blank | :disputed(_) => :pending
    }
  }
}

pub fn Slot.outcome(self) -> Outcome? {
  match @fact() {
    :known(value) => :answer(value)
    :gap(gap) => :gap(gap)
    :blocked => :blocked
    :skipped | :pending => none
  }
}

pub fn Interview.of(form: Questionnaire, home: Household) -> Interview {
  // Whatever the path, a slot shows what's stored for its own person and question.
  claim every slot in result.slots { identical(slot.reading, home.answer(slot.place)) }
  claim every slot in result.slots {
    form.questions.get(slot.place.question)?.controls_path == slot.controls_path
  }

  claim every slot in result.slots {
    slot.is_required == rules.is_required(form, slot.place.question)
      and slot.needs_supervisor == rules.needs_supervisor(form, home, slot.place)
  }

  // There's one slot for each question that's put to the household or to a member, and no other.
  claim every place: Place {
    rules.is_asked(form, home, place) == any slot in result.slots { slot.place == place }
  }

  claim are_distinct(result.slots)

  // Everybody who was ever added is a member, who is on the list or not as the rules say.
  claim household.are_members_of(result.members, home)
  claim every member in result.members {
    member.is_listed() == rules.on_list(home, :person(member.id))
  }

  // A slot applies, is skipped or is undecided just as the rules say.
  claim every slot in result.slots { slot.applies == rules.applies(form, home, slot.place) }

  members = home.members()
  spec source = Source { form, home, people: members.map(member => member.id) }
  var walk = Walk { listed: members.map(member => member.is_listed()), source: proof_only(source) }
  var slots = List<Slot>()
  for position, question in form.questions {
    invariant walk.is_right() and walk.facts.size == position and identical(walk.source, source)

    // The slots so far are those of the earlier questions.
    invariant every place: Place {
      (any slot in slots { slot.place == place })
        == (place.question < position and rules.is_asked(form, home, place))
    }

    match question.scope {
      :household => {
        applies = walk.all_hold(question.conditions, none)
        slot = slot_for(form, home, Place { subject: :household, question: position }, applies)
        walk.facts.push(:household(slot.fact()))
        slots.push(slot)
      }
      :person => {
        var facts = List<Fact>()
        for line, member in members {
          invariant facts.size == line
          invariant every at, fact in facts {
            path.is_right_fact(fact, source, Place {
              subject: :person(members[at].id),
              question: position,
            })
          }

          invariant every slot in slots { slot.applies == rules.applies(form, home, slot.place) }
          invariant every place: Place {
            (any slot in slots { slot.place == place })
              == if place.question == position {
                any done in members[..line] { place.subject == :person(done.id) }
              } else {
                place.question < position and rules.is_asked(form, home, place)
              }
          }

          applies = path.both(walk.listed[line], walk.all_hold(question.conditions, line))
          slot =
            slot_for(form, home, Place { subject: :person(member.id), question: position }, applies)
          facts.push(slot.fact())
          slots.push(slot)
        }

        walk.facts.push(:members(facts))
      }
    }
  }

  Interview { members, slots }
}

pub spec fn are_distinct(slots: [Slot]) -> Bool {
  every j in 0..slots.size {
    every i in 0..j { slots[i].place != slots[j].place }
  }
}

fn slot_for(form: Questionnaire, home: Household, take place: Place, applies: Truth) -> Slot {
  claim result.place == old place and result.applies == applies
  claim identical(result.reading, home.answer(result.place))
  claim form.questions.get(result.place.question)?.controls_path == result.controls_path
  claim result.is_required == rules.is_required(form, result.place.question)
    and result.needs_supervisor == rules.needs_supervisor(form, home, result.place)

  reading = home.answer(place)
  question = form.questions[place.question]
  is_required = question.is_required
  needs_supervisor =
    is_required and reading is :agreed(:gap(_)) and not home.has_supervisors_answer(place)
  Slot {
    place,
    applies,
    controls_path: question.controls_path,
    reading,
    is_required,
    needs_supervisor,
  }
}

// Returns none if the question isn't put to this subject.
pub fn Interview.slot(self, place: Place) -> read Slot? {
  @slots.first_where(slot => slot.place == place)
}

pub fn Interview.has_members(self) -> Bool { @members.any(member => member.is_listed() == :yes) }

// The harm: a refusal is read as an answer, so that somebody is asked a question or let off it.
pub proof fn a_gap_is_never_taken_for_a_value(
  form: Questionnaire,
  home: Household,
  place: Place,
  comparison: Comparison,
) {
  require rules.is_asked(form, home, place), rules.on_list(home, place.subject) == :yes
  require comparison.value is not :gap(_)
  require form.questions[place.question].conditions == [:compare(comparison)]
    or form.questions[place.question].conditions == [:negated(:compare(comparison))]
  claim if Interview.of(form, home) returns visit {
    every tested in visit.slots {
      if tested.place == rules.tested_place(form, comparison.question, place.subject)
          and tested.status() == :gap {
        every slot in visit.slots { slot.place != place or slot.applies == :blocked }
      }
    }
  }

  source = rules.tested_place(form, comparison.question, place.subject)
  if rules.applies(form, home, source) == :yes
      and rules.agreed_answer(home, source) is some(:gap(_)) {
    prove depends_on(form.questions[place.question], comparison.question)
    prove comparison.question < place.question
    prove rules.truth(form, home, :compare(comparison), place) == :blocked
    prove rules.applies(form, home, place) == :blocked
  }
}

// The harm: somebody did answer, and yet a refusal picks their branch or is counted in the totals.
pub proof fn no_gap_counts_beside_an_answer(form: Questionnaire, home: Household) {
  claim if Interview.of(form, home) returns visit {
    every slot in visit.slots {
      if any given in home.standing_answers(slot.place) { given.value is not :gap(_) } {
        slot.fact() is not :gap(_) and slot.outcome() is not some(:gap(_))
      }
    }
  }
}
