// Evaluates branching conditions. It's given only facts, and a fact holds no answer unless that
// answer is usable or a gap that counts, so a shelved or disputed one can't steer the path.
import ./household { Household, PersonId, Place }
import ./questionnaire { Comparison, Condition, Gap, Operator, Questionnaire, Value }
import ./rules

// A condition is undecided if it turns on an answer that's missing or disputed, and blocked if it
// turns on the value that a gap withholds.
pub type Truth = no | undecided | blocked | yes

// Only a usable answer is `known`. A fact is `pending` until an answer is given or settled.
pub type Fact = known(Value) | gap(Gap) | skipped | blocked | pending

// The facts about one question: one for the household, or one for each member.
pub type Facts = household(Fact) | members(List<Fact>)

// The interview so far. Members are numbered by their position in `listed`.
pub data Walk { listed: List<Truth>, facts: List<Facts> = [], source: ProofOnly<Source> }

// What a walk is about. `people` has the members' ids.
pub data Source { form: Questionnaire, home: Household, people: List<PersonId> }

// Says whether the list, and the facts so far, are those that the rules give.
pub spec fn Walk.is_right(self) -> Bool {
  (home, people) = (@source.home, @source.people)
  @listed.size == people.size
    and (every person: PersonId { home.has_person(person) == people.has(person) })
    and (every line, person in people { @listed[line] == rules.on_list(home, :person(person)) })
    and every question, facts in @facts { are_right(facts, @source, question) }
}

pub spec fn are_right(facts: Facts, source: Source, question: Size) -> Bool {
  scope = source.form.questions.get(question)?.scope
  match facts {
    :household(fact) =>
      scope == :household and is_right_fact(fact, source, Place { subject: :household, question })
    :members(each) => scope == :person
      and each.size == source.people.size
      and every line, person in source.people {
        is_right_fact(each[line], source, Place { subject: :person(person), question })
      }
  }
}

pub spec fn is_right_fact(fact: Fact, source: Source, place: Place) -> Bool {
  applies = rules.applies(source.form, source.home, place)
  answer = rules.agreed_answer(source.home, place)
  match fact {
    :known(value) => applies == :yes and answer == value and value is not :gap(_)
    :gap(gap) => applies == :yes and answer == Value.gap(gap)
    :skipped => applies == :no
    :blocked => applies == :blocked
    :pending => applies == :undecided or (applies == :yes and answer is none)
  }
}

// What the rules say of a condition on the next question, for this member or the household.
pub spec fn Walk.by_rules(self, condition: Condition, member: Size?) -> Truth {
  person = if member is some(line) { @source.people.get(line) } else { none }
  place = Place {
    subject: if person is some(id) { :person(id) } else { :household },
    question: @facts.size,
  }

  rules.truth(@source.form, @source.home, condition, place)
}

pub table both(a: Truth, b: Truth) -> Truth {
  :no        | _          => :no
  _          | :no        => :no
  :undecided | _          => :undecided
  _          | :undecided => :undecided
  :yes       | :yes       => :yes
  _          | _          => :blocked
}

table opposite(truth: Truth) -> Truth {
  :no        => :yes
  :undecided => :undecided
  :blocked   => :blocked
  :yes       => :no
}

fn either(a: Truth, b: Truth) -> Truth { opposite(both(opposite(a), opposite(b))) }

// Says whether all the conditions hold for this member, or for the household if there's none.
pub fn Walk.all_hold(self, conditions: [Condition], member: Size?) -> Truth {
  proved require @is_right()
  claim (result == :yes) == every part in conditions { @by_rules(part, member) == :yes }
  claim (result == :no) == any part in conditions { @by_rules(part, member) == :no }
  claim if result != :no {
    (result == :undecided) == any part in conditions { @by_rules(part, member) == :undecided }
  }

  var truth = Truth.yes
  for condition in conditions { truth = both(truth, @holds(condition, member)) }
  truth
}

fn Walk.holds(self, condition: Condition, member: Size?) -> Truth {
  proved require @is_right()
  claim result == @by_rules(condition, member)

  match condition {
    :compare(comparison) => compare(@fact(comparison.question, member), comparison)
    :negated(inner) => opposite(@holds(inner, member))
    :all_of(parts) => @all_hold(parts, member)
    :any_of(parts) => {
      var truth = Truth.no
      for at, part in parts {
        invariant (truth == :yes) == any done in parts[..at] { @by_rules(done, member) == :yes }
        invariant (truth == :no) == every done in parts[..at] { @by_rules(done, member) == :no }
        invariant truth == :yes
          or (truth == :undecided)
            == any done in parts[..at] { @by_rules(done, member) == :undecided }

        truth = either(truth, @holds(part, member))
      }

      truth
    }
    :anyone(inner) => {
      var truth = Truth.no
      for other, is_listed in @listed {
        invariant truth != :yes
        invariant every line in 0..other { @listed[line] != :yes or @by_rules(inner, line) != :yes }
        invariant (truth == :no)
          == every line in 0..other { @listed[line] == :no or @by_rules(inner, line) == :no }
        invariant (truth == :undecided)
          == any line in 0..other { rules.waits_for(@listed[line], @by_rules(inner, line)) }

        truth = either(truth, both(is_listed, @holds(inner, other)))
        if truth == :yes { break }
      }

      spec (form, home) = (@source.form, @source.home)
      prove every line, person in @source.people {
        @by_rules(inner, line) == rules.truth(form, home, inner, Place {
          subject: :person(person),
          question: @facts.size,
        })
      }

      prove truth == :yes
        or (truth == :undecided) == any person: PersonId {
          home.has_person(person)
            and rules.waits_for(
              rules.on_list(home, :person(person)),
              rules.truth(form, home, inner, Place {
                subject: :person(person),
                question: @facts.size,
              }),
            )
        }

      truth
    }
  }
}

fn Walk.fact(self, question: Size, member: Size?) -> read Fact {
  match @facts[question] {
    :household(fact) => fact
    :members(facts) => facts[member else panic("the household tests a person only through anyone")]
  }
}

// Every test of a skipped question is false, even `!=`.
fn compare(fact: Fact, comparison: Comparison) -> Truth {
  answer: Value = match fact {
    :skipped => return :no
    :pending => return :undecided
    :blocked => return :blocked
    :gap(_) if comparison.value is not :gap(_) => return :blocked
    :gap(gap) => :gap(gap)
    :known(value) => value
  }

  if passes(answer, comparison.operator, comparison.value) { :yes } else { :no }
}

fn passes(answer: Value, operator: Operator, other: Value) -> Bool {
  match operator {
    :equals => answer == other
    :differs => answer != other
    :below => number(answer) < number(other)
    :at_most => number(answer) <= number(other)
    :above => number(answer) > number(other)
    :at_least => number(answer) >= number(other)
  }
}

fn number(value: Value) -> Int {
  :number(n) = value else panic("only numbers are tested for their order")
  n
}
