// Evaluates branching conditions. It's given only facts, and a fact holds no answer unless that
// answer is usable, so a shelved or disputed one can't steer the path.
import ./questionnaire { Comparison, Condition, Operator, Value }

// A condition is undecided if it turns on an answer that's missing or disputed.
pub type Truth = no | undecided | yes

pub type Fact = known(Value) | skipped | unknown

// The facts about one question: one for the household, or one for each member.
pub type Facts = household(Fact) | members(List<Fact>)

// The interview so far. Members are numbered by their position in `listed`.
pub data Walk { listed: List<Truth>, facts: List<Facts> = [] }

pub table both(a: Truth, b: Truth) -> Truth {
  :no  | _    => :no
  _    | :no  => :no
  :yes | :yes => :yes
  _    | _    => :undecided
}

table opposite(truth: Truth) -> Truth {
  :no        => :yes
  :undecided => :undecided
  :yes       => :no
}

fn either(a: Truth, b: Truth) -> Truth { opposite(both(opposite(a), opposite(b))) }

// Says whether all the conditions hold for this member, or for the household if there's none.
pub fn Walk.all_hold(self, conditions: [Condition], member: Size?) -> Truth {
  var truth = Truth.yes
  for condition in conditions { truth = both(truth, @holds(condition, member)) }
  truth
}

fn Walk.holds(self, condition: Condition, member: Size?) -> Truth {
  match condition {
    :compare(comparison) => compare(@fact(comparison.question, member), comparison)
    :negated(inner) => opposite(@holds(inner, member))
    :all_of(parts) => @all_hold(parts, member)
    :any_of(parts) => {
      var truth = Truth.no
      for part in parts { truth = either(truth, @holds(part, member)) }
      truth
    }
    :anyone(inner) => {
      var truth = Truth.no
      for other, is_listed in @listed {
        truth = either(truth, both(is_listed, @holds(inner, other)))
        if truth == :yes { break }
      }

      truth
    }
  }
}

fn Walk.fact(self, question: Size, member: Size?) -> read Fact {
  match @facts[question] {
    :household(fact) => fact
    :members(facts) => facts[member else panic("the household tests a person only through anyone")]
  }
}

// Every test of a skipped question is false, even `!=`.
fn compare(fact: Fact, comparison: Comparison) -> Truth {
  match fact {
    :skipped => :no
    :unknown => :undecided
    :known(value) => if passes(value, comparison.operator, comparison.value) { :yes } else { :no }
  }
}

fn passes(answer: Value, operator: Operator, other: Value) -> Bool {
  match operator {
    :equals => answer == other
    :differs => answer != other
    :below => number(answer) < number(other)
    :at_most => number(answer) <= number(other)
    :above => number(answer) > number(other)
    :at_least => number(answer) >= number(other)
  }
}

fn number(value: Value) -> Int {
  :number(n) = value else panic("only numbers are tested for their order")
  n
}
