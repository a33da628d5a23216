// Finds people who may be listed twice. Two members are namesakes to check if different tablets
// added them, they share a name, and neither is removed.
import ./household { Member }

// For each name, and each tablet, where the members whom it added under that name are in the list.
// Going by tablet means that a search takes no longer for namesakes who needn't be checked.
type Bearers = Map<Text, Map<Text, List<Size>>>

spec fn is_filed(bearers: Bearers, name: Text, tablet: Text, line: Size) -> Bool {
  bearers.get(name) is some(tablets) and tablets.get(tablet) is some(lines) and lines.has(line)
}

spec fn bears(member: Member, name: Text) -> Bool {
  member.listing is not :removed(_) and member.goes_by(name)
}

pub spec fn are_to_check(a: Member, b: Member) -> Bool {
  a.id.added_by.tablet != b.id.added_by.tablet
    and any name: Text { bears(a, name) and bears(b, name) }
}

// Returns, for each member, where their namesakes to check are in the list, in order.
pub fn to_check(members: [Member]) -> List<List<Size>> {
  claim result.size == members.size
  claim every others in result { others.is_sorted() and others.all_distinct(other => other) }
  claim every line, others in result {
    every other: Size {
      others.has(other) == (other < members.size and are_to_check(members[line], members[other]))
    }
  }

  bearers = bearers_in(members)
  prove every member in members {
    every other, candidate in members {
      are_to_check(member, candidate) == any name: Text {
        bears(member, name) and is_filed_elsewhere(bearers, name, member.id.added_by.tablet, other)
      }
    }
  } by {
    prove every name: Text {
      is_filed(bearers, name, candidate.id.added_by.tablet, other) == bears(candidate, name)
    }
  }

  members.map(member => namesakes_of(member, bearers))
}

fn names_in_use(member: Member) -> List<Text> {
  claim every name: Text { result.has(name) == bears(member, name) }

  if member.is_listed() == :no { [] } else { member.names() }
}

// Says whether these members are filed under each name that they bear, and nobody else is.
spec fn are_filed(members: [Member], bearers: Bearers) -> Bool {
  every name: Text {
    every tablet: Text {
      every line: Size {
        is_filed(bearers, name, tablet, line)
          == (members.get(line) is some(member)
            and member.id.added_by.tablet == tablet
            and bears(member, name))
      }
    }
  }
}

fn bearers_in(members: [Member]) -> Bearers {
  claim are_filed(members, result)

  var bearers: Bearers = Map()
  for line, member in members {
    invariant are_filed(members[..line], bearers)

    spec before = bearers
    names = names_in_use(member)
    for done, name in names {
      invariant every any_name: Text {
        every tablet: Text {
          every at: Size {
            is_filed(bearers, any_name, tablet, at)
              == (is_filed(before, any_name, tablet, at)
                or (at == line
                  and tablet == member.id.added_by.tablet
                  and names[..done].has(any_name)))
          }
        }
      }

      bearers.get_or_insert(name, Map()).get_or_insert(member.id.added_by.tablet, []).push(line)
    }
  }

  bearers
}

fn namesakes_of(member: Member, bearers: Bearers) -> List<Size> {
  claim result.is_sorted() and result.all_distinct(line => line)
  claim every line: Size {
    result.has(line) == any name: Text {
      bears(member, name) and is_filed_elsewhere(bearers, name, member.id.added_by.tablet, line)
    }
  }

  lines = names_in_use(member)
    .flat_map(name => from_other_tablets(bearers, name, member.id.added_by.tablet))
  Set.of(lines).keys().sorted()
}

spec fn is_filed_elsewhere(bearers: Bearers, name: Text, own: Text, line: Size) -> Bool {
  any tablet: Text { tablet != own and is_filed(bearers, name, tablet, line) }
}

fn from_other_tablets(bearers: Bearers, name: Text, own: Text) -> List<Size> {
  claim every line: Size {
    result.has(line) == is_filed_elsewhere(bearers, name, own, line)
  }

  var found = List<Size>()
  tablets = bearers[name]
  for tablet, lines in tablets {
    invariant every line: Size {
      found.has(line) == any done: Text {
        not _rest.has(done) and done != own and is_filed(bearers, name, done, line)
      }
    }

    if tablet != own { found.extend(lines) }
  }

  found
}
