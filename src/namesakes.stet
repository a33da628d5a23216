// Finds people who may be listed twice. Two members are namesakes to check if different tablets
// added them, they share a name, and neither is removed.
import ./household { Member }
import ./interview { is_listed }

// For each name, and each tablet, where the members whom it added under that name are in the list.
// Going by tablet means that a search takes no longer for namesakes who needn't be checked.
type Bearers = Map<Text, Map<Text, List<Size>>>

// Returns, for each member, where their namesakes to check are in the list, in order.
pub fn to_check(members: [Member]) -> List<List<Size>> {
  bearers = bearers_in(members)
  members.map(member => namesakes_of(member, bearers))
}

fn names_in_use(member: Member) -> List<Text> {
  if is_listed(member) == :no { [] } else { member.names() }
}

fn bearers_in(members: [Member]) -> Bearers {
  var bearers: Bearers = Map()
  for line, member in members {
    for name in names_in_use(member) {
      bearers.get_or_insert(name, Map()).get_or_insert(member.id.added_by.tablet, []).push(line)
    }
  }

  bearers
}

fn namesakes_of(member: Member, bearers: Bearers) -> List<Size> {
  var found = Set<Size>()
  for name in names_in_use(member) {
    for tablet, lines in bearers[name] {
      if tablet != member.id.added_by.tablet { found.extend(lines) }
    }
  }

  found.keys().sorted()
}
