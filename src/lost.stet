// Finds people who may have been lost in settling a duplicate. A name is lost if two or more
// members share it, all of them are removed, and every removal that stands had kept somebody of
// that name.
import ./household { Kept, Member, PersonId }
import ./register { EntryId }

// Returns, for each member, where the others who share a lost name with them are in the list, in
// order.
pub fn namesakes(members: [Member]) -> List<List<Size>> {
  var lost = lines_by_name(members)
  lost.retain((name, lines) => lines.size > 1 and is_lost(name, members, lines))
  List.filled_by(members.size, line => {
    lines = members[line].names().flat_map(name => lost.get(name) else [])
    Set.of(lines.filter(other => other != line)).keys().sorted()
  })
}

fn lines_by_name(members: [Member]) -> Map<Text, List<Size>> {
  var found = Map<Text, List<Size>>()
  for line, member in members {
    for name in member.names() { found.get_or_insert(name, []).push(line) }
  }

  found
}

// `lines` says where all who go by this name are in the list.
fn is_lost(name: Text, members: [Member], lines: [Size]) -> Bool {
  bearers = Set.of(lines.map(line => members[line].id))
  lines.all(line => {
    members[line].presence == :agreed(:removed)
      and members[line].removals.all(
        removal => removal is some(kept) and has_namesake(kept.value, name, bearers)
      )
  })
}

// Somebody counts if they shared the name then or have it now, so that renaming can't hide a loss.
fn has_namesake(kept: Kept, name: Text, bearers: Set<PersonId>) -> Bool {
  kept.names.has(name) or kept.people.any(added => {
    added.numbers.any(number => bearers.has(PersonId {
      added_by: EntryId { tablet: added.tablet, number },
    }))
  })
}
