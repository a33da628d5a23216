// Finds people who may have been lost in settling a duplicate. A name is lost if two or more
// members share it, all of them are removed, and every removal that stands had kept somebody of
// that name.
import ./household { Member, PersonId }
import ./removal { Kept }

pub spec fn keeps_one(members: [Member], kept: Kept, name: Text) -> Bool {
  kept.names.has(name) or any other in members { kept.has(other.id) and other.goes_by(name) }
}

pub spec fn are_all_gone(members: [Member], name: Text) -> Bool {
  every member in members {
    if member.goes_by(name) {
      member.listing is :removed(removals)
        and every kept in removals { keeps_one(members, kept.value, name) }
    }
  }
}

// Says whether the members at these two places in the list are lost namesakes.
pub spec fn are_lost(members: [Member], a: Size, b: Size) -> Bool {
  a != b and any name: Text {
    is_at(members, name, a) and is_at(members, name, b) and are_all_gone(members, name)
  }
}

pub spec fn is_at(members: [Member], name: Text, line: Size) -> Bool {
  members.get(line) is some(member) and member.goes_by(name)
}

// Returns, for each member, where the others who share a lost name with them are in the list, in
// order.
pub fn namesakes(members: [Member]) -> List<List<Size>> {
  claim result.size == members.size
  claim every others in result { others.is_sorted() and others.all_distinct(other => other) }
  claim every line, others in result {
    every other: Size { others.has(other) == are_lost(members, line, other) }
  }

  var lost = lines_by_name(members)
  spec filed = lost
  lost.retain((name, lines) => lines.size > 1 and is_lost(name, members, lines))
  prove every name: Text {
    every line: Size {
      if is_filed(lost, name, line) { is_at(members, name, line) and are_all_gone(members, name) }
    }
  }

  prove every name: Text {
    every a: Size {
      every b: Size {
        if a != b
            and is_at(members, name, a)
            and is_at(members, name, b)
            and are_all_gone(members, name) {
          is_filed(filed, name, a) and is_filed(filed, name, b) and is_filed(lost, name, b)
        }
      }
    }
  }

  List.filled_by(members.size, line => namesakes_of(members[line], line, lost))
}

fn namesakes_of(member: Member, own: Size, lost: Map<Text, List<Size>>) -> List<Size> {
  claim result.is_sorted() and result.all_distinct(line => line)
  claim every line: Size {
    result.has(line)
      == (line != own and any name: Text { member.goes_by(name) and is_filed(lost, name, line) })
  }

  lines = member.names().flat_map(name => lost.get(name) else [])
  Set.of(lines.filter(line => line != own)).keys().sorted()
}

spec fn is_filed(found: Map<Text, List<Size>>, name: Text, line: Size) -> Bool {
  found.get(name) is some(lines) and lines.has(line)
}

fn lines_by_name(members: [Member]) -> Map<Text, List<Size>> {
  claim every name: Text {
    every line: Size { is_filed(result, name, line) == is_at(members, name, line) }
  }

  var found = Map<Text, List<Size>>()
  for line, member in members {
    // The members so far are filed under each of their names.
    invariant every name: Text {
      every at: Size {
        is_filed(found, name, at) == (at < line and is_at(members, name, at))
      }
    }

    spec before = found
    names = member.names()
    for done, name in names {
      invariant every any_name: Text {
        every at: Size {
          is_filed(found, any_name, at)
            == (is_filed(before, any_name, at) or (at == line and names[..done].has(any_name)))
        }
      }

      found.get_or_insert(name, []).push(line)
    }
  }

  found
}

// `lines` says where all who go by this name are in the list.
fn is_lost(name: Text, members: [Member], lines: [Size]) -> Bool {
  claim if (every line: Size { lines.has(line) == is_at(members, name, line) }) {
    result == are_all_gone(members, name)
  }

  bearers = Set.of(lines.map(line => members[line].id))
  prove if (every line: Size { lines.has(line) == is_at(members, name, line) }) {
    every person: PersonId {
      bearers.has(person) == any other in members { other.id == person and other.goes_by(name) }
    }
  }

  lines.all(line => {
    // Somebody counts if they shared the name then or have it now, so renaming can't hide a loss.
    members[line].listing is :removed(removals)
      and removals.all(kept => kept.names.has(name) or kept.value.has_any(bearers))
  })
}
