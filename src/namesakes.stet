// Finds members who share a name, and so may be one person. They're namesakes to check if different
// tablets added them and neither is removed. They're lost if all of that name are removed, and
// every removal that stands had kept one of them.
import ./household { Household, Member, PersonId }
import ./removal { Kept }
import ./rules

part namesakes_proofs

// One member's namesakes, by their lines in the list and in that order.
pub data Namesakes { shares_a_name: Bool, to_check: List<Size>, lost: List<Size> }

// Two or more members who go by one name. `listed` has the lines of those who aren't removed, by
// the tablet that added them, so a search takes no longer for namesakes who needn't be checked.
data Group { lines: List<Size>, listed: Map<Text, List<Size>>, is_lost: Bool }

// Returns each member's namesakes.
pub fn find(members: [Member]) -> List<Namesakes> {
  claim result.size == members.size
  claim every line, found in result { are_namesakes_of(found, members, line) }

  groups = groups_in(members)
  proof groups_have_every_pair(members, groups)
  List.filled_by(members.size, line => namesakes_of(members[line], line, groups))
}

// Says whether nobody has a namesake who is lost or has to be checked.
pub fn are_none(found: [Namesakes]) -> Bool {
  claim result == every own in found {
    every line: Size { not own.to_check.has(line) and not own.lost.has(line) }
  }

  found.all(own => own.to_check.is_empty() and own.lost.is_empty())
}

fn namesakes_of(member: Member, own: Size, groups: Map<Text, Group>) -> Namesakes {
  claim is_in_order(result.to_check) and is_in_order(result.lost)
  claim every other: Size {
    result.to_check.has(other) == any name: Text {
      member.goes_by(name) and groups.get(name) is some(group) and group.has_to_check(member, other)
    }
  }

  claim every other: Size {
    result.lost.has(other) == any name: Text {
      member.goes_by(name) and groups.get(name) is some(group) and group.has_lost(own, other)
    }
  }

  var shares_a_name = false, to_check = List<Size>(), lost = List<Size>()
  names = member.names()
  for at, name in names {
    invariant every other: Size {
      to_check.has(other) == any done in names[..at] {
        groups.get(done) is some(group) and group.has_to_check(member, other)
      }
    }

    invariant every other: Size {
      lost.has(other) == any done in names[..at] {
        groups.get(done) is some(group) and group.has_lost(own, other)
      }
    }

    group = groups.get(name) else continue
    shares_a_name = true
    to_check.append(group.to_check(member))
    lost.append(group.lost_with(own))
  }

  Namesakes { shares_a_name, to_check: in_order(to_check), lost: in_order(lost) }
}

fn in_order(lines: [Size]) -> List<Size> {
  claim is_in_order(result)
  claim every line: Size { result.has(line) == lines.has(line) }

  Set.of(lines).keys().sorted()
}

fn Group.to_check(self, member: Member) -> List<Size> {
  claim every line: Size { result.has(line) == @has_to_check(member, line) }

  if member.is_listed() == :no { return [] }
  var found = List<Size>()
  for tablet, lines in @listed {
    invariant every line: Size {
      found.has(line) == any done: Text {
        not _rest.has(done) and done != member.id.added_by.tablet and is_filed(@listed, done, line)
      }
    }

    if tablet != member.id.added_by.tablet { found.extend(lines) }
  }

  found
}

fn Group.lost_with(self, own: Size) -> List<Size> {
  claim every line: Size { result.has(line) == @has_lost(own, line) }

  if @is_lost { @lines.filter(line => line != own) } else { [] }
}

// Returns a group for each name that's shared.
fn groups_in(members: [Member]) -> Map<Text, Group> {
  claim are_groups_of(result, members)

  var groups = Map<Text, Group>()
  filed = lines_by_name(members)
  for name, lines in filed {
    invariant every done, own in filed { _rest.has(done) or own.size <= 1 or groups.has(done) }

    if lines.size > 1 { groups[name] = Group.of(members, name, lines) }
  }

  groups
}

fn lines_by_name(members: [Member]) -> Map<Text, List<Size>> {
  claim every name: Text {
    every line: Size { is_filed(result, name, line) == is_at(members, name, line) }
  }

  var found = Map<Text, List<Size>>()
  for line, member in members {
    // The members so far are filed under each of their names.
    invariant every name: Text {
      every at: Size {
        is_filed(found, name, at) == (at < line and is_at(members, name, at))
      }
    }

    spec before = found
    names = member.names()
    for done, name in names {
      invariant every any_name: Text {
        every at: Size {
          is_filed(found, any_name, at)
            == (is_filed(before, any_name, at) or (at == line and names[..done].has(any_name)))
        }
      }

      found.get_or_insert(name, []).push(line)
    }
  }

  found
}

fn Group.of(members: [Member], name: Text, lines: [Size]) -> Group {
  proved require every line: Size { lines.has(line) == is_at(members, name, line) }
  claim is_group_of(result, members, name)

  listed = lines.filter(line => members[line].is_listed() != :no)
  Group {
    lines,
    listed: listed.group_by(line => members[line].id.added_by.tablet),
    is_lost: listed.is_empty() and is_lost(members, name, lines),
  }
}

fn is_lost(members: [Member], name: Text, lines: [Size]) -> Bool {
  proved require every line: Size { lines.has(line) == is_at(members, name, line) }
  claim result == are_all_gone(members, name)

  people = Set.of(lines.map(line => members[line].id))
  prove every person: PersonId {
    people.has(person) == any other in members { other.id == person and other.goes_by(name) }
  }

  lines.all(line => {
    // Somebody counts if they shared the name then or have it now, so renaming can't hide a loss.
    members[line].listing is :removed(removals)
      and removals.all(kept => kept.names.has(name) or kept.value.has_any(people))
  })
}

// The rest defines the terms that the claims use.

pub spec fn are_namesakes_of(found: Namesakes, members: [Member], line: Size) -> Bool {
  is_in_order(found.to_check) and is_in_order(found.lost) and every other: Size {
    found.to_check.has(other) == are_to_check(members, line, other)
      and found.lost.has(other) == are_lost(members, line, other)
  }
}

pub spec fn is_in_order(lines: [Size]) -> Bool {
  lines.is_sorted() and lines.all_distinct(line => line)
}

pub spec fn is_at(members: [Member], name: Text, line: Size) -> Bool {
  members.get(line) is some(member) and member.goes_by(name)
}

// Returns the tablet that added the member on this line, unless they're removed.
pub spec fn listed_by(members: [Member], line: Size) -> Text? {
  member = members.get(line) else return none
  if member.listing is :removed(_) { none } else { member.id.added_by.tablet }
}

pub spec fn are_to_check(members: [Member], a: Size, b: Size) -> Bool {
  listed_by(members, a) is some(one)
    and listed_by(members, b) is some(other)
    and one != other
    and any name: Text { is_at(members, name, a) and is_at(members, name, b) }
}

pub spec fn are_lost(members: [Member], a: Size, b: Size) -> Bool {
  a != b and any name: Text {
    is_at(members, name, a) and is_at(members, name, b) and are_all_gone(members, name)
  }
}

pub spec fn are_all_gone(members: [Member], name: Text) -> Bool {
  every member in members {
    if member.goes_by(name) {
      member.listing is :removed(removals)
        and every kept in removals { keeps_one(members, kept.value, name) }
    }
  }
}

pub spec fn keeps_one(members: [Member], kept: Kept, name: Text) -> Bool {
  kept.names.has(name) or any other in members { kept.has(other.id) and other.goes_by(name) }
}

spec fn is_filed(found: Map<Text, List<Size>>, heading: Text, line: Size) -> Bool {
  found.get(heading) is some(lines) and lines.has(line)
}

spec fn Group.has_to_check(self, member: Member, line: Size) -> Bool {
  member.listing is not :removed(_) and any tablet: Text {
    tablet != member.id.added_by.tablet and is_filed(@listed, tablet, line)
  }
}

spec fn Group.has_lost(self, own: Size, line: Size) -> Bool {
  @is_lost and line != own and @lines.has(line)
}

spec fn is_group_of(group: Group, members: [Member], name: Text) -> Bool {
  group.is_lost == are_all_gone(members, name)
    and (every line: Size { group.lines.has(line) == is_at(members, name, line) })
    and every tablet: Text {
      every line: Size {
        is_filed(group.listed, tablet, line)
          == (is_at(members, name, line) and listed_by(members, line) == tablet)
      }
    }
}

spec fn are_groups_of(groups: Map<Text, Group>, members: [Member]) -> Bool {
  (every name, group in groups { is_group_of(group, members, name) }) and every name: Text {
    every a: Size {
      every b: Size {
        if a != b and is_at(members, name, a) and is_at(members, name, b) { groups.has(name) }
      }
    }
  }
}
