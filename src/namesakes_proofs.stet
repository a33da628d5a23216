// Proves that the search finds just the namesakes that the rules give.
part of namesakes

// Two members are namesakes exactly when the group for one of their names says so.
proof fn groups_have_every_pair(members: [Member], groups: Map<Text, Group>) {
  require are_groups_of(groups, members)
  claim every line, member in members {
    every other: Size {
      are_to_check(members, line, other) == any name: Text {
        member.goes_by(name)
          and groups.get(name) is some(group)
          and group.has_to_check(member, other)
      }
    }
  } by {
    prove if listed_by(members, other) is some(tablet) {
      every name, group in groups {
        is_filed(group.listed, tablet, other) == is_at(members, name, other)
      }
    }
  }

  claim every line, member in members {
    every other: Size {
      are_lost(members, line, other) == any name: Text {
        member.goes_by(name) and groups.get(name) is some(group) and group.has_lost(line, other)
      }
    }
  }
}

// The namesakes among a copy's members are those that the rules give for that copy.
pub proof fn just_as_rules_say(home: Household, members: [Member]) {
  require household.are_members_of(members, home)
  claim every i, a in members {
    every j, b in members {
      are_to_check(members, i, j) == rules.are_namesakes_to_check(home, a.id, b.id)
        and are_lost(members, i, j) == rules.are_lost_namesakes(home, a.id, b.id)
    }
  }

  claim every a: PersonId {
    every b: PersonId {
      if rules.are_lost_namesakes(home, a, b) { home.has_person(a) and home.has_person(b) }
    }
  }

  prove every member in members {
    (member.listing is :removed(_)) == (rules.on_list(home, :person(member.id)) == :no)
  }

  prove every i, member in members {
    every name: Text {
      is_at(members, name, i) == rules.goes_by(home, member.id, name)
    }
  }

  prove every name: Text {
    every kept: Kept {
      keeps_one(members, kept, name) == rules.keeps_one(home, kept, name)
    }
  }

  prove every name: Text {
    are_all_gone(members, name) == rules.are_all_gone(home, name)
  }
}
