// Changes to the list of members, and what they mean for those members' answers.
import server/scenarios
import ./story { has_row, played }

test "answers follow their person through changes to the list on other tablets" (seed: Int) {
  output = played(
    """
      ian adds Ben
      ian answers age = 40 for Ben
      sam renames Ana to "Ana María"
      sam adds Ana
      ivy answers age = 3 for Ana
      sync
      sam reports
      """,
    seed,
  )
  expect has_row(output, "Members: Ben, Ana María, Ana")
  expect has_row(output, "Ana María age 3") and has_row(output, "Ben age 40")
  expect has_row(output, "Ana age unanswered How old is this person?")
}

test "an answer given while its person was being removed is shelved, and comes back with them" {
  removed = "sam removes Ana\nivy answers age = 30 for Ana\nsync\n"
  shelved = played("{removed}ian reports")
  expect has_row(shelved, "Ana age 30 skipped: not on the list")
  expect has_row(shelved, "age 0 answers sum 0")
  expect has_row(played("{removed}sam restores Ana\nsam reports"), "age 1 answer sum 30")

  disputed = played("{removed}ivy restores Ana\nivy reports")
  expect has_row(
    disputed,
    "Ana (on the list) disputed, controls the path listed (ivy) or removed (sam)",
  )
  expect has_row(disputed, "Ana age 30 held until it's known whether on the list")
}

test "an interviewer who removes somebody whom a supervisor added opens a dispute" {
  removed = "sam adds Ben\nsync\nivy removes Ben\nsync\n"
  expect has_row(
    played("{removed}sam reports"),
    "Ben (on the list) disputed, controls the path removed (ivy) or listed (sam)",
  )
  expect has_row(played("{removed}ivy restores Ben\nivy reports"), "Members: Ana, Ben")
  expect has_row(played("{removed}sam removes Ben\nsam reports"), "Members: Ana, Ben (removed)")
}

test "a supervisor's answer can't bring back a removed member, and disputes a removal it hadn't seen" {
  answer = "sam answers age = {each("30", "(refused)")} for Ana\n"
  expect played("ivy removes Ana\nsync\n{answer}") == "that question is skipped on this tablet"
  expect has_row(
    played("sue removes Ana\n{answer}sync\nsam reports"),
    "Ana (on the list) disputed, controls the path listed (sam) or removed (sue)",
  )
}

test "removing somebody whose age a supervisor corrected opens a dispute" with scenarios {
  script = """
    interviewer ivy
    interviewer kim
    supervisor sam
    household H
    ivy adds Ana
    ivy answers age = 17 for Ana
    kim adds Ana
    kim answers age = 17 for Ana
    kim answers works = yes for Ana
    sync ivy sam
    sam answers age = 14 for Ana
    sync
    kim removes Ana@ivy.1
    sync
    sam reports
    sam removes Ana@ivy.1
    sam reports
    """
  expect story.printed(story.ages_and_work, script) == """
    == sam's copy ==
    Household H: incomplete
      Members: Ana@ivy.1 (disputed), Ana@kim.1
      Usable answers:
        Ana@kim.1  age    17
        Ana@kim.1  works  yes
      Shelved answers:
        Ana@ivy.1  age  14  held until it's known whether on the list
      Return visit:
        Ana@ivy.1  (on the list)  disputed, controls the path  removed (kim) or listed (sam)
        Ana@ivy.1  (namesake)     may be listed twice          same name as Ana@kim.1
        Ana@kim.1  (namesake)     may be listed twice          same name as Ana@ivy.1
      May also be needed:
        Ana@ivy.1  works  if on the list, and age >= 15

    Totals of usable answers: 1 interview, 0 complete
      age    1 answer  sum 17
      works  1 answer  yes 1, no 0

    == sam's copy ==
    Household H: complete
      Members: Ana@ivy.1 (removed), Ana@kim.1
      Usable answers:
        Ana@kim.1  age    17
        Ana@kim.1  works  yes
      Shelved answers:
        Ana@ivy.1  age  14  skipped: not on the list
      Return visit: none

    Totals of usable answers: 1 interview, 1 complete
      age    1 answer  sum 17
      works  1 answer  yes 1, no 0

    """
}

test "a supervisor's answer or gap says that its person is on the list, and takes no extra id"
    with scenarios {
  script = """
    interviewer ivy
    interviewer kim
    supervisor sam
    household H
    ivy adds Ana
    sync
    sam answers age = (unknown) for Ana
    sam adds Ben
    sam answers age = 40 for Ben
    sam adds Ben
    sam answers age = 9 for Ben@sam.4
    ivy removes Ana
    sync
    ivy reports
    sam answers age = 14 for Ana
    sync
    ivy reports
    """
  expect story.printed(story.ages, script) == """
    == ivy's copy ==
    Household H: incomplete
      Members: Ana (disputed), Ben@sam.2, Ben@sam.4
      Usable answers:
        Ben@sam.2  age  40
        Ben@sam.4  age  9
      Shelved answers:
        Ana  age  (unknown)  held until it's known whether on the list
      Return visit:
        Ana  (on the list)  disputed, controls the path  removed (ivy) or listed (sam)

    Totals of usable answers: 1 interview, 0 complete
      age  2 answers  sum 49

    == ivy's copy ==
    Household H: complete
      Members: Ana, Ben@sam.2, Ben@sam.4
      Usable answers:
        Ana        age  14
        Ben@sam.2  age  40
        Ben@sam.4  age  9
      Shelved answers: none
      Return visit: none

    Totals of usable answers: 1 interview, 1 complete
      age  3 answers  sum 63

    """
}

test "restoring somebody whom a supervisor removed is disputed, but adding them again isn't"
    with scenarios {
  script = """
    interviewer ivy
    supervisor sam
    household A
    ivy adds Ana
    ivy answers age = 40 for Ana
    household B
    ivy adds Bo
    ivy answers age = 20 for Bo
    sync
    sam removes Bo
    household A
    sam removes Ana
    sync
    ivy restores Ana
    household B
    ivy adds Bo
    ivy answers age = 21 for Bo@ivy.6
    sync
    sam reports
    """
  expect story.printed(story.ages, script) == """
    == sam's copy ==
    Household A: incomplete
      Members: Ana (disputed)
      Usable answers: none
      Shelved answers:
        Ana  age  40  held until it's known whether on the list
      Return visit:
        Ana          (on the list)  disputed, controls the path  listed (ivy) or removed (sam)
        (household)  (members)      unanswered                   Who lives here?

    Household B: complete
      Members: Bo@ivy.3 (removed), Bo@ivy.6
      Usable answers:
        Bo@ivy.6  age  21
      Shelved answers:
        Bo@ivy.3  age  20  skipped: not on the list
      Return visit: none

    Totals of usable answers: 2 interviews, 1 complete
      age  1 answer  sum 21

    """
}
