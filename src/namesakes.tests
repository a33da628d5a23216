// Members who share a name: first those to check, and then the lost ones. against_model.tests also
// tries these rules on random changes to the list.
import server/scenarios
import ./story { played }

test "a person added on two tablets holds up the interview until one is removed" with scenarios {
  script = """
    interviewer ivy
    supervisor sam
    household H
    ivy adds Ana
    ivy answers age = 40 for Ana
    sam adds Ana
    sam answers age = 40 for Ana
    sync
    ivy reports
    sam removes Ana@sam.1
    sync
    ivy reports
    """
  expect story.printed(story.ages, script) == """
    == ivy's copy ==
    Household H: incomplete
      Members: Ana@ivy.1, Ana@sam.1
      Usable answers:
        Ana@ivy.1  age  40
        Ana@sam.1  age  40
      Shelved answers: none
      Return visit:
        Ana@ivy.1  (namesake)  may be listed twice  same name as Ana@sam.1
        Ana@sam.1  (namesake)  may be listed twice  same name as Ana@ivy.1

    Totals of usable answers: 1 interview, 0 complete
      age  2 answers  sum 80

    == ivy's copy ==
    Household H: complete
      Members: Ana@ivy.1, Ana@sam.1 (removed)
      Usable answers:
        Ana@ivy.1  age  40
      Shelved answers:
        Ana@sam.1  age  40  skipped: not on the list
      Return visit: none

    Totals of usable answers: 1 interview, 1 complete
      age  1 answer  sum 40

    """
}

test "namesakes from one tablet are different people, and renaming settles the others"
    with scenarios {
  script = """
    interviewer ivy
    supervisor sam
    household H
    ivy adds Ana
    ivy answers age = 40 for Ana
    ivy adds Ana
    ivy answers age = 9 for Ana@ivy.3
    ivy reports
    sam adds Ana
    sync
    sam reports
    sam renames Ana@sam.1 to "Ana senior"
    sam answers age = 70 for "Ana senior"
    sam reports
    """
  expect story.printed(story.ages, script) == """
    == ivy's copy ==
    Household H: complete
      Members: Ana@ivy.1, Ana@ivy.3
      Usable answers:
        Ana@ivy.1  age  40
        Ana@ivy.3  age  9
      Shelved answers: none
      Return visit: none

    Totals of usable answers: 1 interview, 1 complete
      age  2 answers  sum 49

    == sam's copy ==
    Household H: incomplete
      Members: Ana@ivy.1, Ana@ivy.3, Ana@sam.1
      Usable answers:
        Ana@ivy.1  age  40
        Ana@ivy.3  age  9
      Shelved answers: none
      Return visit:
        Ana@ivy.1  (namesake)  may be listed twice  same name as Ana@sam.1
        Ana@ivy.3  (namesake)  may be listed twice  same name as Ana@sam.1
        Ana@sam.1  (namesake)  may be listed twice  same name as Ana@ivy.1, Ana@ivy.3
        Ana@sam.1  age         unanswered           How old?

    Totals of usable answers: 1 interview, 0 complete
      age  2 answers  sum 49

    == sam's copy ==
    Household H: complete
      Members: Ana@ivy.1, Ana@ivy.3, Ana senior
      Usable answers:
        Ana@ivy.1   age  40
        Ana@ivy.3   age  9
        Ana senior  age  70
      Shelved answers: none
      Return visit: none

    Totals of usable answers: 1 interview, 1 complete
      age  3 answers  sum 119

    """
}

// Returns the rows about the list itself, in order.
fn list_rows(output: Str) -> List<Text> {
  story.rows(output).filter(row => row.contains(" (name") or row.contains(" (on the list) "))
}

test "either side of a disputed name makes a namesake, who is given once and in order" {
  renamed = "sam adds Cy\nsync\nivy renames Cy to Ana\nsam renames Cy to Ben\n"
  twice = "ian renames Ana to Ben\nivy renames Ana@ivy.1 to Ana\n"
  expect list_rows(played("{renamed}{twice}ian adds Ben\nsync\nsam reports")) == [
    "Ben@ian.2 (namesake) may be listed twice same name as Ben/Ana@ivy.1, Ana/Ben@sam.1",
    "Ben/Ana@ivy.1 (name) disputed Ben (ian) or Ana (ivy)",
    "Ben/Ana@ivy.1 (namesake) may be listed twice same name as Ben@ian.2, Ana/Ben@sam.1",
    "Ana/Ben@sam.1 (name) disputed Ana (ivy) or Ben (sam)",
    "Ana/Ben@sam.1 (namesake) may be listed twice same name as Ben@ian.2, Ben/Ana@ivy.1",
  ]
}

test "a namesake whose removal is disputed still has to be checked" {
  expect list_rows(played("sam adds Ana\nsync\nivy removes Ana@sam.1\nivy reports")) == [
    "Ana@ivy.1 (namesake) may be listed twice same name as Ana@sam.1",
    "Ana@sam.1 (on the list) disputed, controls the path removed (ivy) or listed (sam)",
    "Ana@sam.1 (namesake) may be listed twice same name as Ana@ivy.1",
  ]
}

test "namesakes who were each removed in favour of the other hold up the interview" with scenarios {
  script = """
    interviewer ivy
    interviewer kim
    supervisor sam
    household H
    ivy adds Ana
    ivy answers age = 40 for Ana
    ivy adds Ben
    ivy answers age = 9 for Ben
    kim adds Ana
    kim answers age = 40 for Ana
    sync
    ivy removes Ana@kim.1
    kim removes Ana@ivy.1
    sync
    sam reports
    ivy restores Ana@ivy.1
    sync
    sam reports
    """
  expect story.printed(story.ages, script) == """
    == sam's copy ==
    Household H: incomplete
      Members: Ana@ivy.1 (removed), Ben, Ana@kim.1 (removed)
      Usable answers:
        Ben  age  9
      Shelved answers:
        Ana@ivy.1  age  40  skipped: not on the list
        Ana@kim.1  age  40  skipped: not on the list
      Return visit:
        Ana@ivy.1  (namesake)  may still live here  same name as Ana@kim.1
        Ana@kim.1  (namesake)  may still live here  same name as Ana@ivy.1

    Totals of usable answers: 1 interview, 0 complete
      age  1 answer  sum 9

    == sam's copy ==
    Household H: complete
      Members: Ana@ivy.1, Ben, Ana@kim.1 (removed)
      Usable answers:
        Ana@ivy.1  age  40
        Ben        age  9
      Shelved answers:
        Ana@kim.1  age  40  skipped: not on the list
      Return visit: none

    Totals of usable answers: 1 interview, 1 complete
      age  2 answers  sum 49

    """
}

test "a removal on a tablet that lists no namesake is meant, and settles them all" with scenarios {
  script = """
    interviewer ivy
    interviewer kim
    supervisor sam
    household A
    ivy adds Ana
    ivy adds Ben
    ivy answers age = 9 for Ben
    kim adds Ana
    sync
    ivy removes Ana@kim.1
    sam removes Ana@ivy.1
    sync
    kim removes Ana@ivy.1
    household B
    ivy adds Cy
    ivy adds Di
    ivy answers age = 7 for Di
    kim adds Cy
    sync
    ivy removes Cy@kim.3
    sync
    kim removes Cy@ivy.5
    sync
    sam reports
    """
  expect story.printed(story.ages, script) == """
    == sam's copy ==
    Household A: complete
      Members: Ana@ivy.1 (removed), Ben, Ana@kim.1 (removed)
      Usable answers:
        Ben  age  9
      Shelved answers: none
      Return visit: none

    Household B: complete
      Members: Cy@ivy.5 (removed), Di, Cy@kim.3 (removed)
      Usable answers:
        Di  age  7
      Shelved answers: none
      Return visit: none

    Totals of usable answers: 2 interviews, 2 complete
      age  2 answers  sum 16

    """
}

// Plays these lines once ian has added a second Ana, and returns who may still live here.
fn lost_members(lines: Str) -> Text {
  rows = list_rows(played("ian adds Ana; sync; {lines}; sync; sam reports"))
  rows.filter(row => row.contains("may still live here")).map(row => row.cut(' ').0).join(" ")
}

const crossed = "ivy removes Ana@ian.1; ian removes Ana@ivy.1; sync"

test lost_members {
  crossed                                        => "Ana@ian.1 Ana@ivy.1"
  "{crossed}; ian restores Ana@ivy.1"            => ""
  "{crossed}; ian removes Ana@ivy.1"             => ""
  "{crossed}; ian renames Ana@ivy.1 to Bo"       => ""
  "{crossed}; ian adds Ana"                      => ""
  "ivy removes Ana@ian.1; ivy removes Ana@ivy.1" => ""

  // One tablet may have added both, and a disputed name or place counts.
  "ivy adds Bo; ivy adds Bo; sync; ivy removes Bo@ivy.2; ian removes Bo@ivy.3" => "Bo@ivy.2 Bo@ivy.3"
  "ivy renames Ana@ivy.1 to Bo; ian renames Ana@ivy.1 to Ana; sync; {crossed}" => "Ana@ian.1 Ana/Bo@ivy.1"
  "sam adds Bo; ian adds Bo; sync; ivy removes Bo@sam.1; sync; ivy removes Bo@ian.2; sam removes Bo@sam.1" => "Bo@ian.2 Bo@sam.1"

  // Whoever was kept counts if they shared the name then, or have it now.
  "{crossed}; sam renames Ana@ivy.1 to Bo; sam renames Ana to Bo" => "Bo@ian.1 Bo@ivy.1"
  "ivy adds Ana; ivy removes Ana@ian.1; ivy removes Ana@ivy.1; ivy renames Ana@ivy.2 to Bo" => "Ana@ian.1 Ana@ivy.1"
}

test "renaming doesn't hide a loss, whether it's the lost or the kept who are renamed"
    with scenarios {
  script = """
    interviewer ivy
    interviewer kim
    household A
    ivy adds Ana
    kim adds Ana
    sync
    ivy removes Ana@kim.1
    kim removes Ana@ivy.1
    sync
    ivy renames Ana@ivy.1 to Anna
    ivy renames Ana to Anna
    household B
    ivy adds Cy
    ivy adds Cy
    ivy adds Cy
    ivy answers age = 9 for Cy@ivy.7
    ivy removes Cy@ivy.5
    ivy removes Cy@ivy.6
    ivy renames Cy@ivy.7 to Cyd
    ivy reports
    """
  expect story.printed(story.ages, script) == """
    == ivy's copy ==
    Household A: incomplete
      Members: Anna@ivy.1 (removed), Anna@kim.1 (removed)
      Usable answers: none
      Shelved answers: none
      Return visit:
        Anna@ivy.1   (namesake)  may still live here  same name as Anna@kim.1
        Anna@kim.1   (namesake)  may still live here  same name as Anna@ivy.1
        (household)  (members)   unanswered           Who lives here?

    Household B: incomplete
      Members: Cy@ivy.5 (removed), Cy@ivy.6 (removed), Cyd
      Usable answers:
        Cyd  age  9
      Shelved answers: none
      Return visit:
        Cy@ivy.5  (namesake)  may still live here  same name as Cy@ivy.6
        Cy@ivy.6  (namesake)  may still live here  same name as Cy@ivy.5

    Totals of usable answers: 2 interviews, 0 complete
      age  1 answer  sum 9

    """
}
