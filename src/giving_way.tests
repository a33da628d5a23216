// When a gap gives way to an ordinary answer, and when it's disputed.
import server/scenarios
import ./story { has_row, played }

test "a gap gives way to an answer from another visit, on the path and in the totals"
    with scenarios {
  form = """
    household rent "Monthly rent?" number 0..5000
    person age "How old?" number 0..99
    person works "Any work?" choice yes, no if age >= 15
    """
  script = """
    interviewer ivy
    interviewer joe
    household H
    ivy adds Ana
    sync
    ivy answers rent = (refused)
    joe answers rent = 700
    ivy answers age = 30 for Ana
    ivy answers works = no for Ana
    joe answers age = (unknown) for Ana
    sync
    ivy reports
    joe reports
    """
  expect story.printed(form, script) == """
    == ivy's copy ==
    Household H: complete
      Members: Ana
      Usable answers:
        (household)  rent   700
        Ana          age    30
        Ana          works  no
      Shelved answers: none
      Return visit: none

    Totals of usable answers: 1 interview, 1 complete
      rent   1 answer  sum 700
      age    1 answer  sum 30
      works  1 answer  yes 0, no 1

    == joe's copy ==
    Household H: complete
      Members: Ana
      Usable answers:
        (household)  rent   700
        Ana          age    30
        Ana          works  no
      Shelved answers: none
      Return visit: none

    Totals of usable answers: 1 interview, 1 complete
      rent   1 answer  sum 700
      age    1 answer  sum 30
      works  1 answer  yes 0, no 1

    """
}

test "a gap that gave way opens no branch, and a later gap still replaces the answer"
    with scenarios {
  form = """
    household rent "Monthly rent?" number 0..5000
    household band "Which band?" choice low, high if rent = (refused)
    """
  script = """
    interviewer ivy
    interviewer joe
    household H
    ivy adds Ana
    sync
    ivy answers rent = (refused)
    ivy answers band = low
    joe answers rent = 700
    sync
    ivy reports
    joe answers rent = (refused)
    sync
    ivy reports
    """
  expect story.printed(form, script) == """
    == ivy's copy ==
    Household H: complete
      Members: Ana
      Usable answers:
        (household)  rent  700
      Shelved answers:
        (household)  band  low  skipped: needs rent = (refused)
      Return visit: none

    Totals of usable answers: 1 interview, 1 complete
      rent  1 answer   sum 700
      band  0 answers  low 0, high 0

    == ivy's copy ==
    Household H: complete
      Members: Ana
      Usable answers:
        (household)  band  low
      Gaps:
        (household)  rent  (refused)
      Shelved answers: none
      Return visit: none

    Totals of usable answers: 1 interview, 1 complete
      rent  0 answers, 1 refused  sum 0
      band  1 answer              low 1, high 0

    """
}

test "answers that differ are disputed without the gaps beside them, and free text is no gap"
    with scenarios {
  form = """
    household rent "Monthly rent?" number 0..5000
    person age "How old?" number 0..99
    person works "Any work?" choice yes, no if age >= 15
    person job "What job?" text
    """
  script = """
    interviewer ivy
    interviewer joe
    interviewer kim
    household H
    ivy adds Ana
    sync
    ivy answers rent = (refused)
    joe answers rent = (unknown)
    kim answers rent = 0
    ivy answers age = 14 for Ana
    joe answers age = (unknown) for Ana
    kim answers age = 17 for Ana
    ivy answers job = (refused) for Ana
    joe answers job = "(refused)" for Ana
    sync
    ivy reports
    """
  expect story.printed(form, script) == """
    == ivy's copy ==
    Household H: incomplete
      Members: Ana
      Usable answers:
        (household)  rent  0
        Ana          job   "(refused)"
      Shelved answers: none
      Return visit:
        Ana  age  disputed, controls the path  14 (ivy) or 17 (kim)
      May also be needed:
        Ana  works  if age >= 15

    Totals of usable answers: 1 interview, 0 complete
      rent   1 answer   sum 0
      age    0 answers  sum 0
      works  0 answers  yes 0, no 0
      job    1 answer

    """
}

test "a required question's gap gives way, and still does after a crash" with scenarios {
  form = """
    required person age "How old?" number 0..99
    person works "Any work?" choice yes, no if age >= 15
    """
  script = """
    interviewer ivy
    supervisor sam
    household H
    ivy adds Ana
    sync
    ivy answers age = (refused) for Ana
    sam answers age = 12 for Ana
    sync
    ivy crashes
    ivy restarts
    ivy reports
    """
  expect story.printed(form, script) == """
    == ivy's copy ==
    Household H: complete
      Members: Ana
      Usable answers:
        Ana  age  12
      Shelved answers: none
      Return visit: none

    Totals of usable answers: 1 interview, 1 complete
      age    1 answer   sum 12
      works  0 answers  yes 0, no 0

    """
}

test "a gap gives way on a skipped branch, and when the branch reopens" with scenarios {
  script = """
    interviewer ivy
    interviewer joe
    household H
    ivy adds Ana
    sync
    ivy answers age = 17 for Ana
    sync
    ivy answers works = (unknown) for Ana
    joe answers works = yes for Ana
    ivy answers age = 14 for Ana
    sync
    ivy reports
    ivy answers age = 15 for Ana
    ivy reports
    """
  expect story.printed(story.ages_and_work, script) == """
    == ivy's copy ==
    Household H: complete
      Members: Ana
      Usable answers:
        Ana  age  14
      Shelved answers:
        Ana  works  yes  skipped: needs age >= 15
      Return visit: none

    Totals of usable answers: 1 interview, 1 complete
      age    1 answer   sum 14
      works  0 answers  yes 0, no 0

    == ivy's copy ==
    Household H: complete
      Members: Ana
      Usable answers:
        Ana  age    15
        Ana  works  yes
      Shelved answers: none
      Return visit: none

    Totals of usable answers: 1 interview, 1 complete
      age    1 answer  sum 15
      works  1 answer  yes 1, no 0

    """
}

test "a gap that gave way is judged afresh when the answer is replaced without sight of it"
    with scenarios {
  form = """
    household rent "Monthly rent?" number 0..5000
    """
  script = """
    interviewer ivy
    interviewer joe
    interviewer kim
    household H
    ivy adds Ana
    sync
    ivy answers rent = (refused)
    joe answers rent = 700
    sync joe kim
    sync kim ivy
    ivy reports
    joe answers rent = (unknown)
    sync
    ivy reports
    """
  expect story.printed(form, script) == """
    == ivy's copy ==
    Household H: complete
      Members: Ana
      Usable answers:
        (household)  rent  700
      Shelved answers: none
      Return visit: none

    Totals of usable answers: 1 interview, 1 complete
      rent  1 answer  sum 700

    == ivy's copy ==
    Household H: complete
      Members: Ana
      Usable answers: none
      Shelved answers: none
      Return visit:
        (household)  rent  disputed  (refused) (ivy) or (unknown) (joe)

    Totals of usable answers: 1 interview, 1 complete
      rent  0 answers  sum 0

    """
}

test "a gap differs from the other gap, and gives way to free text that looks like it" {
  working = "ivy answers age = 30 for Ana\nivy answers works = yes for Ana\nsync\n"
  other = each("(unknown)", `"(refused)"`, "refused")
  jobs = "ian answers job = ( refused ) for Ana\nivy answers job = {other} for Ana\nsync\n"
  output = played("{working}{jobs}sam reports")
  if other == "(unknown)" {
    expect has_row(output, "Ana job disputed (refused) (ian) or (unknown) (ivy)")
    expect has_row(output, "job 0 answers")
  } else {
    expect has_row(output, "Ana job {other}") and has_row(output, "job 1 answer")
  }
}

// Returns what the report's lists say of the rent.
fn rent_rows(lines: Str) -> Text {
  story.rows(story.rent_report(lines))
    .filter_map(row => copy try row.strip_prefix("(household) rent "))
    .join("; ")
}

test rent_rows {
  "ivy: (refused); ian: 5"                       => "5"
  "ivy: (refused); ian: (unknown); sam: 5"       => "5"
  "ivy: 5; ian: (unknown); sam: 5"               => "5"
  "ivy: 5; ian: (unknown); sam: 6"               => "disputed 5 (ivy) or 6 (sam)"
  "sam: 5; sync; ivy: (unknown)"                 => "5"
  "sam: (unknown); sue: 5"                       => "5"
  "sam: (unknown); sue: 5; ivy: 6"               => "disputed 6 (ivy) or 5 (sue)"

  // A gap still replaces what its author saw, and is replaced though it had given way.
  "ivy: 5; sync; ian: (unknown)"                 => "(unknown); required Rent?"
  "ivy: (refused); ian: 5; sync; sam: (unknown)" => "(unknown)"

  // But beside a supervisor's ordinary answer, an interviewer's gap replaces only gaps.
  "sam: 5; ivy: 6; sync; ivy: (unknown)"         => "disputed 6 (ivy) or 5 (sam)"
  "sam: 5; ivy: (refused); sync ivy sam; ivy: (unknown); sam: (unknown)" => "(unknown)"
  "sam: (refused); ivy: 6; sync; ivy: (refused)" => "(refused)"
  "sam: 5; ivy: 6; sync; sue: (unknown)"         => "(unknown)"

  // It's judged afresh when the answer is replaced by somebody who hadn't seen the gap.
  "ivy: (refused); ian: 5; sync ian sam; sync ian ivy; sam: (refused)" => "(refused)"
  "ivy: (refused); ian: 5; sync ian sam; sync ian ivy; sam: (unknown)" => "disputed (refused) (ivy) or (unknown) (sam)"

  // No interviewer undoes a supervisor's gap.
  "ivy: 5; sync; sam: (unknown); sync; ivy: 5"   => "disputed 5 (ivy) or (unknown) (sam)"
  "ivy: 5; sam: (unknown)"                       => "disputed 5 (ivy) or (unknown) (sam)"
  "ivy: 5; ian: (refused); sam: (unknown)"       => "disputed 5 (ivy) or (unknown) (sam)"
  "ivy: 5; ian: 6; sam: (unknown)"               => "disputed 6 (ian) or 5 (ivy) or (unknown) (sam)"
  "ivy: 5; sam: (unknown); sync; sam: 5"         => "5"
}
