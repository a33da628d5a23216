// What a new entry replaces, and so which disputes it opens or settles.
import server/scenarios
import ./story { has_row, played }

test "an interviewer settles a dispute between interviewers, or by agreeing with a supervisor" {
  other = each("ian", "sam")
  disputed = "ivy answers age = 30 for Ana\n{other} answers age = 31 for Ana\nsync\n"
  expect has_row(played("{disputed}ivy reports"), "age 0 answers sum 0")
  expect has_row(played("{disputed}ivy answers age = 31 for Ana\nivy reports"), "Ana age 31")
  insisted = played("{disputed}ivy answers age = 32 for Ana\nivy reports")
  expect has_row(insisted, "Ana age 32") == (other == "ian")
}

test "an interviewer's gap leaves a dispute with a supervisor as it was" with scenarios {
  script = """
    interviewer ivy
    interviewer kim
    supervisor sam
    household H
    ivy adds Ana
    sync
    sam answers age = 14 for Ana
    sync
    ivy answers age = 17 for Ana
    sync
    kim answers age = (unknown) for Ana
    sync
    ivy answers age = (refused) for Ana
    sync
    sam reports
    kim answers age = 14 for Ana
    sync
    sam reports
    """
  expect story.printed(story.ages_and_work, script) == """
    == sam's copy ==
    Household H: incomplete
      Members: Ana
      Usable answers: none
      Shelved answers: none
      Return visit:
        Ana  age  disputed, controls the path  17 (ivy) or 14 (sam)
      May also be needed:
        Ana  works  if age >= 15

    Totals of usable answers: 1 interview, 0 complete
      age    0 answers  sum 0
      works  0 answers  yes 0, no 0

    == sam's copy ==
    Household H: complete
      Members: Ana
      Usable answers:
        Ana  age  14
      Shelved answers: none
      Return visit: none

    Totals of usable answers: 1 interview, 1 complete
      age    1 answer   sum 14
      works  0 answers  yes 0, no 0

    """
}

test "a gap still replaces an answer if its tablet hadn't heard from the supervisor"
    with scenarios {
  script = """
    interviewer ivy
    interviewer kim
    supervisor sam
    household H
    ivy adds Ana
    sync
    sam answers age = 14 for Ana
    ivy answers age = 17 for Ana
    sync ivy kim
    kim answers age = (unknown) for Ana
    sync
    sam reports
    """
  expect story.printed(story.ages_and_work, script) == """
    == sam's copy ==
    Household H: complete
      Members: Ana
      Usable answers:
        Ana  age  14
      Shelved answers: none
      Return visit: none

    Totals of usable answers: 1 interview, 1 complete
      age    1 answer   sum 14
      works  0 answers  yes 0, no 0

    """
}

test "a gap replaces interviewers' disputed answers, and a supervisor's answer their own gap"
    with scenarios {
  form = """
    household rent "Monthly rent?" number 0..5000
    person age "How old?" number 0..99
    person works "Any work?" choice yes, no if age >= 15
    """
  script = """
    interviewer ivy
    interviewer kim
    supervisor sam
    household H
    ivy adds Ana
    sync
    sam answers rent = (refused)
    ivy answers rent = 700
    ivy answers age = 34 for Ana
    kim answers age = 35 for Ana
    kim answers works = yes for Ana
    sync
    kim reports
    kim answers age = (refused) for Ana
    sam answers rent = 700
    sync
    kim reports
    """
  expect story.printed(form, script) == """
    == kim's copy ==
    Household H: incomplete
      Members: Ana
      Usable answers: none
      Shelved answers:
        Ana  works  yes  held until it's known whether age >= 15
      Return visit:
        (household)  rent  disputed                     700 (ivy) or (refused) (sam)
        Ana          age   disputed, controls the path  34 (ivy) or 35 (kim)

    Totals of usable answers: 1 interview, 0 complete
      rent   0 answers  sum 0
      age    0 answers  sum 0
      works  0 answers  yes 0, no 0

    == kim's copy ==
    Household H: complete
      Members: Ana
      Usable answers:
        (household)  rent  700
      Gaps:
        Ana  age    (refused)
        Ana  works  blocked
      Shelved answers:
        Ana  works  yes  blocked: can't tell whether age >= 15
      Return visit: none

    Totals of usable answers: 1 interview, 1 complete
      rent   1 answer              sum 700
      age    0 answers, 1 refused  sum 0
      works  0 answers, 1 blocked  yes 0, no 0

    """
}
