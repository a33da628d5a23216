// What a gap or a skipped question does to the conditions that test it.
import server/scenarios
import ./story

test "a condition can test for a gap, and a true part of an or outweighs a blocked one"
    with scenarios {
  form = """
    household rent "Monthly rent?" number 0..5000
    household band "Which band?" choice low, high if rent = (refused)
    household help "Any help with it?" choice yes, no if rent > 900 or band = high
    """
  script = """
    interviewer ivy
    household A
    ivy adds Ana
    ivy answers rent = (refused)
    ivy answers band = high
    household B
    ivy adds Bo
    ivy answers rent = (unknown)
    household C
    ivy adds Cy
    ivy answers rent = (refused)
    ivy answers band = (refused)
    ivy answers rent = 500
    ivy reports
    """
  expect story.printed(form, script) == """
    == ivy's copy ==
    Household A: incomplete
      Members: Ana
      Usable answers:
        (household)  band  high
      Gaps:
        (household)  rent  (refused)
      Shelved answers: none
      Return visit:
        (household)  help  unanswered  Any help with it?

    Household B: complete
      Members: Bo
      Usable answers: none
      Gaps:
        (household)  rent  (unknown)
        (household)  help  blocked
      Shelved answers: none
      Return visit: none

    Household C: complete
      Members: Cy
      Usable answers:
        (household)  rent  500
      Shelved answers:
        (household)  band  (refused)  skipped: needs rent = (refused)
      Return visit: none

    Totals of usable answers: 3 interviews, 2 complete
      rent  1 answer, 1 refused, 1 unknown  sum 500
      band  1 answer                        low 0, high 1
      help  0 answers, 1 blocked            yes 0, no 0

    """
}

test "anyone is blocked by a gap only if no other member makes it true or undecided"
    with scenarios {
  form = """
    person age "How old?" number 0..99
    household care "Any childcare?" choice yes, no if anyone(age < 5)
    """
  script = """
    interviewer ivy
    household H
    ivy adds Ana
    ivy answers age = (refused) for Ana
    ivy reports
    ivy adds Bo
    ivy reports
    ivy answers age = 3 for Bo
    ivy reports
    ivy answers age = 30 for Bo
    ivy removes Ana
    ivy reports
    """
  expect story.printed(form, script) == """
    == ivy's copy ==
    Household H: complete
      Members: Ana
      Usable answers: none
      Gaps:
        (household)  care  blocked
        Ana          age   (refused)
      Shelved answers: none
      Return visit: none

    Totals of usable answers: 1 interview, 1 complete
      age   0 answers, 1 refused  sum 0
      care  0 answers, 1 blocked  yes 0, no 0

    == ivy's copy ==
    Household H: incomplete
      Members: Ana, Bo
      Usable answers: none
      Gaps:
        Ana  age  (refused)
      Shelved answers: none
      Return visit:
        Bo  age  unanswered  How old?
      May also be needed:
        (household)  care  if anyone(age < 5)

    Totals of usable answers: 1 interview, 0 complete
      age   0 answers, 1 refused  sum 0
      care  0 answers             yes 0, no 0

    == ivy's copy ==
    Household H: incomplete
      Members: Ana, Bo
      Usable answers:
        Bo  age  3
      Gaps:
        Ana  age  (refused)
      Shelved answers: none
      Return visit:
        (household)  care  unanswered  Any childcare?

    Totals of usable answers: 1 interview, 0 complete
      age   1 answer, 1 refused  sum 3
      care  0 answers            yes 0, no 0

    == ivy's copy ==
    Household H: complete
      Members: Ana (removed), Bo
      Usable answers:
        Bo  age  30
      Shelved answers:
        Ana  age  (refused)  skipped: not on the list
      Return visit: none

    Totals of usable answers: 1 interview, 1 complete
      age   1 answer   sum 30
      care  0 answers  yes 0, no 0

    """
}

test "a supervisor's gap blocks a section, even a required question, until it's corrected"
    with scenarios {
  form = """
    person age "How old?" number 0..99
    section if age >= 15
      required person works "Any work?" choice yes, no
      person hours "How many hours?" number 1..80 if works = yes
    end
    person school "At school?" choice yes, no if not age >= 15
    """
  script = """
    interviewer ivy
    supervisor sam
    household H
    ivy adds Ana
    ivy answers age = 17 for Ana
    ivy answers works = yes for Ana
    sync
    sam answers age = (unknown) for Ana
    sync
    ivy answers hours = 20 for Ana
    ivy reports
    sam answers age = 18 for Ana
    sync
    sam reports
    """
  expect story.printed(form, script) == """
    == ivy's copy ==
    Household H: complete
      Members: Ana
      Usable answers: none
      Gaps:
        Ana  age     (unknown)
        Ana  works   blocked
        Ana  hours   blocked
        Ana  school  blocked
      Shelved answers:
        Ana  works  yes  blocked: can't tell whether age >= 15
        Ana  hours  20   blocked: can't tell whether age >= 15 and works = yes
      Return visit: none

    Totals of usable answers: 1 interview, 1 complete
      age     0 answers, 1 unknown  sum 0
      works   0 answers, 1 blocked  yes 0, no 0
      hours   0 answers, 1 blocked  sum 0
      school  0 answers, 1 blocked  yes 0, no 0

    == sam's copy ==
    Household H: complete
      Members: Ana
      Usable answers:
        Ana  age    18
        Ana  works  yes
        Ana  hours  20
      Shelved answers: none
      Return visit: none

    Totals of usable answers: 1 interview, 1 complete
      age     1 answer   sum 18
      works   1 answer   yes 1, no 0
      hours   1 answer   sum 20
      school  0 answers  yes 0, no 0

    """
}

test "every comparison with a skipped question is false, whatever is shelved there" with scenarios {
  form = """
    person age "How old?" number 0..99
    person works "Any work?" choice yes, no if age >= 15
    person seeking "Looking for work?" choice yes, no if works != yes
    person days "What fills their days?" text if not works = yes
    """
  script = """
    interviewer ivy
    household H
    ivy adds Ana
    ivy answers age = 16 for Ana
    ivy answers works = no for Ana
    ivy answers seeking = yes for Ana
    ivy answers age = 14 for Ana
    ivy reports
    """
  expect story.printed(form, script) == """
    == ivy's copy ==
    Household H: incomplete
      Members: Ana
      Usable answers:
        Ana  age  14
      Shelved answers:
        Ana  works    no   skipped: needs age >= 15
        Ana  seeking  yes  skipped: needs works != yes
      Return visit:
        Ana  days  unanswered  What fills their days?

    Totals of usable answers: 1 interview, 0 complete
      age      1 answer   sum 14
      works    0 answers  yes 0, no 0
      seeking  0 answers  yes 0, no 0
      days     0 answers

    """
}
