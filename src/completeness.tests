// What holds up an interview. See also namesakes.tests, and for disputes over the path,
// interview.tests.
import server/scenarios
import ./story

test "a required question's gap holds up the interview until a supervisor gives it" with scenarios {
  form = """
    required person age "How old?" number 0..99
    person works "Any work?" choice yes, no if age >= 15
    """
  script = """
    interviewer ivy
    supervisor sam
    household H
    ivy adds Ana
    ivy answers age = (refused) for Ana
    sync
    sam reports
    sam answers age = (refused) for Ana
    sync
    ivy answers age = (refused) for Ana
    ivy reports
    """
  expect story.printed(form, script) == """
    == sam's copy ==
    Household H: incomplete
      Members: Ana
      Usable answers: none
      Gaps:
        Ana  age    (refused)
        Ana  works  blocked
      Shelved answers: none
      Return visit:
        Ana  age  required  How old?

    Totals of usable answers: 1 interview, 0 complete
      age    0 answers, 1 refused  sum 0
      works  0 answers, 1 blocked  yes 0, no 0

    == ivy's copy ==
    Household H: complete
      Members: Ana
      Usable answers: none
      Gaps:
        Ana  age    (refused)
        Ana  works  blocked
      Shelved answers: none
      Return visit: none

    Totals of usable answers: 1 interview, 1 complete
      age    0 answers, 1 refused  sum 0
      works  0 answers, 1 blocked  yes 0, no 0

    """
}

test "gaps that differ are disputed, and a required question's dispute holds up the interview"
    with scenarios {
  form = """
    required household rent "Monthly rent?" number 0..5000
    person age "How old?" number 0..99
    person works "Any work?" choice yes, no if age >= 15
    """
  script = """
    interviewer ivy
    interviewer joe
    household H
    ivy adds Ana
    sync
    ivy answers rent = (refused)
    joe answers rent = (unknown)
    ivy answers age = (refused) for Ana
    joe answers age = 30 for Ana
    joe answers works = no for Ana
    sync
    ivy reports
    ivy answers age = 30 for Ana
    ivy reports
    """
  expected = """
    == ivy's copy ==
    Household H: incomplete
      Members: Ana
      Usable answers:
        Ana  age    30
        Ana  works  no
      Shelved answers: none
      Return visit:
        (household)  rent  disputed  (refused) (ivy) or (unknown) (joe)

    Totals of usable answers: 1 interview, 0 complete
      rent   0 answers  sum 0
      age    1 answer   sum 30
      works  1 answer   yes 0, no 1

    """

  // ivy's refusal of the age has already given way to joe's answer, so agreeing with it changes
  // nothing. Only the rent holds up the interview, before and after.
  expect story.printed(form, script) == "{expected}\n{expected}"
}

fn required_verdict(lines: Str) -> Text {
  story.rent_report(lines).lines()[1].trim_prefix("Household home: ")
}

test required_verdict {
  "ivy: 5"                                       => "complete"
  "ivy: (refused)"                               => "incomplete"
  "ivy: (refused); sam: (refused)"               => "complete"
  "ivy: (refused); sam: (unknown)"               => "incomplete"
  "ivy: (refused); sync; sam: (unknown)"         => "complete"
  "sam: (refused); sue: (unknown)"               => "incomplete"
  "sam: (refused); sync; ivy: 5"                 => "incomplete"
  "sam: (refused); sync; ivy: 5; ivy: (refused)" => "complete"
  "sam: 5; sync; ivy: 6"                         => "incomplete"
  "sam: 5; sync; ivy: (refused)"                 => "complete"
  "sam: (refused); sync; sue: 5; sync; ivy: (refused)" => "complete"
  "sam: (refused); sync; sue: (unknown); sync; ivy: (refused)" => "incomplete"
}
