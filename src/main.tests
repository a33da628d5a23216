// These tests run the real main on a simulated machine.
import server/scenarios { CommandResult, run_command, write_file }
import ./story

const small_form = """
  household tenure "Owned or rented?" choice owned, rented
  person age "How old?" number 0..120
  person works "In work?" choice yes, no if age >= 15
  """

fn with_tool(scene: fn()) {
  scenarios.run(main, autostart: false, files: [("form", small_form)], scene)
}

test "check lists the questions" with scenarios {
  with_tool(() => {
    expect run_command("check form") == CommandResult {
      stdout: """
        tenure  household  one of owned, rented
        age     person     a number from 0 to 120
        works   person     one of yes, no          if age >= 15

        """,
    }
  })
}

test "a mistake in a file exits with 1, and a missing file with 2" with scenarios {
  with_tool(() => {
    write_file("bad", "\nperson age")
    expect run_command("check bad") == CommandResult {
      exit_code: 1,
      stderr: "survey: bad:2: expected the question's wording, in quotes\n",
    }

    expect run_command("check x")
      == CommandResult { exit_code: 2, stderr: "survey: \"x\": no such file or folder\n" }
  })
}

const correction: Str = embed "../examples/correction.script"
const correction_output: Str = embed "../examples/correction.out"

test "the example script shelves a section, disputes an age and brings the section back"
    with scenarios {
  expect story.printed(story.labour, correction) == correction_output
}

test "a script stops at a bad line, after printing its earlier reports" with scenarios {
  with_tool(() => {
    write_file("story", "supervisor sam\nsam reports\nsam adds Ana\nsam reports\n")
    expect run_command("play form story") == CommandResult {
      exit_code: 1,
      stdout: """
        == sam's copy ==
        Totals of usable answers: 0 interviews, 0 complete
          tenure  0 answers  owned 0, rented 0
          age     0 answers  sum 0
          works   0 answers  yes 0, no 0

        """,
      stderr: "survey: story:3: a `household` line has to come first\n",
    }
  })
}

test "a simulation repeats for its seed, and differs for another" with scenarios {
  with_tool(() => {
    first = run_command("simulate form --seed 7")
    expect first.exit_code == 0 and first.stdout.contains("on 3 tablets, 5 crashes\n")
    expect run_command("simulate form --seed 7") == first
    expect run_command("simulate form --seed 8") != first
  })
}

test "a simulation has gaps only if they're asked for" with scenarios {
  with_tool(() => {
    plain = run_command("simulate form")
    expect run_command("simulate form --gaps 0") == plain and not plain.stdout.contains("Gaps:")

    // This is how it began before there were gaps.
    expect plain.stdout.starts_with("""
      Fieldwork: 46 entries on 3 tablets, 5 crashes
      Messages: 53 sent, 13 lost, 1 repeated
      """)

    with_gaps = run_command("simulate form --gaps 40").stdout
    for row in ["(refused)\n", "(unknown)\n", "blocked\n"] { expect with_gaps.contains(row) }
  })
}

test "a simulation's counts of messages have commas" with scenarios {
  with_tool(() => {
    output = run_command("simulate form --ticks 4000 --offline 0 --loss 50 --repeats 100").stdout
    expect output.lines()[1] == "Messages: 4,423 sent, 2,297 lost, 2,126 repeated"
  })
}

test "a simulation runs at the ends of its options' ranges" with scenarios {
  with_tool(() => {
    options = each(
      "--ticks 0",
      "--interviewers 1 --supervisors 0",
      "--interviewers 5 --households 1",
      "--crashes 100000",
      "--offline 100 --repeats 100 --max-delay 0",
      "--gaps 100",
    )
    expect run_command("simulate form {options}").stdout.contains("Totals of usable answers")
  })
}

test "an option that's out of range exits with 2" with scenarios {
  with_tool(() => {
    option = each(
      "--loss 100",
      "--offline 101",
      "--households 0",
      "--interviewers 0",
      "--ticks -1",
      "--gaps -1",
      "--gaps 101",
    )
    expect run_command("simulate form {option}").exit_code == 2
  })
}

test "a comparison that can never hold is refused by each command that reads it" with scenarios {
  form = """
    person age "How old?" number 0..99
    section if age >= 150
      person works "Any work?" choice yes, no
    end
    """
  expect story.command(each("check form", "simulate form"), form) == CommandResult {
    exit_code: 1,
    stderr: "survey: form:2: age >= 150 can never hold, since age is a number from 0 to 99\n",
  }
}

test "each comparison is judged alone, for whether it can hold" with scenarios {
  form = """
    person age "How old?" number 0..99
    person a "A?" text if age >= 99
    person b "B?" text if age != 150
    person c "C?" text if age < 5 and age > 15
    """
  expect story.command("check form", form) == CommandResult {
    stdout: """
      age  person  a number from 0 to 99
      a    person  any text               if age >= 99
      b    person  any text               if age != 150
      c    person  any text               if age < 5 and age > 15

      """,
  }
}

test "a sync that names a crashed tablet is refused, and a bare one leaves it out" with scenarios {
  script = """
    interviewer ivy
    supervisor sam
    household H
    ivy adds Ana
    sam crashes
    sync
    sync ivy sam
    """
  expect story.command("play form script", story.ages, script) == CommandResult {
    exit_code: 1,
    stderr: "survey: script:7: sam has crashed, and hasn't restarted\n",
  }
}

test "a refused line prints nothing, and earlier lines' reports are still printed" with scenarios {
  script = """
    interviewer ivy
    supervisor sam
    household H
    ivy adds Ana
    ivy answers age = 40 for Ana
    ivy reports
    ivy reports now
    """
  expect story.command("play form script", story.ages, script) == CommandResult {
    exit_code: 1,
    stdout: """
      == ivy's copy ==
      Household H: complete
        Members: Ana
        Usable answers:
          Ana  age  40
        Shelved answers: none
        Return visit: none

      Totals of usable answers: 1 interview, 1 complete
        age  1 answer  sum 40

      """,
    stderr: "survey: script:7: unexpected `now`\n",
  }
}

test "a name that could be misread is printed in quotes" with scenarios {
  script = """
    interviewer ivy
    supervisor sam
    household H
    ivy adds "A/B"
    ivy adds "(household)"
    ivy adds Kim
    ivy answers age = 5 for "A/B"
    sync
    ivy renames Kim to "Lee, Kim"
    sam renames Kim to "Kim Lee"
    sync
    ivy reports
    """
  expect story.printed(story.ages, script) == """
    == ivy's copy ==
    Household H: incomplete
      Members: "A/B", "(household)", "Lee, Kim"/Kim Lee
      Usable answers:
        "A/B"  age  5
      Shelved answers: none
      Return visit:
        "Lee, Kim"/Kim Lee  (name)  disputed    "Lee, Kim" (ivy) or Kim Lee (sam)
        "(household)"       age     unanswered  How old?
        "Lee, Kim"/Kim Lee  age     unanswered  How old?

    Totals of usable answers: 1 interview, 0 complete
      age  1 answer  sum 5

    """
}

test "choices that no comma separates are refused" with scenarios {
  expect story.command("check form", `person works "Any work?" choice はい、いいえ`)
    == CommandResult {
      exit_code: 1,
      stderr: "survey: form:1: a question needs two or more choices, with a comma (,) between them\n",
    }
}

test "any kind of question takes a gap, and free text that looks like one stays an answer"
    with scenarios {
  form = """
    household rent "Monthly rent?" number 0..5000
    person job "What job?" text
    person union "In a union?" choice yes, no
    """
  script = """
    interviewer ivy
    household A
    ivy answers rent = (refused)
    ivy adds Ana
    ivy answers job = (unknown) for Ana
    ivy answers union = (refused) for Ana
    ivy adds Bo
    ivy answers job = "(refused)" for Bo
    ivy answers union = (unknown) for Bo
    household B
    ivy answers rent = (unknown)
    ivy answers rent = 700
    ivy adds Cy
    ivy answers job = cook for Cy
    ivy answers union = yes for Cy
    ivy crashes
    ivy restarts
    ivy reports
    """
  expect story.printed(form, script) == """
    == ivy's copy ==
    Household A: complete
      Members: Ana, Bo
      Usable answers:
        Bo  job  "(refused)"
      Gaps:
        (household)  rent   (refused)
        Ana          job    (unknown)
        Ana          union  (refused)
        Bo           union  (unknown)
      Shelved answers: none
      Return visit: none

    Household B: complete
      Members: Cy
      Usable answers:
        (household)  rent   700
        Cy           job    cook
        Cy           union  yes
      Shelved answers: none
      Return visit: none

    Totals of usable answers: 2 interviews, 2 complete
      rent   1 answer, 1 refused             sum 700
      job    2 answers, 1 unknown
      union  1 answer, 1 refused, 1 unknown  yes 1, no 0

    """
}

test "check says which questions are required, and prints gaps in conditions" with scenarios {
  form = """
    required household rent "Monthly rent?" number 0..5000
    required person job "What job?" text
    person hours "How many hours?" number 1..80 if job != (unknown) and rent = (refused)
    """
  expect story.command("check form", form) == CommandResult {
    stdout: """
      rent   required household  a number from 0 to 5000
      job    required person     any text
      hours  person              a number from 1 to 80    if job != (unknown) and rent = (refused)

      """,
  }
}

test "a gap can't be tested for its order" with scenarios {
  form = """
    required person age "How old?" number 0..99
    person works "Any work?" choice yes, no if age >= (unknown)
    """
  expect story.command("check form", form) == CommandResult {
    exit_code: 1,
    stderr: "survey: form:2: a gap has no order, so test it with = or !=\n",
  }
}

test "an unquoted address can't have a comment, which may be the rest of the address"
    with scenarios {
  form = """
    household rent "Monthly rent?" number 0..5000
    """
  script = """
    interviewer ivy
    household Flat # 4
    ivy answers rent = 400
    household Flat # 5
    ivy answers rent = 500
    ivy reports
    """
  expect story.command("play form script", form, script) == CommandResult {
    exit_code: 1,
    stderr: "survey: script:2: put the address in quotes, since a comment follows it\n",
  }
}

test "a sum has commas, a member named none is quoted, and a quoted address keeps its #"
    with scenarios {
  form = """
    household rent "Monthly rent?" number 0..5000
    household savings "Savings, less debts?" number -9000..9000
    person age "How old?" number 0..99
    """
  script = """
    interviewer ivy
    household "Flat # 4"  # At the top.
    ivy adds none  # As written on the form.
    ivy answers rent = 1200
    ivy answers savings = -1200
    ivy answers age = 30 for none
    household "Flat # 5"
    ivy answers rent = 500
    ivy reports
    """
  expect story.printed(form, script) == """
    == ivy's copy ==
    Household Flat # 4: complete
      Members: "none"
      Usable answers:
        (household)  rent     1200
        (household)  savings  -1200
        "none"       age      30
      Shelved answers: none
      Return visit: none

    Household Flat # 5: incomplete
      Members: none
      Usable answers:
        (household)  rent  500
      Shelved answers: none
      Return visit:
        (household)  (members)  unanswered  Who lives here?
        (household)  savings    unanswered  Savings, less debts?

    Totals of usable answers: 2 interviews, 1 complete
      rent     2 answers  sum 1,700
      savings  1 answer   sum -1,200
      age      1 answer   sum 30

    """
}
