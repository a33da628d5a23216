// The command line: its commands, options and exit codes. These tests run the real main on a
// simulated machine.
import server/scenarios { CommandResult, run_command, write_file }
import ./story

const small_form = """
  household tenure "Owned or rented?" choice owned, rented
  person age "How old?" number 0..120
  person works "In work?" choice yes, no if age >= 15
  """

fn with_tool(scene: fn()) {
  scenarios.run(main, autostart: false, files: [("form", small_form)], scene)
}

test "check lists the questions" with scenarios {
  with_tool(() => {
    expect run_command("check form") == CommandResult {
      stdout: """
        tenure  household  one of owned, rented
        age     person     a number from 0 to 120
        works   person     one of yes, no          if age >= 15

        """,
    }
  })
}

test "check says which questions are required, and prints gaps in conditions" with scenarios {
  form = """
    required household rent "Monthly rent?" number 0..5000
    required person job "What job?" text
    person hours "How many hours?" number 1..80 if job != (unknown) and rent = (refused)
    """
  expect story.command("check form", form) == CommandResult {
    stdout: """
      rent   required household  a number from 0 to 5000
      job    required person     any text
      hours  person              a number from 1 to 80    if job != (unknown) and rent = (refused)

      """,
  }
}

test "a mistake in a file exits with 1, and a missing file with 2" with scenarios {
  with_tool(() => {
    write_file("bad", "\nperson age")
    expect run_command("check bad") == CommandResult {
      exit_code: 1,
      stderr: "survey: bad:2: expected the question's wording, in quotes\n",
    }

    expect run_command("check x")
      == CommandResult { exit_code: 2, stderr: "survey: \"x\": no such file or folder\n" }
  })
}

const correction: Str = embed "../examples/correction.script"
const correction_output: Str = embed "../examples/correction.out"

const readme: Str = embed "../README.md"
const first_form: Str = embed "../examples/first.survey"
const first_script: Str = embed "../examples/first.script"

test "README.md's first run shows its files, and all that they print" with scenarios {
  for text in [first_form, first_script, story.printed(first_form, first_script)[..]] {
    indented = text.lines().map(line => if line.is_empty() { "\n" } else { "    {line}\n" })
    expect readme.contains("\n\n{indented.join("")}\n")
  }
}

test "the example script shelves a section, disputes an age and brings the section back"
    with scenarios {
  expect story.printed(story.labour, correction) == correction_output
}

test "a script stops at a bad line, after printing its earlier reports" with scenarios {
  with_tool(() => {
    write_file("story", "supervisor sam\nsam reports\nsam adds Ana\nsam reports\n")
    expect run_command("play form story") == CommandResult {
      exit_code: 1,
      stdout: """
        == sam's copy ==
        Totals of usable answers: 0 interviews, 0 complete
          tenure  0 answers  owned 0, rented 0
          age     0 answers  sum 0
          works   0 answers  yes 0, no 0

        """,
      stderr: "survey: story:3: a `household` line has to come first\n",
    }
  })
}

test "a simulation repeats for its seed, and differs for another" with scenarios {
  with_tool(() => {
    first = run_command("simulate form --seed 7")
    expect first.exit_code == 0 and first.stdout.contains("on 3 tablets, 5 crashes\n")
    expect run_command("simulate form --seed 7") == first
    expect run_command("simulate form --seed 8") != first
  })
}

test "a simulation has gaps only if they're asked for" with scenarios {
  with_tool(() => {
    plain = run_command("simulate form")
    expect run_command("simulate form --gaps 0") == plain and not plain.stdout.contains("Gaps:")

    // With no gaps, no random numbers are drawn for them. Any extra draw would change these counts.
    expect plain.stdout.starts_with("""
      Fieldwork: 46 entries on 3 tablets, 5 crashes
      Messages: 53 sent, 13 lost, 1 repeated
      """)

    with_gaps = run_command("simulate form --gaps 40").stdout
    for row in ["(refused)\n", "(unknown)\n", "blocked\n"] { expect with_gaps.contains(row) }
  })
}

test "a simulation's counts of messages have commas" with scenarios {
  with_tool(() => {
    output = run_command("simulate form --ticks 4000 --offline 0 --loss 50 --repeats 100").stdout
    expect output.lines()[1] == "Messages: 4,423 sent, 2,297 lost, 2,126 repeated"
  })
}

test "a simulation runs at the ends of its options' ranges" with scenarios {
  with_tool(() => {
    options = each(
      "--ticks 0",
      "--interviewers 1 --supervisors 0",
      "--interviewers 5 --households 1",
      "--crashes 100000",
      "--offline 100 --repeats 100 --max-delay 0",
      "--gaps 100",
    )
    expect run_command("simulate form {options}").stdout.contains("Totals of usable answers")
  })
}

test "an option that's out of range exits with 2" with scenarios {
  with_tool(() => {
    option = each(
      "--loss 100",
      "--offline 101",
      "--households 0",
      "--interviewers 0",
      "--ticks -1",
      "--gaps -1",
      "--gaps 101",
    )
    ended = run_command("simulate form {option}")
    expect ended.exit_code == 2 and ended.stdout == ""
  })
}

test "a seed gives exactly this run" with scenarios {
  form = """
    household rent "Monthly rent?" number 0..5000
    person age "How old?" number 0..99
    person works "Any work?" choice yes, no if age >= 15
    """
  options = "--seed 7 --households 2 --ticks 60 --gaps 20"
  expect story.command("simulate form {options}", form) == CommandResult {
    stdout: """
      Fieldwork: 22 entries on 3 tablets, 5 crashes
      Messages: 59 sent, 14 lost, 4 repeated
      After catching up, every tablet gives this report.

      Household H1: complete
        Members: Zeno (removed), Kofi, Lena
        Usable answers:
          Lena  age    28
          Lena  works  no
        Gaps:
          (household)  rent   (unknown)
          Kofi         age    (refused)
          Kofi         works  blocked
        Shelved answers:
          Zeno  age    15         skipped: not on the list
          Zeno  works  (refused)  skipped: not on the list
        Return visit: none

      Household H2: complete
        Members: Tariq@int2.1, Tariq@int2.4, Tariq@int2.6, Mateo
        Usable answers:
          (household)   rent   924
          Tariq@int2.6  age    58
          Tariq@int2.6  works  no
          Mateo         age    34
        Gaps:
          Tariq@int2.1  age    (unknown)
          Tariq@int2.1  works  blocked
          Tariq@int2.4  age    (refused)
          Tariq@int2.4  works  blocked
          Mateo         works  (unknown)
        Shelved answers: none
        Return visit: none

      Totals of usable answers: 2 interviews, 2 complete
        rent   1 answer, 1 unknown              sum 924
        age    3 answers, 2 refused, 1 unknown  sum 120
        works  2 answers, 1 unknown, 3 blocked  yes 0, no 2

      """,
  }
}
