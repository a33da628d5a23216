// These tests run the real main on a simulated machine.
import server/scenarios { CommandResult, run_command, write_file }

const small_form = """
  household tenure "Owned or rented?" choice owned, rented
  person age "How old?" number 0..120
  person works "In work?" choice yes, no if age >= 15
  """

fn with_tool(scene: fn()) {
  scenarios.run(main, autostart: false, files: [("form", small_form)], scene)
}

test "check lists the questions" with scenarios {
  with_tool(() => {
    expect run_command("check form") == CommandResult {
      stdout: """
        tenure  household  one of owned, rented
        age     person     a number from 0 to 120
        works   person     one of yes, no          if age >= 15

        """,
    }
  })
}

test "a mistake in a file exits with 1, and a missing file with 2" with scenarios {
  with_tool(() => {
    write_file("bad", "\nperson age")
    expect run_command("check bad") == CommandResult {
      exit_code: 1,
      stderr: "survey: bad:2: expected the question's wording, in quotes\n",
    }

    expect run_command("check x")
      == CommandResult { exit_code: 2, stderr: "survey: \"x\": no such file or folder\n" }
  })
}

const labour: Str = embed "../examples/labour.survey"
const correction: Str = embed "../examples/correction.script"
const correction_output: Str = embed "../examples/correction.out"

test "the example script shelves a section, disputes an age and brings the section back"
    with scenarios {
  with_tool(() => {
    write_file("labour", labour)
    write_file("story", correction)
    expect run_command("play labour story") == CommandResult { stdout: correction_output }
  })
}

test "a script stops at a bad line, after printing its earlier reports" with scenarios {
  with_tool(() => {
    write_file("story", "supervisor sam\nsam reports\nsam adds Ana\nsam reports\n")
    expect run_command("play form story") == CommandResult {
      exit_code: 1,
      stdout: """
        == sam's copy ==
        Totals of usable answers: 0 interviews, 0 complete
          tenure  0 answers  owned 0, rented 0
          age     0 answers  sum 0
          works   0 answers  yes 0, no 0

        """,
      stderr: "survey: story:3: a `household` line has to come first\n",
    }
  })
}
