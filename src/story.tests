// Helpers for tests that tell a story as a script, and look at the reports.
import server/scenarios { CommandResult, run_command, write_file }
import ./fleet { Fleet }
import ./main
import ./network { Faults }
import ./questionnaire_file
import ./script

pub const labour: Str = embed "../examples/labour.survey"
pub const ages = `person age "How old?" number 0..99`

pub const ages_and_work = """
  person age "How old?" number 0..99
  person works "Any work?" choice yes, no if age >= 15
  """

// Runs the real main on a simulated machine, whose two files are named form and script.
pub fn command(arguments: Str, form: Str, lines: Str = "") -> CommandResult {
  var ended = CommandResult {}
  scenarios.run(main.main, autostart: false, () => {
    write_file("form", form)
    write_file("script", lines)
    ended = run_command(arguments)
  })

  ended
}

// Returns all that `play` prints, for a script that has no mistake.
pub fn printed(form: Str, lines: Str) -> Text {
  ended = command("play form script", form, lines)
  expect ended.exit_code == 0 and ended.stderr == ""
  ended.stdout
}

const opening = """
  interviewer ivy
  interviewer ian
  supervisor sam
  supervisor sue
  household home
  ivy adds Ana
  sync

  """

// Plays these lines after the opening, on a bad network, and returns the reports and any problem.
// `; ` starts a new line. This needs no simulated machine, so it suits tables and generated inputs.
pub fn outcome(lines: Str, seed: Int = 1, form: Str = labour) -> (Text, Text?) {
  tablets = Fleet.new(Faults { loss: 50, repeats: 30, max_delay: 20 }, seed)
  text = opening + lines.replace("; ", "\n")
  var output = ""
  script.play(questionnaire_file.parse(form), tablets, text, edit output) catch e {
    return (output, e.message)
  }

  (output, none)
}

pub fn played(lines: Str, seed: Int = 1, form: Str = labour) -> Text {
  (output, problem) = outcome(lines, seed, form)
  output + (problem else "")
}

// Returns sam's report on one required question, once all have caught up. `ivy: 5` is short for
// `ivy answers rent = 5`.
pub fn rent_report(lines: Str) -> Text {
  answers = lines.replace(":", " answers rent =")
  played("{answers}; sync; sam reports", form: `required household rent "Rent?" number 0..9`)
}

// Returns a report's lines, with one space between columns.
pub fn rows(output: Str) -> List<Text> { output.lines().map(line => line.words().list().join(" ")) }

pub fn has_row(output: Str, row: Str) -> Bool { rows(output).has(row) }
