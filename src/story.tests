// Helpers for tests that tell a story as a script, and look at the reports.
import server/scenarios { CommandResult, run_command, write_file }
import ./main

pub const ages = `person age "How old?" number 0..99`

pub const ages_and_work = """
  person age "How old?" number 0..99
  person works "Any work?" choice yes, no if age >= 15
  """

// Runs the real main on a simulated machine, whose two files are named form and script.
pub fn command(arguments: Str, form: Str, script: Str = "") -> CommandResult {
  var ended = CommandResult {}
  scenarios.run(main.main, autostart: false, () => {
    write_file("form", form)
    write_file("script", script)
    ended = run_command(arguments)
  })

  ended
}

// Returns all that `play` prints, for a script that has no mistake.
pub fn printed(form: Str, script: Str) -> Text {
  ended = command("play form script", form, script)
  expect ended.exit_code == 0 and ended.stderr == ""
  ended.stdout
}
