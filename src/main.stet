// The command line. This is the only module that reads files or prints.
import cli
import io
import system
import unicode
import ./fleet { Fleet }
import ./network { Faults }
import ./questionnaire { Questionnaire }
import ./questionnaire_file
import ./script
import ./syntax { BadLine }

// Merges a household survey's answers between tablets, and works out which of them apply.
type Command =
  | check(questionnaire: cli.File)                   // read a questionnaire, and list its questions
  | play(questionnaire: cli.File, script: cli.File)  // act out a script, and print its reports

Command is cli.Cli

// Why a run stopped, with the message for the user.
data Failure { exit_code: u8, message: Text }

fn read_file(file: cli.File) -> Text {
  io.read_text(file.path()) catch e { fail Failure { exit_code: 2, message: "{e}" } }
}

fn failure_in(file: cli.File, line: BadLine) -> Failure {
  Failure { exit_code: 1, message: "{file.text()}:{line.number}: {line.message}" }
}

fn read_questionnaire(file: cli.File) -> Questionnaire {
  text = read_file(file)
  questionnaire_file.parse(text) catch line { fail failure_in(file, line) }
}

fn print(text: Str) {
  io.write_stdout(text) catch e {
    fail Failure { exit_code: 3, message: "the output is incomplete: {e}" }
  }
}

fn list_questions(form: Questionnaire) -> Text {
  rows = form.questions.map(question => {
    var row: List<Text> = [question.name, question.scope.name, question.kind.describe()]
    if not question.conditions.is_empty() { row.push("if {form.describe(question.conditions)}") }
    row
  })

  unicode.format_table(rows, [])
}

// The reports from before a bad line are still printed. They don't depend on the seed or the
// faults.
fn play(form: Questionnaire, file: cli.File) {
  text = read_file(file)
  var output = ""
  script.play(form, Fleet.new(Faults {}, seed: 1), text, edit output) catch line {
    print(output)
    fail failure_in(file, line)
  }

  print(output)
}

fn run(command: Command) {
  match command {
    :check(file) => print(list_questions(read_questionnaire(file)))
    :play(file, script_file) => play(read_questionnaire(file), script_file)
  }
}

fn main() -> u8 {
  command = cli.read<Command>("survey") catch e { return cli.report(e) }
  run(command) catch failure {
    return io.report(failure.exit_code, "survey: {system.unquoted_line(failure.message)}")
  }

  0
}
