// The command line. This is the only module that reads files or prints.
import cli
import io
import system
import unicode
import ./fieldwork { Count, Plan }
import ./fleet { Fleet }
import ./network { Faults, LossPercent, Percent }
import ./questionnaire { Questionnaire }
import ./questionnaire_file
import ./script
import ./syntax { BadLine }

// Merges a household survey's answers between tablets, and works out which of them apply.
type Command =
  | check(questionnaire: cli.File)  // read a questionnaire, and list its questions
  | play(questionnaire: cli.File, script: cli.File)  // act out a script, and print its reports
  | simulate(questionnaire: cli.File, Simulate)  // make up fieldwork, and print the merged report

const usual_faults = Faults {}

data Simulate {
  seed: Int = 1,  // the same seed gives the same run
  interviewers: Count = 2,  // how many interviewers have tablets
  supervisors: Size = 1,  // how many supervisors have tablets
  households: Count = 3,  // how many households they share
  ticks: Size = 150,  // how long the fieldwork lasts
  crashes: Size = 5,  // the most crashes that there are, in all
  offline: Percent = 40,  // the percentage of the time that a tablet is out of reach
  loss: LossPercent = usual_faults.loss,  // the percentage of messages that are lost
  repeats: Percent = usual_faults.repeats,  // the percentage of messages that arrive twice
  max_delay: u16 = usual_faults.max_delay,  // how many ticks late a message may be
  gaps: Percent = 0,  // the percentage of new answers that are refused or not known
}

Command is cli.Cli

fn Simulate.plan(self) -> Plan {
  Plan {
    seed: @seed,
    interviewers: @interviewers,
    supervisors: @supervisors,
    households: @households,
    ticks: @ticks,
    crashes: @crashes,
    offline: @offline,
    faults: Faults { loss: @loss, repeats: @repeats, max_delay: @max_delay },
    gaps: @gaps,
  }
}

// Why a run stopped, with the message for the user.
data Failure { exit_code: u8, message: Text }

fn read_file(file: cli.File) -> Text {
  io.read_text(file.path()) catch e { fail Failure { exit_code: 2, message: "{e}" } }
}

fn failure_in(file: cli.File, line: BadLine) -> Failure {
  Failure { exit_code: 1, message: "{file.text()}:{line.number}: {line.message}" }
}

fn read_questionnaire(file: cli.File) -> Questionnaire {
  text = read_file(file)
  questionnaire_file.parse(text) catch line { fail failure_in(file, line) }
}

fn print(text: Str) {
  io.write_stdout(text) catch e {
    fail Failure { exit_code: 3, message: "the output is incomplete: {e}" }
  }
}

fn list_questions(form: Questionnaire) -> Text {
  rows = form.questions.map(question => {
    scope = "{if question.is_required { "required " } else { "" }}{question.scope.name}"
    var row: List<Text> = [question.name, scope, question.kind.describe()]
    if not question.conditions.is_empty() { row.push("if {form.describe(question.conditions)}") }
    row
  })

  unicode.format_table(rows, [])
}

// The reports from before a bad line are still printed. They don't depend on the seed or the
// faults.
fn play(form: Questionnaire, file: cli.File) {
  text = read_file(file)
  var output = ""
  script.play(form, Fleet.new(Faults {}, seed: 1), text, edit output) catch line {
    print(output)
    fail failure_in(file, line)
  }

  print(output)
}

fn run(command: Command) {
  match command {
    :check(file) => print(list_questions(read_questionnaire(file)))
    :play(file, script_file) => play(read_questionnaire(file), script_file)
    :simulate(file, options) => print(fieldwork.run(read_questionnaire(file), options.plan()))
  }
}

fn main() -> u8 {
  command = cli.read<Command>("survey") catch e { return cli.report(e) }
  run(command) catch failure {
    return io.report(failure.exit_code, "survey: {system.unquoted_line(failure.message)}")
  }

  0
}
