// Plays a script, in the format that README.md describes, on a fleet of tablets.
import scan { Scanner }
import ./device { Device }
import ./fleet { Fleet }
import ./household { PersonId, Place, Subject }
import ./questionnaire { Questionnaire, Value }
import ./register { Role }
import ./report
import ./syntax { Line, eat_keyword, read_gap, read_number, read_text, read_word, write_text }
import ./tablet { Action, Refusal, Tablet }

type Verb = adds | removes | restores | renames | answers | crashes | restarts | reports

// `address` is the household that the next lines are about.
type Stage { form: read Questionnaire, fleet: Fleet, address: Text? = none }

// Adds each report to `output`, and stops at the first line that's wrong or refused.
pub fn play(form: Questionnaire, take tablets: Fleet, text: Str, edit output: Text) {
  var stage = Stage { form, fleet: tablets }
  syntax.each_statement(text, (line, edit input) => {
    if stage.run_line(edit input, line) is some(printed) {
      syntax.expect_end(edit input)  // A line that's refused prints nothing.
      if not output.is_empty() { output.add("\n") }
      output.add(printed)
    }
  })
}

// Returns the report, if the line asks for one.
fn Stage.run_line(edit self, edit input: Scanner, line: Line) -> Text? {
  first = read_word(edit input, "a tablet's name")
  if Role.from_name(first) is some(role) {
    @add_tablet(edit input, role)
  } else if first == "household" {
    @address = read_address(edit input, line)
  } else if first == "sync" {
    @sync(edit input)
  } else {
    return @run_verb(edit input, @position_of(input, first))
  }

  none
}

// A comment can't follow an unquoted address, or `Flat # 4` and `Flat # 5` would be one household.
fn read_address(edit input: Scanner, line: Line) -> Text {
  is_quoted = input.skip_to_token() == '"'
  address = read_text(edit input, "the household's address")
  if line.has_comment and not is_quoted {
    fail input.error("put the address in quotes, since a comment follows it")
  }

  address
}

fn Stage.add_tablet(edit self, edit input: Scanner, role: Role) {
  name = read_word(edit input, "a tablet's name")
  if name is "interviewer" | "supervisor" | "household" | "sync" {
    fail input.error("a tablet can't be named {name}")
  }

  if @fleet.devices.any(other => other.name == name) {
    fail input.error("there's already a tablet named {name}")
  }

  @fleet.devices.push(Device.new(name, role))
}

fn Stage.position_of(self, input: Scanner, name: Str) -> Size {
  @fleet.devices.find_where(other => other.name == name)
    else fail input.error("no interviewer or supervisor is named {name}")
}

fn has_crashed(input: Scanner, name: Str) -> scan.ParseError {
  input.error("{name} has crashed, and hasn't restarted")
}

fn Stage.sync(edit self, edit input: Scanner) {
  var group = List<Size>()
  while input.skip_to_token() is not none {
    name = read_word(edit input, "a tablet's name")
    position = @position_of(input, name)
    if not @fleet.devices[position].is_running() { fail has_crashed(input, name) }
    group.push_unique(position)
  }

  if group.size == 1 {
    fail input.error("a sync needs two tablets, or none to mean all of them")
  }

  @fleet.sync(if group.is_empty() { @fleet.everyone() } else { group })
}

fn Stage.run_verb(edit self, edit input: Scanner, position: Size) -> Text? {
  verbs = "one of {Verb.all.map(verb => verb.name).join(", ")}"
  verb = Verb.from_name(read_word(edit input, verbs)) else fail input.error("expected {verbs}")
  edit actor = @fleet.devices[position]
  running = actor.memory else {
    if verb != :restarts { fail has_crashed(input, actor.name) }
    actor.restart()
    return none
  }

  match verb {
    :restarts => fail input.error("{actor.name} hasn't crashed")
    :crashes => actor.crash(written: 0)
    :reports => return "== {actor.name}'s copy ==\n{report.of_survey(@form, running.households)}"
    :adds | :removes | :restores | :renames | :answers => {
      address = @address else fail input.error("a `household` line has to come first")
      action = read_action(edit input, verb, View { form: @form, running, address })
      _ = actor.enter(@form, address, action) catch e {
        match e {
          Refusal(reason) => fail input.error(reason.message)
          device.IsDown(_) => panic("it was just seen to be running")
        }
      }
    }
  }

  none
}

// What the person at a tablet has in front of them.
type View { form: read Questionnaire, running: read Tablet, address: Str }

fn read_action(edit input: Scanner, verb: Verb, view: View) -> Action {
  match verb {
    :adds => :add_member(read_text(edit input, "a person's name"))
    :removes => :remove(read_person(edit input, view))
    :restores => :restore(read_person(edit input, view))
    :renames => {
      person = read_person(edit input, view)
      if not eat_keyword(edit input, "to") { fail input.error("expected `to`") }
      :rename(person, read_text(edit input, "a person's name"))
    }
    :answers => read_answer(edit input, view)
    :crashes | :restarts | :reports => panic("these make no entry")
  }
}

fn read_answer(edit input: Scanner, view: View) -> Action {
  name = read_word(edit input, "a question's name")
  position = view.form.find(name) else fail input.error("no question is named {name}")
  question = view.form.questions[position]
  input.expect_token("=")
  value: Value = if read_gap(edit input) is some(gap) {
    :gap(gap)
  } else if question.kind is :number(_) {
    :number(read_number(edit input))
  } else {
    :text(read_text(edit input, "an answer"))
  }

  if not question.kind.allows(value) { fail input.error("{name} is {question.kind.describe()}") }

  is_for_person = eat_keyword(edit input, "for")
  subject: Subject = match question.scope {
    :household if is_for_person => fail input.error("{name} is about the whole household")
    :household => :household
    :person if is_for_person => :person(read_person(edit input, view))
    :person => fail input.error("expected `for` and a person's name")
  }

  :answer(Place { subject, question: position }, value)
}

// Reads a name such as Ana or Ana@ivy.1, and finds whom it means on this tablet.
fn read_person(edit input: Scanner, view: View) -> PersonId {
  name = read_text(edit input, "a person's name")
  members = view.running.households.get(view.address)?.members() else []
  var ids = members.filter(member => member.names().has(name)).map(member => member.id)
  var written = write_text(name)
  if input.eat("@") {
    author = read_word(edit input, "a tablet's name")
    input.expect_token(".")
    id = "{author}.{read_number(edit input)}"
    ids.retain(other => other.describe() == id)
    written.add("@{id}")
  }

  match ids {
    [id] => id
    [] => fail input.error("{view.running.name} knows nobody named {written} in this household")
    else => fail input.error(
      "{written} could be {ids.map(id => "{written}@{id.describe()}").join(" or ")}"
    )
  }
}
