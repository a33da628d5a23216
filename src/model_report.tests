// The whole report as the model would print it, with one space between columns.
import ./household { Change, PersonId, Place, Subject }
import ./model { Home }
import ./model_form { Form, Test, show }

pub fn lines(form: Form, homes: [Home]) -> List<Text> {
  homes.flat_map(home => household_lines(home) + [""]) + model.totals(form, homes)
}

fn household_lines(home: Home) -> List<Text> {
  members = home.people().map(id => {
    label(home, :person(id)) + match home.listed(:person(id)) {
      :no => " (removed)"
      :undecided => " (disputed)"
      else => ""
    }
  })

  heading: List<Text> = [
    "Household {home.address}: {if home.is_complete() { "complete" } else { "incomplete" }}",
    "Members: {if members.is_empty() { "none" } else { members.join(", ") }}",
  ]
  gaps = rows(home, place => gap_row(home, place))
  possible = rows(home, place => possible_row(home, place))
  heading
    + section("Usable answers", rows(home, place => usable_row(home, place)))
    + (if gaps.is_empty() { [] } else { section("Gaps", gaps) })
    + section("Shelved answers", rows(home, place => shelved_row(home, place)))
    + section("Return visit", list_rows(home) + rows(home, place => return_row(home, place)))
    + if possible.is_empty() { [] } else { section("May also be needed", possible) }
}

fn section(title: Str, take body: List<Text>) -> List<Text> {
  if body.is_empty() { return ["{title}: none"] }
  body.insert(0, "{title}:")
  body
}

// The household's own questions come first, and then each member's.
fn rows(home: Home, rest_of_row: fn(Place) -> Text?) -> List<Text> {
  subjects: List<Subject> = [:household]
  (subjects + home.people().map(id => Subject.person(id))).flat_map(subject => {
    home.applies.keys().filter(place => place.subject == subject).filter_map(place => {
      "{label(home, subject)} {home.form.asks[place.question].name} {try rest_of_row(place)}"
    })
  })
}

fn usable_row(home: Home, place: Place) -> Text? {
  value = try home.counting(place)
  if value is :gap(_) { none } else { show(value) }
}

fn gap_row(home: Home, place: Place) -> Text? {
  if home.applies[place] == :blocked { return "blocked" }
  value = try home.counting(place)
  if value is :gap(_) { show(value) } else { none }
}

fn shelved_row(home: Home, place: Place) -> Text? {
  if home.applies[place] == :yes or home.values(place).is_empty() { return none }
  why: Text = if home.applies[place] == :undecided {
    "held until it's known whether {open_issue(home, place)}"
  } else if home.applies[place] == :blocked {
    "blocked: can't tell whether {conditions(home.form, place.question)}"
  } else if home.listed(place.subject) == :no {
    "skipped: not on the list"
  } else {
    "skipped: needs {conditions(home.form, place.question)}"
  }

  "{answer(home, place)} {why}"
}

fn return_row(home: Home, place: Place) -> Text? {
  if home.counting(place) is not none and home.is_still_required(place) {
    return "required {home.form.asks[place.question].name}?"
  }

  if home.applies[place] != :yes or home.values(place).size == 1 { return none }
  if home.values(place).is_empty() { return "unanswered {home.form.asks[place.question].name}?" }
  controls = if home.form.controls(place.question) { ", controls the path" } else { "" }
  "disputed{controls} {answer(home, place)}"
}

fn possible_row(home: Home, place: Place) -> Text? {
  if home.applies[place] != :undecided or home.values(place).size == 1 { return none }
  "if {open_issue(home, place)}"
}

// What a return visit has to ask about the list itself.
fn list_rows(home: Home) -> List<Text> {
  var found = List<Text>()
  for id in home.people() {
    (who, listed) = (label(home, :person(id)), home.listed(:person(id)))
    if listed == :undecided {
      found.push(
        "{who} (on the list) disputed, controls the path {sides(home, one => presence_in(one, id))}"
      )
    }

    if listed != :no and home.names(id).size > 1 {
      found.push(
        "{who} (name) disputed {sides(home, change => printed_name(try name_in(change, id)))}"
      )
    }

    others = home.namesakes_to_check(id).map(other => label(home, :person(other)))
    if not others.is_empty() {
      found.push("{who} (namesake) may be listed twice same name as {others.join(", ")}")
    }

    lost = home.lost_namesakes(id).map(other => label(home, :person(other)))
    if not lost.is_empty() {
      found.push("{who} (namesake) may still live here same name as {lost.join(", ")}")
    }
  }

  if home.people().all(id => home.listed(:person(id)) != :yes) {
    found.push("(household) (members) unanswered Who lives here?")
  }

  found
}

fn name_in(change: Change, person: PersonId) -> Text? {
  if change is :name(id, name) and id == person { name } else { none }
}

fn presence_in(change: Change, person: PersonId) -> Text? {
  :presence(id, presence) = change else return none
  if id != person { none } else if presence is :removed(_) { "removed" } else { "listed" }
}

fn printed_name(name: Str) -> Text {
  if name != "none" and not name.chars.any(c => c is '/' | ',' | '(' | '@' | '"') { return name }
  ["", name.split('"').list().join(`""`), ""].join(`"`)
}

fn label(home: Home, subject: Subject) -> Text {
  :person(id) = subject else return "(household)"
  own = home.names(id)
  is_shared = home.people().any(other => other != id and home.share_a_name(id, other))
  own.map(name => printed_name(name)).join("/")
    + if is_shared { "@{id.added_by.tablet}.{id.added_by.number}" } else { "" }
}

fn sides(home: Home, side: fn(Change) -> Text?) -> Text {
  home.entries
    .filter_map(entry => "{try side(entry.change)} ({entry.stamp.id.tablet})")
    .join(" or ")
}

fn answer(home: Home, place: Place) -> Text {
  if home.values(place) is [value] { return show(value) }
  sides(home, change => if change is :answer(at, value) and at == place {
    show(value)
  } else {
    none
  })
}

fn open_issue(home: Home, place: Place) -> Text {
  needs = conditions(home.form, place.question)
  if home.listed(place.subject) == :yes { return needs }
  if needs.is_empty() { "on the list" } else { "on the list, and {needs}" }
}

fn conditions(form: Form, question: Size) -> Text {
  tests = form.asks[question].tests
  tests.map(test => describe(form, test, is_in_and: tests.size > 1)).join(" and ")
}

fn describe(form: Form, test: Test, is_in_and: Bool = false) -> Text {
  match test {
    :compare(question, sign, value) => "{form.asks[question].name} {sign} {show(value)}"
    :anyone(inner) => "anyone({describe(form, inner)})"
    :negated(inner) => "not ({describe(form, inner)})"
    :both(a, b) => "{describe(form, a, is_in_and: true)} and {describe(form, b, is_in_and: true)}"
    :either(_, _) if is_in_and => "({describe(form, test)})"
    :either(a, b) => "{describe(form, a)} or {describe(form, b)}"
  }
}
