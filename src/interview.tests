import ./completeness { assess }
import ./household { Change, PersonId, Subject }
import ./questionnaire_file
import ./register { EntryId, Stamp }
import ./removal

const form_text = """
  person age "Age?" number 0..99
  person works "Works?" choice yes, no if age >= 15
  person hours "Hours?" number 1..80 if works = yes
  person idle "Idle?" number 0..1 if not works = yes
  household care "Childcare?" number 0..1 if anyone(age < 5)
  """

// One household, edited directly.
type Desk { form: Questionnaire, home: Household = Household.new(), entries: Size = 0 }

fn Desk.new() -> Desk { Desk { form: questionnaire_file.parse(form_text) } }

// A change that's made unseen replaces nothing, as if it came from another tablet.
fn Desk.enter(edit self, change: Change, is_unseen: Bool = false) {
  @entries += 1
  replaces: List<EntryId> = if is_unseen { [] } else { @home.replaced_by(change, :supervisor) }
  id = EntryId { tablet: "sam", number: @entries }
  @home.merge(Stamp { id, role: :supervisor, replaces }, change)
}

fn Desk.add(edit self, name: Str) -> PersonId {
  id = PersonId { added_by: EntryId { tablet: "sam", number: @entries + 1 } }
  @enter(:name(id, name))
  id
}

fn Desk.answer(edit self, person: PersonId, name: Str, value: Value, is_unseen: Bool = false) {
  question = @form.find(name) else panic("it's in the form")
  @enter(:answer(Place { subject: :person(person), question }, value), is_unseen)
}

fn Desk.interview(self) -> Interview { Interview.of(@form, @home) }

fn Desk.is_complete(self) -> Bool { assess(@interview()).is_complete }

fn Desk.statuses(self) -> Text { @interview().slots.map(slot => slot.status().name).join(" ") }

// Returns a finished interview, of one person who works.
fn with_worker() -> (Desk, PersonId) {
  var desk = Desk.new()
  ana = desk.add("Ana")
  desk.answer(ana, "age", :number(17))
  desk.answer(ana, "works", :text("yes"))
  desk.answer(ana, "hours", :number(20))
  (desk, ana)
}

test "branches wait for a missing answer" {
  var desk = Desk.new()
  expect desk.statuses() == "skipped" and not desk.is_complete()
  _ = desk.add("Ana")
  expect desk.statuses() == "unanswered possible possible possible possible"
}

test "a correction shelves a whole branch, and another brings it back" {
  var (desk, ana) = with_worker()
  before = desk.interview()
  expect desk.statuses() == "usable usable usable skipped skipped" and desk.is_complete()

  // The shelved "yes" no longer leads to hours, or away from idle.
  desk.answer(ana, "age", :number(4))
  expect desk.statuses() == "usable skipped_answer skipped_answer unanswered unanswered"

  desk.answer(ana, "age", :number(17))
  expect desk.interview() == before
}

test "a gap blocks a whole branch, and an answer brings it back" {
  var (desk, ana) = with_worker()
  before = desk.interview()
  desk.answer(ana, "age", :gap(each(:refused, :unknown)))
  expect desk.statuses() == "gap blocked blocked blocked blocked" and desk.is_complete()

  desk.answer(ana, "age", :number(17))
  expect desk.interview() == before
}

test "a dispute on a blocked branch holds up the interview only once the branch reopens" {
  var (desk, ana) = with_worker()
  desk.answer(ana, "works", :text("no"), is_unseen: true)
  desk.answer(ana, "age", :gap(:refused))
  expect desk.is_complete()

  desk.answer(ana, "age", :number(17))
  expect desk.statuses() == "usable disputed held possible skipped"
  expect not desk.is_complete()
}

test "a dispute over the path holds its branches, even if both sides lead the same way" {
  var (desk, ana) = with_worker()
  desk.answer(ana, "age", :number(each(14, 18)), is_unseen: true)
  expect desk.statuses() == "disputed held held possible possible"
  expect not desk.is_complete()
}

test "a dispute that controls nothing leaves the interview complete" {
  var (desk, ana) = with_worker()
  desk.answer(ana, "hours", :number(30), is_unseen: true)
  expect desk.statuses() == "usable usable disputed skipped skipped"
  expect desk.is_complete()
}

test "a dispute on a skipped branch leaves the interview complete" {
  var (desk, ana) = with_worker()
  desk.answer(ana, "works", :text("no"), is_unseen: true)
  desk.answer(ana, "age", :number(14))
  desk.answer(ana, "idle", :number(1))
  expect desk.statuses() == "usable skipped_answer skipped_answer usable skipped"
  expect desk.is_complete()
}

test "anyone looks only at those on the list, and waits while the list is disputed" {
  var (desk, _) = with_worker()
  bo = desk.add("Bo")
  desk.answer(bo, "age", :number(2))
  expect desk.statuses().ends_with(" unanswered")

  desk.enter(:presence(bo, :removed(Frozen.of(removal.Kept.of(desk.home, bo)))))
  expect desk.statuses().ends_with(" skipped") and desk.is_complete()

  desk.enter(:presence(bo, :listed), is_unseen: true)
  expect desk.statuses().ends_with(" possible") and not desk.is_complete()
}

test "an answer controls the path if only a section tests it" {
  var desk = Desk {
    form: questionnaire_file.parse("""
      person age "Age?" number 0..99
      person works "Works?" choice yes, no
      section if age >= 15
        person job "Job?" text if works = yes
      end
      """),
  }

  ana = desk.add("Ana")
  desk.answer(ana, "works", :text("no"))
  desk.answer(ana, "age", :number(17))
  expect desk.is_complete()

  desk.answer(ana, "age", :number(14), is_unseen: true)
  expect desk.statuses() == "disputed usable skipped" and not desk.is_complete()
}
