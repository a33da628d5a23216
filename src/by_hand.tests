// Helpers for tests that work a tablet directly, with no script, disk or network.
import ./household { PersonId, Place, Presence }
import ./questionnaire { Questionnaire, Value }
import ./questionnaire_file
import ./removal { Kept }
import ./tablet { Action, Message, Tablet }

pub fn small_form() -> Questionnaire {
  questionnaire_file.parse("""
    person age "Age?" number 0..99
    person works "Works?" choice yes, no if age >= 15
    household street "Which street?" text
    """)
}

// Where its questions are.
pub const age: Size = 0
pub const works: Size = 1
pub const street: Size = 2

// A removal on a tablet that listed nobody else.
pub fn lone_removal() -> Presence { :removed(Frozen.of(Kept { names: [], people: [] })) }

pub fn add(edit actor: Tablet, name: Str) -> PersonId {
  PersonId { added_by: actor.enter(small_form(), "home", :add_member(name)) }
}

pub fn act(edit actor: Tablet, action: Action) { _ = actor.enter(small_form(), "home", action) }

pub fn answer(edit actor: Tablet, person: PersonId, question: Size, take value: Value) {
  act(edit actor, :answer(Place { subject: :person(person), question }, value))
}

pub fn news_for(asker: Tablet, edit from: Tablet) -> Message {
  from.receive(:request(asker.summary())) else panic("there's news")
}

pub fn hear(edit asker: Tablet, edit from: Tablet) { _ = asker.receive(news_for(asker, edit from)) }
