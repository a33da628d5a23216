import ./questionnaire_file

fn small_form() -> Questionnaire {
  questionnaire_file.parse("""
    person age "Age?" number 0..99
    person hours "Hours?" number 1..80 if age >= 15
    """)
}

const age: Size = 0
const hours: Size = 1

fn Tablet.add(edit self, name: Str) -> PersonId {
  PersonId { added_by: @enter(small_form(), "home", :add_member(name)) }
}

fn Tablet.answer(edit self, person: PersonId, question: Size, number: Int) {
  place = Place { subject: :person(person), question }
  _ = @enter(small_form(), "home", :change(:answer(place, :number(number))))
}

test "a new answer replaces the one before" {
  var ivy = Tablet.new("ivy", :interviewer)
  ana = ivy.add("Ana")
  ivy.answer(ana, age, 17)
  ivy.answer(ana, age, 18)
  expect ivy.log.map(entry => entry.stamp.id.number) == [1, 2, 3]
  expect ivy.log[2].stamp.replaces == [ivy.log[1].stamp.id]
}

test "a tablet refuses what doesn't fit its copy" {
  var ivy = Tablet.new("ivy", :interviewer)
  ana = ivy.add("Ana")
  stranger = PersonId { added_by: EntryId { tablet: "sam", number: 1 } }
  ivy.answer(ana, hours, 20)  // The branch is undecided, and not skipped.
  ivy.answer(ana, age, 14)

  expect ivy.answer(ana, hours, 30) fails :skipped
  expect ivy.answer(ana, age, each(-1, 100)) fails :wrong_value
  expect ivy.answer(stranger, age, 30) fails :unknown_person
  expect ivy.enter(
    small_form(),
    "home",
    :change(:presence(stranger, :removed)),
  ) fails :unknown_person
  expect ivy.enter(small_form(), "next-door", :change(:name(ana, "Anna"))) fails :unknown_person

  household_age = Change.answer(Place { subject: :household, question: age }, :number(30))
  expect ivy.enter(small_form(), "home", :change(household_age)) fails :wrong_subject
  expect ivy.log.size == 3
}

test "a tablet that starts from its log carries on where it was" {
  var ivy = Tablet.new("ivy", :interviewer)
  ana = ivy.add("Ana")
  ivy.answer(ana, age, 17)
  var restarted = Tablet.new("ivy", :interviewer, ivy.log)
  ivy.answer(ana, age, 18)
  restarted.answer(ana, age, 18)
  expect restarted.log == ivy.log
}

fn Tablet.news_for(edit self, asker: Tablet) -> Message {
  @receive(:request(asker.summary())) else panic("there's news")
}

fn Tablet.hear_from(edit self, edit other: Tablet) { _ = @receive(other.news_for(self)) }

test "news is passed on by a third tablet, and a repeat changes nothing" {
  var ivy = Tablet.new("ivy", :interviewer), ian = Tablet.new("ian", :interviewer)
  var sam = Tablet.new("sam", :supervisor)
  ana = ivy.add("Ana")
  ian.hear_from(edit ivy)
  ian.answer(ana, age, 17)

  news = ian.news_for(sam)
  expect sam.receive(news) is none and sam.receive(news) is none
  expect sam.log == ian.log
  expect ian.receive(:request(sam.summary())) is none
}

test "news is sent in an order that puts each entry after what its author had seen" {
  var ivy = Tablet.new("ivy", :interviewer), sam = Tablet.new("sam", :supervisor)
  _ = ivy.add("Ana")
  ben = sam.add("Ben")
  ivy.hear_from(edit sam)
  ivy.answer(ben, age, 17)

  var ian = Tablet.new("ian", :interviewer)
  ian.hear_from(edit ivy)
  expect ian.log.map(entry => entry.stamp.id.tablet) == ["ivy", "sam", "ivy"]
}

test "news that builds on entries lost in a crash is ignored" {
  var ivy = Tablet.new("ivy", :interviewer), ian = Tablet.new("ian", :interviewer)
  var sam = Tablet.new("sam", :supervisor)
  ana = ivy.add("Ana")
  ian.hear_from(edit ivy)
  sam.hear_from(edit ivy)
  sam.answer(ana, age, 14)

  late = sam.news_for(ian)
  ian = Tablet.new("ian", :interviewer)
  _ = ian.receive(late)
  expect ian.log.is_empty()

  ian.hear_from(edit sam)
  expect ian.log == sam.log
}
