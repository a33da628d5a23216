import ./by_hand { add, age, answer, hear, news_for, small_form, works }

test "a new answer replaces the one before" {
  var ivy = Tablet.new("ivy", :interviewer)
  ana = add(edit ivy, "Ana")
  answer(edit ivy, ana, age, :number(17))
  answer(edit ivy, ana, age, :number(18))
  expect ivy.log.map(entry => entry.stamp.id.number) == [1, 2, 3]
  expect ivy.log[2].stamp.replaces == [ivy.log[1].stamp.id]
}

test "a tablet refuses what doesn't fit its copy" {
  var ivy = Tablet.new("ivy", :interviewer)
  ana = add(edit ivy, "Ana")
  stranger = PersonId { added_by: EntryId { tablet: "sam", number: 1 } }
  answer(edit ivy, ana, works, :text("yes"))  // The branch is undecided, and not skipped.
  answer(edit ivy, ana, age, :number(14))

  expect answer(edit ivy, ana, works, :text("no")) fails :skipped
  expect answer(edit ivy, ana, age, :number(each(-1, 100))) fails :wrong_value
  expect answer(edit ivy, stranger, age, :number(30)) fails :unknown_person
  expect ivy.enter(small_form(), "home", :remove(stranger)) fails :unknown_person
  expect ivy.enter(small_form(), "next-door", :rename(ana, "Anna")) fails :unknown_person

  household_age = Action.answer(Place { subject: :household, question: age }, :number(30))
  expect ivy.enter(small_form(), "home", household_age) fails :wrong_subject
  expect ivy.log.size == 3
}

test "a tablet that starts from its log carries on where it was" {
  var ivy = Tablet.new("ivy", :interviewer)
  ana = add(edit ivy, "Ana")
  answer(edit ivy, ana, age, :number(17))
  var restarted = Tablet.new("ivy", :interviewer, ivy.log)
  answer(edit ivy, ana, age, :number(18))
  answer(edit restarted, ana, age, :number(18))
  expect restarted.log == ivy.log
}

test "news is passed on by a third tablet, and a repeat changes nothing" {
  var ivy = Tablet.new("ivy", :interviewer), ian = Tablet.new("ian", :interviewer)
  var sam = Tablet.new("sam", :supervisor)
  ana = add(edit ivy, "Ana")
  hear(edit ian, from: edit ivy)
  answer(edit ian, ana, age, :number(17))

  news = news_for(sam, from: edit ian)
  expect sam.receive(news) is none and sam.receive(news) is none
  expect sam.log == ian.log
  expect ian.receive(:request(sam.summary())) is none
}

test "news is sent in an order that puts each entry after what its author had seen" {
  var ivy = Tablet.new("ivy", :interviewer), sam = Tablet.new("sam", :supervisor)
  _ = add(edit ivy, "Ana")
  ben = add(edit sam, "Ben")
  hear(edit ivy, from: edit sam)
  answer(edit ivy, ben, age, :number(17))

  var ian = Tablet.new("ian", :interviewer)
  hear(edit ian, from: edit ivy)
  expect ian.log.map(entry => entry.stamp.id.tablet) == ["ivy", "sam", "ivy"]
}

test "news that builds on entries lost in a crash is ignored" {
  var ivy = Tablet.new("ivy", :interviewer), ian = Tablet.new("ian", :interviewer)
  var sam = Tablet.new("sam", :supervisor)
  ana = add(edit ivy, "Ana")
  hear(edit ian, from: edit ivy)
  hear(edit sam, from: edit ivy)
  answer(edit sam, ana, age, :number(14))

  late = news_for(ian, from: edit sam)
  ian = Tablet.new("ian", :interviewer)
  _ = ian.receive(late)
  expect ian.log.is_empty()

  hear(edit ian, from: edit sam)
  expect ian.log == sam.log
}
