fn Device.add(edit self, name: Str) -> EntryId {
  @enter(Questionnaire.new(), "home", :add_member(name))
}

fn Device.hear_from(edit self, edit other: Device) {
  running = @memory else panic("it's running")
  if other.receive(:request(running.summary())) is some(news) { _ = @receive(news) }
}

fn Device.authors(self) -> List<Text> { @memory?.log.map(entry => entry.stamp.id.tablet) else [] }

test "a crash keeps what was entered, and what's lost is heard again" {
  var ivy = Device.new("ivy", :interviewer), sam = Device.new("sam", :supervisor)
  _ = ivy.add("Ana")
  _ = sam.add("Ben")
  _ = sam.add("Cy")
  ivy.hear_from(edit sam)

  written = each(0..=2)
  ivy.crash(written)
  expect ivy.add("Di") fails IsDown {}
  expect ivy.receive(:request(Map())) is none

  ivy.restart()
  expect ivy.authors().size == 1 + written
  ivy.hear_from(edit sam)
  expect ivy.authors() == ["ivy", "sam", "sam"]
}

test "an entry cut off by a crash is kept whole or not at all" {
  var ivy = Device.new("ivy", :interviewer)
  written = each(0..=1)
  ivy.enter_and_crash(Questionnaire.new(), "home", :add_member("Ana"), written)
  ivy.restart()
  expect ivy.add("Ben").number == written + 1
}
