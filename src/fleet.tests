import ./questionnaire { Questionnaire }

// Each of the three tablets has added one person.
fn three_tablets(faults: Faults, seed: Int) -> Fleet {
  var fleet = Fleet.new(faults, seed)
  for name in ["a", "b", "c"] {
    var added = Device.new(name, :interviewer)
    _ = added.enter(Questionnaire.new(), "home", :add_member(name))
    fleet.devices.push(added)
  }

  fleet
}

// Says whose entries each tablet has saved.
fn Fleet.saved(self) -> List<Text> {
  @devices.map(one => one.disk.map(entry => entry.stamp.id.tablet).sorted().join(""))
}

test "a sync reaches its group and nobody else" (seed: Int) {
  var fleet = three_tablets(Faults { loss: 50, repeats: 50, max_delay: 20 }, seed)
  fleet.sync([0, 1])
  expect fleet.saved() == ["ab", "ab", "c"]
  fleet.sync([1, 2])
  expect fleet.saved() == ["ab", "abc", "abc"]
}

test "a sync doesn't wait for a tablet that's down" (seed: Int) {
  var fleet = three_tablets(Faults {}, seed)
  fleet.devices[2].crash(0)
  fleet.sync(fleet.everyone())
  expect fleet.saved() == ["ab", "ab", "c"]
}

test "news from a tablet that has since crashed doesn't slip into a sync" {
  var fleet = three_tablets(Faults { loss: 0, max_delay: 0 }, 1)
  message = fleet.devices[2].receive(:request(Map())) else panic("it has news")
  fleet.network.send(edit fleet.rng, Packet { from: 2, to: 0, message })
  fleet.devices[2].crash(0)
  fleet.sync(fleet.everyone())
  expect fleet.saved() == ["ab", "ab", "c"]
}

test "tablets catch up on a network that loses almost everything" {
  var fleet = three_tablets(Faults { loss: 99 }, 1)
  fleet.sync(fleet.everyone())
  expect fleet.saved() == ["abc", "abc", "abc"]
}
