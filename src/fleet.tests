import ./questionnaire { Questionnaire }

// Each of the three tablets has added one person.
fn three_tablets(faults: Faults, seed: Int) -> Fleet {
  var fleet = Fleet.new(faults, seed)
  for name in ["a", "b", "c"] {
    var added = Device.new(name, :interviewer)
    _ = added.enter(Questionnaire.new(), "home", :add_member(name))
    fleet.devices.push(added)
  }

  fleet
}

// Says whose entries each tablet has saved.
fn Fleet.saved(self) -> List<Text> {
  @devices.map(one => one.disk.map(entry => entry.stamp.id.tablet).sorted().join(""))
}

test "a sync reaches its group and nobody else" (seed: Int) {
  var fleet = three_tablets(Faults { loss: 50, repeats: 50, max_delay: 20 }, seed)
  fleet.sync([0, 1])
  expect fleet.saved() == ["ab", "ab", "c"]
  fleet.sync([1, 2])
  expect fleet.saved() == ["ab", "abc", "abc"]
}

test "a sync doesn't wait for a tablet that's down" (seed: Int) {
  var fleet = three_tablets(Faults {}, seed)
  fleet.devices[2].crash(0)
  fleet.sync(fleet.everyone())
  expect fleet.saved() == ["ab", "ab", "c"]
}

test "news from a tablet that has since crashed doesn't slip into a sync" {
  var fleet = three_tablets(Faults { loss: 0, max_delay: 0 }, 1)
  message = fleet.devices[2].receive(:request(Map())) else panic("it has news")
  fleet.network.send(edit fleet.rng, Packet { from: 2, to: 0, message })
  fleet.devices[2].crash(0)
  fleet.sync(fleet.everyone())
  expect fleet.saved() == ["ab", "ab", "c"]
}

test "tablets catch up on a network that loses almost everything" {
  var fleet = three_tablets(Faults { loss: 99 }, 1)
  fleet.sync(fleet.everyone())
  expect fleet.saved() == ["abc", "abc", "abc"]
}

// Empties the network, and returns how many replies were on their way to each tablet.
fn Fleet.drain_replies(edit self, max_delay: u16) -> List<Int> {
  var replies = List.filled(@devices.size, 0)
  for _ in 0..=max_delay {
    for packet in @network.tick() {
      if packet.message is :news(_, _) { replies[packet.to] += 1 }
    }
  }

  replies
}

// Each reply may be a copy of a whole log, so their number decides how much memory a run takes.
const most_replies = 100

test "replies don't pile up on a very slow network" {
  var fleet = three_tablets(Faults { max_delay: 10_000 }, 1)
  for _ in 0..5000 { fleet.tick(fleet.everyone()) }
  expect fleet.drain_replies(10_000).all(count => count <= most_replies)
}

test "whatever the faults, replies don't pile up and tablets still catch up" (
  faults: Faults,
  seed: Int,
) {
  set_time_limit(120s)
  var fleet = three_tablets(faults, seed)
  for _ in 0..min(Int(faults.max_delay), 3000) { fleet.tick(fleet.everyone()) }
  var paused = copy fleet
  expect paused.drain_replies(faults.max_delay).all(count => count <= most_replies)

  fleet.sync(fleet.everyone())
  expect fleet.saved() == ["abc", "abc", "abc"]
}

type Owner = a | b | c
type Step = add(Owner) | crash_or_restart(Owner) | sync_all | sync_without(Owner)
type Steps = List<Step> where it.size <= 30

// This is why a script's reports don't depend on the faults. Messages from one sync are still on
// their way during the next.
test "each sync pools what its running tablets have, whatever the network does" (
  steps: Steps,
  seed: Int,
) {
  var fleet = three_tablets(Faults { loss: 30, repeats: 50, max_delay: 20 }, seed)
  var known = fleet.devices.map(one => Set.of([one.disk[0].stamp.id]))
  for step in steps {
    match step {
      :add(owner) => {
        edit actor = fleet.devices[Int(owner)]
        if not actor.is_running() { continue }
        id = actor.enter(Questionnaire.new(), "home", :add_member("Ana"))
        expect known.all(ids => not ids.has(id))
        known[Int(owner)].add(id)
      }
      :crash_or_restart(owner) => {
        edit actor = fleet.devices[Int(owner)]
        if actor.is_running() { actor.crash(0) } else { actor.restart() }
      }
      :sync_all | :sync_without(_) => {
        group =
          fleet.everyone().filter(at => not (step is :sync_without(owner) and Int(owner) == at))
        running = group.filter(at => fleet.devices[at].is_running())
        pooled = Set.of(running.flat_map(at => known[at].keys()))
        for at in running { known[at] = pooled }
        fleet.sync(group)
      }
    }

    for at, one in fleet.devices {
      expect Set.of(one.disk.map(entry => entry.stamp.id)) == known[at] and one.unsaved() == 0
    }
  }
}
