// All the tablets, and the network between them. The same seed always gives the same run.
import random { Rng }
import ./device { Device }
import ./network { Faults, Network, Packet, happens }

// How likely a tablet is, in any one tick, to ask for news and to save what it has heard.
const asking_percent = 25
const saving_percent = 10

// A tablet isn't made to ask while it has this many messages in flight. Each reply may hold a whole
// log, so on a slow network they would otherwise fill the memory.
const max_in_flight = 16

pub type Fleet { pub devices: List<Device> = [], pub readonly network: Network, rng: Rng }

pub fn Fleet.new(faults: Faults, seed: Int) -> Fleet {
  Fleet { network: Network.new(faults), rng: random.new(seed) }
}

// Runs for one tick, in which only the tablets in `group` can reach each other.
pub fn Fleet.tick(edit self, group: [Size]) {
  for packet in @network.tick() {
    if not group.has(packet.from) or not group.has(packet.to) { continue }
    if @devices[packet.to].receive(packet.message) is some(message) {
      @network.send(edit @rng, Packet { from: packet.to, to: packet.from, message })
    }
  }

  for at, from in group {
    if happens(edit @rng, saving_percent) { @devices[from].save() }
    running = @devices[from].memory else continue
    may_ask = group.size > 1 and @network.in_flight_for(from) < max_in_flight
    if may_ask and happens(edit @rng, asking_percent) {
      to = group[(at + @rng.between(1, group.size - 1)) % group.size]
      @network.send(edit @rng, Packet { from, to, message: :request(running.summary()) })
    }
  }
}

// Runs until those in the group that are running have the same entries, and has them all save. The
// faults change how long that takes, but not what they end up with.
pub fn Fleet.sync(edit self, group: [Size]) {
  // Leaving out those that are down also drops what they sent earlier, which would arrive by luck.
  running = group.filter(position => @devices[position].is_running())
  while not @agrees(running) { @tick(running) }
  for position in running { @devices[position].save() }
}

fn Fleet.agrees(self, group: [Size]) -> Bool {
  summaries = group.map(position => @devices[position].memory?.summary())
  summaries.all(summary => summary == summaries[0])
}

pub fn Fleet.everyone(self) -> List<Size> {
  List.filled_by(@devices.size, position => Size(position))
}
