// A simulated network that loses, repeats, delays and so reorders messages. Time passes in ticks.
import random { Rng }
import ./tablet { Message }

pub type Percent = Int where 0 <= it <= 100

// If every message were lost, tablets could never catch up.
pub type LossPercent = Int where 0 <= it <= 99

pub data Faults { loss: LossPercent = 20, repeats: Percent = 10, max_delay: u16 = 5 }

// Tablets are addressed by their position in the fleet.
pub data Packet { from: Size, to: Size, message: Message }

// The tablet whose request this is, or answers.
fn Packet.asker(self) -> Size {
  if @message is :request(_) { @from } else { @to }
}

pub type Network {
  faults: Faults,
  now: Int = 0,
  in_flight: Map<Int, List<Packet>> = Map(),  // They're kept by the tick when they arrive.
  by_asker: Map<Size, Int> = Map(),           // How many of those each tablet has caused.
  pub readonly sent: Int = 0,
  pub readonly lost: Int = 0,
  pub readonly repeated: Int = 0,
}

pub fn Network.new(faults: Faults) -> Network { Network { faults } }

pub fn happens(edit rng: Rng, percent: Percent) -> Bool { rng.below(100) < percent }

pub fn Network.send(edit self, edit rng: Rng, take packet: Packet) {
  @sent += 1
  if happens(edit rng, @faults.loss) {
    @lost += 1
    return
  }

  if happens(edit rng, @faults.repeats) {
    @repeated += 1
    @schedule(edit rng, packet)
  }

  @schedule(edit rng, packet)
}

fn Network.schedule(edit self, edit rng: Rng, take packet: Packet) {
  arrival = @now + 1 + rng.between(0, @faults.max_delay)
  @by_asker.increment(packet.asker())
  @in_flight.get_or_insert(arrival, []).push(packet)
}

// Moves on one tick, and returns what arrives in it.
pub fn Network.tick(edit self) -> List<Packet> {
  @now += 1
  arrived = @in_flight.swap_remove(@now) else []
  for packet in arrived { @by_asker[packet.asker()] -= 1 }
  arrived
}

// How many of this tablet's requests, and of the replies to them, are on their way.
pub fn Network.in_flight_for(self, asker: Size) -> Int { @by_asker.get(asker) else 0 }
