// Sends a thousand packets, one each tick, and returns their numbers as they arrive.
fn arrivals(edit network: Network) -> List<Size> {
  var rng = random.new(1), arrived = List<Size>()
  for number in 0..1100 {
    if number < 1000 {
      network.send(edit rng, Packet { from: number, to: 0, message: :request(Map()) })
    }

    arrived.append(network.tick().map(packet => packet.from))
  }

  arrived
}

test "without faults, every packet arrives once and in order" {
  var network = Network.new(Faults { loss: 0, repeats: 0, max_delay: 0 })
  expect arrivals(edit network) == List.filled_by(1000, number => Size(number))
}

test "with faults, packets are lost, repeated and reordered" {
  var network = Network.new(Faults { loss: 30, repeats: 20, max_delay: 9 })
  arrived = arrivals(edit network)
  expect 250 < network.lost < 350 and 100 < network.repeated < 180
  expect Set.of(arrived).size == 1000 - network.lost
  expect arrived.size == 1000 - network.lost + network.repeated
  expect not arrived.is_sorted()
}

test "a request and its reply count against the asker, for just as long as they're in flight" (
  seed: Int,
) {
  var network = Network.new(Faults { loss: 30, repeats: 30, max_delay: 9 })
  var rng = random.new(seed), arrived = 0
  for _ in 0..30 {
    network.send(edit rng, Packet { from: 0, to: 1, message: :request(Map()) })
    network.send(edit rng, Packet { from: 1, to: 0, message: :news(Map(), []) })
    arrived += network.tick().size
    expect network.in_flight_for(0) == network.sent - network.lost + network.repeated - arrived
    expect network.in_flight_for(1) == 0
  }
}
