// Sends 1,000 numbered messages at time 0.
fn loaded(faults: Faults) -> Network {
  var network = Network(faults, random.new(1))
  for version in 0..1000 {
    network.send(0, :request("ann", Request { version, calls: Frozen.of([]) }))
  }

  network
}

// The numbers of the messages that arrive by the deadline.
fn Network.drain(edit self, deadline: Int) -> List<Int> {
  var numbers = List<Int>()
  while @next_by(deadline) is some(packet) {
    if packet.message is :request(_, Request { version: some(number), .. }) { numbers.push(number) }
  }

  numbers
}

test "with no faults, each message arrives once, in order, after the latency" {
  var network = loaded(Faults {})
  expect network.drain(latency - 1).is_empty()
  expect network.drain(latency) == List.filled_by(1000, number => number)
}

test "messages are lost and repeated about as often as was asked" {
  var network = loaded(Faults { loss: 20, duplicates: 50 })
  numbers = network.drain(latency)
  expect 150 < network.lost < 250 and 350 < network.duplicated < 450
  expect Set.of(numbers).size == 1000 - network.lost
  expect numbers.size == 1000 - network.lost + network.duplicated
}

test "jitter reorders messages, and delays none by more than its limit" {
  var network = loaded(Faults { jitter: 5 })
  early = network.drain(latency + 4)
  expect not early.is_sorted() and early.size < 1000
  expect early.size + network.drain(latency + 5).size == 1000
}
