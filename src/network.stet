// A simulated network that loses, repeats and reorders messages. Times are in milliseconds.
import random
import ./messages { Patch, Request }

// A chance. It stops short of 100, at which no run could ever finish.
pub type Percent = Int where 0 <= it <= 99

pub data Faults {
  loss: Percent = 0,        // The chance that a message is lost.
  duplicates: Percent = 0,  // The chance that one that isn't lost arrives twice.
  jitter: u32 = 0,          // The most time that's added to a message's latency.
  crashes: Percent = 0,     // The chance that a node crashes as it handles a command or a patch.
}

pub const latency = 10

pub type Message = request(from: Text, Request) | patch(to: Text, Patch)

// `order` keeps messages that arrive at the same time in the order that they were sent.
pub data Packet { arrival: Int, order: Int, message: Message }

fn arrives_first(a: Packet, b: Packet) -> Bool { (a.arrival, a.order) < (b.arrival, b.order) }

pub type Network {
  faults: Faults,
  rng: random.Rng,
  in_flight: Heap<Packet> = Heap(),
  pub readonly sent: Int = 0,
  pub readonly lost: Int = 0,
  pub readonly duplicated: Int = 0,
}

pub fn Network.new(faults: Faults, take rng: random.Rng) -> Network {
  claim every message: Message { not result.carries(message) }

  Network { faults, rng }
}

// Whether the message is on its way.
pub spec fn Network.carries(self, message: Message) -> Bool {
  any packet in @in_flight.items() { packet.message == message }
}

pub fn Network.send(edit self, now: Int, take message: Message) {
  // The network never makes up or alters a message.
  claim every other: Message {
    if @carries(other) { (old self).carries(other) or other == old message }
  }

  @sent += 1
  if @rng.below(100) < @faults.loss {
    @lost += 1
    return
  }

  if @rng.below(100) < @faults.duplicates {
    @duplicated += 1
    @launch(now, message)
  }

  @launch(now, message)
}

fn Network.launch(edit self, now: Int, take message: Message) {
  arrival = now + latency + @rng.between(0, @faults.jitter)
  @in_flight.push(Packet { arrival, order: @sent, message }, arrives_first)
}

// Removes the next packet, if it arrives by the deadline.
pub fn Network.next_by(edit self, deadline: Int) -> Packet? {
  claim if result is some(packet) { (old self).carries(packet.message) }
  claim every other: Message {
    if @carries(other) { (old self).carries(other) }
  }

  if (try @in_flight.peek()).arrival > deadline { return none }
  @in_flight.pop(arrives_first)
}
