// A simulated radio network, which loses, delays and repeats messages but never alters one.
import random { Rng }
import ./messages { Message, Tick }
import ./rainfall { NodeId }

pub type Percent = Int where 0 <= it <= 100

// No run could last this long. The bound only keeps sums of times from overflowing.
pub type Ticks = Int where 1 <= it <= 1_000_000_000_000_000

// Each copy of a message takes up to `delay` ticks, or up to `late_by` more if it's late.
pub data Faults {
  loss: Percent = 0,
  repeat: Percent = 0,
  late: Percent = 0,
  delay: Ticks = 1,
  late_by: Ticks = 1,
}

pub data Envelope { sender: NodeId, receiver: NodeId, message: Message }

pub data Traffic { sent: Int = 0, lost: Int = 0, repeated: Int = 0, late: Int = 0 }

pub type Network {
  faults: Faults,
  rng: Rng,
  by_arrival: Map<Tick, List<Envelope>> = Map(),
  traffic: Traffic = Traffic {},
}

// A copy of this envelope is on the air.
pub spec fn Network.carries(self, envelope: Envelope) -> Bool {
  any _, due in @by_arrival {
    any held in due { identical(held, envelope) }
  }
}

pub fn Network.new(faults: Faults, take rng: Rng) -> Network {
  claim every envelope: Envelope { not result.carries(envelope) }

  Network { faults, rng }
}

pub fn happens(chance: Percent, edit rng: Rng) -> Bool { rng.below(100) < chance }

pub fn Network.send(edit self, now: Tick, envelope: Envelope) {
  // It neither makes up a message nor alters one.
  claim every other: Envelope {
    if @carries(other) { (old self).carries(other) or identical(other, envelope) }
  }

  for delay in draw_delays(@faults, edit @rng, edit @traffic) {
    @by_arrival.get_or_insert(now + delay, []).push(envelope)
  }
}

// Decides a message's fate, and returns a delay for each copy that will arrive.
fn draw_delays(faults: Faults, edit rng: Rng, edit traffic: Traffic) -> List<Int> {
  traffic.sent += 1
  if happens(faults.loss, edit rng) {
    traffic.lost += 1
    return []
  }

  var delays: List<Int> = [rng.between(1, faults.delay)]
  if happens(faults.repeat, edit rng) {
    traffic.repeated += 1
    delays.push(rng.between(1, faults.delay))
  }

  for edit delay in delays {
    if happens(faults.late, edit rng) {
      traffic.late += 1
      delay += rng.between(1, faults.late_by)
    }
  }

  delays
}

// Removes and returns what arrives at this tick. Call it for every tick.
pub fn Network.arrivals(edit self, now: Tick) -> List<Envelope> {
  claim every envelope in result { (old self).carries(envelope) }
  claim every envelope: Envelope {
    if @carries(envelope) { (old self).carries(envelope) }
  }

  @by_arrival.swap_remove(now) else []
}

// Returns the counts since the last call.
pub fn Network.take_traffic(edit self) -> Traffic { replace(edit @traffic, Traffic {}) }
