// A simulated radio network, which loses, delays and repeats messages but never alters one.
import random { Rng }
import ./messages { Message, Tick }
import ./rainfall { NodeId, Rainfall, RoundNumber }

pub type Percent = Int where 0 <= it <= 100

// No run could last this long. The bound only keeps sums of times from overflowing.
pub type Ticks = Int where 1 <= it <= 1_000_000_000_000_000

// Each copy of a message takes up to `delay` ticks, or up to `late_by` more if it's late.
pub data Faults {
  loss: Percent = 0,
  repeat: Percent = 0,
  late: Percent = 0,
  delay: Ticks = 1,
  late_by: Ticks = 1,
}

pub data Envelope { sender: NodeId, receiver: NodeId, message: Message }

pub data Traffic { sent: Int = 0, lost: Int = 0, repeated: Int = 0, late: Int = 0 }

pub type Network {
  faults: Faults,
  rng: Rng,
  by_arrival: Map<Tick, List<Envelope>> = Map(),
  traffic: Traffic = Traffic {},
}

// The sums that it carries agree with this rainfall.
pub spec fn Network.agrees_with(self, rain: Rainfall) -> Bool {
  every _, due in @by_arrival {
    every envelope in due { envelope.message.agrees_with(rain) }
  }
}

// It carries no sum from a round after this one.
pub spec fn Network.is_no_later_than(self, round: RoundNumber) -> Bool {
  every _, due in @by_arrival {
    every envelope in due { envelope.message.is_no_later_than(round) }
  }
}

pub fn Network.new(faults: Faults, take rng: Rng) -> Network {
  claim result.is_no_later_than(0)
  claim every rain: Rainfall { result.agrees_with(rain) }

  Network { faults, rng }
}

pub fn happens(chance: Percent, edit rng: Rng) -> Bool { rng.below(100) < chance }

pub fn Network.send(edit self, now: Tick, envelope: Envelope) {
  claim every rain: Rainfall {
    if (old self).agrees_with(rain) and envelope.message.agrees_with(rain) { @agrees_with(rain) }
  }

  claim every round: RoundNumber {
    if (old self).is_no_later_than(round) and envelope.message.is_no_later_than(round) {
      @is_no_later_than(round)
    }
  }

  for delay in draw_delays(@faults, edit @rng, edit @traffic) {
    @by_arrival.get_or_insert(now + delay, []).push(envelope)
  }
}

// Decides a message's fate, and returns a delay for each copy that will arrive.
fn draw_delays(faults: Faults, edit rng: Rng, edit traffic: Traffic) -> List<Int> {
  traffic.sent += 1
  if happens(faults.loss, edit rng) {
    traffic.lost += 1
    return []
  }

  var delays: List<Int> = [rng.between(1, faults.delay)]
  if happens(faults.repeat, edit rng) {
    traffic.repeated += 1
    delays.push(rng.between(1, faults.delay))
  }

  for edit delay in delays {
    if happens(faults.late, edit rng) {
      traffic.late += 1
      delay += rng.between(1, faults.late_by)
    }
  }

  delays
}

// Removes and returns what arrives at this tick. Call it for every tick.
pub fn Network.arrivals(edit self, now: Tick) -> List<Envelope> {
  claim every rain: Rainfall {
    if (old self).agrees_with(rain) {
      @agrees_with(rain) and every envelope in result { envelope.message.agrees_with(rain) }
    }
  }

  claim every round: RoundNumber {
    if (old self).is_no_later_than(round) { @is_no_later_than(round) }
  }

  @by_arrival.swap_remove(now) else []
}

// Returns the counts since the last call.
pub fn Network.take_traffic(edit self) -> Traffic { replace(edit @traffic, Traffic {}) }
