// What the nodes say to each other. Sums go up the tree, and beacons come down it. Both are sent
// again and again, so nothing needs an acknowledgment of its own.
import bitset { BitSet }
import ./rainfall { NodeId, Rainfall, RoundNumber }
import ./sums { Sum }

// Time, in ticks. Times from different nodes' clocks are never compared.
pub type Tick = Int

// How many ticks a node waits before it sends again.
pub const send_period = 5

// A parent or a child that hasn't been heard for this many ticks has gone quiet. With fewer
// periods, a run of lost beacons often passes for a crash, and each needless move causes overlaps.
pub const quiet_after = 7 * send_period

// The base station's word on whose readings it has saved. Within a round, each roll call has a
// higher number than the last, and counts everyone that the last one did.
pub data RollCall { round: RoundNumber, number: Int, counted: Frozen<BitSet> }

pub fn RollCall.first(round: RoundNumber) -> RollCall {
  RollCall { round, number: 0, counted: Frozen.of(BitSet.new()) }
}

// It's from an earlier round than `saved`, or else everyone that it counts is in `saved`.
pub spec fn RollCall.is_backed_by(self, saved: Sum) -> Bool {
  @round < saved.round
    or (@round == saved.round and every id: Int {
      if @counted.has(id) { saved.contributors.has(id) }
    })
}

// An offer to be a parent, from a node that's this far from the base station.
pub data Beacon { distance: Int, roll_call: RollCall }

pub type Message = beacon(Beacon) | sum(Sum, sent_at: Tick)

pub type Send = to_neighbors(Beacon) | to_parent(NodeId, Sum)

pub spec fn Message.agrees_with(self, rain: Rainfall) -> Bool {
  if self is :sum(sum, _) { sum.agrees_with(rain) } else { true }
}

pub spec fn Message.is_no_later_than(self, round: RoundNumber) -> Bool {
  if self is :sum(sum, _) { sum.round <= round } else { true }
}

pub spec fn Message.is_backed_by(self, saved: Sum) -> Bool {
  if self is :beacon(beacon) { beacon.roll_call.is_backed_by(saved) } else { true }
}
