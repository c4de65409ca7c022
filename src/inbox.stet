// The sums that a node holds from its children, and how it combines them.
//
// A total can't be taken apart, so when two sums overlap, one has to be left out whole. That's only
// a delay. Once a roll call counts the shared sensor, every node drops the sums that contain it,
// and the sensors that were left out arrive in new sums without it.
import ./messages { RollCall }
import ./rainfall { NodeId, Rainfall, RoundNumber }
import ./sums { Sum }

// Each child's sum is kept apart, so that a fuller one from that child can replace it.
pub type Inbox { pub readonly roll_call: RollCall, by_child: Map<NodeId, Sum> }

// What became of a sum that arrived.
pub type Verdict =
  | kept
  | overlapping      // It's kept, but can't be added to another child's.
  | nothing_new      // The one that's held from that child is at least as full.
  | already_counted  // The base station has at least one of its readings.
  | other_round

pub spec fn Inbox.agrees_with(self, rain: Rainfall) -> Bool {
  every _, sum in @by_child { sum.agrees_with(rain) }
}

pub fn Inbox.new(take roll_call: RollCall) -> Inbox { Inbox { roll_call, by_child: Map() } }

pub fn Inbox.round(self) -> RoundNumber { @roll_call.round }

pub fn Inbox.offer(edit self, child: NodeId, take sum: Sum) -> ignorable Verdict {
  claim identical(@roll_call, old @roll_call)
  claim every rain: Rainfall {
    if (old self).agrees_with(rain) and (old sum).agrees_with(rain) { @agrees_with(rain) }
  }

  if sum.round != @round() { return :other_round }
  if sum.overlaps(@roll_call.counted) { return :already_counted }
  if @by_child.get(child) is some(held) and held.count() >= sum.count() { return :nothing_new }

  is_overlapping =
    @by_child.any((other, held) => other != child and held.overlaps(sum.contributors))
  @by_child[child] = sum
  if is_overlapping { :overlapping } else { :kept }
}

// Follows the roll call if it's this round's and is news.
pub fn Inbox.hear(edit self, roll_call: RollCall) {
  claim identical(@roll_call, roll_call) or identical(@roll_call, old @roll_call)
  claim @round() == (old self).round()
  claim every rain: Rainfall {
    if (old self).agrees_with(rain) { @agrees_with(rain) }
  }

  if roll_call.round != @round() or roll_call.number <= @roll_call.number { return }
  @roll_call = roll_call
  @by_child.retain((_, sum) => not sum.overlaps(roll_call.counted))
}

// Adds the held sums to `start`, fullest first, and leaves out each that overlaps what's been
// added.
pub fn Inbox.added_to(self, start: Sum) -> Sum {
  claim result.round == start.round
  claim every id: Int {
    if start.contributors.has(id) { result.contributors.has(id) }
  }

  claim every rain: Rainfall {
    if @agrees_with(rain) and start.agrees_with(rain) { result.agrees_with(rain) }
  }

  var held = @by_child.values()
  held.sort_by_int(sum => -sum.count())

  var combined = start
  for sum in held {
    invariant combined.round == start.round
    invariant every id: Int {
      if start.contributors.has(id) { combined.contributors.has(id) }
    }

    invariant every rain: Rainfall {
      if @agrees_with(rain) and start.agrees_with(rain) { combined.agrees_with(rain) }
    }

    combined.merge(sum)
  }

  combined
}
