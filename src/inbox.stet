// The sums that a node holds from its children, and how it combines them.
//
// A total can't be taken apart, so when two sums overlap, one has to be left out whole. That's only
// a delay, and two rules end it:
// - A child that has moved or died goes quiet, and its sum is forgotten. Each ancestor's next sum
//   then replaces its last, so the reading leaves the old path.
// - Once a roll call counts the shared sensor, every node drops the sums that contain it, and the
//   sensors that were left out arrive in new sums without it.
import ./messages { RollCall, Tick, quiet_after }
import ./rainfall { NodeId, Rainfall, RoundNumber }
import ./sums { Sum }

// `sent_at` is by the child's clock, and `heard_at` is by this node's.
pub data Received { sum: Sum, sent_at: Tick, heard_at: Tick }

// Each child's sum is kept apart, so that the child's next one can replace it.
pub type Inbox { pub readonly roll_call: RollCall, by_child: Map<NodeId, Received> }
  claim every _, held in @by_child { held.sum.round == @roll_call.round }

// What became of a sum that arrived. Only the trace depends on this. A child sends its sum again in
// every period, and one that's `unchanged` isn't searched for overlaps again, so that the trace
// doesn't tell of the same one each time. Unlike one that's `kept`, it may still overlap.
pub type Verdict =
  | kept             // It's kept, and overlaps no other child's.
  | overlapping      // It's kept, but can't be added to another child's.
  | unchanged        // It's kept, and has the same contributors as that child's last.
  | outdated         // It's a repeat, or a later one from that child overtook it.
  | already_counted  // The base station has at least one of its readings.
  | other_round

pub spec fn Inbox.agrees_with(self, rain: Rainfall) -> Bool {
  every _, held in @by_child { held.sum.agrees_with(rain) }
}

pub spec fn Inbox.is_empty(self) -> Bool { @by_child.size == 0 }

pub spec fn Inbox.has_nothing_to_add(self, total: Sum) -> Bool {
  every _, held in @by_child { held.sum.has_nothing_to_add(total) }
}

// It holds a sum that this child sent at this time or later.
pub spec fn Inbox.has_sum_since(self, child: NodeId, sent_at: Tick) -> Bool {
  @by_child.get(child) is some(held) and held.sent_at >= sent_at
}

pub fn Inbox.new(take roll_call: RollCall) -> Inbox { Inbox { roll_call, by_child: Map() } }

pub fn Inbox.round(self) -> RoundNumber { @roll_call.round }

pub fn Inbox.offer(edit self, child: NodeId, received: Received) -> ignorable Verdict {
  claim identical(@roll_call, old @roll_call)
  claim every rain: Rainfall {
    if (old self).agrees_with(rain) and received.sum.agrees_with(rain) { @agrees_with(rain) }
  }

  sum = received.sum
  if sum.round != @round() { return :other_round }
  if sum.overlaps(@roll_call.counted) { return :already_counted }

  last: read Received? = @by_child.get(child)
  if last is some(held) and held.sent_at >= received.sent_at { return :outdated }

  verdict: Verdict = if last is some(held)
      and held.sum.contributors.key() == sum.contributors.key() {
    :unchanged
  } else if @by_child.any((other, held) => other != child and held.sum.overlaps(sum.contributors)) {
    :overlapping
  } else {
    :kept
  }

  @by_child[child] = received
  verdict
}

pub fn Inbox.forget_quiet_children(edit self, now: Tick) {
  claim every rain: Rainfall {
    if (old self).agrees_with(rain) { @agrees_with(rain) }
  }

  @by_child.retain((_, held) => now - held.heard_at < quiet_after)
}

// Follows the roll call if it's this round's and is news.
pub fn Inbox.hear(edit self, roll_call: RollCall) {
  claim identical(@roll_call, roll_call) or identical(@roll_call, old @roll_call)
  claim @round() == (old self).round()
  claim every rain: Rainfall {
    if (old self).agrees_with(rain) { @agrees_with(rain) }
  }

  if roll_call.round != @round() or roll_call.number <= @roll_call.number { return }
  @roll_call = roll_call
  @by_child.retain((_, held) => not held.sum.overlaps(roll_call.counted))
}

// Adds the held sums to `start`, fullest first, and leaves out each that overlaps what's been
// added.
pub fn Inbox.added_to(self, start: Sum) -> Sum {
  claim result.round == start.round
  claim if start.round == @round() { @has_nothing_to_add(result) }
  claim every id: Int {
    if start.contributors.has(id) { result.contributors.has(id) }
  }

  claim every rain: Rainfall {
    if @agrees_with(rain) and start.agrees_with(rain) { result.agrees_with(rain) }
  }

  var held = @by_child.map((_, received) => received.sum)
  held.sort_by_int(sum => -sum.count())

  var combined = start
  for at, sum in held {
    invariant if start.round == @round() {
      every earlier in held[..at] { earlier.has_nothing_to_add(combined) }
    }

    invariant every rain: Rainfall {
      if @agrees_with(rain) and start.agrees_with(rain) { combined.agrees_with(rain) }
    }

    combined.merge(sum)
  }

  combined
}
