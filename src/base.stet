// The rules that the base station follows during one round.
import bitset { BitSet }
import ./inbox { Inbox, Received, Verdict }
import ./messages { Beacon, Message, RollCall, Tick, send_period }
import ./rainfall { NodeId, Rainfall, RoundNumber }
import ./sums { Sum }

// The base station calls the roll once its total has stopped growing for this many ticks. Calling
// sooner would throw away fuller sums that are still on their way up.
pub const settled_after = 3 * send_period

pub data Report { sum: Sum, missing: BitSet }

pub type Base {
  pub readonly roster: BitSet,
  pub readonly saved: Sum,  // This survives a crash, along with the roll call that announced it.
  pub readonly best: Sum,   // The fullest total so far.
  inbox: Inbox,
  grew_at: Tick = 0,
  next_send: Tick = 0,
}
  claim @saved.round == @best.round and @saved.round == @inbox.roll_call.round

  // It never holds a sum that it could add to its total. Only an overlap keeps one out.
  claim @inbox.has_nothing_to_add(@best)

  // A sensor stops sending its reading once a roll call counts it, so that reading has to be safe
  // from a crash, and in the total.
  claim every id: Int {
    @inbox.roll_call.counted.has(id) == @saved.contributors.has(id)
  }
  claim every id: Int {
    if @saved.contributors.has(id) { @best.contributors.has(id) }
  }
  claim every method {
    every id: Int {
      if (old @saved).contributors.has(id) { @saved.contributors.has(id) }
    }
  }

  claim every method {
    identical(@roster, old @roster) and @saved.round == old @saved.round
  }

pub spec fn Base.agrees_with(self, rain: Rainfall) -> Bool {
  @saved.agrees_with(rain) and @best.agrees_with(rain) and @inbox.agrees_with(rain)
}

pub spec fn Base.remembers_only_saved(self) -> Bool {
  identical(@best, @saved) and @inbox.is_empty() and @grew_at == 0 and @next_send == 0
}

pub fn Base.new(roster: BitSet, round: RoundNumber) -> Base {
  claim result.remembers_only_saved()
  claim identical(result.roster, roster) and result.saved.round == round
  claim every rain: Rainfall { result.agrees_with(rain) }

  Base {
    roster,
    saved: Sum.empty(round),
    best: Sum.empty(round),
    inbox: Inbox(RollCall.first(round)),
  }
}

// Returns what became of the message, if it was a sum.
pub fn Base.receive(edit self, now: Tick, sender: NodeId, message: Message) -> ignorable Verdict? {
  claim every rain: Rainfall {
    if (old self).agrees_with(rain) and message.agrees_with(rain) { @agrees_with(rain) }
  }

  // A sum of this round is added unless it overlaps the total, is a repeat or has been overtaken.
  claim if message is :sum(sum, sent_at) and sum.round == @saved.round {
    sum.has_nothing_to_add(@best) or (old @inbox).has_sum_since(sender, sent_at)
  }

  :sum(sum, sent_at) = message else return none
  verdict = @inbox.offer(sender, Received { sum, sent_at, heard_at: now })

  // The best total may hold readings that no child sends any more, so it's worth adding to. But it
  // may also overlap a fuller sum, which only fits if the total is rebuilt.
  extended = @inbox.added_to(@best)
  rebuilt = @inbox.added_to(@saved)
  fullest = if rebuilt.count() > extended.count() { rebuilt } else { extended }
  if fullest.count() > @best.count() { @grew_at = now }
  @best = fullest

  verdict
}

// Lets time pass, and returns a beacon if it's time to send one.
pub fn Base.tick(edit self, now: Tick) -> Beacon? {
  claim every rain: Rainfall {
    if (old self).agrees_with(rain) { @agrees_with(rain) }
  }

  claim if result is some(beacon) {
    beacon.distance == 0 and beacon.roll_call.round == @saved.round
  }

  claim if result is some(beacon) {
    every id: Int {
      beacon.roll_call.counted.has(id) == @saved.contributors.has(id)
    }
  }

  if now < @next_send { return none }
  @next_send = now + send_period

  if @best.count() > @saved.count() and now - @grew_at >= settled_after {
    @saved = @best
    @inbox = Inbox(RollCall {
      round: @saved.round,
      number: @inbox.roll_call.number + 1,
      counted: Frozen.of(@saved.contributors),
    })
  }

  Beacon { distance: 0, roll_call: @inbox.roll_call }
}

// Forgets all that wasn't saved.
pub fn Base.crash(edit self) {
  claim @remembers_only_saved() and identical(@saved, old @saved)
  claim every rain: Rainfall {
    if (old self).agrees_with(rain) { @agrees_with(rain) }
  }

  @best = @saved
  @inbox = Inbox(@inbox.roll_call)
  @grew_at = 0
  @next_send = 0
}

pub fn Base.report(self) -> Report {
  claim identical(result.sum, @best)

  // It names every sensor on the roster that's not in the total, and nobody else.
  claim every id: Int {
    result.missing.has(id) == (@roster.has(id) and not result.sum.contributors.has(id))
  }

  var missing = copy @roster
  missing.remove_all(@best.contributors)
  Report { sum: @best, missing }
}
