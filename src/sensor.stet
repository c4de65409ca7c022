// The rules that a sensor follows. It starts afresh in each round and after each crash, with only
// its number, its distance, any parent that the map names, and any reading from its gauge.
import ./inbox { Inbox, Received, Verdict }
import ./messages { Beacon, Message, RollCall, Send, Tick, quiet_after, send_period }
import ./rainfall { NodeId, Rainfall, Reading, RoundNumber }
import ./sums { Sum }

pub data Parent { id: NodeId, distance: Int, heard_at: Tick }

pub type Sensor {
  pub readonly id: NodeId,
  pub readonly distance: Int,  // From the base station.
  pub readonly named_parent: NodeId?,
  pub readonly parent: Parent? = none,
  own: Sum,  // This is empty if the gauge gave no reading.
  inbox: Inbox,
  next_send: Tick = 0,
}
  // Each step up the tree gets closer to the base station, so parents can't form a loop.
  claim if @parent is some(parent) { parent.distance < @distance }
  claim every method { @id == old @id and @distance == old @distance }
  claim every method { @named_parent == old @named_parent }
  claim every id: Int { @own.contributors.has(id) == (id == @id and @has_reading()) }
  claim every method { identical(@own, old @own) }
  claim @inbox.roll_call.round == @own.round

pub spec fn Sensor.round(self) -> RoundNumber { @own.round }

pub spec fn Sensor.has_reading(self) -> Bool { @own.contributors.has(@id) }

// The latest word that it has had of who's counted.
pub spec fn Sensor.roll_call(self) -> RollCall { @inbox.roll_call }

pub spec fn Sensor.agrees_with(self, rain: Rainfall) -> Bool {
  @own.agrees_with(rain) and @inbox.agrees_with(rain)
}

// It has no parent, no child's sum and no word of a roll call.
pub spec fn Sensor.remembers_nothing(self) -> Bool {
  @parent is none
    and @inbox.is_empty()
    and @next_send == 0
    and @inbox.roll_call.number == 0
    and every id: Int { not @inbox.roll_call.counted.has(id) }
}

pub spec fn Sensor.has_quiet_parent(self, now: Tick) -> Bool {
  @parent is some(parent) and now - parent.heard_at >= quiet_after
}

pub fn Sensor.new(
  id: NodeId,
  distance: Int,
  named_parent: NodeId?,
  round: RoundNumber,
  reading: Reading?,
) -> Sensor {
  claim result.id == id and result.distance == distance and result.round() == round
  claim result.named_parent == named_parent
  claim result.remembers_nothing() and result.has_reading() == (reading is not none)
  claim every rain: Rainfall {
    if rain.reading_of(id) == reading { result.agrees_with(rain) }
  }

  Sensor {
    id,
    distance,
    named_parent,
    own: if reading is some(amount) { Sum.of_reading(round, id, amount) } else { Sum.empty(round) },
    inbox: Inbox(RollCall.first(round)),
  }
}

// Returns what became of the message, if it was a sum.
pub fn Sensor.receive(
  edit self,
  now: Tick,
  sender: NodeId,
  message: Message,
) -> ignorable Verdict? {
  claim @round() == (old self).round()
  claim every rain: Rainfall {
    if (old self).agrees_with(rain) and message.agrees_with(rain) { @agrees_with(rain) }
  }

  // A sensor with no parent takes the first closer neighbor that offers in this round.
  claim if old @parent is none
      and message is :beacon(beacon)
      and beacon.roll_call.round == @round()
      and beacon.distance < @distance {
    @parent?.id == sender
  }

  // It takes its named parent's offer in this round, if that's closer, whatever parent it has.
  claim if @named_parent == sender
      and message is :beacon(beacon)
      and beacon.roll_call.round == @round()
      and beacon.distance < @distance {
    @parent == Parent { id: sender, distance: beacon.distance, heard_at: now }
  }

  // It only ever moves to its named parent. So no offer draws it away from that one, and with none
  // named, it keeps the parent that it has.
  claim if old @parent is some(last) {
    @parent is some(parent) and (parent.id == last.id or @named_parent == parent.id)
  }

  // All that it believes about its parent comes from that parent's own beacons.
  claim @parent == old @parent
    or (message is :beacon(beacon)
      and @parent == Parent { id: sender, distance: beacon.distance, heard_at: now })

  // Nothing that it hears puts off its next send.
  claim @next_send == old @next_send

  // All that it believes about who's counted comes from a beacon.
  claim identical(@roll_call(), (old self).roll_call())
    or (message is :beacon(beacon) and identical(@roll_call(), beacon.roll_call))

  match message {
    :sum(sum, sent_at) => @inbox.offer(sender, Received { sum, sent_at, heard_at: now })
    :beacon(beacon) => {
      if beacon.roll_call.round != @own.round { return none }
      @inbox.hear(beacon.roll_call)

      // Each change can cause an overlap, so it only leaves a parent that it still hears for the
      // named one. Even that has to be closer, or parents could form a loop.
      is_wanted = @parent is none or @parent?.id == sender or @named_parent == sender
      if is_wanted and beacon.distance < @distance {
        @parent = Parent { id: sender, distance: beacon.distance, heard_at: now }
      }

      none
    }
  }
}

// Lets time pass, and returns what to send.
pub fn Sensor.tick(edit self, now: Tick) -> List<Send> {
  // A parent is given up exactly when it has gone quiet.
  claim @parent
    == if old @parent is some(parent) and now - parent.heard_at < quiet_after {
      old @parent
    } else {
      none
    }

  claim @round() == (old self).round()
  claim every rain: Rainfall {
    if (old self).agrees_with(rain) { @agrees_with(rain) }
  }

  // Its sums go only to its parent, and its beacons give its own distance and roll call.
  claim every send in result {
    match send {
      :to_parent(id, sum) => @parent?.id == id and sum.round == @round()
      :to_neighbors(beacon) =>
        beacon.distance == @distance and identical(beacon.roll_call, @roll_call())
    }
  }

  claim identical(@roll_call(), (old self).roll_call())

  // While it has a parent, it sends its reading in every period until it's told that it's counted.
  claim if @has_reading()
      and @parent is not none
      and now >= old @next_send
      and not @roll_call().counted.has(@id) {
    result is [_, :to_parent(_, sum)] and sum.contributors.has(@id)
  }

  claim @next_send
    == if @parent is not none and now >= old @next_send {
      now + send_period
    } else {
      old @next_send
    }

  claim every rain: Rainfall {
    every send in result {
      if @agrees_with(rain) and send is :to_parent(_, sum) { sum.agrees_with(rain) }
    }
  }

  @inbox.forget_quiet_children(now)
  if @parent is some(last) and now - last.heard_at >= quiet_after { @parent = none }

  // With no way to the base station it goes quiet itself, so that its children look elsewhere.
  parent = @parent else return []
  if now < @next_send { return [] }
  @next_send = now + send_period

  beacon = Beacon { distance: @distance, roll_call: @inbox.roll_call }
  var sends: List<Send> = [:to_neighbors(beacon)]
  sum = @uncounted()
  if not sum.contributors.is_empty() { sends.push(:to_parent(parent.id, sum)) }
  sends
}

// Its own reading and its children's, as far as the base station still needs them.
fn Sensor.uncounted(self) -> Sum {
  is_counted = @own.overlaps(@inbox.roll_call.counted)
  @inbox.added_to(if is_counted { Sum.empty(@own.round) } else { @own })
}
