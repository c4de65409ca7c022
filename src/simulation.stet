// Runs every node's rules over the simulated network, a tick at a time. The nodes share nothing but
// messages.
import bitset { BitSet }
import random { Rng }
import ./base { Base, Report }
import ./by_sensor { BySensor }
import ./events { Event, Happening }
import ./inbox { Verdict }
import ./layout { Site, are_neighbors, is_closer_neighbor }
import ./messages { Beacon, Tick }
import ./network { Envelope, Faults, Network, Ticks, Traffic }
import ./rainfall { Gauge, NodeId, Rainfall, base_id }
import ./sensor { Sensor }

// `at` counts from the start of the round. The downtime may run on into later rounds. A node that
// hasn't restarted since its last crash is spared, but a sensor that's only off isn't.
pub data Crash { node: NodeId, at: Tick, downtime: Ticks }

// `was_down` has each node that was down for at least one tick of the round.
pub data Outcome { report: Report, was_down: BitSet, events: List<Event>, traffic: Traffic }

pub type Marsh {
  sites: List<Site>,
  network: Network,
  pub readonly rain: Rainfall,  // The current round's.
  base: Base,
  sensors: BySensor<Sensor> = BySensor { in_order: [] },
  restart_at: List<Tick?>,  // For each node that's in an outage.
  now: Tick = 0,
  was_down: BitSet = BitSet.new(),
  events: List<Event> = [],
}
  // Every sum of this round, in any node or on the air, is exactly its contributors' readings.
  claim @base.agrees_with(@rain)
  claim every envelope: Envelope {
    if @network.carries(envelope) { envelope.message.agrees_with(@rain) }
  }
  claim every sensor in @sensors.in_order { sensor.agrees_with(@rain) }

  // A sensor has a reading to send whenever its gauge gave one.
  claim every id in 1..=@sensors.count() {
    @sensors.at(id).has_reading() == (@rain.reading_of(id) is not none)
  }

  // Every sum of the next round is exact when that starts, since there are none yet.
  claim @base.saved.round == @rain.round
  claim every envelope: Envelope {
    if @network.carries(envelope) { envelope.message.is_no_later_than(@rain.round) }
  }
  claim every sensor in @sensors.in_order { sensor.round() == @rain.round }

  // Each sensor's parent is a neighbor that's closer on the map, and not just by its own word.
  // It always knows which one the map names, even after a crash.
  claim layout.is_sound(@sites)
  claim every id in 1..=@sensors.count() { is_placed(@sensors.at(id), id, @sites) }
  claim every envelope: Envelope {
    if @network.carries(envelope) { fits_map(envelope, @sites) }
  }

  // Whoever this round's roll calls count, in a sensor or on the air, is safe from a crash.
  claim every sensor in @sensors.in_order { sensor.roll_call().is_backed_by(@base.saved) }
  claim every envelope: Envelope {
    if @network.carries(envelope) { envelope.message.is_backed_by(@base.saved) }
  }

  // A node that's down has lost its memory, and learns nothing until it restarts.
  claim if is_down(base_id, @restart_at, @rain) { @base.remembers_only_saved() }
  claim every id in 1..=@sensors.count() {
    if is_down(id, @restart_at, @rain) { @sensors.at(id).remembers_nothing() }
  }

  // One that crashed restarts at just the time that was set then, whatever happens in between.
  claim @restart_at.size == @sites.size
  claim every planned in @restart_at {
    if planned is some(restart) { restart >= @now }
  }
  claim every method {
    @restart_at.size == old @restart_at.size and every node, planned in old @restart_at {
      if planned is some(restart) and restart >= @now { @restart_at[node] == restart }
    }
  }

spec fn is_placed(sensor: Sensor, id: Int, sites: [Site]) -> Bool {
  0 <= id < sites.size
    and sensor.id == id
    and sensor.distance == sites[id].distance
    and sensor.named_parent == sites[id].named_parent
    and if sensor.parent is some(parent) { is_closer_neighbor(parent.id, id, sites) } else { true }
}

// Messages pass between neighbors. A beacon gives its sender's distance, and a sum moves closer.
spec fn fits_map(envelope: Envelope, sites: [Site]) -> Bool {
  Envelope { sender, receiver, message } = envelope
  are_neighbors(sender, receiver, sites) and match message {
    :beacon(beacon) => beacon.distance == sites[sender].distance
    :sum(_, _) => is_closer_neighbor(receiver, sender, sites)
  }
}

spec fn is_down(node: Int, restart_at: [Tick?], rain: Rainfall) -> Bool {
  (0 <= node < restart_at.size and restart_at[node] is not none)
    or rain.gauges.get(node) is some(:off)
}

// It's off in the round that begins at `start`, or an earlier outage runs on into that round.
spec fn starts_down(node: Int, restart_at: Tick?, start: Tick, gauges: BySensor<Gauge>) -> Bool {
  gauges.get(node) is some(:off) or (restart_at is some(restart) and restart > start)
}

// It has a crash before this tick of the round. One on the very tick of its restart is skipped.
spec fn is_struck_before(
  tick: Int,
  node: Int,
  restart_at: Tick?,
  start: Tick,
  crashes: [Crash],
) -> Bool {
  any crash in crashes {
    crash.node == node and 0 <= crash.at < tick and restart_at != start + crash.at
  }
}

pub fn Marsh.new(sites: [Site], faults: Faults, take rng: Rng) -> Marsh {
  proved require layout.is_sound(sites)
  claim before Network.new(given, _) { given == faults }

  Marsh {
    sites,
    network: Network(faults, rng),
    rain: Rainfall { round: 0, gauges: BySensor { in_order: [] } },
    base: Base(BitSet.new(), 0),
    restart_at: List.filled(sites.size, none),
  }
}

// Runs the next round until its deadline, with one gauge for each sensor.
pub fn Marsh.run_round(
  edit self,
  gauges: BySensor<Gauge>,
  crashes: [Crash],
  deadline: Ticks,
) -> Outcome {
  require gauges.count() == @sites.size - 1

  // The round runs to its deadline, and no further.
  claim @now == old @now + deadline

  // The report is this round's, and its total is exactly the readings of the sensors that it
  // claims.
  claim @rain.round == old @rain.round + 1 and @rain.gauges == gauges
  claim result.report.sum.round == @rain.round
  claim result.report.sum.total == @rain.total_of(result.report.sum.contributors)

  // Each sensor on the roster is either claimed or named as missing, and nobody else is either.
  claim every id: Int {
    is_claimed = result.report.sum.contributors.has(id)
    is_missing = result.report.missing.has(id)
    if 1 <= id <= gauges.count() {
      is_claimed != is_missing
    } else {
      not is_claimed and not is_missing
    }
  }

  // A gauge that's blank or off is named as missing, and isn't counted, even as 0.
  claim every id in 1..=gauges.count() {
    if gauges.at(id) is :blank | :off {
      result.report.missing.has(id) and not result.report.sum.contributors.has(id)
    }
  }

  // Whoever any sensor was told is counted in this round is in the total, even if that sensor or
  // the base station crashed afterward.
  claim every Sensor.receive(_, _, _, message) returned _ {
    message.is_backed_by(result.report.sum)
  }

  // No sensor ends the round believing in a reading that the total lacks, from whatever round.
  claim every sensor in @sensors.in_order {
    every id: Int {
      if sensor.roll_call().counted.has(id) { result.report.sum.contributors.has(id) }
    }
  }

  // A node was down if it started the round that way, or crashed during it.
  claim every node, planned in old @restart_at {
    result.was_down.has(node)
      == (starts_down(node, planned, old @now, gauges)
        or is_struck_before(deadline, node, planned, old @now, crashes))
  }

  // The only crashes are those that were given.
  claim before Marsh.crash(_, crash) { crashes.has(crash) }

  // Each sum is sent to its sender's parent of the moment.
  claim before Marsh.send(marsh, envelope) {
    if envelope.message is :sum(_, _) {
      marsh.sensors.get(envelope.sender) is some(sensor) and sensor.parent?.id == envelope.receiver
    }
  }

  claim never uses Network.send except [Marsh.send]
  claim never uses Sensor.receive except [Marsh.deliver]

  @start_round(gauges)
  crashes_at = crashes.group_by(crash => crash.at)
  for tick in 0..deadline {
    invariant every Sensor.receive(_, _, _, message) returned _ {
      message.is_backed_by(@base.saved)
    }

    invariant @now == old @now + tick
    invariant every node, planned in old @restart_at {
      @was_down.has(node)
        == (tick > 0
          and (starts_down(node, planned, old @now, gauges)
            or is_struck_before(tick, node, planned, old @now, crashes)))
    }

    invariant every node, planned in old @restart_at {
      @was_down.has(node) or @restart_at[node] == if tick == 0 { planned } else { none }
    }

    due = crashes_at.get(tick) else []
    prove every crash in due { crashes.has(crash) and crash.at == tick }
    prove every crash in crashes {
      if crash.at == tick { due.has(crash) }
    }

    @crash_all(due)
    @step()
  }

  Outcome {
    report: @base.report(),
    was_down: @was_down,
    events: replace(edit @events, []),
    traffic: @network.take_traffic(),
  }
}

fn Marsh.start_round(edit self, gauges: BySensor<Gauge>) {
  claim @rain.round == old @rain.round + 1 and @rain.gauges == gauges
  claim every node: Int { not @was_down.has(node) }
  claim every id: Int { @base.roster.has(id) == (1 <= id <= gauges.count()) }

  rain = Rainfall { round: @rain.round + 1, gauges }
  var roster = BitSet.new()
  for id in 1..=gauges.count() { roster.add(id) }

  @base = Base(roster, rain.round)
  @sensors = BySensor.filled_by(gauges.count(), id => fresh_sensor(id, @sites, rain))
  @rain = rain
  @was_down.clear()
}

fn fresh_sensor(id: NodeId, sites: [Site], rain: Rainfall) -> Sensor {
  claim result.agrees_with(rain) and result.round() == rain.round and result.remembers_nothing()
  claim is_placed(result, id, sites)
  claim result.has_reading() == (rain.reading_of(id) is not none)

  Sensor(id, sites[id].distance, sites[id].named_parent, rain.round, rain.gauges.at(id).reading())
}

fn Marsh.crash_all(edit self, crashes: [Crash]) {
  claim identical(@base.saved, old @base.saved)
  claim identical(@base.roster, old @base.roster)
  claim every node, planned in old @restart_at {
    if planned is none and any crash in crashes { crash.node == node } {
      @restart_at[node] is some(restart) and restart > @now
    } else {
      @restart_at[node] == planned
    }
  }

  for crash in crashes { @crash(crash) }
}

fn Marsh.crash(edit self, crash: Crash) {
  claim identical(@base.saved, old @base.saved)
  claim identical(@base.roster, old @base.roster)

  // A node that has no outage gets one of just this length, and no other node does.
  claim every node, planned in old @restart_at {
    if planned is none {
      @restart_at[node] == if node == crash.node { some(@now + crash.downtime) } else { none }
    }
  }

  if @is_in_outage(crash.node) { return }
  if crash.node == base_id {
    @base.crash()
  } else {
    @sensors.at(crash.node) = fresh_sensor(crash.node, @sites, @rain)
  }

  @restart_at[crash.node] = @now + crash.downtime
  @log_event(crash.node, :crashed)
}

fn Marsh.step(edit self) {
  claim @now == old @now + 1
  claim @base.saved.extends(old @base.saved)
  claim every Sensor.receive(_, _, _, message) returned _ { message.is_backed_by(@base.saved) }

  // Time alone takes no node down.
  claim every node, planned in old @restart_at {
    if planned is none { @restart_at[node] is none }
  }

  // It notes each node that spends this tick down, and no other.
  claim every node, planned in old @restart_at {
    @was_down.has(node) == ((old @was_down).has(node) or is_down(node, @restart_at, @rain))
      and (planned != old @now or @restart_at[node] is none)
  }

  // No sensor ends a tick with a parent that has gone quiet.
  claim every sensor in @sensors.in_order { not sensor.has_quiet_parent(old @now) }
  claim identical(@base.roster, old @base.roster)

  for node in 0..@sites.size {
    if @restart_at[node] == @now {
      @restart_at[node] = none
      @log_event(node, :restarted)
    }
  }

  @note_who_is_down()
  for envelope in @network.arrivals(@now) {
    // Only its own tick changes what the base station has saved, so each delivery stays backed.
    invariant every Sensor.receive(_, _, _, message) returned _ {
      message.is_backed_by(@base.saved)
    }

    if @is_up(envelope.receiver) { @deliver(envelope) }
  }

  if @is_up(base_id) { @tick_base() }
  for id in 1..@sites.size {
    // Each sensor so far has given up a quiet parent, or is down and has none.
    invariant every other in 1..=@sensors.count() {
      if other < id { not @sensors.at(other).has_quiet_parent(@now) }
    }

    if @is_up(id) { @tick_sensor(id) }
  }

  @now += 1
}

fn Marsh.note_who_is_down(edit self) {
  claim every node in 0..@sites.size {
    @was_down.has(node) == ((old @was_down).has(node) or is_down(node, @restart_at, @rain))
  }

  for node in 0..@sites.size {
    invariant every other in 0..@sites.size {
      @was_down.has(other)
        == ((old @was_down).has(other) or (other < node and is_down(other, @restart_at, @rain)))
    }

    if not @is_up(node) { @was_down.add(node) }
  }
}

// It has crashed and hasn't yet restarted.
fn Marsh.is_in_outage(self, node: NodeId) -> Bool { @restart_at[node] is not none }

fn Marsh.is_up(self, node: NodeId) -> Bool {
  not @is_in_outage(node) and (node == base_id or @rain.gauges.at(node) is not :off)
}

fn Marsh.deliver(edit self, envelope: Envelope) {
  proved require envelope.message.agrees_with(@rain) and fits_map(envelope, @sites)
  proved require envelope.message.is_backed_by(@base.saved)
  proved require not is_down(envelope.receiver, @restart_at, @rain)
  claim identical(@base.saved, old @base.saved)
  claim identical(@base.roster, old @base.roster)

  // Nothing is sent in reply, not even when a sensor moves.
  claim never uses Network.send

  // A sensor is told the true time and sender, which is all that it judges a quiet parent by.
  claim before Sensor.receive(_, heard_at, heard_from, heard) {
    heard_at == old @now and heard_from == envelope.sender and identical(heard, envelope.message)
  }

  Envelope { sender, receiver, message } = envelope
  if receiver == base_id {
    @log_verdict(envelope, @base.receive(@now, sender, message))
    return
  }

  parent_before = @sensors.at(receiver).parent?.id
  verdict = @sensors.at(receiver).receive(@now, sender, message)
  @log_new_parent(receiver, parent_before)
  @log_verdict(envelope, verdict)
}

fn Marsh.tick_base(edit self) {
  proved require not is_down(base_id, @restart_at, @rain)
  claim identical(@base.roster, old @base.roster)

  counted_before = @base.saved.count()
  if @base.tick(@now) is some(beacon) { @broadcast(base_id, beacon) }
  counted = @base.saved.count()
  if counted > counted_before { @log_event(base_id, :called_roll(counted)) }
}

fn Marsh.tick_sensor(edit self, id: NodeId) {
  proved require not is_down(id, @restart_at, @rain)
  claim identical(@base, old @base)

  parent_before = @sensors.at(id).parent?.id
  for send in @sensors.at(id).tick(@now) {
    match send {
      :to_neighbors(beacon) => @broadcast(id, beacon)
      :to_parent(receiver, sum) =>
        @send(Envelope { sender: id, receiver, message: :sum(sum, @now) })
    }
  }

  @log_lost_parent(id, parent_before)
}

// Each neighbor's copy has a fate of its own.
fn Marsh.broadcast(edit self, sender: NodeId, beacon: Beacon) {
  proved require sender < @sites.size and beacon.distance == @sites[sender].distance
  proved require beacon.roll_call.is_backed_by(@base.saved)
  proved require not is_down(sender, @restart_at, @rain)

  for at in 0..@sites[sender].neighbors.size {
    receiver = @sites[sender].neighbors[at]
    @send(Envelope { sender, receiver, message: :beacon(beacon) })
  }
}

fn Marsh.send(edit self, envelope: Envelope) {
  proved require envelope.message.agrees_with(@rain) and fits_map(envelope, @sites)
  proved require envelope.message.is_no_later_than(@rain.round)
  proved require envelope.message.is_backed_by(@base.saved)
  proved require not is_down(envelope.sender, @restart_at, @rain)

  @network.send(@now, envelope)
}

fn Marsh.log_event(edit self, node: NodeId, take happening: Happening) {
  @events.push(Event { at: @now, node, happening })
}

fn Marsh.log_new_parent(edit self, id: NodeId, parent_before: NodeId?) {
  if @sensors.at(id).parent is some(parent) and parent_before != parent.id {
    @log_event(id, :picked_parent(parent.id))
  }
}

fn Marsh.log_lost_parent(edit self, id: NodeId, parent_before: NodeId?) {
  if parent_before is some(parent) and @sensors.at(id).parent is none {
    @log_event(id, :lost_parent(parent))
  }
}

// Only a sum gets a verdict.
fn Marsh.log_verdict(edit self, envelope: Envelope, verdict: Verdict?) {
  if envelope.message is :sum(sum, _)
      and verdict is some(given)
      and events.of_verdict(given, envelope.sender, sum) is some(happening) {
    @log_event(envelope.receiver, happening)
  }
}
