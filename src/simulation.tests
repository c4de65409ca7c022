import ./network { Percent, happens }
import ./samples { disconnected, gauges_of, name_parents, tangle, telltale_gauges }

// Sensor 3 can reach the base station through 1 or through 2, and sensor 4 only through 3.
fn diamond(faults: Faults = Faults {}, named_by_three: NodeId? = none) -> Marsh {
  sites: List<Site> = [
    Site { distance: 0, neighbors: [1, 2] },
    Site { distance: 1, neighbors: [0, 3] },
    Site { distance: 1, neighbors: [0, 3] },
    Site { distance: 2, neighbors: [1, 2, 4], named_parent: named_by_three },
    Site { distance: 3, neighbors: [3] },
  ]

  Marsh(sites, faults, random.new(1))
}

const digits: BySensor<Gauge> = telltale_gauges(4)

fn Outcome.total_and_missing(self) -> (Int, List<NodeId>) {
  (@report.sum.total, @report.missing.list())
}

fn Outcome.happenings_at(self, node: NodeId) -> List<Happening> {
  @events.filter(event => event.node == node).map(event => event.happening)
}

test "on a calm network everyone is counted by the first roll call" {
  var marsh = diamond()
  outcome = marsh.run_round(digits, [], 100)
  expect outcome.total_and_missing() == (1111, [])
  expect outcome.happenings_at(base_id) is [:called_roll(4)]
}

test "each round has its own events, timed from the start of the run" {
  var marsh = diamond()
  first = marsh.run_round(digits, [], 100)
  second = marsh.run_round(digits, [], 100)
  expect second.events.map(event => event.at) == first.events.map(event => event.at + 100)
}

test "a parent dies after passing a reading on, and its child counts once under a new parent" {
  var marsh = diamond()
  outcome = marsh.run_round(digits, [Crash { node: 1, at: 7, downtime: 500 }], 100)
  expect outcome.happenings_at(3) is [:picked_parent(1), :lost_parent(1), :picked_parent(2)]
  expect outcome.total_and_missing() == (1111, [])
}

test "whichever node crashes and whenever, everyone counts once after it restarts" {
  var marsh = diamond(named_by_three: each(none, some(2)))
  crash = Crash { node: each(0..5), at: each(0..40), downtime: each(1, 30) }
  expect marsh.run_round(digits, [crash], 150).total_and_missing() == (1111, [])
}

test "a sensor that crashes forgets its parent, and picks one again when it's back" {
  var marsh = diamond()
  outcome = marsh.run_round(digits, [Crash { node: 4, at: 20, downtime: 1 }], 100)
  expect outcome.happenings_at(4) is [:picked_parent(3), :crashed, :restarted, :picked_parent(3)]
}

test "a sensor moves to its named parent without giving one up, and does so again after a crash" {
  var marsh = diamond(named_by_three: 2)
  outcome = marsh.run_round(digits, [Crash { node: 3, at: 20, downtime: 1 }], 100)
  expect outcome.happenings_at(3) is [
    :picked_parent(1),
    :picked_parent(2),
    :crashed,
    :restarted,
    :picked_parent(1),
    :picked_parent(2),
  ]
}

test "whenever a sensor moves to its named parent, it and its child count once" {
  var marsh = diamond(named_by_three: 2)
  outcome = marsh.run_round(digits, [Crash { node: 2, at: 0, downtime: each(1..60) }], 100)
  expect outcome.happenings_at(3) is [:picked_parent(1), :picked_parent(2)]
  expect outcome.total_and_missing() == (1111, [])
}

test "a sensor that crashes forgets its children's sums" {
  // Sensor 3 holds sensor 4's reading at tick 5, and hasn't yet passed it on.
  var crashes: List<Crash> = [Crash { node: 4, at: 5, downtime: 500 }]
  var spared = diamond(), struck = diamond()
  expect spared.run_round(digits, crashes, 100).total_and_missing() == (1111, [])

  crashes.push(Crash { node: 3, at: 5, downtime: 1 })
  expect struck.run_round(digits, crashes, 100).total_and_missing() == (111, [4])
}

test "a sensor hears nothing while it's down" {
  var marsh = diamond()
  outcome = marsh.run_round(digits, [Crash { node: 4, at: 0, downtime: 50 }], 100)
  expect outcome.happenings_at(4) is [:crashed, :restarted, :picked_parent(3)]
}

test "a base station that's down sends nothing" {
  var marsh = diamond()
  outcome = marsh.run_round(digits, [Crash { node: base_id, at: 0, downtime: 500 }], 100)
  expect outcome.traffic.sent == 0
}

test "a node that's down doesn't crash again, and restarts on time" {
  downtime = each(5, 50)
  crashes = [Crash { node: 4, at: 10, downtime: 30 }, Crash { node: 4, at: 20, downtime }]
  var marsh = diamond()
  events = marsh.run_round(digits, crashes, 100).events
  outage = events.filter(event => event.happening is :crashed | :restarted)
  expect outage.map(event => event.at) == [10, 40]
}

test "a dead sensor is missing, with those that it cuts off, until it restarts" {
  var marsh = diamond()
  crash = Crash { node: 3, at: 0, downtime: 200 }
  expect marsh.run_round(digits, [crash], 100).total_and_missing() == (11, [3, 4])
  expect marsh.run_round(digits, [], 100).total_and_missing() == (11, [3, 4])
  expect marsh.run_round(digits, [], 100).total_and_missing() == (1111, [])
}

fn digits_but(sensor: NodeId, gauge: Gauge) -> BySensor<Gauge> {
  var gauges = copy digits
  gauges.at(sensor) = gauge
  gauges
}

test "a blank gauge is missing, but still relays, even after a crash" {
  var marsh = diamond()
  crashes = each(List<Crash>(), [Crash { node: 3, at: 4, downtime: 10 }])
  expect marsh.run_round(digits_but(3, :blank), crashes, 100).total_and_missing() == (1011, [3])
}

test "a sensor that's off does nothing in that round, and is back for the next" {
  var marsh = diamond()
  _ = marsh.run_round(digits, [], 100)
  outcome = marsh.run_round(digits_but(3, :off), [], 100)
  expect outcome.total_and_missing() == (11, [3, 4]) and outcome.happenings_at(3).is_empty()
  expect marsh.run_round(digits, [], 100).total_and_missing() == (1111, [])
}

test "a sensor that restarts while it's off stays off" {
  var marsh = diamond()
  outcome = marsh.run_round(digits_but(3, :off), [Crash { node: 3, at: 0, downtime: 1 }], 100)
  expect outcome.total_and_missing() == (11, [3, 4])
  expect outcome.happenings_at(3) is [:crashed, :restarted]
}

test "being off doesn't shorten an outage that began before or during that round" {
  var marsh = diamond()
  off_in = each(0, 1)
  crash = Crash { node: 3, at: 0, downtime: 350 }
  for round in 0..3 {
    gauges = if round == off_in { digits_but(3, :off) } else { digits }
    outcome = marsh.run_round(gauges, if round == 0 { [crash] } else { [] }, 100)
    expect outcome.total_and_missing() == (11, [3, 4])
  }

  restarts = marsh.run_round(digits, [], 100).events.filter(event => event.happening is :restarted)
  expect restarts.map(event => event.at) == [350]
}

test "a node was down if it was off or in an outage for any tick of the round" {
  var marsh = diamond()
  crashes = [
    Crash { node: base_id, at: 0, downtime: 1 },
    Crash { node: 1, at: 99, downtime: 1 },
    Crash { node: 2, at: 99, downtime: 2 },
  ]

  expect marsh.run_round(digits_but(3, :blank), crashes, 100).was_down.list() == [base_id, 1, 2]

  // Sensor 1 restarts on the first tick, so a crash that's drawn for then is skipped.
  skipped = [Crash { node: 1, at: 0, downtime: 50 }]
  expect marsh.run_round(digits_but(4, :off), skipped, 100).was_down.list() == [2, 4]
  expect marsh.run_round(digits, [], 100).was_down.is_empty()
}

test "a base station that's down at the deadline reports what it saved" {
  (at, total) = each((0, 0), (20, 0), (60, 1111))
  var marsh = diamond()
  outcome = marsh.run_round(digits, [Crash { node: base_id, at, downtime: 500 }], 100)
  expect outcome.report.sum.total == total
}

test "sums that straggle into the next round are refused" {
  var marsh = diamond(Faults { late: 50, late_by: 200 })
  _ = marsh.run_round(gauges_of([5, 50, 500, 5000]), [], 100)
  outcome = marsh.run_round(digits, [], 1000)
  expect outcome.events.any(event => event.happening is :refused_round(_, 1))
  expect outcome.total_and_missing() == (1111, [])
}

test "last round's roll calls silence nobody, whenever the base station crashes" {
  var marsh = diamond(Faults { late: 50, late_by: 200 })
  first = marsh.run_round(gauges_of([5, 50, 500, 5000]), [], 200)
  expect first.happenings_at(base_id).has(:called_roll(4))

  crash = Crash { node: base_id, at: 2 * each(0..40), downtime: each(1, 50) }
  expect marsh.run_round(digits, [crash], 400).total_and_missing() == (1111, [])
}

// Crashes nodes at random, and returns the sensors that it killed for good.
fn Marsh.run_storm(edit self, ticks: Int, edit rng: Rng) -> List<NodeId> {
  var dead = List<NodeId>()
  for _ in 0..ticks {
    if happens(10, edit rng) {
      node = rng.below(@sites.size)
      is_fatal = node != base_id and happens(20, edit rng)
      if is_fatal and not @is_in_outage(node) { dead.push(node) }
      @crash(Crash { node, at: 0, downtime: if is_fatal { 1_000_000 } else { rng.between(1, 60) } })
    }

    @step()
  }

  dead
}

// Runs with no more faults, though the storm's stragglers still arrive.
fn Marsh.run_settled(edit self, ticks: Int) {
  var stormy = replace(edit @network, Network(Faults {}, random.new(1)))
  for _ in 0..ticks {
    for envelope in stormy.arrivals(@now) { @network.send(@now, envelope) }
    @step()
  }
}

test "on any map, once any storm settles, everyone with a chain of live parents is counted" (
  seed: Int,
  has_gaps: Bool,
) {
  var rng = random.new(seed)
  var sites = tangle(rng.between(1, 16), edit rng)
  if each(false, true) { name_parents(edit sites, edit rng) }
  faults = Faults {
    loss: Percent(rng.between(0, 100)),
    repeat: Percent(rng.between(0, 100)),
    late: Percent(rng.between(0, 50)),
    delay: Ticks(rng.between(1, 20)),
    late_by: 150,
  }

  ids = List.filled_by(sites.size - 1, at => NodeId(at + 1))
  blank = ids.filter(_ => has_gaps and happens(30, edit rng))
  off = ids.filter(_ => has_gaps and happens(15, edit rng))

  // The first round leaves its own stragglers on the air.
  var marsh = Marsh(sites, faults, random.stream(seed, 1))
  _ = marsh.run_round(BySensor.filled_by(ids.size, _ => :reads(1 << 20)), [], 100)

  var gauges = telltale_gauges(ids.size, radix: 2)
  for id in blank { gauges.at(id) = :blank }
  for id in off { gauges.at(id) = :off }
  marsh.start_round(gauges)

  dead = marsh.run_storm(rng.below(150), edit rng)
  marsh.run_settled(500)

  // A sensor that died or was cut off may have got its reading through first.
  Report { sum, missing } = marsh.base.report()
  expect missing.list().all(id => blank.has(id) or disconnected(sites, dead + off).has(id))
  expect disconnected(sites, off).all(id => missing.has(id)) and blank.all(id => missing.has(id))
  expect sum.total == sum.contributors.list().sum(id => 1 << (id - 1))
}
