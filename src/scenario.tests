// Whole marshes in made-up weather, judged against the readings themselves.
import ./base { Report }
import ./grid
import ./layout { Point }
import ./network { Faults }
import ./rainfall { NodeId, base_id }
import ./samples { disconnected, name_parents, telltale_gauges }
import ./simulation { Marsh }

type Few = Int where 1 <= it <= 30

// The checks of totals, here and in test/audit.sh, can only catch a wrong sum if readings differ.
test "made-up readings differ between gauges and between rounds, and are seldom 0" {
  var rng = random.new(1)
  rounds = List.filled_by(200, _ => {
    make_readings(20, edit rng).in_order.filter_map(each => each.reading())
  })

  expect rounds.all(readings => readings.size == 20)
  expect rounds.count(readings => not readings.has(0)) >= 190
  expect rounds.count(readings => Set.of(readings).size >= 10) >= 160
  expect Set.of(rounds.map(readings => readings[0])).size >= 100
}

test "nodes crash about as often as asked, and the base station is one of them" {
  var rng = random.new(1)
  expect make_crashes(999, 0, 1, 1, edit rng).is_empty()
  expect 250 < make_crashes(999, 30, 1, 1, edit rng).size < 350
  expect make_crashes(3, 100, 1, 1, edit rng).map(crash => crash.node) == [base_id, 1, 2, 3]
}

test "crashes come at any time in the round, and last for any time up to the longest" {
  deadline = each(1, 10, 1_000_000_000_000_000)
  longest = each(1, 10, 1000, 1_000_000_000_000_000)
  var rng = random.new(1)
  crashes = make_crashes(499, 100, longest, deadline, edit rng)

  times = crashes.map(crash => crash.at).sorted()
  expect 0 <= times[0] <= deadline / 50 and deadline - deadline / 50 <= times[499] + 1 <= deadline

  downtimes = crashes.map(crash => crash.downtime).sorted()
  expect downtimes[0] <= 1 + longest / 50 and longest - longest / 50 <= downtimes[499] <= longest
}

fn expect_exact(report: Report, readings: BySensor<Gauge>) {
  claimed = report.sum.contributors.list()
  expect report.sum.total
    == claimed.sum(id => Int(readings.at(id).reading() else panic("it has no reading")))
  expect (claimed + report.missing.list()).sorted()
    == List.filled_by(readings.count(), at => at + 1)
}

test "whatever fails, each total is exact, and each parent is a closer neighbor" (
  seed: Int,
  sensors: Few,
  loss: Percent,
  repeat: Percent,
  late: Percent,
  crash: Percent,
  delay: Few,
  extra_ticks: u8,
) {
  var rng = random.new(seed)
  deadline = 1 + Int(extra_ticks)
  var sites = grid.scatter(sensors, edit rng)
  if each(false, true) { name_parents(edit sites, edit rng) }
  faults = Faults { loss, repeat, late, delay, late_by: 2 * deadline }
  var marsh = Marsh(sites, faults, random.stream(seed, 1))
  for round in 1..=5 {
    readings = if round <= 3 {
      make_readings(sensors, edit rng)
    } else {
      telltale_gauges(sensors, radix: 2, shift: round)
    }

    crashes = make_crashes(sensors, crash, 60, deadline, edit rng)
    outcome = marsh.run_round(readings, crashes, deadline)
    expect outcome.report.sum.round == round
    expect_exact(outcome.report, readings)

    for event in outcome.events {
      :picked_parent(parent) = event.happening else continue
      site = sites[event.node]
      expect site.neighbors.has(parent) and sites[parent].distance < site.distance
    }
  }
}

test "once the crashes stop, only the dead and the cut off are missing" (
  seed: Int,
  sensors: Few,
  death: Percent,
) {
  var rng = random.new(seed), dead = List<NodeId>()
  sites = grid.scatter(sensors, edit rng)
  var crashes = make_crashes(sensors, 80, 60, 80, edit rng)
  for node in 1..=sensors {
    if happens(death, edit rng) {
      dead.push(node)
      crashes.retain(crash => crash.node != node)
      crashes.push(Crash { node, at: 0, downtime: 1000 })
    }
  }

  faults = Faults { loss: 30, repeat: 20, late: 10, delay: 4, late_by: 100 }
  var marsh = Marsh(sites, faults, random.stream(seed, 1))
  readings = make_readings(sensors, edit rng)
  report = marsh.run_round(readings, crashes, 1000).report
  expect_exact(report, readings)
  expect report.missing.list() == disconnected(sites, dead)
}

test "on a crowded map, just the sensors with a reading and a working chain are counted" (
  seed: Int,
  sensors: Few,
) {
  // There are so few spots that sensors often share one, or tie in distance.
  var rng = random.new(seed)
  points = List.filled_by(sensors + 1, _ => Point { x: rng.between(-2, 2), y: rng.between(-2, 2) })
  var sites = layout.sites_of_map(points, List.filled(points.size, none), rng.between(1, 3))
  if each(false, true) { name_parents(edit sites, edit rng) }

  var gauges = telltale_gauges(sensors, radix: 2, shift: 1)
  var blank = List<NodeId>()
  var off = List<NodeId>()
  for id in 1..=sensors {
    if happens(20, edit rng) {
      gauges.at(id) = :blank
      blank.push(id)
    } else if happens(20, edit rng) {
      gauges.at(id) = :off
      off.push(id)
    }
  }

  faults = Faults { loss: 30, repeat: 20, late: 10, delay: 4, late_by: 100 }
  var marsh = Marsh(sites, faults, random.stream(seed, 1))
  report = marsh.run_round(gauges, make_crashes(sensors, 50, 60, 80, edit rng), 600).report
  expect_exact(report, gauges)

  stranded = disconnected(sites, off)
  for id in 1..=sensors {
    expect report.missing.has(id) == (blank.has(id) or stranded.has(id))
  }
}

test "who's counted doesn't depend on what the gauges read, even if they're dry" (
  seed: Int,
  sensors: Few,
) {
  var rng = random.new(seed)
  faults = Faults { loss: 50, repeat: 20, late: 10, delay: 6, late_by: 100 }
  var wet = Marsh(grid.scatter(sensors, edit rng), faults, random.stream(seed, 1))
  var dry = copy wet
  crashes = make_crashes(sensors, 50, 60, 200, edit rng)

  soaked = wet.run_round(telltale_gauges(sensors, radix: 2, shift: 1), crashes, 200)
  parched = dry.run_round(BySensor.filled_by(sensors, _ => :reads(0)), crashes, 200)
  expect parched.report.sum.total == 0
  expect parched.report.missing.list() == soaked.report.missing.list()
  expect parched.events.map(event => (event.at, event.node))
    == soaked.events.map(event => (event.at, event.node))
}

test "in a storm sums really overlap, and everyone is still counted once" {
  readings = telltale_gauges(30, radix: 2)
  var rng = random.new(7), overlaps = 0
  faults = Faults { loss: 60, repeat: 30, late: 5, delay: 8, late_by: 200 }
  var marsh = Marsh(grid.scatter(30, edit rng), faults, random.new(8))
  for _ in 0..10 {
    outcome = marsh.run_round(readings, make_crashes(30, 50, 60, 200, edit rng), 1500)
    expect outcome.report.sum.total == (1 << 30) - 1 and outcome.report.missing.is_empty()
    overlaps += outcome.events.count(event => event.happening is :found_overlap(_, _))
  }

  expect overlaps >= 50
}
