// Sensor 3 can reach the base station through 1 or through 2, and sensor 4 only through 3.
fn diamond(faults: Faults = Faults {}) -> Marsh {
  sites: List<Site> = [
    Site { distance: 0, neighbors: [1, 2] },
    Site { distance: 1, neighbors: [0, 3] },
    Site { distance: 1, neighbors: [0, 3] },
    Site { distance: 2, neighbors: [1, 2, 4] },
    Site { distance: 3, neighbors: [3] },
  ]

  Marsh(sites, faults, random.new(1))
}

// Each digit of a total says how many times one sensor was counted.
const digits: List<Reading> = [1, 10, 100, 1000]

fn Outcome.total_and_missing(self) -> (Int, List<NodeId>) {
  (@report.sum.total, @report.missing.list())
}

fn Outcome.happenings_at(self, node: NodeId) -> List<Happening> {
  @events.filter(event => event.node == node).map(event => event.happening)
}

test "on a calm network everyone is counted by the first roll call" {
  var marsh = diamond()
  outcome = marsh.run_round(digits, [], 100)
  expect outcome.total_and_missing() == (1111, [])
  expect outcome.happenings_at(base_id) is [:called_roll(4)]
}

test "a parent dies after passing a reading on, and its child counts once under a new parent" {
  var marsh = diamond()
  outcome = marsh.run_round(digits, [Crash { node: 1, at: 7, downtime: 500 }], 100)
  expect outcome.happenings_at(3) is [:picked_parent(1), :lost_parent(1), :picked_parent(2)]
  expect outcome.total_and_missing() == (1111, [])
}

test "whichever node crashes and whenever, everyone counts once after it restarts" {
  var marsh = diamond()
  crash = Crash { node: each(0..5), at: each(0..40), downtime: each(1, 30) }
  expect marsh.run_round(digits, [crash], 150).total_and_missing() == (1111, [])
}

test "a dead sensor is missing, with those that it cuts off, until it restarts" {
  var marsh = diamond()
  crash = Crash { node: 3, at: 0, downtime: 200 }
  expect marsh.run_round(digits, [crash], 100).total_and_missing() == (11, [3, 4])
  expect marsh.run_round(digits, [], 100).total_and_missing() == (11, [3, 4])
  expect marsh.run_round(digits, [], 100).total_and_missing() == (1111, [])
}

test "a base station that's down at the deadline reports what it saved" {
  (at, total) = each((0, 0), (20, 0), (60, 1111))
  var marsh = diamond()
  outcome = marsh.run_round(digits, [Crash { node: base_id, at, downtime: 500 }], 100)
  expect outcome.report.sum.total == total
}

test "sums that straggle into the next round are refused" {
  var marsh = diamond(Faults { late: 50, late_by: 200 })
  _ = marsh.run_round([5, 50, 500, 5000], [], 100)
  outcome = marsh.run_round(digits, [], 1000)
  expect outcome.events.any(event => event.happening is :refused_round(_, 1))
  expect outcome.total_and_missing() == (1111, [])
}
