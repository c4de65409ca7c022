import ./samples { sum_of }

fn base_of_four() -> Base { Base(BitSet.of([1, 2, 3, 4]), 1) }

fn Base.total_and_missing(self) -> (Int, List<NodeId>) {
  report = @report()
  (report.sum.total, report.missing.list())
}

fn Base.counted_in_beacon(edit self, now: Tick) -> List<NodeId> {
  beacon = @tick(now) else panic("a beacon is due")
  beacon.roll_call.counted.list()
}

test "with nothing heard, everyone is missing" {
  expect base_of_four().total_and_missing() == (0, [1, 2, 3, 4])
}

test "a reading that comes through an old parent and a new one counts once" {
  var base = base_of_four()
  base.receive(0, 1, :sum(sum_of([1, 4]), 0))
  base.receive(0, 2, :sum(sum_of([2, 3, 4]), 0))
  expect base.total_and_missing() == (1110, [1])

  // The roll call tells the old parent to send its own reading alone.
  expect base.counted_in_beacon(settled_after) == [2, 3, 4]
  base.receive(20, 1, :sum(sum_of([1, 4]), 20))
  base.receive(21, 1, :sum(sum_of([1]), 21))
  base.receive(22, 1, :sum(sum_of([1]), 22))
  expect base.total_and_missing() == (1111, [])
}

test "last round's sum doesn't stand in for a missing sensor" {
  var base = base_of_four()
  expect base.receive(0, 1, :sum(sum_of([1], round: 0), 0)) == :other_round
  expect base.total_and_missing() == (0, [1, 2, 3, 4])
}

test "the roll isn't called while the total is growing" {
  var base = base_of_four()
  base.receive(0, 1, :sum(sum_of([1]), 0))
  base.receive(10, 1, :sum(sum_of([1, 2]), 10))
  expect base.counted_in_beacon(settled_after).is_empty()
  expect base.counted_in_beacon(10 + settled_after) == [1, 2]
}

test "a dry gauge is counted, and saved by a roll call" {
  var base = base_of_four()
  base.receive(0, 2, :sum(Sum.of_reading(1, 2, 0), 0))
  expect base.total_and_missing() == (0, [1, 3, 4])
  expect base.counted_in_beacon(settled_after) == [2]
}

test "beacons go out every 5 ticks, and the roll is called after 15 with no growth" {
  var base = base_of_four(), counts = List<(Tick, Int)>()
  base.receive(0, 1, :sum(sum_of([1]), 0))
  for now in 0..20 {
    if base.tick(now) is some(beacon) { counts.push((now, beacon.roll_call.counted.count())) }
  }

  expect counts == [(0, 0), (5, 0), (10, 0), (15, 1)]
}

test "a large sum that overlaps two small ones doesn't shrink the total" {
  var base = base_of_four()
  base.receive(0, 1, :sum(sum_of([1, 3]), 0))
  base.receive(0, 2, :sum(sum_of([2, 4]), 0))
  base.receive(5, 1, :sum(sum_of([1, 3, 4]), 5))
  expect base.total_and_missing() == (1111, [])
}

test "a sum that overlaps nothing in the total is added, even if the total's parts are gone" {
  var base = base_of_four()
  base.receive(0, 1, :sum(sum_of([1, 3, 4]), 0))

  // Sensor 1 has restarted, and forgotten its children.
  base.receive(5, 1, :sum(sum_of([1]), 5))
  base.receive(6, 2, :sum(sum_of([2]), 6))
  expect base.total_and_missing() == (1111, [])
}

test "a crash keeps what a roll call counted, and the rest can be sent again" {
  var base = base_of_four()
  base.receive(0, 1, :sum(sum_of([1, 3]), 0))
  expect base.counted_in_beacon(settled_after) == [1, 3]
  base.receive(20, 2, :sum(sum_of([2]), 20))

  base.crash()
  expect base.total_and_missing() == (101, [2, 4])
  expect base.counted_in_beacon(30) == [1, 3]

  base.receive(31, 1, :sum(sum_of([1, 3]), 31))
  base.receive(31, 2, :sum(sum_of([2]), 31))
  expect base.total_and_missing() == (111, [4])
  expect base.tick(31 + settled_after) is some(beacon) and beacon.roll_call.number == 2
}

test "whatever sums arrive, the total never shrinks, and takes each that doesn't overlap it" (
  arrivals: List<(u8, u8)>,
) {
  roster = BitSet.of([1, 2, 3, 4, 5, 6, 7, 8])
  var base = Base(roster, 1)
  for now, (child, bits) in arrivals {
    sum = sum_of(roster.list().filter(id => ((bits >> (id - 1)) & 1) == 1))
    before = copy base.best
    base.receive(now, 1 + child % 3, :sum(sum, now))
    _ = base.tick(now)

    gain = if sum.overlaps(before.contributors) { 0 } else { sum.count() }
    expect base.best.count() >= before.count() + gain
  }
}
