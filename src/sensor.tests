import ./samples { roll_call_of, sum_of, telltale_reading }

fn sensor_three(named_parent: NodeId? = none) -> Sensor {
  Sensor(3, 300, named_parent, 1, telltale_reading(3))
}

fn beacon_at(distance: Int, roll_call: RollCall = RollCall.first(1)) -> Message {
  :beacon(Beacon { distance, roll_call })
}

// The parent and the total of each sum that it sends at this time.
fn Sensor.sums_sent(edit self, now: Tick) -> List<(NodeId, Int)> {
  @tick(now).filter_map(send => if send is :to_parent(id, sum) { (id, sum.total) } else { none })
}

test "a sensor sends its parent its own reading and its children's, once a period" {
  var sensor = sensor_three()
  sensor.receive(0, 1, beacon_at(100))
  expect sensor.sums_sent(0) == [(1, 100)]

  sensor.receive(1, 4, :sum(sum_of([4, 5]), 1))
  expect sensor.tick(4).is_empty()
  expect sensor.sums_sent(5) == [(1, 11100)]
  expect sensor.sums_sent(10) == [(1, 11100)]
}

test "a neighbor that's no closer, or is in another round, isn't taken as a parent" {
  var sensor = sensor_three()
  sensor.receive(0, 1, each(beacon_at(300), beacon_at(301), beacon_at(100, RollCall.first(0))))
  expect sensor.parent is none
  expect sensor.tick(0).is_empty()
}

test "a parent is kept while it's heard, and replaced when it goes quiet" {
  var sensor = sensor_three()
  sensor.receive(0, 2, beacon_at(200))
  sensor.receive(10, 2, beacon_at(200))
  sensor.receive(25, 1, beacon_at(100))
  expect sensor.sums_sent(44) == [(2, 100)]

  expect sensor.tick(45).is_empty() and sensor.parent is none
  expect sensor.tick(55).is_empty()

  sensor.receive(56, 1, beacon_at(100))
  expect sensor.sums_sent(56) == [(1, 100)]
}

test "a counted sensor passes on the roll call, and only its children's readings" {
  var sensor = sensor_three()
  sensor.receive(0, 1, beacon_at(100, roll_call_of(1, [1, 3])))
  expect sensor.tick(0) is [:to_neighbors(beacon)]
    and beacon.distance == 300
    and beacon.roll_call.counted.list() == [1, 3]

  sensor.receive(1, 4, :sum(sum_of([4]), 1))
  expect sensor.sums_sent(5) == [(1, 1000)]
}

test "a sensor's own reading isn't added again if it comes back" {
  var sensor = sensor_three()
  sensor.receive(0, 1, beacon_at(100))
  sensor.receive(0, 4, :sum(sum_of([3, 4]), 0))
  expect sensor.sums_sent(0) == [(1, 100)]
}

test "a child that has moved away leaves its old parent's sum" {
  var sensor = sensor_three()
  sensor.receive(0, 4, :sum(sum_of([4]), 0))
  sensor.receive(30, 1, beacon_at(100))
  expect sensor.sums_sent(30) == [(1, 1100)]
  expect sensor.sums_sent(35) == [(1, 100)]
}

test "a sensor moves to its named parent at once, with its children's sums, and sends when it's due" {
  var sensor = sensor_three(named_parent: 2)
  sensor.receive(0, 1, beacon_at(100))
  sensor.receive(0, 4, :sum(sum_of([4]), 0))
  expect sensor.sums_sent(0) == [(1, 1100)]

  sensor.receive(2, 2, beacon_at(200))
  expect sensor.parent?.id == 2
  for now in 2..5 { expect sensor.tick(now).is_empty() }
  expect sensor.sums_sent(5) == [(2, 1100)]
}

test "a named parent is only left when it goes quiet, and is taken again when it's back" {
  var sensor = sensor_three(named_parent: 2)
  sensor.receive(0, 2, beacon_at(200))
  sensor.receive(34, 1, beacon_at(100))
  expect sensor.sums_sent(34) == [(2, 100)]
  expect sensor.tick(35).is_empty() and sensor.parent is none

  sensor.receive(40, 1, beacon_at(100))
  sensor.receive(40, 0, beacon_at(0))
  expect sensor.sums_sent(40) == [(1, 100)]

  sensor.receive(45, 2, beacon_at(200))
  expect sensor.sums_sent(45) == [(2, 100)]
}

test "a named parent that's no closer, or is in another round, isn't taken" {
  var sensor = sensor_three(named_parent: 2)
  offer = each(beacon_at(300), beacon_at(301), beacon_at(200, RollCall.first(0)))
  sensor.receive(0, 2, offer)
  expect sensor.parent is none

  sensor.receive(1, 1, beacon_at(100))
  sensor.receive(2, 2, offer)
  expect sensor.parent?.id == 1
}
