import ./samples { sum_of }

fn numbers(sensors: Size) -> BySensor<Text> { BySensor.filled_by(sensors, id => "{id}") }

fn line_for(counted: [NodeId], missing: [NodeId]) -> Text {
  report_line(
    "1",
    Report { sum: sum_of(counted), missing: BitSet.of(missing) },
    numbers(counted.size + missing.size),
  )
}

test line_for {
  [1], []        => "round 1: 0.1 mm from 1 of 1 sensor, complete"
  [2, 4], [3, 1] => "round 1: 101.0 mm from 2 of 4 sensors, missing 1 3"
  [], [1, 2]     => "round 1: 0.0 mm from 0 of 2 sensors, missing 1 2"
}

test "every missing sensor is named, however many there are" {
  var missing = List<NodeId>(), names = ""
  for id in 2..=20_000 {
    missing.push(id)
    names.add(" {id}")
  }

  expect line_for([1], missing) == "round 1: 0.1 mm from 1 of 20000 sensors, missing{names}"
}

fn line_at_nine(node: NodeId, happening: Happening) -> Text {
  event_line(Event { at: 9, node, happening }, numbers(5))
}

test line_at_nine {
  0, :crashed             => "  tick 9: the base crashes"
  3, :restarted           => "  tick 9: sensor 3 restarts"
  3, :picked_parent(0)    => "  tick 9: sensor 3 picks the base as its parent"
  3, :lost_parent(2)      => "  tick 9: sensor 3 gives up on sensor 2, which has gone quiet"
  3, :refused_round(4, 1) => "  tick 9: sensor 3 refuses sensor 4's sum from round 1"
  0, :called_roll(7)      => "  tick 9: the base calls the roll with 7 counted"
}

expect line_at_nine(3, :found_overlap(4, BitSet.of([5, 4])))
  == "  tick 9: sensor 3 won't add sensor 4's sum of [4 5] to one that it overlaps"

expect traffic_line(Traffic { sent: 4, lost: 3, repeated: 2, late: 1 })
  == "  messages: 4 sent, 3 lost, 2 repeated, 1 late"

fn line_of_gauge(sensor: NodeId, gauge: Gauge) -> Text { reading_line(sensor, gauge, numbers(5)) }

test line_of_gauge {
  3, :reads(0)   => "  sensor 3 reads 0.0 mm"
  3, :reads(125) => "  sensor 3 reads 12.5 mm"
  3, :blank      => "  sensor 3 has no reading"
  3, :off        => "  sensor 3 has no reading"
}
