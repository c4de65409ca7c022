// Sensor 3 has a chain through 1 and another through 2. Sensor 4 hears nobody.
fn reason_of(sensor: NodeId, gauge: Gauge, was_down: [NodeId]) -> Reason {
  sites: List<Site> = [
    Site { distance: 0, neighbors: [1, 2] },
    Site { distance: 1, neighbors: [0, 3] },
    Site { distance: 1, neighbors: [0, 3] },
    Site { distance: 2, neighbors: [1, 2] },
    Site { distance: 3, neighbors: [] },
  ]

  var gauges = BySensor.filled_by(4, _ => Gauge.reads(0))
  gauges.at(sensor) = gauge
  explain([sensor], sites, gauges, BitSet.of(was_down))[0].reason
}

test reason_of {
  4, :blank, [0, 4]       => :no_reading
  3, :blank, [0, 1, 2, 3] => :no_reading
  4, :off, [0, 4]         => :out_of_reach
  3, :off, [0, 1, 2, 3]   => :down
  3, :reads(0), [3]       => :down
  3, :reads(0), [0, 1, 2] => :cut_off
  3, :reads(0), [0, 1]    => :base_down
  1, :reads(0), [0]       => :base_down
  3, :reads(0), [2]       => :late
  1, :reads(0), [2, 3, 4] => :late
}
