import ./samples { sum_of }

fn line_for(counted: [NodeId], missing: [NodeId]) -> Text {
  report_line(Report { sum: sum_of(counted), missing: BitSet.of(missing) })
}

test line_for {
  [1], []        => "round 1: 0.1 mm from 1 of 1 sensor, complete"
  [2, 4], [3, 1] => "round 1: 101.0 mm from 2 of 4 sensors, missing 1 3"
  [], [1, 2]     => "round 1: 0.0 mm from 0 of 2 sensors, missing 1 2"
}
