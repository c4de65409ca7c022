// Helpers for the tests of the nodes' rules.
import bitset { BitSet }
import ./messages { RollCall }
import ./rainfall { NodeId, Reading, RoundNumber }
import ./sums { Sum }

// Sensor 1 reads 1, sensor 2 reads 10, and so on, so each digit of a total says how many times one
// sensor was counted.
pub fn reading_of(sensor: NodeId) -> Reading { Reading(10.pow(sensor - 1)) }

pub fn sum_of(sensors: [NodeId], round: RoundNumber = 1) -> Sum {
  var sum = Sum.empty(round)
  for sensor in sensors { sum.merge(Sum.of_reading(round, sensor, reading_of(sensor))) }
  sum
}

pub fn roll_call_of(number: Int, counted: [NodeId], round: RoundNumber = 1) -> RollCall {
  RollCall { round, number, counted: Frozen.of(BitSet.of(counted)) }
}
