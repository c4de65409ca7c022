// Why a sensor is missing. This looks back at a round that's over, so it can't change a total.
import bitset { BitSet }
import ./by_sensor { BySensor }
import ./chains { has_chain }
import ./layout { Site }
import ./rainfall { Gauge, NodeId, base_id }

// A sensor gets the first of these that's true.
pub table Reason | words: Str {
  no_reading     | "no reading"
  out_of_reach   | "out of reach"
  down           | "down"
  cut_off        | "cut off"
  base_down      | "base down"
  late           | "late"
}

pub data Absence { sensor: NodeId, reason: Reason }

pub spec fn Reason.is_true_of(
  self,
  sensor: Int,
  sites: [Site],
  gauges: BySensor<Gauge>,
  was_down: BitSet,
) -> Bool {
  match self {
    :no_reading => gauges.get(sensor) is some(:blank)
    :out_of_reach => not has_chain(sensor, sites, BitSet.new())
    :down => was_down.has(sensor)
    :cut_off => not has_chain(sensor, sites, was_down)
    :base_down => was_down.has(base_id)
    :late => true
  }
}

// `was_down` has the nodes that were down at any time in the round.
pub fn explain(
  missing: [NodeId],
  sites: [Site],
  gauges: BySensor<Gauge>,
  was_down: BitSet,
) -> List<Absence> {
  proved require layout.is_sound(sites)

  // Each missing sensor gets one reason, in the same order. It's true, and no earlier one is.
  claim result.size == missing.size
    and every at, absence in result { absence.sensor == missing[at] }
  claim every absence in result {
    absence.reason.is_true_of(absence.sensor, sites, gauges, was_down) and every earlier: Reason {
      if Int(earlier) < Int(absence.reason) {
        not earlier.is_true_of(absence.sensor, sites, gauges, was_down)
      }
    }
  }

  any_chain = chains.shortest(sites, BitSet.new())
  working_chain = chains.shortest(sites, was_down)
  missing.map(sensor => {
    reason: Reason = if gauges.at(sensor) is :blank {
      :no_reading
    } else if any_chain[sensor] is none {
      :out_of_reach
    } else if was_down.has(sensor) {
      :down
    } else if working_chain[sensor] is none {
      :cut_off
    } else if was_down.has(base_id) {
      :base_down
    } else {
      :late
    }

    Absence { sensor, reason }
  })
}
