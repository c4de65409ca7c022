// What the gauges really measured. No node sees more of it than its own reading, and it's what
// the claims judge every sum against.
import bitset { BitSet }
import ./by_sensor { BySensor }

// The base station is node 0, and the sensors are numbered from 1.
pub type NodeId = Size
pub const base_id = 0

pub type RoundNumber = Size

// Tenths of a millimeter. Whole numbers give the same total in whatever order they're added.
pub type Reading = u32

// What one gauge does in one round.
pub type Gauge =
  | reads(Reading)
  | blank  // It gives no reading, but its radio still relays for others.
  | off    // It's down for the whole round.

pub fn Gauge.reading(self) -> Reading? {
  if self is :reads(reading) { reading } else { none }
}

// One round's gauges.
pub data Rainfall { round: RoundNumber, gauges: BySensor<Gauge> }

pub spec fn Rainfall.reading_of(self, sensor: Int) -> Reading? {
  if @gauges.get(sensor) is some(:reads(reading)) { reading } else { none }
}

// Goes down the roster, and adds each sensor's reading once if it's in the set.
pub spec fn Rainfall.total_of(self, sensors: BitSet) -> Int {
  range_list(1, @gauges.count() + 1).sum(id => @share(sensors, id))
}

spec fn Rainfall.share(self, sensors: BitSet, id: Int) -> Int {
  if @reading_of(id) is some(reading) and sensors.has(id) { Int(reading) } else { 0 }
}

pub proof fn total_of_one(rain: Rainfall, sensors: BitSet, sensor: NodeId) {
  require every id: Int { sensors.has(id) == (id == sensor) }
  claim if rain.reading_of(sensor) is some(reading) { rain.total_of(sensors) == reading }

  if rain.reading_of(sensor) is none { return }

  // Everyone else's share is 0.
  spec roster = range_list(1, rain.gauges.count() + 1)
  sum_without(roster, sensor - 1, id => rain.share(sensors, id))
}

pub proof fn total_of_union(rain: Rainfall, left: BitSet, right: BitSet, both: BitSet) {
  require every id: Int { not (left.has(id) and right.has(id)) }
  require every id: Int { both.has(id) == (left.has(id) or right.has(id)) }
  claim rain.total_of(both) == rain.total_of(left) + rain.total_of(right)
}
