// Partial sums. Only this module can write one's fields, so `merge` is the only way to add
// readings.
import bitset { BitSet }
import ./rainfall { NodeId, Rainfall, Reading, RoundNumber }

pub type Sum {
  pub readonly round: RoundNumber,
  pub readonly contributors: BitSet,
  pub readonly total: Int,
}

// If the sum is of this rainfall's round, it names only sensors that gave a reading, and holds each
// one's reading exactly once and nothing else.
pub spec fn Sum.agrees_with(self, rain: Rainfall) -> Bool {
  if @round == rain.round {
    @total == rain.total_of(@contributors) and every id: Int {
      if @contributors.has(id) { rain.reading_of(id) is not none }
    }
  } else {
    true
  }
}

pub fn Sum.empty(round: RoundNumber) -> Sum {
  claim result.round == round
  claim every id: Int { not result.contributors.has(id) }
  claim every rain: Rainfall { result.agrees_with(rain) }

  Sum { round, contributors: BitSet.new(), total: 0 }
}

pub fn Sum.of_reading(round: RoundNumber, sensor: NodeId, reading: Reading) -> Sum {
  claim result.round == round and result.total == reading
  claim every id: Int { result.contributors.has(id) == (id == sensor) }
  claim every rain: Rainfall {
    if rain.reading_of(sensor) == reading { result.agrees_with(rain) }
  } by {
    rainfall.total_of_one(rain, result.contributors, sensor)
  }

  Sum { round, contributors: BitSet.of([sensor]), total: reading }
}

pub spec fn Sum.extends(self, earlier: Sum) -> Bool {
  @round == earlier.round and every id: Int {
    if earlier.contributors.has(id) { @contributors.has(id) }
  }
}

// It shares a sensor with `total`, or has none.
pub spec fn Sum.has_nothing_to_add(self, total: Sum) -> Bool {
  @contributors.is_empty() or @contributors.has_any(total.contributors)
}

pub fn Sum.count(self) -> Size { @contributors.count() }

pub fn Sum.overlaps(self, sensors: BitSet) -> Bool { @contributors.has_any(sensors) }

// Adds `other` if that's safe, and returns whether it did.
pub fn Sum.merge(edit self, other: Sum) -> ignorable Bool {
  // Sums are added exactly when they're of one round and have no contributor in common.
  claim result
    == (old @round == other.round and every id: Int {
      not ((old @contributors).has(id) and other.contributors.has(id))
    })

  claim if result { @total == old @total + other.total } else { identical(self, old self) }
  claim @round == old @round
  claim every id: Int {
    @contributors.has(id)
      == ((old @contributors).has(id) or (result and other.contributors.has(id)))
  }

  // Whatever the gauges read, no reading is doubled, dropped or taken from another round.
  claim every rain: Rainfall {
    if (old self).agrees_with(rain) and other.agrees_with(rain) { @agrees_with(rain) }
  } by {
    // The totals of two sets add up to their union's because they have nobody in common.
    if result {
      rainfall.total_of_union(rain, old @contributors, other.contributors, @contributors)
    }
  }

  if other.round != @round or @overlaps(other.contributors) { return false }
  @contributors.add_all(other.contributors)
  @total += other.total
  true
}
