// Helpers for the tests of the nodes' rules, of whole marshes and of the files.
import bitset { BitSet }
import random { Rng }
import ./by_sensor { BySensor }
import ./layout { Site }
import ./messages { RollCall }
import ./network { happens }
import ./rainfall { Gauge, NodeId, Reading, RoundNumber, base_id }
import ./sheet { Flaw }
import ./sums { Sum }

// Sensor 1 reads 1, sensor 2 reads 10, and so on, so each digit of a total says how many times one
// sensor was counted. A reading only has room for 10 such digits, but for 32 in radix 2. `shift`
// moves each sensor on by so many digits, to tell one round's readings from another's.
pub fn telltale_reading(sensor: NodeId, radix: Int = 10, shift: Int = 0) -> Reading {
  Reading(radix.pow((sensor - 1 + shift) % 32))
}

pub fn telltale_gauges(sensors: Size, radix: Int = 10, shift: Int = 0) -> BySensor<Gauge> {
  BySensor.filled_by(sensors, id => :reads(telltale_reading(id, radix, shift)))
}

pub fn gauges_of(amounts: [Reading]) -> BySensor<Gauge> {
  BySensor { in_order: amounts.map(amount => :reads(amount)) }
}

pub fn sum_of(sensors: [NodeId], round: RoundNumber = 1) -> Sum {
  var sum = Sum.empty(round)
  for sensor in sensors {
    sum.merge(Sum.of_reading(round, sensor, telltale_reading(sensor)))
  }

  sum
}

pub fn roll_call_of(number: Int, counted: [NodeId], round: RoundNumber = 1) -> RollCall {
  RollCall { round, number, counted: Frozen.of(BitSet.of(counted)) }
}

// Any map at all, with ties in distance, dead ends and islands.
pub fn tangle(sensors: Size, edit rng: Rng) -> List<Site> {
  var sites: List<Site> = [Site { distance: 0, neighbors: [] }]
  for id in 1..=sensors {
    sites.push(Site { distance: rng.between(id / 2 + 1, id + 1), neighbors: [] })
    for other in 0..id {
      if not happens(if id - other <= 3 { 75 } else { 5 }, edit rng) { continue }
      sites[id].neighbors.push(other)
      sites[other].neighbors.push(id)
    }
  }

  sites
}

// Has most sensors name one of their neighbors, whether or not it's closer.
pub fn name_parents(edit sites: List<Site>, edit rng: Rng) {
  for edit site in sites[1..] {
    if happens(80, edit rng) { site.named_parent = rng.choice(site.neighbors) }
  }
}

// The sensors that are dead, or have no chain of live, ever closer neighbors to the base station.
// --why would call each of them down, cut off or out of reach.
pub fn disconnected(sites: [Site], dead: [NodeId]) -> List<Int> {
  ids = List.filled_by(sites.size, id => id)
  var connected = Set.of([base_id])
  for id in ids.sorted_by(each => sites[each].distance) {
    has_parent = sites[id].neighbors.any(other => {
      connected.has(other) and sites[other].distance < sites[id].distance
    })

    if has_parent and not dead.has(id) { connected.add(id) }
  }

  ids.filter(id => not connected.has(id))
}

// Returns the line and the problem for which `read_file` refuses a file.
pub fn refusal_of<T>(read_file: fn() -> T fails Flaw) -> (Size?, Text) {
  _ = read_file() catch flaw { return (flaw.line, flaw.problem) }
  panic("it was accepted")
}
