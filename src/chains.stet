// A chain leads from a sensor to the base station, each hop to a strictly closer neighbor. No node
// knows of them: they set the default deadline, explain who's missing, and show which named
// parents are of no use.
import bitset { BitSet }
import ./layout { Site, is_closer_neighbor }
import ./rainfall { NodeId, base_id }

// This node has a chain of at most this many hops, which passes through no sensor in `down`.
pub spec fn has_chain_within(hops: Int, id: Int, sites: [Site], down: BitSet) -> Bool {
  if hops <= 0 { return hops == 0 and id == base_id }
  id == base_id or any next in 0..sites.size {
    can_hop(id, next, sites, down) and has_chain_within(hops - 1, next, sites, down)
  }
}

pub spec fn has_chain(id: Int, sites: [Site], down: BitSet) -> Bool {
  any hops: Int { has_chain_within(hops, id, sites, down) }
}

spec fn can_hop(id: Int, next: Int, sites: [Site], down: BitSet) -> Bool {
  is_closer_neighbor(next, id, sites) and (next == base_id or not down.has(next))
}

// The node has a chain of this length and none that's shorter. For none, it has no chain at all.
spec fn is_shortest(length: Size?, id: Int, sites: [Site], down: BitSet) -> Bool {
  every hops: Int {
    has_chain_within(hops, id, sites, down) == (length is some(fewest) and fewest <= hops)
  }
}

// Returns the hops in each node's shortest chain that passes through no sensor in `down`, or none
// if it has no such chain. The list starts with the base station's 0.
pub fn shortest(sites: [Site], down: BitSet) -> List<Size?> {
  proved require layout.is_sound(sites)
  claim result.size == sites.size
  claim every id in 0..sites.size { is_shortest(result[id], id, sites, down) }
  claim every id in 0..sites.size { (result[id] is not none) == has_chain(id, sites, down) } by {
    if result[id] is some(hops) { prove has_chain_within(hops, id, sites, down) }
  }

  // Working outward settles each node's closer neighbors before it.
  var outward = List.filled_by(sites.size, id => NodeId(id))
  outward.sort_by_int(id => sites[id].distance)

  var lengths: List<Size?> = List.filled(sites.size, none)
  for at, id in outward {
    // Each node is either still to come or settled.
    invariant every node in 0..sites.size {
      outward[at..].has(node) or is_shortest(lengths[node], node, sites, down)
    }

    lengths[id] = fewest_hops(id, sites, down, lengths)
  }

  lengths
}

fn fewest_hops(id: NodeId, sites: [Site], down: BitSet, lengths: [Size?]) -> Size? {
  proved require layout.is_sound(sites) and id < sites.size and lengths.size == sites.size
  proved require every next in 0..sites.size {
    if sites[next].distance < sites[id].distance { is_shortest(lengths[next], next, sites, down) }
  }

  claim is_shortest(result, id, sites, down)

  if id == base_id { return 0 }

  var fewest: Size? = none
  for at, next in sites[id].neighbors {
    invariant every hops: Int {
      (fewest is some(best) and best <= hops) == any tried in sites[id].neighbors[..at] {
        can_hop(id, tried, sites, down) and has_chain_within(hops - 1, tried, sites, down)
      }
    }

    if sites[next].distance >= sites[id].distance { continue }
    if next != base_id and down.has(next) { continue }
    onward = lengths[next] else continue
    fewest = if fewest is some(hops) { min(hops, onward + 1) } else { onward + 1 }
  }

  fewest
}

// The hops in the longest of the sensors' shortest chains, or 0 if no sensor has a chain.
pub fn depth(sites: [Site]) -> Size {
  proved require layout.is_sound(sites)
  claim any id in 0..sites.size { is_shortest(result, id, sites, BitSet.new()) }
  claim every id in 0..sites.size {
    if has_chain(id, sites, BitSet.new()) { has_chain_within(result, id, sites, BitSet.new()) }
  }

  var deepest: Size = 0
  for length in shortest(sites, BitSet.new()) {
    if length is some(hops) { deepest = max(deepest, hops) }
  }

  deepest
}
