// Finds the named parents that can never be taken, whatever the faults and the readings.
import bitset { BitSet }
import ./chains { has_chain }
import ./layout { Site }
import ./rainfall { NodeId }

pub table Obstacle | words: Str {
  no_closer        | "that's no closer to the base"
  no_chain         | "that has no chain to the base"
}

pub data UnusableParent { sensor: NodeId, parent: NodeId, obstacle: Obstacle }

pub fn unusable_parents(sites: [Site]) -> List<UnusableParent> {
  proved require layout.is_sound(sites)

  // A sensor is listed exactly when its named parent is no closer or has no chain.
  claim every id, site in sites {
    result.any(found => found.sensor == id)
      == (site.named_parent is some(named)
        and (sites[named].distance >= site.distance or not has_chain(named, sites, BitSet.new())))
  }

  // Each comes once, in the roster's order, with the parent that it names and the first obstacle.
  claim every at in 1..result.size { result[at - 1].sensor < result[at].sensor }
  claim every found in result {
    sites[found.sensor].named_parent == found.parent
      and (found.obstacle is :no_closer)
        == (sites[found.parent].distance >= sites[found.sensor].distance)
  }

  hops = chains.shortest(sites, BitSet.new())
  var unusable = List<UnusableParent>()
  for sensor, site in sites {
    // Each parent that's been looked up is on the map.
    invariant every id in 0..sensor {
      if sites[id].named_parent is some(named) { named < sites.size }
    }

    invariant every found in unusable { found.sensor < sensor and found.parent < sites.size }

    parent = site.named_parent else continue
    if sites[parent].distance >= site.distance {
      unusable.push(UnusableParent { sensor, parent, obstacle: :no_closer })
    } else if hops[parent] is none {
      unusable.push(UnusableParent { sensor, parent, obstacle: :no_chain })
    }
  }

  unusable
}
