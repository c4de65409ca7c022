// Where the nodes stand on any map, and which can hear each other.
import ./rainfall { NodeId, base_id }

// `distance` is only for comparing nodes, and is 0 for the base station. A sensor's is the square
// of its meters from there, which keeps it exact, and on the user's own map it's that plus 1.
pub data Site { distance: Int, neighbors: List<NodeId>, named_parent: NodeId? = none }

pub data Point { x: Int, y: Int }

pub fn Point.squared_distance(self, other: Point) -> Int {
  claim result == squared_gap(self, other)

  (@x - other.x).pow(2) + (@y - other.y).pow(2)
}

pub fn Point.is_in_range(self, other: Point, range: Int) -> Bool {
  claim result == (squared_gap(self, other) <= range * range)

  @squared_distance(other) <= range * range
}

// The base station is at distance 0, and each node is a neighbor of its own neighbors.
pub spec fn is_sound(sites: [Site]) -> Bool {
  sites.size > 0 and sites[base_id].distance == 0 and every id, site in sites {
    every other in site.neighbors { other < sites.size and sites[other].neighbors.has(id) }
  }
}

pub spec fn are_neighbors(id: Int, other: Int, sites: [Site]) -> Bool {
  0 <= id < sites.size
    and 0 <= other < sites.size
    and sites[id].neighbors.has(other)
    and sites[other].neighbors.has(id)
}

pub spec fn is_closer_neighbor(other: Int, id: Int, sites: [Site]) -> Bool {
  are_neighbors(id, other, sites) and sites[other].distance < sites[id].distance
}

pub spec fn has_closer_neighbor(id: Int, sites: [Site]) -> Bool {
  any other in 0..sites.size { is_closer_neighbor(other, id, sites) }
}

// Returns a site for each point. The first is the base station's, and radios reach `range` meters.
pub fn sites_of_map(points: [Point], named_parents: [NodeId?], range: Int) -> List<Site> {
  require points.size > 0 and named_parents.size == points.size
  claim result.size == points.size and is_sound(result)
  claim every id, site in result { site.named_parent == named_parents[id] }

  // The base station is closer than any sensor, and sensors compare by their true distances.
  claim every id in 1..result.size {
    result[base_id].distance < result[id].distance and every other in 1..result.size {
      (result[other].distance < result[id].distance)
        == (squared_gap(points[other], points[base_id]) < squared_gap(points[id], points[base_id]))
    }
  }

  // A node's neighbors are exactly the nodes in range.
  claim every id, site in result {
    every other: NodeId {
      site.neighbors.has(other) == can_hear(id, other, points, range)
    }
  }

  // The 1 keeps a sensor on the base station's own spot from tying with it.
  List.filled_by(points.size, id => Site {
    distance: if id == base_id { 0 } else { points[id].squared_distance(points[base_id]) + 1 },
    neighbors: neighbors_among_all(id, points, range),
    named_parent: named_parents[id],
  })
}

// A map's points may be anywhere, so this tries them all. src/grid.stet has a faster search for its
// own.
fn neighbors_among_all(id: Int, points: [Point], range: Int) -> List<NodeId> {
  require 0 <= id < points.size
  claim every other: NodeId { result.has(other) == can_hear(id, other, points, range) }

  var neighbors = List<NodeId>()
  for other, point in points {
    if other != id and point.is_in_range(points[id], range) { neighbors.push(other) }
  }

  neighbors
}

pub spec fn squared_gap(a: Point, b: Point) -> Int {
  (a.x - b.x) * (a.x - b.x) + (a.y - b.y) * (a.y - b.y)
}

pub spec fn can_hear(id: Int, other: Int, points: [Point], range: Int) -> Bool {
  0 <= id < points.size
    and 0 <= other < points.size
    and other != id
    and squared_gap(points[id], points[other]) <= range * range
}
