// Makes up a marsh, for a run that has no map.
import random { Rng }
import ./layout { Point, Site, can_hear, has_closer_neighbor, is_sound, squared_gap }
import ./rainfall { NodeId, base_id }

// A made-up marsh is a square of cells, with the base station at one corner and a sensor somewhere
// in each other cell. These are in meters. The range covers any two cells that touch, so every
// sensor has a neighbor that's closer to the base station.
const cell_width = 100
const max_offset = 40
const radio_range = 200

// No radio reaches further than this many cells.
const reach = (radio_range + max_offset) / cell_width

// The number of cells along one side.
pub fn width_for(sensors: Size) -> Int { sensors.isqrt() + 1 }

// Makes up a marsh, and returns each node's site, starting with the base station's.
pub fn scatter(sensors: Size, edit rng: Rng) -> List<Site> {
  claim result.size == sensors + 1 and is_sound(result)
  claim every id in 1..result.size { has_closer_neighbor(id, result) }

  width = width_for(sensors)
  points = List.filled_by(sensors + 1, id => place(id, width, edit rng))
  sites = sites_of_grid(points, width)
  prove every id in 1..sites.size { has_closer_neighbor(id, sites) } by {
    inward_is_closer(id, points, width)
  }

  sites
}

fn place(id: Int, width: Int, edit rng: Rng) -> Point {
  claim if id >= 0 and width > 0 { is_in_cell(result, id, width) }
  claim if id == base_id { result == Point { x: 0, y: 0 } }

  if id == base_id { return Point { x: 0, y: 0 } }
  Point {
    x: id % width * cell_width + rng.between(0, max_offset),
    y: id / width * cell_width + rng.between(0, max_offset),
  }
}

// This is the grid's `layout.sites_of_map`. That one tries every pair of nodes, which is too slow
// for a large marsh. Here each point is known to be in its own cell, so few pairs need trying, and
// no sensor can share the base station's spot.
fn sites_of_grid(points: [Point], width: Int) -> List<Site> {
  proved require width > 0 and points.size > 0
  proved require every id, point in points { is_in_cell(point, id, width) }
  claim result.size == points.size

  // Each site's distance is its true one, and its neighbors are exactly the nodes in radio range.
  claim every id, site in result { site.distance == squared_gap(points[id], points[base_id]) }
  claim every id, site in result {
    every other: NodeId {
      site.neighbors.has(other) == can_hear(id, other, points, radio_range)
    }
  }

  List.filled_by(points.size, id => Site {
    distance: points[id].squared_distance(points[base_id]),
    neighbors: neighbors_in_nearby_cells(id, points, width),
  })
}

fn neighbors_in_nearby_cells(id: Int, points: [Point], width: Int) -> List<NodeId> {
  proved require width > 0 and 0 <= id < points.size
  proved require every at, point in points { is_in_cell(point, at, width) }
  claim every other: NodeId {
    result.has(other) == can_hear(id, other, points, radio_range)
  }

  // Searching the nearby cells misses nobody.
  prove every other in 0..points.size {
    if can_hear(id, other, points, radio_range) { is_within_reach(id, other, width) }
  } by {
    if can_hear(id, other, points, radio_range) {
      heard_only_within_reach(id, other, points, width)
    }
  }

  var neighbors = List<NodeId>()
  for row in max(id / width - reach, 0)..id / width + reach + 1 {
    for column in max(id % width - reach, 0)..min(id % width + reach + 1, width) {
      // It has found everyone in range in the cells before this one.
      invariant every node: NodeId {
        neighbors.has(node)
          == (can_hear(id, node, points, radio_range)
            and (node / width < row or (node / width == row and node % width < column)))
      }

      other = row * width + column
      point = points.get(other) else continue
      if other != id and point.is_in_range(points[id], radio_range) { neighbors.push(other) }
    }
  }

  neighbors
}

spec fn is_in_cell(point: Point, id: Int, width: Int) -> Bool {
  width > 0
    and 0 <= point.x - id % width * cell_width <= max_offset
    and 0 <= point.y - id / width * cell_width <= max_offset
}

spec fn is_within_reach(id: Int, other: Int, width: Int) -> Bool {
  width > 0
    and -reach <= id / width - other / width <= reach
    and -reach <= id % width - other % width <= reach
}

proof fn heard_only_within_reach(id: Int, other: Int, points: [Point], width: Int) {
  require can_hear(id, other, points, radio_range)
  require is_in_cell(points[id], id, width) and is_in_cell(points[other], other, width)
  claim is_within_reach(id, other, width)

  prove -radio_range <= points[id].x - points[other].x <= radio_range
  prove -radio_range <= points[id].y - points[other].y <= radio_range
}

// The next cell toward the base station: diagonally, or else along the marsh's edge.
spec fn inward(id: Int, width: Int) -> Int {
  if width > 0 { max(id / width - 1, 0) * width + max(id % width - 1, 0) } else { base_id }
}

proof fn inward_is_closer(id: Int, points: [Point], width: Int) {
  require 1 <= id < points.size and width > 0 and points[base_id] == Point { x: 0, y: 0 }
  require every at, point in points { is_in_cell(point, at, width) }
  claim can_hear(id, inward(id, width), points, radio_range)
  claim squared_gap(points[inward(id, width)], points[base_id])
    < squared_gap(points[id], points[base_id])

  spec other = inward(id, width)
  prove other / width == max(id / width - 1, 0) and other % width == max(id % width - 1, 0)
  prove 0 <= other < id
  prove is_in_cell(points[id], id, width) and is_in_cell(points[other], other, width)
}
