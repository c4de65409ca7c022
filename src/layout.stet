// Where the nodes stand, and which can hear each other.
import random { Rng }
import ./rainfall { NodeId, base_id }

// The marsh is a square of cells, with the base station at one corner and a sensor somewhere in
// each other cell. These are in meters. The range covers any two cells that touch, so every sensor
// has a neighbor that's closer to the base station.
const cell_width = 100
const max_offset = 40
const radio_range = 200

// No radio reaches further than this many cells.
const reach = (radio_range + max_offset) / cell_width

// Distances are only compared, so they're kept squared, which makes them exact.
pub data Site { distance: Int, neighbors: List<NodeId> }

data Point { x: Int, y: Int }

fn Point.squared_distance(self, other: Point) -> Int {
  (@x - other.x).pow(2) + (@y - other.y).pow(2)
}

// The number of cells along one side.
pub fn width_for(sensors: Size) -> Int { sensors.isqrt() + 1 }

// Returns each node's site, starting with the base station's.
pub fn scatter(sensors: Size, edit rng: Rng) -> List<Site> {
  claim result.size == sensors + 1

  width = width_for(sensors)
  points = List.filled_by(sensors + 1, id => place(id, width, edit rng))
  List.filled_by(points.size, id => Site {
    distance: points[id].squared_distance(points[base_id]),
    neighbors: in_range(id, points, width),
  })
}

fn place(id: Int, width: Int, edit rng: Rng) -> Point {
  if id == base_id { return Point { x: 0, y: 0 } }
  Point {
    x: id % width * cell_width + rng.between(0, max_offset),
    y: id / width * cell_width + rng.between(0, max_offset),
  }
}

fn in_range(id: Int, points: [Point], width: Int) -> List<NodeId> {
  var neighbors = List<NodeId>()
  for row in max(id / width - reach, 0)..=id / width + reach {
    for column in max(id % width - reach, 0)..=min(id % width + reach, width - 1) {
      other = row * width + column
      point = points.get(other) else continue
      if other != id and point.squared_distance(points[id]) <= radio_range.pow(2) {
        neighbors.push(other)
      }
    }
  }

  neighbors
}
