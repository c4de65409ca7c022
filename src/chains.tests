import random
import ./samples { tangle }

// Sensor 3 is two hops away through sensor 1, and three through 2. Sensor 4 hears only sensor 3,
// which is no closer.
fn detour() -> List<Site> {
  [
    Site { distance: 0, neighbors: [1, 5] },
    Site { distance: 2, neighbors: [0, 3] },
    Site { distance: 2, neighbors: [3, 5] },
    Site { distance: 3, neighbors: [2, 1, 4] },
    Site { distance: 3, neighbors: [3] },
    Site { distance: 1, neighbors: [0, 2] },
  ]
}

fn hops_without(down: [NodeId]) -> List<Size?> { shortest(detour(), BitSet.of(down)) }

test hops_without {
  []     => [0, 1, 2, 2, none, 1]
  [0]    => [0, 1, 2, 2, none, 1]
  [1]    => [0, 1, 2, 3, none, 1]
  [1, 5] => [0, 1, none, none, none, 1]
}

expect depth(detour()) == 2
expect depth([Site { distance: 0, neighbors: [] }, Site { distance: 1, neighbors: [] }]) == 0

// The length of every chain from this node.
fn all_chains(id: NodeId, sites: [Site], down: BitSet) -> List<Size> {
  if id == base_id { return [0] }
  sites[id].neighbors
    .filter(next => sites[next].distance < sites[id].distance)
    .filter(next => next == base_id or not down.has(next))
    .flat_map(next => all_chains(next, sites, down).map(hops => Size(hops + 1)))
}

test "on any map, it finds the shortest of all the chains" (seed: Int) {
  var rng = random.new(seed)
  sites = tangle(rng.between(1, 12), edit rng)
  down = BitSet.of(List.filled_by(rng.below(4), _ => NodeId(rng.below(sites.size))))
  expect shortest(sites, down)
    == List.filled_by(sites.size, id => all_chains(id, sites, down).min())
}
