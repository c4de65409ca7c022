import random
import ./network { Faults }
import ./samples { gauges_of, name_parents, tangle }
import ./simulation { Marsh }

test "on any map, it lists just the sensors that never take their named parents" (seed: Int) {
  var rng = random.new(seed)
  sensors = rng.between(1, 12)
  var sites = tangle(sensors, edit rng)
  name_parents(edit sites, edit rng)

  var marsh = Marsh(sites, Faults {}, rng)
  events = marsh.run_round(gauges_of(List.filled(sensors, 1)), [], 100).events
  never_taken = List.filled_by(sites.size, id => NodeId(id)).filter(id => {
    sites[id].named_parent is some(named)
      and not events.any(event => event.node == id and event.happening == :picked_parent(named))
  })

  expect unusable_parents(sites).map(found => found.sensor) == never_taken
}
