test "every sensor has a closer neighbor, and neighbors hear each other" (sensors: u8, seed: Int) {
  var rng = random.new(seed)
  sites = scatter(sensors, edit rng)
  expect sites[base_id].distance == 0
  for id, site in sites {
    expect id == base_id or site.neighbors.any(other => sites[other].distance < site.distance)
    expect site.neighbors.all(other => other != id and sites[other].neighbors.has(id))
  }
}
