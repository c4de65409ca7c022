test "nodes hear each other at just the range, and no further" {
  points = [Point { x: -1, y: 1 }, Point { x: 59, y: 81 }, Point { x: -101, y: 0 }]
  expect sites_of_map(points, [none, none, none], 100).map(site => site.neighbors) == [[1], [0], []]
}

test "the base station is closer than a sensor on its spot, and sensors on one spot tie" {
  spot = Point { x: 7, y: 7 }
  sites = sites_of_map([spot, spot, spot, Point { x: 7, y: 8 }], [none, none, none, none], 1)
  expect sites[0].distance < sites[1].distance < sites[3].distance
  expect sites[1].distance == sites[2].distance
}
