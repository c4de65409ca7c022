test "sensors are numbered from 1, and each has an item of its own" {
  var names = BySensor.filled_by(3, id => "s{id}")
  expect names.count() == 3 and names.at(1) == "s1" and names.at(3) == "s3"

  names.at(2) = "reed"
  expect names.in_order == ["s1", "reed", "s3"]
}
