import ./samples { sum_of }

test "sums of different sensors are added" {
  var sum = sum_of([1, 3])
  expect sum.merge(sum_of([4]))
  expect sum.total == 1101 and sum.contributors.list() == [1, 3, 4]
}

test "a sum that shares a sensor is refused whole" {
  var sum = sum_of([1, 2])
  expect not sum.merge(each(sum_of([2]), sum_of([1, 2]), sum_of([2, 3]), sum_of([1, 2, 3])))
  expect sum.total == 11 and sum.contributors.list() == [1, 2]
}

test "a sum from an earlier or a later round is refused" {
  var sum = sum_of([1], round: 2)
  expect not sum.merge(sum_of([2], round: each(1, 3)))
  expect sum.total == 1 and sum.contributors.list() == [1]
}

test "a dry gauge still contributes" {
  var sum = Sum.of_reading(1, 200, 0)
  expect sum.count() == 1
  expect not sum.merge(Sum.of_reading(1, 200, 0))
}
