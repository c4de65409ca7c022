import ./samples { roll_call_of, sum_of }

fn Inbox.total(self) -> Int { @added_to(Sum.empty(1)).total }

test "a child's fuller sum replaces its last, and a repeat or a straggler changes nothing" {
  var inbox = Inbox(RollCall.first(1))
  expect inbox.offer(2, sum_of([2])) == :kept
  expect inbox.offer(2, sum_of([2, 3])) == :kept
  expect inbox.offer(2, sum_of([2, 3])) == :nothing_new
  expect inbox.offer(2, sum_of([2])) == :nothing_new
  expect inbox.total() == 110
}

test "another round's sum is refused" {
  var inbox = Inbox(RollCall.first(1))
  expect inbox.offer(2, sum_of([2], round: each(0, 2))) == :other_round
  expect inbox.total() == 0
}

test "of two sums that overlap the fuller is used, and a roll call brings in the rest" {
  // Sensor 4 has reported through both 1 and 2.
  var inbox = Inbox(RollCall.first(1))
  inbox.offer(1, sum_of([1, 4]))
  expect inbox.offer(2, sum_of([2, 3, 4])) == :overlapping
  expect inbox.total() == 1110

  inbox.hear(roll_call_of(1, [2, 3, 4]))
  expect inbox.offer(1, sum_of([1, 4])) == :already_counted
  expect inbox.offer(1, sum_of([1])) == :kept
  expect inbox.total() == 1
}

test "a roll call leaves the sums that it doesn't count" {
  var inbox = Inbox(RollCall.first(1))
  inbox.offer(1, sum_of([1]))
  inbox.hear(roll_call_of(1, [2]))
  expect inbox.total() == 1
}

test "an older roll call, or another round's, is ignored" {
  var inbox = Inbox(RollCall.first(1))
  inbox.hear(roll_call_of(2, [1, 2]))
  inbox.hear(
    each(roll_call_of(1, [1]), roll_call_of(9, [3], round: 0), roll_call_of(9, [3], round: 2))
  )
  expect inbox.roll_call.counted.list() == [1, 2]
}
