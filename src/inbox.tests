import ./samples { roll_call_of, sum_of }

fn Inbox.total(self) -> Int { @added_to(Sum.empty(1)).total }

fn sent(at: Tick, sensors: [NodeId], round: RoundNumber = 1) -> Received {
  Received { sum: sum_of(sensors, round), sent_at: at, heard_at: at }
}

test "a child's later sum replaces its last, and a repeat or a straggler changes nothing" {
  var inbox = Inbox(RollCall.first(1))
  expect inbox.offer(2, sent(0, [2])) == :kept
  expect inbox.offer(2, sent(5, [2, 3])) == :kept
  expect inbox.offer(2, sent(5, [2, 3])) == :outdated
  expect inbox.offer(2, sent(0, [2])) == :outdated
  expect inbox.total() == 110
}

test "an overlap ends when the old parent sends a sum without the sensor that moved" {
  var inbox = Inbox(RollCall.first(1))
  inbox.offer(1, sent(0, [1, 4]))
  expect inbox.offer(2, sent(0, [2, 4])) == :overlapping
  expect inbox.offer(1, sent(5, [1])) == :kept
  expect inbox.total() == 1011
}

test "a quiet child is forgotten, and one that keeps sending isn't" {
  var inbox = Inbox(RollCall.first(1))
  inbox.offer(1, sent(0, [1]))
  inbox.offer(2, sent(0, [2]))
  expect inbox.offer(2, sent(5, [2])) == :unchanged
  inbox.forget_quiet_children(quiet_after - 1)
  expect inbox.total() == 11
  inbox.forget_quiet_children(quiet_after)
  expect inbox.total() == 10
}

test "another round's sum is refused" {
  var inbox = Inbox(RollCall.first(1))
  expect inbox.offer(2, sent(0, [2], round: each(0, 2))) == :other_round
  expect inbox.total() == 0
}

test "of two sums that overlap the fuller is used, and a roll call brings in the rest" {
  // Sensor 4 has reported through both 1 and 2.
  var inbox = Inbox(RollCall.first(1))
  inbox.offer(1, sent(0, [1, 4]))
  expect inbox.offer(2, sent(0, [2, 3, 4])) == :overlapping
  expect inbox.total() == 1110

  inbox.hear(roll_call_of(1, [2, 3, 4]))
  expect inbox.offer(1, sent(0, [1, 4])) == :already_counted
  expect inbox.offer(1, sent(0, [1])) == :kept
  expect inbox.total() == 1
}

test "a roll call leaves the sums that it doesn't count" {
  var inbox = Inbox(RollCall.first(1))
  inbox.offer(1, sent(0, [1]))
  inbox.hear(roll_call_of(1, [2]))
  expect inbox.total() == 1
}

test "an older roll call, or another round's, is ignored" {
  var inbox = Inbox(RollCall.first(1))
  inbox.hear(roll_call_of(2, [1, 2]))
  inbox.hear(
    each(roll_call_of(1, [1]), roll_call_of(9, [3], round: 0), roll_call_of(9, [3], round: 2))
  )
  expect inbox.roll_call.counted.list() == [1, 2]
}
