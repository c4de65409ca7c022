import ./samples { sum_of }

data Trial { arrival_times: List<Tick>, traffic: Traffic }

// Sends 1,000 messages at tick 0.
fn trial_of(faults: Faults) -> Trial {
  var network = Network(faults, random.new(1)), arrival_times = List<Tick>()
  for _ in 0..1000 {
    network.send(0, Envelope { sender: 2, receiver: 1, message: :sum(sum_of([2]), 0) })
  }

  for now in 0..100 {
    for envelope in network.arrivals(now) {
      expect envelope.sender == 2 and envelope.receiver == 1
      arrival_times.push(now)
    }
  }

  expect network.by_arrival.is_empty()
  Trial { arrival_times, traffic: network.take_traffic() }
}

test "without faults, each message arrives once, a tick later" {
  expect trial_of(Faults {})
    == Trial { arrival_times: List.filled(1000, 1), traffic: Traffic { sent: 1000 } }
}

test "messages are lost and repeated about as often as asked" {
  expect trial_of(Faults { loss: 100 }).arrival_times.is_empty()
  expect trial_of(Faults { repeat: 100 }).arrival_times.size == 2000

  Trial { arrival_times, traffic } = trial_of(Faults { loss: 30, repeat: 10 })
  expect 250 < traffic.lost < 350 and 45 < traffic.repeated < 95
  expect arrival_times.size == 1000 - traffic.lost + traffic.repeated
}

test "delays cover their range, and a late message takes longer" {
  expect Set.of(trial_of(Faults { delay: 3 }).arrival_times).keys() == [1, 2, 3]

  late = trial_of(Faults { late: 100, late_by: 3 })
  expect Set.of(late.arrival_times).keys() == [2, 3, 4] and late.traffic.late == 1000
}

test "long delays are drawn from their whole range too" {
  longest = each(10, 1000, 1_000_000_000_000_000)
  (faults, shortest) = each(
    (Faults { delay: longest, repeat: 100 }, 1),
    (Faults { late_by: longest - 1, late: 100, repeat: 100 }, 2),
  )

  var rng = random.new(1), traffic = Traffic {}
  draws = List.filled_by(500, _ => draw_delays(faults, edit rng, edit traffic))
  for copy_number in 0..2 {
    delays = draws.map(copies => copies[copy_number]).sorted()
    expect shortest <= delays[0] <= shortest + longest / 50
    expect longest - longest / 50 <= delays[499] <= longest
  }
}

test "a message arrives after just the delay that was drawn for it" (faults: Faults, now: u32) {
  var network = Network(faults, random.new(1)), rng = random.new(1), traffic = Traffic {}
  network.send(now, Envelope { sender: 2, receiver: 1, message: :sum(sum_of([2]), 0) })

  delays = draw_delays(faults, edit rng, edit traffic)
  expect delays.sum(delay => network.arrivals(now + delay).size) == delays.size
  expect network.by_arrival.is_empty()
  expect network.take_traffic() == traffic and network.take_traffic() == Traffic {}
}

test "about as many messages are late as asked" {
  Trial { arrival_times, traffic } = trial_of(Faults { late: 30, late_by: 50 })
  expect 250 < traffic.late < 350
  expect arrival_times.count(at => at > 1) == traffic.late
}
