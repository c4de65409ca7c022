// What lost, repeated and slow messages, and crashes, do to a run.
import server/scenarios { CommandResult, run_command }
import ../main { no_faults, printed, ticks_of, with_tool }

test "when every message is lost, everyone is named as missing" with scenarios {
  with_tool(() => {
    expect run_command("--sensors 3 --rounds 2 --loss 100") == CommandResult {
      stdout: "round 1: 0.0 mm from 0 of 3 sensors, missing 1 2 3\n"
        + "round 2: 0.0 mm from 0 of 3 sensors, missing 1 2 3\n",
    }
  })
}

test "repeats don't change the totals" with scenarios {
  with_tool(() => {
    calm = run_command("{no_faults} --repeat 0")
    expect calm.stdout.count("24 of 24 sensors, complete\n") == 5
    expect run_command("{no_faults} --repeat 100") == calm
  })
}

test "the delay decides how long messages take" with scenarios {
  with_tool(() => {
    calm = "--sensors 1 --rounds 1 {no_faults} --trace"
    expect ticks_of("picks", run_command("{calm} --delay 1").stdout) == [1]

    // One of the base station's 200 beacons would get through if delays stopped at thousands.
    slow = run_command("{calm} --delay 1000000000 --deadline 1000").stdout
    expect ticks_of("picks", slow).is_empty() and slow.ends_with("missing 1\n")
  })
}

test "the downtime decides how long nodes stay down" with scenarios {
  with_tool(() => {
    crashing = "--sensors 30 --rounds 1 --crash 100 --deadline 2000 --loss 100 --trace"
    brief = run_command("{crashing} --downtime 1").stdout
    expect ticks_of("crashes", brief).size == 31
    expect ticks_of("restarts", brief) == ticks_of("crashes", brief).map(tick => tick + 1)

    long = run_command("{crashing} --downtime 1000000000").stdout
    expect ticks_of("crashes", long).size == 31 and ticks_of("restarts", long).is_empty()
  })
}

test "a node is back within the downtime, even if that's several rounds" with scenarios {
  with_tool(() => {
    options = "--sensors 1 --rounds 40 --deadline 5 --crash 100 --downtime 30 --trace"
    trace = run_command(options).stdout
    expect ticks_of("sensor 1 crashes", trace).first() == 0
    expect ticks_of("sensor 1 restarts", trace).first() is some(restart) and restart <= 30
  })
}

test "a sensor whose sum arrives just before the deadline is counted" with scenarios {
  with_tool(() => {
    // Sensor 3's sum arrives alone. Sensor 6's is in one that overlaps the total.
    options = "--sensors 6 --rounds 1 --crash 60 --downtime 30 --deadline 40 --loss 30 --seed 1364"
    expect run_command(options).stdout == "round 1: 69.4 mm from 5 of 6 sensors, missing 6\n"
  })
}

test "a made-up marsh gives the same totals for a seed as it always has" with scenarios {
  with_tool(() => {
    expect run_command("--sensors 60 --rounds 3 --loss 50 --crash 10 --seed 7") == printed([
      "round 1: 902.8 mm from 60 of 60 sensors, complete",
      "round 2: 757.0 mm from 57 of 60 sensors, missing 21 26 30",
      "round 3: 80.8 mm from 57 of 60 sensors, missing 38 56 59",
    ])
  })
}
