// Runs on the user's own map.
import server/scenarios { run_command, write_file }
import ../main { marsh_map, no_faults, printed, run_on, with_tool }

test "a map's sensors are named in its order, and --range decides who's in reach" with scenarios {
  with_tool(() => {
    write_file("map.csv", marsh_map)
    expect run_command("--map map.csv --range 179 --rounds 1 --loss 100 --crash 0 --why").stdout
      == "round 1: 0.0 mm from 0 of 4 sensors, missing reed sedge pool alder\n"
        + "  reed: late\n  sedge: late\n  pool: late\n  alder: out of reach\n"
  })
}

test "the range is 200 meters by default" with scenarios {
  with_tool(() => {
    write_file("map.csv", "name,x,y\nbase,0,0\nnear,200,0\nfar,-200,1\n")
    report = run_command("--map map.csv --rounds 1 --crash 0").stdout
    expect report.ends_with("from 1 of 2 sensors, missing far\n")
  })
}

test "the trace names a map's sensors, and never numbers them" with scenarios {
  with_tool(() => {
    write_file("map.csv", marsh_map)
    trace = run_command("--map map.csv --range 320 --rounds 40 --loss 60 --late 20 --trace").stdout
    for words in [
      "sensor reed reads", "picks sensor", "gives up on sensor", "sum of [", "refuses",
    ] {
      expect trace.contains(words)
    }

    for id in 0..=4 {
      expect ["sensor {id}", "[{id}", "{id}]", "missing {id}"].all(text => not trace.contains(text))
    }
  })
}

test "a map's default deadline goes by the longest of the shortest chains" with scenarios {
  // Sensor c has a chain of three hops, and another of two.
  (sensors, deadline) = each(("far,900,0", 100), ("a,100,0\nb,200,0\nc,300,0\nfar,900,0", 140))
  with_tool(() => {
    write_file("map.csv", "name,x,y\nbase,0,0\n{sensors}\n")
    expect run_command("--map map.csv --trace")
      == run_command("--map map.csv --trace --deadline {deadline}")
  })
}

test "a long line of sensors is counted by the default deadline" with scenarios {
  var map = "name,x,y\nbase,0,0\n", header = "date"
  for id in 1..=80 {
    map.add("t{id},{150 * id},0\n")
    header.add(",t{id}")
  }

  with_tool(() => {
    expect run_on(map, "{header}\nstorm{",1.5".repeat(80)}\n", "{no_faults} --delay 1")
      == printed(["round storm: 120.0 mm from 80 of 80 sensors, complete"])
  })
}

test "a map without readings gets made-up ones" with scenarios {
  with_tool(() => {
    write_file("map.csv", marsh_map)
    expect run_command("--map map.csv --rounds 4 --crash 30 --seed 3 --why") == printed([
      "round 1: 55.7 mm from 4 of 4 sensors, complete",
      "round 2: 27.8 mm from 3 of 4 sensors, missing pool",
      "  pool: down",
      "round 3: 3.3 mm from 4 of 4 sensors, complete",
      "round 4: 66.8 mm from 4 of 4 sensors, complete",
    ])
  })
}
