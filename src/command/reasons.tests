// What --why says of the missing sensors.
import server/scenarios { run_command }
import ../main { marsh_map, no_faults, printed, run_on, with_tool }

test "--why gives a reason for each missing sensor" with scenarios {
  with_tool(() => {
    expect run_command("--sensors 3 --rounds 3 --crash 40 --seed 20 --why").stdout.lines() == [
      "round 1: 33.7 mm from 3 of 3 sensors, complete",
      "round 2: 0.0 mm from 0 of 3 sensors, missing 1 2 3",
      "  1: base down",
      "  2: base down",
      "  3: down",
      "round 3: 12.0 mm from 2 of 3 sensors, missing 3",
      "  3: down",
    ]
  })
}

test "--why adds one line for each missing sensor, and changes no other" with scenarios {
  options = "--sensors 8 --rounds 6 --loss 50 --crash 30 --deadline 60 --seed {each(1..5)}"
  with_tool(() => {
    var expected = List<Text>()
    for line in run_command(options).stdout.lines() {
      expected.push(line.cut(':').0)
      missing = line.cut_text("missing ").1 else continue
      for sensor in missing.words() { expected.push("  {sensor}") }
    }

    explained = run_command("{options} --why").stdout.lines()
    expect expected.size > 6 and explained.map(line => "{line.cut(':').0}") == expected
    expect explained.filter(line => line.starts_with("round"))
      == run_command(options).stdout.lines()
  })
}

test "a sensor on the base's spot is counted, and one with no closer neighbor isn't"
    with scenarios {
  map = "name,x,y\n"
    + "base,0,0\n"
    + "roof,0,0\n"
    + "edge,100,0\n"
    + "east,120,50\n"
    + "tie,50,120\n"
    + "over,-101,0\n"
  rain = "day,roof,edge,east,tie,over\n" + "Mon,0.1,1,10,100,1000\n" + "Tue,0.1,down,10,down,\n"

  with_tool(() => {
    expect run_on(map, rain, "{no_faults} --range 100 --why") == printed([
      "round Mon: 11.1 mm from 3 of 5 sensors, missing tie over",
      "  tie: out of reach",
      "  over: out of reach",
      "round Tue: 0.1 mm from 1 of 5 sensors, missing edge east tie over",
      "  edge: down",
      "  east: cut off",
      "  tie: out of reach",
      "  over: no reading",
    ])
  })
}

test "a sensor that has a working chain but doesn't get through is late" with scenarios {
  rain = "date,reed,sedge,pool,alder\n" + "noon,1,down,3,\n"

  with_tool(() => {
    expect run_on(marsh_map, rain, "--loss 100 --crash 0 --why") == printed([
      "round noon: 0.0 mm from 0 of 4 sensors, missing reed sedge pool alder",
      "  reed: late",
      "  sedge: down",
      "  pool: cut off",
      "  alder: no reading",
    ])
  })
}
