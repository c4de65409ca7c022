import server/scenarios { CommandResult, run_command, write_file }

// Messages may still be delayed or repeated.
pub const no_faults = "--loss 0 --late 0 --crash 0"

// Each message arrives once, a tick later, so the trace is the same for every seed.
pub const calm_trace = "{no_faults} --repeat 0 --delay 1 --trace"

// Sensors reed, sedge and pool are in a line from the base station, and alder is to one side.
pub const marsh_map = "name,x,y\nreed,512150,5712000\nsedge,512300,5712000\nbase,512000,5712000\n"
  + "pool,512450,5712000\nalder,512000,5712180\n"

// These sensors' names could pass for readings.
pub const numbered_map = "name,x,y\nbase,0,0\n101,100,0\n102,0,100\n"

pub fn with_tool(scene: fn()) { scenarios.run(main, autostart: false, scene) }

pub fn run_on(map: Str, rain: Str, options: Str = "") -> CommandResult {
  write_file("map.csv", map)
  write_file("rain.csv", rain)
  run_command("--map map.csv --readings rain.csv {options}")
}

pub fn printed(lines: [Text]) -> CommandResult { CommandResult { stdout: "{lines.join("\n")}\n" } }

pub fn refused(message: Str) -> CommandResult {
  CommandResult { exit_code: 2, stderr: "marsh: {message}\n" }
}

// The times of the trace's events that have these words.
pub fn ticks_of(words: Str, trace: Str) -> List<Int> {
  trace.lines().filter(line => line.contains(words)).map(line => {
    line.trim_prefix("  tick ").cut(':').0.to_int() else panic("not an event")
  })
}

test "when every message is lost, everyone is named as missing" with scenarios {
  with_tool(() => {
    expect run_command("--sensors 3 --rounds 2 --loss 100") == CommandResult {
      stdout: "round 1: 0.0 mm from 0 of 3 sensors, missing 1 2 3\n"
        + "round 2: 0.0 mm from 0 of 3 sensors, missing 1 2 3\n",
    }
  })
}

test "repeats don't change the totals" with scenarios {
  with_tool(() => {
    calm = run_command("{no_faults} --repeat 0")
    expect calm.stdout.count("24 of 24 sensors, complete\n") == 5
    expect run_command("{no_faults} --repeat 100") == calm
  })
}

test "the seed decides the run" with scenarios {
  with_tool(() => {
    first = run_command("--rounds 2 --trace --seed 5")
    expect run_command("--rounds 2 --trace --seed 5") == first
    expect run_command("--rounds 2 --trace --seed 6") != first
  })
}

test "the defaults are those that the help and the notes give" with scenarios {
  with_tool(() => {
    spelled_out = "--sensors 24 --rounds 5 --seed 1 --loss 20 --repeat 10 --delay 4 --late 2"
      + " --crash 20 --downtime 400 --deadline 200"
    expect run_command("--trace") == run_command("--trace {spelled_out}")
  })
}

test "the delay decides how long messages take" with scenarios {
  with_tool(() => {
    calm = "--sensors 1 --rounds 1 {no_faults} --trace"
    expect ticks_of("picks", run_command("{calm} --delay 1").stdout) == [1]

    // One of the base station's 200 beacons would get through if delays stopped at thousands.
    slow = run_command("{calm} --delay 1000000000 --deadline 1000").stdout
    expect ticks_of("picks", slow).is_empty() and slow.ends_with("missing 1\n")
  })
}

test "the downtime decides how long nodes stay down" with scenarios {
  with_tool(() => {
    crashing = "--sensors 30 --rounds 1 --crash 100 --deadline 2000 --loss 100 --trace"
    brief = run_command("{crashing} --downtime 1").stdout
    expect ticks_of("crashes", brief).size == 31
    expect ticks_of("restarts", brief) == ticks_of("crashes", brief).map(tick => tick + 1)

    long = run_command("{crashing} --downtime 1000000000").stdout
    expect ticks_of("crashes", long).size == 31 and ticks_of("restarts", long).is_empty()
  })
}

test "a node is back within the downtime, even if that's several rounds" with scenarios {
  with_tool(() => {
    options = "--sensors 1 --rounds 40 --deadline 5 --crash 100 --downtime 30 --trace"
    trace = run_command(options).stdout
    expect ticks_of("sensor 1 crashes", trace).first() == 0
    expect ticks_of("sensor 1 restarts", trace).first() is some(restart) and restart <= 30
  })
}

test "a sensor whose sum arrives just before the deadline is counted" with scenarios {
  with_tool(() => {
    // Sensor 3's sum arrives alone. Sensor 6's is in one that overlaps the total.
    options = "--sensors 6 --rounds 1 --crash 60 --downtime 30 --deadline 40 --loss 30 --seed 1364"
    expect run_command(options).stdout == "round 1: 69.4 mm from 5 of 6 sensors, missing 6\n"
  })
}

test "an option that's out of range is refused" with scenarios {
  option = each(
    "--loss 101",
    "--crash -1",
    "--sensors 0",
    "--rounds 0",
    "--delay 0",
    "--downtime 0",
    "--repeat 101",
    "--late 101",
    "--range 0",
    "--range 100001",
    "--deadline 72057594037927936",
  )

  with_tool(() => {
    refusal = run_command(option)
    expect refusal.exit_code == 2 and refusal.stdout.is_empty()
    expect refusal.stderr.starts_with("marsh: {option.cut(' ').0} must be")
  })
}

test "--why gives a reason for each missing sensor" with scenarios {
  with_tool(() => {
    expect run_command("--sensors 3 --rounds 3 --crash 40 --seed 20 --why").stdout.lines() == [
      "round 1: 33.7 mm from 3 of 3 sensors, complete",
      "round 2: 0.0 mm from 0 of 3 sensors, missing 1 2 3",
      "  1: base down",
      "  2: base down",
      "  3: down",
      "round 3: 12.0 mm from 2 of 3 sensors, missing 3",
      "  3: down",
    ]
  })
}

test "--why adds one line for each missing sensor, and changes no other" with scenarios {
  options = "--sensors 8 --rounds 6 --loss 50 --crash 30 --deadline 60 --seed {each(1..5)}"
  with_tool(() => {
    var expected = List<Text>()
    for line in run_command(options).stdout.lines() {
      expected.push(line.cut(':').0)
      missing = line.cut_text("missing ").1 else continue
      for sensor in missing.words() { expected.push("  {sensor}") }
    }

    explained = run_command("{options} --why").stdout.lines()
    expect expected.size > 6 and explained.map(line => "{line.cut(':').0}") == expected
    expect explained.filter(line => line.starts_with("round"))
      == run_command(options).stdout.lines()
  })
}

test "a map's sensors are named in its order, and --range decides who's in reach" with scenarios {
  with_tool(() => {
    write_file("map.csv", marsh_map)
    expect run_command("--map map.csv --range 179 --rounds 1 --loss 100 --crash 0 --why").stdout
      == "round 1: 0.0 mm from 0 of 4 sensors, missing reed sedge pool alder\n"
        + "  reed: late\n  sedge: late\n  pool: late\n  alder: out of reach\n"
  })
}

test "the range is 200 meters by default" with scenarios {
  with_tool(() => {
    write_file("map.csv", "name,x,y\nbase,0,0\nnear,200,0\nfar,-200,1\n")
    report = run_command("--map map.csv --rounds 1 --crash 0").stdout
    expect report.ends_with("from 1 of 2 sensors, missing far\n")
  })
}

test "the trace names a map's sensors, and never numbers them" with scenarios {
  with_tool(() => {
    write_file("map.csv", marsh_map)
    trace = run_command("--map map.csv --range 320 --rounds 40 --loss 60 --late 20 --trace").stdout
    for words in [
      "sensor reed reads", "picks sensor", "gives up on sensor", "sum of [", "refuses",
    ] {
      expect trace.contains(words)
    }

    for id in 0..=4 {
      expect ["sensor {id}", "[{id}", "{id}]", "missing {id}"].all(text => not trace.contains(text))
    }
  })
}

test "a map's default deadline goes by the longest of the shortest chains" with scenarios {
  // Sensor c has a chain of three hops, and another of two.
  (sensors, deadline) = each(("far,900,0", 100), ("a,100,0\nb,200,0\nc,300,0\nfar,900,0", 140))
  with_tool(() => {
    write_file("map.csv", "name,x,y\nbase,0,0\n{sensors}\n")
    expect run_command("--map map.csv --trace")
      == run_command("--map map.csv --trace --deadline {deadline}")
  })
}

test "options that don't go together are refused" with scenarios {
  (options, message) = each(
    ("--range 200", "--range needs --map"),
    ("--map map.csv --sensors 24", "--map can't be used with --sensors"),
    ("--readings rain.csv", "--readings needs --map"),
    ("--map map.csv --readings rain.csv --rounds 5", "--readings can't be used with --rounds"),
  )

  with_tool(() => {
    write_file("map.csv", marsh_map)
    expect run_command(options) == refused("{message} (see --help)")
  })
}

test "a sensor on the base's spot is counted, and one with no closer neighbor isn't"
    with scenarios {
  map = "name,x,y\n"
    + "base,0,0\n"
    + "roof,0,0\n"
    + "edge,100,0\n"
    + "east,120,50\n"
    + "tie,50,120\n"
    + "over,-101,0\n"
  rain = "day,roof,edge,east,tie,over\n" + "Mon,0.1,1,10,100,1000\n" + "Tue,0.1,down,10,down,\n"

  with_tool(() => {
    expect run_on(map, rain, "{no_faults} --range 100 --why") == printed([
      "round Mon: 11.1 mm from 3 of 5 sensors, missing tie over",
      "  tie: out of reach",
      "  over: out of reach",
      "round Tue: 0.1 mm from 1 of 5 sensors, missing edge east tie over",
      "  edge: down",
      "  east: cut off",
      "  tie: out of reach",
      "  over: no reading",
    ])
  })
}

test "labels may repeat, and a sensor is only cut off when all its chains are" with scenarios {
  map = "\u{feff}\"name\",\"x\",\"y\"\r\n"
    + "\"base\",0,0\r\n"
    + "\"tip\",-300,0\r\n"
    + "\"north\",-150,100\r\n"
    + "\"south\",-150,-100\r\n"
  rain = "\u{feff}\"\",\"north\",\"south\",\"tip\"\r\n"
    + "\"May 3, am\",down,2,99999.9\r\n"
    + "\"May 3, am\",1,down,0.5\r\n"
    + "\"May 3, pm\",down,down,5\r\n"
    + "\"May 4\",,,0\r\n"

  with_tool(() => {
    expect run_on(map, rain, "{no_faults} --repeat 100 --why") == printed([
      "round May 3, am: 100001.9 mm from 2 of 3 sensors, missing north",
      "  north: down",
      "round May 3, am: 1.5 mm from 2 of 3 sensors, missing south",
      "  south: down",
      "round May 3, pm: 0.0 mm from 0 of 3 sensors, missing tip north south",
      "  tip: cut off",
      "  north: down",
      "  south: down",
      "round May 4: 0.0 mm from 1 of 3 sensors, missing north south",
      "  north: no reading",
      "  south: no reading",
    ])
  })
}

test "a sensor that has a working chain but doesn't get through is late" with scenarios {
  rain = "date,reed,sedge,pool,alder\n" + "noon,1,down,3,\n"

  with_tool(() => {
    expect run_on(marsh_map, rain, "--loss 100 --crash 0 --why") == printed([
      "round noon: 0.0 mm from 0 of 4 sensors, missing reed sedge pool alder",
      "  reed: late",
      "  sedge: down",
      "  pool: cut off",
      "  alder: no reading",
    ])
  })
}

test "a long line of sensors is counted by the default deadline" with scenarios {
  var map = "name,x,y\nbase,0,0\n", header = "date"
  for id in 1..=80 {
    map.add("t{id},{150 * id},0\n")
    header.add(",t{id}")
  }

  with_tool(() => {
    expect run_on(map, "{header}\nstorm{",1.5".repeat(80)}\n", "{no_faults} --delay 1")
      == printed(["round storm: 120.0 mm from 80 of 80 sensors, complete"])
  })
}

test "down cells change no drawn crash or restart" with scenarios {
  options = "--crash 60 --trace --seed {each(1..4)}"
  with_tool(() => {
    header = "date,reed,sedge,pool,alder\n"
    up = run_on(marsh_map, header + "a,1,2,3,4\n".repeat(10), options).stdout
    down = run_on(marsh_map, header + "a,down,2,,4\nb,1,down,3,4\n".repeat(5), options).stdout
    expect down.count("  sensor reed has no reading\n") == 5
    expect down.count("  sensor pool has no reading\n") == 5
    for words in ["crashes", "restarts"] {
      expect ticks_of(words, up).size > 5 and ticks_of(words, down) == ticks_of(words, up)
    }
  })
}

test "a row that's only partly like the header is a round" with scenarios {
  rain = "day,101,102\nTue,101,102\nday,1,2\nday,101,101\n3 März\tfrüh,0.5,\n"
  with_tool(() => {
    expect run_on(numbered_map, rain, no_faults) == printed([
      "round Tue: 203.0 mm from 2 of 2 sensors, complete",
      "round day: 3.0 mm from 2 of 2 sensors, complete",
      "round day: 202.0 mm from 2 of 2 sensors, complete",
      "round 3 März\tfrüh: 0.5 mm from 1 of 2 sensors, missing 102",
    ])
  })
}
