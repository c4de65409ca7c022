// Runs on the user's own readings.
import server/scenarios
import ../main { marsh_map, no_faults, numbered_map, printed, run_on, ticks_of, with_tool }

test "labels may repeat, and a sensor is only cut off when all its chains are" with scenarios {
  map = "\u{feff}\"name\",\"x\",\"y\"\r\n"
    + "\"base\",0,0\r\n"
    + "\"tip\",-300,0\r\n"
    + "\"north\",-150,100\r\n"
    + "\"south\",-150,-100\r\n"
  rain = "\u{feff}\"\",\"north\",\"south\",\"tip\"\r\n"
    + "\"May 3, am\",down,2,99999.9\r\n"
    + "\"May 3, am\",1,down,0.5\r\n"
    + "\"May 3, pm\",down,down,5\r\n"
    + "\"May 4\",,,0\r\n"

  with_tool(() => {
    expect run_on(map, rain, "{no_faults} --repeat 100 --why") == printed([
      "round May 3, am: 100001.9 mm from 2 of 3 sensors, missing north",
      "  north: down",
      "round May 3, am: 1.5 mm from 2 of 3 sensors, missing south",
      "  south: down",
      "round May 3, pm: 0.0 mm from 0 of 3 sensors, missing tip north south",
      "  tip: cut off",
      "  north: down",
      "  south: down",
      "round May 4: 0.0 mm from 1 of 3 sensors, missing north south",
      "  north: no reading",
      "  south: no reading",
    ])
  })
}

test "a row that's only partly like the header is a round" with scenarios {
  rain = "day,101,102\nTue,101,102\nday,1,2\nday,101,101\n3 März\tfrüh,0.5,\n"
  with_tool(() => {
    expect run_on(numbered_map, rain, no_faults) == printed([
      "round Tue: 203.0 mm from 2 of 2 sensors, complete",
      "round day: 3.0 mm from 2 of 2 sensors, complete",
      "round day: 202.0 mm from 2 of 2 sensors, complete",
      "round 3 März\tfrüh: 0.5 mm from 1 of 2 sensors, missing 102",
    ])
  })
}

test "down cells change no drawn crash or restart" with scenarios {
  options = "--crash 60 --trace --seed {each(1..4)}"
  with_tool(() => {
    header = "date,reed,sedge,pool,alder\n"
    up = run_on(marsh_map, header + "a,1,2,3,4\n".repeat(10), options).stdout
    down = run_on(marsh_map, header + "a,down,2,,4\nb,1,down,3,4\n".repeat(5), options).stdout
    expect down.count("  sensor reed has no reading\n") == 5
    expect down.count("  sensor pool has no reading\n") == 5
    for words in ["crashes", "restarts"] {
      expect ticks_of(words, up).size > 5 and ticks_of(words, down) == ticks_of(words, up)
    }
  })
}

test "Base and down can be sensors' names, and down can be a label" with scenarios {
  map = "name,x,y\n\nBase,+30,-040\nbase,0,0\ndown,-150,0\n"
  rain = "Base,down,Base\n\ndown,007.5,0\nMon,down,12\n"

  with_tool(() => {
    expect run_on(map, rain, "{no_faults} --why") == printed([
      "round down: 7.5 mm from 2 of 2 sensors, complete",
      "round Mon: 12.0 mm from 1 of 2 sensors, missing down",
      "  down: down",
    ])
  })
}
