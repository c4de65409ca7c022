// README.md's examples.
import server/scenarios { run_command, write_file }
import ../main { marsh_map, no_faults, printed, run_on, with_tool }

test "the README's examples are true" with scenarios {
  with_tool(() => {
    expect run_command("--rounds 3").stdout.lines() == [
      "round 1: 127.9 mm from 24 of 24 sensors, complete",
      "round 2: 219.4 mm from 22 of 24 sensors, missing 8 23",
      "round 3: 63.4 mm from 24 of 24 sensors, complete",
    ]

    trace = run_command("--sensors 6 --rounds 1 --loss 60 --crash 40 --seed 108 --trace").stdout
    expect trace.lines().last_items(8) == [
      "  tick 44: sensor 2 gives up on sensor 4, which has gone quiet",
      "  tick 46: sensor 2 picks sensor 1 as its parent",
      "  tick 50: the base calls the roll with 2 counted",
      "  tick 68: the base won't add sensor 1's sum of [2] to one that it overlaps",
      "  tick 70: the base calls the roll with 6 counted",
      "  tick 105: sensor 4 crashes",
      "  messages: 939 sent, 564 lost, 35 repeated, 7 late",
      "round 1: 84.7 mm from 6 of 6 sensors, complete",
    ]
  })
}

test "each row is a round, and an empty or down gauge is missing" with scenarios {
  rain = "date,alder,pool,reed,sedge\n"
    + "2027-01-01,4,1.5,0,2.2\n"
    + "2027-01-02,0.4,3.0,,10\n"
    + "2027-01-03,7.1,6.6,down,\n"
    + "2027-01-04,1,2,3,4\n"

  with_tool(() => {
    expect run_on(marsh_map, rain, "{no_faults} --why") == printed([
      "round 2027-01-01: 7.7 mm from 4 of 4 sensors, complete",
      "round 2027-01-02: 13.4 mm from 3 of 4 sensors, missing reed",
      "  reed: no reading",
      "round 2027-01-03: 7.1 mm from 1 of 4 sensors, missing reed sedge pool",
      "  reed: down",
      "  sedge: no reading",
      "  pool: cut off",
      "round 2027-01-04: 10.0 mm from 4 of 4 sensors, complete",
    ])
  })
}

test "the README's example of named parents is true" with scenarios {
  map = "name,x,y,parent\nbase,0,0,\npool,300,0,solar\nreed,150,50,\nsolar,150,-50,base\n"
  with_tool(() => {
    write_file("routes.csv", map)
    trace = run_command("--map routes.csv --rounds 1 {no_faults} --delay 1 --trace").stdout
    expect trace.lines().filter(line => line.contains("picks")) == [
      "  tick 1: sensor reed picks the base as its parent",
      "  tick 1: sensor solar picks the base as its parent",
      "  tick 2: sensor pool picks sensor reed as its parent",
      "  tick 2: sensor pool picks sensor solar as its parent",
    ]
  })
}
