// A map's parent column. What's refused or warned of is in refusals.tests and warnings.tests.
import server/scenarios { run_command, write_file }
import ../main { calm_trace, marsh_map, no_faults, printed, run_on, with_tool }

test "a sensor moves to its named parent, and does without it while it's down" with scenarios {
  map = "name,x,y,parent\nbase,0,0,\npool,300,0,solar\nreed,150,50,\nsolar,150,-50,base\n"
  rain = "day,pool,reed,solar\nMon,1.5,2,4\nTue,1.5,2,down\nWed,1.5,2,\n"

  with_tool(() => {
    expect run_on(map, rain, "{calm_trace} --why") == printed([
      "  sensor pool reads 1.5 mm",
      "  sensor reed reads 2.0 mm",
      "  sensor solar reads 4.0 mm",
      "  tick 1: sensor reed picks the base as its parent",
      "  tick 1: sensor solar picks the base as its parent",
      "  tick 2: sensor pool picks sensor reed as its parent",
      "  tick 2: sensor pool picks sensor solar as its parent",
      "  tick 25: the base calls the roll with 3 counted",
      "  messages: 295 sent, 0 lost, 0 repeated, 0 late",
      "round Mon: 7.5 mm from 3 of 3 sensors, complete",
      "  sensor pool reads 1.5 mm",
      "  sensor reed reads 2.0 mm",
      "  sensor solar has no reading",
      "  tick 141: sensor reed picks the base as its parent",
      "  tick 142: sensor pool picks sensor reed as its parent",
      "  tick 165: the base calls the roll with 2 counted",
      "  messages: 206 sent, 0 lost, 0 repeated, 0 late",
      "round Tue: 3.5 mm from 2 of 3 sensors, missing solar",
      "  solar: down",
      "  sensor pool reads 1.5 mm",
      "  sensor reed reads 2.0 mm",
      "  sensor solar has no reading",
      "  tick 281: sensor reed picks the base as its parent",
      "  tick 281: sensor solar picks the base as its parent",
      "  tick 282: sensor pool picks sensor reed as its parent",
      "  tick 282: sensor pool picks sensor solar as its parent",
      "  tick 305: the base calls the roll with 2 counted",
      "  messages: 294 sent, 0 lost, 0 repeated, 0 late",
      "round Wed: 3.5 mm from 2 of 3 sensors, missing solar",
      "  solar: no reading",
    ])
  })
}

test "a reading that reaches the base directly and through a named parent counts once"
    with scenarios {
  map = "name,x,y,parent\nbase,0,0,\nmast,90,0,\nsedge,190,0,mast\n"
  rain = "day,mast,sedge\nMon,1,10\n"

  with_tool(() => {
    expect run_on(map, rain, calm_trace) == printed([
      "  sensor mast reads 1.0 mm",
      "  sensor sedge reads 10.0 mm",
      "  tick 1: sensor mast picks the base as its parent",
      "  tick 1: sensor sedge picks the base as its parent",
      "  tick 2: sensor sedge picks sensor mast as its parent",
      "  tick 12: the base won't add sensor mast's sum of [mast sedge] to one that it overlaps",
      "  tick 20: the base calls the roll with 2 counted",
      "  messages: 152 sent, 0 lost, 0 repeated, 0 late",
      "round Mon: 11.0 mm from 2 of 2 sensors, complete",
    ])
  })
}

test "a reading that reaches a relay directly and through a named parent counts once"
    with scenarios {
  map = "name,x,y,parent\nbase,0,0,\nreed,100,0,\nfar,290,0,solar\nsolar,210,0,\n"
  rain = "day,reed,solar,far\nMon,0.1,2,30\n"

  with_tool(() => {
    expect run_on(map, rain, calm_trace) == printed([
      "  sensor reed reads 0.1 mm",
      "  sensor far reads 30.0 mm",
      "  sensor solar reads 2.0 mm",
      "  tick 1: sensor reed picks the base as its parent",
      "  tick 2: sensor far picks sensor reed as its parent",
      "  tick 2: sensor solar picks sensor reed as its parent",
      "  tick 3: sensor far picks sensor solar as its parent",
      "  tick 13: sensor reed won't add sensor solar's sum of [far solar] to one that it overlaps",
      "  tick 25: the base calls the roll with 3 counted",
      "  messages: 239 sent, 0 lost, 0 repeated, 0 late",
      "round Mon: 32.1 mm from 3 of 3 sensors, complete",
    ])
  })
}

test "a parent column that's empty changes nothing" with scenarios {
  options = "--map map.csv --range 320 --loss 50 --trace --why --seed {each(1..4)}"
  with_tool(() => {
    write_file("map.csv", marsh_map)
    without = run_command(options)
    write_file("map.csv", marsh_map.replace("\n", ",\n").replace("x,y,", "x,y,parent"))
    expect without.exit_code == 0 and run_command(options) == without
  })
}

test "the default deadline and the reasons ignore named parents" with scenarios {
  // Sensor c's named route has three hops, but it can hear the base station.
  map = "name,x,y,parent\nbase,0,0,\na,50,0,base\nb,100,0,a\nc,150,0,b\n"
  rain = "day,a,b,c\nMon,1,down,4\n"

  with_tool(() => {
    expect run_on(map, rain, "--trace") == run_on(map, rain, "--trace --deadline 120")
    expect run_on(map, rain, "--loss 100 --crash 0 --why").stdout.ends_with("  c: late\n")
  })
}

test "a sensor whose reading is still on its way at the deadline is late" with scenarios {
  map = "name,x,y,parent\nbase,0,0,\nmast,90,0,\nsedge,190,0,mast\npool,380,0,\n"
  rain = "day,mast,sedge,pool\nMon,1,10,100\n"

  with_tool(() => {
    expect run_on(map, rain, "{no_faults} --repeat 0 --delay 1 --deadline 12 --why")
      == printed(["round Mon: 11.0 mm from 2 of 3 sensors, missing pool", "  pool: late"])
  })
}
