// The warnings about named parents that can never be taken.
import server/scenarios { CommandResult }
import ../main { calm_trace, no_faults, refused, run_on, with_tool }

test "a named parent that's no closer gets a warning, and otherwise changes nothing"
    with scenarios {
  // Sensors a and b name each other, and c ties with a.
  looped = "name,x,y,parent\nbase,0,0,\na,100,0,b\nb,150,0,a\nc,0,100,a\n"
  sound = "name,x,y,parent\nbase,0,0,\na,100,0,\nb,150,0,a\nc,0,100,\n"
  rain = "day,a,b,c\nMon,1,10,100\n"

  with_tool(() => {
    stdout = run_on(sound, rain, calm_trace).stdout
    expect stdout.ends_with("round Mon: 111.0 mm from 3 of 3 sensors, complete\n")
    expect run_on(looped, rain, calm_trace) == CommandResult {
      stdout,
      stderr: "marsh: warning: sensor a won't take sensor b as its parent,"
        + " since that's no closer to the base\n"
        + "marsh: warning: sensor c won't take sensor a as its parent,"
        + " since that's no closer to the base\n",
    }

    expect run_on(looped, "") == refused("rain.csv: the file is empty")
  })
}

test "a named parent that's closer but has no chain gets a warning" with scenarios {
  map = "name,x,y,parent\nbase,0,0,\nreed,190,0,\nisle,100,200,\npool,240,100,isle\n"
  with_tool(() => {
    expect run_on(map, "day,reed,isle,pool\nMon,1,2,4\n", "{no_faults} --why") == CommandResult {
      stdout: "round Mon: 5.0 mm from 2 of 3 sensors, missing isle\n  isle: out of reach\n",
      stderr: "marsh: warning: sensor pool won't take sensor isle as its parent,"
        + " since that has no chain to the base\n",
    }
  })
}

test "a named parent doesn't bring an island into reach" with scenarios {
  map = "\u{feff}name,x,y,\"parent\"\r\n"
    + "base,0,0,\"\"\r\n"
    + "reed,150,0,\"base\"\r\n"
    + "isle,900,0,\r\n"
    + "spit,1000,0,isle\r\n"
  rain = "day,reed,isle,spit\nMon,1,2,4\n"

  with_tool(() => {
    expect run_on(map, rain, "{no_faults} --why") == CommandResult {
      stdout: "round Mon: 1.0 mm from 1 of 3 sensors, missing isle spit\n"
        + "  isle: out of reach\n  spit: out of reach\n",
      stderr: "marsh: warning: sensor spit won't take sensor isle as its parent,"
        + " since that has no chain to the base\n",
    }
  })
}

test "warnings come in the roster's order, whatever the faults and the down cells" with scenarios {
  // Sensor b's named parent is no closer, and has no chain either. Sensor e's is only down.
  map = "name,x,y,parent\n"
    + "a,1000,0,b\nb,900,0,c\nbase,0,0,\nc,950,0,b\nd,100,0,base\ne,250,0,d\n"

  with_tool(() => {
    outcome = run_on(map, "day,a,b,c,d,e\nMon,1,2,3,down,5\n", "--loss 100 --crash 100")
    expect outcome.exit_code == 0
    expect outcome.stderr.lines().map(line => "{line.trim_prefix("marsh: warning: ")}") == [
      "sensor a won't take sensor b as its parent, since that has no chain to the base",
      "sensor b won't take sensor c as its parent, since that's no closer to the base",
      "sensor c won't take sensor b as its parent, since that has no chain to the base",
    ]
  })
}

test "a named parent that's no closer isn't taken, even if it's the only way in" with scenarios {
  map = "name,x,y,parent\nbase,0,0,\na,150,100,\nb,150,250,\nc,0,250,b\n"
  with_tool(() => {
    expect run_on(map, "day,a,b,c\nMon,1,10,100\n", "{no_faults} --why") == CommandResult {
      stdout: "round Mon: 11.0 mm from 2 of 3 sensors, missing c\n  c: out of reach\n",
      stderr: "marsh: warning: sensor c won't take sensor b as its parent,"
        + " since that's no closer to the base\n",
    }
  })
}
