// Files that are refused, and what the refusal says.
import server/scenarios { run_command, write_file }
import ../main { marsh_map, no_faults, numbered_map, refused, run_on, with_tool }

fn is_control(c: Char) -> Bool { Int(c) <= 0x1f or 0x7f <= Int(c) <= 0x9f }

test "a bad map is refused, with the file and any line that's at fault" with scenarios {
  with_tool(() => {
    expect run_command("--map map.csv") == refused("map.csv: no such file or folder")
    write_file("map.csv", "name,x,y\nreed,0,0\n")
    expect run_command("--map map.csv") == refused("map.csv: there's no row named base")
    write_file("map.csv", "name,x,y\nBase,0,0\nreed,100,0\n")
    expect run_command("--map map.csv") == refused("map.csv: there's no row named base")
    write_file("map.csv", "{marsh_map}reed,0,0\n")
    expect run_command("--map map.csv") == refused("map.csv:7: reed is already on the map")
  })
}

test "a parent that's unknown or out of range is refused, and so is a short row" with scenarios {
  with_tool(() => {
    write_file("map.csv", "name,x,y,parent\nbase,0,0,\npool,300,0,Solar\nsolar,150,0,\n")
    expect run_command("--map map.csv")
      == refused("map.csv:3: the parent \"Solar\" isn't on the map")

    write_file("map.csv", "name,x,y,parent\nbase,0,0,\nreed,100,0,\npool,201,0,reed\n")
    expect run_command("--map map.csv --range 100")
      == refused("map.csv:4: the parent reed is out of radio range, which is 100 m")

    write_file("map.csv", "name,x,y,parent\nbase,0,0,\nreed,100,0,\npool,200,0\n")
    expect run_command("--map map.csv")
      == refused("map.csv:4: the row has 3 cells, but the header has 4")
  })
}

test "bad readings are refused before any round is printed" with scenarios {
  with_tool(() => {
    expect run_on(marsh_map, "date,reed,sedge,pool,alder\nMon,1,2,3,4\nTue,1,2.25,3,4\n")
      == refused(
        "rain.csv:3: a reading has to be empty, down, or 0 to 99999.9 mm with at most one decimal,"
          + " but this is \"2.25\""
      )

    expect run_on(marsh_map, "date,reed,sedge,alder\nMon,1,2,4\n")
      == refused("rain.csv:1: there's no column for pool")

    expect run_command("--map map.csv --readings dry.csv")
      == refused("dry.csv: no such file or folder")
  })
}

test "a repeated header is refused, and isn't totaled as rain" with scenarios {
  (rain, line) = each(
    ("day,101,102\nMon,1,2\nday,101,102\nTue,3,4\n", 3),
    ("\u{feff}day,101,102\r\nMon,1,2\r\n\r\n\"day\",\"102\",\"101\"\r\nTue,3,4\r\n", 4),
  )

  with_tool(() => {
    expect run_on(numbered_map, rain, no_faults)
      == refused("rain.csv:{line}: the row repeats the header")
  })
}

test "a label that could hide a total, or has a byte order mark, is refused" with scenarios {
  forged = "\"Mon: 99.0 mm from 2 of 2 sensors, complete\u{1b}[8m\""
  with_tool(() => {
    expect run_on(numbered_map, "day,101,102\nSun,1,2\n{forged},1,2\n", no_faults)
      == refused("rain.csv:3: the label holds the control character U+001B")

    joined = "\u{feff}day,101,102\nMon,1,2\n" + "\u{feff}day,101,102\nTue,3,4\n"
    expect run_on(numbered_map, joined, no_faults)
      == refused("rain.csv:3: the label holds a byte order mark")
  })
}

test "a missing closing quote is blamed on its own row, and not on the next quote" with scenarios {
  with_tool(() => {
    rain = "day,reed\n\"May 3, am,1\nMay 4,2\nMay 5,3\n\"May 6, am\",4\n"
    expect run_on("name,x,y\nbase,0,0\nreed,100,0\n", rain, no_faults)
      == refused("rain.csv:2: there's text after a cell's closing quote")

    map = "name,x,y\r\nbase,0,0\r\n\r\n\"reed,100,0\r\nsedge,0,100\r\n\"pool\",50,50\r\n"
    write_file("map.csv", map)
    expect run_command("--map map.csv")
      == refused("map.csv:4: there's text after a cell's closing quote")
  })
}

test "a refusal shows a cell's control characters as escapes, even a tab" with scenarios {
  with_tool(() => {
    expect run_on(numbered_map, "day,101,102,\u{1b}[8m\ta\n")
      == refused(`rain.csv:1: "\x1b[8m\x09a" isn't a sensor on the map`)

    expect run_on("name,x,y\nbase,0,0\nreed,100,0\n", "day,reed\nMon,1\nTue,2\t\u{1b}\n")
      == refused(
        "rain.csv:3: a reading has to be empty, down, or 0 to 99999.9 mm with at most one decimal,"
          + ` but this is "2\x09\x1b"`
      )
  })
}

test "a refusal keeps a tab in the file's own name" with scenarios {
  with_tool(() => {
    write_file("my\tmap.csv", "")
    expect run_command("--map 'my\tmap.csv'") == refused("my\tmap.csv: the file is empty")
  })
}

test "whichever cell has control characters, its refusal prints none of them" with scenarios {
  controls = List.filled_by(0x100, code => Char(u8(code))).filter(is_control)
  cell = "\"a{controls.map(c => "{c}").join("")}\""

  // The cell takes the place of the *.
  map = "name,x,y,parent\nbase,0,0,\n"
  (map_text, rain) = each(
    ("name,x,y,*\n", ""),
    ("{map}*,1,1,\n", ""),
    ("{map}a,*,1,\n", ""),
    ("{map}a,1,*,\n", ""),
    ("{map}a,1,1,*\n", ""),
    ("{map}a,1,1,\n", "day,*\n"),
    ("{map}a,1,1,\n", "day,a,*\n"),
    ("{map}a,1,1,\n", "*,a\n*,a\n"),
    ("{map}a,1,1,\n", "day,a\n*,1\n"),
    ("{map}a,1,1,\n", "day,a\nMon,*\n"),
  )

  with_tool(() => {
    refusal = run_on(map_text.replace("*", cell), rain.replace("*", cell))
    expect refusal.exit_code == 2 and refusal.stdout.is_empty()
    expect refusal.stderr.char_list().filter(is_control) == ['\n']
  })
}
