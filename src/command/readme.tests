// README.md's examples, which are run on the files in example/.
import server/scenarios { run_command, write_file }
import ../main { no_faults, printed, with_tool }

const readme: Str = embed "../../README.md"
const map: Str = embed "../../example/map.csv"
const rain: Str = embed "../../example/rain.csv"
const routes: Str = embed "../../example/routes.csv"

fn expect_shown(command: Str, lines: [Str]) {
  expect readme.contains("    $ {command}\n    {lines.join("\n    ")}\n")
}

test "the example of one's own marsh runs as shown" with scenarios {
  expect_shown("cat example/map.csv", map.lines())
  expect_shown("cat example/rain.csv", rain.lines())

  with_tool(() => {
    write_file("example/map.csv", map)
    write_file("example/rain.csv", rain)
    options = "--map example/map.csv --readings example/rain.csv {no_faults} --why"
    outcome = run_command(options)
    expect outcome == printed([
      "round 2027-01-01: 7.7 mm from 4 of 4 sensors, complete",
      "round 2027-01-02: 13.4 mm from 3 of 4 sensors, missing reed",
      "  reed: no reading",
      "round 2027-01-03: 7.1 mm from 1 of 4 sensors, missing reed sedge pool",
      "  reed: down",
      "  sedge: no reading",
      "  pool: cut off",
      "round 2027-01-04: 10.0 mm from 4 of 4 sensors, complete",
    ])

    expect_shown("tmp/main {options}", outcome.stdout.lines())
  })
}

test "the example of named parents runs as shown" with scenarios {
  expect_shown("cat example/routes.csv", routes.lines())

  with_tool(() => {
    write_file("example/routes.csv", routes)
    options = "--map example/routes.csv --rounds 1 {no_faults} --delay 1 --trace"
    trace = run_command(options).stdout
    picks = trace.lines().filter(line => line.contains("picks"))
    expect picks == [
      "  tick 1: sensor reed picks the base as its parent",
      "  tick 1: sensor solar picks the base as its parent",
      "  tick 2: sensor pool picks sensor reed as its parent",
      "  tick 2: sensor pool picks sensor solar as its parent",
    ]

    expect_shown("tmp/main {options} | grep picks", picks)
  })
}

test "the examples of made-up marshes run as shown" with scenarios {
  with_tool(() => {
    reports = run_command("--rounds 3").stdout
    expect reports.lines() == [
      "round 1: 127.9 mm from 24 of 24 sensors, complete",
      "round 2: 219.4 mm from 22 of 24 sensors, missing 8 23",
      "round 3: 63.4 mm from 24 of 24 sensors, complete",
    ]

    expect_shown("tmp/main --rounds 3", reports.lines())

    options = "--sensors 6 --rounds 1 --loss 60 --crash 40 --seed 108 --trace"
    trace = run_command(options).stdout
    expect trace.lines().last_items(8) == [
      "  tick 44: sensor 2 gives up on sensor 4, which has gone quiet",
      "  tick 46: sensor 2 picks sensor 1 as its parent",
      "  tick 50: the base calls the roll with 2 counted",
      "  tick 68: the base won't add sensor 1's sum of [2] to one that it overlaps",
      "  tick 70: the base calls the roll with 6 counted",
      "  tick 105: sensor 4 crashes",
      "  messages: 939 sent, 564 lost, 35 repeated, 7 late",
      "round 1: 84.7 mm from 6 of 6 sensors, complete",
    ]

    expect_shown("tmp/main {options} | tail -8", trace.lines().last_items(8))
  })
}
