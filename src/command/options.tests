// The options' defaults and ranges, and which go together.
import server/scenarios { run_command, write_file }
import ../main { marsh_map, refused, with_tool }

test "the defaults are those that the help and README.md give" with scenarios {
  with_tool(() => {
    spelled_out = "--sensors 24 --rounds 5 --seed 1 --loss 20 --repeat 10 --delay 4 --late 2"
      + " --crash 20 --downtime 400 --deadline 200"
    expect run_command("--trace") == run_command("--trace {spelled_out}")
  })
}

test "the seed decides the run" with scenarios {
  with_tool(() => {
    first = run_command("--rounds 2 --trace --seed 5")
    expect run_command("--rounds 2 --trace --seed 5") == first
    expect run_command("--rounds 2 --trace --seed 6") != first
  })
}

test "an option that's out of range is refused" with scenarios {
  option = each(
    "--loss 101",
    "--crash -1",
    "--sensors 0",
    "--rounds 0",
    "--delay 0",
    "--downtime 0",
    "--repeat 101",
    "--late 101",
    "--range 0",
    "--range 100001",
    "--deadline 72057594037927936",
  )

  with_tool(() => {
    refusal = run_command(option)
    expect refusal.exit_code == 2 and refusal.stdout.is_empty()
    expect refusal.stderr.starts_with("marsh: {option.cut(' ').0} must be")
  })
}

test "options that don't go together are refused" with scenarios {
  (options, message) = each(
    ("--range 200", "--range needs --map"),
    ("--map map.csv --sensors 24", "--map can't be used with --sensors"),
    ("--readings rain.csv", "--readings needs --map"),
    ("--map map.csv --readings rain.csv --rounds 5", "--readings can't be used with --rounds"),
    ("--map map.csv --readings rain.csv --rounds 1", "--readings can't be used with --rounds"),
  )

  with_tool(() => {
    write_file("map.csv", marsh_map)
    expect run_command(options) == refused("{message} (see --help)")
  })
}
