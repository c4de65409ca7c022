import server/scenarios { CommandResult, run_command }

fn with_tool(scene: fn()) { scenarios.run(main, autostart: false, scene) }

test "when every message is lost, everyone is named as missing" with scenarios {
  with_tool(() => {
    expect run_command("--sensors 3 --rounds 2 --loss 100") == CommandResult {
      stdout: "round 1: 0.0 mm from 0 of 3 sensors, missing 1 2 3\n"
        + "round 2: 0.0 mm from 0 of 3 sensors, missing 1 2 3\n",
    }
  })
}

test "repeats don't change the totals" with scenarios {
  with_tool(() => {
    calm = run_command("--loss 0 --late 0 --crash 0 --repeat 0")
    expect calm.stdout.count("24 of 24 sensors, complete\n") == 5
    expect run_command("--loss 0 --late 0 --crash 0 --repeat 100") == calm
  })
}

test "the seed decides the run" with scenarios {
  with_tool(() => {
    first = run_command("--rounds 2 --trace --seed 5")
    expect run_command("--rounds 2 --trace --seed 5") == first
    expect run_command("--rounds 2 --trace --seed 6") != first
  })
}

test "an option that's out of range is refused" with scenarios {
  option = each(
    "--loss 101",
    "--crash -1",
    "--sensors 0",
    "--rounds 0",
    "--delay 0",
    "--deadline 72057594037927936",
  )

  with_tool(() => {
    refusal = run_command(option)
    expect refusal.exit_code == 2 and refusal.stdout.is_empty()
    expect refusal.stderr.starts_with("marsh: {option.cut(' ').0} must be")
  })
}
