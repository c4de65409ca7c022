// Helpers for the tests of the whole command. Those are in src/command/, in a file for each
// subject.
import server/scenarios { CommandResult, run_command, write_file }

// Messages may still be delayed or repeated.
pub const no_faults = "--loss 0 --late 0 --crash 0"

// Each message arrives once, a tick later, so the trace is the same for every seed.
pub const calm_trace = "{no_faults} --repeat 0 --delay 1 --trace"

// Sensors reed, sedge and pool are in a line from the base station, and alder is to one side.
pub const marsh_map = "name,x,y\nreed,512150,5712000\nsedge,512300,5712000\nbase,512000,5712000\n"
  + "pool,512450,5712000\nalder,512000,5712180\n"

// These sensors' names could pass for readings.
pub const numbered_map = "name,x,y\nbase,0,0\n101,100,0\n102,0,100\n"

pub fn with_tool(scene: fn()) { scenarios.run(main, autostart: false, scene) }

pub fn run_on(map: Str, rain: Str, options: Str = "") -> CommandResult {
  write_file("map.csv", map)
  write_file("rain.csv", rain)
  run_command("--map map.csv --readings rain.csv {options}")
}

pub fn printed(lines: [Text]) -> CommandResult { CommandResult { stdout: "{lines.join("\n")}\n" } }

pub fn refused(message: Str) -> CommandResult {
  CommandResult { exit_code: 2, stderr: "marsh: {message}\n" }
}

// The times of the trace's events that have these words.
pub fn ticks_of(words: Str, trace: Str) -> List<Int> {
  trace.lines().filter(line => line.contains(words)).map(line => {
    line.trim_prefix("  tick ").cut(':').0.to_int() else panic("not an event")
  })
}
