// The command line. The comments on Options and its fields are the text of --help.
import cli
import ./network { Percent, Ticks }

// Memory runs out long before this bound, which only keeps the sensors' numbers from overflowing.
type Sensors = Int where 1 <= it <= 1_000_000_000
pub type Rounds = Int where it >= 1
type Meters = Int where 1 <= it <= 100_000

pub const default_sensors = 24
pub const default_rounds = 5
pub const default_range = 200

// Totals rain readings up a tree of marsh sensors, over a simulated unreliable network.
pub data Options {
  map: cli.File?,         // a CSV of name,x,y[,parent] in meters, with a row named base
  range: Meters?,         // how far the map's radios reach (200 by default)
  readings: cli.File?,    // a CSV with a row for each round, and a column for each sensor
  sensors: Sensors?,      // how many sensors to make up, without a map (24 by default)
  rounds: Rounds?,        // how many rounds to make up, without readings (5 by default)
  seed: Int = 1,          // the same seed and options give the same run
  loss: Percent = 20,     // the share of messages that are lost
  repeat: Percent = 10,   // the share of the rest that arrive twice
  delay: Ticks = 4,       // the longest that a message takes, unless it's late
  late: Percent = 2,      // the share of messages that take up to a round longer
  crash: Percent = 20,    // each node's chance of crashing in each round
  downtime: Ticks = 400,  // the longest that a crashed node takes to restart
  deadline: Ticks?,       // how long a round lasts (by default, it grows with the marsh)
  trace: Bool,            // also print the readings, and what the nodes do
  why: Bool,              // say why each missing sensor is missing
}
  where map is not none or range is none, "--range needs --map",
    map is none or sensors is none, "--map can't be used with --sensors",
    map is not none or readings is none, "--readings needs --map",
    readings is none or rounds is none, "--readings can't be used with --rounds"

pub Options is cli.Cli {
  range as "--range METERS",
  loss as "--loss PERCENT",
  repeat as "--repeat PERCENT",
  delay as "--delay TICKS",
  late as "--late PERCENT",
  crash as "--crash PERCENT",
  downtime as "--downtime TICKS",
  deadline as "--deadline TICKS"
}
