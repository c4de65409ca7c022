import cli
import io
import random
import ./base { Report }
import ./layout
import ./network { Faults, Percent, Ticks }
import ./output
import ./rainfall { Gauge }
import ./reasons { Absence }
import ./scenario
import ./simulation { Marsh, Outcome }

// Memory runs out long before this bound, which only keeps the sensors' numbers from overflowing.
type Sensors = Int where 1 <= it <= 1_000_000_000
type Rounds = Int where it >= 1

// Totals made-up rain readings up a tree of marsh sensors, over a simulated unreliable network.
data Options {
  sensors: Sensors = 24,  // how many sensors are on the roster
  rounds: Rounds = 5,     // how many rounds to measure
  seed: Int = 1,          // the same seed and options give the same run
  loss: Percent = 20,     // the share of messages that are lost
  repeat: Percent = 10,   // the share of the rest that arrive twice
  delay: Ticks = 4,       // the longest that a message takes, unless it's late
  late: Percent = 2,      // the share of messages that take up to a round longer
  crash: Percent = 20,    // each node's chance of crashing in each round
  downtime: Ticks = 400,  // the longest that a crashed node takes to restart
  deadline: Ticks?,       // how long a round lasts (by default, it grows with the marsh)
  trace: Bool,            // also print the readings, and what the nodes do
  why: Bool,              // say why each missing sensor is missing
}

Options is cli.Cli {
  loss as "--loss PERCENT",
  repeat as "--repeat PERCENT",
  delay as "--delay TICKS",
  late as "--late PERCENT",
  crash as "--crash PERCENT",
  downtime as "--downtime TICKS",
  deadline as "--deadline TICKS"
}

// The default is long enough for several roll calls to cross the marsh and be answered.
fn Options.round_length(self) -> Ticks {
  claim if @deadline is some(given) { result == given }

  @deadline else (100 + 20 * layout.width_for(@sensors))
}

fn print_trace(gauges: [Gauge], outcome: Outcome) {
  for at, gauge in gauges { Console.print(output.reading_line(at + 1, gauge)) }
  for event in outcome.events { Console.print(output.event_line(event)) }
  Console.print(output.traffic_line(outcome.traffic))
}

fn print_report(report: Report) {
  claim io.printed() == "{output.report_line(report)}\n".bytes

  Console.print(output.report_line(report))
}

fn print_reasons(absences: [Absence]) {
  claim io.printed() == absences.flat_map(absence => "{output.reason_line(absence)}\n".bytes)

  for absence in absences { Console.print(output.reason_line(absence)) }
}

fn run(options: Options) {
  // The marsh, its faults and its crashes are made from the options as they were given.
  claim before Marsh.new(sites, given, _) {
    sites.size == options.sensors + 1
      and given.loss == options.loss
      and given.repeat == options.repeat
      and given.late == options.late
      and given.delay == options.delay
      and given.late_by == options.round_length()
  }

  claim before scenario.make_crashes(count, chance, max_downtime, length, _) {
    count == options.sensors
      and chance == options.crash
      and max_downtime == options.downtime
      and length == options.round_length()
  }

  claim before Marsh.run_round(_, _, planned, length) {
    length == options.round_length()
      and last scenario.make_crashes returned made
      and made == planned
  }

  claim Marsh.run_round.calls.size == options.rounds

  // Each round's report is printed as it was given, before the next round starts.
  claim print_report.calls.size == options.rounds
  claim before print_report(report) {
    last Marsh.run_round returned outcome
      and identical(report, outcome.report)
      and print_report.calls.size == Marsh.run_round.calls.size - 1
  }

  // With --why, the reasons for that round's missing sensors follow it.
  claim print_reasons.calls.size == if options.why { options.rounds } else { 0 }
  claim before reasons.explain(missing, sites, gauges, was_down) {
    last Marsh.new(placed, _, _) returned _
      and placed == sites
      and last Marsh.run_round(_, given, _, _) returned outcome
      and given == gauges
      and missing == outcome.report.missing.list()
      and identical(was_down, outcome.was_down)
  }

  claim before print_reasons(absences) {
    last reasons.explain returned explained
      and explained == absences
      and print_reasons.calls.size == print_report.calls.size - 1
  }

  Options { sensors, seed, loss, repeat, late, delay, crash, downtime, .. } = options
  deadline = options.round_length()
  faults = Faults { loss, repeat, late, delay, late_by: deadline }

  // Each has its own stream, so that changing the faults leaves the map and the readings alone.
  var map_rng = random.stream(seed, 0)
  var rain_rng = random.stream(seed, 1)
  var crash_rng = random.stream(seed, 2)
  sites = layout.scatter(sensors, edit map_rng)
  var marsh = Marsh(sites, faults, random.stream(seed, 3))

  for _ in 0..options.rounds {
    gauges = scenario.make_readings(sensors, edit rain_rng)
    crashes = scenario.make_crashes(sensors, crash, downtime, deadline, edit crash_rng)
    outcome = marsh.run_round(gauges, crashes, deadline)
    if options.trace { print_trace(gauges, outcome) }
    print_report(outcome.report)
    if options.why {
      print_reasons(reasons.explain(outcome.report.missing.list(), sites, gauges, outcome.was_down))
    }
  }
}

fn main() -> u8 {
  claim before run(given) {
    last cli.read<Options>(_, _, _, _, _) returned parsed and given == parsed
  }

  options = cli.read<Options>("marsh") catch e { return cli.report(e) }
  run(options)
  0
}
