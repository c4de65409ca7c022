import cli
import io
import ./ground { Ground, lay_out }
import ./network { Faults }
import ./options { Options, default_rounds }
import ./printing { print_reasons, print_report, print_trace, warn_of_unusable_parents }
import ./readings_file { Round }
import ./reasons
import ./refusals { Refusal, read_or_refuse }
import ./scenario
import ./seeds { Stream }
import ./sheet { Flaw }
import ./simulation { Marsh }

// Returns none if the readings are to be made up.
fn read_record(options: Options, roster: [Text]) -> List<Round>? {
  claim if succeeds { (result is none) == (options.readings is none) }
  claim if succeeds and result is some(rounds) {
    last readings_file.parse(_, names) returned parsed and names == roster and parsed == rounds
  }

  file = try options.readings
  readings_file.parse(read_or_refuse(file), roster) catch Flaw(flaw) {
    fail Refusal.flawed(file.text(), flaw)
  }
}

fn round_count(options: Options, record: [Round]?) -> Int {
  if record is some(rounds) { rounds.size } else { options.rounds else default_rounds }
}

fn run(options: Options, ground: Ground, record: [Round]?) {
  // The marsh, its faults and its crashes are made from the options as they were given.
  claim before Marsh.new(sites, given, _) {
    sites == ground.sites
      and given.loss == options.loss
      and given.repeat == options.repeat
      and given.late == options.late
      and given.delay == options.delay
      and given.late_by == ground.deadline
  }

  claim before scenario.make_crashes(count, chance, max_downtime, length, _) {
    count == ground.roster.size
      and chance == options.crash
      and max_downtime == options.downtime
      and length == ground.deadline
  }

  claim before Marsh.run_round(_, _, planned, length) {
    length == ground.deadline and last scenario.make_crashes returned made and made == planned
  }

  claim Marsh.run_round.calls.size == round_count(options, record)

  // Each row of a record is one round, in order, and gives that round's report its label.
  claim before Marsh.run_round(_, gauges, _, _) {
    if record is some(rounds) { gauges == rounds[Marsh.run_round.calls.size].gauges }
  }

  claim before print_report(label, _, _) {
    at = print_report.calls.size
    if record is some(rounds) { label == rounds[at].label } else { label == "{at + 1}" }
  }

  // Each round's report is printed as it was given, before the next round starts.
  claim print_report.calls.size == round_count(options, record)
  claim before print_report(_, report, names) {
    last Marsh.run_round returned outcome
      and names == ground.roster
      and identical(report, outcome.report)
      and print_report.calls.size == Marsh.run_round.calls.size - 1
  }

  // With --why, the reasons for that round's missing sensors follow it.
  claim print_reasons.calls.size == if options.why { round_count(options, record) } else { 0 }
  claim before reasons.explain(missing, sites, gauges, was_down) {
    sites == ground.sites
      and last Marsh.run_round(_, given, _, _) returned outcome
      and given == gauges
      and missing == outcome.report.missing.list()
      and identical(was_down, outcome.was_down)
  }

  claim before print_reasons(absences, names) {
    last reasons.explain returned explained
      and names == ground.roster
      and explained == absences
      and print_reasons.calls.size == print_report.calls.size - 1
  }

  Options { seed, loss, repeat, late, delay, crash, downtime, .. } = options
  Ground { roster, sites, deadline } = ground
  faults = Faults { loss, repeat, late, delay, late_by: deadline }

  var rain_rng = Stream.readings.rng(seed)
  var crash_rng = Stream.crashes.rng(seed)
  var marsh = Marsh(sites, faults, Stream.network.rng(seed))

  for at in 0..round_count(options, record) {
    invariant Marsh.run_round.calls.size == at and print_report.calls.size == at
    invariant print_reasons.calls.size == if options.why { at } else { 0 }

    Round { label, gauges } = if record is some(rounds) {
      rounds[at]
    } else {
      Round { label: "{at + 1}", gauges: scenario.make_readings(roster.size, edit rain_rng) }
    }

    crashes = scenario.make_crashes(roster.size, crash, downtime, deadline, edit crash_rng)
    outcome = marsh.run_round(gauges, crashes, deadline)
    if options.trace { print_trace(gauges, outcome, roster) }
    print_report(label, outcome.report, roster)
    if options.why {
      absences = reasons.explain(outcome.report.missing.list(), sites, gauges, outcome.was_down)
      print_reasons(absences, roster)
    }
  }
}

// Both files are read in full first, so that a refusal comes before any round.
fn read_and_run(options: Options) {
  claim if fails { run never called }
  claim before run(given, ground, record) {
    identical(given, options)
      and last lay_out(for_map) returned laid_out
      and identical(for_map, options)
      and ground == laid_out
      and last read_record(for_record, roster) returned recorded
      and identical(for_record, options)
      and roster == ground.roster
      and record == recorded
  }

  ground = lay_out(options)
  record = read_record(options, ground.roster)
  warn_of_unusable_parents(ground.sites, ground.roster)
  run(options, ground, record)
}

fn main() -> u8 {
  claim before read_and_run(given) {
    last cli.read<Options>(_, _, _, _, _) returned parsed and identical(given, parsed)
  }

  options = cli.read<Options>("marsh") catch e { return cli.report(e) }
  read_and_run(options) catch refusal { return io.report(2, "marsh: {refusal}") }
  0
}
