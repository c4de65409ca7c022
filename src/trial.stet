// Runs the marsh through each round of its weather, and prints what came of it.
import ./ground { Ground }
import ./network { Faults }
import ./options { Options }
import ./printing { print_reasons, print_report, print_trace }
import ./readings_file { Round }
import ./reasons
import ./scenario
import ./seeds { Stream }
import ./simulation { Marsh }
import ./weather { Weather }

pub fn run(options: Options, ground: Ground, weather: Weather) {
  // The marsh, its faults and its crashes are made from the options as they were given.
  claim before Marsh.new(sites, given, _) {
    sites == ground.sites
      and given.loss == options.loss
      and given.repeat == options.repeat
      and given.late == options.late
      and given.delay == options.delay
      and given.late_by == ground.deadline
  }

  claim before scenario.make_crashes(count, chance, max_downtime, length, _) {
    count == ground.roster.count()
      and chance == options.crash
      and max_downtime == options.downtime
      and length == ground.deadline
  }

  claim before Marsh.run_round(_, _, planned, length) {
    length == ground.deadline and last scenario.make_crashes returned made and made == planned
  }

  claim Marsh.run_round.calls.size == weather.round_count()

  // Each row of readings is one round, in order, and gives that round's report its label.
  claim before Marsh.run_round(_, gauges, _, _) {
    if weather is :measured(rows) { gauges == rows[Marsh.run_round.calls.size].gauges }
  }

  claim before print_report(label, _, _) {
    at = print_report.calls.size
    if weather is :measured(rows) { label == rows[at].label } else { label == "{at + 1}" }
  }

  // Each round's report is printed as it was given, before the next round starts.
  claim print_report.calls.size == weather.round_count()
  claim before print_report(_, report, names) {
    last Marsh.run_round returned outcome
      and names == ground.roster
      and identical(report, outcome.report)
      and print_report.calls.size == Marsh.run_round.calls.size - 1
  }

  // With --why, the reasons for that round's missing sensors follow it.
  claim print_reasons.calls.size == if options.why { weather.round_count() } else { 0 }
  claim before reasons.explain(missing, sites, gauges, was_down) {
    sites == ground.sites
      and last Marsh.run_round(_, given, _, _) returned outcome
      and given == gauges
      and missing == outcome.report.missing.list()
      and identical(was_down, outcome.was_down)
  }

  claim before print_reasons(absences, names) {
    last reasons.explain returned explained
      and names == ground.roster
      and explained == absences
      and print_reasons.calls.size == print_report.calls.size - 1
  }

  Options { seed, loss, repeat, late, delay, crash, downtime, .. } = options
  Ground { roster, sites, deadline } = ground
  faults = Faults { loss, repeat, late, delay, late_by: deadline }

  var rain_rng = Stream.readings.rng(seed)
  var crash_rng = Stream.crashes.rng(seed)
  var marsh = Marsh(sites, faults, Stream.network.rng(seed))

  var done: Size = 0
  while weather.round_after(done, roster.count(), edit rain_rng) is some(Round { label, gauges }) {
    invariant done <= weather.round_count()
    invariant Marsh.run_round.calls.size == done and print_report.calls.size == done
    invariant print_reasons.calls.size == if options.why { done } else { 0 }

    crashes = scenario.make_crashes(roster.count(), crash, downtime, deadline, edit crash_rng)
    outcome = marsh.run_round(gauges, crashes, deadline)
    if options.trace { print_trace(gauges, outcome, roster) }
    print_report(label, outcome.report, roster)
    if options.why {
      absences = reasons.explain(outcome.report.missing.list(), sites, gauges, outcome.was_down)
      print_reasons(absences, roster)
    }

    done += 1
  }
}
