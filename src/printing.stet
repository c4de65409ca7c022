// Prints the lines that src/output.stet words.
import io
import ./base { Report }
import ./by_sensor { BySensor }
import ./labels { Label }
import ./layout { Site }
import ./output
import ./rainfall { Gauge }
import ./reasons { Absence }
import ./routes
import ./simulation { Outcome }

// Otherwise the run would pass for a trial of routes that were never taken.
pub fn warn_of_unusable_parents(sites: [Site], roster: BySensor<Text>) {
  proved require layout.is_sound(sites)

  for unusable in routes.unusable_parents(sites) {
    io.print_error("marsh: {output.unusable_parent_warning(unusable, roster)}")
  }
}

pub fn print_trace(gauges: BySensor<Gauge>, outcome: Outcome, roster: BySensor<Text>) {
  for id in 1..=gauges.count() {
    Console.print(output.reading_line(id, gauges.at(id), roster))
  }

  for event in outcome.events { Console.print(output.event_line(event, roster)) }
  Console.print(output.traffic_line(outcome.traffic))
}

pub fn print_report(label: Label, report: Report, roster: BySensor<Text>) {
  claim io.printed() == "{output.report_line(label, report, roster)}\n".bytes

  Console.print(output.report_line(label, report, roster))
}

pub fn print_reasons(absences: [Absence], roster: BySensor<Text>) {
  claim io.printed()
    == absences.flat_map(absence => "{output.reason_line(absence, roster)}\n".bytes)

  for absence in absences { Console.print(output.reason_line(absence, roster)) }
}
