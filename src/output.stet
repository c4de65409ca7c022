// The words that the command prints.
import bitset { BitSet }
import ./base { Report }
import ./network { Traffic }
import ./rainfall { Gauge, NodeId, base_id }
import ./reasons { Absence }
import ./simulation { Event, Happening }

pub fn report_line(report: Report) -> Text {
  counted = report.sum.count()
  roster = counted + report.missing.count()
  share = "{counted} of {roster} {if roster == 1 { "sensor" } else { "sensors" }}"
  status = if report.missing.is_empty() { "complete" } else { "missing {ids(report.missing)}" }
  "round {report.sum.round}: {millimeters(report.sum.total)} mm from {share}, {status}"
}

pub fn reason_line(absence: Absence) -> Text { "  {absence.sensor}: {absence.reason.words}" }

pub fn reading_line(sensor: NodeId, gauge: Gauge) -> Text {
  match gauge {
    :reads(reading) => "  {name(sensor)} reads {millimeters(reading)} mm"
    :blank | :off => "  {name(sensor)} has no reading"
  }
}

pub fn event_line(event: Event) -> Text {
  "  tick {event.at}: {name(event.node)} {describe(event.happening)}"
}

pub fn traffic_line(traffic: Traffic) -> Text {
  Traffic { sent, lost, repeated, late } = traffic
  "  messages: {sent} sent, {lost} lost, {repeated} repeated, {late} late"
}

fn describe(happening: Happening) -> Text {
  match happening {
    :crashed => "crashes"
    :restarted => "restarts"
    :picked_parent(parent) => "picks {name(parent)} as its parent"
    :lost_parent(parent) => "gives up on {name(parent)}, which has gone quiet"
    :found_overlap(sender, contributors) =>
      "won't add {name(sender)}'s sum of [{ids(contributors)}] to one that it overlaps"
    :refused_round(sender, round) => "refuses {name(sender)}'s sum from round {round}"
    :called_roll(counted) => "calls the roll with {counted} counted"
  }
}

fn name(node: NodeId) -> Text {
  if node == base_id { "the base" } else { "sensor {node}" }
}

fn ids(sensors: BitSet) -> Text { sensors.list().map(id => "{id}").join(" ") }

fn millimeters(tenths: Int) -> Text {
  require tenths >= 0

  "{tenths / 10}.{tenths % 10}"
}
