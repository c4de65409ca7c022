// The words that the command prints. A `roster` has the sensors' names.
import bitset { BitSet }
import ./base { Report }
import ./by_sensor { BySensor }
import ./events { Event, Happening }
import ./labels { Label }
import ./network { Traffic }
import ./rainfall { Gauge, NodeId, base_id }
import ./reasons { Absence }
import ./routes { UnusableParent }

pub fn report_line(label: Label, report: Report, roster: BySensor<Text>) -> Text {
  counted = report.sum.count()
  size = counted + report.missing.count()
  share = "{counted} of {size} {if size == 1 { "sensor" } else { "sensors" }}"
  status = if report.missing.is_empty() {
    "complete"
  } else {
    "missing {names(report.missing, roster)}"
  }

  "round {label}: {millimeters(report.sum.total)} mm from {share}, {status}"
}

pub fn reason_line(absence: Absence, roster: BySensor<Text>) -> Text {
  "  {roster.at(absence.sensor)}: {absence.reason.words}"
}

pub fn reading_line(sensor: NodeId, gauge: Gauge, roster: BySensor<Text>) -> Text {
  match gauge {
    :reads(reading) => "  {name(sensor, roster)} reads {millimeters(reading)} mm"
    :blank | :off => "  {name(sensor, roster)} has no reading"
  }
}

pub fn event_line(event: Event, roster: BySensor<Text>) -> Text {
  "  tick {event.at}: {name(event.node, roster)} {describe(event.happening, roster)}"
}

pub fn traffic_line(traffic: Traffic) -> Text {
  Traffic { sent, lost, repeated, late } = traffic
  "  messages: {sent} sent, {lost} lost, {repeated} repeated, {late} late"
}

pub fn unusable_parent_warning(unusable: UnusableParent, roster: BySensor<Text>) -> Text {
  UnusableParent { sensor, parent, obstacle } = unusable
  "warning: {name(sensor, roster)} won't take {name(parent, roster)} as its parent,"
    + " since {obstacle.words}"
}

fn describe(happening: Happening, roster: BySensor<Text>) -> Text {
  match happening {
    :crashed => "crashes"
    :restarted => "restarts"
    :picked_parent(parent) => "picks {name(parent, roster)} as its parent"
    :lost_parent(parent) => "gives up on {name(parent, roster)}, which has gone quiet"
    :found_overlap(sender, contributors) =>
      "won't add {name(sender, roster)}'s sum of [{names(contributors, roster)}]"
        + " to one that it overlaps"
    :refused_round(sender, round) => "refuses {name(sender, roster)}'s sum from round {round}"
    :called_roll(counted) => "calls the roll with {counted} counted"
  }
}

fn name(node: NodeId, roster: BySensor<Text>) -> Text {
  if node == base_id { "the base" } else { "sensor {roster.at(node)}" }
}

fn names(sensors: BitSet, roster: BySensor<Text>) -> Text {
  sensors.list().map(id => roster.at(id)).join(" ")
}

fn millimeters(tenths: Int) -> Text {
  require tenths >= 0

  "{tenths / 10}.{tenths % 10}"
}
