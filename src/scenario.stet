// Makes up each round's readings and crashes.
import random { Rng }
import ./by_sensor { BySensor }
import ./network { Percent, Ticks, happens }
import ./rainfall { Gauge, Reading }
import ./simulation { Crash }

// In tenths of a millimeter.
const heaviest_shower = 200

// One shower falls on the whole marsh, and each gauge catches within half of its strength either
// way.
pub fn make_readings(sensors: Size, edit rng: Rng) -> BySensor<Gauge> {
  strength = rng.between(0, heaviest_shower)
  BySensor.filled_by(sensors, _ => {
    :reads(Reading(strength + rng.between(-strength / 2, strength / 2)))
  })
}

// Each node, including the base station, has this chance of crashing at some time in the round.
pub fn make_crashes(
  sensors: Size,
  chance: Percent,
  max_downtime: Ticks,
  deadline: Ticks,
  edit rng: Rng,
) -> List<Crash> {
  claim every crash in result { 0 <= crash.at < deadline and crash.downtime <= max_downtime }

  var crashes = List<Crash>()
  for node in 0..=sensors {
    if happens(chance, edit rng) {
      crashes.push(Crash { node, at: rng.below(deadline), downtime: rng.between(1, max_downtime) })
    }
  }

  crashes
}
