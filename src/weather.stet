// Where each round's readings come from: the user's own file, or else made-up showers.
import random { Rng }
import ./by_sensor { BySensor }
import ./options { Options, Rounds, default_rounds }
import ./readings_file { Round }
import ./refusals { Refusal, read_or_refuse }
import ./scenario
import ./sheet { Flaw }

// Made-up rounds are drawn one at a time, so that a long run needs no more memory than a short one.
pub type Weather = measured(List<Round>) | made_up(rounds: Rounds)

pub spec fn Weather.round_count(self) -> Int {
  match self {
    :measured(rows) => rows.size
    :made_up(rounds) => rounds
  }
}

pub fn load_weather(options: Options, roster: BySensor<Text>) -> Weather {
  claim if succeeds {
    match result {
      :made_up(rounds) =>
        options.readings is none and rounds == (options.rounds else default_rounds)
      :measured(_) => options.readings is not none
    }
  }

  claim if succeeds and result is :measured(rows) {
    last readings_file.parse(_, names) returned parsed
      and names == roster.in_order
      and parsed == rows
  }

  file = options.readings else return :made_up(options.rounds else default_rounds)
  rows = readings_file.parse(read_or_refuse(file), roster.in_order) catch Flaw(flaw) {
    fail Refusal.flawed(file.text(), flaw)
  }

  :measured(rows)
}

// Returns the round that follows the first `done`, or none if those were all.
pub fn Weather.round_after(self, done: Size, sensors: Size, edit rng: Rng) -> Round? {
  match self {
    :measured(rows) => rows.get(done)
    :made_up(rounds) if done < rounds => Round {
      // allow(slow-guard): checking this label only goes over a number's few digits.
      label: "{done + 1}",
      gauges: scenario.make_readings(sensors, edit rng),
    }
    :made_up(_) => none
  }
}
