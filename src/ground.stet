// The marsh that a run takes place in: the user's own map, or else a made-up one.
import cli
import ./by_sensor { BySensor }
import ./chains
import ./grid
import ./layout { Site }
import ./map_file
import ./network { Ticks }
import ./options { Options, default_range, default_sensors }
import ./refusals { Refusal, read_or_refuse }
import ./seeds { Stream }
import ./sheet { Flaw }

pub type Ground {
  pub readonly roster: BySensor<Text>,  // The sensors' names.
  pub readonly sites: List<Site>,
  pub readonly deadline: Ticks,  // How long each round lasts here.
}
  claim layout.is_sound(@sites) and @sites.size == @roster.count() + 1

pub fn lay_out(options: Options) -> Ground {
  claim if succeeds and options.map is none {
    result.roster.count() == (options.sensors else default_sensors)
  }

  claim if succeeds and options.map is not none {
    last map_file.parse(_, meters) returned map
      and meters == (options.range else default_range)
      and result.roster.in_order == map.roster
      and result.sites
        == layout.sites_of_map(map.points, map.named_parents, options.range else default_range)
  }

  claim if succeeds and options.deadline is some(given) { result.deadline == given }
  claim if succeeds and options.deadline is none and options.map is not none {
    result.deadline == 100 + 20 * chains.depth(result.sites)
  }

  if options.map is some(file) { read_map(file, options) } else { make_up(options) }
}

fn read_map(file: cli.File, options: Options) -> Ground {
  range = options.range else default_range
  map = map_file.parse(read_or_refuse(file), range) catch Flaw(flaw) {
    fail Refusal.flawed(file.text(), flaw)
  }

  sites = layout.sites_of_map(map.points, map.named_parents, range)
  deadline = options.deadline else default_deadline(chains.depth(sites))
  Ground { roster: BySensor { in_order: map.roster }, sites, deadline }
}

fn make_up(options: Options) -> Ground {
  sensors = options.sensors else default_sensors
  var rng = Stream.map.rng(options.seed)
  Ground {
    roster: BySensor.filled_by(sensors, id => "{id}"),
    sites: grid.scatter(sensors, edit rng),
    deadline: options.deadline else default_deadline(grid.width_for(sensors)),
  }
}

// This is long enough for several roll calls to cross a marsh of so many hops, and be answered.
fn default_deadline(hops: Int) -> Ticks { 100 + 20 * hops }
