import cli
import io
import ./ground { lay_out }
import ./options { Options }
import ./printing { warn_of_unusable_parents }
import ./trial { run }
import ./weather { load_weather }

// Both files are read in full first, so that a refusal comes before any round.
fn read_and_run(options: Options) {
  claim if fails { run never called }
  claim before run(given, ground, weather) {
    identical(given, options)
      and last lay_out(for_map) returned laid_out
      and identical(for_map, options)
      and ground == laid_out
      and last load_weather(for_readings, roster) returned loaded
      and identical(for_readings, options)
      and roster == ground.roster
      and weather == loaded
  }

  ground = lay_out(options)
  weather = load_weather(options, ground.roster)
  warn_of_unusable_parents(ground.sites, ground.roster)
  run(options, ground, weather)
}

fn main() -> u8 {
  claim before read_and_run(given) {
    last cli.read<Options>(_, _, _, _, _) returned parsed and identical(given, parsed)
  }

  options = cli.read<Options>("marsh") catch e { return cli.report(e) }
  read_and_run(options) catch refusal { return io.report(2, "marsh: {refusal}") }
  0
}
