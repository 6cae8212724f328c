// The command: reads the files that it's given, and writes the results.
import cli
import io
import system
import ./bench

// Charts a fan from its test bench readings.
data Options {
  bench: cli.File,  // a CSV file with the columns rpm, flow_m3h, pressure_pa and power_w
}

Options is cli.Cli { bench as "BENCH" }

type Failure = bad_input(Text) | write_failed(Text)

fn load_bench(file: cli.File) -> bench.Bench {
  text = io.read_text(file.path()) catch e { fail Failure.bad_input(e.unquoted()) }
  bench.parse(text) catch e { fail Failure.bad_input("{file.text()}: {e.message}") }
}

fn run(options: Options) {
  measured = load_bench(options.bench)
  io.write_stdout("{measured.readings.size} readings at {measured.rpm} rpm\n") catch e {
    fail Failure.write_failed(e.unquoted())
  }
}

fn report_error(exit_code: u8, message: Str) -> u8 {
  io.report(exit_code, "fancurves: {system.unquoted_line(message)}")
}

fn main() -> u8 {
  options = cli.read<Options>("fancurves") catch e { return cli.report(e) }
  run(options) catch failure {
    return match failure {
      :bad_input(message) => report_error(2, message)
      :write_failed(message) => report_error(3, message)
    }
  }

  0
}
