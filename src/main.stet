// The command: reads the files that it's given, and writes the results.
import cli
import io
import printf
import system
import ./bench
import ./chart
import ./drive
import ./failure { Failure }
import ./fan { Fan }
import ./options { Options }
import ./output
import ./report
import ./study { Study }

fn load_fan(file: cli.File) -> Fan {
  text = io.read_text(file.path()) catch e { fail Failure.bad_input(e.unquoted()) }
  fan.fit(bench.parse(text)) catch e { fail Failure.bad_input("{file.text()}: {e.message}") }
}

// A fan is named after its file.
fn fan_name(file: cli.File) -> Text {
  (first, after_slash) = file.text().cut_last('/')
  printf.replace_control_chars((after_slash else first).trim_suffix(".csv"))
}

fn load_study(options: Options) -> Study {
  // The study is of the speeds, the air, the duct, the airflow and the checks that the command line
  // gives. Only a drive adds a speed, which is the recommended one.
  claim if succeeds {
    (every rpm in options.speeds.rpms {
      any speed in result.speeds { speed.rpm == rpm }
    })
      and every speed in result.speeds {
        options.speeds.rpms.has(speed.rpm) or (options.drive and result.recommends(speed))
      }
  }

  // With a drive or without, the recommended speed is from the slowest given to the fastest.
  claim if succeeds and result.advice?.best is some(best) {
    drive.offers(options.speeds.rpms, best.rpm)
  }

  claim if succeeds {
    result.air().celsius == (options.temp else 20.0)
      and result.air().altitude == (options.altitude else 0.0)
  }

  claim if succeeds and options.duct is some(point) {
    result.advice is some(given)
      and given.demand.duct.flow == point.flow
      and given.demand.duct.pressure == point.pressure
      and given.demand.duct.fixed == (options.fixed else 0.0)
      and given.demand.need == (options.need else point.flow)
      and given.demand.motor == options.motor
      and given.demand.has_drive == options.drive
      and given.demand.cold?.celsius == options.cold
      and if given.demand.cold is some(cold) { cold.altitude == result.air().altitude }
  }

  options.check_drive()
  (speeds, demand, running) = (options.speeds.rpms, options.demand(), options.air())
  (name, first) = (fan_name(options.bench), load_fan(options.bench))
  (arrangement, file) =
    options.second_fan() else return Study([name], :one(first), speeds, demand, running)

  second = load_fan(file)
  pair = Study([name, fan_name(file)], :two(arrangement, first, second), speeds, demand, running)
  if pair.speeds.any(speed => speed.branches.is_empty()) {
    apart = if pair.rig.readings_overlap() { "fitted curves" } else { "readings" }
    fail Failure.bad_input(
      "the two fans' {apart} don't overlap, as they must in {arrangement.name}"
    )
  }

  pair
}

fn write_results(options: Options, result: Study) {
  if options.out is some(out) {
    if out.file() is some(file) { output.check_may_replace(file, options.inputs()) }
    io.save_or_print(out.path(), add => add(chart.draw(result)))
    if out.path() is none { return }
  }

  io.write_stdout(report.write(result))
}

fn run(options: Options) -> Study {
  result = load_study(options)
  write_results(options, result) catch io.Error(e) { fail Failure.write_failed(e.unquoted()) }
  result
}

fn report_error(exit_code: u8, message: Str) -> u8 {
  io.report(exit_code, "fancurves: {system.unquoted_line(message)}")
}

fn main() -> u8 {
  options = cli.read<Options>("fancurves") catch e { return cli.report(e) }
  result = run(options) catch failure {
    return match failure {
      :bad_input(message) => report_error(2, message)
      :write_failed(message) => report_error(3, message)
    }
  }

  if result.advice is some(given) and given.best is none {
    return report_error(1, "no speed is adequate")
  }

  0
}
