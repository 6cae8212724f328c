// The command: reads the files that it's given, and writes the results.
import cli
import io
import printf
import system
import ./advice { Demand }
import ./air { Air, Altitude, Celsius, standard_air }
import ./arguments { DuctPoint, SpeedList }
import ./bench
import ./chart
import ./drive
import ./duct { Duct }
import ./failure { Failure }
import ./fan { Fan }
import ./output
import ./point { Amount, Positive }
import ./report
import ./rig { Arrangement }
import ./study { Study }

// The most that a drive's fastest speed may be above its slowest, in rpm.
const widest_drive = 5000

type ColdCelsius = F64 where -60.0 <= it <= 600.0, "must be from -60 up to the running temperature"

// Charts a fan from its test bench readings, and finds where it would run in a duct.
// BENCH is a CSV file with the columns rpm, flow_m3h, pressure_pa and power_w. It may also have
// density_kgm3, for readings that weren't taken in standard air.
data Options {
  bench: cli.File,
  out: cli.FileOrDash?,  // save the SVG chart here, or with - print it in place of the report
  speeds: SpeedList,     // the speeds that the motor offers, such as 720,960,1450
  duct: DuctPoint?,      // a point on the duct's curve, such as 6000@250 for 250 Pa at 6000 m³/h
  fixed: Amount?,        // how much of that pressure is there at any airflow
  need: Positive?,       // the airflow that's required, if it isn't the one in --duct
  parallel: cli.File?,   // add a second fan beside the first, which may be the same model
  series: cli.File?,     // add a second fan behind the first
  temp: Celsius?,        // the running air's temperature in °C, if it isn't 20
  altitude: Altitude?,   // the height above sea level in meters, if it isn't 0
  motor: Positive?,      // the rating of each fan's own motor, which no speed may overload
  // the air's temperature at start-up in °C, at which each speed is checked too
  cold: ColdCelsius?,
  // a variable drive offers every whole rpm from the slowest of the speeds to the fastest
  drive: Bool,
}

Options is cli.Cli {
  bench as "BENCH",
  out as "-o --out FILE",
  speeds as "--speeds RPM,RPM",
  duct as "--duct FLOW@PRESSURE",
  fixed as "--fixed PRESSURE",
  need as "--need FLOW",
  temp as "--temp C",
  altitude as "--altitude M",
  motor as "--motor WATTS",
  cold as "--cold C"
}

// Returns the running air, or none if the command line says nothing of the air.
fn Options.air(self) -> Air? {
  if @temp is none and @altitude is none and @cold is none { return none }
  Air { celsius: @temp else standard_air.celsius, altitude: @altitude else standard_air.altitude }
}

fn Options.cold_air(self) -> Air? {
  (celsius, running) = (try @cold, try @air())
  if celsius > running.celsius {
    fail Failure.bad_input(
      "--cold can't be above the running temperature, which is {running.celsius} °C"
    )
  }

  Air { ..running, celsius }
}

fn Options.check_drive(self) {
  if @duct is none {
    fail Failure.bad_input("--drive only makes sense with --duct")
  }

  rpms = @speeds.rpms.sorted()
  range = rpms[rpms.size - 1] - rpms[0]
  if range == 0 {
    fail Failure.bad_input("--drive needs at least two different speeds")
  }

  if range > widest_drive {
    fail Failure.bad_input(
      "--drive needs the fastest speed to be at most {widest_drive.with_commas()} rpm "
        + "above the slowest"
    )
  }
}

fn Options.demand(self) -> Demand? {
  if @drive { @check_drive() }
  point = @duct else {
    if @motor is not none or @cold is not none {
      fail Failure.bad_input("--motor and --cold only make sense with --duct")
    }

    if @fixed is none and @need is none { return none }
    fail Failure.bad_input("--fixed and --need only make sense with --duct")
  }

  fixed = @fixed else 0.0
  if not (fixed < point.pressure) {
    fail Failure.bad_input("--fixed must be less than the pressure in --duct")
  }

  Demand {
    duct: Duct { flow: point.flow, pressure: point.pressure, fixed },
    need: @need else point.flow,
    motor: @motor,
    cold: @cold_air(),
    has_drive: @drive,
  }
}

fn load_fan(file: cli.File) -> Fan {
  text = io.read_text(file.path()) catch e { fail Failure.bad_input(e.unquoted()) }
  fan.fit(bench.parse(text)) catch e { fail Failure.bad_input("{file.text()}: {e.message}") }
}

// A fan is named after its file.
fn fan_name(file: cli.File) -> Text {
  (first, after_slash) = file.text().cut_last('/')
  printf.replace_control_chars((after_slash else first).trim_suffix(".csv"))
}

fn Options.second_fan(self) -> (Arrangement, cli.File)? {
  match (@parallel, @series) {
    (none, none) => none
    (some(file), none) => (:parallel, file)
    (none, some(file)) => (:series, file)
    (some(_), some(_)) => fail Failure.bad_input("give either --parallel or --series, not both")
  }
}

// Returns the files of readings.
fn Options.inputs(self) -> List<cli.File> {
  [some(@bench), @parallel, @series].filter_map(file => file)
}

fn load_study(options: Options) -> Study {
  // The study is of the speeds, the air, the duct, the airflow and the checks that the command line
  // gives. Only a drive adds a speed, which is the recommended one.
  claim if succeeds {
    (every rpm in options.speeds.rpms {
      any speed in result.speeds { speed.rpm == rpm }
    })
      and every speed in result.speeds {
        options.speeds.rpms.has(speed.rpm) or (options.drive and result.recommends(speed))
      }
  }

  // With a drive or without, the recommended speed is from the slowest given to the fastest.
  claim if succeeds and result.advice?.best is some(best) {
    drive.offers(options.speeds.rpms, best.rpm)
  }

  claim if succeeds {
    result.air().celsius == (options.temp else 20.0)
      and result.air().altitude == (options.altitude else 0.0)
  }

  claim if succeeds and options.duct is some(point) {
    result.advice is some(given)
      and given.demand.duct.flow == point.flow
      and given.demand.duct.pressure == point.pressure
      and given.demand.duct.fixed == (options.fixed else 0.0)
      and given.demand.need == (options.need else point.flow)
      and given.demand.motor == options.motor
      and given.demand.has_drive == options.drive
      and given.demand.cold?.celsius == options.cold
      and if given.demand.cold is some(cold) { cold.altitude == result.air().altitude }
  }

  (speeds, demand, running) = (options.speeds.rpms, options.demand(), options.air())
  (name, first) = (fan_name(options.bench), load_fan(options.bench))
  (arrangement, file) =
    options.second_fan() else return Study([name], :one(first), speeds, demand, running)

  second = load_fan(file)
  pair = Study([name, fan_name(file)], :two(arrangement, first, second), speeds, demand, running)
  if pair.speeds.any(speed => speed.branches.is_empty()) {
    apart = if pair.rig.readings_overlap() { "fitted curves" } else { "readings" }
    fail Failure.bad_input(
      "the two fans' {apart} don't overlap, as they must in {arrangement.name}"
    )
  }

  pair
}

fn write_results(options: Options, result: Study) {
  if options.out is some(out) {
    if out.file() is some(file) { output.check_may_replace(file, options.inputs()) }
    io.save_or_print(out.path(), add => add(chart.draw(result)))
    if out.path() is none { return }
  }

  io.write_stdout(report.write(result))
}

fn run(options: Options) -> Study {
  result = load_study(options)
  write_results(options, result) catch io.Error(e) { fail Failure.write_failed(e.unquoted()) }
  result
}

fn report_error(exit_code: u8, message: Str) -> u8 {
  io.report(exit_code, "fancurves: {system.unquoted_line(message)}")
}

fn main() -> u8 {
  options = cli.read<Options>("fancurves") catch e { return cli.report(e) }
  result = run(options) catch failure {
    return match failure {
      :bad_input(message) => report_error(2, message)
      :write_failed(message) => report_error(3, message)
    }
  }

  if result.advice is some(given) and given.best is none {
    return report_error(1, "no speed is adequate")
  }

  0
}
