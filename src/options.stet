// The command's options, and which of them go together.
import cli
import ./advice { Demand }
import ./air { Air, Altitude, Celsius, coldest, hottest, standard_air }
import ./arguments { DuctPoint, SpeedList }
import ./drive
import ./duct { Duct }
import ./failure { Failure }
import ./point { Amount, Positive }
import ./rig { Arrangement }

// This has the range of Celsius, but its own message. The real upper limit is the running
// temperature, which is another option, so `cold_air` checks that.
type ColdCelsius = F64
  where coldest <= it <= hottest, "must be from -60 up to the running temperature"

// Charts a fan from its test bench readings, and finds where it would run in a duct.
// BENCH is a CSV file with the columns rpm, flow_m3h, pressure_pa and power_w. It may also have
// density_kgm3, for readings that weren't taken in standard air.
pub data Options {
  bench: cli.File,
  out: cli.FileOrDash?,  // save the SVG chart here, or with - print it in place of the report
  speeds: SpeedList,     // the speeds that the motor offers, such as 720,960,1450
  duct: DuctPoint?,      // a point on the duct's curve, such as 6000@250 for 250 Pa at 6000 m³/h
  fixed: Amount?,        // how much of that pressure is there at any airflow
  need: Positive?,       // the airflow that's required, if it isn't the one in --duct
  parallel: cli.File?,   // add a second fan beside the first, which may be the same model
  series: cli.File?,     // add a second fan behind the first
  temp: Celsius?,        // the running air's temperature in °C, if it isn't 20
  altitude: Altitude?,   // the height above sea level in meters, if it isn't 0
  motor: Positive?,      // the rating of each fan's own motor, which no speed may overload
  // the air's temperature at start-up in °C, at which each speed is checked too
  cold: ColdCelsius?,
  // a variable drive offers every whole rpm from the slowest of the speeds to the fastest
  drive: Bool,
}

pub Options is cli.Cli {
  bench as "BENCH",
  out as "-o --out FILE",
  speeds as "--speeds RPM,RPM",
  duct as "--duct FLOW@PRESSURE",
  fixed as "--fixed PRESSURE",
  need as "--need FLOW",
  temp as "--temp C",
  altitude as "--altitude M",
  motor as "--motor WATTS",
  cold as "--cold C"
}

// Returns the files of readings.
pub fn Options.inputs(self) -> List<cli.File> {
  [some(@bench), @parallel, @series].filter_map(file => file)
}

pub fn Options.second_fan(self) -> (Arrangement, cli.File)? {
  match (@parallel, @series) {
    (none, none) => none
    (some(file), none) => (:parallel, file)
    (none, some(file)) => (:series, file)
    (some(_), some(_)) => fail Failure.bad_input("give either --parallel or --series, not both")
  }
}

// Returns the running air, or none if the command line says nothing of the air.
pub fn Options.air(self) -> Air? {
  if @temp is none and @altitude is none and @cold is none { return none }
  Air { celsius: @temp else standard_air.celsius, altitude: @altitude else standard_air.altitude }
}

fn Options.cold_air(self) -> Air? {
  (celsius, running) = (try @cold, try @air())
  if celsius > running.celsius {
    fail Failure.bad_input(
      "--cold can't be above the running temperature, which is {running.celsius} °C"
    )
  }

  Air { ..running, celsius }
}

// Returns what the advice is for, or none if there's no duct.
pub fn Options.demand(self) -> Demand? {
  point = @duct else {
    if @motor is not none or @cold is not none {
      fail Failure.bad_input("--motor and --cold only make sense with --duct")
    }

    if @fixed is none and @need is none { return none }
    fail Failure.bad_input("--fixed and --need only make sense with --duct")
  }

  fixed = @fixed else 0.0
  if not (fixed < point.pressure) {
    fail Failure.bad_input("--fixed must be less than the pressure in --duct")
  }

  Demand {
    duct: Duct { flow: point.flow, pressure: point.pressure, fixed },
    need: @need else point.flow,
    motor: @motor,
    cold: @cold_air(),
    has_drive: @drive,
  }
}

pub fn Options.check_drive(self) {
  if not @drive { return }
  if @duct is none {
    fail Failure.bad_input("--drive only makes sense with --duct")
  }

  match drive.range_problem(@speeds.rpms) {
    none => {}
    some(:one_speed) => fail Failure.bad_input("--drive needs at least two different speeds")
    some(:too_wide) => fail Failure.bad_input(
      "--drive needs the fastest speed to be at most {drive.widest_range.with_commas()} rpm "
        + "above the slowest"
    )
  }
}
