// The tests here and in command/ run the real main on a simulated machine. This file has their
// helpers and the main job, and command/ has a file for each other subject.
import server/scenarios { CommandResult, run_command }
import ./sample_files { csv, hump, roof }

// Each file is a path and its text.
pub fn with_files(files: [(Str, Str)], scene: fn()) {
  scenarios.run(main, autostart: false, files: files.map(file => (file.0, file.1.bytes)), scene)
}

pub const none_adequate = "fancurves: no speed is adequate\n"

pub fn refused(message: Str) -> CommandResult {
  CommandResult { exit_code: 2, stderr: "fancurves: {message}\n" }
}

const readme: [u8] = embed "../README.md"
const example: [u8] = embed "../examples/centrifugal-450.csv"

fn is_shown_in_readme(text: Str) -> Bool {
  readme.contains(
    text.lines().map(line => if line.is_empty() { "\n" } else { "    {line}\n" }).join("")
  )
}

test "README.md's first example runs as shown" with scenarios {
  (path, readings) = ("examples/centrifugal-450.csv", example.utf8_lossy())
  command = "{path} --speeds 1150,1300,1450 --duct 5000@350"
  with_files([(path, readings)], () => {
    result = run_command(command)
    expect result.exit_code == 0 and readme.contains(command)
    expect is_shown_in_readme(readings) and is_shown_in_readme(result.stdout)
  })
}

test "the report has each speed once, its crossings and the recommendation" with scenarios {
  expected = """
    hump: 4 readings, fitted to within 0.0% in pressure and 0.0% in power.

      rpm     stable m³/h  best at m³/h     Pa      W  eff.
      500    500 to 1,500         1,000     75   37.5   56%
    1,000  1,000 to 3,000         2,000    300    300   56%
    2,000  2,000 to 6,000         4,000  1,200  2,400   56%

    The duct takes 300 Pa at 2,000 m³/h. 1,500 m³/h is needed.

      rpm   m³/h     Pa      W  eff.
      500  1,000     75   37.5   56%  500 m³/h short
    1,000  2,000    300    300   56%  recommended
    2,000  4,000  1,200  2,400   56%  adequate

    Recommended: 1,000 rpm, which gives 2,000 m³/h at 300 Pa, for 300 W.

    """
  with_files([("hump.csv", hump)], () => {
    expect run_command("hump.csv --speeds 2000,500,1000,500 --duct 2000@300 --need 1500")
      == CommandResult { stdout: expected }
  })
}

test "if no speed will do, the report says why and the exit code is 1" with scenarios {
  with_files([("hump.csv", hump)], () => {
    result = run_command("hump.csv --speeds 500,1000 --duct 1600@321 --fixed 320")
    expect (result.exit_code, result.stderr) == (1, none_adequate)
    expect result.stdout.count("no crossing in the measured range") == 1
    expect result.stdout.count("unstable") == 1
    expect result.stdout.count("may not settle here") == 1
    expect not result.stdout.contains("Recommended")
  })
}

test "a speed that gives just the airflow that's needed is recommended" with scenarios {
  expected = """
    roof: 3 readings, fitted to within 0.0% in pressure and 0.0% in power.

      rpm  stable m³/h  best at m³/h   Pa    W  eff.
    1,000   0 to 3,600         2,160  283  506   34%
    1,200   0 to 4,320         2,592  408  875   34%

    The duct takes 300 Pa at 2,000 m³/h. 2,000 m³/h is needed.

      rpm   m³/h   Pa    W  eff.
    1,000  2,000  300  500   33%  recommended
    1,200  2,400  432  864   33%  adequate

    Recommended: 1,000 rpm, which gives 2,000 m³/h at 300 Pa, for 500 W.

    """
  with_files([("roof.csv", roof([0, 2000, 3600]))], () => {
    expect run_command("roof.csv --speeds 1000,1200 --duct 2000@300")
      == CommandResult { stdout: expected }
  })
}

test "a speed that's short by under 0.01% is recommended" with scenarios {
  expected = """
    roof: 3 readings, fitted to within 0.0% in pressure and 0.0% in power.

      rpm  stable m³/h  best at m³/h   Pa    W  eff.
    1,000   0 to 3,600         2,160  283  506   34%
    1,200   0 to 4,320         2,592  408  875   34%

    The duct takes 319 Pa at 1,800 m³/h. 1,800 m³/h is needed.

      rpm   m³/h   Pa    W  eff.
    1,000  1,800  319  492   32%  recommended
    1,200  2,160  459  850   32%  adequate

    Recommended: 1,000 rpm, which gives 1,800 m³/h at 319 Pa, for 492 W.

    """
  with_files([("roof.csv", roof([0, 2000, 3600]))], () => {
    expect run_command("roof.csv --speeds 1000,1200 --duct 1800@319 --need 1800.17")
      == CommandResult { stdout: expected }
  })
}

test "a speed that's short by over 0.01% shows its whole shortfall" with scenarios {
  expected = """
    roof: 3 readings, fitted to within 0.0% in pressure and 0.0% in power.

      rpm  stable m³/h  best at m³/h   Pa    W  eff.
    1,000   0 to 3,600         2,160  283  506   34%
    1,200   0 to 4,320         2,592  408  875   34%

    The duct takes 319 Pa at 1,800 m³/h. 1,800 m³/h is needed.

      rpm   m³/h   Pa    W  eff.
    1,000  1,800  319  492   32%  0.19 m³/h short
    1,200  2,160  459  850   32%  recommended

    Recommended: 1,200 rpm, which gives 2,160 m³/h at 459 Pa, for 850 W.

    """
  with_files([("roof.csv", roof([0, 2000, 3600]))], () => {
    expect run_command("roof.csv --speeds 1000,1200 --duct 1800@319 --need 1800.19")
      == CommandResult { stdout: expected }
  })
}

test "a duct through the last reading crosses the curve there" with scenarios {
  with_files([("hump.csv", hump)], () => {
    result = run_command("hump.csv --speeds 1000 --duct 3000@150")
    expect result.exit_code == 0
    expect result.stdout.ends_with("1,000 rpm, which gives 3,000 m³/h at 150 Pa, for 350 W.\n")
  })
}

test "a duct with next to no resistance crosses at an efficiency of 0%, with no minus sign"
    with scenarios {
  text = csv([
    "1000,0,400,900", "1000,1000,308,900", "1000,2000,180,900", "1000,2900,0,900",
    "1000,3000,0,900",
  ])
  with_files([("fan.csv", text)], () => {
    result = run_command("fan.csv --speeds 1000 --duct 3000@0.000001 --need 100")
    expect result.stdout.contains(" 900    0%  recommended\n")
  })
}

test "options that don't describe a duct are refused" with scenarios {
  with_files([("hump.csv", hump)], () => {
    expect run_command("hump.csv --speeds 900 --need 5")
      == refused("--fixed and --need only make sense with --duct")
    expect run_command("hump.csv --speeds 900 --duct 5@5 --fixed 5")
      == refused("--fixed must be less than the pressure in --duct")
  })
}

test "a speed with a thousands separator is refused" with scenarios {
  with_files([("roof.csv", roof([0, 2000, 3600]))], () => {
    result = run_command("roof.csv --speeds 960,1,450 --duct 2000@300")
    expect (result.exit_code, result.stdout) == (2, "")
    expect result.stderr.contains("no thousands separator")
  })
}
