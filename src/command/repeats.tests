// Several readings at one throttle setting.
import server/scenarios { CommandResult, run_command }
import /src/main { none_adequate, with_files }
import /src/sample_files { csv }

test "two readings at one airflow give the same answer in either order" with scenarios {
  (first, second) = each((280, 330), (330, 280))
  text = csv([
    "1400,0,400,200",
    "1400,1000,330,260",
    "1400,2000,{first},320",
    "1400,2000,{second},320",
    "1400,3000,250,350",
    "1400,4000,60,350",
  ])
  with_files([("fan.csv", text)], () => {
    result = run_command("fan.csv --speeds 1400 --duct 1800@300")
    expect (result.exit_code, result.stderr) == (1, none_adequate)
    expect result.stdout.contains("1,400  2,000 to 4,000 ")
    expect result.stdout.contains("1,400  1,825  308  310   51%  unstable\n")
  })
}

test "with a poor fit, repeats that disagree are a stall" with scenarios {
  text = csv([
    "1000,0,400,420", "1000,900,359.75,456", "1000,900,399.75,456", "1000,2000,300,500",
    "1000,3600,76,564",
  ])
  expected = """
    surge: 5 readings, fitted to within 5.0% in pressure and 0.0% in power. Warning: that's a poor fit, so check the readings or add more.

      rpm   stable m³/h  best at m³/h   Pa    W  eff.
    1,000  900 to 3,600         2,160  283  506   34%

    The duct takes 391 Pa at 600 m³/h. 500 m³/h is needed.

      rpm  m³/h   Pa    W  eff.
    1,000   600  391  444   15%  unstable

    No speed gives the airflow that's needed and is sure to be stable.

    """
  with_files([("surge.csv", text)], () => {
    expect run_command("surge.csv --speeds 1000 --duct 600@391 --need 500")
      == CommandResult { exit_code: 1, stdout: expected, stderr: none_adequate }
  })
}

test "with a good fit, repeats at one throttle setting aren't a stall" with scenarios {
  text = csv([
    "1000,0,400,400", "1000,600,391,430", "1000,1200,364,460", "1000,1800,312,490",
    "1000,1820,326,491", "1000,2400,256,520", "1000,3000,175,550", "1000,3600,76,580",
  ])
  expected = """
    twice: 8 readings, fitted to within 2.1% in pressure and 0.0% in power.

      rpm    stable m³/h  best at m³/h    Pa      W  eff.
       90    1.35 to 324           192  2.32  0.369   34%
      900  13.5 to 3,240         1,917   232    369   34%
    1,000    15 to 3,600         2,130   287    506   34%

    The duct takes 340 Pa at 1,500 m³/h. 1,400 m³/h is needed.

      rpm   m³/h    Pa      W  eff.
       90    136  2.78  0.347   30%  1,264 m³/h short
      900  1,357   278    347   30%  42.9 m³/h short
    1,000  1,508   344    475   30%  recommended

    Recommended: 1,000 rpm, which gives 1,508 m³/h at 344 Pa, for 475 W.

    """
  with_files([("twice.csv", text)], () => {
    expect run_command("twice.csv --speeds 90,900,1000 --duct 1500@340 --need 1400")
      == CommandResult { stdout: expected }
  })
}

// A log has a row for each of a setting's airflows, all with that setting's pressure and power.
fn logged_rows(rpm: Int, settings: [(List<Int>, F64, Int)]) -> List<Text> {
  settings.flat_map(
    ((flows, pressure, power)) => flows.map(flow => "{rpm},{flow},{pressure},{power}")
  )
}

test "repeats whose airflow wanders don't make a stall, or hide a shortfall" with scenarios {
  rows = logged_rows(1450, [
    ([0, 0, 0], 400.0, 510),
    ([995, 1000, 1005], 365.0, 550),
    ([1995, 2000, 2005], 308.0, 590),
    ([2995, 3000, 3005], 229.0, 630),
    ([4000, 4000, 4000], 128.0, 670),
  ])
  expected = """
    log: 15 readings, fitted to within 0.1% in pressure and 0.0% in power.

      rpm  stable m³/h  best at m³/h   Pa    W  eff.
    1,425   0 to 3,931         2,588  252  584   31%
    1,500   0 to 4,138         2,724  279  681   31%

    The duct takes 199 Pa at 3,300 m³/h. 3,300 m³/h is needed.

      rpm   m³/h   Pa    W  eff.
    1,425  3,252  193  610   29%  47.8 m³/h short
    1,500  3,423  214  711   29%  recommended

    Recommended: 1,500 rpm, which gives 3,423 m³/h at 214 Pa, for 711 W.

    """
  with_files([("log.csv", csv(rows))], () => {
    expect run_command("log.csv --speeds 1425,1500 --duct 3300@199")
      == CommandResult { stdout: expected }
  })
}

test "repeats whose airflow wanders don't move a fan's peak" with scenarios {
  rows = logged_rows(1000, [
    ([0, 0, 0, 0, 0], 300.0, 370),
    ([895, 898, 900, 902, 905], 367.5, 460),
    ([1795, 1798, 1800, 1802, 1805], 354.0, 550),
    ([2695, 2698, 2700, 2702, 2705], 259.5, 640),
    ([3600, 3600, 3600, 3600, 3600], 84.0, 730),
  ])
  expected = """
    dome: 25 readings, fitted to within 0.2% in pressure and 0.1% in power.

      rpm     stable m³/h  best at m³/h   Pa      W  eff.
    1,000  1,200 to 3,600         2,160  326    586   33%
    1,200  1,440 to 4,320         2,592  469  1,013   33%

    The duct takes 300 Pa at 2,400 m³/h. 2,300 m³/h is needed.

      rpm   m³/h   Pa      W  eff.
    1,000  2,400  300    610   33%  recommended
    1,200  2,880  432  1,054   33%  adequate

    Recommended: 1,000 rpm, which gives 2,400 m³/h at 300 Pa, for 610 W.

    """
  with_files([("dome.csv", csv(rows))], () => {
    expect run_command("dome.csv --speeds 1000,1200 --duct 2400@300 --need 2300")
      == CommandResult { stdout: expected }
  })
}

test "a curve ends at its last setting's average, and not at its last reading" with scenarios {
  text = csv([
    "1000,0,400,420", "1000,1000,375,460", "1000,2000,300,500", "1000,3000,175,540",
    "1000,3595,76,564", "1000,3600,76,564", "1000,3605,76,564",
  ])
  expected = """
    log: 7 readings, fitted to within 0.2% in pressure and 0.0% in power.

      rpm  stable m³/h  best at m³/h   Pa    W  eff.
    1,000   0 to 3,600         2,160  283  506   34%

    The duct takes 75.3 Pa at 3,604 m³/h. 3,604 m³/h is needed.

      rpm  m³/h  Pa  W  eff.
    1,000                     no crossing in the measured range

    No speed gives the airflow that's needed and is sure to be stable.

    """
  with_files([("log.csv", text)], () => {
    expect run_command("log.csv --speeds 1000 --duct 3604@75.3")
      == CommandResult { exit_code: 1, stdout: expected, stderr: none_adequate }
  })
}
