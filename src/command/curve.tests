// The fitted curve: how well it matches the readings, and where it ends.
import server/scenarios { CommandResult, read_file, run_command }
import /src/main { none_adequate, with_files }
import /src/sample_files { csv, even_rows, jagged, levels_out }

test "a smooth fan is stable right up to its last reading" with scenarios {
  text = csv([
    "1450,620.7,469,444",
    "1450,1309.0,415,487",
    "1450,1997.3,341,530",
    "1450,2685.6,247,573",
    "1450,3373.9,133,616",
  ])
  expected = """
    fan: 5 readings, fitted to within 0.0% in pressure and 0.0% in power.

      rpm   stable m³/h  best at m³/h   Pa    W  eff.
    1,450  621 to 3,374         2,043  335  533   36%

    """
  with_files([("fan.csv", text)], () => {
    expect run_command("fan.csv --speeds 1450") == CommandResult { stdout: expected }
  })
}

test "a smooth fan whose flows have a decimal place gets a recommendation" with scenarios {
  text = csv([
    "1450,1510.7,406,530",
    "1450,2072.8,349,565",
    "1450,2634.9,281,600",
    "1450,3197.0,202,635",
    "1450,3759.1,112,670",
  ])
  expected = """
    fan: 5 readings, fitted to within 0.0% in pressure and 0.0% in power.

      rpm     stable m³/h  best at m³/h   Pa    W  eff.
      950    990 to 2,463         1,444  143  161   36%
    1,450  1,511 to 3,759         2,204  334  573   36%

    The duct takes 281 Pa at 2,635 m³/h. 2,500 m³/h is needed.

      rpm   m³/h   Pa    W  eff.
      950  1,726  121  169   34%  774 m³/h short
    1,450  2,635  281  600   34%  recommended

    Recommended: 1,450 rpm, which gives 2,635 m³/h at 281 Pa, for 600 W.

    """
  with_files([("fan.csv", text)], () => {
    expect run_command("fan.csv --speeds 950,1450 --duct 2634.9@281 --need 2500")
      == CommandResult { stdout: expected }
  })
}

test "a poor fit gets a warning" with scenarios {
  with_files([("jagged.csv", jagged)], () => {
    expect run_command("jagged.csv --speeds 1000").stdout.contains("14.3% in pressure")
    expect run_command("jagged.csv --speeds 1000").stdout.contains("Warning: that's a poor fit")
  })
}

test "a fan that levels out in its tail is stable until it does" with scenarios {
  expected = """
    fan: 5 readings, fitted to within 0.0% in pressure and 0.0% in power.

      rpm  stable m³/h  best at m³/h   Pa    W  eff.
    1,400   0 to 3,800         1,300  161  200   29%

    The duct takes 86 Pa at 2,000 m³/h. 1,900 m³/h is needed.

      rpm   m³/h  Pa    W  eff.
    1,400  2,000  86  200   24%  recommended

    Recommended: 1,400 rpm, which gives 2,000 m³/h at 86 Pa, for 200 W.

    """
  with_files([("fan.csv", levels_out)], () => {
    expect run_command("fan.csv --speeds 1400 --duct 2000@86 --need 1900")
      == CommandResult { stdout: expected }
  })
}

test "two such fans end where each levels out, at every speed" with scenarios {
  expected = """
    fan: 5 readings, fitted to within 0.0% in pressure and 0.0% in power.

    fan (A) and fan (B) in parallel

      rpm  stable m³/h  best at m³/h    Pa    W  eff.
      700   0 to 3,800         1,300  40.3   50   29%
    1,400   0 to 7,600         2,600   161  400   29%

    The duct takes 86 Pa at 4,000 m³/h. 3,800 m³/h is needed.

      rpm   m³/h    Pa    W  eff.
      700  2,000  21.5   50   24%  1,800 m³/h short
                                     A: 1,000 m³/h at 21.5 Pa, for 25 W
                                     B: 1,000 m³/h at 21.5 Pa, for 25 W
    1,400  4,000    86  400   24%  recommended
                                     A: 2,000 m³/h at 86 Pa, for 200 W
                                     B: 2,000 m³/h at 86 Pa, for 200 W

    Recommended: 1,400 rpm, which gives 4,000 m³/h at 86 Pa, for 400 W.

    """
  with_files([("fan.csv", levels_out)], () => {
    expect run_command("fan.csv --parallel fan.csv --speeds 700,1400 --duct 4000@86 --need 3800")
      == CommandResult { stdout: expected }
  })
}

test "nothing is crossed beyond where a fan levels out" with scenarios {
  expected = """
    fan: 5 readings, fitted to within 0.0% in pressure and 0.0% in power.

      rpm  stable m³/h  best at m³/h   Pa    W  eff.
    1,400   0 to 3,800         1,300  161  200   29%

    The duct takes 5.2 Pa at 3,900 m³/h. 3,900 m³/h is needed.

      rpm  m³/h  Pa  W  eff.
    1,400                     no crossing in the measured range

    No speed gives the airflow that's needed and is sure to be stable.

    """
  with_files([("fan.csv", levels_out)], () => {
    expect run_command("fan.csv --speeds 1400 --duct 3900@5.2")
      == CommandResult { exit_code: 1, stdout: expected, stderr: none_adequate }
  })
}

test "readings that only fall are stable until the fit turns up at its end" with scenarios {
  text = csv([
    "1450,0,438.8,400", "1450,1000,306.8,420", "1450,2000,214.8,480", "1450,3000,162.8,580",
    "1450,4000,150.8,720",
  ])
  expected = """
    level: 5 readings, fitted to within 0.0% in pressure and 0.0% in power.

      rpm  stable m³/h  best at m³/h   Pa    W  eff.
    1,300   0 to 3,407         1,793  173  346   25%
    1,450   0 to 3,800         2,000  215  480   25%
    1,600   0 to 4,193         2,207  262  645   25%

    The duct takes 250 Pa at 1,500 m³/h. 1,400 m³/h is needed.

      rpm   m³/h   Pa    W  eff.
    1,300  1,357  205  321   24%  43 m³/h short
    1,450  1,514  255  446   24%  recommended
    1,600  1,670  310  599   24%  adequate

    Recommended: 1,450 rpm, which gives 1,514 m³/h at 255 Pa, for 446 W.

    """
  with_files([("level.csv", text)], () => {
    expect run_command("level.csv --speeds 1300,1450,1600 --duct 1500@250 --need 1400")
      == CommandResult { stdout: expected }
  })
}

test "readings that flatten above the tail get a recommendation, and keep their marks"
    with scenarios {
  pressures = [400, 350, 300, 250, 200, 150, 142, 134]
  rows = even_rows(1450, 500, pressures, power: 500, power_step: 10)
  with_files([("fan.csv", csv(rows))], () => {
    result = run_command("fan.csv --speeds 1300,1450,1600 --duct 1500@250 --need 1400 -o fan.svg")
    expect result.exit_code == 0 and result.stdout.contains("Recommended: 1,450 rpm")

    // Each reading is in both plots, and one more mark is in the key.
    expect read_file("fan.svg") is some(chart) and chart.count(`class="reading"`) == 17
  })
}
