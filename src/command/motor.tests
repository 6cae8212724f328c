// A motor's rating, and the cold start.
import server/scenarios { CommandResult, run_command }
import /src/main { none_adequate, refused, with_files }
import /src/sample_files { hump, roof }

test "a speed that's over the motor's rating by under 0.01% is recommended" with scenarios {
  expected = """
    roof: 5 readings, fitted to within 0.0% in pressure and 0.0% in power.

      rpm  stable m³/h  best at m³/h   Pa    W  eff.
    1,000   0 to 3,600         2,160  283  506   34%
    1,200   0 to 4,320         2,592  408  875   34%

    The duct takes 300 Pa at 2,000 m³/h. 2,000 m³/h is needed.

      rpm   m³/h   Pa    W  eff.
    1,000  2,000  300  500   33%  recommended
    1,200  2,400  432  864   33%  364 W over the rating

    Recommended: 1,000 rpm, which gives 2,000 m³/h at 300 Pa, for 500 W.
    The highest load on a motor is 500 W.

    """
  with_files([("roof.csv", roof())], () => {
    expect run_command("roof.csv --speeds 1000,1200 --duct 2000@300 --motor 499.96")
      == CommandResult { stdout: expected }
  })
}

test "a speed that's over the rating by more isn't, and a shortfall is named first" with scenarios {
  with_files([("roof.csv", roof([0, 2000, 3600]))], () => {
    // The fan takes 492 W there, at a corner of its curve. Between corners it's only close.
    result = run_command("roof.csv --speeds 1000 --duct 1800@319 --motor 491.94")
    expect (result.exit_code, result.stderr) == (1, none_adequate)
    expect result.stdout.ends_with("%  0.06 W over the rating\n\nNo speed passes every check.\n")
    expect run_command("roof.csv --speeds 900 --duct 2000@300 --motor 1").stdout
      .contains("%  200 m³/h short\n")
  })
}

test "a speed that's within the rating when hot may overload the motor when cold" with scenarios {
  expected = """
    roof: 5 readings, fitted to within 0.0% in pressure and 0.0% in power.

    The air is at 190 °C and 0 m, and weighs 0.76 kg/m³.

      rpm  stable m³/h  best at m³/h   Pa    W  eff.
      900   0 to 3,240         1,944  145  234   34%
    1,100   0 to 3,960         2,376  217  427   34%
    1,400   0 to 5,040         3,024  352  880   34%

    In standard air the duct takes 300 Pa at 2,000 m³/h. 2,000 m³/h is needed.

      rpm   m³/h   Pa    W  eff.
      900  1,800  154  231   33%  200 m³/h short
    1,100  2,200  230  421   33%  fails a cold start
    1,400  2,800  372  868   33%  268 W over the rating

    A cold start is at -15 °C, and the air weighs 1.36 kg/m³.

      rpm   m³/h   Pa      W  eff.
      900  1,800  276    414   33%  fine
    1,100  2,200  412    756   33%  156 W over the rating
    1,400  2,800  668  1,558   33%  958 W over the rating

    No speed passes every check.

    """
  with_files([("roof.csv", roof())], () => {
    options = "--temp 190 --cold -15 --motor 600"
    expect run_command("roof.csv --speeds 900,1100,1400 --duct 2000@300 {options}")
      == CommandResult { exit_code: 1, stdout: expected, stderr: none_adequate }
  })
}

test "each of two fans is held to the rating, running and cold" with scenarios {
  expected = """
    roof: 5 readings, fitted to within 0.0% in pressure and 0.0% in power.

    roof (A) and roof (B) in parallel

    The air is at 70 °C and 400 m, and weighs 0.977 kg/m³.

      rpm  stable m³/h  best at m³/h   Pa      W  eff.
    1,100   0 to 7,920         4,752  279  1,098   34%
    1,200   0 to 8,640         5,184  332  1,426   34%
    1,400  0 to 10,080         6,048  452  2,264   34%

    In standard air the duct takes 280 Pa at 4,000 m³/h, of which 60 Pa is fixed. 4,000 m³/h is needed.

      rpm   m³/h   Pa      W  eff.
    1,100  4,530  290  1,089   33%  recommended
                                      A: 2,265 m³/h at 290 Pa, for 545 W
                                      B: 2,265 m³/h at 290 Pa, for 545 W
    1,200  5,012  341  1,417   34%  fails a cold start
                                      A: 2,506 m³/h at 341 Pa, for 709 W
                                      B: 2,506 m³/h at 341 Pa, for 709 W
    1,400  5,960  458  2,258   34%  329 W over the rating
                                      A: 2,980 m³/h at 458 Pa, for 1,129 W
                                      B: 2,980 m³/h at 458 Pa, for 1,129 W

    A cold start is at -5 °C, and the air weighs 1.25 kg/m³.

      rpm   m³/h   Pa      W  eff.
    1,100  4,618  366  1,398   34%  fine
                                      A: 2,309 m³/h at 366 Pa, for 699 W
                                      B: 2,309 m³/h at 366 Pa, for 699 W
    1,200  5,091  432  1,819   34%  109 W over the rating
                                      A: 2,546 m³/h at 432 Pa, for 909 W
                                      B: 2,546 m³/h at 432 Pa, for 909 W
    1,400  6,027  581  2,895   34%  648 W over the rating
                                      A: 3,013 m³/h at 581 Pa, for 1,448 W
                                      B: 3,013 m³/h at 581 Pa, for 1,448 W

    Recommended: 1,100 rpm, which gives 4,530 m³/h at 290 Pa, for 1,089 W.
    The highest load on a motor is 699 W.

    """
  with_files([("roof.csv", roof())], () => {
    options = "--temp 70 --altitude 400 --cold -5 --motor 800"
    expect run_command(
      "roof.csv --parallel roof.csv --speeds 1100,1200,1400 --duct 4000@280 --fixed 60 {options}"
    ) == CommandResult { stdout: expected }
  })
}

test "a speed with no crossing in the cold fails a cold start" with scenarios {
  expected = """
    roof: 5 readings, fitted to within 0.0% in pressure and 0.0% in power.

    The air is at 160 °C and 0 m, and weighs 0.812 kg/m³.

      rpm  stable m³/h  best at m³/h   Pa    W  eff.
      800   0 to 2,880         1,728  123  175   34%
    1,000   0 to 3,600         2,160  192  343   34%
    1,200   0 to 4,320         2,592  276  592   34%

    In standard air the duct takes 80 Pa at 3,600 m³/h, of which 40 Pa is fixed. 2,500 m³/h is needed.

      rpm   m³/h    Pa    W  eff.
      800  2,648  54.6  191   21%  recommended
    1,000  3,484  65.4  379   17%  adequate
    1,200  4,290  78.4  658   14%  fails a cold start

    A cold start is at 0 °C, and the air weighs 1.29 kg/m³.

      rpm   m³/h    Pa    W  eff.
      800  2,791  65.8  307   17%  fine
    1,000  3,594  82.8  605   14%  fine
    1,200                          no crossing in the measured range

    Recommended: 800 rpm, which gives 2,648 m³/h at 54.6 Pa, for 191 W.
    The highest load on a motor is 307 W.

    """
  with_files([("roof.csv", roof())], () => {
    options = "--temp 160 --cold 0"
    expect run_command(
      "roof.csv --speeds 800,1000,1200 --duct 3600@80 --fixed 40 --need 2500 {options}"
    ) == CommandResult { stdout: expected }
  })
}

test "either check needs a duct, and a rating has to be a positive amount" with scenarios {
  with_files([("hump.csv", hump)], () => {
    for options in ["--motor 500", "--need 5 --motor 500", "--cold 0"] {
      expect run_command("hump.csv --speeds 900 {options}")
        == refused("--motor and --cold only make sense with --duct")
    }

    for watts in ["0", "-5", "NaN", "1e10"] {
      result = run_command("hump.csv --speeds 900 --duct 2000@300 --motor {watts}")
      expect (result.exit_code, result.stdout) == (2, "") and result.stderr.contains("--motor")
    }
  })
}

test "a cold start is from -60 °C up to the running temperature" with scenarios {
  with_files([("roof.csv", roof())], () => {
    command = "roof.csv --speeds 1000 --duct 2000@300"
    for options in ["--cold 25", "--cold -60.01", "--cold NaN", "--temp -5 --cold -4.99"] {
      result = run_command("{command} {options}")
      expect (result.exit_code, result.stdout) == (2, "") and result.stderr.contains("--cold")
    }

    for options in ["--cold -60", "--cold 20", "--temp 600 --cold 600"] {
      result = run_command("{command} {options}")
      expect result.exit_code == 0 and result.stdout.contains("\nThe air is at ")
    }
  })
}
