// A variable drive.
import server/scenarios { CommandResult, run_command }
import /src/main { none_adequate, refused, with_files }
import /src/sample_files { arch, roof }

test "a drive is turned down to the slowest speed that gives enough air" with scenarios {
  expected = """
    roof: 5 readings, fitted to within 0.0% in pressure and 0.0% in power.

    A variable drive offers every speed from 800 to 1,400 rpm.

      rpm  stable m³/h  best at m³/h   Pa      W  eff.
      800   0 to 2,880         1,728  181    259   34%
    1,000   0 to 3,600         2,160  283    506   34%
    1,038   0 to 3,737         2,242  305    566   34%
    1,400   0 to 5,040         3,024  555  1,390   34%

    The duct takes 310 Pa at 2,200 m³/h. 2,200 m³/h is needed.

      rpm   m³/h   Pa      W  eff.
      800  1,696  184    258   34%  504 m³/h short
    1,000  2,119  288    505   34%  80.6 m³/h short
    1,038  2,200  310    565   34%  recommended
    1,400  2,967  564  1,385   34%  adequate

    Recommended: 1,038 rpm, which gives 2,200 m³/h at 310 Pa, for 565 W.

    """
  with_files([("roof.csv", roof())], () => {
    expect run_command("roof.csv --speeds 800,1000,1400 --duct 2200@310 --drive")
      == CommandResult { stdout: expected }
  })
}

test "a drive's speed may be short by under 0.01%, and the speeds may be in any order"
    with scenarios {
  expected = """
    roof: 5 readings, fitted to within 0.0% in pressure and 0.0% in power.

    A variable drive offers every speed from 800 to 1,200 rpm.

      rpm  stable m³/h  best at m³/h   Pa    W  eff.
      800   0 to 2,880         1,728  181  259   34%
    1,107   0 to 3,985         2,391  347  687   34%
    1,200   0 to 4,320         2,592  408  875   34%

    The duct takes 300 Pa at 2,000 m³/h. 2,214 m³/h is needed.

      rpm   m³/h   Pa    W  eff.
      800  1,600  192  256   33%  614 m³/h short
    1,107  2,214  368  678   33%  recommended
    1,200  2,400  432  864   33%  adequate

    Recommended: 1,107 rpm, which gives 2,214 m³/h at 368 Pa, for 678 W.

    """
  with_files([("roof.csv", roof())], () => {
    expect run_command("roof.csv --speeds 1200,800 --duct 2000@300 --need 2214.1 --drive")
      == CommandResult { stdout: expected }
  })
}

test "a drive's speed is shown once if it's listed" with scenarios {
  expected = """
    roof: 5 readings, fitted to within 0.0% in pressure and 0.0% in power.

    A variable drive offers every speed from 1,050 to 1,400 rpm.

      rpm  stable m³/h  best at m³/h   Pa      W  eff.
    1,050   0 to 3,780         2,268  312    586   34%
    1,400   0 to 5,040         3,024  555  1,390   34%

    The duct takes 300 Pa at 2,000 m³/h. 2,000 m³/h is needed.

      rpm   m³/h   Pa      W  eff.
    1,050  2,100  331    579   33%  recommended
    1,400  2,800  588  1,372   33%  adequate

    Recommended: 1,050 rpm, which gives 2,100 m³/h at 331 Pa, for 579 W.

    """
  with_files([("roof.csv", roof())], () => {
    expect run_command("roof.csv --speeds 1050,1400 --duct 2000@300 --drive")
      == CommandResult { stdout: expected }
  })
}

test "a drive is turned up past speeds at which the fan could stall" with scenarios {
  expected = """
    arch: 4 readings, fitted to within 0.0% in pressure and 0.0% in power.

    A variable drive offers every speed from 980 to 1,200 rpm.

      rpm     stable m³/h  best at m³/h   Pa    W  eff.
      980  1,176 to 3,528         2,073  317  481   38%
    1,033  1,240 to 3,719         2,185  352  564   38%
    1,200  1,440 to 4,320         2,538  475  884   38%

    The duct takes 345 Pa at 2,000 m³/h, of which 320 Pa is fixed. 1,300 m³/h is needed.

      rpm   m³/h   Pa    W  eff.
      980    320  321  313    9%  unstable
      980  1,771  340  452   37%  may not settle here
    1,033  2,205  350  566   38%  recommended
    1,200  3,185  383  977   35%  adequate

    Recommended: 1,033 rpm, which gives 2,205 m³/h at 350 Pa, for 566 W.

    """
  with_files([("arch.csv", arch)], () => {
    expect run_command("arch.csv --speeds 980,1200 --duct 2000@345 --fixed 320 --need 1300 --drive")
      == CommandResult { stdout: expected }
  })
}

test "if none of a drive's speeds will do, none is added" with scenarios {
  expected = """
    roof: 5 readings, fitted to within 0.0% in pressure and 0.0% in power.

    A variable drive offers every speed from 800 to 950 rpm.

    rpm  stable m³/h  best at m³/h   Pa    W  eff.
    800   0 to 2,880         1,728  181  259   34%
    950   0 to 3,420         2,052  256  434   34%

    The duct takes 300 Pa at 2,000 m³/h. 2,000 m³/h is needed.

    rpm   m³/h   Pa    W  eff.
    800  1,600  192  256   33%  400 m³/h short
    950  1,900  271  429   33%  100 m³/h short

    No speed gives the airflow that's needed and is sure to be stable.

    """
  with_files([("roof.csv", roof())], () => {
    expect run_command("roof.csv --speeds 800,950 --duct 2000@300 --drive")
      == CommandResult { exit_code: 1, stdout: expected, stderr: none_adequate }
  })
}

test "two fans share a drive's speed" with scenarios {
  expected = """
    roof: 5 readings, fitted to within 0.0% in pressure and 0.0% in power.

    roof (A) and roof (B) in parallel

    A variable drive offers every speed from 900 to 1,400 rpm.

      rpm  stable m³/h  best at m³/h   Pa      W  eff.
      900   0 to 6,480         3,888  230    738   34%
    1,038   0 to 7,474         4,484  305  1,133   34%
    1,400  0 to 10,080         6,048  555  2,779   34%

    The duct takes 310 Pa at 4,400 m³/h, of which 60 Pa is fixed. 4,400 m³/h is needed.

      rpm   m³/h   Pa      W  eff.
      900  3,712  238    733   33%  688 m³/h short
                                      A: 1,856 m³/h at 238 Pa, for 366 W
                                      B: 1,856 m³/h at 238 Pa, for 366 W
    1,038  4,400  310  1,129   34%  recommended
                                      A: 2,200 m³/h at 310 Pa, for 565 W
                                      B: 2,200 m³/h at 310 Pa, for 565 W
    1,400  6,147  548  2,787   34%  adequate
                                      A: 3,073 m³/h at 548 Pa, for 1,393 W
                                      B: 3,073 m³/h at 548 Pa, for 1,393 W

    Recommended: 1,038 rpm, which gives 4,400 m³/h at 310 Pa, for 1,129 W.

    """
  with_files([("roof.csv", roof())], () => {
    options = "--duct 4400@310 --fixed 60 --drive"
    expect run_command("roof.csv --parallel roof.csv --speeds 900,1400 {options}")
      == CommandResult { stdout: expected }
  })
}

test "a drive's speed is found in the running air, and has a row at the cold start" with scenarios {
  expected = """
    arch: 4 readings, fitted to within 0.0% in pressure and 0.0% in power.

    The air is at 120 °C and 0 m, and weighs 0.895 kg/m³.

    A variable drive offers every speed from 920 to 1,380 rpm.

      rpm     stable m³/h  best at m³/h   Pa      W  eff.
      920  1,104 to 3,312         1,946  208    297   38%
    1,026  1,231 to 3,694         2,170  259    412   38%
    1,380  1,656 to 4,968         2,919  469  1,002   38%

    In standard air the duct takes 270 Pa at 2,700 m³/h, of which 40 Pa is fixed. 2,700 m³/h is needed.

      rpm   m³/h   Pa      W  eff.
      920  2,384  174    325   35%  316 m³/h short
    1,026  2,700  212    454   35%  recommended
    1,380  3,732  368  1,118   34%  218 W over the rating

    A cold start is at -15 °C, and the air weighs 1.36 kg/m³.

      rpm   m³/h   Pa      W  eff.
      920  2,449  255    501   35%  fine
    1,026  2,757  312    698   34%  fine
    1,380  3,773  550  1,711   34%  811 W over the rating

    Recommended: 1,026 rpm, which gives 2,700 m³/h at 212 Pa, for 454 W.
    The highest load on a motor is 698 W.

    """
  with_files([("arch.csv", arch)], () => {
    options = "--duct 2700@270 --fixed 40 --temp 120 --cold -15 --motor 900 --drive"
    expect run_command("arch.csv --speeds 920,1380 {options}") == CommandResult { stdout: expected }
  })
}

test "a drive needs a duct, and two different speeds at most 5,000 rpm apart" with scenarios {
  with_files([("roof.csv", roof())], () => {
    for others in ["", " --motor 900", " --need 2000"] {
      expect run_command("roof.csv --speeds 800,1400 --drive{others}")
        == refused("--drive only makes sense with --duct")
    }

    for speeds in ["1000", "1000,1000"] {
      expect run_command("roof.csv --speeds {speeds} --duct 2000@300 --drive")
        == refused("--drive needs at least two different speeds")
    }

    for speeds in ["800,5801", "3000,5801,800,3001"] {
      expect run_command("roof.csv --speeds {speeds} --duct 2000@300 --drive")
        == refused("--drive needs the fastest speed to be at most 5,000 rpm above the slowest")
    }

    for speeds in ["999,1000", "800,5800"] {
      result = run_command("roof.csv --speeds {speeds} --duct 2000@300 --drive")
      expect result.exit_code == 0 and result.stdout.contains("\nRecommended: 1,000 rpm")
    }
  })
}
