// The running air, and readings that were taken in other air.
import server/scenarios { CommandResult, run_command }
import /src/main { with_files }
import /src/sample_files { arch, csv, hump }

test "readings in several airs give a report in the running air" with scenarios {
  text = csv(
    [
      "1000,0,400,420,1.2", "1000,1000,365.625,448.5,1.17", "1000,2000,285,475,1.14",
      "1000,3000,183.75,567,1.26", "1000,3600,68.4,507.6,1.08",
    ],
    "density_kgm3",
  )
  expected = """
    roof: 5 readings, fitted to within 0.0% in pressure and 0.0% in power.

    The air is at 80 °C and 1,500 m, and weighs 0.831 kg/m³.

      rpm  stable m³/h  best at m³/h   Pa    W  eff.
      800   0 to 2,880         1,728  126  180   34%
    1,200   0 to 4,320         2,592  283  606   34%

    """
  with_files([("roof.csv", text)], () => {
    expect run_command("roof.csv --speeds 800,1200 --temp 80 --altitude 1500")
      == CommandResult { stdout: expected }
  })
}

test "a fan can stall in hot air, since the duct's fixed pressure doesn't fall" with scenarios {
  expected = """
    arch: 4 readings, fitted to within 0.0% in pressure and 0.0% in power.

    The air is at 120 °C and 0 m, and weighs 0.895 kg/m³.

      rpm     stable m³/h  best at m³/h   Pa    W  eff.
      800    960 to 2,880         1,692  158  195   38%
    1,000  1,200 to 3,600         2,115  246  381   38%
    1,200  1,440 to 4,320         2,538  354  659   38%

    In standard air the duct takes 300 Pa at 2,000 m³/h, of which 250 Pa is fixed. 1,500 m³/h is needed.

      rpm   m³/h   Pa    W  eff.
      800                         no crossing in the measured range
    1,000    362  251  251   10%  unstable
    1,000  1,558  273  340   35%  may not settle here
    1,200  2,847  326  692   37%  recommended

    Recommended: 1,200 rpm, which gives 2,847 m³/h at 326 Pa, for 692 W.

    """
  with_files([("arch.csv", arch)], () => {
    options = "--temp 120"
    expect run_command(
      "arch.csv --speeds 800,1000,1200 --duct 2000@300 --fixed 250 --need 1500 {options}"
    ) == CommandResult { stdout: expected }
  })
}

test "either option for the air is enough to have it described, even if it's standard"
    with scenarios {
  with_files([("hump.csv", hump)], () => {
    for (option, words) in [
      ("--temp 20", "20 °C and 0 m, and weighs 1.2"),
      ("--altitude -500", "20 °C and -500 m, and weighs 1.27"),
    ] {
      printed = run_command("hump.csv --speeds 1000 --duct 2000@300 {option}").stdout
      expect printed.contains("\nThe air is at {words} kg/m³.\n")
      expect printed.contains("\nIn standard air the duct takes 300 Pa at 2,000 m³/h.")
    }
  })
}

test "an option for the air is refused by name if it's out of range" with scenarios {
  with_files([("hump.csv", hump)], () => {
    for (option, lowest, highest) in [("--temp", -60.0, 600.0), ("--altitude", -500.0, 5000.0)] {
      for value in [lowest, highest] {
        expect run_command("hump.csv --speeds 900 {option} {value}").exit_code == 0
      }

      for value in [lowest - 0.01, highest + 0.01, F64.infinity(), F64.nan()] {
        result = run_command("hump.csv --speeds 900 {option} {value}")
        expect (result.exit_code, result.stdout) == (2, "") and result.stderr.contains(option)
      }
    }
  })
}
