// Which files of readings are accepted, and what a refusal says.
import server/scenarios { CommandResult, run_command }
import /src/main { refused, with_files }
import /src/sample_files { bad, csv }

test "a file that's missing or wrong is named" with scenarios {
  with_files([("bad.csv", bad)], () => {
    expect run_command("x.csv --speeds 900") == refused("x.csv: no such file or folder")
    expect run_command("bad.csv --speeds 900")
      == refused("bad.csv: flow_m3h: must be 0, or from 0.000001 to 1,000,000,000, on line 2")
  })
}

test "ditto marks in a column of notes don't hide the readings between them" with scenarios {
  text = csv(
    [
      "1000,0,400,200,damper on",
      "1000,1000,300,250,\"",
      "1000,1500,350,250,surging",
      "1000,2000,300,300,\"",
      "1000,3000,150,350,damper off",
    ],
    "note",
  )
  with_files([("fan.csv", text)], () => {
    expect run_command("fan.csv --speeds 1000 --duct 1200@290")
      == refused("fan.csv: line 3: a quote runs over lines that look like readings, so remove it")
  })
}

test "a speed with a digit missing is refused with its line" with scenarios {
  // These are the first rows of the centrifugal example, with 145 typed for 1458.
  start_of_example: List<Text> = [
    "1463,0,528.5,414",
    "1461,756,551.2,497",
    "145,1513,561.2,581",
    "1455,2256,560.8,655",
    "1454,2996,550.4,724",
  ]
  rows = each(start_of_example, [
    "1000,0,400,420", "1000,1000,375,460", "100,2000,300,500", "1000,3000,175,540",
    "1000,3600,76,564",
  ])
  with_files([("fan.csv", csv(rows))], () => {
    expect run_command("fan.csv --speeds 1000")
      == refused("fan.csv: line 4: this row's speed is far from every other, so check it")
  })
}

test "a row at just half the others' speed is accepted" with scenarios {
  text = csv([
    "1000,0,400,420", "1000,1000,375,460", "500,1000,75,62.5", "1000,3000,175,540",
    "1000,3600,76,564",
  ])
  expected = """
    roof: 5 readings, fitted to within 0.0% in pressure and 0.0% in power.

      rpm  stable m³/h  best at m³/h   Pa    W  eff.
    1,000   0 to 3,600         2,160  283  506   34%
    1,200   0 to 4,320         2,592  408  875   34%

    The duct takes 310 Pa at 2,200 m³/h. 2,200 m³/h is needed.

      rpm   m³/h   Pa    W  eff.
    1,000  2,119  288  505   34%  80.6 m³/h short
    1,200  2,543  414  872   34%  recommended

    Recommended: 1,200 rpm, which gives 2,543 m³/h at 414 Pa, for 872 W.

    """
  with_files([("roof.csv", text)], () => {
    expect run_command("roof.csv --speeds 1000,1200 --duct 2200@310")
      == CommandResult { stdout: expected }
  })
}

test "powers in kW are refused at the first line that's over 100% efficient" with scenarios {
  text = csv([
    "1000,0,400,0.42", "1000,1000,375,0.46", "1000,2000,300,0.5", "1000,3000,175,0.54",
    "1000,3600,76,0.564",
  ])
  with_files([("roof.csv", text)], () => {
    expect run_command("roof.csv --speeds 1000")
      == refused("roof.csv: line 3: the fan would be over 100% efficient, so check the units")
  })
}

test "a row with no density is refused if the file has that column" with scenarios {
  text = csv(
    ["1000,0,400,420,1.2", "1000,1000,375,460,", "1000,2000,300,500,1.2", "1000,3600,76,564,1.2"],
    "density_kgm3",
  )
  with_files([("roof.csv", text)], () => {
    result = run_command("roof.csv --speeds 1000")
    expect (result.exit_code, result.stdout) == (2, "")
    expect result.stderr.contains("density_kgm3")
  })
}

test "readings aren't taken for standard air because of a capital in a heading" with scenarios {
  text = csv(
    [
      "1000,0,420,441,1.26", "1000,1000,393.75,483,1.26", "1000,2000,315,525,1.26",
      "1000,3000,183.75,567,1.26", "1000,3600,79.8,592.2,1.26",
    ],
    "Density_kgm3",
  )
  with_files([("roof.csv", text)], () => {
    result = run_command("roof.csv --speeds 1000,1200 --duct 2000@300")
    expect (result.exit_code, result.stdout) == (2, "") and result.stderr.contains("density_kgm3")
  })
}

test "rows and columns may be in any order, rho is ignored, and the last --speeds counts"
    with scenarios {
  rows = [(3000, 175, 540), (0, 400, 420), (3600, 76, 564), (2000, 300, 500), (1000, 375, 460)].map(
    ((flow, pressure, power)) => "{power},1.0,{flow},\"belt, new\",1000,{pressure}\n"
  )
  text = "power_w,rho,flow_m3h,note,rpm,pressure_pa\n{(rows + rows).join("")}"
  expected = """
    roof: 10 readings, fitted to within 0.0% in pressure and 0.0% in power.

      rpm  stable m³/h  best at m³/h   Pa    W  eff.
      800   0 to 2,880         1,728  181  259   34%
    1,200   0 to 4,320         2,592  408  875   34%

    The duct takes 300 Pa at 2,000 m³/h. 2,000 m³/h is needed.

      rpm   m³/h   Pa    W  eff.
      800  1,600  192  256   33%  400 m³/h short
    1,200  2,400  432  864   33%  recommended

    Recommended: 1,200 rpm, which gives 2,400 m³/h at 432 Pa, for 864 W.

    """
  with_files([("roof.csv", text)], () => {
    expect run_command("roof.csv --speeds 1000 --speeds 800,1200 --duct 2000@300")
      == CommandResult { stdout: expected }
  })
}
