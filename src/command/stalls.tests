// Which rises in the readings are stalls.
import server/scenarios { CommandResult, run_command }
import /src/main { none_adequate, with_files }
import /src/sample_files { csv, even_rows }

test "a stall that climbs back over two readings isn't recommended" with scenarios {
  // From 5,000 to 7,000 m³/h, the pressure rises by 5% of the highest.
  pressures = [400, 394, 382, 367, 349, 262, 272, 282, 256, 228, 199, 168, 135, 101, 66, 0]
  with_files([("fan.csv", csv(even_rows(1400, 1000, pressures, power: 900)))], () => {
    result = run_command("fan.csv --speeds 1400 --duct 6000@272 --need 5500")
    expect (result.exit_code, result.stderr) == (1, none_adequate)
    expect result.stdout.contains("1,400  7,000 to 15,000 ")
  })
}

test "a logger that's left running at one airflow doesn't hide a stall at another" with scenarios {
  // The pressure jumps from 223 Pa at 1,800 m³/h to 278 Pa at 2,000.
  sweep = List.filled_by(21, i => {
    x = F64(i) / 20.0
    "1400,{200 * i},{400.0 - 100.0 * x - 290.0 * x * x - if i < 10 { 163.0 * x } else { 0.0 }},900"
  })

  rows = sweep + List.filled_by(each(0, 2000), i => "1400,3000,{148 + 28 * (i % 2)},900")
  with_files([("fan.csv", csv(rows))], () => {
    result = run_command("fan.csv --speeds 1400 --duct 1500@255 --need 1000")
    expect (result.exit_code, result.stderr) == (1, none_adequate)
  })
}

// From 600 to 900 m³/h, the pressure climbs from `foot` to `top`.
fn dip_rows(foot: Int, top: Int) -> List<Text> {
  pressures = [400, 398, foot, top, 381, 367, 348, 321, 286, 242, 187, 120, 40]
  even_rows(1000, 300, pressures, power: 500, power_step: 15)
}

test "a rise of 3.5% that a good fit smooths away is a stall" with scenarios {
  expected = """
    dip: 13 readings, fitted to within 2.3% in pressure and 0.0% in power.

      rpm   stable m³/h  best at m³/h   Pa    W  eff.
    1,000  900 to 3,600         2,220  308  611   31%
    1,100  990 to 3,960         2,442  373  813   31%

    The duct takes 390 Pa at 750 m³/h, of which 380 Pa is fixed. 700 m³/h is needed.

      rpm   m³/h   Pa    W  eff.
    1,000    823  392  541   17%  unstable
    1,100  1,785  437  773   28%  recommended

    Recommended: 1,100 rpm, which gives 1,785 m³/h at 437 Pa, for 773 W.

    """
  with_files([("dip.csv", csv(dip_rows(386, 400)))], () => {
    expect run_command("dip.csv --speeds 1000,1100 --duct 750@390 --fixed 380 --need 700")
      == CommandResult { stdout: expected }
  })
}

test "a rise of under 3% that a good fit smooths away isn't a stall" with scenarios {
  expected = """
    dip: 13 readings, fitted to within 1.9% in pressure and 0.0% in power.

      rpm  stable m³/h  best at m³/h   Pa    W  eff.
    1,000   0 to 3,600         2,220  308  611   31%
    1,100   0 to 3,960         2,442  373  813   31%

    The duct takes 390 Pa at 750 m³/h, of which 380 Pa is fixed. 700 m³/h is needed.

      rpm   m³/h   Pa    W  eff.
    1,000    815  392  541   16%  recommended
    1,100  1,784  437  773   28%  adequate

    Recommended: 1,000 rpm, which gives 815 m³/h at 392 Pa, for 541 W.

    """
  with_files([("dip.csv", csv(dip_rows(387, 398)))], () => {
    expect run_command("dip.csv --speeds 1000,1100 --duct 750@390 --fixed 380 --need 700")
      == CommandResult { stdout: expected }
  })
}

test "a rise in the last readings that stays in the tail isn't a stall" with scenarios {
  expected = """
    fan: 5 readings, fitted to within 0.0% in pressure and 0.0% in power.

      rpm  stable m³/h  best at m³/h   Pa    W  eff.
    1,400   0 to 3,400         1,150  205  200   33%

    The duct takes 81 Pa at 2,000 m³/h. 1,900 m³/h is needed.

      rpm   m³/h  Pa    W  eff.
    1,400  2,000  81  200   22%  recommended

    Recommended: 1,400 rpm, which gives 2,000 m³/h at 81 Pa, for 200 W.

    """
  text = csv(even_rows(1400, 1000, [465, 233, 81, 9, 17], power: 200))
  with_files([("fan.csv", text)], () => {
    expect run_command("fan.csv --speeds 1400 --duct 2000@81 --need 1900")
      == CommandResult { stdout: expected }
  })
}

test "one reading in the tail doesn't make a whole fan unstable" with scenarios {
  text = csv(even_rows(1400, 1000, [400, 352, 210, 0, each(0, 18)], power: 200))
  with_files([("fan.csv", text)], () => {
    result = run_command("fan.csv --speeds 1400 --duct 2000@200 --need 1500")
    expect result.exit_code == 0 and result.stdout.contains("Recommended: 1,400 rpm")
  })
}

test "a rise in the last readings that goes above the tail is a stall" with scenarios {
  expected = """
    fan: 5 readings, fitted to within 0.0% in pressure and 0.0% in power.

      rpm  stable m³/h  best at m³/h  Pa  W  eff.
    1,400         none

    The duct takes 77 Pa at 2,000 m³/h. 1,900 m³/h is needed.

      rpm   m³/h  Pa    W  eff.
    1,400  2,000  77  200   21%  unstable

    No speed gives the airflow that's needed and is sure to be stable.

    """
  text = csv(even_rows(1400, 1000, [517, 247, 77, 7, 37], power: 200))
  with_files([("fan.csv", text)], () => {
    expect run_command("fan.csv --speeds 1400 --duct 2000@77 --need 1900")
      == CommandResult { exit_code: 1, stdout: expected, stderr: none_adequate }
  })
}
