// Two fans, in parallel or in series.
import server/scenarios { CommandResult, run_command }
import /src/main { refused, with_files }
import /src/sample_files { arch, csv, even_rows, hump, roof, small }

test "the report says where each of two fans runs" with scenarios {
  with_files([("hump.csv", hump)], () => {
    for options in ["--parallel hump.csv --duct 4400@278", "--series hump.csv --duct 2200@556"] {
      result = run_command("hump.csv --speeds 1000 --need 2000 {options}")
      expect result.exit_code == 0
      expect result.stdout.contains("hump (A) and hump (B) in ")
      expect result.stdout.count(": 2,200 m³/h at 278 Pa, for 310 W") == 2
      expect result.stdout.ends_with("for 620 W.\n")
    }
  })
}

test "two different fans have every crossing listed, with the one that's stalled named"
    with scenarios {
  // At 270 Pa, the first fan gives about 630, 1,500 or 2,370 m³/h, and the second 1,682.
  a = csv(even_rows(1000, 500, [450, 290, 250, 270, 290, 250, 90], power: 200, power_step: 25))
  b = csv(even_rows(1000, 1000, [400, 350, 220, 10], power: 200, power_step: 50))
  expected = """
    a: 7 readings, fitted to within 0.0% in pressure and 0.0% in power.
    b: 4 readings, fitted to within 0.0% in pressure and 0.0% in power.

    a (A) and b (B) in parallel

      rpm     stable m³/h  best at m³/h   Pa      W  eff.
    1,000  3,550 to 5,662         3,853  282    593   51%
    1,200  4,260 to 6,794         4,624  406  1,024   51%

    The duct takes 270 Pa at 3,000 m³/h, of which 270 Pa is fixed. 4,000 m³/h is needed.

      rpm   m³/h   Pa      W  eff.
    1,000  2,312  270    516   34%  unstable
                                      A: 630 m³/h at 270 Pa, for 231 W, unstable
                                      B: 1,682 m³/h at 270 Pa, for 284 W
    1,000  3,182  270    559   43%  unstable
                                      A: 1,500 m³/h at 270 Pa, for 275 W, unstable
                                      B: 1,682 m³/h at 270 Pa, for 284 W
    1,000  4,052  270    603   50%  may not settle here
                                      A: 2,370 m³/h at 270 Pa, for 319 W
                                      B: 1,682 m³/h at 270 Pa, for 284 W
    1,200  5,919  270  1,117   40%  recommended
                                      A: 3,299 m³/h at 270 Pa, for 583 W
                                      B: 2,620 m³/h at 270 Pa, for 534 W

    Recommended: 1,200 rpm, which gives 5,919 m³/h at 270 Pa, for 1,117 W.

    """
  with_files([("a.csv", a), ("b.csv", b)], () => {
    options = "--speeds 1000,1200 --duct 3000@270.001 --fixed 270 --need 4000"
    expect run_command("./a.csv --parallel b.csv {options}") == CommandResult { stdout: expected }
  })
}

test "two different fans in series are stable where both are" with scenarios {
  expected = """
    roof: 5 readings, fitted to within 0.0% in pressure and 0.0% in power.
    arch: 4 readings, fitted to within 0.0% in pressure and 0.0% in power.

    roof (A) and arch (B) in series

      rpm     stable m³/h  best at m³/h   Pa      W  eff.
    1,000  1,200 to 3,600         2,145  612  1,020   36%
    1,200  1,440 to 4,320         2,574  882  1,763   36%

    The duct takes 600 Pa at 2,500 m³/h. 2,500 m³/h is needed.

      rpm   m³/h   Pa      W  eff.
    1,000  2,404  555  1,057   35%  95.7 m³/h short
                                      A: 2,404 m³/h at 255 Pa, for 516 W
                                      B: 2,404 m³/h at 299 Pa, for 540 W
    1,200  2,885  799  1,826   35%  recommended
                                      A: 2,885 m³/h at 368 Pa, for 892 W
                                      B: 2,885 m³/h at 431 Pa, for 934 W

    Recommended: 1,200 rpm, which gives 2,885 m³/h at 799 Pa, for 1,826 W.

    """
  with_files([("roof.csv", roof()), ("arch.csv", arch)], () => {
    expect run_command("roof.csv --series arch.csv --speeds 1000,1200 --duct 2500@600")
      == CommandResult { stdout: expected }
  })
}

test "two fans that give just the airflow that's needed are recommended" with scenarios {
  expected = """
    roof: 3 readings, fitted to within 0.0% in pressure and 0.0% in power.

    roof (A) and roof (B) in parallel

      rpm  stable m³/h  best at m³/h   Pa      W  eff.
    1,000   0 to 7,200         4,320  283  1,013   34%

    The duct takes 300 Pa at 4,000 m³/h. 4,000 m³/h is needed.

      rpm   m³/h   Pa      W  eff.
    1,000  4,000  300  1,000   33%  recommended
                                      A: 2,000 m³/h at 300 Pa, for 500 W
                                      B: 2,000 m³/h at 300 Pa, for 500 W

    Recommended: 1,000 rpm, which gives 4,000 m³/h at 300 Pa, for 1,000 W.

    """
  with_files([("roof.csv", roof([0, 2000, 3600]))], () => {
    expect run_command("roof.csv --parallel roof.csv --speeds 1000 --duct 4000@300")
      == CommandResult { stdout: expected }
  })
}

test "two fans that can't be combined are refused" with scenarios {
  with_files([("hump.csv", hump), ("small.csv", small)], () => {
    expect run_command("hump.csv --speeds 900 --parallel small.csv")
      == refused("the two fans' readings don't overlap, as they must in parallel")
    expect run_command("hump.csv --speeds 900 --parallel hump.csv --series hump.csv")
      == refused("give either --parallel or --series, not both")
  })
}

test "a second fan can't be both in parallel and in series" with scenarios {
  with_files([("roof.csv", roof())], () => {
    expect run_command("roof.csv --parallel roof.csv --series roof.csv --speeds 1000")
      == refused("give either --parallel or --series, not both")
  })
}

test "readings that overlap past a curve's end aren't said not to overlap" with scenarios {
  // The first fan's curve ends at 3,800 m³/h. At its speed, the second's readings start at 3,900.
  first = csv(even_rows(1000, 1000, [366, 201, 86, 21, 6], power: 900))
  second = csv(["500,1950,50,900", "500,2250,40,900", "500,2500,20,900"])
  with_files([("a.csv", first), ("b.csv", second)], () => {
    expect run_command("a.csv --series b.csv --speeds 1000")
      == refused("the two fans' fitted curves don't overlap, as they must in series")
  })
}

test "two fans are refused for what doesn't overlap, and only if something doesn't" with scenarios {
  // The first fan's readings go up to 4,000 m³/h and 410 Pa, and its curve to 3,800 and 366.
  first = csv(even_rows(1000, 1000, [410, 201, 86, 21, 6], power: 900) + ["1000,0,322,900"])
  (arrangement, flow, pressure, apart) = each(
    ("series", 3700, 200, ""),
    ("series", 3900, 200, "fitted curves"),
    ("series", 4100, 200, "readings"),
    ("parallel", 0, 360, ""),
    ("parallel", 0, 400, "fitted curves"),
    ("parallel", 0, 420, "readings"),
  )

  // At the first fan's speed, the second's readings go up from `flow` and `pressure`.
  second = csv([0, 1, 2].map(i => "500,{flow / 2 + 200 * i},{pressure / 4 + 20 * (2 - i)},900"))
  with_files([("a.csv", first), ("b.csv", second)], () => {
    result = run_command("a.csv --{arrangement} b.csv --speeds 700")
    if apart.is_empty() {
      expect result.exit_code == 0
    } else {
      expect result == refused("the two fans' {apart} don't overlap, as they must in {arrangement}")
    }
  })
}
