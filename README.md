# Fan Curves and Duty Points

`fancurves` is a command for fan makers. It turns a fan's test bench readings into a catalog chart of
pressure and power against airflow, at each speed that the motor offers. Given a customer's duct, it
also finds where the fan would run, and recommends the most economical speed that does the job.

## An example
The file examples/centrifugal-450.csv holds these made-up readings. Each row has a speed, an airflow
in m³/h, a pressure in Pa and a power in W.

    rpm,flow_m3h,pressure_pa,power_w
    1463,0,528.5,414
    1461,756,551.2,497
    1458,1513,561.2,581
    1455,2256,560.8,655
    1454,2996,550.4,724
    1450,3745,531.1,794
    1450,4491,493.0,846
    1448,5247,450.8,892
    1448,6001,392.1,917
    1446,6743,323.6,920
    1447,7494,240.0,912
    1448,8244,141.7,880
    1450,9024,31.7,821

The motor offers three speeds, and the customer needs 5,000 m³/h through a duct that takes 350 Pa at
that airflow. From the project's folder, build the program and run it:

    stet build -o tmp/fancurves
    tmp/fancurves examples/centrifugal-450.csv --speeds 1150,1300,1450 --duct 5000@350 -o tmp/fan.svg

It prints this report:

    centrifugal-450: 13 readings, fitted to within 0.6% in pressure and 0.4% in power.

      rpm     stable m³/h  best at m³/h   Pa    W  eff.
    1,150  1,580 to 7,157         4,026  291  441   74%
    1,300  1,787 to 8,090         4,551  372  637   74%
    1,450  1,993 to 9,024         5,076  463  884   74%

    The duct takes 350 Pa at 5,000 m³/h. 5,000 m³/h is needed.

      rpm   m³/h   Pa    W  eff.
    1,150  4,398  271  452   73%  602 m³/h short
    1,300  4,972  346  653   73%  28 m³/h short
    1,450  5,546  431  906   73%  recommended

    Recommended: 1,450 rpm, which gives 5,546 m³/h at 431 Pa, for 906 W.

The first table gives each speed's stable range of airflow, and its most efficient point. Below that
range is the *unstable stretch*, where the fan may stall. The second table gives each *crossing* of
the fan's curve with the duct's, which is a point where the fan could run. At 1,300 rpm it's just
short of air, so 1,450 rpm is recommended.

The chart is saved as tmp/fan.svg, which a browser can open. It draws the curves and the duct, shades
the efficiency islands, hatches the unstable stretches and marks the crossings.

## Your own readings
The readings are a CSV file with the columns `rpm`, `flow_m3h`, `pressure_pa` and `power_w`. Rows
may be in any order, each at its own speed, and other columns are ignored. Use static or total
pressure, but the same for the fan and the duct.

In a file of several rows, each needs another whose speed is from half to twice its own, or the file
is refused with that row's line. That catches 145 typed for 1458.

Readings are in *standard air*, which weighs 1.2 kg/m³, unless there's a column `density_kgm3`. Then
every row needs a density from 0.3 to 3, and is corrected to standard air before the fit. A file
without that column is refused if a heading contains "density" in any capitals.

## Options
| Option | Meaning |
|-|-|
| `--speeds RPM,RPM` | The speeds that the motor offers, with no thousands separator. This is required. |
| `--duct FLOW@PRESSURE` | A point on the duct's curve in standard air, in m³/h and Pa. Its pressure goes with the square of the flow. |
| `--fixed PRESSURE` | The part of that pressure which is there at any flow, such as wind on the outlet. |
| `--need FLOW` | The required airflow, if it isn't the one in `--duct`. |
| `--parallel BENCH`, `--series BENCH` | A second fan at the same speed, which may be the same model. |
| `--drive` | The motor offers every whole rpm from the slowest in `--speeds` to the fastest. This needs `--duct`, and those two speeds have to be from 1 to 5,000 rpm apart. |
| `--temp C` | The running air's temperature, from -60 to 600 °C. The default is 20. |
| `--altitude M` | The height above sea level, from -500 to 5,000 m. The default is 0. |
| `--motor WATTS` | The rating of each fan's own motor. This needs `--duct`. |
| `--cold C` | The air at start-up, from -60 °C up to the running temperature. This needs `--duct`. |
| `-o FILE` | Saves the SVG chart. `-o -` prints it in place of the report. |

A list of speeds is refused if one digit is followed directly by a comma and just three digits, as in
`960,1,450`. If you do mean 1 and 450 rpm, write `450,1` or `"1, 450"`.

`-o` never replaces a file that the command reads its readings from. It replaces another ordinary
file, directly or through a link, only if that's empty or begins with `<svg` or `<?xml`. Any other is
left untouched, and there's no report. A file that begins with `<?xml` may be replaced whatever it
holds, so only CSV readings are protected.

The exit code is 1 if no speed is adequate, though the report and the chart are still made. It's 2 for
bad input or a file that `-o` won't replace, and 3 if the output can't be written.

## More examples

    # A catalog chart.
    tmp/fancurves examples/centrifugal-450.csv --speeds 720,960,1150,1300,1450 -o tmp/catalog.svg

    # A variable drive. 1,300 rpm is 28 m³/h short and 1,450 takes 906 W, so it's 1,308, for 665 W.
    tmp/fancurves examples/centrifugal-450.csv --speeds 720,960,1150,1300,1450 \
      --duct 5000@350 --drive -o tmp/drive.svg

    # A duct that crosses the 1,100 rpm curve three times. It recommends 1,300 rpm.
    tmp/fancurves examples/axial-560.csv --speeds 960,1100,1200,1300,1450,1600 \
      --duct 6500@185 --fixed 155 -o tmp/duty.svg

    # The same duct with hot exhaust. 1,300 rpm could stall, so it's 1,450, which takes 896 W when cold.
    tmp/fancurves examples/axial-560.csv --speeds 960,1100,1200,1300,1450,1600 \
      --duct 6500@185 --fixed 155 --temp 120 --cold -15 --motor 1000 -o tmp/hot.svg

    # Two fans side by side. 1,300 rpm could give enough air, but one fan might stall, so it's 1,450.
    tmp/fancurves examples/axial-560.csv --parallel examples/axial-560.csv \
      --speeds 1150,1300,1450,1600 --duct 11000@235 --fixed 100 -o tmp/pair.svg

## Limits
### In the readings
- A stall below the lowest measured airflow isn't seen.
- One mistyped pressure can be fitted closely, with no warning.
- A mistyped speed isn't caught if the slip is small or is repeated.
- A density under another name, such as `rho`, is ignored, so those readings are taken for standard air.
- A file is refused for two ignored columns with one name, or for a stray quote or text that isn't
  UTF-8 in an ignored column.

### In the curve
- A single setting whose repeats spread over more than 2.5% of the highest airflow can be taken for a
  sweep, and lose the fan its stable range, with no warning.
- Settings so close that their repeats run together are also taken for a sweep, and can give a false
  curve with no warning.
- A rise that the fit smooths away isn't found if it's too small or too narrow to count as a stall, or
  if a long log's averages bring it to 3% or less. A speed in it can be recommended with no warning.
- A peak that only the fit shows still counts as a stall.

### In the advice
- No margin is added, so a drive's recommended speed may be just 1 rpm from one that could stall.
- Temperatures between the cold start and the running air aren't judged.
- A motor's load is judged only at the crossings, so the recommended speed's curve may rise above the
  rating elsewhere.

### In the options and the chart
- A thousands separator gets through from 10,000 rpm up, so `--speeds 10,500` means 10 and 500 rpm.
- If an option is given twice, only the last counts.
- With two fans, one's letter can hide the other's mark.

## How it decides
NOTES.md has the rules that must always hold, and the finer points that are left out here.

### The recommended speed
A speed is *adequate* if it has a crossing, and every one of its crossings is stable, gives enough air
and overloads no motor. All of them have to pass, since nothing makes the fan settle at a good one.
The adequate speed that uses the least power is recommended, and a tie goes to the slower.

A crossing gives *enough air* if it's short of the required airflow by at most 0.01% of that airflow.
One that's shorter shows its whole shortfall. A crossing *overloads* a motor if either fan takes over
0.01% more than the rating.

### A variable drive
With `--drive`, every whole rpm in the range is judged as a listed speed is. The recommended one is
shown with the listed speeds, and no other is added. It's the slowest that gives enough air, unless
that one is unstable, overloads a motor or fails a cold start, or a faster one that passes every check
uses less power. Then it's the most economical of those that pass.

### The air
The report and the chart are in the running air, whose density in kg/m³ is
1.2 × 293.15 / (273.15 + C) × (1 − 0.0000225577 × M)^5.25588. A fan's pressure and power go with the
density, and so does the duct's pressure, apart from its fixed part. So thin air can push a fan into
its unstable stretch, though that stretch doesn't move.

With `--cold`, an adequate speed must also have crossings in that air, at the same altitude, all
stable and none overloading. They needn't give the required airflow. The most economical speed is
still the one with the least total power in the running air.

### Repeated readings
Readings are at one throttle *setting* if, in order of airflow, each is under 0.5% of the highest
airflow from the next. They're scaled to one speed first. A setting counts as one reading, its
average, so the curve runs from the first setting's average to the last's. Every reading still keeps
its mark, and counts toward "fitted to within".

A fine sweep isn't taken for repeats. In a stretch of over 2.5% of the highest airflow that has no gap
of 1%, only readings with equal airflows are averaged.

### Stalls
A fan is unstable up to the last peak of its fitted pressure. A fit can smooth a stall away, so the
fan is also unstable up to the top of the last rise in the readings themselves that's over 3% of the
highest reading, however many readings it's spread over, and whose top isn't in the tail. From 50
readings up, that's sought in averages of neighbors. Scattered readings err toward unstable.

With a poor fit, that's sought in every reading, so repeats that disagree can be a stall. If the
pressure's fit is good, which is within 3%, it's sought in the settings' averages, and must also:
- have its foot in the stretch that the fit calls stable, so a rise that the fit shows moves nothing
- have its top's airflow above its foot's by more than 2.5% of the measured range.

A fit can also turn up where the readings only flatten. A rise that runs to the very end of the fitted
curve is no stall if no reading is above the one before it, from the last one at or before the rise's
foot onward. Repeats count as their average. The curve then ends at that foot, and later readings keep
their marks.

### A fan's tail
Readings can't settle what happens near free delivery. A fan's *tail* is the stretch at its
high-flow end where its fitted pressure and its readings all stay at or under 5% of its highest
fitted pressure. A rise within the tail is never a stall, and nor is one in the readings that ends
there, but one that reaches above 5% is judged like any other. If the fitted pressure stops falling
in the tail, the curve ends at the first place where it does. Nothing is drawn or crossed beyond
that, though the readings there keep their marks.

## What's proved
The Stet compiler checks a proof for every input, where a test tries only some.

A *curve* here is the fit as the program keeps it: up to 240 straight segments for each fan. The
proofs go from there to the results that the report and the chart are made from. They share three gaps:

- Nothing proves that a curve is true to the fan. The fit and the averaging of repeats are only tested.
- With two fans, it's only tested that each one's pressure and power are those of its own curve, and
  that every way they can run is found. The checks for a stall and an overload rest on that.
- Reading the files and the options is only tested.

Apart from those gaps, these are proved:

- **The advice** is for your duct, airflow, air and checks, and every speed in `--speeds` is judged.
  The recommended speed is one of those, or with `--drive` a whole rpm from the slowest to the fastest.
- **Enough air.** That speed has a crossing in the running air, and each one that's found gives at
  least 99.99% of the required airflow. With `--cold` it has a crossing at the cold start too.
- **No stall or overload.** At each of those crossings, running or cold, each fan is past its unstable
  stretch and takes at most 100.01% of any rating. The highest load is the most that a fan takes there.
- **No speed is passed over.** If any speed passes every check, then one is recommended, and none that
  passes uses less power at its first running crossing. A tie goes to the slower speed. With `--drive`
  that covers every whole rpm in the range, shown or not.
- **The speeds that are shown** are the listed ones and the recommended one, and no other.
- **The air.** Running or cold, the fans' pressure and power go with the density, and so does the
  duct's pressure, apart from its fixed part. The fans' airflows and unstable stretch don't change.
- **The unstable stretch** covers every rise of a fan's curve, and the curve's points up to any stall
  that was found in the readings. If none was found there, it ends at the curve's last peak.
- **No false crossing.** Each is on the fans' curve, where that passes through the duct's or is within
  a millionth of the fans' highest pressure from it.
- **A crossing is found** on each segment that starts clear of the duct's curve, and ends on it or on
  its other side. So is one at the very start of a curve. Finding any other is only tested.
- **The measured range.** At every corner of the fans' curve and at every crossing, running or cold,
  each fan's airflow is within its measured range, scaled to that speed. So is the duct's airflow, or
  for two fans in parallel it's within the sum of their ranges.
- **The fan laws.** Each point of a fan's curve is a fitted one with its flow, pressure and power
  scaled by the speed, its square and its cube, and no fitted pressure is left out.
- **The fans' curve.** In standard air, one fan's is just that fan's own curve. At each corner of two
  fans' curve their powers add up, and so do their flows in parallel or their pressures in series.

## What's only tested
- The fit, the tail, a curve's end and the search for a stall in the readings are tested against fans
  whose true curves are known. Tests also check that the order of the rows changes nothing.
- A log of repeats gets nearly the stable range and the crossing that its averages get.
- The air's density is compared with the standard atmosphere, and the advice in any air with the
  quadratic formula's. Correcting readings to one speed and to standard air is tested by examples.
- Two fans' curve has every way that they can run, with each fan on its own curve and both at one
  pressure or flow. Parallel is compared with Newton's method, and series with a fine scan.
- A crossing is found where a duct touches a segment, or crosses it twice, between two ends that are
  on the same side.
- A duct through the first or the last reading crosses there, if the fit goes through that reading.
- Crossings are in order of flow and listed once, though NOTES.md has an exception.
- A drive's speed is shown once, in order and just as if it had been listed.
- The chart is tested by reading its curves, contours, marks and words back from the SVG.
- Tests cover which files `-o` may replace, reading the input, refusing what can't be right, and the
  report with its remarks and the size of a shortfall or an overload.
- The proofs don't rule out a panic or a NaN, so only the tests look for those.

## What's checked as it runs
Every number in a file or an option is checked against its range as it's read, and every cell of
several lines for rows between stray quotes. So are the headings for a misspelled density, and each
row for a speed that's far from every other. Each fit is checked for swinging between readings and
for being over 100% efficient, and the file is refused if it is.

## Finding your way in the code
src/main.stet reads the files and writes the results, by the rules in options.stet and output.stet.
bench.stet parses the readings, and fan.stet makes a fan of them, by way of fitting.stet, ending.stet
and stall.stet. rig.stet combines the fans, duct.stet finds the crossings, and advice.stet and
drive.stet choose a speed. study.stet gathers all of that for report.stet and chart.stet.

A module's tests are beside it. Those of the whole command are in src/main.tests and src/command/, and
test/ has scripts that run the built program. To check a change, run `stet prove --thorough` and then
`stet test --thorough --scripts`.
