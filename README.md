# Fan Curves and Duty Points

`fancurves` turns a fan's test bench readings into a catalog chart. It fits pressure and power
against airflow, scales them to each speed that the motor offers, shades the efficiency islands and
hatches the unstable stretches. Given a customer's duct, it marks every crossing for one fan or two,
and recommends the most economical adequate speed.

## Running it

    stet build -o tmp/fancurves

    # A catalog chart.
    tmp/fancurves examples/centrifugal-450.csv --speeds 720,960,1150,1300,1450 -o tmp/catalog.svg

    # A duct that crosses the 1,100 rpm curve three times. It recommends 1,300 rpm.
    tmp/fancurves examples/axial-560.csv --speeds 960,1100,1200,1300,1450,1600 \
      --duct 6500@185 --fixed 155 -o tmp/duty.svg

    # Two fans side by side. 1,300 rpm could give enough air, but one fan might stall, so it's 1,450.
    tmp/fancurves examples/axial-560.csv --parallel examples/axial-560.csv \
      --speeds 1150,1300,1450,1600 --duct 11000@235 --fixed 100 -o tmp/pair.svg

The readings are a CSV file with the columns `rpm`, `flow_m3h`, `pressure_pa` and `power_w`. Rows
may be in any order, each at its own speed, and other columns are ignored. Use static or total
pressure, but the same for the fan and the duct. The readings in examples/ are made up.

| Option | Meaning |
|-|-|
| `--speeds RPM,RPM` | The speeds that the motor offers. This is required. |
| `--duct FLOW@PRESSURE` | A point on the duct's curve, in m³/h and Pa. Its pressure goes with the square of the flow. |
| `--fixed PRESSURE` | The part of that pressure which is there at any flow, such as wind on the outlet. |
| `--need FLOW` | The required airflow, if it isn't the one in `--duct`. |
| `--parallel BENCH`, `--series BENCH` | A second fan at the same speed, which may be the same model. |
| `-o FILE` | Saves the SVG chart. `-o -` prints it in place of the report. |

It prints a report of the fit, each speed's stable range and each crossing. The exit code is 1 if no
speed is adequate (the chart is still made), 2 for bad input and 3 if the output can't be written.
NOTES.md has the choices that were made where the spec is silent.

## A fan's tail
Readings can't settle what happens near free delivery. A fan's *tail* is the stretch at its
high-flow end where its fitted pressure and its readings all stay at or under 5% of its highest
fitted pressure. A rise within the tail is never a stall, but one that reaches above 5% is judged
like any other. If the fitted pressure stops falling in the tail, the curve ends at the first place
where it does. Nothing is drawn or crossed beyond that, though the readings there keep their marks.

## What's proved
- The recommended speed is one of those offered. Its duty point gives at least the required airflow,
  with each fan past the end of its unstable stretch.
- If any speed has crossings, and all of them are stable and give enough air, then a speed is
  recommended, and no such speed uses less power.
- One fan's curve, at any speed, stays between two of its measured airflows scaled to that speed.

These take the crossings and the unstable stretch as given. Finding them is only tested.

## What's only tested
- The fit, the fan laws, the unstable stretch, the tail and where a curve ends, against fans whose
  true curves are known.
- That every crossing is found and none is false. One fan is compared with a fine scan of its true
  curve, two in parallel with Newton's method, and two in series with a worked example.
- That two fans together each stay inside their measured range.
- The chart, by reading its curves, contours and marks back from the SVG.
- The report, reading the input, and refusing what can't be right.
