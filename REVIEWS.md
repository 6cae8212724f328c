# Reviews

## 2027-01-09, of c1e2063

**Tried,** on the built program:
- 12,000 random commands, with one fan or two, odd curves, extreme sizes and most options. There was
  no panic, NaN, broken SVG or mark off the plot. In the 1,714 with `--drive`, the advice was the same
  as from listing every rpm, and the report was the same as from listing the recommended one.
- Over 20,000 made-up benches with known curves: sparse, swept, repeated and at mixed speeds.
- About 50 odd CSV files (quotes, line ends, typos, cut short, the same rows twice), odd file names,
  the edges of the options, pipes, and `-o` through links. A drive's widest range took under a second.

### Bugs, worst first

**1. Repeated readings whose airflow wanders a little give a false curve, with no warning.** A logger
takes three readings at each of five throttle settings, and the flow meter wanders by 10 m³/h:

    awk -v d=10 'BEGIN {
      print "rpm,flow_m3h,pressure_pa,power_w"; split("400 365 307 227 125", p)
      for (i = 0; i < 5; i++) for (k = -1; k <= 1; k++)
        print "1450," 1000 * i + (i > 0) * k * d "," p[i + 1] "," 500 + 40 * i
    }' > log.csv
    fancurves log.csv --speeds 1425,1450,1500 --duct 3300@199

*Right:* what `d=0` gives. The fan is stable throughout, 1,425 rpm is 58 m³/h short, and 1,500 is
recommended. No reading is above an earlier one, the settings lie on one falling parabola, and
README.md says that repeats at one throttle setting aren't a stall.

*Seen,* each time as "fitted to within 0.0% in pressure":
- With `d=10`, the stable range is "none" at every speed, no speed is recommended, and it exits with 1.
- With `d=5`, it's unstable up to 2,003 m³/h at 1,450 rpm, and **it recommends 1,425 rpm,** said to
  give 3,302 m³/h. The fan gives 3,242 there, which is 1.8% short. Rule 1 allows 0.01%.

It's the usual result for such a log. Take a fan that never stalls, read 10 times at each of 8
settings, with random scatter of 0.2% in flow and 0.1% in pressure. Of 200 such logs, 142 were unstable
over more than half the curve, 126 over all of it, and none had a warning. With 30 readings at each
setting, 199 were unstable over all of it. A longer log's chart had a wave between each two settings.
examples/centrifugal-450.csv has no stable range either, if each row is written nine times: three each
at 99.7%, 100% and 100.3% of its airflow, rounded.

**2. One mistyped speed gets a refusal that isn't true of the file.** In examples/centrifugal-450.csv,
change `1450,3745` to `1.450,3745`, and run it with `--speeds 1450`. *Right:* a refusal whose reason is
true (rule 7). *Seen:* "a fit needs readings at three clearly different airflows", of a file that has 13.

**3. Two ignored columns with one name get the file refused.** Add `,note,note` to that example's
header and `,a,b` to each row, and run it with `--speeds 1450`. *Right:* the usual report, since
README.md says that other columns are ignored. *Seen:* "two columns have the same name", and exit code 2.

### For the owner to decide
Each of these may be deliberate, but could hurt a user, and none gets a warning.

- **A drive leaves no margin from a stall.** The axial example at `--speeds 960,1450 --drive
  --duct 6500@185 --fixed 155 --need 4500` gets 1,148 rpm, and 1,147 has two unstable crossings.
  Should there be a margin?
- **A stall below the lowest measured airflow isn't seen.** Drop that example's first five readings,
  and the same command gets 1,120 rpm, at which the whole file says that it could stall. Should readings
  that begin far from zero airflow get a warning?
- **A misspelled density column is ignored.** Give the centrifugal example a column of 1.0, at
  `--speeds 1300,1450 --duct 5000@350`. As `density_kgm3` it gets 1,300 rpm. As `Density_kgm3` or
  `density` it gets 1,450. Should the report say which air it took the readings to be in?
- **Of an option that's given twice, only the last counts.** `--speeds 1300,1450 --speeds 960` judges
  just 960, and `A --parallel B --parallel C` charts two fans. Should that be refused?
- **A motor can be overloaded between the cold start and the running air.** At 1,000 rpm take
  0,400,800 / 1000,375,850 / 2000,300,700 / 3000,175,350 / 3400,111,154 (m³/h, Pa, W). With `--speeds 1000
  --duct 3000@230 --fixed 220 --need 1000 --temp 200 --cold -15 --motor 515` it's recommended, with a
  highest load of 511 W. At 140 °C it takes 521 W. That took a fan whose power falls steeply.
- **Nor is a motor's load judged away from the crossings.** README.md's hot example gets 1,450 rpm
  for a 1,000 W motor. Started cold against a shut damper, it takes 1,203 W.
- **A rise of 3% or less can be recommended,** as you settled. Readings every 300 m³/h from 0, of 400,
  398, 386, 397, 381, 362, 338, 309, 275, 236, 192, 143 and 89 Pa, get a recommended duty at 804 m³/h.
- **A thousands separator still gets through from 10,000 rpm up,** as you settled.
  `--speeds 10,500,12,500` is read as 10, 12 and 500 rpm.

## 2027-01-09, a second look, of 0c5696a

The code hasn't changed, so bugs 1 to 3 are still open, and the numbers go on from there.

**Tried,** on the built program:
- 3,000 pairs of fans, in parallel and in series, in three airs, against a separate solver that read
  each fan's own curve from its chart. Every crossing was found and none was false. Each fan's
  airflow, pressure, power and stability agreed.
- Six charts, looked at in a browser, and a search of those pairs' charts for labels over marks.
- About 18,000 benches of falling curves with a bend, every choice of 3 to 8 rows from each example,
  1,500 benches with their rows repeated, and about 3,000 one-cell typos in the examples.
- 12,000 benches with a stall, and 6,000 with scatter in the tail. No rise of over 3% was left in a
  stable range, and the scatter never made a fan unstable.
- Other encodings, line ends and units, and `-o` onto other files and devices. The slowest command
  took 10 s: two very wavy fans in parallel, with a drive's widest range and `--cold`.

### Bugs, worst first

**4. Readings that only fall can get no stable range at all, with no warning.** This takes no repeats
and no scatter, only a curve that flattens before its tail:

    awk 'BEGIN {
      print "rpm,flow_m3h,pressure_pa,power_w"; split("400 350 300 250 200 150 142 134", p)
      for (i = 0; i < 8; i++) print "1450," 500 * i "," p[i + 1] "," 500 + 10 * i
    }' > falls.csv
    fancurves falls.csv --speeds 1300,1450,1600 --duct 1500@250 --need 1400

*Right:* 1,450 rpm, as it is if the last reading is 128 Pa. Each reading is at least 8 Pa under the one
before, and the duct goes through the fourth, where the pressure falls by 50 Pa a step.

*Seen:* "fitted to within 1.6%", a stable range of "none" at every speed, no recommendation and exit
code 1. The whole curve is hatched, for a rise of about 0.6 Pa at its very end that no reading shows.
That follows README.md's "last peak of its fitted pressure", but the fan has no such peak.

A flat top does it too: 400, 396, 392, 388, 384, 380, 300, 200, 100 and 0 Pa, every 500 m³/h, are
unstable up to 2,100 m³/h. It's rare where the bend is gentle. Of 6,000 such benches, 4 had no stable
range and 16 lost over a quarter of it. Where it's sharp, it was about 1 in 4.

**5. The chart can be saved over another fan's readings.** Forget the chart's name after `-o`:

    mkdir fans; cp examples/*.csv fans
    fancurves --speeds 1450 -o fans/*.csv

*Right:* a refusal. NOTES.md says that "the chart is never saved over a file of readings".
*Seen:* exit code 0, and fans/axial-560.csv is now the centrifugal fan's chart. Its readings are lost.

**6. A speed with a digit missing is accepted, as a perfect fit.** In examples/centrifugal-450.csv,
change `1458,1513` to `145,1513`, and run it with `--speeds 1300,1450 --duct 5000@350`.

*Right:* a refusal (rule 6), or at least the poor-fit warning. At 1,450 rpm that row is 56,120 Pa at
15,130 m³/h, and the other twelve fall to 32 Pa at 9,024.

*Seen:* "fitted to within 0.0% in pressure and 0.0% in power", no stable range and no recommendation.
It lists a second crossing at 1,450 rpm, of 10,394 m³/h at 1,512 Pa for 17,889 W, where the fan can't
run (rule 3). Nothing points to the row. `450,3745` for `1450,3745` is also accepted, as 0.0%.

**7. The same rows twice can lose the recommendation.** Unlike bug 1, the repeats are exact:

    awk -v times=2 'BEGIN {
      print "rpm,flow_m3h,pressure_pa,power_w"
      split("503 481 482 459 458 428 400 346 294 220 131 31", p)
      while (times--) for (i = 0; i < 12; i++) print "1450," 500 * i "," p[i + 1] "," 700 + 10 * i
    }' > twice.csv
    fancurves twice.csv --speeds 1450 --duct 1700@455 --need 1600

*Right:* what `times=1` gives, since a copy says nothing new of the fan. It's stable throughout, and
1,450 rpm is recommended. *Seen:* unstable up to 1,856 m³/h, no recommendation, and a fit that has gone
from 1.4% to "0.0%". Of about 500 benches with 1% scatter, 16 lost over a quarter of their range so.

**8. One fan's letter can cover the other's mark.**

    fancurves examples/axial-560.csv --series examples/centrifugal-450.csv \
      --speeds 1450 --duct 6500@600 -o pair.svg

*Right:* two marks, A's at 300 Pa and B's at 332, each with its letter beside it. *Seen:* B's mark is
hidden under the label "A", so B's curve reads as A's. The side text is right. A label was over a fan's
mark in 38 of the 1,414 pairs that got a recommendation.

### For the owner to decide
- **One mistyped pressure can be fitted exactly, so "fitted to within" doesn't show it.** In the axial
  example, type 306.9 as 506.9. It's "fitted to within 0.1%", and `--speeds 720,1600 --drive
  --duct 8000@200` gets 1,364 rpm in place of 1,382, which is 101 m³/h short. In the centrifugal one,
  32.6 for 323.6 is also within 0.1%, and loses README.md's recommendation at `--duct 5000@350`.
  Should a lone reading that's far from both its neighbors get a warning?
- **Text in an ignored column can get a file refused.** A note of `12" duct` does, and so does a `°`
  that isn't saved as UTF-8. The reasons that it gives are true. Should those be let through?

## 2027-01-09, after the ticket on repeated readings
Bugs 3 and 8 are still open. The rest are mended, apart from bug 4's flat top, whose peak the owner
counts as a stall. A misspelled heading that contains "density" is now refused.
