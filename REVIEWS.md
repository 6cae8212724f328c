# Reviews

## 2027-01-09, of c1e2063

**Tried,** on the built program:
- 12,000 random commands, with one fan or two, odd curves, extreme sizes and most options. There was
  no panic, NaN, broken SVG or mark off the plot. In the 1,714 with `--drive`, the advice was the same
  as from listing every rpm, and the report was the same as from listing the recommended one.
- Over 20,000 made-up benches with known curves: sparse, swept, repeated and at mixed speeds.
- About 50 odd CSV files (quotes, line ends, typos, cut short, the same rows twice), odd file names,
  the edges of the options, pipes, and `-o` through links. A drive's widest range took under a second.

### Bugs, worst first

**1. Repeated readings whose airflow wanders a little give a false curve, with no warning.** A logger
takes three readings at each of five throttle settings, and the flow meter wanders by 10 m³/h:

    awk -v d=10 'BEGIN {
      print "rpm,flow_m3h,pressure_pa,power_w"; split("400 365 307 227 125", p)
      for (i = 0; i < 5; i++) for (k = -1; k <= 1; k++)
        print "1450," 1000 * i + (i > 0) * k * d "," p[i + 1] "," 500 + 40 * i
    }' > log.csv
    fancurves log.csv --speeds 1425,1450,1500 --duct 3300@199

*Right:* what `d=0` gives. The fan is stable throughout, 1,425 rpm is 58 m³/h short, and 1,500 is
recommended. No reading is above an earlier one, the settings lie on one falling parabola, and
README.md says that repeats at one throttle setting aren't a stall.

*Seen,* each time as "fitted to within 0.0% in pressure":
- With `d=10`, the stable range is "none" at every speed, no speed is recommended, and it exits with 1.
- With `d=5`, it's unstable up to 2,003 m³/h at 1,450 rpm, and **it recommends 1,425 rpm,** said to
  give 3,302 m³/h. The fan gives 3,242 there, which is 1.8% short. Rule 1 allows 0.01%.

It's the usual result for such a log. Take a fan that never stalls, read 10 times at each of 8
settings, with random scatter of 0.2% in flow and 0.1% in pressure. Of 200 such logs, 142 were unstable
over more than half the curve, 126 over all of it, and none had a warning. With 30 readings at each
setting, 199 were unstable over all of it. A longer log's chart had a wave between each two settings.
examples/centrifugal-450.csv has no stable range either, if each row is written nine times: three each
at 99.7%, 100% and 100.3% of its airflow, rounded.

**2. One mistyped speed gets a refusal that isn't true of the file.** In examples/centrifugal-450.csv,
change `1450,3745` to `1.450,3745`, and run it with `--speeds 1450`. *Right:* a refusal whose reason is
true (rule 7). *Seen:* "a fit needs readings at three clearly different airflows", of a file that has 13.

**3. Two ignored columns with one name get the file refused.** Add `,note,note` to that example's
header and `,a,b` to each row, and run it with `--speeds 1450`. *Right:* the usual report, since
README.md says that other columns are ignored. *Seen:* "two columns have the same name", and exit code 2.

### For the owner to decide
Each of these may be deliberate, but could hurt a user, and none gets a warning.

- **A drive leaves no margin from a stall.** The axial example at `--speeds 960,1450 --drive
  --duct 6500@185 --fixed 155 --need 4500` gets 1,148 rpm, and 1,147 has two unstable crossings.
  Should there be a margin?
- **A stall below the lowest measured airflow isn't seen.** Drop that example's first five readings,
  and the same command gets 1,120 rpm, at which the whole file says that it could stall. Should readings
  that begin far from zero airflow get a warning?
- **A misspelled density column is ignored.** Give the centrifugal example a column of 1.0, at
  `--speeds 1300,1450 --duct 5000@350`. As `density_kgm3` it gets 1,300 rpm. As `Density_kgm3` or
  `density` it gets 1,450. Should the report say which air it took the readings to be in?
- **Of an option that's given twice, only the last counts.** `--speeds 1300,1450 --speeds 960` judges
  just 960, and `A --parallel B --parallel C` charts two fans. Should that be refused?
- **A motor can be overloaded between the cold start and the running air.** At 1,000 rpm take
  0,400,800 / 1000,375,850 / 2000,300,700 / 3000,175,350 / 3400,111,154 (m³/h, Pa, W). With `--speeds 1000
  --duct 3000@230 --fixed 220 --need 1000 --temp 200 --cold -15 --motor 515` it's recommended, with a
  highest load of 511 W. At 140 °C it takes 521 W. That took a fan whose power falls steeply.
- **Nor is a motor's load judged away from the crossings.** README.md's hot example gets 1,450 rpm
  for a 1,000 W motor. Started cold against a shut damper, it takes 1,203 W.
- **A rise of 3% or less can be recommended,** as you settled. Readings every 300 m³/h from 0, of 400,
  398, 386, 397, 381, 362, 338, 309, 275, 236, 192, 143 and 89 Pa, get a recommended duty at 804 m³/h.
- **A thousands separator still gets through from 10,000 rpm up,** as you settled.
  `--speeds 10,500,12,500` is read as 10, 12 and 500 rpm.
