# Notes

## Open questions
- The ticket lets `-o` replace any file that begins with `<?xml`, and rule 15 protects readings. The
  program only reads CSV, so readings kept in an XML spreadsheet aren't protected. Is that all right?

## Rules that must always hold
1. The speed that I'm told to use is one that my motor offers, is never short of my airflow by more
   than 0.01%, and never puts a fan in its unstable stretch or overloads a motor by over 0.01%,
   running or at my cold start.
2. No speed that passes every check is passed over for nothing, or for one that uses more power in
   the running air. So none is passed over for a shortfall or an overload within 0.01%.
3. I see every point where the fans could run in my duct, at each speed that's shown, and no point
   where they couldn't.
4. No curve or duty point claims an airflow beyond what was measured, scaled to that speed.
5. At another speed, flow goes with the speed, pressure with its square and power with its cube.
6. A reading that can't be right is refused, and never quietly left out of the chart.
7. A file is never refused for a reason that isn't true of it.
8. Scatter in a fan's tail never makes the rest of its curve unstable, and a real stall above the
   tail is still hatched and never recommended.
9. The order of a file's rows changes nothing in the report or the chart.
10. A stall that's found in the readings only adds to the unstable stretch, and never shortens it.
11. In other air, a fan's pressure and power go with the density, and so does the part of the duct's
    pressure that isn't fixed. A fan's airflows, efficiency and unstable stretch don't change.
12. With `--drive`, the speed that I'm told to use is a whole rpm from my slowest speed to my
    fastest. My motor offers all of those, so rules 1 and 2 cover them all.
13. Without `--drive`, a drive has no part in the report or the chart.
14. With a good fit, repeats at one setting neither invent a stall nor hide one that their averages
    show.
15. Saving a chart never destroys a file of readings, whichever fan's it is.

## Other rules
The owner has settled these:
- Power is whatever the bench measured, and no motor losses are added. Under the fan laws an
  efficiency contour can't close by itself, so an island is closed by the slowest and fastest speeds.
- The unstable stretch is every airflow up to the last peak or stall. That includes the falling part
  on the left of a stall dip, where the fan is already stalled.
- The tail is judged by the fit and the readings together. So a rise among readings under 5% can be a
  stall if the fit there is above 5%, as with last readings of 82, 9, 18 and 0 Pa, of 400.
- The tail counts toward how well the fit matches. So scatter there can bring the poor-fit warning,
  and with it the stricter look at rises in the readings above the tail.
- With a poor fit, different pressures at one airflow count as a rise if they would in any order. In
  a file of 50 readings or more they're averaged, as neighbors are.
- Only the fitted curve is crossed. If it ends above the last reading by more than rounding, a duct
  through that reading has no crossing.
- A speed with one good crossing and some unstable ones isn't recommended, since nothing makes the
  fan settle at the good one.
- Two fans may be different models, in parallel or in series, but they share one speed.
- A duct that grazes a peak may be listed twice.
- With a good fit, a rise whose highest reading is too near its foot is still a stall if a later one
  is far enough and over 3% above the foot, up to the highest such reading. So 353, 368 and 366 Pa at
  1,900, 1,920 and 2,050 m³/h, of 4,000, are unstable to 2,050.
- The report and the chart are in the running air. They say what that is, and that the duct is given
  in standard air, only with `--temp`, `--altitude` or `--cold`.
- A running crossing gets the first remark that applies: "unstable", "… m³/h short", "… W over the
  rating", "may not settle here" (another running crossing fails), "fails a cold start", and then
  "recommended" or "adequate". A cold one gets "unstable", "… W over the rating" or "fine". The watts
  are the whole excess of the fan that takes more.
- With `--motor` or `--cold`, the recommendation is followed by the most that one fan takes at any of
  that speed's crossings, running or cold. If there's none, "No speed passes every check."
- The power plot has the recommended speed's cold curve and crossings and, for one fan, the rating as
  a line if it's within the plot.
- With `--drive`, rules 1 and 2 outrank "the slowest speed that gives enough air". The drive is set to
  the most economical speed that passes every check.
- With `--drive`, the recommended speed is shown once, just as if it had been listed. The listed
  speeds stay, and no other is added, even if none will do.
- With `--drive`, "A variable drive offers every speed from … to … rpm." is a paragraph just before
  the table of speeds, and is in the chart's side text.

These fill other gaps in the spec:
- The fit is a smoothing spline, which is as stiff as a parabola unless the readings call for more.
- A fit that misses a reading by over 3% of the largest gets a warning, in the report and the chart.
- From 50 readings up, a stall in the readings is sought in averages of neighbors: a fiftieth of the
  readings plus one, but never over more than 2.5% of the measured flows.
- Each setting counts once in the fit, however many repeats it has. The tail and the curve's end go by
  the settings' averages too. A repeat just beyond the curve's end is held against the fit's extension.
- A file needs settings at three clearly different airflows, and a fitted pressure that starts above
  zero and changes by over 0.1%.
- A quoted cell may have several lines. But if three numbers stand alone between its commas and line
  breaks, it's taken for rows between two stray quotes, and the file is refused.
- A file is refused if a reading or the fit is over 100% efficient, or if the fit swings by over 20%
  of the largest reading between two neighboring ones.
- A curve ends early if its fitted pressure reaches zero. The file is refused if that would leave
  out a setting of over 5% of the highest pressure.
- For a rise at the very end of the fit, the comparison starts from the last reading at or before its
  foot, so that reading may itself be above the one before it.
- The peak itself counts as unstable, and the unstable stretch has no tolerance.
- Of two adequate speeds that use the same power, the slower is recommended.
- Two fans have a curve only where each has its own, and are refused if that's nowhere. Their state
  is unstable if either fan's is.
- The fans' curve meets the duct's if they're within a millionth of the fans' highest pressure, which
  allows for the fit's rounding. Neighboring points that are all that close are one crossing, or
  sometimes two if a peak, a valley or the end of the unstable stretch is among them.
- Two crossings that only swap two fans of the same model are shown as one.
- Efficiency is shaded on the stable stretch only, at six round levels below the best. With one
  speed, the shading runs along the curve.
- The power plot is made tall enough for the cold curve, but not for the rating. Cold crossings
  aren't numbered.
- A label that has no room is left out of the plot. Every crossing keeps its mark and its table row.
- Speeds are whole numbers up to 1,000,000 rpm. An airflow, a pressure or a power that isn't 0 is from
  0.000001 to 1,000,000,000.
- A fan is named after its file.
- `-o` refuses a file that it can't read. It adds to /dev/stdout, /dev/stderr, /dev/fd/1 or /dev/fd/2
  wherever the shell sends them. By any other name, the file that they go to is judged like any other.
