# Notes

## Rules that must always hold
1. The speed that I'm told to use is one that my motor offers, which with `--drive` is any whole rpm
   from my slowest speed to my fastest. It's never short of my airflow by more than 0.01%. It never
   puts a fan in its unstable stretch or overloads a motor by over 0.01%, running or at my cold start.
2. No speed that my motor offers and that passes every check is passed over for nothing, or for one
   that uses more power in the running air. A shortfall or an overload within 0.01% fails no check.
3. I see every point where the fans could run in my duct, at each speed that's shown, and no point
   where they couldn't.
4. No curve or duty point claims an airflow beyond what was measured, scaled to that speed.
5. At another speed, flow goes with the speed, pressure with its square and power with its cube.
6. In other air, a fan's pressure and power go with the density, and so does the part of the duct's
   pressure that isn't fixed. A fan's airflows, efficiency and unstable stretch don't change.
7. A reading that can't be right is refused, and never quietly left out of the chart. A file is never
   refused for a reason that isn't true of it.
8. A real stall above a fan's tail is hatched and never recommended, and scatter in the tail never
   makes the rest of the curve unstable. A stall that's found in the readings only adds to the
   unstable stretch. With a good fit, repeats at one setting neither invent a stall nor hide one that
   their averages show.
9. The order of a file's rows changes nothing in the report or the chart.
10. Saving a chart never destroys a CSV file of readings, whichever fan's it is.

## Other rules

### Input
- Speeds are whole numbers up to 1,000,000 rpm. An airflow, a pressure or a power that isn't 0 is from
  0.000001 to 1,000,000,000.
- A fan is named after its file. Its power is whatever the bench measured, with no motor losses added.
- A quoted cell may have several lines. But if three numbers stand alone between its commas and line
  breaks, it's taken for rows between two stray quotes, and the file is refused.
- A file needs settings at three clearly different airflows, and a fitted pressure that starts above
  zero and changes by over 0.1%. It's refused if a reading or the fit is over 100% efficient, or if
  the fit swings by over 20% of the largest reading between two neighboring ones.

### The curve
- The fit is a smoothing spline, which is as stiff as a parabola unless the readings call for more.
- A fit that misses a reading by over 3% of the largest gets a warning, in the report and the chart.
  A repeat just beyond the curve's end is held against the fit's extension. The tail counts too, so
  scatter there can bring the warning, and with it the stricter search for a stall above the tail.
- The tail and the curve's end go by the settings' averages. As the tail also goes by the fit, a rise
  among readings under 5% can be a stall, as with last readings of 82, 9, 18 and 0 Pa, of 400.
- A curve ends early if its fitted pressure reaches zero. The file is refused if that would leave
  out a setting of over 5% of the highest pressure.
- For a rise at the very end of the fit, the reading that the comparison starts from may itself be
  above the one before it.

### Stalls
- The unstable stretch is every airflow up to and including the last peak or stall, with no tolerance.
  That takes in the falling part on the left of a stall dip, where the fan is already stalled.
- A stall in the readings is sought as README.md says, with these details:
  - From 50 readings up, an average is of a fiftieth of the readings plus one, but never spans more
    than 2.5% of the measured flows.
  - With a poor fit, different pressures at one airflow count as a rise if they would in any order.
    From 50 readings up they're averaged, as neighbors are.
  - With a good fit, a rise whose highest reading is too near its foot is still a stall if a later one
    is far enough and over 3% above the foot, up to the highest such reading. So 353, 368 and 366 Pa
    at 1,900, 1,920 and 2,050 m³/h, of 4,000, are unstable to 2,050.

### Crossings
- The fans' curve meets the duct's if they're within a millionth of the fans' highest pressure, which
  allows for the fit's rounding. Only the fitted curve is crossed, so if it ends any further above the
  last reading, a duct through that reading has no crossing.
- Neighboring points that all meet the duct's curve are one crossing, or sometimes two if a peak, a
  valley or the end of the unstable stretch is among them. So a duct that grazes a peak may be listed
  twice.
- Two fans have a curve only where each has its own, and are refused if that's nowhere. Their state
  is unstable if either fan's is. Two crossings that only swap two fans of the same model are shown
  as one.

### The report and the chart
- They say what the running air is, and that the duct is given in standard air, only with `--temp`,
  `--altitude` or `--cold`.
- With `--drive`, "A variable drive offers every speed from … to … rpm." is a paragraph just before
  the table of speeds, and is in the chart's side text.
- A running crossing gets the first remark that applies: "unstable", "… m³/h short", "… W over the
  rating", "may not settle here" (another running crossing fails), "fails a cold start", and then
  "recommended" or "adequate". A cold one gets "unstable", "… W over the rating" or "fine". The watts
  are the whole excess of the fan that takes more.
- With `--motor` or `--cold`, the recommendation is followed by the most that one fan takes at any of
  that speed's crossings, running or cold. If there's none, "No speed passes every check."
- Efficiency is shaded on the stable stretch only, at six round levels below the best. Under the fan
  laws a contour can't close by itself, so an island is closed by the slowest and fastest speeds. With
  one speed, the shading runs along the curve.
- The power plot has the recommended speed's cold curve, which it's made tall enough for, and its cold
  crossings, which aren't numbered. For one fan it has the rating as a line, if that's within the plot.
- A label that has no room is left out of the plot. Every crossing keeps its mark and its table row.
- `-o` refuses a file that it can't read. It adds to /dev/stdout, /dev/stderr, /dev/fd/1 or /dev/fd/2
  wherever the shell sends them. By any other name, the file that they go to is judged like any other.
