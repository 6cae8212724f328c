// These read the shapes back from the finished SVG.
import ./duct { Duct }
import ./point { Rpm }
import ./rig { Rig }
import ./samples { Model, true_power }

fn study_of(rig: Rig, speeds: [Rpm], demand: Demand? = none, air: Air? = none) -> Study {
  Study(rig.fans().map(_ => "model"), rig, speeds, demand, air)
}

fn attribute(tag: Str, name: Str) -> Str {
  (_, some(rest)) = tag.cut_text(" {name}=\"") else panic("an attribute is missing")
  rest.cut('"').0
}

fn number(text: Str) -> F64 { text.to_float() else panic("that's not a number") }

fn shapes(study: Study, kind: Str) -> List<List<(F64, F64)>> {
  shapes_in(Chart(study).pressure, -F64.infinity(), study, kind)
}

fn power_shapes(study: Study, kind: Str) -> List<List<(F64, F64)>> {
  chart = Chart(study)
  shapes_in(chart.power, chart.pressure.spot(0.0, 0.0).y + 1.0, study, kind)
}

// Returns the corners of each shape of a kind that's in a plot, in the units of its axes.
fn shapes_in(plot: Plot, least_y: F64, study: Study, kind: Str) -> List<List<(F64, F64)>> {
  (origin, corner) = (plot.spot(0.0, 0.0), plot.spot(plot.across.limit(), plot.up.limit()))
  var found = List<List<(F64, F64)>>()
  for tag in draw(study).split('<') {
    if not tag.contains("class=\"{kind}\"") { continue }
    pairs: Text = if tag.starts_with("circle") {
      "{attribute(tag, "cx")},{attribute(tag, "cy")}"
    } else {
      attribute(tag, "points")
    }

    spots = pairs.words().map(pair => {
      (x, some(y)) = pair.cut(',') else panic("a corner has two numbers")
      Spot { x: number(x), y: number(y) }
    })

    if spots[0].x > corner.x + 1.0 or not (least_y < spots[0].y <= origin.y + 1.0) { continue }

    found.push(
      spots.map(
        spot => (
          (spot.x - origin.x) / (corner.x - origin.x) * plot.across.limit(),
          (spot.y - origin.y) / (corner.y - origin.y) * plot.up.limit(),
        )
      )
    )
  }

  found
}

// Returns the first and the last flow of each line, to the nearest 100 m³/h.
fn spans(lines: [List<(F64, F64)>]) -> List<(F64, F64)> {
  lines.map(line => {
    ((line[0].0 / 100.0).round() * 100.0, (line[line.size - 1].0 / 100.0).round() * 100.0)
  })
}

test "a drawn curve is the true one, and stays inside the scaled measurements" {
  model = each(Model.all)
  study = study_of(:one(model.fan()), [1500])
  lines = shapes(study, "stable") + shapes(study, "unstable")
  expect lines.sum(line => line.size - 1) >= 239
  for (flow, pressure) in lines.flat_map(line => line) {
    expect 1.5 * model.lowest_flow - 0.1 <= flow <= 1.5 * model.highest_flow + 0.1
    expect pressure.is_near(2.25 * model.true_pressure(flow / 1.5), 0.1)
  }
}

test "a drawn power curve is the true one, times the cube of the speed" {
  study = study_of(:one(Model.falling.fan()), [1500])
  [line] = power_shapes(study, "stable") else panic("there's one curve")
  expect spans([line]) == [(0.0, 4500.0)]
  for (flow, power) in line { expect power.is_near(3.375 * true_power(flow / 1.5), 0.1) }
}

test "each speed is hatched up to its last peak, and labeled" {
  study = study_of(:one(Model.dip.fan()), [500, 1000])
  expect spans(shapes(study, "hatching"))
    == [(0.0, 500.0), (500.0, 1000.0), (0.0, 1000.0), (1000.0, 2000.0)]
  expect spans(shapes(study, "stable")) == [(1000.0, 1500.0), (2000.0, 3000.0)]
  expect draw(study).contains(">500 rpm<") and draw(study).contains(">1,000 rpm<")
}

test "a fan that's always stable has no hatching" {
  expect shapes(study_of(:one(Model.falling.fan()), [1000]), "hatching") == []
}

test "the readings are shown on the nearest speed" {
  marks = shapes(study_of(:one(Model.weak.fan()), [200, 1500]), "reading")
  expect marks.size == 31
  expect spans(marks)[0] == (600.0, 600.0)
}

test "a drawn contour has the efficiency that it's labeled with, at every speed" {
  study = study_of(:one(Model.falling.fan()), [700, 1000, 1400])
  var levels = List<F64>()
  for contour in shapes(study, "contour") {
    efficiencies = contour.map(((flow, pressure)) => {
      // This finds the speed whose true curve goes through the point.
      q = flow / 1000.0
      ratio = (10.0 * q + (100.0 * q * q + 1600.0 * (40.0 * q * q + pressure)).sqrt()) / 800.0
      expect 0.699 < ratio < 1.401
      flow * pressure / 36.0 / (true_power(flow / ratio) * ratio.powi(3))
    })

    level = efficiencies[0].round()
    expect efficiencies.all(efficiency => efficiency.is_near(level, 0.05))
    expect draw(study).contains(">{level}%<")
    levels.push(level)
  }

  expect levels == [40.0, 40.0, 35.0, 35.0, 30.0, 30.0, 25.0, 25.0, 20.0, 20.0, 15.0, 15.0]
  expect shapes(study, "island").size == 6
}

test "with one speed, efficiency is shaded along the curve" {
  expect shapes(study_of(:one(Model.falling.fan()), [1000]), "ribbon").size == 6
}

const level_duct = Duct { flow: 1500.0, pressure: 270.001, fixed: 270.0 }

test "every crossing is marked and numbered, and the recommended speed stands out" {
  demand = Demand { duct: level_duct, need: 2000.0 }
  study = study_of(:one(Model.dip.fan()), [700, 1000, 1200, 1400], demand)
  expect spans(shapes(study, "unstable_crossing")) == [(600.0, 600.0), (1500.0, 1500.0)]
  expect spans(shapes(study, "stable_crossing")) == [(2400.0, 2400.0), (4000.0, 4000.0)]
  expect spans(shapes(study, "recommended")) == [(3300.0, 3300.0)]
  expect spans(shapes(study, "chosen")) == [(2400.0, 3600.0)]
  expect spans(shapes(study, "need")) == [(2000.0, 2000.0)]

  // Each number is once in the plot and once in the table.
  page = draw(study)
  for count in 1..=5 { expect page.count(">{count}<") == 2 }
  expect page.count(report.no_crossing) == 1
}

test "the duct's curve is a parabola that ends at the plot's edge" {
  duct = Duct { flow: 2000.0, pressure: each(60.0, 900.0), fixed: 50.0 }
  study = study_of(:one(Model.hump.fan()), [1000], Demand { duct, need: 100.0 })
  [line] = shapes(study, "duct") else panic("there's one duct")
  for (flow, pressure) in line {
    expect pressure.is_near(50.0 + (duct.pressure - 50.0) * (flow / 2000.0).powi(2), 0.1)
  }

  (last, plot) = (line[line.size - 1], Chart(study).pressure)
  expect max(last.0 / plot.across.limit(), last.1 / plot.up.limit()).is_near(1.0, 1e-4)
}

test "a duct that's out of the fan's reach is still shown, and nothing is recommended" {
  study = study_of(:one(Model.weak.fan()), [500], Demand { duct: level_duct, need: 9000.0 })
  expect shapes(study, "duct").size == 1 and shapes(study, "need").size == 1
  expect shapes(study, "recommended") == [] and shapes(study, "chosen") == []
  expect draw(study).contains("No speed gives")
}

test "each of two fans is marked on its own curve" {
  // At 222 Pa, the first fan gives 2,600 m³/h and the second 1,988.
  demand = Demand { duct: Duct { flow: 4588.0, pressure: 222.0 }, need: 4000.0 }
  study = study_of(:two(:parallel, Model.hump.fan(), Model.falling.fan()), [1000], demand)
  expect spans(shapes(study, "recommended")) == [(4600.0, 4600.0)]
  expect spans(shapes(study, "share")) == [(2600.0, 2600.0), (2000.0, 2000.0)]
  expect spans(shapes(study, "alone")) == [(1000.0, 3500.0), (0.0, 3000.0)]
}

// Returns the words beside the plots, with a bar after each piece.
fn side_text(study: Study) -> Text {
  pieces = draw(study).split('<').filter(tag => {
    tag.starts_with("text ") and number(attribute(tag, "x")) > right + 40.0
  })

  pieces.map(tag => "{tag.cut('>').1 else panic("a tag ends")}|").join("").replace("&#39;", "'")
}

test "the chart gives two fans' recommended speed and duty, in words and on the power plot" {
  // At 1,000 rpm and 222 Pa, the fans take 330 W for 2,600 m³/h and 299 W for 1,988.
  demand = Demand { duct: Duct { flow: 4588.0, pressure: 222.0 }, need: 4000.0 }
  rig = Rig.two(:parallel, Model.hump.fan(), Model.falling.fan())
  study = study_of(rig, [500, 1000, 2000], demand)
  words = side_text(study)
  expect words.starts_with("Recommended speed|1,000 rpm|4,588 m³/h at 222 Pa, for 629 W|")
  expect words.contains("|A: 2,600 m³/h at 222 Pa, for 330 W|B: 1,988 m³/h at 222 Pa, for 299 W|")
  expect words.contains("|1|500|2,294|55.5|78.7|45%|1,706 m³/h short|")
  expect words.contains("|2|1,000|4,588|222|629|45%|recommended|")
  expect words.contains("|3|2,000|9,176|888|5,035|45%|adequate|")

  marks = power_shapes(study, "recommended")
  expect marks.map(mark => (mark[0].0.round(), mark[0].1.round())) == [(4588.0, 629.0)]
}

test "the report and the chart pass a speed over only if it's short by more than 0.01%" (
  rpm: samples.Speed,
) {
  (first, second) = (Model.hump.fan(), Model.falling.fan())
  (rig, duct) = each(
    (Rig.one(first), Duct { flow: 2200.0, pressure: 278.0 }),
    (Rig.two(:parallel, first, second), Duct { flow: 4588.0, pressure: 222.0 }),
    (Rig.two(:series, first, second), Duct { flow: 2200.0, pressure: 450.0 }),
  )
  flow = duct.crossings(rig.branches(rpm))[0].total.flow
  percent_short = each(0.0, 0.0099, 0.0101)
  need = flow / (1.0 - percent_short / 100.0)
  study = study_of(rig, [rpm, 2 * rpm], Demand { duct, need })

  (chosen, remark) = if percent_short <= 0.01 {
    (rpm, "recommended")
  } else {
    (2 * rpm, "{show(need - flow)} m³/h short")
  }

  (words, printed) = (side_text(study), report.write(study))
  expect words.starts_with("Recommended speed|{chosen.with_commas()} rpm|")
  expect words.contains("%|{remark}|2|")
  expect printed.contains("Recommended: {chosen.with_commas()} rpm")
  expect printed.lines().first_where(line => line.contains("%  ")) is some(row)
    and row.ends_with("%  {remark}")
}

test "the chart warns of a poor fit, and of no other" {
  expect side_text(study_of(:one(samples.with_cliff(8)), [1000])).contains("Warning:")
  expect not side_text(study_of(:one(Model.dip.fan()), [1000])).contains("Warning:")
}

test "two fans that are alike share one mark" {
  demand = Demand { duct: Duct { flow: 2000.0, pressure: 600.0 }, need: 1500.0 }
  study = study_of(:two(:series, Model.hump.fan(), Model.hump.fan()), [1000], demand)
  expect shapes(study, "share").map(mark => mark[0].1.round()) == [300.0]
  expect draw(study).contains(">A, B<")
}

test "two fans with the same readings at different speeds each have their own mark" {
  // At 223 Pa, the first fan gives 2,592 m³/h and the second 2,058.
  demand = Demand { duct: Duct { flow: 4400.0, pressure: 200.0 }, need: 4000.0 }
  study =
    study_of(:two(:parallel, Model.hump.fan(), Model.hump.measured_at(1100.0)), [1000], demand)
  expect spans(shapes(study, "share")) == [(2600.0, 2600.0), (2100.0, 2100.0)]
  expect not draw(study).contains(">A, B<")
}

test "whichever two fans are recommended, each is marked where it runs, on its own curve" {
  (first, second) = (each(Model.hump, Model.falling), each(Model.hump, Model.falling))
  fans = [first.fan(), second.measured_at(each(900.0, 1000.0, 1100.0))]
  (arrangement, duct) = each(
    (rig.Arrangement.parallel, Duct { flow: 4400.0, pressure: 200.0 }),
    (rig.Arrangement.series, Duct { flow: 2200.0, pressure: 450.0 }),
  )
  study = study_of(:two(arrangement, fans[0], fans[1]), [1000], Demand { duct, need: 100.0 })
  best = study.advice?.best else panic("these ducts suit the fans")
  (marks, curves) = (shapes(study, "share"), shapes(study, "alone"))
  for i, share in best.duty.shares {
    own = fans[i].at(1000).points
    expect any k, mark in marks {
      (mark[0].0 - share.point.flow).hypot(mark[0].1 - share.point.pressure) < 0.5
        and curves[k][curves[k].size - 1].0.is_near(own[own.size - 1].flow, 0.5)
    }
  }
}

test "nothing is drawn beyond where a fan levels out, apart from its readings" {
  fan = samples.with_tail()
  study = study_of(:one(fan), [500, 1000])
  expect spans(shapes(study, "stable")) == [(0.0, 1900.0), (0.0, 3800.0)]
  expect shapes(study, "unstable") == [] and shapes(study, "hatching") == []
  expect spans(shapes(study, "reading")).last() == (4000.0, 4000.0)

  for (arrangement, end) in [(rig.Arrangement.series, 3800.0), (:parallel, 7600.0)] {
    pair = study_of(:two(arrangement, fan, fan), [500, 1000])
    expect spans(shapes(pair, "stable")) == [(0.0, end / 2.0), (0.0, end)]
    expect shapes(pair, "unstable") == []
  }
}

// This is just half as dense as standard air.
const thin = Air { celsius: 313.15, altitude: 0.0 }

test "the curves, the readings and the duct are drawn in the running air" {
  demand = Demand { duct: Duct { flow: 2000.0, pressure: 300.0, fixed: 50.0 }, need: 100.0 }
  study = study_of(:one(Model.hump.fan()), [1000], demand, thin)
  for (kind, count) in [("chosen", 1), ("unstable", 1), ("reading", 31), ("recommended", 1)] {
    (above, below) = (shapes(study, kind), power_shapes(study, kind))
    expect above.size == count and below.size == count
    for (flow, pressure) in above.flat_map(line => line) {
      expect pressure.is_near(Model.hump.true_pressure(flow) / 2.0, 0.1)
    }

    for (flow, power) in below.flat_map(line => line) {
      expect power.is_near(true_power(flow) / 2.0, 0.1)
    }
  }

  [line] = shapes(study, "duct") else panic("there's one duct")
  for (flow, pressure) in line {
    expect pressure.is_near(50.0 + 125.0 * (flow / 2000.0).powi(2), 0.1)
  }
}

test "each of two fans' own curves is drawn in the running air" {
  demand = Demand { duct: Duct { flow: 4588.0, pressure: 222.0 }, need: 4000.0 }
  study = study_of(:two(:parallel, Model.hump.fan(), Model.falling.fan()), [1000], demand, thin)
  expect shapes(study, "share").map(mark => mark[0].1.round()) == [111.0, 111.0]
  expect shapes(study, "alone").map(line => line[0].1.round()) == [175.0, 200.0]
}

// Returns the side text as it reads, whatever lines it's broken into.
fn side_prose(study: Study) -> Text { side_text(study).replace("|", " ") }

test "the side text says what the air is, with a duct or without, but only if it was given" {
  (fan, demand) = (Rig.one(Model.hump.fan()), Demand { duct: level_duct, need: 100.0 })
  sentence = "The air is at 313 °C and 0 m, and weighs 0.6 kg/m³."
  expect side_prose(study_of(fan, [1000], none, thin)).contains(sentence)
  expect side_prose(study_of(fan, [1000], demand, thin)).contains(sentence)
  expect side_prose(study_of(fan, [1000], demand, thin)).contains("In standard air the duct takes")
  expect not side_prose(study_of(fan, [1000], demand)).contains(" air ")
}

// The hump fan runs here at 1,000 rpm, for 300 W.
const plain_duct = Duct { flow: 2000.0, pressure: 300.0 }

test "with a rating, the side text has the highest load and each overload" {
  (fan, demand) =
    (Rig.one(Model.hump.fan()), Demand { duct: plain_duct, need: 1500.0, motor: 400.0 })
  words = side_text(study_of(fan, [1000, 2000], demand))
  expect words.contains(", for 300 W|The highest load on a motor is 300 W.|")
  expect words.contains("|2|2,000|4,000|1,200|2,400|56%|2,000 W over the rating|")
  expect side_text(study_of(fan, [2000], demand)).contains("|No speed passes every check.|")
  expect not side_text(study_of(fan, [1000], Demand { ..demand, motor: none })).contains("motor")
}

// Returns a study of a fan that runs in thin air, and starts in air that's twice as dense.
fn started_cold(rig: Rig, speeds: [Rpm], motor: point.Positive?, duct: Duct = plain_duct) -> Study {
  study_of(rig, speeds, Demand { duct, need: 1500.0, motor, cold: air.standard_air }, thin)
}

test "the side text has the cold start and each speed's crossings there" {
  study = started_cold(:one(Model.hump.fan()), [1000, 1200], 400.0)
  words = side_text(study)
  expect words.contains(", for 150 W|The highest load on a motor is 300 W.|")
  expect words.contains("|2|1,200|2,400|216|259|56%|fails a cold start|")
  expect side_prose(study).contains("A cold start is at 20 °C, and the air weighs 1.2 kg/m³.")
  expect words.contains("||1,000|2,000|300|300|56%|fine|")
  expect words.contains("||1,200|2,400|432|518|56%|118 W over the rating|")
}

test "the power plot has room for the recommended speed's cold curve, and marks its crossing" {
  study = started_cold(:one(Model.hump.fan()), [500, 1000, 1100], none)
  (stable, unstable) = (power_shapes(study, "cold"), power_shapes(study, "cold_unstable"))
  expect spans(unstable) == [(0.0, 1000.0)] and spans(stable) == [(1000.0, 3500.0)]
  for (flow, power) in stable[0] + unstable[0] {
    expect power.is_near(true_power(flow), 0.1) and power <= Chart(study).power.up.limit()
  }

  marks = power_shapes(study, "cold_crossing")
  expect marks.map(mark => (mark[0].0.round(), mark[0].1.round())) == [(2000.0, 300.0)]
  expect shapes(study, "cold") == [] and shapes(study, "cold_crossing") == []
  expect side_text(study).contains("|That speed's power at a cold start|Unstable stretch at a cold")
  expect side_text(study).contains("|Crossing at a cold start|")
}

test "two fans' cold crossing is at their total power, and not at their running airflow" {
  fan = Model.hump.fan()
  duct = Duct { flow: 4400.0, pressure: 278.0, fixed: 100.0 }
  study = started_cold(:two(:parallel, fan, fan), [1000], 400.0, duct)
  marks = power_shapes(study, "cold_crossing")
  expect marks.map(mark => (mark[0].0.round(), mark[0].1.round())) == [(4400.0, 620.0)]
  expect power_shapes(study, "recommended")[0][0].0 < 4000.0
}

test "with no recommendation, no cold curve is drawn or explained" {
  study = started_cold(:one(Model.hump.fan()), [1000], 200.0)
  expect not draw(study).contains("class=\"cold")
  expect side_text(study).contains("|100 W over the rating|")
}

test "the rating is drawn and explained for one fan, if it's within the plot" {
  fan = Model.hump.fan()
  (rig, rating, is_shown) = each(
    (Rig.one(fan), 100.0, true),
    (Rig.one(fan), 400.0, true),
    (Rig.one(fan), 400.1, false),
    (Rig.two(:series, fan, fan), 400.0, false),
  )
  study = study_of(rig, [1000], Demand { duct: plain_duct, need: 1500.0, motor: rating })
  heights = power_shapes(study, "rating").map(line => line.map(corner => corner.1.round()))
  expect heights == if is_shown { [[rating, rating]] } else { [] }
  expect side_text(study).contains("|The motor's rating|") == is_shown
}

test "the side text says what a drive offers, whether or not a speed will do" {
  (fan, demand) =
    (Rig.one(Model.hump.fan()), Demand { duct: plain_duct, need: each(2000.0, 9000.0) })
  expect side_prose(study_of(fan, [1400, 800, 900], Demand { ..demand, has_drive: true }))
    .contains(" A variable drive offers every speed from 800 to 1,400 rpm. ")
  expect not draw(study_of(fan, [1400, 800, 900], demand)).contains("drive")
}

test "a drive's speed is drawn just as if it had been listed" {
  fan = Model.hump.fan()
  (rig, duct) = each(
    (Rig.one(fan), plain_duct),
    (Rig.two(:parallel, fan, fan), Duct { flow: 4400.0, pressure: 278.0 }),
  )
  demand = Demand { duct, need: duct.flow, motor: 400.0, cold: air.standard_air }
  driven = study_of(rig, [800, 1400], Demand { ..demand, has_drive: true }, thin)
  listed = study_of(rig, [800, 1000, 1400], demand, thin)

  // The plots come after the tag with the size of the page, and before the side text.
  plots = [driven, listed].map(
    study => "{draw(study).cut_text("Recommended speed").0.cut('>').1 else ""}"
  )
  expect plots[0].contains(">1,000 rpm<") and plots[0] == plots[1]
  expect side_prose(driven).replace("{report.describe_drive(driven)} ", "") == side_prose(listed)
}
