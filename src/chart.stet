// The catalog chart: pressure above and power below, both against airflow.
import markup
import unicode
import ./advice { Advice, Demand }
import ./air { Air }
import ./islands
import ./numbers { show }
import ./panel { Panel }
import ./plot { Axis, Plot }
import ./point { Point, between }
import ./report
import ./study { ColdStart, Solo, Speed, Study }
import ./svg { Font, Mark, Pen, Spot }

const page_width = 1300.0
const page_height = 920.0
const left = 90.0
const right = 880.0
const top = 84.0

type Chart { pressure: Plot, power: Plot }

// Returns a single fan's readings, at the speed where they're shown and in the running air.
fn readings(study: Study) -> List<Point> {
  :one(only) = study.rig else return []
  ratio = F64(study.speed_nearest(only)) / only.bench.rpm
  density = study.air().relative_density()
  only.bench.readings.map(reading => reading.scaled(ratio).denser(density))
}

// Returns a point with the largest flow, pressure and power that have to be on the chart.
fn extent(study: Study) -> Point {
  points = study.fastest().branches.flat_map(branch => branch.totals())
  var largest = points[0]
  for point in points + readings(study) + study.solos().flat_map(solo => solo.curve) {
    largest.flow = max(largest.flow, point.flow)
    largest.pressure = max(largest.pressure, point.pressure)
    largest.power = max(largest.power, point.power)
  }

  if study.cold_start() is some(start) {
    for point in start.branches.flat_map(branch => branch.totals()) {
      largest.power = max(largest.power, point.power)
    }
  }

  if study.advice is some(advice) {
    largest.flow = max(largest.flow, advice.demand.need)
    largest.pressure = max(largest.pressure, advice.demand.duct.fixed)
  }

  largest
}

fn Chart.new(study: Study) -> Chart {
  largest = extent(study)
  flow = Axis("Airflow, m³/h", 1.02 * largest.flow, 14, left, right)
  Chart {
    pressure: Plot(flow, Axis("Pressure, Pa", 1.06 * largest.pressure, 14, 600.0, top)),
    power: Plot(flow, Axis("Power, W", 1.03 * largest.power, 7, 860.0, 660.0)),
  }
}

fn Chart.on_pressure(self, point: Point) -> Spot { @pressure.spot(point.flow, point.pressure) }

fn Chart.on_power(self, point: Point) -> Spot { @power.spot(point.flow, point.power) }

fn Chart.trace(edit self, pen: Pen, points: [Point]) {
  @pressure.line(pen, points.map(point => @on_pressure(point)))
  @power.line(pen, points.map(point => @on_power(point)))
}

// A contour's label goes just past one of its ends.
fn Chart.draw_contour(edit self, pen: Pen, words: Str, contour: [Point]) {
  spots = contour.map(point => @on_pressure(point))
  @pressure.line(pen, spots)

  // A parabola through the origin is twice as steep as the line from there.
  (tip, origin) = (spots[0], @pressure.spot(0.0, 0.0))
  angle = (2.0 * (origin.y - tip.y)).atan2(tip.x - origin.x)
  across = (Font.efficiency.width(words) / 2.0 + 10.0) * angle.cos()
  up = 15.0 * angle.sin()
  choices = [tip.moved(across, -up), spots[spots.size - 1].moved(-across, up)]
  @pressure.label(:efficiency, words, choices)
}

// Only the stable stretch is shaded, since an efficiency in the stall is of no use to anyone.
fn Chart.draw_islands(edit self, study: Study) {
  branch = study.fastest().stable_branch() else return
  (curve, best) = (branch.totals(), branch.most_efficient())
  slowest = F64(study.speeds[0].rpm) / F64(study.fastest().rpm)
  var shores = List<(F64, Point)>()
  for i, level in islands.levels(best.efficiency(), svg.shades.size) {
    for island in islands.at_level(curve, level) {
      // With one speed, an island has no area.
      @pressure.add(
        if study.speeds.size == 1 {
          svg.ribbon(svg.shades[i], island.edge.map(point => @on_pressure(point)))
        } else {
          svg.island(svg.shades[i], island.outline(slowest).map(point => @on_pressure(point)))
        }
      )

      for shore in island.shores { shores.push((island.level, shore)) }
    }
  }

  @draw_contour(:best, "best {best.efficiency().to_fixed(0)}%", islands.contour(best, slowest))
  for (level, shore) in shores.reversed() {
    @draw_contour(:contour, "{show(level)}%", islands.contour(shore, slowest))
  }
}

fn Chart.hatch(edit self, speed: Speed) {
  for branch in speed.branches {
    if branch.is_stable() { continue }
    @pressure.line(:hatching, branch.states.map(state => @on_pressure(state.total)))
  }
}

fn Chart.draw_curve(edit self, speed: Speed, is_chosen: Bool) {
  pen: Pen = if is_chosen { :chosen } else { :stable }
  for branch in speed.branches {
    @trace(if branch.is_stable() { pen } else { :unstable }, branch.totals())
  }
}

// A speed's label goes on its curve, toward the free end, where little else is drawn.
fn Chart.label_curve(edit self, speed: Speed, is_chosen: Bool) {
  font: Font = if is_chosen { :chosen } else { :speed }
  branch = speed.stable_branch() else speed.branches[speed.branches.size - 1]
  choices = [92, 86, 80, 72, 64, 56, 48, 40, 30, 20, 10].map(
    percent => branch.states[(branch.states.size - 1) * percent / 100].total
  )
  rpm = speed.rpm.with_commas()
  @pressure.label(font, "{rpm} rpm", choices.map(point => @on_pressure(point)))
  @power.label(font, rpm, choices.map(point => @on_power(point)))
}

// A logger may take far more readings than the page has room for, so each place is marked once.
// They go among the lines, where they can't hide a crossing or crowd out a label.
fn Chart.mark_readings(edit self, study: Study) {
  var on_pressure = Set<(Int, Int)>(), on_power = Set<(Int, Int)>()
  for reading in readings(study) {
    (above, below) = (@on_pressure(reading), @on_power(reading))
    if on_pressure.add(cell_of(above)) { @pressure.add(svg.mark(:reading, above)) }
    if on_power.add(cell_of(below)) { @power.add(svg.mark(:reading, below)) }
  }
}

fn cell_of(spot: Spot) -> (Int, Int) {
  ((spot.x / 3.0).to_int_clamped(), (spot.y / 3.0).to_int_clamped())
}

// The duct's curve runs until it leaves the plot.
fn Chart.draw_duct(edit self, demand: Demand, air: Air) {
  (duct, ceiling) = (demand.duct.filled_with(air), @pressure.up.limit())
  last_flow = min(duct.flow_at(ceiling), @pressure.across.limit())
  spots = List.filled_by(101, i => {
    flow = between(0.0, last_flow, F64(i) / 100.0)
    @pressure.spot(flow, duct.pressure_at(flow))
  })

  @pressure.line(:duct, spots)
  @pressure.label(:duct, "duct", [95, 90, 85, 80, 70, 50, 30, 10].map(i => spots[i]))

  (foot, head) = (@pressure.spot(demand.need, 0.0), @pressure.spot(demand.need, ceiling))
  @pressure.line(:need, [foot, head])
  choices = [head.moved(0.0, 10.0), foot.moved(0.0, -10.0), head.moved(-60.0, 10.0)]
  @pressure.label(:duct, "need {show(demand.need)}", choices)
}

// Crossings have the numbers that they have in the panel's table.
fn Chart.mark_crossings(edit self, advice: Advice) {
  // The large mark goes first, so that it can't cover a neighbor.
  if advice.best is some(best) {
    @pressure.mark(:recommended, @on_pressure(best.duty.total))
    @power.mark(:recommended, @on_power(best.duty.total))
  }

  var numbered = List<(Font, Spot)>()
  for outcome in advice.outcomes {
    for crossing in outcome.crossings {
      spot = @on_pressure(crossing.total)
      if advice.best?.rpm == outcome.rpm {
        numbered.push((:chosen, spot))
        continue
      }

      kind: Mark = if crossing.is_stable() { :stable_crossing } else { :unstable_crossing }
      @pressure.mark(kind, spot)
      @power.mark(kind, @on_power(crossing.total))
      numbered.push((if crossing.is_stable() { :duct } else { :warning }, spot))
    }
  }

  for i, (font, spot) in numbered { @pressure.label_beside(font, "{i + 1}", spot) }
}

fn Chart.draw_solo(edit self, solo: Solo) {
  @pressure.line(:alone, solo.curve.map(point => @on_pressure(point)))
  @pressure.mark(:share, @on_pressure(solo.duty))
  @pressure.label_beside(:alone, solo.letters, @on_pressure(solo.duty))
}

fn Chart.draw_cold_start(edit self, start: ColdStart) {
  for branch in start.branches {
    pen: Pen = if branch.is_stable() { :cold } else { :cold_unstable }
    @power.line(pen, branch.states.map(state => @on_power(state.total)))
  }

  for crossing in start.crossings { @power.mark(:cold_crossing, @on_power(crossing.total)) }
  @power.label_beside(:cold, "cold start", @on_power(start.crossings[0].total))
}

// Returns the motor's rating, if it's within the plot. Two fans' curves show their total power,
// which can't be held against one motor's rating.
fn Chart.shown_rating(self, study: Study) -> F64? {
  rating = try study.advice?.demand.motor
  if study.rig is :one(_) and rating <= @power.up.limit() { rating } else { none }
}

fn Chart.draw_rating(edit self, rating: F64) {
  (start, end) = (@power.spot(0.0, rating), @power.spot(@power.across.limit(), rating))
  @power.line(:rating, [start, end])
  choices = [start.moved(70.0, -10.0), start.moved(70.0, 10.0), end.moved(-70.0, -10.0)]
  @power.label(:rating, "rating {show(rating)} W", choices)
}

pub fn draw(study: Study) -> Text {
  var chart = Chart(study)

  // Labels compete for room, so those that matter most are placed first.
  if study.advice is some(advice) { chart.mark_crossings(advice) }
  if study.cold_start() is some(start) { chart.draw_cold_start(start) }
  for _, speed in reverse study.speeds { chart.label_curve(speed, study.recommends(speed)) }
  chart.draw_islands(study)
  for speed in study.speeds { chart.hatch(speed) }
  for speed in study.speeds { chart.draw_curve(speed, study.recommends(speed)) }
  for solo in study.solos() { chart.draw_solo(solo) }
  if study.advice is some(advice) { chart.draw_duct(advice.demand, study.air()) }
  rating = chart.shown_rating(study)
  if rating is some(watts) { chart.draw_rating(watts) }
  chart.mark_readings(study)

  title = report.title(study)
  heading = svg.text(:title, Spot { x: left, y: 48.0 }, unicode.truncate(title, 84))
  side = Panel(study, Spot { x: right + 44.0, y: top - 24.0 }, shows_rating: rating is not none)
  parts = [heading, chart.pressure.finish(), chart.power.finish(), Html.join(side.parts)]
  svg.document(
    title,
    max(page_width, side.right + 10.0),
    max(page_height, side.cursor.y + 30.0),
    parts,
  )
}
