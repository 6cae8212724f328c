// The column of text beside the plots, which grows downward as it's written.
import markup
import unicode/wrapping
import ./advice { Advice }
import ./air { Air }
import ./report { Phase }
import ./study { Study }
import ./svg { Font, Mark, Pen, Spot }

const width = 360.0

// `cursor` is at the left end of the last line's baseline, and `right` is as far as any text goes.
pub type Panel {
  pub readonly cursor: Spot,
  pub readonly right: F64 = 0.0,
  pub readonly parts: List<Html> = [],
}

fn Panel.skip(edit self, height: F64) { @cursor = @cursor.moved(0.0, height) }

fn Panel.write(edit self, font: Font, words: Str, indent: F64) {
  @parts.push(svg.text(font, @cursor.moved(indent, 0.0), words))
  @right = max(@right, @cursor.x + indent + font.width(words))
}

fn Panel.paragraph(edit self, font: Font, words: Str, indent: F64 = 0.0) {
  for row in wrapping.at_spaces(words, width - indent, piece => font.width(piece)) {
    @skip(font.size + 5.0)
    @write(font, row, indent)
  }
}

fn Panel.heading(edit self, words: Str) {
  @skip(16.0)
  @paragraph(:heading, words)
  @skip(4.0)
}

fn Panel.line_key(edit self, pens: [Pen], meaning: Str) {
  ends = [@cursor.moved(0.0, 14.0), @cursor.moved(32.0, 14.0)]
  for pen in pens { @parts.push(svg.line(pen, ends)) }
  @paragraph(:body, meaning, indent: 42.0)
  @skip(3.0)
}

fn Panel.mark_key(edit self, kind: Mark, meaning: Str) {
  @parts.push(svg.mark(kind, @cursor.moved(16.0, 14.0)))
  @paragraph(:body, meaning, indent: 42.0)
  @skip(3.0)
}

fn Panel.shade_key(edit self, meaning: Str) {
  step = 32.0 / F64(svg.shades.size)
  for i, shade in svg.shades {
    @parts.push(svg.ribbon(shade, [@cursor.moved(step * F64(i), 14.0), @cursor.moved(32.0, 14.0)]))
  }

  @paragraph(:body, meaning, indent: 42.0)
  @skip(3.0)
}

fn Panel.key(edit self, study: Study, shows_rating: Bool) {
  @heading("Key")
  @line_key([:stable], "Stable running")
  @line_key([:hatching, :unstable], "Unstable stretch: a fan stalls or surges")
  if study.advice is some(advice) {
    @line_key([:duct], "The duct's resistance")
    @mark_key(:stable_crossing, "Stable crossing")
    @mark_key(:unstable_crossing, "Unstable crossing")
    if advice.best is not none { @mark_key(:recommended, "Most economical adequate speed") }
  }

  if not study.solos().is_empty() {
    @line_key([:alone], "Each fan's own stable curve at that speed")
    @mark_key(:share, "Where each fan runs on it")
  }

  if study.cold_start() is some(start) {
    @line_key([:cold], "That speed's power at a cold start")
    if start.branches.any(branch => not branch.is_stable()) {
      @line_key([:cold_unstable], "Unstable stretch at a cold start")
    }

    @mark_key(:cold_crossing, "Crossing at a cold start")
  }

  if shows_rating { @line_key([:rating], "The motor's rating") }
  @shade_key("Efficiency islands: darker is better")
  if study.rig is :one(only) {
    rpm = study.speed_nearest(only).with_commas()
    and_air = if study.given_air is none { "" } else { " and to the running air" }
    @mark_key(:reading, "Bench readings, scaled to {rpm} rpm{and_air}")
  }
}

fn Panel.verdict(edit self, advice: Advice, given_air: Air?) {
  @heading("Recommended speed")
  if advice.best is some(best) {
    @paragraph(:verdict, "{best.rpm.with_commas()} rpm")
    @skip(3.0)
    @paragraph(:body, report.describe_point(best.duty.total))
    for line in report.describe_shares(best.duty) { @paragraph(:quiet, line) }
    if advice.demand.has_checks() { @paragraph(:body, report.describe_load(best)) }
  } else {
    @paragraph(:warning, report.no_choice(advice.demand))
  }

  @skip(6.0)
  @paragraph(:quiet, report.describe_demand(advice.demand, given_air))
}

// The remark follows the last cell, however many there are.
type Row { font: Font, cells: List<Text>, remark: Text = "" }

// Only running crossings are numbered, as they are in the pressure plot.
fn crossing_rows(advice: Advice, phase: Phase) -> List<Row> {
  var rows = List<Row>(), count = 0
  for outcome in advice.outcomes {
    rpm = outcome.rpm.with_commas()
    crossings = phase.crossings(outcome)
    if crossings.is_empty() {
      rows.push(Row { font: :quiet, cells: ["", rpm], remark: report.no_crossing })
    }

    for crossing in crossings {
      count += 1
      plain: Font = if crossing.is_stable() { :cell } else { :unstable_cell }
      first_cells: List<Text> = [if phase == :running { "{count}" } else { "" }, rpm]
      rows.push(Row {
        font: if advice.best?.rpm == outcome.rpm { :chosen } else { plain },
        cells: first_cells + report.cells(crossing.total),
        remark: report.remark(advice, outcome, phase, crossing),
      })
    }
  }

  rows
}

fn Panel.crossings(edit self, advice: Advice, phase: Phase) {
  header = Row { font: :quiet, cells: ["", "rpm", "m³/h", "Pa", "W", "eff."] }
  rows = [header] + crossing_rows(advice, phase)
  var widths = List.filled(header.cells.size, 0.0)
  for row in rows {
    for i, cell in row.cells { widths[i] = max(widths[i], row.font.width(cell)) }
  }

  for row in rows {
    @skip(18.0)
    var indent = 0.0
    for i, cell in row.cells {
      @parts.push(svg.text(row.font, @cursor.moved(indent + widths[i], 0.0), cell, :end))
      indent += widths[i] + 11.0
    }

    @write(row.font, row.remark, indent)
  }
}

pub fn Panel.new(study: Study, corner: Spot, shows_rating: Bool) -> Panel {
  var panel = Panel { cursor: corner }
  if study.advice is some(advice) { panel.verdict(advice, study.given_air) }
  if study.has_drive() { panel.paragraph(:quiet, report.describe_drive(study)) }
  if study.given_air is some(air) {
    panel.heading("Running air")
    panel.paragraph(:quiet, report.describe_air(air))
  }

  if study.advice is some(advice) {
    panel.heading("Crossings")
    panel.crossings(advice, :running)
    if advice.demand.cold is some(air) {
      panel.heading("Cold start")
      panel.paragraph(:quiet, report.describe_cold_start(air))
      panel.crossings(advice, :cold)
    }
  }

  panel.key(study, shows_rating)
  panel.heading("Fit")
  font: Font = if study.rig.fans().any(fan => fan.misfit.is_poor()) { :warning } else { :quiet }
  for line in report.describe_fits(study) { panel.paragraph(font, line) }
  panel
}
