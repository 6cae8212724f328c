// The column of text beside the plots, which grows downward as it's written.
import markup
import unicode/wrapping
import ./report
import ./study { Study }
import ./svg { Font, Mark, Pen, Spot }

pub const width = 350.0

// `cursor` is at the left end of the last line's baseline.
pub type Panel { pub readonly cursor: Spot, pub readonly parts: List<Html> = [] }

fn Panel.skip(edit self, height: F64) { @cursor = @cursor.moved(0.0, height) }

fn Panel.paragraph(edit self, font: Font, words: Str, indent: F64 = 0.0) {
  for row in wrapping.at_spaces(words, width - indent, piece => font.width(piece)) {
    @skip(font.size + 5.0)
    @parts.push(svg.text(font, @cursor.moved(indent, 0.0), row))
  }
}

fn Panel.heading(edit self, words: Str) {
  @skip(16.0)
  @paragraph(:heading, words)
  @skip(4.0)
}

fn Panel.line_key(edit self, pens: [Pen], meaning: Str) {
  ends = [@cursor.moved(0.0, 14.0), @cursor.moved(32.0, 14.0)]
  for pen in pens { @parts.push(svg.line(pen, ends)) }
  @paragraph(:body, meaning, indent: 42.0)
  @skip(3.0)
}

fn Panel.mark_key(edit self, kind: Mark, meaning: Str) {
  @parts.push(svg.mark(kind, @cursor.moved(16.0, 14.0)))
  @paragraph(:body, meaning, indent: 42.0)
  @skip(3.0)
}

fn Panel.shade_key(edit self, meaning: Str) {
  step = 32.0 / F64(svg.shades.size)
  for i, shade in svg.shades {
    @parts.push(svg.ribbon(shade, [@cursor.moved(step * F64(i), 14.0), @cursor.moved(32.0, 14.0)]))
  }

  @paragraph(:body, meaning, indent: 42.0)
  @skip(3.0)
}

fn Panel.key(edit self, study: Study) {
  @heading("Key")
  @line_key([:stable], "Stable running")
  @line_key([:hatching, :unstable], "Unstable stretch: a fan stalls or surges")
  @shade_key("Efficiency islands: darker is better")
  if study.rig is :one(only) {
    @mark_key(:reading, "Bench readings, scaled to {study.speed_nearest(only).with_commas()} rpm")
  }
}

pub fn Panel.new(study: Study, corner: Spot) -> Panel {
  var panel = Panel { cursor: corner }
  panel.key(study)
  panel.heading("Fit")
  for line in report.describe_fits(study) { panel.paragraph(:quiet, line) }
  panel
}
