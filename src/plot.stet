// A pair of axes with a grid, on which labels keep off the marks and each other.
import markup
import ./numbers { round_step }
import ./svg { Area, Font, Mark, Pen, Spot }

// Runs from zero, at the pixel `from`, to a round number at the pixel `to`.
pub type Axis { title: Text, step: F64, steps: Int, from: F64, to: F64 }

pub fn Axis.new(title: Str, largest: F64, most_steps: Int, from: F64, to: F64) -> Axis {
  require largest > 0.0

  step = round_step(largest / F64(most_steps))
  steps = (largest / step).ceil().to_int() else panic("there are about `most_steps`")
  Axis { title, step, steps, from, to }
}

pub fn Axis.limit(self) -> F64 { @step * F64(@steps) }

fn Axis.pixel(self, value: F64) -> F64 { @from + (@to - @from) * value / @limit() }

// Returns each tick's pixel and label.
fn Axis.ticks(self) -> List<(F64, Text)> {
  List.filled_by(@steps + 1, i => (@pixel(@step * F64(i)), numbers.multiple(@step, i)))
}

// What's drawn later covers what was drawn before, but marks cover all lines, and labels all marks.
pub type Plot {
  pub readonly across: Axis,
  pub readonly up: Axis,
  lines: List<Html> = [],
  marks: List<Html> = [],
  labels: List<Html> = [],
  taken: List<Area> = [],
}

pub fn Plot.new(take across: Axis, take up: Axis) -> Plot { Plot { across, up } }

pub fn Plot.spot(self, x: F64, y: F64) -> Spot { Spot { x: @across.pixel(x), y: @up.pixel(y) } }

pub fn Plot.add(edit self, take shape: Html) { @lines.push(shape) }

pub fn Plot.line(edit self, pen: Pen, spots: [Spot]) { @lines.push(svg.line(pen, spots)) }

pub fn Plot.mark(edit self, kind: Mark, at: Spot) {
  @marks.push(svg.mark(kind, at))
  @taken.push(Area { center: at, width: 2.0 * kind.radius, height: 2.0 * kind.radius })
}

fn Plot.has_room(self, area: Area) -> Bool {
  (half_width, half_height) = (area.width / 2.0, area.height / 2.0)
  @across.from + half_width < area.center.x < @across.to - half_width
    and @up.to + half_height < area.center.y < @up.from - half_height
    and not @taken.any(other => other.overlaps(area))
}

// Centers a label on the first of the choices that's free. If none is, it's left out.
pub fn Plot.label(edit self, font: Font, words: Str, choices: [Spot]) {
  for center in choices {
    area = Area { center, width: font.width(words) + 5.0, height: font.size + 3.0 }
    if @has_room(area) {
      @taken.push(area)
      @labels.push(svg.tag(font, area, words))
      return
    }
  }
}

// Puts a label next to a mark, on whichever side is free.
pub fn Plot.label_beside(edit self, font: Font, words: Str, at: Spot) {
  (across, up) = (font.width(words) / 2.0 + 11.0, font.size / 2.0 + 10.0)
  sides = [(0.0, -up), (0.0, up), (across, 0.0), (-across, 0.0), (across, up), (-across, -up)]
  @label(font, words, sides.map(((right, down)) => at.moved(right, down)))
}

pub fn Plot.finish(self) -> Html {
  (left, right, bottom, top) = (@across.from, @across.to, @up.from, @up.to)
  var parts = List<Html>()
  for (x, words) in @across.ticks() {
    parts.push(svg.line(:grid, [Spot { x, y: top }, Spot { x, y: bottom }]))
    parts.push(svg.text(:quiet, Spot { x, y: bottom + 18.0 }, words, :middle))
  }

  for (y, words) in @up.ticks() {
    parts.push(svg.line(:grid, [Spot { x: left, y }, Spot { x: right, y }]))
    parts.push(svg.text(:quiet, Spot { x: left - 8.0, y: y + 4.0 }, words, :end))
  }

  corners = [(left, top), (left, bottom), (right, bottom)]
  parts.push(svg.line(:frame, corners.map(((x, y)) => Spot { x, y })))
  below = Spot { x: (left + right) / 2.0, y: bottom + 38.0 }
  parts.push(svg.text(:body, below, @across.title, :middle))
  parts.push(svg.upright_text(:body, Spot { x: left - 62.0, y: (top + bottom) / 2.0 }, @up.title))
  Html.join(parts + @lines + @marks + @labels)
}
