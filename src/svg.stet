// The lines, marks and lettering that the chart is drawn with.
import markup
import unicode

// A position on the page, in pixels from the top left corner.
pub data Spot { x: F64, y: F64 }

pub fn Spot.moved(self, right: F64, down: F64) -> Spot { Spot { x: @x + right, y: @y + down } }

pub fn px(length: F64) -> Text { length.to_fixed(2).without_trailing_zeros() }

fn points(spots: [Spot]) -> Text { spots.map(spot => "{px(spot.x)},{px(spot.y)}").join(" ") }

pub table Pen   | stroke: Str   | width: F64 | dashes: Str = "none" {
  grid          | "#e3e7ec"     | 1.0
  frame         | "#7d8896"     | 1.0
  stable        | "#22303f"     | 2.0
  unstable      | "#a32a22"     | 1.5        | "5 3"
  hatching      | "url(#hatch)" | 12.0
  contour       | "#5c9c70"     | 0.8
  best          | "#1c6236"     | 1.2        | "8 3 2 3"
  duct          | "#d96d00"     | 2.4
  need          | "#d96d00"     | 1.2        | "2 3"
  chosen        | "#0b5cc4"     | 3.6
  alone         | "#7b3fb5"     | 1.6
  cold          | "#0a8f9e"     | 2.4
  cold_unstable | "#0a8f9e"     | 1.5        | "5 3"
  rating        | "#b0247c"     | 1.6        | "10 4"
}

pub fn line(pen: Pen, spots: [Spot]) -> Html {
  """
    <polyline class="{pen.name}" points="{points(spots)}" fill="none" stroke="{pen.stroke}" stroke-width="{px(pen.width)}" stroke-dasharray="{pen.dashes}" stroke-linejoin="round"/>

    """
}

// Each level of efficiency has one, from the lowest to the highest.
pub const shades: List<Text> = ["#f1f8ee", "#e4f2df", "#d5ebcf", "#c3e2bd", "#aed7a9", "#96ca93"]

pub fn island(shade: Str, outline: [Spot]) -> Html {
  """
    <polygon class="island" points="{points(outline)}" fill="{shade}"/>

    """
}

// Shades the two sides of a line.
pub fn ribbon(shade: Str, spots: [Spot]) -> Html {
  """
    <polyline class="ribbon" points="{points(spots)}" fill="none" stroke="{shade}" stroke-width="{px(Pen.hatching.width)}"/>

    """
}

pub table Mark      | radius: F64 | fill: Str | stroke: Str {
  reading           | 2.8         | "#fff"    | "#22303f"
  stable_crossing   | 5.0         | "#d96d00" | "#fff"
  unstable_crossing | 5.0         | "#a32a22" | "#fff"
  share             | 5.0         | "#7b3fb5" | "#fff"
  cold_crossing     | 5.0         | "#0a8f9e" | "#fff"
  recommended       | 8.0         | "#0b5cc4" | "#fff"
}

pub fn mark(kind: Mark, at: Spot) -> Html {
  """
    <circle class="{kind.name}" cx="{px(at.x)}" cy="{px(at.y)}" r="{px(kind.radius)}" fill="{kind.fill}" stroke="{kind.stroke}" stroke-width="1.5"/>

    """
}

pub table Font  | size: F64 | fill: Str | weight: Str = "normal" {
  title         | 24.0      | "#17212b" | "bold"
  heading       | 14.0      | "#17212b" | "bold"
  body          | 13.0      | "#22303f"
  quiet         | 12.0      | "#5a6675"
  speed         | 12.0      | "#22303f" | "bold"
  cell          | 12.0      | "#22303f"
  unstable_cell | 12.0      | "#a32a22"
  duct          | 12.0      | "#a85400" | "bold"
  warning       | 12.0      | "#a32a22" | "bold"
  chosen        | 12.0      | "#0b5cc4" | "bold"
  alone         | 12.0      | "#7b3fb5" | "bold"
  cold          | 12.0      | "#07707c" | "bold"
  rating        | 12.0      | "#b0247c" | "bold"
  verdict       | 20.0      | "#0b5cc4" | "bold"
  efficiency    | 12.0      | "#1c6236"
}

// This is an estimate on the wide side, since the viewer chooses the typeface.
pub fn Font.width(self, words: Str) -> F64 { 0.56 * @size * F64(unicode.display_width(words)) }

pub type Anchor = start | middle | end

// `at` is on the baseline.
pub fn text(font: Font, at: Spot, words: Str, anchor: Anchor = :start) -> Html {
  """
    <text x="{px(at.x)}" y="{px(at.y)}" font-size="{px(font.size)}" font-weight="{font.weight}" fill="{font.fill}" text-anchor="{anchor.name}">{words}</text>

    """
}

// Text that reads from bottom to top.
pub fn upright_text(font: Font, center: Spot, words: Str) -> Html {
  level = text(font, Spot { x: -center.y, y: center.x }, words, :middle)
  "<g transform='rotate(-90)'>{level}</g>\n"
}

pub data Area { center: Spot, width: F64, height: F64 }

pub fn Area.overlaps(self, other: Area) -> Bool {
  2.0 * (@center.x - other.center.x).abs() < @width + other.width
    and 2.0 * (@center.y - other.center.y).abs() < @height + other.height
}

// Text on a white ground, which can be read over lines.
pub fn tag(font: Font, area: Area, words: Str) -> Html {
  corner = area.center.moved(-area.width / 2.0, -area.height / 2.0)
  lettering = text(font, area.center.moved(0.0, 0.35 * font.size), words, :middle)
  """
    <rect x="{px(corner.x)}" y="{px(corner.y)}" width="{px(area.width)}" height="{px(area.height)}" rx="4" fill="#fff" fill-opacity="0.85"/>{lettering}
    """
}

pub fn document(title: Str, width: F64, height: F64, content: [Html]) -> Text {
  page: Html = """
    <svg xmlns="http://www.w3.org/2000/svg" width="{px(width)}" height="{px(height)}" viewBox="0 0 {px(width)} {px(height)}" font-family="Helvetica, Arial, sans-serif">
    <title>{title}</title>
    <defs><pattern id="hatch" width="5" height="5" patternUnits="userSpaceOnUse" patternTransform="rotate(20)"><rect width="5" height="5" fill="#fdeeec"/><rect width="1.2" height="5" fill="#e2837b"/></pattern></defs>
    <rect width="100%" height="100%" fill="#fff"/>
    {Html.join(content)}</svg>

    """
  page.xml()
}

expect text(:body, Spot { x: 1.0, y: 2.5 }, "<a&b>").text().contains(">&lt;a&amp;b&gt;</text>")
