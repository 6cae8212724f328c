// Reads a fan's test bench readings from CSV.
import csv
import ./air { standard_density }
import ./point { Amount, Point, Positive }

pub type MeasuredRpm = F64 where 1.0 <= it <= 1e6, "must be from 1 to 1,000,000"
type MeasuredDensity = F64 where 0.3 <= it <= 3.0, "must be from 0.3 to 3"

data Row {
  rpm: MeasuredRpm,
  flow_m3h: Amount,
  pressure_pa: Amount,
  power_w: Positive,
  density_kgm3: MeasuredDensity = standard_density,
}

Row is csv.Csv

// A motor slows under load, so each row has its own speed. `readings` are all scaled to `rpm`,
// which is the fastest of them, and to standard air.
pub data Bench { rpm: MeasuredRpm, readings: List<Point> }

pub data BadReadings { message: Text }

fn Row.point(self) -> Point {
  Point { flow: @flow_m3h, pressure: @pressure_pa, power: @power_w }
}

fn Row.in_standard_air(self) -> Point { @point().denser(standard_density / @density_kgm3) }

const cell_ends = ascii_set(",\n")

// Two stray quotes, such as ditto marks, make one cell of the rows between them. A row has four
// numbers, so a cell of several lines with three is taken for rows, even if one is mistyped.
fn check_hides_no_row(cells: [Text], line: Int) {
  for cell in cells {
    if not cell.has('\n') { continue }
    if cell.split_in(cell_ends).count(piece => piece.trim().to_float() is not none) >= 3 {
      fail BadReadings {
        message: "line {line}: a quote runs over lines that look like readings, so remove it",
      }
    }
  }
}

// These are what `trim_cells` takes off a heading.
const blanks = ascii_set(" \t")

// Other columns are ignored, so a misspelled one would have its readings taken for standard air.
fn check_density_heading(headings: [Text]) {
  if headings.any(heading => heading.trim_chars(blanks) == "density_kgm3") { return }
  if headings.first_where(heading => heading.lower_ascii().contains("density")) is some(heading) {
    fail BadReadings { message: "the density's heading must be density_kgm3, not \"{heading}\"" }
  }
}

// A mistyped speed scales its row so far from the others that the fit can go through it exactly.
fn check_no_stray_speed(rows: [Row], lines: [Int]) {
  if rows.size == 1 { return }
  speeds = rows.map(row => row.rpm).sorted()
  for i, row in rows {
    // These include the row's own.
    near = speeds.partition_point(rpm => rpm <= 2.0 * row.rpm)
      - speeds.partition_point(rpm => rpm < row.rpm / 2.0)
    if near == 1 {
      fail BadReadings {
        message: "line {lines[i]}: this row's speed is far from every other, so check it",
      }
    }
  }
}

fn read_rows(text: Str) -> List<Row> {
  var reader = csv.named_reader(text, ','), rows = List<Row>(), lines = List<Int>()
  check_hides_no_row(reader.names, reader.line)
  check_density_heading(reader.names)
  while reader.next() {
    check_hides_no_row(reader.row, reader.line)
    row = reader.decode<Row>(csv.RecordOptions {
      trim_cells: true,
      allow_missing: ["density_kgm3"],
    })

    if row.point().efficiency() > 100.0 {
      fail BadReadings {
        message: "line {reader.line}: the fan would be over 100% efficient, so check the units",
      }
    }

    rows.push(row)
    lines.push(reader.line)
  }

  check_no_stray_speed(rows, lines)
  rows
}

pub fn parse(text: Str) -> Bench {
  rows = read_rows(text) catch e {
    match e {
      BadReadings(problem) => fail problem
      csv.ParseError(problem) => fail BadReadings { message: "{problem}" }
      csv.RecordError(problem) => fail BadReadings { message: "{problem}" }
    }
  }

  fastest = rows.max_by(row => row.rpm) else fail BadReadings { message: "there are no readings" }
  readings = rows.map(row => row.in_standard_air().scaled(fastest.rpm / row.rpm))
  Bench { rpm: fastest.rpm, readings }
}
