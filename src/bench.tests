const header = "rpm,flow_m3h,pressure_pa,power_w\n"

fn refusal(text: Str) -> Text {
  _ = parse(text) catch e { return e.message }
  "accepted"
}

test "readings at different speeds are scaled to the fastest" {
  expect parse("{header}500,100,10,3\n1000,0,50,20\n") == Bench {
    rpm: 1000.0,
    readings: [
      Point { flow: 200.0, pressure: 40.0, power: 24.0 },
      Point { flow: 0.0, pressure: 50.0, power: 20.0 },
    ],
  }
}

test "a spreadsheet's export may have other columns, in any order" {
  text = "\u{feff}note, power_w, rpm, pressure_pa, flow_m3h\r\nopen, 3, 900, 10, 100\r\n\r\n"
  expect parse(text).readings == [Point { flow: 100.0, pressure: 10.0, power: 3.0 }]
}

test "the last row needs no line break" {
  expect parse("{header}900,0,20,3\n900,100,10,3").readings.size == 2
}

test "a reading that can't be right is refused with its line" {
  row = each(
    "0,100,10,3",
    "900,-1,10,3",
    "900,100,-1,3",
    "900,100,10,0",
    "900,1e300,0,3",
    "900,NaN,10,3",
    "900,100,,3",
    "900,100,10",
    "900,1,000,10,3",
    "#900,100,10,3",
    "900,3600,301,300",
  )
  expect refusal("{header}900,100,10,3\n{row}\n").contains("line 3")
}

type RowFlow = Int where 0 <= it <= 2

test "every row becomes a reading, even a repeated one" (first: RowFlow, rest: List<RowFlow>) {
  flows = [first] + rest
  text = header + flows.map(flow => "900,{flow},10,3\n").join("")
  expect parse(text).readings.map(reading => reading.flow) == flows.map(flow => F64(flow))
}

// Returns a file with `notes[0]` in its header, and a row for each of the other notes.
fn with_notes(column: Int, notes: [Str]) -> Text {
  var text = ""
  for i, note in notes {
    line: Text = if i == 0 { header.trim() } else { "900,{i},10,3" }
    var cells = line.split(',').list()
    cells.insert(column, note)
    text.add("{cells.join(",")}\n")
  }

  text
}

test "whatever quotes are in the notes, a file is refused or every row is a reading" {
  notes = List.filled_by(4, _ => each("ok", "\"", "\"open", "shut\""))
  read = parse(with_notes(each(0..=4), notes)) catch _ { return }
  expect read.readings.map(reading => reading.flow) == [1.0, 2.0, 3.0]
}

test "a note in quotes may have commas, numbers and several lines" {
  note = each("\"1,2,3,4,5\"", "\"belt, seals, motor,\nguard, and duct 2, all ok\"", "\"20\r\n21\"")
  expect parse(with_notes(each(0..=4), [note, note, "", note])).readings.size == 3
}

test "a row isn't refused as over 100% efficient unless it is" {
  expect refusal("{header}900,3600,300,300\n") == "accepted"
}

test "a file with no readings, or without a column, is refused" {
  expect refusal("") == "there are no readings"
  expect refusal(header) == "there are no readings"
  expect refusal("rpm,flow_m3h,pressure_pa\n900,100,10\n").contains("power_w")
}

const density_header = "rpm,flow_m3h,pressure_pa,power_w, density_kgm3\n"

test "each row is corrected to standard air by its own density, as well as to the fastest speed" {
  text = "{density_header}500,100,10,3,0.6\n1000,0,50,20, 2.4\n1000,50,45,22,1.2\n"
  expect parse(text).readings == [
    Point { flow: 200.0, pressure: 80.0, power: 48.0 },
    Point { flow: 0.0, pressure: 25.0, power: 10.0 },
    Point { flow: 50.0, pressure: 45.0, power: 22.0 },
  ]
}

test "with a column of densities, every row needs one from 0.3 to 3" {
  expect refusal("{density_header}900,100,10,3,0.3\n900,100,10,3,3\n") == "accepted"

  density = each("", " ", "\"\"", "0", "0.299", "3.001", "-1.2", "NaN", "thin")
  message = refusal("{density_header}900,100,10,3,1.2\n900,100,10,3,{density}\n")
  expect message.contains("density_kgm3") and message.contains("line 3")
}

test "however a heading spells density, the readings are corrected or the file is refused" {
  before = each("", " ", "\t", "\n", "\u{a0}", "air ")
  word = each("density", "Density", "DENSITY", "dEnSiTy")
  after = each("_kgm3", "_kgm3 ", "_kgm3\r", "_KGM3", "", " (kg/m³)")
  column = "\"{before}{word}{after}\""
  text = each("{column},{header}0.6,900,100,10,3\n", "{header.trim()},{column}\n900,100,10,3,0.6\n")
  if before is "" | " " | "\t" and word == "density" and after is "_kgm3" | "_kgm3 " {
    expect parse(text).readings == [Point { flow: 100.0, pressure: 20.0, power: 6.0 }]
  } else {
    expect refusal(text).contains("must be density_kgm3")
  }
}

test "other names for density are ignored, and so is any beside a column density_kgm3" {
  expect parse("rho,{header}0.6,900,100,10,3\n").readings[0].pressure == 10.0
  expect parse("Density,{density_header}2.4,900,100,10,3,0.6\n").readings[0].pressure == 20.0
}

const some_speeds = [1.45, 145.0, 362.5, 725.0, 725.1, 1450.0, 1450.2, 2900.0, 2900.1, 14_500.0]

type SpeedIndex = Int where 0 <= it <= 9

test "a file is refused at the first row with no other from half to twice its speed" (
  first: SpeedIndex,
  rest: List<SpeedIndex>,
) {
  speeds = ([first] + rest).map(i => some_speeds[i])
  var expected = "accepted"
  for i, speed in reverse speeds {
    others = speeds[..i] + speeds[i + 1..]
    if others.size > 0 and others.all(other => other < speed / 2.0 or other > speed * 2.0) {
      expected = "line {2 * i + 2}: this row's speed is far from every other, so check it"
    }
  }

  // The blank lines count too.
  expect refusal(header + speeds.map(speed => "{speed},100,10,3\n\n").join("")) == expected
}
