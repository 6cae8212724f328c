// The forms of the command's option values.
import ./point { Positive, Rpm }

// Such as 720,960,1450.
pub data SpeedList { rpms: List<Rpm> }

SpeedList is Shown {
  fn text(self) -> Text { @rpms.map(rpm => "{rpm}").join(", ") }
}

// Returns whether the comma between two words of a list looks like the one in 1,450.
fn is_thousands_separator(before: Str, after: Str) -> Bool {
  are_digits(before.trim_start().trim_prefix("+"), 1) and are_digits(after.trim_end(), 3)
}

fn are_digits(word: Str, count: Int) -> Bool {
  word.size == count and word.bytes.all(byte => byte.is_digit())
}

pub SpeedList is FromText {
  misfit =
    "must be whole numbers from 1 to 1000000, such as 720,960,1450, with no thousands separator"

  fn read(text: Str) -> SpeedList? {
    words = text.split(',').list()
    var rpms = List<Rpm>()
    for i, word in words {
      if i > 0 and is_thousands_separator(words[i - 1], word) { return none }
      rpms.push(try Rpm.of(try word.trim().to_int()))
    }

    SpeedList { rpms }
  }
}

// Such as 6000@250, for 250 Pa at 6,000 m³/h.
pub data DuctPoint { flow: Positive, pressure: Positive }

DuctPoint is Shown {
  fn text(self) -> Text { "{@flow}@{@pressure}" }
}

pub DuctPoint is FromText {
  misfit = "must be FLOW@PRESSURE, each from 0.000001 to 1000000000, such as 6000@250"

  fn read(text: Str) -> DuctPoint? {
    (flow, some(pressure)) = text.cut('@') else return none
    DuctPoint {
      flow: try Positive.of(try flow.to_float()),
      pressure: try Positive.of(try pressure.to_float()),
    }
  }
}

expect SpeedList.read("960, 720") == SpeedList { rpms: [960, 720] }
expect SpeedList.read(each("", "0", "-5", "960,", "9.5", "1000001")) is none
expect DuctPoint.read("6000@2.5") == DuctPoint { flow: 6000.0, pressure: 2.5 }
expect DuctPoint.read(each("6000", "0@5", "5@0", "5@5@5", "NaN@5", "1e300@5")) is none
