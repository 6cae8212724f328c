type FourDigits = Int where 1000 <= it <= 9999

test "a four-digit speed that's written as the report does is refused, wherever it's listed" (
  before: List<Rpm>,
  rpm: FourDigits,
  after: List<Rpm>,
) {
  words = before.map(other => "{other}") + [rpm.with_commas()] + after.map(other => "{other}")
  expect SpeedList.read(words.join(each(",", ", ", " , "))) is none
}

test "a list is read as it's written, unless just a comma is between one digit and three" {
  choices: List<Rpm> = [1, 9, 10, 99, 100, 999, 1000]
  rpms: List<Rpm> = [each(choices), each(choices), each(choices)]
  for comma in [",", ", ", " ,"] {
    is_refused = comma == "," and [0, 1].any(i => rpms[i] <= 9 and 100 <= rpms[i + 1] <= 999)
    expect SpeedList.read(rpms.map(rpm => "{rpm}").join(comma))?.rpms
      == if is_refused { none } else { rpms }
  }
}

// Digits count as they're written, and a sign isn't one.
expect SpeedList.read(each("1,050", "+1,450")) is none
expect SpeedList.read(each("01,45", "1,+45", "1,0045"))?.rpms == [1, 45]

test "a list reads back from its own text" {
  list = SpeedList { rpms: [960, 1, 450] }
  expect SpeedList.read(list.text()) == list
}
