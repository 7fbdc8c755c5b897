fn age(low: F64, high: F64) -> Range { Range { column: 0, name: "age", low, high } }
fn pulse(low: F64, high: F64) -> Range { Range { column: 1, name: "pulse", low, high } }

test "a range includes both of its ends" {
  expect age(30.0, 39.0).has(each(30.0, 35.5, 39.0))
  expect not age(30.0, 39.0).has(each(29.999, 39.001))
}

test "a missing value doesn't satisfy even the widest range" {
  widest = Description { alternatives: [[pulse(-F64.infinity(), F64.infinity())]] }
  expect widest.fits([none, 0.0])
  expect not widest.fits([0.0, none])
  expect not widest.fits([0.0, F64.nan()])
  expect not widest.fits([0.0])
}

test "members satisfy every range of some alternative" {
  description = Description {
    alternatives: [[age(30.0, 39.0), pulse(60.0, 70.0)], [age(35.0, 50.0), pulse(70.0, 70.0)]],
  }

  records: List<List<F64?>> = [[31.0, 65.0], [45.0, 65.0], [45.0, 70.0], [none, 70.0], [36.0, 70.0]]
  expect description.members(records) == [0, 2, 4]
}

test "a description reads as ranges" {
  one = Description { alternatives: [[age(30.0, 39.5), pulse(60.0, 60.0)]] }
  expect "{one}" == "30 <= age <= 39.5 and pulse = 60"

  two = Description { alternatives: [[age(1.0, 2.0)], [age(-4.0, -3.0)]] }
  expect "{two}" == "(1 <= age <= 2) or (-4 <= age <= -3)"
}

// The labels are at the positions 0, 2, 4 and so on.
fn region(texts: [Text]) -> LabelSet {
  labels = List.filled_by(texts.size, at => Label { position: 2 * at, text: texts[at] })
  LabelSet { column: 1, name: "region", labels }
}

test "a record fits a set only if its entry is the position of one of the labels" {
  description = Description { alternatives: [[]], sets: [region(["east", "north"])] }
  expect description.fits([none, each(0.0, -0.0, 2.0)])
  expect not description.fits([0.0, each(1.0, 2.5, -2.0, 4.0, F64.infinity(), F64.nan())])
  expect not description.fits([0.0, none]) and not description.fits([0.0])
}

test "a set reads as its labels, in order of their code points" {
  expect "{region(["north"])}" == `region = "north"`
  expect "{region(["north", "east"])}" == `region in {"east", "north"}`
  expect "{region(["😀", "ｚ", "é", "a", "Z", ""])}" == `region in {"", "Z", "a", "é", "ｚ", "😀"}`
  expect "{region([`a\b`, `#`, `"x"`])}" == `region in {"\"x\"", "#", "a\\b"}`
}

test "each box has the sets, in the order of the columns" {
  sleep = Range { column: 2, name: "sleep", low: 7.0, high: 8.0 }
  alternatives: List<List<Range>> = [[age(1.0, 2.0), sleep], [age(3.0, 3.0)]]
  expect "{Description { alternatives, sets: [region(["east"])] }}"
    == `(1 <= age <= 2 and region = "east" and 7 <= sleep <= 8) or (age = 3 and region = "east")`
}
