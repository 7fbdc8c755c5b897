// Tables and options that the tests of several subjects use.

import random
import sim
import ../samples { Sample, table_of }
import ../subspace { Category, Group, Options }
import ./checks { Bar, any_recovers, on_columns }

// The records from `from` up to `to`, and where their values start in some columns.
pub data Planted { from: Int, to: Int, starts: List<(Int, Int)> }

pub fn Planted.start(self, row: Int, column: Int) -> Int? {
  if not (@from <= row < @to) { return none }
  (try @starts.first_where(((own, _)) => own == column)).1
}

pub fn table_with(record_count: Size, planted: [Planted], width: Int = 10) -> Sample {
  table_of(record_count, (row, column, x) => {
    planted.filter_map(one => one.start(row, column)).first().map(start => start + x % width)
  })
}

// Whether a group with just the planted columns has 95% of those records, and about this size.
pub fn Planted.is_among(self, groups: [Group], size: Int) -> Bool {
  names = @starts.map(((column, _)) => "c{column}")
  any_recovers(on_columns(groups, names), @from, @to, Bar { share: 95, size })
}

pub fn first_records(count: Int) -> Planted {
  Planted { from: 0, to: count, starts: [(1, 20), (2, 50), (3, 80)] }
}

const alphabet = "abcdefghijklmnopqrst"

pub fn letters() -> List<Text> { alphabet.char_list().map(letter => "{letter}") }

// Returns the position of one of some letters.
pub fn among(choices: Str, x: Int) -> Int { Int(choices[x % choices.size] - 'a') }

pub fn at(start: Int, x: Int) -> Int { start + x % 10 }

// Column c0 has the labels "a" to "t", and is x mod 20 unless `cell` gives an entry.
pub fn lettered(cell: fn(Int, Int, Int) -> Int?, record_count: Size = 3000) -> Sample {
  var sample = table_of(record_count, (row, column, x) => {
    cell(row, column, x) else if column == 0 { x % 20 } else { x % 100 }
  })

  sample.categories.push(Category { name: "c0", labels: letters() })
  sample
}

pub fn three_regions() -> Sample {
  lettered((row, column, x) => match column {
    0 if row < 300 => among("cjp", x)
    1 if row < 300 => at(20, x)
    2 if row < 300 => at(50, x)
    else => none
  })
}

// Column c3 is "yes" for a tenth of the records, and for the first few, which have "b" or "m".
pub fn with_answers(planted: Int) -> Sample {
  var sample = lettered((row, column, x) => match column {
    0 if row < planted => among("bm", x)
    3 => if row < planted or x % 10 == 0 { 1 } else { 0 }
    else => none
  })

  sample.categories.push(Category { name: "c3", labels: ["no", "yes"] })
  sample
}

// Column c1 has the same labels as c0. Each of these has the next `size` records.
pub fn paired(pairs: [(Str, Str)], size: Int, record_count: Size = 3000) -> Sample {
  var sample = lettered(
    (row, column, x) => match column {
      0 => pairs.get(row / size).map(((labels, _)) => among(labels, x))
      1 => pairs.get(row / size).map(((_, labels)) => among(labels, x)) else x % 20
      else => none
    },
    record_count,
  )

  sample.categories.push(Category { name: "c1", labels: letters() })
  sample
}

// A table of two points.
pub fn points(inside: Size, outside: Size) -> Sample {
  var sample = Sample.noise(0, 2)
  sample.records.grow_by(inside, [1.0, 1.0])
  sample.records.grow_by(outside, [0.0, 0.0])
  sample
}

// Odd values, and few of them, so that records often agree.
pub table Cell  | value: F64? {
  missing       | none
  not_a_number  | F64.nan()
  lowest        | F64.min_value()
  negative_zero | -0.0
  zero          | 0.0
  tiny          | 5e-324
  tenth         | 0.1
  one           | 1.0
  two           | 2.0
  highest       | F64.max_value()
}

// Fills a table of up to eight columns with odd values, and has runs of records agree on some.
pub fn odd_table() -> Sample {
  var sample = Sample.noise(40 + Sim.below(120), 4 + Sim.below(5), Sim.below(1 << 32))
  count = sample.records.size
  for column in 0..sample.names.size {
    sample.fill(0, count, column, (edit rng) => Cell.all[rng.below(Cell.all.size)].value)
  }

  for _ in 0..=Sim.below(5) {
    from = Sim.below(count * 2 / 3)
    to = from + count / (3 + Sim.below(4))
    for column in 0..sample.names.size {
      cell = sim.one_of(Cell.all)
      if Sim.below(2) == 0 { sample.fill(from, to, column, (edit _rng) => cell.value) }
    }
  }

  sample
}

pub fn any_tangle(seed: Int, max_records: Size) -> Sample {
  if seed % 2 == 0 {
    Sample.tangle(seed, max_records)
  } else {
    Sample.labeled_tangle(seed, max_records)
  }
}

// Each option is usually ordinary, and sometimes at an end of what's accepted.
pub fn any_options() -> Options {
  resolutions: List<Int?> = [none, none, none, none, 2, 5, 30, Int.max_value()]
  Options {
    min_density: sim.one_of([1.0, 1.1, 1.2, 1.5, 1.5, 1.5, 2.0, 3.0, F64.infinity()]),
    false_alarm_rate: sim.one_of([1.0, 1.0, 1.0, 0.01, 0.01, 0.01, 1e-6, 5e-324]),
    min_members: sim.one_of([0, 1, 2, 10, 10, 10, 40, 1 << 56]),
    resolution: sim.one_of(resolutions),
    max_steps: if Sim.below(4) == 0 { Sim.below(200_000) } else { 1 << 56 },
  }
}

// A few lists of up to three names, which may overlap.
pub fn any_lists(names: [Text], seed: Int) -> List<List<Text>> {
  var rng = random.new(seed + 3)
  List.filled_by(rng.between(1, 4), _ => rng.sample(names, rng.below(4)))
}

test "a table with planted ranges starts with the record that the fixed sequence gives" {
  record = table_with(1, [first_records(1)]).records[0]
  expect record.filter_map(value => value)
    == [71.0, 24.0, 56.0, 87.0, 41.0, 83.0, 61.0, 5.0, 91.0, 31.0]
}
