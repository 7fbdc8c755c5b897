// Random tables with groups planted in them.

import random
import ./categories { Category }
import ./description { Range }

pub type Sample {
  pub names: List<Text>,
  pub records: List<List<F64?>>,
  pub categories: List<Category> = [],
  rng: random.Rng,
}

// Columns c0, c1 and so on, with values spread evenly from 0 to 100.
pub fn Sample.noise(record_count: Size, column_count: Size, seed: Int = 1) -> Sample {
  var sample = Sample {
    names: List.filled_by(column_count, column => "c{column}"),
    records: List.filled(record_count, List<F64?>.filled(column_count, none)),
    rng: random.new(seed),
  }

  for column in 0..column_count {
    sample.fill(0, record_count, column, (edit rng) => 100.0 * rng.float())
  }

  sample
}

// Ten columns of whole numbers. Each cell gets the next x of a fixed sequence, and is x mod 100
// unless `cell` gives a value for its row and column.
pub fn table_of(record_count: Size, cell: fn(Int, Int, Int) -> Int?, start: Int = 1) -> Sample {
  var sample = Sample.noise(record_count, 10), x = start
  for row in 0..record_count {
    for column in 0..10 {
      x = 48271 * x % 2147483647
      sample.records[row][column] = F64(cell(row, column, x) else x % 100)
    }
  }

  sample
}

// Says that a column's entries stand for the labels s0, s1 and so on.
pub fn Sample.declare(edit self, column: Size, label_count: Size) {
  labels = List.filled_by(label_count, position => "s{position}")
  @categories.push(Category { name: @names[column], labels })
}

// Turns a column of values from about 0 to 100 into one of labels, each for an equal stretch.
pub fn Sample.categorize(edit self, column: Size, label_count: Size) {
  for edit record in @records {
    record[column] = record[column].map(value => {
      F64((value / 100.0 * F64(label_count)).to_int_clamped(0, label_count - 1))
    })
  }

  @declare(column, label_count)
}

// Replaces one column's values in the rows from `from` up to `to`.
pub fn Sample.fill(
  edit self,
  from: Size,
  to: Size,
  column: Size,
  value: fn(edit random.Rng) -> F64?,
) {
  for row in from..to { @records[row][column] = value(edit @rng) }
}

// Gathers some rows around a center in each of some columns.
pub fn Sample.plant(edit self, from: Size, to: Size, centers: [(Size, F64)], deviation: F64 = 1.0) {
  for (column, center) in centers {
    @fill(from, to, column, (edit rng) => center + deviation * rng.normal())
  }
}

// Spreads some rows evenly over a square of c0 and c1, and returns its ranges.
pub fn Sample.plant_square(
  edit self,
  from: Size,
  to: Size,
  corner: [F64],
  width: F64,
) -> List<Range> {
  List.filled_by(2, column => {
    @fill(from, to, column, (edit values) => corner[column] + width * values.float())
    Range { column, name: @names[column], low: corner[column], high: corner[column] + width }
  })
}

// Makes a column follow another, give or take.
pub fn Sample.follow(edit self, column: Size, leader: Size, deviation: F64) {
  for edit record in @records {
    error = deviation * @rng.normal()
    record[column] = record[leader].map(value => value + error)
  }
}

// Shapes that tangle with one another when they're planted in the same few columns and rows.
type Shape = blob | ell | cross | diagonal | slab | gaps | ratings

// A small table with a few shapes in it. No test knows what its groups should be.
pub fn Sample.tangle(seed: Int, max_records: Size = 500) -> Sample {
  var rng = random.new(seed)
  count = rng.between(60, max_records)
  var sample = Sample.noise(count, rng.between(3, 8), seed + 1)
  for _ in 0..rng.between(1, 6) {
    size = rng.between(count / 10, count / 2)

    // Shapes often start at the same row, so that one lies within another.
    from = if rng.chance(0.5) { 0 } else { rng.below(count - size) }
    var columns = List.filled_by(sample.names.size, column => column)
    rng.shuffle(edit columns)
    centers = columns.map(column => (Size(column), 10.0 + 80.0 * rng.float()))
    match Shape.all[rng.below(Shape.all.size)] {
      :blob => sample.plant(from, from + size, centers[..rng.between(2, centers.size)], 2.0)
      :ell => sample.plant_arms(from, from + size, centers[..2], 0.0)
      :cross => sample.plant_arms(from, from + size, centers[..rng.between(2, 3)], -0.5)
      :diagonal => sample.follow(columns[0], columns[1], 1.0 + 9.0 * rng.float())
      :slab => sample.plant(from, from + size, centers[..2], 8.0)
      :gaps => sample.fill(from, from + size, columns[0], (edit _rng) => none)
      :ratings => for edit record in sample.records {
        record[columns[0]] = record[columns[0]].map(value => (value / 25.0).floor())
      }
    }
  }

  sample
}

// The same, but the first column and about half of the others are of categories.
pub fn Sample.labeled_tangle(seed: Int, max_records: Size = 500) -> Sample {
  var sample = Sample.tangle(seed, max_records), rng = random.new(seed + 2)
  for column in 0..sample.names.size {
    if column == 0 or rng.chance(0.5) {
      sample.categorize(column, [1, 2, 3, 6, 12, 12, 30, 1000][rng.below(8)])
    }
  }

  sample
}

// Shares some rows among arms, one along each column. An arm is 30 long and 6 thick. With an
// `offset` of 0 they meet at their ends, and with -0.5 at their middles.
pub fn Sample.plant_arms(edit self, from: Size, to: Size, corner: [(Size, F64)], offset: F64) {
  for row in from..to {
    for arm, (column, start) in corner {
      length = if row % corner.size == arm { 30.0 } else { 6.0 }
      @records[row][column] = start + length * (@rng.float() + offset)
    }
  }
}

type Distribution = even | bell | skewed | two_humps | ratings | flags

// Independent columns of different shapes, of which some are missing together.
pub fn Sample.mixed_noise(seed: Int, max_records: Size) -> Sample {
  var rng = random.new(seed)
  count = rng.between(20, max_records)
  var sample = Sample.noise(count, rng.between(2, 8), seed + 1)
  for column in 0..sample.names.size {
    distribution = Distribution.all[rng.below(Distribution.all.size)]
    sample.fill(0, count, column, (edit values) => match distribution {
      :even => values.float()
      :bell => values.normal()
      :skewed => (2.0 * values.normal()).exp()
      :two_humps => values.normal() + if values.chance(0.3) { 20.0 } else { 0.0 }
      :ratings => F64(values.below(5))
      :flags => if values.chance(0.3) { 1.0 } else { 0.0 }
    })

    if rng.chance(0.3) { sample.fill(0, count / 2, column, (edit _values) => none) }
  }

  sample
}

// The same, with some more columns of categories. Their labels may be as many as the records, and
// a few may be far commoner than the rest.
pub fn Sample.labeled_noise(seed: Int, max_records: Size) -> Sample {
  var sample = Sample.mixed_noise(seed, max_records), rng = random.new(seed + 2)
  count = sample.records.size
  for _ in 0..rng.between(1, 4) {
    column = sample.names.size
    sample.names.push("c{column}")
    for edit record in sample.records { record.push(none) }
    (label_count, skew) = ([2, 5, 20, count / 8, count / 3, count][rng.below(6)], rng.between(1, 3))
    from = if rng.chance(0.3) { count / 2 } else { 0 }
    sample.fill(from, count, column, (edit values) => 100.0 * values.float().powi(skew))
    sample.categorize(column, label_count)
  }

  sample
}
