// Random tables with groups planted in them.

import random

pub type Sample { pub names: List<Text>, pub records: List<List<F64?>>, rng: random.Rng }

// Columns c0, c1 and so on, with values spread evenly from 0 to 100.
pub fn Sample.noise(record_count: Size, column_count: Size, seed: Int = 1) -> Sample {
  var sample = Sample {
    names: List.filled_by(column_count, column => "c{column}"),
    records: List.filled(record_count, List<F64?>.filled(column_count, none)),
    rng: random.new(seed),
  }

  for column in 0..column_count {
    sample.fill(0, record_count, column, (edit rng) => 100.0 * rng.float())
  }

  sample
}

// Replaces one column's values in the rows from `from` up to `to`.
pub fn Sample.fill(
  edit self,
  from: Size,
  to: Size,
  column: Size,
  value: fn(edit random.Rng) -> F64?,
) {
  for row in from..to { @records[row][column] = value(edit @rng) }
}

// Gathers some rows around a center in each of some columns.
pub fn Sample.plant(edit self, from: Size, to: Size, centers: [(Size, F64)], deviation: F64 = 1.0) {
  for (column, center) in centers {
    @fill(from, to, column, (edit rng) => center + deviation * rng.normal())
  }
}

// Makes a column follow another, give or take.
pub fn Sample.follow(edit self, column: Size, leader: Size, deviation: F64) {
  for edit record in @records {
    error = deviation * @rng.normal()
    record[column] = record[leader].map(value => value + error)
  }
}
