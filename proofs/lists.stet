// Facts about lists that std has no lemma for.

pub proof fn filter_twice<T: Exact>(
  xs: [T],
  first: fn(T) -> Bool,
  second: fn(T) -> Bool,
  both: fn(T) -> Bool,
) {
  require every x in xs { both(x) == (first(x) and second(x)) }
  claim identical(xs.filter(first).filter(second), xs.filter(both))

  if xs.size > 0 { filter_twice(xs[..xs.size - 1], first, second, both) }
}

// Whether these are positions among `count` records, with none repeated.
pub spec fn are_rows(rows: [Size], count: Int) -> Bool {
  rows.all_distinct(row => row) and every row in rows { row < count }
}

pub spec fn is_among(row: Int, rows: [Size]) -> Bool {
  any each in rows { each == row }
}

// Counting in a list of rows is the same as counting in the whole table, but for the other rows.
pub proof fn count_rows(rows: [Size], count: Int, test: fn(Int) -> Bool, both: fn(Int) -> Bool) {
  require count >= 0, are_rows(rows, count)
  require every row in 0..count { both(row) == (is_among(row, rows) and test(row)) }
  claim rows.count(row => test(row)) == range_list(0, count).count(both)

  count_among(rows, count, test)
}

proof fn count_among(rows: [Size], count: Int, test: fn(Int) -> Bool) {
  require count >= 0, are_rows(rows, count)
  claim rows.count(row => test(row))
    == range_list(0, count).count(row => is_among(row, rows) and test(row))

  if rows.size > 0 {
    (earlier, last) = (rows[..rows.size - 1], rows[rows.size - 1])
    count_among(earlier, count, test)
    count_differs_at(
      range_list(0, count),
      last,
      row => is_among(row, rows) and test(row),
      row => is_among(row, earlier) and test(row),
    )
  }
}

pub proof fn count_by_position<T: Exact>(
  xs: [T],
  of_item: fn(T) -> Bool,
  of_position: fn(Int) -> Bool,
) {
  require every at, x in xs { of_item(x) == of_position(at) }
  claim xs.count(of_item) == range_list(0, xs.size).count(of_position)

  if xs.size > 0 { count_by_position(xs[..xs.size - 1], of_item, of_position) }
}
