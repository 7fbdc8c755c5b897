// Finds a group that has 70,000 of 100,000 records, in two skewed columns of ten.
import subspace

const record_count = 100_000
const group_size = 70_000
const modulus = 2147483647

fn cell(row: Int, column: Int, x: Int) -> F64 {
  match column {
    1 if row < group_size => F64(200 + x % 100)
    2 if row < group_size => F64(5 + x % 20)
    1 | 2 => (-100.0 * (F64(x) / F64(modulus)).ln()).floor()
    else => F64(x % 100)
  }
}

fn is_found(start: Int) -> Bool {
  names = List.filled_by(10, column => "c{column}")
  var x = start
  records = List.filled_by(record_count, row => List.filled_by(names.size, column => {
    x = 48271 * x % modulus
    some(cell(row, column, x))
  }))

  :complete(groups) = subspace.find_groups(names, records) else return false
  groups.any(group => {
    group.members.count(row => row < group_size) * 10 >= max(group_size, group.members.size) * 9
  })
}

fn main() -> u8 {
  for start in 1..=10 {
    if not is_found(start) {
      Log.line("the group wasn't found for a start of {start}")
      return 1
    }
  }

  0
}
