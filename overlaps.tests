import ./description { Description, Range }
import ./independence { Standard }

const names: List<Text> = ["a", "b", "c", "d"]

// The rows from `from` up to `to`, as a group in some columns. Each value is its record's row.
fn rows(from: Int, to: Int, columns: [Size]) -> Group {
  records = List.filled_by(100, row => List.filled(4, some(F64(row))))
  ranges = columns.map(column => {
    Range { column, name: names[column], low: F64(from), high: F64(to - 1) }
  })

  standard = Standard { min_members: 1, min_density: 1.0, min_surprise: 0.0 }
  Group.of(Description { alternatives: [ranges] }, names, records, standard)
    else panic("it's dense")
}

// Two groups that share the rows from 20 up to 40.
fn pairs() -> List<Group> { [rows(0, 40, [0, 1]), rows(20, 60, [2, 3])] }

fn is_kept(group: Group) -> Bool { without_explained([group] + pairs()).size == 3 }

test "a group is dropped if it has three quarters of an overlap" {
  expect not is_kept(rows(20, each(40, 35), [0, 1, 2, 3]))
  expect is_kept(rows(20, 34, [0, 1, 2, 3]))
}

test "a group stays if over a quarter of it is outside a simpler one" {
  expect not is_kept(rows(20, 46, [0, 1, 2, 3]))
  expect is_kept(rows(20, 47, [0, 1, 2, 3]))
}

test "a group stays if it has a column that no simpler one accounts for" {
  expect is_kept(rows(0, 40, [0, 1, 2])) and is_kept(rows(20, 40, [0, 1, 2]))
}

test "a group isn't dropped for one that's dropped itself" {
  simplest: List<Group> = [rows(10, 50, [0, 1]), rows(10, 50, [1, 2]), rows(0, 60, [2, 3])]
  (middle, widest) = (rows(10, 40, [0, 1, 2]), rows(10, 35, [0, 1, 2, 3]))
  expect is_overlap(widest, [middle] + simplest)
  expect without_explained([widest, middle] + simplest) == [widest] + simplest
}
