// Finds twenty groups of two to six columns among 200,000 records of forty, on the default budget.
import random
import subspace

const record_count = 200_000
const column_count = 40
const group_count = 20
const group_size = 4000

fn main() -> u8 {
  var rng = random.new(1)
  names = List.filled_by(column_count, column => "c{column}")
  var records = List.filled_by(record_count, _ => {
    List.filled_by(column_count, _ => some(100.0 * rng.float()))
  })

  var planted = List<List<Text>>()
  for number in 0..group_count {
    columns = rng.sample(List.filled_by(column_count, column => column), 2 + number % 5).sorted()
    planted.push(columns.map(column => names[column]))
    for column in columns {
      center = 5.0 + 90.0 * rng.float()
      for row in number * group_size..(number + 1) * group_size {
        records[row][column] = center + rng.normal()
      }
    }
  }

  :complete(groups) = subspace.find_groups(names, records) else {
    Log.line("the search was cut short")
    return 1
  }

  // A cell at a group's edge is left out if half of it is other records, which can cost a group of
  // two columns a tenth of its members.
  for number, columns in planted {
    is_found = groups.any(group => {
      group.columns == columns
        and group.members.count(row => row / group_size == number) * 100 >= group_size * 85
    })

    if not is_found {
      Log.line("group {number} wasn't found")
      return 1
    }
  }

  if groups.size != group_count {
    Log.line("{groups.size} groups were found, and not {group_count}")
    return 1
  }

  0
}
