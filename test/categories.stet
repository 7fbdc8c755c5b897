// Finds two groups with sets among 100,000 records of forty columns, of which ten are categories.
// The budget is a tenth of the default, and a search that uses all of it takes several seconds.
import random
import subspace { Category, Options }

const record_count = 100_000
const label_counts: List<Int> = [record_count, 2, 5, 10, 20, 50, 200, 1000, 3000, 10_000]

fn made_up_record(row: Int, edit rng: random.Rng) -> List<F64?> {
  var record = label_counts.map(count => F64(rng.below(count)))
  record[0] = F64(row)
  record.append(List.filled_by(30, _ => 100.0 * rng.float()))
  if row < 5000 {
    record[4] = F64(7 * rng.below(3))
    for column in 20..22 { record[column] = 20.0 + 10.0 * rng.float() }
  } else if row < 6000 {
    record[5] = 9.0
    record[8] = F64(100 * rng.between(1, 4))
  }

  record.map(entry => some(entry))
}

fn main() -> u8 {
  var rng = random.new(1)
  names = List.filled_by(40, column => "c{column}")
  records = List.filled_by(record_count, row => made_up_record(row, edit rng))
  categories = List.filled_by(label_counts.size, column => {
    Category { name: names[column], labels: List.filled_by(label_counts[column], at => "s{at}") }
  })

  options = Options { categories, max_steps: 1_000_000_000 }
  :complete(groups) = subspace.find_groups(names, records, options) else {
    Log.line("the search was cut short")
    return 1
  }

  found = groups.map(group => {
    "{group.columns.join(" ")}: {group.description.sets.map(set => "{set}").join(" and ")}"
  })

  expected: List<Text> = [
    `c4 c20 c21: c4 in {"s0", "s14", "s7"}`,
    `c5 c8: c5 = "s9" and c8 in {"s100", "s200", "s300", "s400"}`,
  ]

  if found == expected { return 0 }
  Log.line("found {found}")
  1
}
