import ./budget { Budget }
import ./joining { groups_of, join }
import ./overlaps { without_explained }
import ./samples { Sample }
import ./search { search }

type Stage = search | pruning | reporting

// Returns how many groups there are after a stage, in a table where they share out 2,000 records.
// test/many_groups.py measures the work that each stage adds.
fn count_after(stage: Stage, group_count: Size) -> Int {
  var sample = Sample.noise(10_000, 3)
  size = 2000 / group_count
  for at in 0..group_count {
    (x, y) = (5.0 * F64(at % 20), 5.0 * F64(at / 20))
    sample.plant(size * at, size * (at + 1), [(0, x), (1, y), (2, 5.0 * F64(at * 7 % 19))], 0.0)
  }

  grid = Grid.new(sample.names, sample.records, 100)
  standard = Standard { min_members: 10, min_density: 1.5, min_surprise: 10.0 }
  finds = search(grid, standard, Budget.new(1 << 56)).finds
  if stage is :search { return finds.size }
  kept = prune(finds, [], grid, standard)
  if stage is :pruning { return kept.size }
  chains = join(kept, finds, grid)
  without_explained(groups_of(chains, grid, sample.names, sample.records, standard)).size
}

test "every stage keeps many small groups" { expect count_after(each(Stage.all), 40) >= 40 }
