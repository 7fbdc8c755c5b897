import ./samples { Sample }

// Tables that each make a different loop of the search long.
type Strain = records | bins | columns | width | finds | pairs | labels | sets

fn strained_grid(strain: Strain) -> Grid {
  var (sample, parts) = match strain {
    :records => (Sample.noise(40_000, 6), 4)
    :bins => (Sample.noise(1000, 3), 1000)
    :columns => (Sample.noise(30, 300), 4)
    :width => (Sample.noise(200, 40), 8)
    :finds => (Sample.noise(2000, 3), 200)
    :pairs => (Sample.noise(1000, 20), 20)
    :labels => (Sample.noise(20_000, 4), 4)
    :sets => (Sample.noise(10_000, 3), 20)
  }

  match strain {
    :records => sample.plant(0, 8000, [(0, 10.0), (1, 10.0), (2, 10.0)])
    :bins | :columns => {}
    :width => sample.plant(0, 40, List.filled_by(40, column => (column, 50.0)))
    :finds => for at in 0..200 {
      place = 10.0 * F64(at)
      sample.plant(10 * at, 10 * at + 10, [(0, place), (1, place), (2, place)], 0.0)
    }
    :pairs => for column in 1..20 { sample.follow(column, 0, 15.0) }
    :labels => for column in 0..4 { sample.categorize(column, 1500) }
    :sets => {
      sample.follow(1, 0, 2.0)
      for column in 0..2 { sample.categorize(column, 200) }
    }
  }

  Grid.new(sample.names, sample.records, parts, sample.categories)
}

// Returns whether the search finished. test/work.py measures the work that this takes.
fn strained_search(strain: Strain, steps: Size) -> Bool {
  standard = Standard { min_members: 5, min_density: 1.5, min_surprise: 15.0 }
  search(strained_grid(strain), standard, Budget.new(steps)).is_complete
}

test "a search with no steps is cut short" { expect not strained_search(each(Strain.all), 0) }

// Some payments are too small for test/work.py to miss them. If you change the search and this
// number falls, make sure that it's because less work is done.
test "a known search takes a known number of steps" {
  steps = 2_994_380
  expect strained_search(:finds, steps) and not strained_search(:finds, steps - 1)
}
