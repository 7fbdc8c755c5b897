fn of_thousand(members: Int) -> Tally {
  Tally { population: 1000, in_range: 100, candidates: 200, members }
}

test "a tally is dense from the margin on, and never at the prediction itself" {
  expect of_thousand(30).is_dense(1.5) and not of_thousand(29).is_dense(1.5)
  expect of_thousand(21).is_dense(1.0) and not of_thousand(20).is_dense(1.0)
}

test "each part of the standard can refuse a column" {
  standard = Standard { min_members: 40, min_density: 2.0, min_surprise: 10.0 }
  expect standard.accepts(of_thousand(40))
  expect not Standard { ..standard, min_members: 41 }.accepts(of_thousand(40))
  expect not Standard { ..standard, min_density: 2.1 }.accepts(of_thousand(40))
  expect not Standard { ..standard, min_surprise: 20.0 }.accepts(of_thousand(40))
}

test "only a group that has over a third of the records, and not all, gets a lower margin" {
  standard = Standard { min_members: 10, min_density: 2.0, min_surprise: 10.0 }
  expect standard.for_group(each(0, 100, 300), 300) == standard
  expect standard.for_group(101, 300).min_density.is_near(1.0 + 199.0 / 300.0, 1e-12)
  expect standard.for_group(270, 300).min_density.is_near(1.1, 1e-12)
}

// Fisher's lady picks all four of the cups that had milk first, which 1 guess in 70 would.
test "the lady tasting tea" {
  tally = Tally { population: 8, in_range: 4, candidates: 4, members: 4 }
  expect tally.surprise().is_near(70.0.ln(), 1e-9)
}

fn choose(n: Int, k: Int) -> Int {
  var ways = 1
  for i in 0..k { ways = ways * (n - i) / (i + 1) }
  ways
}

test "surprise never understates the exact chance, and is close where that's small" {
  population = 30
  for in_range in 0..=population {
    for candidates in 0..=population {
      var ways = 0
      for members in reverse max(in_range + candidates - population, 0)..=min(
        in_range, candidates,
      ) {
        ways += choose(in_range, members) * choose(population - in_range, candidates - members)
        exact = -(F64(ways) / F64(choose(population, candidates))).ln()
        surprise = Tally { population, in_range, candidates, members }.surprise()
        expect surprise <= exact + 1e-9
        expect exact < 3.0 or surprise > exact - 0.05
      }
    }
  }
}
