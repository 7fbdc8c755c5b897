// Has each of the common values ten times, and each of the rare ones once.
fn ratings_of(common: [F64], rare: [F64] = []) -> Ratings? {
  Ratings.of((common.flat_map(value => List.filled(10, value)) + rare).sorted(), 5)
}

fn step(common: [F64], rare: [F64] = []) -> F64? {
  ratings_of(common, rare).map(ratings => 2.0 * ratings.half_step)
}

test "the step is the commonest distance between common values" {
  expect step([1.0, 2.0, 3.0], [1.2, 2.5, 2.6]) == 1.0
  expect step([1.0, 2.0, 2.5, 3.0, 4.0]) == 1.0
  expect step([1.0, 2.0, 3.0, 77.0, 99.0]) == 1.0
  expect step([0.1, 0.2, 0.3]) is some(tenth) and tenth.is_near(0.1, 1e-9)
}

test "a few spikes aren't a scale" {
  expect step([]) is none and step([-9999.0, 0.0, 100.0]) is none
  expect step([0.0, 50.0, 100.0], List.filled_by(11, i => F64(i) + 0.5)) is none
}

test "only a value off the scale is between two ratings" {
  ratings = ratings_of([1.0, 2.0, 3.0, 3.004, 4.0, 5.0, 9.0], [1.5]) else panic("it has a step")
  between = [0.0, 1.0, 1.5, 2.0, 3.0, 3.004, 4.0, 5.0, 7.0, 9.0].filter(value => {
    ratings.are_between(value, value)
  })

  expect between == [1.5, 3.004]
}
