// Recognizes a column whose values are on a coarse scale, such as ratings from 1 to 5. Real columns
// of that kind have some values off the scale too, as when gaps were filled in with the mean.

must not panic

import ./rounding { half_distance }

// Steps such as 0.1 aren't exact in a float.
const tolerance = 1.000001

pub type Ratings {
  common: List<F64>,  // In ascending order.
  pub readonly half_step: F64,
}

// Returns none unless most of the sorted values are common ones, that come at least `min_count`
// times, and some distance from one of those to the next is repeated. The step is the distance
// that's repeated most often.
pub fn Ratings.of(values: [F64], min_count: Int) -> Ratings? {
  var common = List<F64>()
  for ties in values.chunks_by(value => value) {
    if ties.size >= min_count { common.push(ties[0]) }
  }

  on_scale =
    values.count(value => common.get(common.partition_point(each => each < value)) == value)
  if on_scale * 4 < values.size * 3 { return none }
  var gaps = List<F64>()
  for i in 1..common.size { gaps.push(half_distance(common[i - 1], common[i])) }
  gaps.sort()

  // A value midway makes two equal gaps out of one, so a tie goes to the larger distance.
  var (half_step, most) = (0.0, 2)
  for i, gap in gaps {
    repeats = gaps[i..].partition_point(other => other <= gap * tolerance)
    if repeats >= most { (half_step, most) = (gap, repeats) }
  }

  if half_step == 0.0 { return none }
  Ratings { common, half_step }
}

// Whether some values lie between two ratings that are one step apart.
pub fn Ratings.are_between(self, least: F64, greatest: F64) -> Bool {
  above = @common.partition_point(value => value <= greatest)
  below = @common.partition_point(value => value < least) - 1
  below >= 0
    and above < @common.size
    and half_distance(@common[below], @common[above]) <= @half_step * tolerance
}
