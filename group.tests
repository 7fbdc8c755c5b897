import ./description { Label }
import ./model

fn square(x: F64, y: F64, side: F64) -> List<Range> {
  [
    Range { column: 0, name: "x", low: x, high: x + side },
    Range { column: 1, name: "y", low: y, high: y + side },
  ]
}

fn points(count: Size, point: fn(Int) -> (F64?, F64?)) -> List<List<F64?>> {
  List.filled_by(count, i => {
    (x, y) = point(i)
    record: List<F64?> = [x, y]
    record
  })
}

fn group_of(
  description: Description,
  records: [List<F64?>],
  min_density: F64,
  min_members: Int = 0,
) -> Group? {
  Group.of(description, ["x", "y"], records, Standard {
    min_members,
    min_density,
    min_surprise: 0.0,
  })
}

fn corner() -> Description { Description { alternatives: [square(0.0, 0.0, 1.0)] } }

test "a group has its columns, members and density" {
  diagonal = points(10, i => (F64(i), F64(i)))
  group = group_of(corner(), diagonal, 1.5) else panic("it's dense")
  expect group.columns == ["x", "y"] and group.members == [0, 1] and group.density == 5.0
  expect "{group}" == "2 records with 0 <= x <= 1 and 0 <= y <= 1"
  expect group_of(corner(), diagonal, 5.1) is none
  expect group_of(corner(), diagonal, 5.0, min_members: 2) is not none
  expect group_of(corner(), diagonal, 5.0, min_members: 3) is none
}

test "independent columns make no group, even if they're missing together" {
  count = each(100, 1000)
  lattice = points(count, i => if i < 100 { (F64(i / 10), F64(i % 10)) } else { (none, none) })
  expect group_of(corner(), lattice, 1.0) is none
}

type Digit = u8 where it <= 4

test "density is what shuffling a column would show" (
  pairs: List<(Digit?, Digit?)>,
  corners: List<(Digit, Digit)>,
  set_column: Bool?,
) {
  if corners.is_empty() { return }
  records = points(pairs.size, i => (pairs[i].0.map(x => F64(x)), pairs[i].1.map(y => F64(y))))
  var description = Description {
    alternatives: corners.map(((x, y)) => square(F64(x), F64(y), 1.0)),
  }

  // One of the columns may have a set in place of its ranges.
  if set_column is some(is_y) {
    column = if is_y { 1 } else { 0 }
    labels = corners.first_items(2).map(((x, _)) => Label { position: x, text: "{x}" })
    description.sets.push(LabelSet { column, name: if is_y { "y" } else { "x" }, labels })
    for edit ranges in description.alternatives { ranges.retain(range => range.column != column) }
  }

  members = model.members(description, records)
  expected = max(
    model.expected_members(description, records, 0),
    model.expected_members(description, records, 1),
  )

  group = group_of(description, records, 1.0)
  expect (group is not none) == (F64(members.size) > expected)
  if group is some(found) {
    expect found.members == members and found.density.is_near(F64(members.size) / expected, 1e-9)
  }
}
