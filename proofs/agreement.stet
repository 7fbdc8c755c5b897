// Shows that the grid and the records agree: a find that's dense enough by the grid's tallies is
// dense enough when Group.of works it out again from the records.

import ../blocks { Side, Span, Subset }
import ../description { Description, LabelSet, Range, is_described, is_labeled, satisfies }
import ../finds { Find, is_enough }
import ../grid { Grid }
import ../group {
  complete_count, needed_density, donors, earns_place, fits_with, is_present, is_used, member_count,
  pairs_that_fit, qualifies, used_columns, value_count,
}
import ../independence { Standard }
import ./lists { count_by_position }

// Whether a description is just the ranges and sets of a block's sides.
pub spec fn is_box_of(box: Description, block: [Side], grid: Grid) -> Bool {
  box.alternatives.size == 1
    and are_ranges_of(box.alternatives[0], block, grid)
    and are_sets_of(box.sets, block, grid)
}

pub spec fn are_ranges_of(ranges: [Range], block: [Side], grid: Grid) -> Bool {
  (every range in ranges {
    any side in block { is_as_range(side, range, grid) }
  })
    and every side in block {
      side is :subset(_) or any range in ranges { is_as_range(side, range, grid) }
    }
}

pub spec fn are_sets_of(sets: [LabelSet], block: [Side], grid: Grid) -> Bool {
  (every set in sets {
    any side in block { is_as_set(side, set, grid) }
  })
    and every side in block {
      side is :span(_) or any set in sets { is_as_set(side, set, grid) }
    }
}

spec fn is_as_range(side: Side, range: Range, grid: Grid) -> Bool {
  side is :span(span) and grid.is_range_of(range, span)
}

spec fn is_as_set(side: Side, set: LabelSet, grid: Grid) -> Bool {
  side is :subset(subset) and grid.is_set_of(set, subset)
}

pub proof fn find_qualifies(
  find: Find,
  box: Description,
  grid: Grid,
  names: [Text],
  records: [List<F64?>],
  standard: Standard,
) {
  require grid.is_of(records), names.size == grid.columns.size
  require find.is_on(grid), find.meets(standard, grid), is_box_of(box, find.block, grid)
  claim qualifies(box, names, records, standard.min_members, standard.min_density)

  block = find.block
  same_members(box, block, grid, records)
  same_complete(box, block, grid, records)
  least = needed_density(box, names, records, standard.min_density)
  prove every at, side in block { earns_place(box, records, side.column(), least) } by {
    same_values(side, grid, records)
    same_prediction(box, block, at, grid, records)
  }

  columns = used_columns(box, names.size)
  same_columns(box, block, grid)
  prove any column in columns { column == block[0].column() }
  prove any column in columns { column == block[1].column() }
  prove columns.size >= 2
}

proof fn same_columns(box: Description, block: [Side], grid: Grid) {
  require is_box_of(box, block, grid)

  spec used = used_columns(box, grid.columns.size)
  claim every side in block {
    any column in used { column == side.column() }
  } by {
    is_listed(box, side.column(), grid.columns.size)
  }

  claim every column in used {
    any side in block { side.column() == column }
  }
}

proof fn is_listed(box: Description, column: Int, column_count: Int) {
  require 0 <= column < column_count, is_used(box, column)
  claim any each in used_columns(box, column_count) { each == column }
}

// Whether the same records fit each of a block's sides and the range or set that describes it.
spec fn agrees(box: Description, block: [Side], grid: Grid, records: [List<F64?>]) -> Bool {
  box.alternatives.size == 1 and every side in block {
    (every range in box.alternatives[0] {
      if is_as_range(side, range, grid) {
        every row, record in records { satisfies(record, range) == grid.is_in(row, side) }
      }
    })
      and every set in box.sets {
        if is_as_set(side, set, grid) {
          every row, record in records { is_labeled(record, set) == grid.is_in(row, side) }
        }
      }
  }
}

proof fn same_sides(box: Description, block: [Side], grid: Grid, records: [List<F64?>]) {
  require grid.is_of(records), box.alternatives.size == 1
  claim agrees(box, block, grid, records)
}

proof fn same_values(side: Side, grid: Grid, records: [List<F64?>]) {
  require grid.is_of(records), grid.has_side(side)
  claim every row, record in records {
    is_present(record, side.column()) == grid.has_value(row, side.column())
  }

  claim value_count(records, side.column()) == grid.records_with(side.column())
}

proof fn same_members(box: Description, block: [Side], grid: Grid, records: [List<F64?>]) {
  require grid.is_of(records), is_box_of(box, block, grid)
  claim member_count(box, records)
    == range_list(0, grid.record_count).count(row => grid.is_within(row, block))

  same_sides(box, block, grid, records)
  count_by_position(records, record => is_described(box, record), row => grid.is_within(row, block))
}

proof fn same_complete(box: Description, block: [Side], grid: Grid, records: [List<F64?>]) {
  require grid.is_of(records), is_box_of(box, block, grid)

  spec used = used_columns(box, grid.columns.size)
  spec columns = block.map(side => side.column())
  claim complete_count(records, used) == grid.records_with_all(columns)

  same_columns(box, block, grid)
  prove every side in block {
    every row, record in records {
      is_present(record, side.column()) == grid.has_value(row, side.column())
    }
  } by {
    same_values(side, grid, records)
  }

  count_by_position(
    records,
    record => every column in used { is_present(record, column) },
    row => grid.has_values(row, columns),
  )
}

// In a box, each candidate can take any value that fits the side, so the pairs are a product.
proof fn same_prediction(
  box: Description,
  block: [Side],
  at: Int,
  grid: Grid,
  records: [List<F64?>],
) {
  require grid.is_of(records),
    grid.is_block(block),
    is_box_of(box, block, grid),
    0 <= at < block.size

  spec side = block[at]
  claim pairs_that_fit(box, records, side.column())
    == range_list(0, grid.record_count).count(
      row => grid.is_candidate(row, block, side.column()) and grid.has_value(row, side.column())
    ) * grid.records_in(side)

  own = block[at]
  column = own.column()
  same_values(own, grid, records)
  same_sides(box, block, grid, records)
  count_by_position(records, record => is_donor(record, box, column), row => grid.is_in(row, own))
  count_by_position(
    records,
    record => is_candidate(record, box, column),
    row => grid.is_candidate(row, block, column) and grid.has_value(row, column),
  )

  pairs_of_box(box, column, records)
}

spec fn is_candidate(record: [F64?], box: Description, column: Size) -> Bool {
  is_present(record, column)
    and box.alternatives.size == 1
    and (every range in box.alternatives[0] { range.column == column or satisfies(record, range) })
    and every set in box.sets { set.column == column or is_labeled(record, set) }
}

spec fn is_donor(record: [F64?], box: Description, column: Size) -> Bool {
  is_present(record, column)
    and box.alternatives.size == 1
    and (every range in box.alternatives[0] { range.column != column or satisfies(record, range) })
    and every set in box.sets { set.column != column or is_labeled(record, set) }
}

proof fn pairs_of_box(box: Description, column: Size, records: [List<F64?>]) {
  require box.alternatives.size == 1
  claim pairs_that_fit(box, records, column)
    == records.count(record => is_candidate(record, box, column))
      * records.count(record => is_donor(record, box, column))

  in_side = records.count(record => is_donor(record, box, column))

  sum_scaled(
    records,
    in_side,
    record => Int(is_candidate(record, box, column)),
    record => donors(box, record, records, column),
  )
}
