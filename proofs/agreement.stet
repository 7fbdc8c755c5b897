// Shows that the grid and the records agree: a find that's dense enough by the grid's tallies is
// dense enough when Group.of works it out again from the records.

import ../description { Description, Range, is_described, satisfies }
import ../finds { Find, is_enough }
import ../grid { Grid, Span }
import ../group {
  complete_count, needed_density, donors, earns_place, fits_with, is_present, member_count,
  pairs_that_fit, qualifies, used_columns, value_count,
}
import ../independence { Standard }
import ./lists { count_by_position }

// Whether a description is just the ranges of a block's spans.
pub spec fn is_box_of(box: Description, block: [Span], grid: Grid) -> Bool {
  box.alternatives.size == 1
    and box.alternatives[0].size == block.size
    and every at, span in block { grid.is_range_of(box.alternatives[0][at], span) }
}

pub proof fn find_qualifies(
  find: Find,
  box: Description,
  grid: Grid,
  names: [Text],
  records: [List<F64?>],
  standard: Standard,
) {
  require grid.is_of(records), names.size == grid.columns.size
  require find.is_on(grid), find.meets(standard, grid), is_box_of(box, find.block, grid)
  claim qualifies(box, names, records, standard.min_members, standard.min_density)

  block = find.block
  same_members(box, block, grid, records)
  same_complete(box, block, grid, records)
  least = needed_density(box, names, records, standard.min_density)
  prove every at, span in block { earns_place(box, records, span.column, least) } by {
    same_values(span, grid, records)
    same_prediction(box, block, at, grid, records)
  }

  columns = used_columns(box, names.size)
  prove every column in columns {
    any span in block { span.column == column }
  }

  is_used(box, 0, names.size)
  is_used(box, 1, names.size)
  prove columns.size >= 2
}

proof fn is_used(box: Description, at: Int, column_count: Int) {
  require box.alternatives.size == 1, 0 <= at < box.alternatives[0].size
  require box.alternatives[0][at].column < column_count
  claim any column in used_columns(box, column_count) { column == box.alternatives[0][at].column }
}

proof fn same_range(range: Range, span: Span, grid: Grid, records: [List<F64?>]) {
  require grid.is_of(records), grid.is_range_of(range, span)
  claim every row, record in records { satisfies(record, range) == grid.is_in(row, span) }
}

proof fn same_values(span: Span, grid: Grid, records: [List<F64?>]) {
  require grid.is_of(records), grid.has_span(span)
  claim every row, record in records {
    is_present(record, span.column) == grid.has_value(row, span.column)
  }

  claim value_count(records, span.column) == grid.records_with(span.column)
}

proof fn same_members(box: Description, block: [Span], grid: Grid, records: [List<F64?>]) {
  require grid.is_of(records), is_box_of(box, block, grid)
  claim member_count(box, records)
    == range_list(0, grid.record_count).count(row => grid.is_within(row, block))

  count_by_position(records, record => is_described(box, record), row => grid.is_within(row, block))
}

proof fn same_complete(box: Description, block: [Span], grid: Grid, records: [List<F64?>]) {
  require grid.is_of(records), is_box_of(box, block, grid)

  spec used = used_columns(box, grid.columns.size)
  spec columns = block.map(span => span.column)
  claim complete_count(records, used) == grid.records_with_all(columns)

  prove every at, span in block {
    any column in used { column == span.column }
  } by {
    is_used(box, at, grid.columns.size)
  }

  prove every column in used {
    any span in block { span.column == column }
  }

  prove every span in block {
    every row, record in records {
      is_present(record, span.column) == grid.has_value(row, span.column)
    }
  }

  count_by_position(
    records,
    record => every column in used { is_present(record, column) },
    row => grid.has_values(row, columns),
  )
}

// In a box, each candidate can take any value that's in range, so the pairs are a product.
proof fn same_prediction(
  box: Description,
  block: [Span],
  at: Int,
  grid: Grid,
  records: [List<F64?>],
) {
  require grid.is_of(records),
    grid.is_block(block),
    is_box_of(box, block, grid),
    0 <= at < block.size

  spec span = block[at]
  claim pairs_that_fit(box, records, span.column)
    == range_list(0, grid.record_count).count(
      row => grid.is_candidate(row, block, span.column) and grid.has_value(row, span.column)
    ) * grid.records_in(span)

  ranges = box.alternatives[0]
  (own, column) = (ranges[at], span.column)
  own_span = block[at]
  same_values(span, grid, records)
  prove every i, each in block {
    every row, record in records { satisfies(record, ranges[i]) == grid.is_in(row, each) }
  } by {
    same_range(ranges[i], each, grid, records)
  }

  prove every i, range in ranges { (range.column == column) == (i == at) }
  count_by_position(records, record => satisfies(record, own), row => grid.is_in(row, own_span))
  count_by_position(
    records,
    record => is_candidate(record, ranges, column),
    row => grid.is_candidate(row, block, column) and grid.has_value(row, column),
  )

  pairs_of_box(box, at, records)
}

spec fn is_candidate(record: [F64?], ranges: [Range], column: Size) -> Bool {
  is_present(record, column)
    and every range in ranges { range.column == column or satisfies(record, range) }
}

proof fn pairs_of_box(box: Description, at: Int, records: [List<F64?>]) {
  require box.alternatives.size == 1, 0 <= at < box.alternatives[0].size

  spec ranges = box.alternatives[0]
  spec own = ranges[at]

  require every i, range in ranges { (range.column == own.column) == (i == at) }

  claim pairs_that_fit(box, records, own.column)
    == records.count(record => is_candidate(record, ranges, own.column))
      * records.count(record => satisfies(record, own))

  in_range = records.count(record => satisfies(record, own))

  sum_scaled(
    records,
    in_range,
    record => Int(is_candidate(record, ranges, own.column)),
    record => donors(box, record, records, own.column),
  )
}
