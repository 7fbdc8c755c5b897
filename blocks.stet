// Boxes of cells, in terms of the bins of their columns.

must not panic

// The bins from `first` to `last` of a column of numbers.
pub data Span { column: Size, first: Size, last: Size }

// Any of the bins of a column of categories.
pub type Subset { pub readonly column: Size, pub readonly bins: List<Size> }
  claim every j in 0..@bins.size {
    every i in 0..j { @bins[i] < @bins[j] }
  }

// The bins that a block has in one column.
pub type Side = span(Span) | subset(Subset)

// A box of cells, with a side for each of its columns, in the order of the columns.
pub type Block = List<Side>

pub fn Span.overlaps(self, other: Span) -> Bool {
  @column == other.column and @first <= other.last and other.first <= @last
}

// Returns the least span that has both of these.
pub fn Span.joined(self, other: Span) -> Span {
  Span { ..self, first: min(@first, other.first), last: max(@last, other.last) }
}

pub fn Subset.new(column: Size, bins: [Size]) -> Subset {
  claim result.column == column and every bin in result.bins { bins.has(bin) }

  var ascending = bins.sorted()
  ascending.dedup()
  Subset { column, bins: ascending }
}

pub fn Subset.has(self, bin: Int) -> Bool {
  claim result == any each in @bins { each == bin }

  at = @bins.partition_point(each => each < bin)
  at < @bins.size and @bins[at] == bin
}

pub inline fn Side.column(self) -> Size {
  match self {
    :span(span) => span.column
    :subset(subset) => subset.column
  }
}

pub inline fn Side.has(self, bin: Int) -> Bool {
  match self {
    :span(span) => span.first <= bin <= span.last
    :subset(subset) => subset.has(bin)
  }
}

pub fn Side.overlaps(self, other: Side) -> Bool {
  match self {
    :span(span) => other is :span(second) and span.overlaps(second)
    :subset(subset) => subset.column == other.column() and subset.bins.any(bin => other.has(bin))
  }
}

// Returns a span's two halves, or each of a subset's bins. A single bin has no parts.
pub fn Side.parts(self) -> List<Side> {
  claim every part in result { is_part_of(part, self) }

  match self {
    :span(span) => {
      if span.first >= span.last { return [] }
      middle = span.first + (span.last - span.first) / 2
      [:span(Span { ..span, last: middle }), :span(Span { ..span, first: middle + 1 })]
    }
    :subset(subset) => {
      if subset.bins.size < 2 { return [] }
      subset.bins.map(bin => Side.subset(Subset(subset.column, [bin])))
    }
  }
}

fn Side.lies_within(self, other: Side) -> Bool {
  @column() == other.column() and match self {
    :span(span) => other.has(span.first) and other.has(span.last)
    :subset(subset) => subset.bins.all(bin => other.has(bin))
  }
}

pub fn has_column(block: [Side], column: Size) -> Bool {
  block.any(side => side.column() == column)
}

// Whether two blocks of the same columns have a cell in common.
pub fn overlap(block: [Side], other: [Side]) -> Bool {
  block.all(side => other.any(second => side.overlaps(second)))
}

pub fn lies_within(block: [Side], other: [Side]) -> Bool {
  other.all(outer => block.any(side => side.lies_within(outer)))
}

pub fn spans_of(block: [Side]) -> List<Span> {
  claim every span in result { block.has(:span(span)) }
  claim every side in block {
    if side is :span(span) { result.has(span) }
  }

  block.filter_map(side => if side is :span(span) { span } else { none })
}

pub fn subsets_of(block: [Side]) -> List<Subset> {
  claim every subset in result { block.has(:subset(subset)) }
  claim every side in block {
    if side is :subset(subset) { result.has(subset) }
  }

  block.filter_map(side => if side is :subset(subset) { subset } else { none })
}

// Returns the block with this side added, in place of any that it had for the same column.
pub fn with_side(block: [Side], side: Side) -> Block {
  claim every each in result { each == side or block.has(each) }
  claim if has_own_columns(block) { has_own_columns(result) }
  claim if not has_column(block, side.column()) { result.size == block.size + 1 }

  (without_column(block, side.column()) + [side]).sorted_by(each => each.column())
}

pub fn without_column(block: [Side], column: Size) -> Block {
  claim identical(result, block.filter(side => side.column() != column))
  claim if block.size >= 2 and has_own_columns(block) { result.size >= 1 }

  block.filter(side => side.column() != column)
}

// The claims are written in these terms.

pub spec fn has_own_columns(sides: [Side]) -> Bool { sides.all_distinct(side => side.column()) }

pub spec fn have_same_columns(a: [Side], b: [Side]) -> Bool {
  a.map(side => side.column()) == b.map(side => side.column())
}

pub spec fn is_part_of(part: Side, whole: Side) -> Bool {
  part.column() == whole.column() and match whole {
    :span(span) => part is :span(inner) and span.first <= inner.first <= inner.last <= span.last
    :subset(subset) => part is :subset(inner) and every bin in inner.bins { subset.bins.has(bin) }
  }
}
