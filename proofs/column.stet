part of column

proof fn one_more_bin(
  rows: [Size],
  starts: [Size],
  in_bin: [Size],
  bin_at: [u32],
  bin: Int,
  more_rows: [Size],
  more_starts: [Size],
) {
  require is_index(rows, starts, bin_at, bin), are_rows_of_bin(in_bin, bin, bin_at, bin_at.size)
  require more_rows == rows + in_bin
  require more_starts.size == bin + 2, more_starts[..bin + 1] == starts
  require more_starts[bin + 1] == more_rows.size
  claim is_index(more_rows, more_starts, bin_at, bin + 1)

  count_rows(more_rows, bin_at.size, _ => true, row => bin_in(bin_at, row) < bin + 1)
}
