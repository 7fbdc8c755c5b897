# Notes

## Open questions
There are none.

## Rules that must always hold
1. A record is a member of a group exactly when it fits the group's description.
2. A missing value never satisfies a range or fits a set.
3. Every column of a group earns its place: the group has more members than it would if that column
   were independent of the rest, by more than chance and by a margin. The margin is `min_density`,
   unless the group is over a third of the records that have values in all of its columns. README.md
   gives the margin for such a *large* group.
4. A group that simpler ones explain isn't reported. Its *hosts* are the reported groups that have
   only some of its columns, and at least three quarters of its members. They explain it if they
   have all of its columns between them, and it has at least three quarters of the records that they
   share.
5. A search that was cut short by its budget says so. One that says it's complete gives the answer
   that any larger budget would.
6. Records that agree closely on a few unrelated columns are found, also when they're most of the
   table, or most of them are in another group too. So is a tight group that's clearly above its
   margin in a large table, near another group, or among others that fill the table. README.md gives
   the limits, under [Groups that are missed](README.md#groups-that-are-missed).
7. The same table and options always give the same groups, in the same order, and they print the
   same. It doesn't matter in what order the records come, or a column's labels (with the entries
   changed to match), or the lists in `related`, or the names in each. Nor does it matter if a label
   that no record has is listed, or a list that relates no two columns.
8. Every label of a set earns its place: among the records that fit the rest of its box, it's more
   common than in its whole column, by more than chance. That holds even where it's another group
   that makes the label so common in its column.
9. Labels whose records agree in a group's other columns share one box, and those whose records
   gather in different places are in different groups. The labels that a group leaves over aren't a
   group for that reason alone. README.md gives the limits, under
   [Groups that aren't real](README.md#groups-that-arent-real).
10. No reported group has two *related* columns, which are two that one list of `related` names.
    Being related to the same column doesn't relate two others.
11. Independent columns give no groups, however peaked, and however many labels they have, except by
    chance, in at most about `false_alarm_rate` of tables.
12. A group isn't reported again in fewer of its columns just for the sake of some noise. README.md
    gives the limits, under [Groups that are repeated](README.md#groups-that-are-repeated).

## Other rules

### Ranges and sets
- A range is only tight if its records are also denser than an even spread over the column would be.
  The spread leaves out the lowest and highest 1% of the values, but always reaches the range.
- A large group is only sure to be found if each of its ranges is a peak of its column, with
  `min_density` times the records that an even spread would put there. Part of such a range only
  counts as a range if it stands out from the rest of it by more than chance, even if the large
  group is short of its margin.
- An *island* is a box that would gain at most a tenth more members if any one range were a quarter
  wider on each side.
- A range takes in a cell at its edge if the records that fit the rest of the box are three times as
  common there as in the rest of the column. Past an island's edge, the cell also needs one and a
  half times as many of them for its width, unless they're most of it. So a group with soft edges
  loses a few of its records. A range also carries on through cells that are a quarter as full as it
  is, whatever other records they have, if that makes an island that's dense enough.
- A label that's short of `min_density` only joins a set that has others, and only if the whole is
  still dense enough and keeps all of them.
- A label's spelling only breaks ties, such as which of two equally common labels is tried first.
- A record that's too short to have a column doesn't fit a range or a set on it.

### Leftovers
- The records that other groups leave behind are only a group if they really are gathered: a range
  has three quarters of them, or 95% if they're short of `min_density`, or it stands out among them.
  An island that fails this still stays, unless the records around it, without the other islands,
  predict its size to within a factor of two.
- Records that a group gathers in one column count as gathered in the columns related to it too.
  Records that only agree in related columns aren't a group, so they leave nothing behind.
- Where groups make up the table between them, a set that doesn't stand out from the remaining
  labels is still reported if two of these hold: the other labels have too few records left to tell,
  it has at most half of its column's labels, or its box has a range and three quarters of the
  records that are left.
- A box of only sets is left over if other labels have groups in each of its columns, and each set
  has over half of its column's labels, or has several that are short of `min_density` times the
  records of a typical other label, among those that fit the rest of the box.

### Which group replaces which
README.md says when a narrower group replaces a simpler one. These add to that.
- Several narrower groups can replace one between them. If it only pools their labels, they do so
  even if it's the stronger.
- Where narrower islands have half of an island's members, the rest have to stand out even once the
  records of all the groups in its columns are set aside. Slices of it in one more column don't
  count, unless one has half of it.
- An edge is *soft* for as far as the records that fit the rest of the box are one and a half times
  as common there as in the column beyond, unless that would add half as many members again.
- A box is dropped if it has three quarters of its members in stronger boxes of the same columns.
  It's also dropped if, for each of its ranges, a simpler box that holds three quarters of it has
  more than `1 / min_density` of its own members in that range.
- Where a group shows in several related columns, a weaker version is dropped if it has half of the
  stronger one's members, and those that only it has wouldn't be a group. A box that's dropped like
  that still rules out its own pieces.

### Joining
- Cells that meet only at a corner, or across an empty stretch of a column, don't touch. But on a
  coarse scale, such as ratings, values one step apart do, even with a few others between them. The
  step is the commonest distance between common values, or else the smallest distance.
- Groups that touch stay apart if their whole wouldn't be dense enough. Cells that only linked them
  are then left out.
