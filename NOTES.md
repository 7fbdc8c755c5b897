# Notes

## Open questions
- **May a set have a label that's no more common in its box than in its whole column?** Case 4 of
  the ticket "Plain groups go missing" wants "l1" in its second group. There it has 20.0% of the
  records that fit the rest of the box, against 22.0% of its column, since the first group has so
  much of it. Rule 8 forbids that, and the ticket keeps every rule. So the rule stands, and that
  group is reported with "l2" to "l4", and three quarters of its records. To have them all, rule 8
  would have to compare with the column once the records of other groups are set aside.

## Rules that must always hold
1. A record is a member of a group exactly when it fits the group's description.
2. A missing value never satisfies a range or fits a set.
3. Every column of a group earns its place: the group has more members than it would if that column
   were independent of the rest, by more than chance and by a margin. The margin is `min_density`,
   unless the group is over a third of the records that have values in all of its columns. README.md
   gives the margin for such a *large* group.
4. A group that simpler ones explain isn't reported. Its *hosts* are the reported groups that have
   only some of its columns, and at least three quarters of its members. They explain it if they
   have all of its columns between them, and it has at least three quarters of the records that they
   share.
5. A search that was cut short by its budget says so. One that says it's complete gives the answer
   that any larger budget would.
6. Records that agree closely on a few unrelated columns are found, also when they're most of the
   table, or most of them are in another group too. So is a tight group that's clearly above its
   margin in a large table, near another group, or among others that fill the table. Independent
   columns give no groups, however peaked, and however many labels they have.
7. Listing a column's labels in another order, with the entries changed to match, never changes the
   groups, their order or how they print. Nor does listing a label that no record has.
8. Every label of a set earns its place: among the records that fit the rest of its box, it's more
   common than in its whole column, by more than chance.
9. Labels whose records agree in a group's other columns share one box, and those whose records
   gather in different places are in different groups. The labels that a group leaves over aren't a
   group for that reason alone.
10. No reported group has two *related* columns, which are two that one list of `related` names.
    Being related to the same column doesn't relate two others.
11. The order of those lists, and of the names in each, never changes the groups, their order or how
    they print. Lists that relate no two columns change nothing.
12. A group isn't reported again in fewer of its columns just for the sake of some noise.

## Other rules
- Above 10, `min_members` only leaves out the groups that have fewer. It doesn't change the search.
- A range is only tight if its records are also denser than an even spread over the column would be.
  The spread leaves out the lowest and highest 1% of the values, but always reaches the range.
- A large group is only sure to be found if each of its ranges is a peak of its column, with
  `min_density` times the records that an even spread would put there.
- Part of a large group's range only counts as a range if it stands out from the rest of that range
  by more than chance. That holds even if the large group is short of its margin.
- The records that other groups leave behind are only a group if they really are gathered: a range
  has three quarters of them, or 95% if they're short of `min_density`, or it stands out among them.
- An *island* is a box that would gain at most a tenth more members if any one range were a quarter
  wider on each side. It only counts as left behind if, without the other islands, the records
  around it predict its size to within a factor of two.
- A range takes in a cell at its edge if candidates are three times as common there as in the rest
  of the column. Past an island's edge, it also needs one and a half times as many of them for its
  width, unless they're most of the cell. So a group with soft edges loses a few of its records.
- A range also carries on through cells that are a quarter as full as it is, whatever other records
  they have, if that makes an island that's dense enough.
- A narrower group replaces a simpler one only if the members that it leaves out wouldn't be a group
  by themselves. Otherwise both are reported, unless rule 4 drops the narrower. Several narrower
  groups can replace one between them.
- Where narrower islands have half of an island's members, the rest have to stand out even once the
  records of all the groups in its columns are set aside. Slices of it in one more column don't
  count, unless one has half of it.
- A member that only lacks a value, or lies just past a soft edge, doesn't count as left out, as
  long as the narrower group really has half of the members. Otherwise a column that few records
  have would hide most of a group. An edge is soft for as far as candidates are one and a half times
  as common there as in the column beyond, unless that would add half as many members again.
- A box that has three quarters of its members in stronger boxes of the same columns is dropped.
- A box is also dropped if, for each of its ranges, a simpler box that holds three quarters of it
  has more than `1 / min_density` of its own members in that range.
- A group that shows in several related columns is reported with the one that makes it strongest. A
  weaker version is dropped if it has half of the stronger one's members, and those that only it has
  wouldn't be a group. A box that's dropped like that still rules out its own pieces.
- Records that a group gathers in one column count as gathered in the columns related to it, so what
  they leave behind there is no more a group than in its own. Records that only agree in related
  columns aren't a group, so they don't count as leaving anything behind.
- Relating columns doesn't lower the evidence that a group needs, though fewer pairs are tried.
- Cells that meet only at a corner, or across an empty stretch of a column, don't touch.
- On a coarse scale, such as ratings, values one step apart do touch, even with a few others between
  them. The step is the commonest distance between common values, or else the smallest distance.
- Groups that touch stay apart if their whole wouldn't be dense enough. Cells that only linked them
  are then left out.
- Boxes only join into one group if they have the same labels.
- A label that's short of `min_density` only joins a set that has others, and only if the whole is
  still dense enough and keeps all of them.
- Where groups make up the table between them, a set that doesn't stand out from the remaining
  labels is still reported if two of these hold: the other labels have too few records left to tell,
  it has at most half of its column's labels, or its box has a range and three quarters of the
  records that are left.
- A box of only sets is left over if other labels have groups in each of its columns, and each set
  has over half of its column's labels, or has several that are short of `min_density` times the
  candidates of a typical other label.
- Several narrower groups replace one that only pools their labels, even if it's the stronger.
- A label's spelling only breaks ties, such as which of two equally common labels is tried first.
- A record that's too short to have a column doesn't fit a range or a set on it. `find_groups`
  refuses one.
- Noise can still give a group by chance, in at most about `false_alarm_rate` of tables.
- The same table and options always give the same groups, whatever the order of the records.
