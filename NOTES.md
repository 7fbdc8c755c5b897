# Notes

## Open questions
- **Can a group have only one column?** Here it needs at least two. Independence predicts nothing
  about one column alone, and every bell-shaped column would otherwise be reported as a group.
- **How much denser is "denser than independence would predict"?** Half of all cells in pure noise
  are a little denser. So a column has to beat the prediction by a margin, and by more than chance
  would. Both are options.
- **When do simpler groups "explain" one?** Here it's when the group is little more than their
  overlap (rule 4). That goes even for an overlap that's larger than chance would make it.
- **Should a group that's most of the table be found?** One with over `1 / min_density` of the
  records isn't dense enough. Worse, chance lumps within it can be reported in its place. A lower
  `min_density` finds it whole, but lets in weaker groups everywhere.
- **Should copies of a record count once?** Here each counts, so a table of noise that's been loaded
  twice has groups. But on flags and ratings, equal records are real evidence.

## Rules that must always hold
1. A record is a member of a group exactly when it fits the group's description.
2. A missing value never satisfies a range.
3. Every column of a group earns its place: the group has more members than it would if that column
   were independent of the rest.
4. A group that simpler ones explain isn't reported. Its *hosts* are the reported groups that have
   only some of its columns, and at least three quarters of its members. They explain it if they
   have all of its columns between them, and it has at least three quarters of the records that they
   share.
5. A search that was cut short by its budget says so. One that says it's complete gives the answer
   that any larger budget would.
6. Records that agree closely on a few columns are found, also when most of them are in another
   group too. Pure noise gives no groups.

## Other rules
- Above 10, `min_members` only leaves out the groups that have fewer. It doesn't change the search.
- A range is only tight if its records are also denser than an even spread over the column would be.
  The spread leaves out the lowest and highest 1% of the values, but always reaches the range.
- A range takes in a cell at its edge if candidates are three times as common there as in the rest
  of the column. So a group with soft edges loses a few of its records.
- A narrower group replaces a simpler one only if the members that it leaves out wouldn't be a group
  by themselves. Otherwise both are reported, unless rule 4 drops the narrower. Several narrower
  groups can replace one between them.
- A member that only lacks a value, or lies just past a soft edge, doesn't count as left out, as long
  as the narrower group really has half of the members. An edge is soft for as far as candidates are
  one and a half times as common there as in the column beyond.
- A box that has three quarters of its members in stronger boxes of the same columns is dropped.
- A box is also dropped if, for each of its ranges, a simpler box that holds three quarters of it
  has more than `1 / min_density` of its own members in that range.
- Cells that meet only at a corner, or across an empty stretch of a column, don't touch.
- On a coarse scale, such as ratings, values one step apart do touch, even with a few others between
  them. The step is the commonest distance between common values, or else the smallest distance.
- Groups that touch stay apart if their whole wouldn't be dense enough. Cells that only linked them
  are then left out.
- A record that's too short to have a column doesn't fit a range on it. `find_groups` refuses one.
- Noise can still give a group by chance, in at most about `false_alarm_rate` of tables.
- The same table and options always give the same groups, whatever the order of the records.
