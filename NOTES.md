# Notes

## Open questions
- **Can a group have only one column?** Here it needs at least two. Independence predicts nothing
  about one column alone, and every bell-shaped column would otherwise be reported as a group.
- **How much denser is "denser than independence would predict"?** Half of all cells in pure noise
  are a little denser. So a column has to beat the prediction by a margin, and by more than chance
  would. Both are options.

## Rules that must always hold
1. A record is a member of a group exactly when it fits the group's description.
2. A missing value never satisfies a range.
3. Every column of a group earns its place: the group has more members than it would if that column
   were independent of the rest.
4. A group that simpler ones explain isn't reported.
5. A search that was cut short by its budget says so. One that says it's complete gives the answer
   that any larger budget would.
6. Records that agree closely on a few columns are found, and pure noise gives no groups.
