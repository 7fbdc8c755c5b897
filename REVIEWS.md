# Reviews

## 2027-01-09, of 96f3cc9
I called `find_groups` from a program outside the project, on thousands of tables built from known
answers. They had 1 to 50 planted groups, skewed columns, flags, ratings, categories, ties, missing
values, extreme numbers, related copies, and up to 100,000 records. I also tried extreme options,
small budgets, shuffled records and lists, empty tables and noise. I saw no panic, no two related
columns in a group, and no change with order or with a budget that was enough. I found four bugs.

The tables below are filled as in the ticket. Each has 3,000 records and ten columns, c0 to c9, and
is filled record by record, left to right. Start with x = 1, and before each cell set x to
48271 × x mod 2147483647. A cell is x mod 100, unless the case says otherwise. Options have their
defaults unless given, and every search said `:complete`.

### Bugs, worst first
**1. Groups are lost when several of them fill most of the table, in the same columns.**

| Records | c1 | c2 |
|-|-|-|
| 0 to 899 | 20 + x mod 10 | 70 + x mod 10 |
| 900 to 1799 | 60 + x mod 10 | 70 + x mod 10 |
| 1800 to 2699 | 65 + x mod 10 | x mod 10 |

- Right: at least `65 <= c1 <= 74 and 0 <= c2 <= 9` (903 members, density 2.11) and
  `20 <= c1 <= 29 and 70 <= c2 <= 79` (902 members, density 1.59). Both are tight, far apart and
  above `min_density`, so rule 6 of NOTES.md says that they're found.
- Got: **no groups at all.** With 800 records in each of the three, both are found.
- Likewise, take four runs of 750 records, with c1 and c2 starting at (25, 75), (35, 30), (70, 50)
  and (75, 75), each plus x mod 10. Only the second is reported. The first has density 2.00, and the
  third 2.66. That happened for each starting x from 1 to 10.
- It's common. I placed 3 to 6 such squares at random, with none touching. Where they had 90% or all
  of the records, 115 of 872 tables lost a square with a density over 1.8. Where they had 60% or
  less, none of 631 did. Round clusters are lost too.

**2. A group is lost when a larger one is near its corner.** In records 0 to 299, c1 is
20 + x mod 5 and c2 is 50 + x mod 5. In records 300 to 449, c1 is 24 + x mod 5 and c2 is
56 + x mod 5.

- Right: the second group is reported too, by rule 6. `24 <= c1 <= 28 and 56 <= c2 <= 60` has 159
  members and density 5.2, and shares no record with the first.
- Got: only `304 records with 20 <= c1 <= 24 and 50 <= c2 <= 54`. None of records 300 to 449 is in
  any group.
- It's found if the first group is left out, or if its own c1 starts at 25. It's lost for 2 of the
  starting x's from 1 to 20. I saw the like with other sizes and widths, and with round clusters.

**3. With `related`, the overlap of two groups is reported as a third.** In records 0 to 299, c1 is
20 + x mod 10 and c2 is 50 + x mod 10. In records 100 to 399, c3 and c4 are 70 + x mod 10. `related`
is [["c1", "c3"]].

- Right: the two groups that it gives without the option, one on c1 and c2 and one on c3 and c4.
  Neither has two related columns. SPEC.md drops groups that simpler ones explain, and README.md
  says that mere overlaps are dropped. (Rule 4's wording misses this case, as a host has c3.)
- Got: those two, and ahead of them, as the strongest,
  `220 records with 19 <= c1 <= 29 and 50 <= c2 <= 59 and 70 <= c4 <= 79`. That's the 202 records
  that the two share and 18 others. There was a third group for each starting x from 1 to 10.

**4. A group is reported twice if a related copy of its column is often missing.** In records 0 to
299, c1 is 20 + x mod 10 and c2 is 50 + x mod 10. In every record, c9 is missing if x mod 100 is
under 60, and is otherwise 2 × c1 + 32. `related` is [["c1", "c9"]].

- Right: one group. README.md says that it's reported with one of the related columns, and only with
  each if they go together loosely or one is a category. This is an exact copy in other units.
  (NOTES.md only promises to drop a version that has half of the stronger one's members.)
- Got: `330 records with 20 <= c1 <= 29 and 50 <= c2 <= 59`, and also
  `129 records with 50 <= c2 <= 59 and 72 <= c9 <= 93`, all of which are in the first. It's reported
  once with 45% missing, and twice with 50%, 55% or 80%.

### Known gaps that could hurt, for the owner to decide
README.md or NOTES.md names each of these. The answer gives no sign of any of them.
- **Missing values can leave nearly half of a group in no group.** Say 300 records agree on c1, c2
  and c3, and c3 is missing in 45% of the table. Only the group on all three is reported, with 169
  of them, though c1 and c2 alone would find them all. A group on ten columns that each lack 5% of
  their values is reported with 180 of its 300.
- **A higher `resolution` can lose everything.** A group of 300 in 3,000 records, on two continuous
  columns, is found at 100. At 200, which is 15 records to a bin, there are no groups.
- **False groups beside a large one.** With half of the records in one group, 4 of 40 tables of
  skewed columns gave more groups, one with 956 of the other records. So did 1 of 40 of bell curves.
- **Labels that don't belong.** Where two groups of 900 had the same label, and one was just short
  of `min_density`, a group of numbers was reported again, with 14 of the other 19 labels.
- **Repeated records pass for groups.** Noise that's entered twice gave two groups.
- **A group that shows in no pair of its columns is missed,** as when c2 is (c0 + c1) mod 100.
- **Copied categories are slow unless they're `related`.** Two copies of a column of 5,000 labels,
  in 100,000 records, took 54 s and gave 4,978 groups. With the option, it's 0.5 s and one group.

## 2027-01-09, second review, of 470ad5d
I looked where the review above didn't, again from a program outside the project. I tried the same
group at 3,000 to 100,000 records, several groups with up to thirty columns each, groups that share
labels or one column's range, rings, crosses and dense cores, columns that are mostly zero or have a
code such as -9999, surveys, baskets, wide tables, and one option changed at a time. That was about
12,000 tables. I saw no panic, and no search that took over 15 s. I found four more bugs.

The tables are filled as above: 3,000 records, c0 to c9, x starting at 1, and a cell is x mod 100
unless the case says otherwise. Options have their defaults unless given, and every search in these
four said `:complete`. The numbers carry on from the first review's.

### Bugs, worst first
**5. A large group in skewed columns is lost once the table is large, and the other records are
reported in its place.** Take 30,000 records. In records 0 to 20,999, c1 is 200 + x mod 100 and c2
is 5 + x mod 20. In the rest, each of c1 and c2 is -100 × ln(x / 2147483647), rounded down.

- Right: `200 <= c1 <= 299 and 5 <= c2 <= 24`, with 21,129 members. Its density is 1.29, and its
  margin is 1.15. Both ranges are peaks, and they hold 9% and 18% of the other records. So rule 6 of
  NOTES.md and "Large groups" in README.md say that it's found. Every tenth record of this same
  table gives it, and nothing else.
- Got: `5,912 records with 0 <= c1 <= 193 and 25 <= c2 <= 690` and
  `361 records with 0 <= c1 <= 173 and 0 <= c2 <= 4`. **None of the 21,000 is in any group.**
  README.md warns that the records outside a large group can be reported too, but not in its place.
- With 70% of the records in the group, and each starting x from 1 to 10, it's lost in none of the
  tables of 3,000 records, in 7 of 10,000, and in all of 30,000 and of 100,000. Some like it give no
  groups at all.

**6. With categories, a group is lost, and the labels that are left over are reported first.** c1
and c2 are categories, each with the forty labels "l0" to "l39". These are their entries:

| Records | c1 | c2 |
|-|-|-|
| 0 to 899 | 0 | x mod 2 |
| 900 to 1799 | 10 + x mod 4 | 1 + x mod 4 |
| 1800 to 2999 | x mod 40 | x mod 40 |

- Right: two groups, by rules 6 and 9. The second has c1 in "l10" to "l13" and c2 in "l1" to "l4",
  with 909 members and density 1.83. It's found if records 0 to 899 are left out. Records 1800 to
  2999 are noise, and give no groups by themselves.
- Got: the first group, and ahead of it **910 of the noise records**, with the 35 labels of c1 and
  the 35 of c2 that neither group has. **None of records 900 to 1799 is in any group.** The second
  group is lost for each starting x from 1 to 10.
- The false group is the commoner half of this. I planted two groups of 300 to 1,200 records in
  columns that were mostly categories, often with a label in common. Over 160 of 3,000 such tables
  gave a group that was mostly noise, and 8 lost a group that was well above its margin.

**7. Where a table has a few groups of many columns, they're reported again and again in two or
three of those columns.** In records 0 to 299, every cell is 10 + x mod 10. In the next four runs of
300 records, every cell is x mod 10 plus 30, 50, 70 and 90.

- Right: five groups, each with all ten columns. By README.md, a narrower group replaces a simpler
  one unless the members that it leaves out would be a group by themselves. Here those are just
  records of the uniform noise.
- Got: **17 groups.** After the five come twelve more, of 313 to 372 members. Each has all 300
  records of one of the five, in two or three of its columns, and a little noise.
- There were 12 to 18 groups for each starting x from 1 to 10. With three runs of 600, at 10, 30 and
  50, there are nine, and the first repeat adds just ten records to its group. I placed three groups
  of 600 at random in ten columns, and all 200 tables had repeats. So did 185 of 200 with four
  groups of 450 in five columns. None of these is a large group, so README.md's warning doesn't
  cover it.

**8. A related exact copy of a column brings back an overlap, or breaks up a group.** In both
tables, c9 is 2 × c1 + 32, and `related` is [["c1", "c9"]]. README.md says that a group is reported
with one of the two, so the answer should be the one that it gives when c9 is noise.

- *Start with x = 5.* In records 0 to 299, c1 is 20 + x mod 10 and c2 is 50 + x mod 10. In records
  100 to 399, c3 and c4 are 70 + x mod 10. Right: those two groups. Got: those two, and ahead of
  them their overlap,
  `203 records with 50 <= c2 <= 59 and 70 <= c3 <= 79 and 70 <= c4 <= 81 and 72 <= c9 <= 90`. There
  was a third group for 11 of the starting x's from 1 to 40, and for none without the copy. Unlike
  in bug 3, no column of one group is related to a column of the other.
- *Start with x = 1.* In every record, c2 is c1 + x mod 10. Right: one group on c1 and c2, the
  diagonal. Got: three. Two are its ends, on c1 and c2, and one is its middle, on c2 and c9. It's in
  pieces for 9 of the starting x's from 1 to 10, and for none without the copy.

### More gaps that could hurt, for the owner to decide
These follow from the rules, or the answer warns of them, so I don't count them as bugs.
- **A common value cuts a group in two, and its members that have the value are in neither piece.**
  In records 0 to 299, c1 is 20 + x mod 5 and c2 is 50 + x mod 10. In records 300 to 899, c2 is 54 +
  x mod 2 and c3 is 70 + x mod 10. The first group has density 2.14, but comes as two, on either
  side of 54 and 55, and 53 of its 300 are in no group. A default value that a fifth of the table
  has does the same. README.md only warns of cuts by chance, and this one came in every table.
- **A dense core breaks up the group around it.** c1 and c2 are 20 + x mod 20 in records 0 to 449,
  and 29 + x mod 2 in records 450 to 749. The whole has density 1.77. It comes as five groups, the
  core and four corners, and 121 of the 750 are in none.
- **One group with very many columns uses up the default budget in a small table.** With 300 of
  3,000 records agreeing on forty categories, the search is `:cut_short` after 14 s, though it has
  the group. With 300 columns of numbers it's `:cut_short` after 11 s, with no groups.
