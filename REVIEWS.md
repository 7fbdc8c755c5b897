# Reviews

## 2027-01-09, of 96f3cc9
I called `find_groups` from a program outside the project, on thousands of tables built from known
answers. They had 1 to 50 planted groups, skewed columns, flags, ratings, categories, ties, missing
values, extreme numbers, related copies, and up to 100,000 records. I also tried extreme options,
small budgets, shuffled records and lists, empty tables and noise. I saw no panic, no two related
columns in a group, and no change with order or with a budget that was enough. I found four bugs.

The tables below are filled as in the ticket. Each has 3,000 records and ten columns, c0 to c9, and
is filled record by record, left to right. Start with x = 1, and before each cell set x to
48271 × x mod 2147483647. A cell is x mod 100, unless the case says otherwise. Options have their
defaults unless given, and every search said `:complete`.

### Bugs, worst first
**1. Groups are lost when several of them fill most of the table, in the same columns.**

| Records | c1 | c2 |
|-|-|-|
| 0 to 899 | 20 + x mod 10 | 70 + x mod 10 |
| 900 to 1799 | 60 + x mod 10 | 70 + x mod 10 |
| 1800 to 2699 | 65 + x mod 10 | x mod 10 |

- Right: at least `65 <= c1 <= 74 and 0 <= c2 <= 9` (903 members, density 2.11) and
  `20 <= c1 <= 29 and 70 <= c2 <= 79` (902 members, density 1.59). Both are tight, far apart and
  above `min_density`, so rule 6 of NOTES.md says that they're found.
- Got: **no groups at all.** With 800 records in each of the three, both are found.
- Likewise, take four runs of 750 records, with c1 and c2 starting at (25, 75), (35, 30), (70, 50)
  and (75, 75), each plus x mod 10. Only the second is reported. The first has density 2.00, and the
  third 2.66. That happened for each starting x from 1 to 10.
- It's common. I placed 3 to 6 such squares at random, with none touching. Where they had 90% or all
  of the records, 115 of 872 tables lost a square with a density over 1.8. Where they had 60% or
  less, none of 631 did. Round clusters are lost too.

**2. A group is lost when a larger one is near its corner.** In records 0 to 299, c1 is
20 + x mod 5 and c2 is 50 + x mod 5. In records 300 to 449, c1 is 24 + x mod 5 and c2 is
56 + x mod 5.

- Right: the second group is reported too, by rule 6. `24 <= c1 <= 28 and 56 <= c2 <= 60` has 159
  members and density 5.2, and shares no record with the first.
- Got: only `304 records with 20 <= c1 <= 24 and 50 <= c2 <= 54`. None of records 300 to 449 is in
  any group.
- It's found if the first group is left out, or if its own c1 starts at 25. It's lost for 2 of the
  starting x's from 1 to 20. I saw the like with other sizes and widths, and with round clusters.

**3. With `related`, the overlap of two groups is reported as a third.** In records 0 to 299, c1 is
20 + x mod 10 and c2 is 50 + x mod 10. In records 100 to 399, c3 and c4 are 70 + x mod 10. `related`
is [["c1", "c3"]].

- Right: the two groups that it gives without the option, one on c1 and c2 and one on c3 and c4.
  Neither has two related columns. SPEC.md drops groups that simpler ones explain, and README.md
  says that mere overlaps are dropped. (Rule 4's wording misses this case, as a host has c3.)
- Got: those two, and ahead of them, as the strongest,
  `220 records with 19 <= c1 <= 29 and 50 <= c2 <= 59 and 70 <= c4 <= 79`. That's the 202 records
  that the two share and 18 others. There was a third group for each starting x from 1 to 10.

**4. A group is reported twice if a related copy of its column is often missing.** In records 0 to
299, c1 is 20 + x mod 10 and c2 is 50 + x mod 10. In every record, c9 is missing if x mod 100 is
under 60, and is otherwise 2 × c1 + 32. `related` is [["c1", "c9"]].

- Right: one group. README.md says that it's reported with one of the related columns, and only with
  each if they go together loosely or one is a category. This is an exact copy in other units.
  (NOTES.md only promises to drop a version that has half of the stronger one's members.)
- Got: `330 records with 20 <= c1 <= 29 and 50 <= c2 <= 59`, and also
  `129 records with 50 <= c2 <= 59 and 72 <= c9 <= 93`, all of which are in the first. It's reported
  once with 45% missing, and twice with 50%, 55% or 80%.

### Known gaps that could hurt, for the owner to decide
README.md or NOTES.md names each of these. The answer gives no sign of any of them.
- **Missing values can leave nearly half of a group in no group.** Say 300 records agree on c1, c2
  and c3, and c3 is missing in 45% of the table. Only the group on all three is reported, with 169
  of them, though c1 and c2 alone would find them all. A group on ten columns that each lack 5% of
  their values is reported with 180 of its 300.
- **A higher `resolution` can lose everything.** A group of 300 in 3,000 records, on two continuous
  columns, is found at 100. At 200, which is 15 records to a bin, there are no groups.
- **False groups beside a large one.** With half of the records in one group, 4 of 40 tables of
  skewed columns gave more groups, one with 956 of the other records. So did 1 of 40 of bell curves.
- **Labels that don't belong.** Where two groups of 900 had the same label, and one was just short
  of `min_density`, a group of numbers was reported again, with 14 of the other 19 labels.
- **Repeated records pass for groups.** Noise that's entered twice gave two groups.
- **A group that shows in no pair of its columns is missed,** as when c2 is (c0 + c1) mod 100.
- **Copied categories are slow unless they're `related`.** Two copies of a column of 5,000 labels,
  in 100,000 records, took 54 s and gave 4,978 groups. With the option, it's 0.5 s and one group.
