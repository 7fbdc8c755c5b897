# subspace
A Stet package that finds groups of records that are tight in only some of their many columns.
Records with forty measurements may agree closely on three and be random in the rest, which hides
them from ordinary clustering. Each group comes with its columns, a description in ranges and its
members, and a record may be in several.

Add it to a program with `stet add PATH/TO/subspace local/subspace`, and then:

```stet
import random
import local/subspace

fn main() {
  // 1,000 random records, of which the first 100 agree on age and pulse.
  names: List<Text> = ["age", "weight", "pulse", "sleep"]
  var rng = random.new(1)
  var records = List.filled_by(1000, _ => names.map(_ => some(F64(rng.below(100)))))
  for row in 0..100 {
    records[row][0] = F64(rng.between(30, 39))
    records[row][2] = F64(rng.between(60, 69))
  }

  records[0][2] = none  // A missing value. NaN means the same.

  groups = match subspace.find_groups(names, records) {
    :complete(found) => found
    :cut_short(found) => {
      Console.print("The search ran out of steps, so there may be more groups.")
      found
    }
  }

  for group in groups { Console.print("{group}") }
}
```
```text
112 records with 29 <= age <= 40 and 60 <= pulse <= 70
```
demo/main.stet is a longer example, with forty columns and two groups that overlap.

## What you get
The strongest groups come first.

| Part of a `Group` | What it is |
|-|-|
| `columns` | The names of the columns that matter, in the table's order. There are at least two. |
| `description` | It prints as ranges, which are also in its `alternatives`. `fits(record)` tests any record, even a new one. A group that isn't a box, such as an L, has a few boxes joined by `or`. |
| `members` | The positions of the records that fit, in ascending order. |
| `density` | How many times more members it has than independence predicts, in its weakest column. For a group that's most of the table, it's near 1. |

`find_groups` fails with a `Problem` if a name is repeated, a record has the wrong size, a value is
infinite, an option is out of range or there are over three billion records. Its third argument is
optional, as in `subspace.Options { min_members: 50 }`.

| Option | Default | What it sets |
|-|-|-|
| `min_density` | 1.5 | Each column has to make a group this many times as dense as independence predicts. A large group needs less, as below. |
| `false_alarm_rate` | 0.01 | Roughly how often pure noise may give a group. Raise it, as far as 1, for a small table. |
| `min_members` | 10 | The smallest group to report. |
| `resolution` | √records, from 4 to 50 | A bin holds at most one part in this many of a column's values, and of their spread. With only ten or so records to a bin, even a large group can be missed. |
| `max_steps` | 10 billion | The search's budget. A step looks at one value or one cell. Binning, pruning and listing members aren't counted. |

### Large groups
A group that has most of the table makes the prediction itself, so it can't be much denser. Take its
*share* of the records that have values in all of its columns. If that's over a third, but not all
of them, each column only needs this density, and still has to beat chance:

    1 + (min_density - 1) × (1 - share)

That's 1.25 for half of the records and 1.05 for nine tenths, by default. Put another way, the odds
of being a member have to be `min_density` times what independence predicts.

A group can have up to about 97% of the records, as long as 20 or so are left outside it. Its ranges
may hold up to about a quarter of the other records each. In a table with no gaps, no group is
denser than `1 / share`, so a `min_density` of 2 finds only the tightest, and one above 2 finds none
with a share over `1 / (min_density - 1)`.

### Groups that share records
A narrower group replaces a simpler one only if the members that it leaves out wouldn't be a group
by themselves, in the table without the rest. Otherwise the simpler one is reported too, and the
narrower one goes if it's only the overlap of simpler ones. Members that lack a value, or lie just
past a soft edge, don't count as left out, as long as the narrower group really has half of them
all.

If too few are left out to tell from chance, they count as no group. They need half the evidence
that a new group does. For two ranges that are each a tenth of their column, in 3,000 records,
that's about 50 records. Tighter ranges need fewer, down to 10.

## How it works
1. Each column is divided into bins with round edges (bins.stet).
2. From each bin, it looks for crowded cells in every other column, and joins those that touch. It
   then adds one column at a time, while the group is denser than it would be with that column
   shuffled, and by more than chance. A first pass looks for large groups in the same way, from the
   peaks of each column (search.stet).
3. It drops groups that repeat stronger ones, are only the overlap of simpler ones, or are only
   what a large group leaves behind (pruning.stet).
4. Groups that touch in the same columns become one (joining.stet).
5. Any group that's then only the overlap of simpler ones is dropped (overlaps.stet).

The search is greedy, so `:complete` means that it finished, and not that no other group exists. A
group has to show in some pair of its columns, and needs a few dozen records to stand out from
chance. Many columns that rise and fall together give a few dozen overlapping groups and use up the
budget quickly, and even a column and its copy can give dozens. Keep just one of them. Remove
records that were entered twice too, since copies pass for groups. In bell-shaped or skewed columns,
the records outside a large group can be reported as a group too. Now and then a cell that's thin by
chance cuts a range in two, and a piece of a group is reported beside it.

On one core, 10,000 records of forty columns take about 0.3 s, and a million take 12 s and about
1 GB with the records. Time grows with the square of the number of columns, so 2,000 records of a
thousand take about three minutes. Each group that's found also takes a few passes over the records.

## What's proved, and what isn't
The rules are in NOTES.md. These are proved for every call of `find_groups`:
- It ends, and doesn't panic. Running out of memory isn't covered, and nor is how long it takes.
- It fails exactly when the table or the options have one of the problems above.
- A group's members are exactly the records that fit its description, and a missing value never
  satisfies a range.
- A group has at least `min_members` members and two columns. Its `columns` are those that its
  description uses, and each range has its column's name.
- A group has more members than it would on average if any one of its columns were shuffled among
  the records that have a value there. Its `density` is the least of those ratios, as a float. It's
  at least `min_density`, or for a large group at least the margin above. This and the two minimums
  are checked on every call, before a group is reported. A single box that the search accepted is
  proved to pass that check, unless it has too few members.
- No group that's returned is explained by the others, as rule 4 defines it. This is checked on
  every call too, after joining, and that check is proved to drop nothing else.
- The search has one budget, of `max_steps`, and the outcome is `:cut_short` exactly when that
  refused a step.
- Whenever the search has the grid list or count some records, it has just paid at least a step for
  each. The proof doesn't stop one payment from being used for several such calls.

The proofs assume that Stet's libraries do what they say. They'd all still hold if no group were
ever found, so much is only tested:
- **Finding groups.** Generated tables have one or two groups planted in them, and each has to be
  found with at least three quarters of its records. Others have a group on a coarse scale, far from
  the other records, or with up to nine tenths of the table. Harder shapes have hand-picked
  examples.
- **Which of two groups replaces the other.** Generated tables have two groups that share most of
  their records, or one with soft edges that has to stay one. Where narrower groups and missing
  values cut into a group, nearly half of its records have to be reported, and all but a few dozen
  of those that lack no value.
- **Raising `min_members`** from 10 keeps every group that's large enough, on generated tables.
- **Noise.** Generated tables of independent columns, even sharply peaked ones, give no groups at a
  `false_alarm_rate` of one in a million, and 500 fixed ones stay within the rate at 0.01 and 0.1.
- **A larger budget gives the same answer** as a complete search. The compiler keeps the search from
  seeing how many steps are left (budget.stet), and generated tables are tried around the least
  budget that's enough.
- **The rest of the search's work is paid for.** test/work.py measures the work for each step on six
  tables. It would miss a new unpaid loop that added less than about a third to each of them.
  test/many_groups.py checks that the work after the search grows about as the groups do.
- **The order of the records doesn't matter,** and **printed ranges are exact,** on generated
  tables.
- Which `Problem` is reported, the order of the groups, joining, the rest of pruning, the test
  against chance and the sizes of the bins.

rules.tests has the generated tables, which include extreme values and options, and compares their
groups with the slow model in model.tests. proofs/ has the lemmas.
