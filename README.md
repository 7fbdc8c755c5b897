# subspace
This Stet package finds groups of records that are alike in only a few of their many columns.
Records with forty measurements may agree closely on three and be random in the rest, which hides
them from ordinary clustering. You give the package a table, and it tells you which columns matter
for each group, describes the group in ranges that you can read, and lists its members. A record may
be in several groups. Columns may hold numbers or [categories](#categories), and may have gaps.

## Finding groups
Make a program beside this package's folder, which is called `subspace` here, and add the package
to it:

```sh
stet new groups tool empty
cd groups
stet add ../subspace local/subspace
```
Put this in src/main.stet. It makes up a table with one group in it, and calls `find_groups`.

```stet
import random
import local/subspace

fn main() {
  // 1,000 random records, of which the first 100 agree on age and pulse.
  names: List<Text> = ["age", "weight", "pulse", "sleep"]
  var rng = random.new(1)
  var records = List.filled_by(1000, _ => names.map(_ => some(F64(rng.below(100)))))
  for row in 0..100 {
    records[row][0] = F64(rng.between(30, 39))
    records[row][2] = F64(rng.between(60, 69))
  }

  records[0][2] = none  // A missing value. NaN means the same.

  groups = match subspace.find_groups(names, records) {
    :complete(found) => found
    :cut_short(found) => {
      Console.print("The search ran out of steps, so there may be more groups.")
      found
    }
  }

  for group in groups { Console.print("{group}") }
}
```
Then `stet run src/main.stet` prints the group. It has the 99 planted records that have a pulse, and
13 others that fit the same ranges by chance.

```text
112 records with 29 <= age <= 40 and 60 <= pulse <= 70
```
For a longer example, with forty columns and two groups that overlap, run `stet run demo/main.stet`
in this package's folder.

`find_groups` takes the names of the columns, and the records, each with an entry for every name. It
returns the strongest groups first, and says whether the search finished or ran out of its budget.

| Part of a `Group` | What it is |
|-|-|
| `columns` | The names of the columns that matter, in the table's order. There are at least two. |
| `description` | It prints as ranges and sets, which are also in its `alternatives` and its `sets`. `fits(record)` tests any record, even a new one. A group that isn't a box, such as an L, has a few boxes joined by `or`. |
| `members` | The positions of the records that fit, in ascending order. |
| `density` | How many times more members it has than independence predicts, in its weakest column. For a group that's most of the table, it's near 1. |

The search can miss a group, or report one twice. Read the [limits](#limits) before you rely on an
answer.

## What's proved, and what's only tested
The proofs are about each group that's reported: its members, its columns and its density. That the
right groups are reported is only tested, and the proofs would all still hold if none were ever
found. They also assume that Stet's libraries do what they say. NOTES.md has the rules in full.

These are proved for every call of `find_groups`:
- It ends, and doesn't panic. Running out of memory isn't covered, and nor is how long it takes.
- It fails exactly when the table or the options have one of [these problems](#bad-input).
- A group's members are exactly the records that fit its description, and a missing value never
  satisfies a range or fits a set. A record fits a set exactly when its entry is the position of one
  of the set's labels.
- Each label of a set has the text and the position that it was given in `categories`, and a column
  of categories never gets a range.
- A group has at least `min_members` members and two columns. Its `columns` are those that its
  description uses, and each range and set has its column's name.
- No group has two columns that one list in `related` names, even if the search was cut short. Two
  columns only count as related if one list names both.
- A group has more members than it would on average if any one of its columns were shuffled among
  the records that have a value there. Its `density` is the least of those ratios, as a float. It's
  at least `min_density`, or for a [large group](#large-groups) at least its lower margin. A group's
  density, size and number of columns are checked on every call, before it's reported. A single box
  that the search accepted is proved to pass that check, unless it has too few members.
- No group is just the overlap of reported groups that each have only some of its columns (rule 4 of
  NOTES.md). This is checked on every call too, as the last step, and that step is proved to drop
  nothing else. It doesn't cover an overlap that lacks a column of one of those groups, as can
  happen with `related`.
- The search has one budget, of `max_steps`, and the outcome is `:cut_short` exactly when that
  refused a step.
- Before the search lists or counts some records, it pays at least a step for each. The proof
  doesn't stop one payment from covering several such passes, so `max_steps` isn't proved to limit
  the work.

The rest is only tested, mostly on generated tables:
- **Groups are found.** Tables have one or two groups planted in them, and each has to be found with
  at least three quarters of its records. Others have a group on a coarse scale, far from the other
  records, with up to nine tenths of the table, in skewed columns, or with sets whose labels have to
  be found exactly. Harder shapes have hand-picked examples, as do labels that are left over or
  gather in different places.
- **A group is found beside others, and only once.** Tables have up to six squares that fill them,
  groups that share a label, a group at the corner of a larger one, or up to five groups in the same
  columns. Two of these tests meet one of the limits, and so fail, in about one table of 10,000.
- **A narrower group replaces a simpler one only when it should.** Tables have two groups that share
  most of their records, or one with soft edges that has to stay one. Where narrower groups and
  missing values cut into a group, nearly half of its records have to be reported, and all but a few
  dozen of those that lack no value.
- **A group is still found among related columns.** Tables have one whose columns have copies, as
  numbers or as labels. Hand-picked examples show which of the copies it gets.
- **Noise gives no groups.** Tables of independent columns, even sharply peaked ones, give none at a
  `false_alarm_rate` of one in a million, and 500 fixed ones stay within the rate at 0.01 and 0.1.
  The same goes for tables with categories, which have up to as many labels as records.
- **Each label earns its place** in its set, by Fisher's exact test.
- **Order doesn't matter,** whether it's that of the records, the labels or the lists in `related`.
  Lists that relate nothing change nothing.
- **The printed ranges and sets are exact,** so they pick out just the members.
- **Raising `min_members` from 10 keeps every group that's large enough.**
- **A larger budget gives the same answer** as a complete search. The compiler keeps the search from
  seeing how many steps are left, and tables are tried around the least budget that's enough.
- **The rest of the search's work is paid for.** A script measures the work for each step on eight
  tables. It would miss a new unpaid loop that added less than about a third to each of them.
  Another checks that the work after the search grows about as the groups do.
- Tests are also the only check of which `Problem` is reported, the order of the groups, joining,
  the earlier steps that drop groups, the test against chance and the sizes of the bins.

## Options
`find_groups` takes options as a third argument, such as `subspace.Options { min_members: 50 }`.

| Option | Default | What it sets |
|-|-|-|
| `min_density` | 1.5 | Each column has to make a group this many times as dense as independence predicts. A large group needs less, as below. |
| `false_alarm_rate` | 0.01 | Roughly how often pure noise may give a group. Raise it, as far as 1, for a small table. |
| `min_members` | 10 | The smallest group to report. |
| `resolution` | √records, from 4 to 50 | A bin holds at most one part in this many of a column's values, and of their spread. |
| `max_steps` | 10 billion | The search's budget. A step looks at one value or one cell. Binning, pruning and listing members aren't counted. |
| `categories` | none | The columns whose entries stand for labels, each by its name and with its list of labels. |
| `related` | none | Lists of the names of [columns that go together](#related-columns). No group has two columns that one list names. |

### Bad input
`find_groups` fails with a `Problem` if a name is repeated, a record has the wrong size, a value is
infinite, an option is out of range or there are over three billion records. It also fails if
`categories` has a name that isn't a column or is given twice, a column lists a label twice, or an
entry there is neither missing nor the position of a label. And it fails, giving the name, if a list
in `related` has a name that isn't a column, or has the same name twice.

## The fine points

### Large groups
A group that has most of the table makes the prediction itself, so it can't be much denser. Take its
*share* of the records that have values in all of its columns. If that's over a third, but not all
of them, each column only needs this density, and still has to beat chance:

    1 + (min_density - 1) × (1 - share)

That's 1.25 for half of the records and 1.05 for nine tenths, by default. Put another way, the odds
of being a member have to be `min_density` times what independence predicts.

### Groups that share records
A narrower group replaces a simpler one only if the members that it leaves out wouldn't be a group
by themselves, in the table without the rest. Otherwise the simpler one is reported too, and the
narrower one goes if it's only the overlap of simpler ones. Members that lack a value, or lie just
past a soft edge, don't count as left out, as long as the narrower group really has half of them
all.

Where groups fill much of some columns, the noise beside them is denser than independence predicts.
So if both groups have sharp edges, the members that are left out also have to stand out among the
records that no group has in those columns.

### Categories
A record's entry in a column of categories is the position of its label, from 0, or is missing. If
your records have the column as text, number the labels first:

```stet
import random
import local/subspace

data Customer { region: Text, age: F64 }

fn main() {
  // 2,000 random customers, of which the first 200 are in their thirties, in the east or the north.
  regions: List<Text> = ["north", "south", "east", "west", "coast", "hills", "isles", "plains"]
  var rng = random.new(1)
  customers = List.filled_by(2000, row => if row < 200 {
    Customer { region: regions[2 * rng.below(2)], age: F64(rng.between(30, 39)) }
  } else {
    Customer { region: regions[rng.below(8)], age: F64(rng.between(18, 90)) }
  })

  // Number the labels as they turn up. Any order gives the same groups.
  var positions = Map<Text, Int>(), records = List<List<F64?>>()
  for customer in customers {
    position = positions.get_or_insert(customer.region, positions.size)
    records.push([F64(position), customer.age])
  }

  region = subspace.Category { name: "region", labels: positions.keys() }
  options = subspace.Options { categories: [region] }
  :complete(groups) = subspace.find_groups(["region", "age"], records, options) else return
  for group in groups {
    Console.print("{group}")
    Console.print("{group.description.sets[0].labels.map(label => label.text)}")
  }
}
```
```text
252 records with region in {"east", "north"} and 30 <= age <= 39
["east", "north"]
```
One label prints as `region = "north"`. Labels go in order of their code points, with a backslash
before any quote or backslash. Each of a description's `sets` has a `column`, a `name` and `labels`,
and each label has its `text` and its `position`. All the boxes of a group have the same sets, and a
group with only sets has one empty alternative. Labels have no order, and `resolution` never lumps
them together.

**How many records a label needs.** Among the records that fit the rest of its box, it has to be
more common than in its whole column, by more than chance. It also has to be `min_density` times as
common there as the labels that aren't, by more than the luckiest label would be. It never counts
with fewer than 3 records in the box. With the default options, in a group of 300 records of 3,000:

| The label | Records that it needs in the group |
|-|-|
| Only the group has it, in a column of 20 labels | 3 or 4 |
| Only the group has it, in a column of 1,000 labels | 5 or 6 |
| A dozen other records have it too | about 10 |
| 135 other records have it too | 30 to 40 |

A label needs more in a large group, such as 50 or 60 in one that's 70% of the table. The group as a
whole still needs a few dozen records, and a few more for each label. One with only sets needs some
label that 10 records have. A lucky label joins a real set about as often as `false_alarm_rate`, at
most.

**Places that overlap in part.** Labels share a box only if each of them reaches both halves of each
of its ranges, and each label of its other sets. A label fails that if it's no more common in such a
part than in its whole column, and is at least twice as common in the rest, by more than chance. So
labels at 20 to 29 and at 22 to 31 share a box, and those at 20 to 29 and at 25 to 34 each get their
own. A label that's in two places can be in two groups.

**Labels that are left over.** A group makes all the other labels of its column more common
everywhere else. So a label also has to stand out once the grouped records of other labels are set
aside. In two columns of yes and no, that usually leaves one of "both yes" and "both no", and it's
the smaller.

### Related columns
If you already know that some columns go together, the groups that say so only bury the others. List
those columns, and no group will have two that one list names:

```stet
options = subspace.Options { related: [["weight", "bmi"], ["city", "region", "country"]] }
```
They may be numbers, categories or a mix. A column may be in several lists, and that doesn't relate
the others to each other: with `["height", "weight"]` and `["weight", "bmi"]`, a group may still
have height and bmi. A list with fewer than two names relates nothing. The order of the lists, and
of their names, doesn't matter.

Each of the columns can still be in a group with others. Records that agree on weight, bmi and age
are reported with age and one of the first two, whichever makes the stronger group. Records that
only agree on weight and bmi aren't reported.

## Limits
The search is greedy, so `:complete` means that it finished, and not that no other group exists. The
answer says when the budget ran out, but gives no sign of the other limits below.

### Groups that are missed
- **A group needs a few dozen records** to stand out from chance. For a small table, raise
  `false_alarm_rate`.
- **A group has to show in some pair of its columns.** If you suspect that a sum or a ratio of
  columns matters, add it as a column.
- **With only ten or so records to a bin,** even a large group can be missed. Lower `resolution`, or
  leave it at its default.
- **A large group can have up to about 97% of the records,** as long as 20 or so are left outside
  it. Its ranges may hold up to about a quarter of the other records each. If you expect a larger
  one, search a table that has more of the other records.
- **A high `min_density` rules out large groups.** In a table with no gaps, no group is denser than
  `1 / share`. So a `min_density` of 2 finds only the tightest, and one above 2 finds none with a
  share over `1 / (min_density - 1)`. Keep it under 2 to find them.
- **A group that shares a range with others** is less dense for it, and isn't reported if that
  leaves it short of its margin. Near the margin, it may lose an edge or a column, or come in
  pieces. In a table of 1,500 records that groups fill, one that's well above it is missed about
  once in a hundred. Lower `min_density`, or search again without the members of the other groups.
- **A narrower group hides a simpler one if it leaves too few members out** to tell from chance.
  They need half the evidence that a new group does. For two ranges that are each a tenth of their
  column, in 3,000 records, that's about 50 records. Tighter ranges need fewer, down to 10. To see
  the simpler group, search again without the narrower one's further columns.
- **A real group of only sets is taken for leftovers** if each set has over half of its column's
  labels, and other groups have some of the rest. If labels mean much the same, give them as one.

### Groups with the wrong members
- **Missing values add up.** A member needs a value in each of its group's columns, so a group on
  ten columns that each lack 5% has under two thirds of its records. Leave out the columns with the
  most gaps, or test the other records against just the ranges that they have values for.
- **A range ends at the edge of a bin,** and may take in a bin or two of noise. A tenth of a group's
  members can then be records that only lie beside it. A higher `resolution` gives narrower bins.
- **Groups with less than a bin or two between them** may be reported as one. Among close neighbors,
  a group with soft edges may lose up to a quarter of its records. Try a higher `resolution`, or
  search again among just the records around them.
- **A label that two groups share may stay out of one.** One group can make it so common in its
  column that it's no more common in the other's box, and the records that have it then stay out
  too. Search again without the first group's members.
- **Where three groups share columns of categories,** one of them now and then gets labels that
  don't belong to it. Check it by searching again without the members of the other two.

### Groups that are repeated
You can tell a repeat by its `members`, since most of them are in another group too. Keep the group
that comes first, unless a line here says more.
- **A group can be reported again in fewer columns** if it has soft edges, overlaps another in some
  columns, comes in pieces, or lies in skewed columns. So can one that's about a third of the table
  and shares a range.
- **Beside a large group,** a small one that shares two of its columns can be reported again without
  its others.
- **Stray values give near copies.** A group of eight columns, with 2% of its values stray, comes
  back as about three, each with some of its columns. Read them as one group with all the columns.
- **A cell that's thin by chance** now and then cuts a range in two, and a piece of a group is
  reported beside it. The two have the same columns, and ranges that nearly meet. Read them as one,
  or try a lower `resolution`.
- **Columns that rise and fall together** give a few dozen overlapping groups, and even a column and
  its copy can give dozens. List them in [`related`](#related-columns), or keep just one of them.
- **With `related`, an overlap can be reported as a third group.** That happens if a column of one
  group is related to a column of the other, and also through an exact copy of a column. Drop a
  group whose members are just those that two others share, and leave exact copies out of the table.
- **A related copy can break a diagonal into pieces,** of which some have the column and some have
  its copy. Leave the copy out of the table.
- **A group can be reported with each of two related columns** if they only go together loosely, if
  one is a category whose labels cut off some of the records, or if one is a copy that's missing in
  over half of the records. A piece of it can also come back in a coarser category, such as the
  region of a city. Keep just the fuller or finer of the two columns.

### Groups that aren't real
- **Records that were entered twice** pass for groups. Remove the copies.
- **Codes for "no value" pass for groups.** If the same records have a code such as -9999 in two
  columns, both they and all the others are reported as groups. Give such codes as missing.
- **In bell-shaped or skewed columns, the records outside a large group** can be reported as a group
  too. Search again without the large group's members, and see if it's still there.
- **With several groups of many columns in skewed noise,** a broad box of that noise can be
  reported. Taking the logarithm of the skewed columns makes that much rarer.
- **The labels that are left over can be reported** if the column's labels are very uneven, in about
  one such table in fifty. Search again without the other groups' members, and see if it's still
  there.

### Time and the budget
On one core, 10,000 records of forty columns take about 0.3 s, and a million take 12 s and about
1 GB with the records. Each group that's found also takes a few passes over the records. If a search
is `:cut_short`, you can always raise `max_steps`, but it's often better to give it less to do.
- **Time grows with the square of the number of columns,** so 2,000 records of a thousand take about
  three minutes. Leave out the columns that can't matter.
- **Groups of very many columns use up the default budget.** One group on 300 columns of 3,000
  records does, and so do three on all forty columns of 100,000. Twenty times the budget may not be
  enough for those, so search a few of the columns at a time.
- **Many columns that rise and fall together** use it up quickly too. List them in `related`, or
  keep just one of them.
- **Long lists in `related` cost time,** since a group is grown again from each pair of columns that
  could describe it. With 100,000 records of forty columns, a group of four takes 6 s in place of
  1 s if each of its columns is in a list of ten. With a million records, that uses up the default
  budget. Keep just a few columns of a long list.
- **Categories cost little unless they have thousands of labels.** On a slower machine, 100,000
  records of forty columns take 1 s. They take 4 s if ten of the columns have from 2 to 10,000
  labels or one for each record, and 9 s if nine of those have 8,000. Leave out columns of ids.
- **A column that another determines** gives a group for each of its labels, and a thousand of those
  take half a minute. List the two in `related`.

## How it works
1. Each column is divided into bins with round edges (bins.stet), or has a bin for each label. From
   then on, the search only sees each record's bins (grid.stet).
2. From each bin, the search looks for crowded cells in every other column, joins those that touch,
   and follows their records out to where they end (grid/edges.stet). It then adds one column at a
   time, while the group is denser than it would be with that column shuffled, and by more than
   chance. A first pass looks for large groups in the same way, from the peaks of each column. In a
   column of categories it picks the crowded labels, and it never tries a column beside one that
   it's related to. search.stet says which file in search/ does which job.
3. Pruning drops the groups that repeat stronger ones, only add noise to narrower ones, or are only
   the overlap of simpler ones (pruning.stet). What groups leave behind is dropped too (leftovers/).
4. Groups that touch in the same columns become one (joining.stet).
5. Any group that's then only the overlap of simpler ones is dropped (overlaps.stet).

To check a change, run `stet prove --thorough`, and then `stet test --thorough --scripts`.

| Where | What it has |
|-|-|
| tests/ | The tests of the whole package, with a file for each subject. checks.tests and tables.tests have their helpers. |
| The .tests files beside the modules | Each module's own tests. samples.tests makes random tables, and model.tests is the slow model that groups are compared with. |
| test/ | Scripts that search tables of up to 200,000 records, or measure the work. |
| proofs/ | The lemmas, and the proofs that took a long search. |
