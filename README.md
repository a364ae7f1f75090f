# Alpaca Mating Planner

Ranks possible sires for an alpaca by how inbred the cria (her baby) would be, and names the
ancestors that each one shares with her. The herd's older Rust module loads the records, in a
sandbox confined to the records folder. A kinship matrix gives the figures, and can be compared with
the old module's recursion.

## Running it
Build it with `stet build`, which needs cargo. Keep tmp/main.foreign beside tmp/main.

    tmp/main --records testdata/farm rank Luna        # every available male, best first
    tmp/main --records testdata/farm pair Luna Moss   # one match, with every shared ancestor
    tmp/main --records testdata/farm compare          # each animal's inbreeding, new and old
    tmp/main --records testdata/farm compare Luna --time-limit 30s   # the same for her matches
    tmp/main --records testdata/loop check            # only check the records; these have a loop

Give an animal by its id or its name. The first command prints
[testdata/rank_luna.txt](testdata/rank_luna.txt).

The exit code is 1 if the records can't be used, 2 for a wrong command or animal or for output that
couldn't be written, 3 if the two calculations disagree, and 4 if the old module ran out of time (10
seconds by default), as it may beyond ten or so full generations.

## Limits
- "Unrelated" needs three full generations on both sides. With fewer, a pair who share no
  ancestor on record get CAN'T TELL.
- A named parent with no row is refused, unless it's a stand-in, since it may be a typing slip that
  hides a relationship. An outside animal needs a row of its own.
- The planner is for a herd and its ancestors, and not a whole registry. Even `pair` fills in the
  whole matrix, which grows with the square of the herd and takes 10 GB for 50,000 animals. Ranking
  took about a second and 400 MB for 10,000, and 20 seconds and 3.5 GB for 30,000.
- If the old module's process is killed from outside, `compare` stops with no rows, and exits with 101.
- The sandbox leaves the system's own folders, such as /usr, readable. The loader doesn't read there,
  but only its own code keeps it from private files that you put in one.

## The records
Every `.csv` file in the folder is read, as UTF-8. Files, rows and columns may be in any order.

    id,name,sex,sire,dam,available
    H16,Luna,F,H13,H14,
    H23,Ghost,M,,,yes

`sire` and `dam` are ids, or blank if unknown, and every known parent needs a row. Put `no` under
`available` for a male who's gelded, sold or dead. The `name` and `available` columns are optional,
and other columns are ignored.

Eight words are stand-ins, in any mix of capitals: `unknown`, `unk`, `none`, `n/a`, `na`, `?`, `-`
and `0`. A `sire` or `dam` that's just a stand-in means what a blank means, and needs no row. A row
whose id is a stand-in is refused. Nothing else is one, so `00` and `NA1` are ordinary ids, and a
name may be anything.

**Any other made-up parent with a row counts as a real one.** A row for "Outside stud" would count
as a known ancestor, and make half-siblings of all who name it.

## Reading a ranking
An unknown ancestor adds nothing to a figure, so the least-known male would look the safest. Males
are therefore listed in three groups. "Ancestry" counts his known parents, grandparents and
great-grandparents.

| Group | When | With no shared ancestor | With one |
|-|-|-|-|
| Well recorded | He and she both have 14 of 14 | 0.00%, unrelated on record | 6.25% |
| Thin ancestry | Either has fewer | unknown, CAN'T TELL | at least 6.25% |
| Unknown parent | His sire or dam is blank or a stand-in | unknown, CAN'T TELL | at least 6.25% |

A match is CLOSE from 6.25%, as for first cousins, and VERY CLOSE from 12.5%, as for half-siblings.

Within a group, the lowest figure comes first. Males with the same figure and verdict go by their
ancestry count, highest first, then by generation, oldest first, and then by id. Figures are compared
before they're rounded, so two that print alike may still differ.

## What's proved
The proofs start from the records that the Rust loader returns, and cover runs that don't panic.

- **The pedigree.** Every command works from one animal for each record, with the parents that the
  record names, and a blank in place of each stand-in. Records that repeat an id, have a stand-in for
  an id, name a parent who has no row, or list an animal as its own ancestor never pass the check.
  That sound records do pass, and the message and exit code for the others, are only tested. So are
  which words count as stand-ins, and that all the output is the same as for blanks.
- **The figures.** Every entry of the matrix equals the textbook recursion for kinship, with each
  halving rounded down to a multiple of 2^-60. Turning that into a percentage or a decimal is only
  tested.
- **Unknown parents.** A male with a blank or a stand-in for a parent is never judged unrelated, and
  is ranked after all males whose parents are known. A match is judged unrelated only if both sides
  have three full generations and share no ancestor.
- **The verdicts.** Each match gets the group and the verdict that are described above, with CLOSE
  from exactly 6.25% and VERY CLOSE from exactly 12.5%.
- **The ranking** has each available male once, and no other animal. Within a group, a lower figure
  comes first, equal figures go by verdict, and then a higher ancestry count comes first. Counting
  ancestors short of 14 of 14, and breaking further ties, are only tested.
- **Shared ancestors.** The search finds each of a pair's once, and no other animal. How far back
  each one is, and listing them, is only tested.
- **The comparison** has a row for every birth with two known parents, or for every available male.
  Once it's printed, the exit code is 3 if any old figure isn't within 10^-12 of the new one,
  otherwise 4 if any is missing, and otherwise 0. Passing matings and answers to and from the old
  module is only tested.
- **The output.** `rank`, `pair` and `compare` hand those results whole to the code that words them,
  and print all that it returns. For thin ancestry or an unknown parent, `pair` includes its warning.
  The rest of what you read is only tested: that a table shows every row in order, that each verdict
  gets the right words, and that `rank` and `pair` never show a doubtful match with a bare figure.
  So is finding an animal by its id or name.

## What's checked as it runs
- Parents come before their children in the pedigree. The proofs about loops and figures rely on it.
- An old module that stops before its time limit must have answered every mating, or the program
  panics.
- The kernel's sandbox lets the old module read the records folder and the system's own programs and
  libraries, such as /usr, and change nothing. The build refuses code that would give it a writable
  folder or the network, or take it out of the sandbox.

## What's only tested
Besides what's named above:
- All of the Rust code, including which files it reads. test/quotes.py, which needs python3, checks
  that stray quotes in names and notes don't lose an animal or change its parents.
- That the two calculations agree, and that the order of the records makes no difference, on random
  herds with overlapping generations.
- All that `rank` and `pair` print, against a plain model on random herds, and each command's warning
  for a gap at any of the 14 places on either side.
- The time limit, and that `compare` and `rank` show every row for a herd of 12,000.
- The sandbox. test/read_only.sh builds the program around a loader that tries to write, remove,
  rename and read elsewhere.
