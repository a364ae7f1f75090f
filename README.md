# Alpaca Mating Planner

Ranks possible sires for an alpaca by how inbred the cria (her baby) would be, and names the
ancestors that each one shares with her. The herd's older Rust module loads the records, in a
sandbox confined to the records folder. A kinship matrix gives the figures, and can be compared with
the old module's recursion.

## Running it
Build it with `stet build`, which needs cargo. Keep tmp/main.foreign beside tmp/main.

    tmp/main --records testdata/farm rank Luna        # every available male, best first
    tmp/main --records testdata/farm pair Luna Moss   # one match, with every shared ancestor
    tmp/main --records testdata/farm compare          # each animal's inbreeding, new and old
    tmp/main --records testdata/farm compare Luna --time-limit 30s   # the same for her matches
    tmp/main --records testdata/loop check            # only check the records; these have a loop

Give an animal by its id or its name. The first command prints
[testdata/rank_luna.txt](testdata/rank_luna.txt).

The exit code is 1 if the records can't be used, 2 for a wrong command or animal, 3 if the two
calculations disagree, and 4 if the old module ran out of time (10 seconds by default), as it may
beyond ten or so full generations.

The matrix grows with the square of the herd. Ranking took about a second and 400 MB for 10,000
animals, and 15 seconds and 3.5 GB for 30,000.

## The records
Every `.csv` file in the folder is read, as UTF-8. Files, rows and columns may be in any order.

    id,name,sex,sire,dam,available
    H16,Luna,F,H13,H14,
    H23,Ghost,M,,,yes

`sire` and `dam` are ids, or blank if unknown, and every parent needs a row. Put `no` under
`available` for a male who's gelded, sold or dead. The `name` and `available` columns are optional,
and other columns are ignored.

## Reading a ranking
An unknown ancestor adds nothing to a figure, so the least-known male would look the safest. Males
are therefore listed in three groups. "Ancestry" counts his known parents, grandparents and
great-grandparents.

| Group | When | With no shared ancestor | With one |
|-|-|-|-|
| Well recorded | He and she both have 14 of 14 | 0.00%, unrelated on record | 6.25% |
| Thin ancestry | Either has fewer | unknown, CAN'T TELL | at least 6.25% |
| Unknown parent | His sire or dam is blank | unknown, CAN'T TELL | at least 6.25% |

A match is CLOSE from 6.25%, as for first cousins, and VERY CLOSE from 12.5%, as for half-siblings.

## What's proved
Given a checked pedigree:
- A male with an unknown parent is never judged unrelated, and comes after all males whose parents
  are known. A match is only judged unrelated if both sides have three full generations and share no
  ancestor.
- The ranking has each available male once, and no other animal. Within a group, a lower figure
  comes first.
- Every entry of the matrix equals the textbook recursion for kinship, with each halving rounded
  down to a multiple of 2^-60.
- The search for a pair's shared ancestors finds all of them, and no other animal.
- A comparison only counts as agreement if every row has an old figure within 10^-12 of the new one.

**Checked on every run:** parents come before their children in the pedigree, so no figure is ever
worked out from a loop.

**Only tested:** all of the Rust code and its sandbox; that the pedigree matches the records in any
order; finding and showing a loop; that the two calculations agree, on random herds with overlapping
generations; the CLOSE thresholds; how far back an ancestor is; and everything about how results are
printed.
