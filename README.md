# Alpaca Mating Planner

This program helps an alpaca breeder choose a sire for a female. It ranks the males by how inbred
the cria (her baby) would be, names the ancestors that each one shares with her, and warns when the
records are too thin to tell. It can also share the males out for a whole season.

The herd's older Rust module, called "the old module" below, loads the records in a sandbox that's
confined to the records folder. The figures come from a matrix of how closely each animal is related
to every other, and can be compared with the old module's slower calculation.

## Ranking the sires for a female
Build the program with `stet build`, which needs cargo. That writes tmp/main and tmp/main.foreign,
which must stay together. Then give it a folder of records, and a female's id or name. This command
ranks the males of a made-up herd for Luna:

    tmp/main --records testdata/farm rank Luna

    Sires for Luna (H16), by how inbred the cria would be.
    Her ancestry: 14 of 14 known, back to her great-grandparents.

    Well recorded: three full generations are known on both sides.
    #  Sire          Inbreeding  Verdict              Ancestry  Shared ancestors
    1  Zephyr (R15)       0.00%  unrelated on record  14 of 14  none on record
    2  Moss (H21)         3.12%  related              14 of 14  Apollo (H09), Daisy (H12), Inca (H01) and 3 more
    3  Jasper (H20)       6.25%  CLOSE                14 of 14  Apollo (H09), Daisy (H12), Inca (H01) and 3 more
    4  Comet (H19)       12.50%  VERY CLOSE           14 of 14  Atlas (H13), Apollo (H09), Clover (H10) and 4 more
    5  Orion (H17)       25.00%  VERY CLOSE           14 of 14  Atlas (H13), Bella (H14), Apollo (H09) and 11 more

    Thin ancestry, his or hers: the true figure may be higher.
    #  Sire              Inbreeding  Verdict     Ancestry  Shared ancestors
    1  Rowan (R13)          unknown  CAN'T TELL   6 of 14  none on record
    2  Flint (H22)   at least 6.25%  CLOSE       10 of 14  Clover (H10), Condor (H03), Misti (H04)
    3  Atlas (H13)  at least 25.00%  VERY CLOSE   6 of 14  Atlas (H13), Apollo (H09), Clover (H10) and 4 more

    Unknown parent: not ranked, as any of these may be her close relative.
    #  Sire         Inbreeding  Verdict     Ancestry  Shared ancestors
    -  Rusty (H24)     unknown  CAN'T TELL   7 of 14  none on record
    -  Ghost (H23)     unknown  CAN'T TELL   0 of 14  none on record

### Reading a ranking
An unknown ancestor adds nothing to a figure, so the least-known male would look the safest. Males
are therefore listed in three groups. "Ancestry" counts his known parents, grandparents and
great-grandparents.

| Group | When | With no shared ancestor | With one |
|-|-|-|-|
| Well recorded | He and she both have 14 of 14 | 0.00%, unrelated on record | 6.25% |
| Thin ancestry | Either has fewer | unknown, CAN'T TELL | at least 6.25% |
| Unknown parent | His sire or dam isn't known | unknown, CAN'T TELL | at least 6.25% |

CAN'T TELL means that the two share no ancestor on record, but the gaps could hide one. A pair who do
share one are "related" below 6.25%, CLOSE from 6.25%, as for first cousins, and VERY CLOSE from
12.5%, as for half-siblings.

Within a group, the lowest figure comes first. Males with the same figure and verdict go by their
ancestry count, highest first, then by generation, oldest first, and then by id. Figures are compared
before they're rounded, so two that print alike may still differ.

## The other commands
Each takes the same folder, and any animal may be given by its id or its name.

    tmp/main --records testdata/farm pair Luna Moss   # one match, with every shared ancestor
    tmp/main --records testdata/farm plan             # one sire or none for every available female
    tmp/main --records testdata/farm compare          # each animal's inbreeding, new and old
    tmp/main --records testdata/farm compare Luna --time-limit 30s   # the same for her matches
    tmp/main --records testdata/loop check            # only check the records; these have a loop

All the records go in one folder. A second `--records` or `-r` is refused, even for the same folder,
and so is a second `--per-male` or `--time-limit`. Only `--book` may be repeated.

The exit code is 1 if the records can't be used, 2 for a wrong command or animal, for bookings that
can't be kept or for output that couldn't be written, 3 if the two calculations disagree, and 4 if
the old module ran out of time (10 seconds by default), as it may beyond ten or so full generations.

## The records
Every `.csv` file in the folder is read, as UTF-8. Files, rows and columns may be in any order.

    id,name,sex,sire,dam,available
    H16,Luna,F,H13,H14,
    H23,Ghost,M,,,yes

`sire` and `dam` are the ids of the father and the mother, or blank if unknown. Every known parent
needs a row, and an id that has two rows is refused, even if they're the same. An animal is available
unless it's marked `no` under `available`, so put that for a male who's gelded, sold or dead.

A `max_females` column may give a male his own limit for a season: a whole number from 0 to 999, in
digits alone, or a blank. With 0, he gets no females. A female's number means nothing, and anything
else there, even `n/a`, is refused by every command. The `name`, `available` and `max_females`
columns are optional, and other columns are ignored.

Headings may be in any capitals. One counts as `available` or `max_females` if its letters and
digits are just that title's, so `Available?`, `Max females`, `max-females` and `MaxFemales` all
count. The other five titles must be spelled as above. Two headings that count as the same column
are refused.

A cell may be in quotes, so that it can hold commas. A quote that opens a cell must close on that
line, in any column and in the header too. Otherwise every command exits with 1, and names the file
and its first such line:

    new.csv:2: a quote isn't closed on its line. Close it, or take the line break out of the cell.

A *stand-in* is a word that's written in place of an unknown parent. There are eight, in any mix of
capitals: `unknown`, `unk`, `none`, `n/a`, `na`, `?`, `-` and `0`. A `sire` or `dam` that's just a
stand-in means what a blank means, and needs no row. A row whose id is a stand-in is refused. Nothing
else is one, so `00` and `NA1` are ordinary ids, and a name may be anything.

**Any other made-up parent with a row counts as a real one.** A row for "Outside stud" would count
as a known ancestor, and make half-siblings of all who name it.

**Each animal needs the same id in every file.** One animal under two ids counts as two unrelated
animals, and nothing warns you. If a buyer's file lists your animals under the buyer's own tags, a
full brother can show as "unrelated on record". So change those ids to yours, under `sire` and `dam`
too, and keep one row for each animal.

## Planning a season
`plan [FEMALE...] [--per-male N] [--book FEMALE=MALE]...` gives each female one sire or none. With no
female named, it plans all who aren't marked `no` under `available`, so **mark ancestors and crias
`no` to keep them out,** males and females alike. Otherwise it plans just those named, even if
they're marked `no`. Either way, it adds any who are booked.

    tmp/main --records testdata/farm plan Pepper Luna Hazel Fern --per-male 1

    Season plan. Females with a sire: 4 of 4.

    Well recorded: three full generations are known on both sides.
    Female        Sire          Inbreeding  Verdict              Her ancestry  His ancestry
    Luna (H16)    Moss (H21)         3.12%  related                  14 of 14      14 of 14
    Pepper (H18)  Zephyr (R15)       0.00%  unrelated on record      14 of 14      14 of 14
    Fern (R16)    Orion (H17)        0.00%  unrelated on record      14 of 14      14 of 14

    Thin ancestry, his or hers: the true figure may be higher.
    Female       Sire         Inbreeding  Verdict     Her ancestry  His ancestry
    Hazel (H15)  Flint (H22)     unknown  CAN'T TELL       6 of 14      10 of 14

    Each male's share.
    Sire          Females  Limit
    Atlas (H13)         0      1
    Orion (H17)         1      1
    Comet (H19)         0      1
    Jasper (H20)        0      1
    Moss (H21)          1      1
    Flint (H22)         1      1
    Rowan (R13)         0      1
    Zephyr (R15)        1      1

    Not used, for an unknown parent: Ghost (H23), Rusty (H24)

A male has at most `--per-male` females, which is from 1 to 999, and 10 by default. His own
`max_females` replaces that, whether it's higher or lower. He's *allowed* for a female if he's
available, both his parents are known, and the match isn't CLOSE or VERY CLOSE. Only allowed matches
are used, so a female may be listed as left without a sire, with "no male is allowed" or "her allowed
males are full". The exit code is still 0.

Of all plans that keep the limits and the bookings, these aims choose one, each only breaking ties in
those before it:
1. The most females have a sire.
2. The fewest matches have thin ancestry.
3. The total inbreeding, before rounding, is lowest. "Unknown" adds nothing.
4. The first female by id (F10 precedes F2) gets a male as high in her own ranking as she can, then
   the second, and so on. Going without comes after every male.

### Bookings
Give `--book FEMALE=MALE` once for each mating that's settled already. It's split at the first `=`,
and each side is an id or a name.

    tmp/main --records testdata/farm plan Pepper --book Luna=Moss

    Season plan. Females with a sire: 2 of 2.

    Well recorded: three full generations are known on both sides.
    Female        Sire          Inbreeding  Verdict              Her ancestry  His ancestry
    Luna (H16)    Moss (H21)         3.12%  related                  14 of 14      14 of 14  booked
    Pepper (H18)  Zephyr (R15)       0.00%  unrelated on record      14 of 14      14 of 14
    ...

A booked female joins the plan even if she's marked `no` or wasn't named, and booking her doesn't
count as naming her. She gets that male, even if another female then goes without, and counts in his
share, so don't lower his `max_females` for her. The order of bookings doesn't matter, and the same
pair twice counts once.

A booking has to keep the same rules as any other match. If a female is booked to two males, or to
one who isn't *allowed* for her, or a male is booked for more females than his limit, there's no
plan, and the exit code is 2:

    alpaca: the bookings can't be kept: Luna (H16) is booked to Orion (H17), but the match is VERY CLOSE (25.00%)

## Limits
- "Unrelated" needs three full generations on both sides. With fewer, a pair who share no
  ancestor on record get CAN'T TELL.
- A named parent with no row is refused, unless it's a stand-in, since it may be a typing slip that
  hides a relationship. An outside animal needs a row of its own.
- A row is one line, so a note or a name of several lines is refused, even if it's properly quoted.
  Join the lines, or leave that column out of the export.
- A heading whose letters or digits differ from a title's, such as `Availability` or
  `Available 2026`, is ignored without a word, and so is every `no` or limit under it.
- A file that's cut short in its last cell can pass, with no warning. If its last row,
  `N1,Nero,M,R13,R14,no`, loses the `no`, Nero counts as available and may be planned as a sire.
- The planner is for a herd and its ancestors, and not a whole registry. Even `pair` fills in the
  whole matrix, which grows with the square of the herd and takes 10 GB for 50,000 animals. Ranking
  took about a second and 400 MB for 10,000, and 20 seconds and 3.5 GB for 30,000.
- A plan ranks every available male for each of its females. In records of 3,000 animals, that took
  a fifth of a second for 300 females and 30 males, and about a minute with nobody marked `no`.
- If the old module's process is killed from outside, `compare` stops with no rows, and exits with 101.
- The sandbox leaves the system's own folders, such as /usr, readable. The loader doesn't read there,
  but only its own code keeps it from private files that you put in one.

## What's proved
The proofs start from the records that the old module loads, so they can't tell if it misread a
file. They say that an answer is right when there is one, and not that there will be one.

- **The pedigree.** Every command works from one animal for each record, with the parents that the
  record names, and a blank in place of each stand-in. Records that repeat an id, have a stand-in for
  an id, name a parent who has no row, or list an animal as its own ancestor never pass the check.
- **The figures.** Every entry of the matrix equals the textbook recursion for kinship, with each
  halving rounded down to a multiple of 2^-60.
- **Unknown parents.** A male with a blank or a stand-in for a parent is never judged unrelated, and
  is ranked after all males whose parents are known. A match is judged unrelated only if both sides
  have three full generations and share no ancestor.
- **The verdicts.** Each match gets the group and the verdict that are described above, with CLOSE
  from exactly 6.25% and VERY CLOSE from exactly 12.5%.
- **The ranking** has each available male once, and no other animal. Within a group, a lower figure
  comes first, equal figures go by verdict, and then the male for whom the program counts more
  ancestors comes first.
- **Who's in a plan.** Each available female is in it once, in order of id, or if you name some, just
  those are. Every booked female is in it too.
- **A plan's males.** A plan considers every male who's allowed for a female, and no other, and ranks
  and judges them as `rank` and `pair` do. So it never uses a male who's unavailable or has an unknown
  parent, or a match that's CLOSE or worse, booked or not. The limit that it takes for each male is
  his `max_females`, or else `--per-male`.
- **Bookings.** A plan treats just the females that you booked as booked. There's no plan if a female
  is booked to two males or to one who isn't allowed, or a male is booked beyond his limit. The check
  for those faults passes all other bookings.
- **Shared ancestors.** Each ancestor that a pair share is found once, and no other animal is.
- **The comparison** has a row for every birth with two known parents, or for every available male.
  Once it's printed, the exit code is 3 if any old figure isn't within 10^-12 of the new one,
  otherwise 4 if any is missing, and otherwise 0.
- **The output.** `rank`, `pair`, `plan` and `compare` print a report that's made from those results.
  For thin ancestry or a male with an unknown parent, `pair` includes its warning. The proofs say no
  more than that about what a report shows.

## What's checked as it runs
- Parents come before their children in the pedigree. The proofs about loops and figures rely on it.
- A plan keeps every booking and every male's limit, and no other plan that does is better by the
  four aims. It's proved that only such a plan passes the check, and the program panics rather than
  print one that doesn't.
- An old module that stops before its time limit must have answered every mating, or the program
  panics.
- The kernel's sandbox lets the old module read the records folder and the system's own programs and
  libraries, such as /usr, and change nothing. The build refuses code that would give it a writable
  folder or the network, or take it out of the sandbox.

## What's only tested
- **Getting an answer.** Only tests show that sound records and a sound command get an answer, and
  not a refusal or a panic, and that the search always finds the best plan.
- **The command line.** Tests cover reading it, finding an animal by its id or name, the time limit,
  and each refusal's message and exit code.
- **Reading the records.** All of the Rust code is only tested, including which files it reads.
  test/quotes.py and test/one_line_rows.py check that stray quotes, in any column, don't lose an
  animal or give it anything from another line, and test/headings.py checks which headings count.
  All three need python3.
- **Stand-ins.** Tests check which words count, and that all the output is the same as for blanks.
- **The two calculations.** Tests on random herds with overlapping generations check that they agree,
  and that the order of the records makes no difference. Passing matings and answers to and from the
  old module is only tested too.
- **Counts and ties.** Tests check an ancestry count that's short of 14 of 14, how far back each
  shared ancestor is, and that a ranking's last ties go by generation and id.
- **Everything in a report but `pair`'s warning.** Tests check that every row and shared ancestor is
  there, in order, with the right animals and verdict, and that each figure becomes the right
  percentage or decimal. They check that `rank`, `pair` and `plan` never show a doubtful match with a
  bare figure.
  - All that `rank` and `pair` print is compared with a plain model on random herds. Each command's
    warning is tried with a gap at each of the 14 places on either side.
  - All that `plan` prints is compared with a model that tries every plan on small random herds. That
    includes its counts, its reasons for leaving a female without, the males listed as not used, and
    the word `booked`. The same test checks that the order of the records or of the bookings doesn't
    change it.
- **Large herds.** Scripts check that `compare` and `rank` show every row for a herd of 12,000, and
  test/season.sh plans 300 females and 30 males, with bookings and without.
- **The sandbox.** test/read_only.sh builds the program around a loader that tries to write, remove,
  rename and read elsewhere.
