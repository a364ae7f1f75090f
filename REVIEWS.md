# Reviews

## 2027-01-06, at e83d4a0
One bug, in reading the records. None was found in the figures, the ranking, the plan or the bookings.

### Bug: an unclosed quote in a note with a comma swallows the next animal
A full brother then becomes the best match, with no warning. Add this file to a copy of
testdata/farm, as new.csv. Nero's note lacks its closing quote, and Otto's ends in an inch mark.

    id,name,sex,notes,sire,dam
    N1,Nero,M,"shy, kicks,H13,H14
    N2,Otto,M,staple 4",R13,R14

**The right answer** is exit code 1 and "new.csv:2: a quote isn't closed", which is what the same
file gets without the comma after `shy`. README.md says that stray quotes in notes don't lose an
animal or change its parents. Nero has Luna's parents, H13 and H14, and with his quote closed,
`pair Luna Nero` says 25.00%, VERY CLOSE.

**What it did.** `check` calls the pedigree sound, with 41 animals where there are 42. Otto is gone,
and Nero has Otto's parents. `pair Luna Nero` says "0.00%", "unrelated on record" and "his 14 of 14".
He's number 1 in `rank Luna`, `plan Luna` gives him to her, and `--book Luna=Nero` is accepted.
`compare` agrees.

A ditto mark (`"`) as Otto's note does the same. With the notes in the last column, the second animal
is still lost, though the first keeps its parents. It took two neighbouring rows: with a plain row
between them, the file was refused. NOTES.md's rule on quoted cells lets this file through as it's
worded, but a comma is the usual reason to type a quote at all.

### For the owner to decide
README.md or NOTES.md allows each of these, but each could hurt. The first four use testdata/farm.
1. **A heading that's slightly off is ignored without a word.** With the columns `Available?` and
   `Max females`, the row `N1,Nero,M,R13,R14,no,0` is planned as Luna's sire, with a limit of 10.
   Should a near miss be refused, or `check` name the columns that it ignores?
2. **A made-up parent with a row passes for a known one.** Give Alder the sire `X`, add a row for `X`
   named "Outside stud", and `pair Luna Zephyr` says "unrelated on record" and "his 14 of 14".
   README.md warns of this, but the output doesn't. Is that enough?
3. **A promised mating may be impossible to show.** `--book Luna=Ghost` gives no plan at all, as he
   has an unknown parent. So does a male marked `no`, such as an outside stud who's to cover only her.
   This is the open question in NOTES.md.
4. **A file cut short in its last cell can pass.** If `N1,Nero,M,R13,R14,no` loses its `no`, Nero is
   planned as Luna's sire. Should a file with no final line break get a warning?
5. **`plan` slows steeply if nobody is marked `no`,** and prints nothing meanwhile. It took 2 s for
   1,000 animals, 54 s for 3,000 and 222 s for 5,000. Should it say so before it starts?

### What was tried
- About 12,000 random herds of 12 to 500 animals, with overlapping generations, stand-ins, limits,
  bookings and shuffled rows in two files. Every plan's rows and shares, and every refusal, matched a
  separate model that uses exact fractions and the Hungarian method. On a fifth of the herds, `rank`
  was checked too, and `compare` never disagreed.
- Bookings that are repeated, reversed, clashing or half empty, and names with `=`, a comma, accents,
  a line break or an escape, or that match an id or an animal of the other sex.
- Plans in records of 3,000 animals, with every match tied or nearly all CLOSE, and limits of 1, 10
  and 999. For 300 females and 30 males, none took over half a second.
- Stray quotes, a file given twice or cut short, no animals, a loop of one, a folder inside the
  folder or reached by a link, output sent into the records or to a full disk, and odd time limits.
- The sandbox wasn't attacked again.
