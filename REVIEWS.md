# Reviews
Each review describes the commit that it names. Both bugs below have since been fixed, and the owner
has settled questions 1 to 8. README.md and NOTES.md say what holds today.

## 2027-01-06, at e83d4a0
One bug, in reading the records. None was found in the figures, the ranking, the plan or the bookings.

### Bug: an unclosed quote in a note with a comma swallows the next animal
A full brother then becomes the best match, with no warning. Add this file to a copy of
testdata/farm, as new.csv. Nero's note lacks its closing quote, and Otto's ends in an inch mark.

    id,name,sex,notes,sire,dam
    N1,Nero,M,"shy, kicks,H13,H14
    N2,Otto,M,staple 4",R13,R14

**The right answer** is exit code 1 and "new.csv:2: a quote isn't closed", which is what the same
file gets without the comma after `shy`. README.md says that stray quotes in notes don't lose an
animal or change its parents. Nero has Luna's parents, H13 and H14, and with his quote closed,
`pair Luna Nero` says 25.00%, VERY CLOSE.

**What it did.** `check` calls the pedigree sound, with 41 animals where there are 42. Otto is gone,
and Nero has Otto's parents. `pair Luna Nero` says "0.00%", "unrelated on record" and "his 14 of 14".
He's number 1 in `rank Luna`, `plan Luna` gives him to her, and `--book Luna=Nero` is accepted.
`compare` agrees.

A ditto mark (`"`) as Otto's note does the same. With the notes in the last column, the second animal
is still lost, though the first keeps its parents. It took two neighbouring rows: with a plain row
between them, the file was refused. NOTES.md's rule on quoted cells lets this file through as it's
worded, but a comma is the usual reason to type a quote at all.

### For the owner to decide
README.md or NOTES.md allows each of these, but each could hurt. The first four use testdata/farm.
1. **A heading that's slightly off is ignored without a word.** With the columns `Available?` and
   `Max females`, the row `N1,Nero,M,R13,R14,no,0` is planned as Luna's sire, with a limit of 10.
   Should a near miss be refused, or `check` name the columns that it ignores?
2. **A made-up parent with a row passes for a known one.** Give Alder the sire `X`, add a row for `X`
   named "Outside stud", and `pair Luna Zephyr` says "unrelated on record" and "his 14 of 14".
   README.md warns of this, but the output doesn't. Is that enough?
3. **A promised mating may be impossible to show.** `--book Luna=Ghost` gives no plan at all, as he
   has an unknown parent. So does a male marked `no`, such as an outside stud who's to cover only her.
   This is the open question in NOTES.md.
4. **A file cut short in its last cell can pass.** If `N1,Nero,M,R13,R14,no` loses its `no`, Nero is
   planned as Luna's sire. Should a file with no final line break get a warning?
5. **`plan` slows steeply if nobody is marked `no`,** and prints nothing meanwhile. It took 2 s for
   1,000 animals, 54 s for 3,000 and 222 s for 5,000. Should it say so before it starts?

### What was tried
- About 12,000 random herds of 12 to 500 animals, with overlapping generations, stand-ins, limits,
  bookings and shuffled rows in two files. Every plan's rows and shares, and every refusal, matched a
  separate model that uses exact fractions and the Hungarian method. On a fifth of the herds, `rank`
  was checked too, and `compare` never disagreed.
- Bookings that are repeated, reversed, clashing or half empty, and names with `=`, a comma, accents,
  a line break or an escape, or that match an id or an animal of the other sex.
- Plans in records of 3,000 animals, with every match tied or nearly all CLOSE, and limits of 1, 10
  and 999. For 300 females and 30 males, none took over half a second.
- Stray quotes, a file given twice or cut short, no animals, a loop of one, a folder inside the
  folder or reached by a link, output sent into the records or to a full disk, and odd time limits.
- The sandbox wasn't attacked again.

## 2027-01-06, a second review, at f634974
One more bug, also in reading the records. The code hasn't changed, so all of the above is still open.

### Bug: ditto marks in three neighbouring columns swallow an animal
Again a full brother becomes the best match, but here no cell has a comma or a note. Add this file to
a copy of testdata/farm, as new.csv. The three crias have the same colour, breeder and year.

    id,name,sex,colour,breeder,born,sire,dam
    N0,Nina,F,white,Hillside,2024,H13,H15
    N1,Nero,M,",",",H13,H14
    N2,Otto,M,",",",R13,R14

**The right answer** is exit code 1 and "new.csv:3: a quote isn't closed", which is what the file gets
with ditto marks under `colour` alone. Unlike the first bug, this one breaks NOTES.md as it's worded:
a quoted cell is refused "if two of its lines are shaped like rows", and lines 3 and 4 each have the
header's eight cells and a sex in place. Nero has Luna's parents, and with the words written out,
`pair Luna Nero` says 25.00%, VERY CLOSE.

**What it did.** `check` calls the pedigree sound, with 42 animals where there are 43. Otto is gone,
and Nero has Otto's parents. `pair Luna Nero` says "0.00%", "unrelated on record" and "his 14 of 14".
He's number 1 in `rank Luna`, `plan Luna` gives him to her, and `--book Luna=Nero` is accepted.
`compare` agrees.

- It also happens if Nero's cells are `white,",2024`.
- With the three columns last, four such rows lose two animals, though Nero keeps his parents.
- Of all 2,392 ways to put ditto marks in some small blocks of cells, 60 lost an animal, all in blocks
  three or four columns wide. In one or two columns, ditto marks were always refused.
- A single column does lose a row that would be refused by itself. With the first review's header,
  `N1,Nero,M,",H13,H14` above `N2,Otto,gelding,",R13,R14` gives Nero Otto's parents, and `gelding`
  isn't reported. NOTES.md's wording lets that one through.

### For the owner to decide
Each uses testdata/farm. The numbers go on from the first review's.

6. **One animal under two ids counts as two unrelated animals.** That could happen with a buyer's
   file that lists your animals under the buyer's own tags. Add a copy of the records with an `X` before
   every id, and `pair H16 XH17` calls Luna and her brother Orion "unrelated on record". README.md
   doesn't warn of it. Should `check` list the animals that have the same name and sex?
7. **A second `--records` silently replaces the first.** `--records more --records farm check` reads
   only `farm`, so the animals in `more` are left out of every answer. Should it be refused?
8. **A sound spreadsheet export can be refused, with a message that misleads.** Under the header
   `id,name,sex,sire,dam,notes`, take a properly quoted note whose lines are `Crias:` and
   `2023, Sol, M, white, 8 kg, sold`. It gets "a quote isn't closed", though every quote is. NOTES.md
   allows this, and a stricter rule for the two bugs may make it commoner. Should it say what to change?

### What was tried
- The sandbox, with a scratch copy of the program whose loader tries to get out. It couldn't read a
  folder named in an overridden `--records` or after `--`, the working folder, standard input,
  inherited files or an environment variable. It couldn't truncate a record or the output, or set an
  extended attribute. It can learn an outside file's size.
- Stopping `compare` by its time limit, an interrupt, a hang-up or a kill. The old module never ran on.
- 6,000 random herds as a spreadsheet exports them, with shuffled columns and with quotes, commas and
  line breaks in the notes. In the 900 with loops, a real loop was shown, with the right line numbers.
  In the rest, `pair`'s figure, verdict, counts and shared ancestors, and how far back each is, matched
  a separate model with exact fractions. So did both columns of `compare FEMALE`, on a fifth of them.
- Odd folder names and ways to write the options, and a file replaced by renaming during 500 runs. A
  folder whose name has a line break or isn't UTF-8 is refused, with a misleading reason.
- A loop of 20,000 animals, 100,000 missing parents and `check` on 200,000 animals each took under a
  second. A plan for 1,000 females and 100 males, in records of 10,000, took about 7 s.
