# Notes

## Open questions
- Do two figures count as the same if they only print alike? I took rule 9 to mean exactly equal, as
  rule 4 puts the less inbred cria first. So a male at 3.121% is above one at 3.125% whatever their
  ancestry counts, though both show as "at least 3.12%".

## Rules that must always hold
1. A male with an unknown parent is never shown to me as a safe, unrelated match. Nor is any male,
   when his ancestry or my female's is too thin to tell.
2. The new inbreeding figures agree with the old module's within rounding, even when generations
   overlap, and the order of my records makes no difference.
3. If an animal is listed as its own ancestor, I'm shown the loop, and get no figures.
4. Every available male is listed once, and among males whose records are equally good, a less
   inbred cria comes first.
5. The ancestors that I'm told a pair share are exactly the ones that they do share.
6. A comparison that didn't finish is never reported as agreement.
7. The old module can read my records folder and none of my other files, apart from any in the
   system's own folders, and can change nothing.
8. Writing a stand-in for a parent, or leaving the cell blank, gives me exactly the same answers.
9. Among males in one group with the same figure and verdict, one with fewer known ancestors is never
   listed above one with more.

## Other rules
- Ids are compared exactly. Names are compared without regard to case, an id wins over a name, and a
  name that two animals of that sex share is refused.
- An id that has two rows is refused, even if the rows are the same. So is a sire who isn't male, or
  a dam who isn't female.
- All such mistakes, and all rows whose ids are stand-ins, are listed at once, but only one loop at a
  time. Before that, loading stops at the first malformed row, whatever stand-ins it holds, such as
  one with no id, no sex, or more or fewer cells than its header.
- A quoted cell may span lines, but is refused as an open quote if text follows its closing quote,
  or if two of its lines are shaped like rows, with the header's number of cells and a sex in place.
- Hidden files and subfolders of the records folder aren't read, whatever their names. A link out of
  it is an error, and so is a `.csv` that isn't a file, such as a named pipe.
- An animal counts as a shared ancestor of itself and its descendant.
- A ranking names the three nearest shared ancestors, and counts the rest. `pair` lists them all.
- Of equal figures, a match with no shared ancestor comes before one whose shared ancestor is too
  distant to register.
- Percentages are rounded down. A related pair shows as "under 0.01%" or "above 0%", never as 0.00%.
- `available` only affects which males `rank` and `compare FEMALE` list.
- `compare` leaves out animals with an unknown parent, as there's no mating to work out. If that
  leaves nothing, it says so and exits with 0. A disagreement outranks running out of time.
