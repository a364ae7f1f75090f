# Notes

## Open questions
None.

## Rules that must always hold
1. A male with an unknown parent is never shown to me as a safe, unrelated match. Nor is any male,
   when his ancestry or my female's is too thin to tell.
2. The new inbreeding figures agree with the old module's within rounding, even when generations
   overlap, and the order of my records makes no difference.
3. If an animal is listed as its own ancestor, I'm shown the loop, and get no figures.
4. Every available male is listed once, and among males whose records are equally good, a less
   inbred cria comes first.
5. The ancestors that I'm told a pair share are exactly the ones that they do share.
6. A comparison that didn't finish is never reported as agreement.
7. The old module can read my records folder and none of my other files, apart from any in the
   system's own folders, and can change nothing.
8. Writing a stand-in for a parent, or leaving the cell blank, gives me exactly the same answers.
9. Among males in one group with the same figure and verdict, one with fewer known ancestors is never
   listed above one with more. Figures that only print alike aren't the same.
10. A plan never gives a male more females than his limit, and never uses a male with an unknown
    parent, an unavailable male, or a match that's CLOSE or worse. A booking never overrules this.
11. No other plan that keeps the limits and my bookings is better by my four aims, so neither the
    order of my records nor that of my bookings changes the plan. The aims are the most females with
    a sire, then the fewest thin matches, then the lowest total inbreeding, and then each female's
    own ranking, in order of id.
12. A plan says the same of each match as `pair` does, so one with thin ancestry never looks safe.
13. In any plan that's printed, each booked female has the male that I booked, and only those females
    are marked `booked`.
14. No slip with quotes loses an animal, or gives it anything from another line. Each row after the
    header that isn't blank is one line and one animal, or my records are refused.
15. Capitals, spaces and punctuation in the heading of `available` or `max_females` never change an
    answer.
16. No folder that I name is silently left out.

## Other rules
- Ids are compared exactly. Names are compared without regard to case, an id wins over a name, and a
  name that two animals of that sex share is refused.
- An id that has two rows is refused, even if the rows are the same. So is a sire who isn't male, or
  a dam who isn't female.
- All such mistakes, and all rows whose ids are stand-ins, are listed at once, but only one loop at a
  time. Before that, loading stops at the first malformed row, whatever stand-ins it holds, such as
  one with no id, no sex, or more or fewer cells than its header.
- A quote that isn't closed on its line is reported ahead of any other malformed row in its file,
  even an earlier one. A line ends at LF, CR LF or CR, and blank lines count in its number.
- A quote only opens a cell at its start, after any spaces. Elsewhere, as in `staple 4"`, it's text.
- In a heading, letters and digits of any alphabet count, so `Available ñ` is ignored. Any other
  symbol is passed over like punctuation, so `Available ✓` counts as `available`.
- Hidden files and subfolders of the records folder aren't read, whatever their names. A link out of
  it is an error, and so is a `.csv` that isn't a file, such as a named pipe.
- An animal counts as a shared ancestor of itself and its descendant.
- A ranking names the three nearest shared ancestors, and counts the rest. `pair` lists them all.
- Of equal figures, a match with no shared ancestor comes before one whose shared ancestor is too
  distant to register.
- Percentages are rounded down. A related pair shows as "under 0.01%" or "above 0%", never as 0.00%.
- `available` only affects which males `rank`, `plan` and `compare FEMALE` list, which males can be
  booked, and which females `plan` takes when none is named.
- Like any cell, `max_females` may have spaces or quotes around it. Leading zeros are fine, so `007`
  is 7. A stand-in such as `n/a` isn't a blank there, and `0` is a limit of none.
- `--per-male` takes `+5` for 5, though `max_females` doesn't.
- If several of the females named for a plan can't be found, only the first is reported.
- If several bookings are wrong, only one is reported, and it's the same one in any order. A named
  female who can't be found is reported only once the booked animals have all been found.
- A plan's order of id goes character by character, with capitals before small letters.
- `compare` leaves out animals with an unknown parent, as there's no mating to work out. If that
  leaves nothing, it says so and exits with 0. A disagreement outranks running out of time.
