# Notes

## Open questions
None.

## Rules that must always hold
1. A male with an unknown parent is never shown to me as a safe, unrelated match. Nor is any male,
   when his ancestry or my female's is too thin to tell. That goes for a plan too, which says the
   same of each match as `pair` does.
2. The new inbreeding figures agree with the old module's within rounding, even when generations
   overlap.
3. The order of my records changes no figure and no plan, and nor does the order of my bookings.
4. If an animal is listed as its own ancestor, I'm shown the loop, and get no figures.
5. A ranking lists every available male once. Within a group, a less inbred cria comes first, and of
   males with the same figure and verdict, one with fewer known ancestors is never above one with
   more. Figures that only print alike aren't the same.
6. The ancestors that I'm told a pair share are exactly the ones that they do share.
7. A comparison that didn't finish is never reported as agreement.
8. The old module can read my records folder and none of my other files, apart from any in the
   system's own folders, and can change nothing.
9. Writing a stand-in for a parent, or leaving the cell blank, gives me exactly the same answers.
10. A plan never gives a male more females than his limit, and never uses a male with an unknown
    parent, an unavailable male, or a match that's CLOSE or worse. A booking never overrules this.
11. No other plan that keeps the limits and my bookings is better by my four aims. They are the most
    females with a sire, then the fewest thin matches, then the lowest total inbreeding, and then
    each female's own ranking, in order of id.
12. In any plan that's printed, each booked female has the male that I booked, and only those females
    are marked `booked`.
13. No slip with quotes loses an animal, or gives it anything from another line. Each row after the
    header that isn't blank is one line and one animal, or my records are refused.
14. Capitals, spaces and punctuation in the heading of `available` or `max_females` never change an
    answer.
15. No folder that I name is silently left out.

## Other rules
- Ids are compared exactly. Names are compared without regard to case, an id wins over a name, and a
  name that two animals of that sex share is refused.
- A sire who isn't male is refused, and so is a dam who isn't female.
- All parents of the wrong sex or with no row, repeated ids and ids that are stand-ins are listed at
  once, but only one loop at a time. Before that, loading stops at the first malformed row, such as
  one with no id, no sex, or more or fewer cells than its header.
- A quote that isn't closed on its line is reported ahead of any other malformed row in its file,
  even an earlier one. A line ends at LF, CR LF or CR, and blank lines count in its number.
- Any cell may have spaces around it. A quote only opens a cell at its start, after any spaces.
  Elsewhere, as in `staple 4"`, it's text.
- In a heading, letters and digits of any alphabet count, so `Available ñ` is ignored. Any other
  symbol is passed over like punctuation, so `Available ✓` counts as `available`.
- Hidden files and subfolders of the records folder aren't read, whatever their names. A link out of
  it is an error, and so is a `.csv` that isn't a file, such as a named pipe.
- An animal counts as a shared ancestor of itself and its descendant.
- A ranking names the three nearest shared ancestors, and counts the rest.
- Of equal figures, a match with no shared ancestor comes before one whose shared ancestor is too
  distant to register.
- Percentages are rounded down. A related pair shows as "under 0.01%" or "above 0%", never as 0.00%.
- `pair` takes a male who's marked `no`, and says that he is. `rank`, `pair` and `compare` take a
  female who's marked `no`, and an animal counts as an ancestor however it's marked.
- `max_females` may have leading zeros, so `007` is 7. `--per-male` also takes `+5` for 5.
- If several of the females named for a plan can't be found, only the first is reported.
- If several bookings are wrong, only one is reported, and it's the same one in any order. A named
  female who can't be found is reported only once the booked animals have all been found.
- A plan's order of id goes character by character, with capitals before small letters.
- If `compare` has no mating to work out, it says so and exits with 0.
