# Notes

## Open questions
- How much ancestry is enough to call a match unrelated? The spec leaves it open. I chose three
  full generations, for the male and for the female.
- What about a parent who is named but has no record? It may be a typing slip that hides a
  relationship, so the records are refused. An outside animal needs a row of its own.

## Rules that must always hold
1. A male with an unknown parent is never shown to me as a safe, unrelated match. Nor is any male,
   when his ancestry or my female's is too thin to tell.
2. The new inbreeding figures agree with the old module's within rounding, even when generations
   overlap, and the order of my records makes no difference.
3. If an animal is listed as its own ancestor, I'm shown the loop, and get no figures.
4. Every available male is listed once, and among males whose records are equally good, a less
   inbred cria comes first.
5. The ancestors that I'm told a pair share are exactly the ones that they do share.
6. A comparison that didn't finish is never reported as agreement.
7. The old module can read my records folder and none of my other files, and can change nothing.
