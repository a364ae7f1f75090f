#!/bin/sh
# Runs each command on 10,000 animals in some 30 overlapping generations, listed youngest first.
set -eu

mkdir records
awk 'function older(n) { return 2 * int((n - 250 - rand() * 250) / 2) }
BEGIN {
  srand(1)
  print "id,sex,sire,dam"
  for (n = 9999; n >= 0; n--) {
    parents = n < 500 ? "," : "a" older(n) ",a" (older(n) + 1)
    print "a" n "," (n % 2 ? "F" : "M") "," parents
  }
}' > records/herd.csv

"$PROGRAM" --records records check > out
grep 'sound: 10,000 animals' out

# All 5,000 males are listed, and the 250 founders among them are left unranked.
"$PROGRAM" --records records rank a9999 > out
test "$(grep -c '^ *[0-9][0-9]*  a' out)" = 4750
test "$(grep -c '^-  a' out)" = 250

"$PROGRAM" --records records pair a9999 a9998 > out
grep '^Shared ancestor' out

code=0
"$PROGRAM" --records records compare --time-limit 3s > out || code=$?
test "$code" = 4
grep '^UNFINISHED.* [1-9][0-9]* agree, 0 differ' out
