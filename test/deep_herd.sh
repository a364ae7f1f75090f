#!/bin/sh
# Forty generations of brother-sister mating would keep the old module busy for ever. Only the built
# program can show that it's stopped, since a test lets a foreign call run to its end.
set -eu

mkdir records
awk 'BEGIN {
  print "id,sex,sire,dam"
  for (n = 40; n > 0; n--) printf "m%d,M,m%d,f%d\nf%d,F,m%d,f%d\n", n, n-1, n-1, n, n-1, n-1
  print "m0,M,,\nf0,F,,"
}' > records/herd.csv

"$PROGRAM" --records records pair f40 m40 > out
grep -x 'Inbreeding: 99.98%' out

code=0
timeout 60 "$PROGRAM" --records records compare --time-limit 3s > out || code=$?
test "$code" = 4
grep '^m2  *0.2500000000000  0.2500000000000  agree$' out
grep '^m40 .* not compared$' out
grep '^UNFINISHED.* 0 differ' out
