#!/bin/sh
# 12,000 brothers and their sister: a herd that's large, but shallow enough for the old module to
# finish. Every mating has to be compared, and every male ranked.
set -eu

mkdir records
awk 'BEGIN {
  print "id,sex,sire,dam"
  for (n = 1; n <= 12000; n++) print "brother" n ",M,sire,dam"
  print "sister,F,sire,dam\nsire,M,,\ndam,F,,"
}' > records/herd.csv

# Counts the different rows of the output that match a pattern.
rows() { grep "$1" out | sort -u | wc -l; }

"$PROGRAM" --records records compare --time-limit 5m > out
test "$(rows '^brother[0-9]*  *0.0000000000000  0.0000000000000  agree$')" = 12000
grep -x 'The two calculations agree within rounding: 12001 agree, 0 differ, 0 not compared.' out

"$PROGRAM" --records records compare sister --time-limit 5m > out
test "$(rows '^brother[0-9]*  *0.2500000000000  0.2500000000000  agree (thin ancestry')" = 12000
grep -x 'The two calculations agree within rounding: 12001 agree, 0 differ, 0 not compared.' out

"$PROGRAM" --records records rank sister > out
test "$(rows ' brother[0-9]*  *at least 25.00%  VERY CLOSE  *2 of 14  dam, sire$')" = 12000
