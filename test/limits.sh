#!/bin/sh
# Anything under max_females but a number from 0 to 999 is refused, on any animal's row.
set -eu

mkdir records
for row in M,,,yes M,,,no F,,,; do
  for cell in 1000 65536 99999999999999999999 -1 -0 +5 2.0 1e2 0x1 1_0 '1 0' ٣ ten none '?' -; do
    printf 'id,sex,sire,dam,available,max_females\na,%s,%s\n' "$row" "$cell" > records/herd.csv
    code=0
    "$PROGRAM" --records records check > out 2> err || code=$?
    test "$code" = 1
    test ! -s out
    grep -F "herd.csv:2: max_females must be a whole number from 0 to 999 or blank, not '$cell'" err
  done
done
