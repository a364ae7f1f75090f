#!/bin/sh
# How the records are spread over a real folder makes no difference to what's printed.
set -eu

testdata=$(dirname "$0")/../testdata

# One file for each animal of the farm, youngest first, with its columns in another order.
mkdir records
awk -F, -v OFS=, 'FNR > 1 {
  file = "records/" (999 - NR) ".csv"
  print "dam,available,id,sire,sex,name" > file
  print $5, $6, $1, $4, $3, $2 > file
  close(file)
}' "$testdata"/farm/*.csv

# A Mac leaves files like this one on a memory stick. Links within the folder are followed.
printf '\000\005\026\007\377' > records/._997.csv
mkdir records/archive
mv records/997.csv records/archive/
ln -s archive/997.csv records/997.csv

"$PROGRAM" --records records rank Luna > out
diff "$testdata/rank_luna.txt" out

# They're still within it when they give a whole path, or when the folder is reached by a link.
ln -sf "$PWD/records/archive/997.csv" records/997.csv
ln -s records shortcut
"$PROGRAM" --records shortcut rank Luna > out
diff "$testdata/rank_luna.txt" out

# A named pipe is refused, where opening it would wait for ever.
mkfifo records/pipe.csv
code=0
timeout 60 "$PROGRAM" --records records check 2> err || code=$?
test "$code" = 1
grep "pipe.csv: it isn't a file" err
