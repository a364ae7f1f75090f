#!/bin/sh
# The Rust loader can read the records folder, and nothing beside it.
set -eu

mkdir records private
printf 'id,sex,sire,dam\na,F,,\n' > records/herd.csv
printf 'id,sex,sire,dam\nb,M,,\n' > private/secret.csv
"$PROGRAM" --records records check

# The loader follows links, so it's the sandbox that stops this one.
ln -s ../private/secret.csv records/link.csv
code=0
"$PROGRAM" --records records check 2> err || code=$?
test "$code" = 1
grep 'link.csv: Permission denied' err

# A female's id that happens to name a folder doesn't open that folder to the loader.
code=0
"$PROGRAM" --records records rank private 2> err || code=$?
test "$code" = 1
grep 'link.csv: Permission denied' err

# The sandbox lets the system's own files through, so the loader has to refuse this one.
ln -sf /usr/bin/env records/link.csv
code=0
"$PROGRAM" --records records check 2> err || code=$?
test "$code" = 1
grep "link.csv: it's a link out of the records folder" err
