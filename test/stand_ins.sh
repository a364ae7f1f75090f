#!/bin/sh
# Every command prints the same for the farm whether its unknown parents are blanks or stand-ins.
set -eu

farm=$(dirname "$0")/../testdata/farm

answers() {
  for command in check 'rank Luna' 'pair Luna Rusty' plan compare 'compare Luna'; do
    "$PROGRAM" --records "$1" $command
  done
}

answers "$farm" > blank
mkdir records
for word in Unknown UNK none N/a nA '?' - 0 ' unknown ' '"0"'; do
  for file in "$farm"/*.csv; do
    awk -F, -v OFS=, -v word="$word" '$4 == "" { $4 = word } $5 == "" { $5 = word } 1' "$file" \
      > "records/$(basename "$file")"
  done

  grep -F "Ghost,M,$word,$word," records/hillside.csv
  answers records > written
  diff blank written
done
