#!/bin/sh
# Plans 300 females and 30 males, in records of 3,000 animals, with room to spare and without,
# and then around bookings.
set -eu

# The last 330 animals are the available ones. Each parent is one of `width` recent animals, or if
# that's 0, only the males have parents and every match ties.
herd() {
  awk -v width="$1" 'function older(n) { return 2 * int((n - 330 - rand() * width) / 2) }
  BEGIN {
    srand(1)
    print "id,sex,sire,dam,available"
    for (n = 0; n < 3000; n++) {
      is_male = n < 2670 ? n % 2 == 0 : n < 2700
      from = n < 2670 ? n : 2998
      parents = n < 330 + width ? "," : "a" older(from) ",a" (older(from) + 1)
      if (width == 0) parents = n >= 2670 && is_male ? "a0,a1" : ","
      print "a" n "," (is_male ? "M" : "F") "," parents "," (n < 2670 ? "no" : "")
    }
  }'
}

mkdir records reversed
for width in 0 100 400; do
  herd "$width" > records/herd.csv
  (head -n 1 records/herd.csv && tail -n +2 records/herd.csv | sort -r) > reversed/herd.csv
  for limit in 4 10 999; do
    served=$((limit < 10 ? 30 * limit : 300))
    timeout 20 "$PROGRAM" --records records plan --per-male "$limit" > out
    grep -x "Season plan. Females with a sire: $served of 300." out
    test "$(grep -c ' of 14$' out)" = "$served"
    test "$(awk -v limit="$limit" 'NF == 3 && $3 == limit && $2 <= limit' out | wc -l)" = 30
    "$PROGRAM" --records reversed plan --per-male "$limit" | diff out -

    # Booking some or all of the best plan's own matches only marks them.
    for step in 1 3; do
      awk -v step="$step" '/ of 14$/ && n++ % step == 0 { print $1 "=" $2 }' out > bookings
      timeout 20 "$PROGRAM" --records records plan --per-male "$limit" \
        $(sed 's/^/--book /' bookings) > booked
      awk '/  booked$/ { print $1 "=" $2 }' booked | diff bookings -
      sed 's/  booked$//' booked | diff out -
    done
  done
done
