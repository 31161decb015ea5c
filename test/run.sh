#!/bin/sh
# Runs the built program, $PROGRAM, on the sample scenes, in an empty folder.
set -eu
scenes=$(dirname "$0")/../scenes

# Checks that a folder has both pictures, whole and with real numbers in them.
expect_pictures() {
  for picture in "$1/film.svg" "$1/chart.svg"; do
    [ "$(tail -n 1 "$picture")" = '</svg>' ]
    if grep -qE 'NaN|Infinity' "$picture"; then echo "$picture has a bad number"; exit 1; fi
  done
}

"$PROGRAM" "$scenes/radio-ship.json" first > report
expect_pictures first
grep -q 'Water comes over the left side' report
grep -q 'Water over the left side' first/film.svg
grep -q '2 aboard, 2 overboard' report
grep -q '2 aboard, 2 overboard' first/film.svg

# The same seed gives the same bytes, and another seed gives another film.
"$PROGRAM" "$scenes/radio-ship.json" again > /dev/null
diff -rq first again
"$PROGRAM" "$scenes/radio-ship.json" other --seed 7 > /dev/null
if cmp -s first/film.svg other/film.svg; then echo "the seed changed nothing"; exit 1; fi

"$PROGRAM" "$scenes/top-heavy.json" over > report
expect_pictures over
grep -q 'She capsizes' report
grep -q 'records: aboard, lashed' report

"$PROGRAM" "$scenes/directed-storm.json" directed > report
expect_pictures directed
grep -q 'generator: overboard' report
grep -q '33.00 s     Mast 1 falls to the left' report

sed 's/"tonnes": 900/"tonnes": 2900/' "$scenes/radio-ship.json" > sunk.json
code=0
"$PROGRAM" sunk.json sunk 2> error || code=$?
[ "$code" = 1 ]
[ ! -e sunk ]
grep -q 'too heavy to float' error

# This is the longest film that a scene can ask for.
sed 's/"seconds": 45/"seconds": 3600/' "$scenes/radio-ship.json" > hour.json
"$PROGRAM" hour.json hour > report
expect_pictures hour
grep -q 'generator: aboard, lashed' report
