#!/bin/sh
# Runs the built program, $PROGRAM, in an empty folder.
set -eu

cat > barge.json <<'SCENE'
{"hull": {"outline": "M 0 0 H 10 V 6 H 0 Z", "beam": 10, "length": 20, "tonnes": 615},
 "swell": {"height": 3, "period": 8}}
SCENE
"$PROGRAM" barge.json out > report
grep -q 'Draft  *3.00 m' report

sed 's/615/1300/' barge.json > sunk.json
code=0
"$PROGRAM" sunk.json sunk 2> error || code=$?
[ "$code" = 1 ]
grep -q 'too heavy to float' error
