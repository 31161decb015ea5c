#!/bin/sh
# Runs the built program, $PROGRAM, on the longest film, with a deck full of crates that each break
# loose and are secured a quarter of a second later, in a sea that capsizes her.
set -eu

awk 'BEGIN {
  print "{\"hull\": {\"outline\": \"M 0 0 H 10 V 6 H 0 Z\", \"beam\": 10, \"length\": 20, \"tonnes\": 410},"
  print "\"masts\": [{\"height\": 20, \"tonnes\": 40}],"
  print "\"swell\": {\"height\": 10, \"period\": 8}, \"seconds\": 3600, \"crates\": ["
  for (n = 0; n < 50; n++) {
    printf "%s{\"name\": \"c%d\", \"tonnes\": 0.1, \"x\": %f, \"size\": 0.1, \"slips_at\": 0, \"lashed\": true}\n",
      n ? "," : "", n, n / 5 - 4.9
  }
  print "], \"cues\": ["
  for (n = 0; n < 50; n++) {
    printf "%s{\"at\": %f, \"secure\": \"c%d\"},", n ? "," : "", n / 10 + 0.25, n
    printf "{\"at\": %f, \"lashing\": \"c%d\"}\n", n / 10, n
  }
  print "]}"
}' > secured-hour.json
"$PROGRAM" secured-hour.json hour > report
[ "$(tail -n 1 hour/film.svg)" = '</svg>' ]
if grep -qE 'NaN|Infinity' hour/*.svg; then echo "a picture has a bad number"; exit 1; fi
grep -q 'Starts to slide' report
grep -q 'She capsizes' report
[ "$(grep -c 'Lashed down' report)" = 50 ]
[ "$(grep -c 'aboard, lashed' report)" = 50 ]
