#!/bin/sh
# Runs the built program, $PROGRAM, on the longest film, with a swell cue in every frame, and as
# many big waves as will fit.
set -eu
scenes=$(dirname "$0")/../scenes

awk '{ sub(/"seconds": 55/, "\"seconds\": 3600"); print }
  /"cues"/ {
    for (frame = 0; frame < 86400; frame++) printf "{\"at\": %f, \"swell\": %d},\n", frame / 24, frame / 5000
    for (at = 48; at < 3600; at += 18) printf "{\"at\": %d, \"crest\": 9},\n", at
  }' "$scenes/directed-storm.json" > cued-hour.json
"$PROGRAM" cued-hour.json hour > report
[ "$(tail -n 1 hour/film.svg)" = '</svg>' ]
[ "$(tail -n 1 hour/chart.svg)" = '</svg>' ]
if grep -qE 'NaN|Infinity' hour/*.svg; then echo "a picture has a bad number"; exit 1; fi
[ "$(grep -c 'The swell heads for' report)" = 86401 ]
[ "$(grep -c 'A big wave' report)" = 199 ]
