#!/bin/sh
# Tests that the built program passes a night in real time, and saves it if it's stopped or moved.
set -eu

cat > tray.json <<'TRAY'
{"night_minutes": 600, "instruments": [{"name": "cu", "wavelength": 1.5406}],
 "samples": [{"name": "hopeless", "clarity": 100000,
              "powder": {"background": 100, "lines": [{"spacing": 3.343, "height": 500}]}}]}
TRAY

# The speed makes no difference to the results.
"$PROGRAM" tray.json --out at-once > /dev/null
"$PROGRAM" tray.json --out paced --speed 72000 > /dev/null
diff -r at-once paced

# This night would take 36 seconds, and its survey under half a second.
"$PROGRAM" tray.json --out stopped --speed 1000 > report &
program=$!
until [ -d stopped ]; do sleep 0.1; done
sleep 3
kill -TERM "$program"
code=0
wait "$program" || code=$?
[ "$code" = 143 ]
grep -q 'It was stopped early' report
grep -q 'not met: stopped early' report
cmp report stopped/report.txt
[ -s stopped/patterns/hopeless-1.5406.csv ]

# A night follows its folder on a real disk too, and leaves the old name to the next night.
"$PROGRAM" tray.json --out night --speed 6000 > /dev/null &
program=$!
until [ -d night ]; do sleep 0.1; done
sleep 1
mv night earlier
"$PROGRAM" tray.json --out night --seed 2 > report
wait "$program"
diff -r at-once earlier
cmp report night/report.txt
