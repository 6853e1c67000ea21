#!/bin/sh
# Tries the built program, $PROGRAM, with real files, the real clock and real parallel runs.
set -eu

echo '{"name": "plain", "stages": [{"task": "turn", "from": 0, "to": 3, "every": 1, "mandatory": 2}]}' > plain.json
test "$("$PROGRAM" check plain.json)" = "No clash."

# Today is the local date. These zones are 24 hours apart, so they never agree on it.
for zone in EAST-12 WEST+12; do
  before=$(TZ=$zone date +%F)
  TZ=$zone "$PROGRAM" add plain.json "$zone"
  after=$(TZ=$zone date +%F)
  start=$("$PROGRAM" history "$zone" | cut -c 1-10)
  test "$start" = "$before" || test "$start" = "$after"
done

# Twenty people record work at once, and none of it is lost.
"$PROGRAM" add plain.json busy --on 2020-01-01
for day in $(seq 10 29); do
  "$PROGRAM" done turn busy --on "2020-01-$day" &
done
wait
test "$("$PROGRAM" history busy | grep -c turn)" = 20
