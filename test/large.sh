#!/bin/sh
# Runs each command on a large cave, and checks the longest recipe that the calendar allows.
set -eu

# A thousand wheels, each turned on 28 days of every month for two years.
awk 'BEGIN {
  printf "{\"wheels\":{"
  for (wheel = 1; wheel <= 1000; wheel++) {
    printf "%s\"w%d\":{\"start\":\"2020-01-01\",\"recipe\":{\"name\":\"grana\",\"stages\":[", (wheel > 1 ? "," : ""), wheel
    printf "{\"task\":\"turn\",\"from\":0,\"to\":1500,\"every\":1,\"mandatory\":30}]},\"history\":["
    for (n = 0; n < 672; n++) {
      printf "%s{\"task\":\"turn\",\"date\":\"%d-%02d-%02d\"}", (n ? "," : ""), 2020 + int(n / 336), int(n / 28) % 12 + 1, n % 28 + 1
    }
    printf "]}"
  }
  print "}}"
}' > cave.json

wheels=$(seq -f 'w%g' 1000)
test "$("$PROGRAM" due --on 2022-01-01 | grep -c turn)" = 1000
"$PROGRAM" done turn $wheels --on 2022-01-01
test "$("$PROGRAM" due --on 2022-01-01)" = "Nothing to do on 2022-01-01."
test "$("$PROGRAM" plan --from 2022-01-02 --days 365 | grep -c turn)" = 365000
"$PROGRAM" undo turn $wheels --on 2022-01-01
test "$("$PROGRAM" history w1000 | grep -c turn)" = 672
"$PROGRAM" redate 0000-01-01 $wheels
test "$("$PROGRAM" history w1000 | grep -c 'age 73.... *turn')" = 672
"$PROGRAM" remove $wheels

echo '{"name": "endless", "stages": [{"task": "turn", "from": 0, "to": 3652424, "every": 30}]}' > endless.json
"$PROGRAM" add endless.json old --on 0000-01-01
test "$("$PROGRAM" plan --from 0000-01-01 --days 3652424 | grep -c turn)" = 121748

# A stage on the calendar's last day is empty, and its first turn would be due long after.
echo '{"name": "endless", "stages": [{"task": "turn", "from": 0, "to": 3652423, "every": 30},
  {"task": "turn", "from": 3652424, "to": 3652424, "every": 3652424}]}' > empty.json
code=0
"$PROGRAM" check empty.json 2> clash.txt || code=$?
test "$code" = 1
test "$(cat clash.txt)" = "rind: clash: turn at ages 3652424 to 3652424 has no work in it, since its first turn would be due at age 7304834"

# A thousand wheels are warned of a closure that lasts for a thousand years, and plan up to it.
rm cave.json
echo '{"name": "slow", "stages": [{"task": "wash", "from": 0, "to": 400, "every": 1},
  {"task": "turn", "from": 365, "to": 365, "every": 1, "mandatory": 1}]}' > slow.json
"$PROGRAM" add slow.json $wheels --on 2999-01-01
years=$(seq 3000 3999 | sed 's/.*/&-01-01..&-12-31/')
test "$("$PROGRAM" close sunday $years | grep -c 'due on 3000-01-01, .* planned for 4000-01-01')" = 1000
test "$("$PROGRAM" plan --from 2999-01-01 --days 400 | grep -c wash)" = 313000
test "$("$PROGRAM" due --on 3500-01-01 | grep -c 'days ago$')" = 2000
test "$("$PROGRAM" closed --from 3000-01-01 --days 365243 | grep -c day)" = 365242
test "$("$PROGRAM" redate 2999-01-02 $wheels $wheels | grep -c 'due on 3000-01-02, .* planned for 4000-01-01')" = 1000
test "$("$PROGRAM" open $years)" = ""

# A turn gets its warning at the far end of the calendar.
echo '{"name": "last", "stages": [{"task": "turn", "from": 3652419, "to": 3652419, "every": 1, "mandatory": 1}]}' > last.json
test "$("$PROGRAM" add last.json last --on 0000-01-01)" = "warning: last: mandatory turn 1 of 1 is due on 9999-12-26, when the cave is closed, and is planned for 9999-12-27"

# A plan for the calendar's last days is made from today's, but stops once a wheel has no jobs left.
rm cave.json
"$PROGRAM" add slow.json $wheels
test "$("$PROGRAM" plan --from 9999-12-18)" = "Nothing to do from 9999-12-18 to 9999-12-31."

# A wash gives way to each of 100,000 mandatory turns, while a brushing is still far off.
echo '{"name": "long", "stages": [{"task": "turn", "from": 0, "to": 300000, "every": 3, "mandatory": 100000},
  {"task": "wash", "from": 1, "to": 300000, "every": 2, "leeway": 3},
  {"task": "brush", "from": 290000, "to": 300000, "every": 6, "leeway": 5}],
  "gaps": [{"first": "wash", "then": "turn", "days": 3}, {"first": "brush", "then": "wash", "days": 1},
  {"first": "turn", "then": "brush", "days": 1}]}' > long.json
test "$("$PROGRAM" check long.json)" = "No clash."
