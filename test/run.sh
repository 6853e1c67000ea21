#!/bin/sh
# Tries the built program, $PROGRAM, in an empty folder.
set -eu

echo '{"name": "plain", "stages": [{"task": "turn", "from": 0, "to": 3, "every": 1, "mandatory": 2}]}' > plain.json
test "$("$PROGRAM" check plain.json)" = "No clash."
