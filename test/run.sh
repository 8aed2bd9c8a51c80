#!/bin/sh
# Runs the built program, $PROGRAM, on the example. It starts in an empty folder.
set -eu
example=$(dirname "$0")/../example

"$PROGRAM" "$example/experiments.json" "$example/events.csv" > out
diff "$example/report.txt" out

# A log can come through a pipe.
cat "$example/events.csv" | "$PROGRAM" "$example/experiments.json" /dev/stdin > out
diff "$example/report.txt" out

code=0
"$PROGRAM" "$example/experiments.json" missing 2> err || code=$?
[ "$code" = 2 ]
grep -qF 'no such file or folder' err
