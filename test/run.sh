#!/bin/sh
# Runs the built program, $PROGRAM, on the example. It starts in an empty folder.
set -eu
example=$(dirname "$0")/../example

"$PROGRAM" "$example/experiments.json" "$example/events.csv" > out
diff "$example/report.txt" out

"$PROGRAM" "$example/experiments.json" "$example/events.csv" --compare > out
diff "$example/comparison.txt" out

# Each command in README.md runs as it's shown there.
cp -R "$example" example
mkdir -p tmp
ln -s "$PROGRAM" tmp/main
grep '^    tmp/main ' "$example/../README.md" > commands
sh -e commands > out 2> err
[ "$(cat err)" = \
  'exposure: left out 1 listed account that saw both designs of "transfer-form": "bob"' ]

# A log can come through a pipe.
cat "$example/events.csv" | "$PROGRAM" "$example/experiments.json" /dev/stdin > out
diff "$example/report.txt" out

code=0
"$PROGRAM" "$example/experiments.json" missing 2> err || code=$?
[ "$code" = 2 ]
grep -qF 'no such file or folder' err

# A report that couldn't be written doesn't pass for a whole one.
if [ -w /dev/full ]; then
  code=0
  "$PROGRAM" "$example/experiments.json" "$example/events.csv" > /dev/full 2> err || code=$?
  [ "$code" = 3 ]
  grep -qF 'the output is incomplete' err

  # A warning that couldn't be written changes neither the report nor the exit code.
  "$PROGRAM" "$example/experiments.json" "$example/events.csv" "$example/events.csv" > out 2> err
  [ -s err ]
  "$PROGRAM" "$example/experiments.json" "$example/events.csv" "$example/events.csv" \
    > unwarned 2> /dev/full
  diff out unwarned
fi
