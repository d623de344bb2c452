#!/bin/sh
# Checks the built program's help, and its exit code for a wrong command line.
set -eu

"$PROGRAM" --help | grep -q -- '--stream NAME=HOST:PORT'
"$PROGRAM" --help | grep -q -- '--max-jump .* off .*default .*--distance, 1000'
for option in '--last N' '--split SIZE' '--split-every TIME' '--resume'; do
  "$PROGRAM" --help | grep -q -- "^  $option "
done

code=0
"$PROGRAM" --out run.jsonl 2> err || code=$?
test "$code" = 2
test ! -e run.jsonl
