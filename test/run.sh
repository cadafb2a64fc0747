#!/bin/sh
# Runs the built program, $PROGRAM.
set -eu

"$PROGRAM" --seed 1 < /dev/null > out
grep -q 'Anglers (' out

"$PROGRAM" --help > out
grep -q usage out
