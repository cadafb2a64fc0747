#!/bin/sh
# Plays whole games through the built program, $PROGRAM.
set -eu

# A refused move costs no turn, so trying every baby and every cause always reaches the polls.
careless_moves() {
  for club in a b c d e f g h; do echo "kiss $club"; done
  echo 'meet anglers historians'
  for cause in trout pond clover hives organ hall band ballroom clock railway lights pitch \
    manure orchard pageant museum; do
    echo "promise $cause"
  done
}

for seed in 0 1 2 18446744073709551615; do
  careless_moves | "$PROGRAM" --seed "$seed" > out
  grep -q 'Crake is the new mayor' out
  careless_moves | "$PROGRAM" --seed "$seed" | cmp - out
done

# A line of ten megabytes is just another mistake.
{ head -c 10000000 /dev/zero | tr '\0' x; printf '\nquit\n'; } | "$PROGRAM" --seed 1 > out
grep -q "That isn't a command" out

# Input that can't be read isn't a withdrawal.
code=0
"$PROGRAM" --seed 1 < . > out 2> errors || code=$?
[ "$code" -eq 2 ]
grep -q 'standard input' errors

"$PROGRAM" --help > out
grep -q usage out
