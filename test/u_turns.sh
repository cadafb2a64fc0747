#!/bin/sh
# Kisses and promises at random in 60 towns through the built program, $PROGRAM, and counts Crake's
# U-turns.
set -eu

# Takes a seed, a verb and its nouns. The order is the same on every machine.
shuffled() {
  state=$(($1 + 1))
  verb=$2
  shift 2
  for noun in "$@"; do
    state=$(((state * 1103 + 12345) % 65521))
    echo "$state $verb $noun"
  done | sort -n | cut -d ' ' -f 2-
}

# Takes the game's options, and prints how many U-turns Crake makes.
u_turns() {
  "$PROGRAM" "$@" < moves > out
  grep -q 'the new mayor' out || { echo "The game with $* didn't end." >&2; exit 1; }
  awk "/^Crake tells the [A-Za-z]* that he's gone back on [a-z]*\\.\$/ { n++ } END { print n + 0 }" out
}

towns=0
for seed in $(seq 0 59); do
  # A refused move costs no turn, so this always reaches the polls.
  shuffled "$seed" kiss a b c d e f g h > moves
  shuffled "$seed" promise trout pond clover hives organ hall band ballroom clock railway lights \
    pitch manure orchard pageant museum >> moves

  made=$(u_turns --seed "$seed")
  [ "$made" -le 1 ]
  towns=$((towns + made))
  made=$(u_turns --seed "$seed" --easy)
  [ "$made" -eq 0 ]
done

echo "Crake made a U-turn in $towns towns, and has to in 1."
[ "$towns" -ge 1 ]
