#!/bin/sh
# Plays carelessly in 60 towns through the built program, $PROGRAM, and counts those in which a
# meeting that Crake calls exposes the player on the spot.
set -eu

# A refused move costs no turn, so this always reaches the polls.
printf 'kiss %s\n' a b c d e f g h > moves
printf 'promise %s\n' trout pond clover hives organ hall band ballroom clock railway lights pitch \
  manure orchard pageant museum >> moves

# Takes the fewest towns that will do, and then the game's options.
expect_exposures() {
  least=$1
  shift
  towns=0
  for seed in $(seq 0 59); do
    "$PROGRAM" --seed "$seed" "$@" < moves > out
    grep -q 'the new mayor' out

    # A move and the clubs' reactions to it are one paragraph.
    if awk -v RS= '{ gsub(/\n */, " ") } /^Crake brings.* find that you promised/ { found = 1 }
      END { exit !found }' out; then
      towns=$((towns + 1))
    fi
  done

  echo "With options '$*', Crake exposed the player in $towns towns, and has to in $least."
  [ "$towns" -ge "$least" ]
}

# He manages 48 and 59. Meetings between arbitrary clubs manage about 20 and 35.
expect_exposures 45
expect_exposures 54 --easy
