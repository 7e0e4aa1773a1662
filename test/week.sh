#!/bin/sh
# Logs a week of 400 moves and 1,200 takes through the built program, from three terminals at once.
set -eu

for performer in 0 1 2 3 4; do
  "$PROGRAM" performer "p$performer" "2099-01-1$((7 - performer))" 17:00 > /dev/null
done

for move in $(seq 400); do
  "$PROGRAM" move "m$move" "p$((move % 5))" > /dev/null
done

shoot_all() {
  for move in $(seq 400); do "$PROGRAM" take "m$move" "$1"; done
}

shoot_all reject > first & first=$!
shoot_all ok > second & second=$!
shoot_all reject > third
wait $first
wait $second

# Every take was given a number of its own.
test "$(cat first second third | grep -o '^m[0-9]* take [123]:' | sort -u | wc -l)" -eq 1200

"$PROGRAM" cameras pass > /dev/null
"$PROGRAM" take m1 best > /dev/null
"$PROGRAM" cameras fail > out
grep -q 'm1  doubt on take 4  falls back to take' out
"$PROGRAM" picks | grep -qx '400 moves finished.'

"$PROGRAM" refit p0 slipped > /dev/null
"$PROGRAM" refit p4 slipped > /dev/null
"$PROGRAM" list > out
grep -qx '160 moves left to shoot.' out
test "$(grep -o '^p[0-9]' out | tr -d '\n')" = p4p0

# Giving p4's refit to p3 clears one performer's 80 moves, and reopens the other's.
"$PROGRAM" amend-check 4 slipped p3 > out
test "$(grep -c 'cleared' out)" -eq 80
test "$(grep -c 'RESHOOT$' out)" -eq 80

# A late take from before the cameras failed is sound, until it's moved to after that.
"$PROGRAM" take m2 best --after 0 | grep -qx 'm2 is finished, with take 4.'
"$PROGRAM" amend m2 4 best --after 2 > out
grep -q "in doubt, by check 2" out

# Two terminals choose takes at once, and no choice is lost.
choose_all() {
  for move in "$@"; do
    number=$(sed -n "s/^m$move take \([123]\): ok.*/\1/p" second)
    "$PROGRAM" use "m$move" "$number" > /dev/null
  done
}

choose_all $(seq 1 5 400) & first=$!
choose_all $(seq 2 5 400)
wait $first
timeout 5 "$PROGRAM" picks > out
test "$(grep -c '  chosen$' out)" -eq 160
test "$(grep -c ' $' out)" -eq 0

# Half of those choices are p1's, and each is named once it's passed over.
timeout 5 "$PROGRAM" refit p1 slipped > out
test "$(grep -c "'s chosen take . is in doubt.$" out)" -eq 80
timeout 5 "$PROGRAM" list > out
test "$(grep -c "'s chosen take . is in doubt.$" out)" -eq 80
