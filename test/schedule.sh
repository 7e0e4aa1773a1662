#!/bin/sh
# Schedules a week of 600 moves through the built program. No answer may take more than a moment.
set -eu

for performer in 0 1 2 3 4; do
  "$PROGRAM" performer "p$performer" "2099-01-1$((8 - performer))" 17:00 > /dev/null
done

for move in $(seq 600); do
  "$PROGRAM" move "m$move" "p$((move % 5))" > /dev/null
  "$PROGRAM" take "m$move" ok > /dev/null
done

# Each day has room for 84 moves, so the week has room for 588.
for day in 12 13 14 15 16 17 18; do
  "$PROGRAM" hours "2099-01-$day" 09:00 12:00 13:00 17:00 > /dev/null
done

timeout 5 "$PROGRAM" cameras fail > out
test "$(tail -n 1 out)" = "12 moves WON'T FIT in the schedule (60 min)."

# p4 leaves on the 14th, and now has only an hour for 120 moves. Everyone else's still fit.
timeout 5 "$PROGRAM" arrives p4 2099-01-14 16:00 > out
test "$(tail -n 1 out)" = "108 moves WON'T FIT in the schedule (540 min)."
timeout 5 "$PROGRAM" schedule > out
test "$(grep -c ' 5 min  p' out)" -eq 492
test "$(grep -c 'RESHOOT' out)" -eq 108
grep -qx 'Wed 14 Jan 2099 16:00  m4    5 min  p4' out

timeout 5 "$PROGRAM" list p4 > out
test "$(tail -n 1 out)" = "108 moves WON'T FIT in the schedule (540 min)."
timeout 5 "$PROGRAM" list p0 > out
test "$(tail -n 1 out)" = "120 moves left to shoot with p0."

# Asking for a day's hours leaves the log as it is, and clearing them costs p4 everything.
cp retake.json before.json
"$PROGRAM" hours 2099-01-14 | grep -qx 'Stage hours on Wed 14 Jan 2099: 09:00-12:00, 13:00-17:00.'
cmp retake.json before.json
timeout 5 "$PROGRAM" hours 2099-01-14 --clear > out
test "$(tail -n 1 out)" = "120 moves WON'T FIT in the schedule (600 min)."
