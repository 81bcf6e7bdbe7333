#!/bin/sh
# Runs a day far larger than any crèche's: 30 rooms, 300 carers, 1,500 children and 21,000 entries.
set -eu

awk 'BEGIN {
  for (room = 0; room < 30; room++) print "room: R" room
  print "ratio under 5 years: 5 per carer"
  for (n = 0; n < 300; n++) print "carer: P" n
  for (n = 300; n < 1800; n++) print "child born 2025-01-01: P" n
}' > register

# Everyone moves ten times. One child in ten has no pickup.
awk 'function entry(minute, words) { printf "%d:%02d %s: P%d\n", minute / 60, minute % 60, words, n }
BEGIN {
  print "date: 2027-01-07"
  for (n = 0; n < 1800; n++) {
    start = n * 7 % 113
    entry(start, "arrive R" n % 30)
    for (k = 1; k <= 10; k++) entry(start + k * 120, "move R" (n + k) % 30)
    if (n < 300) entry(start + 1320, "leave")
    else if (n % 10 > 0) entry(start + 1320, "pickup")
  }
}' > day

# The same day, with each arrival and departure as a range of four minutes.
awk '$2 ~ /^(arrive|leave|pickup)/ {
  split($1, time, ":")
  end = time[1] * 60 + time[2] + 4
  $1 = sprintf("%s-%d:%02d", $1, end / 60, end % 60)
} { print }' day > rushed-day

for log in day rushed-day; do
  start=$(date +%s)
  code=0
  "$PROGRAM" register "$log" > out || code=$?
  echo "the large $log took $(( $(date +%s) - start )) s"
  [ "$code" = 1 ]
  grep -qx '150 missing pickups, 0 other missing records' out
done

# Fifteen rooms can each spare 13 carers all day, and fifteen each lack 13, until a child moves
# into one of those at noon. From then on there are too few for the last.
awk 'BEGIN {
  print "date: 2027-01-07"
  for (n = 0; n < 1800; n++) {
    room = n % 15 + (n < 825 ? 0 : 15)
    printf "00:00 arrive R%d: P%d\n23:00 %s: P%d\n", room, n, n < 300 ? "leave" : "pickup", n
  }
  print "12:00 move R15: P300"
}' > lopsided-day

start=$(date +%s)
code=0
"$PROGRAM" register lopsided-day --moves > out || code=$?
echo "the large lopsided-day took $(( $(date +%s) - start )) s with --moves"
[ "$code" = 1 ]
grep -qx '  R29, 12:00-23:00: too few spare carers' out
grep -qx '  Minutes covered by these moves: 20,040 of 20,700' out

# Without one carer's departure, the log can't say whether the last room could be covered by noon.
grep -vx '23:00 leave: P0' lopsided-day > careless-day
code=0
"$PROGRAM" register careless-day --moves > out || code=$?
[ "$code" = 1 ]
grep -qx "  R29, 00:01-12:00: can't tell (records missing or times uncertain)" out
grep -qx '  R29, 12:00-23:00: too few spare carers' out
grep -qx "  Minutes that the log can't settle: 719" out
