#!/bin/sh
# Runs a day far larger than any crèche's: 30 rooms, 300 carers, 1,500 children and 21,000 entries.
set -eu

awk 'BEGIN {
  for (room = 0; room < 30; room++) print "room: R" room
  print "ratio under 5 years: 5 per carer"
  for (n = 0; n < 300; n++) print "carer: P" n
  for (n = 300; n < 1800; n++) print "child born 2025-01-01: P" n
}' > register

# Everyone moves ten times. One child in ten has no pickup.
awk 'function entry(minute, words) { printf "%d:%02d %s: P%d\n", minute / 60, minute % 60, words, n }
BEGIN {
  print "date: 2027-01-07"
  for (n = 0; n < 1800; n++) {
    start = n * 7 % 113
    entry(start, "arrive R" n % 30)
    for (k = 1; k <= 10; k++) entry(start + k * 120, "move R" (n + k) % 30)
    if (n < 300) entry(start + 1320, "leave")
    else if (n % 10 > 0) entry(start + 1320, "pickup")
  }
}' > day

# The same day, with each arrival and departure as a range of four minutes.
awk '$2 ~ /^(arrive|leave|pickup)/ {
  split($1, time, ":")
  end = time[1] * 60 + time[2] + 4
  $1 = sprintf("%s-%d:%02d", $1, end / 60, end % 60)
} { print }' day > rushed-day

for log in day rushed-day; do
  start=$(date +%s)
  code=0
  "$PROGRAM" register "$log" > out || code=$?
  echo "the large $log took $(( $(date +%s) - start )) s"
  [ "$code" = 1 ]
  grep -qx '150 missing pickups, 0 other missing records' out
done
