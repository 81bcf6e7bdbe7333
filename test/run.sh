#!/bin/sh
# Tests the built program, $PROGRAM, on files as a Windows editor saves them, and on a full disk.
set -eu

expect_exit() {
  expected=$1
  shift
  code=0
  "$@" > out 2> err || code=$?
  [ "$code" = "$expected" ] || { echo "$*: exit code $code, not $expected: $(cat err)"; exit 1; }
}

printf '\357\273\277rooms: குழந்தைகள்\r\nratio under 2 years: 3 per carer\r\n' > register
printf 'carers: ශ්‍රියා\r\nchild born 2026-06-14: கவின்\r\n' >> register
printf '\357\273\277date: 2027-01-07\r\n7.00 arrive குழந்தைகள்: ශ්‍රියා, கவின்\r\n' > day
printf '17.00 leave: ශ්‍රියා\r\n' >> day

expect_exit 1 "$PROGRAM" register day
grep -qF 'கவின் (குழந்தைகள்): no pickup recorded after 07:00 (line 2). May still be there.' out
grep -qF 'Began when: ශ්‍රියා went off duty (line 3)' out

printf '16.30 pickup: கவின்\r\n' >> day
expect_exit 0 "$PROGRAM" register day

printf '\377\376d\000' > utf16
expect_exit 2 "$PROGRAM" register utf16
grep -qF "isn't UTF-8" err

[ ! -c /dev/full ] || expect_exit 3 sh -c '"$PROGRAM" register day > /dev/full'
