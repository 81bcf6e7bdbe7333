# Notes

## Rules that must always hold
Each holds whichever minute of a range was the true one, and whatever happened in the gaps that
missing records leave. Those are the gaps that the log shows, and each is in one room.

1. No child or carer is counted in two rooms at once, even as a "maybe". `--moves` never names a
   carer for two rooms in one minute.
2. A missing pickup is always flagged and never assumed. The child may still be in their room until
   a later line says otherwise, even after every carer has gone home.
3. A carer is called spare only if their own room would still meet its ratio without them. In all of
   a minute's moves together, no room lends more carers than it offers.
4. A shortfall is called definite only if the room really was short.
5. Every minute in which a room was short, or may have been, is in a listed shortfall.
6. A feeding visit that's longer than the register allows is always flagged, and no carer is called
   spare on the strength of it.
7. No line is skipped. There's no report if one can't be understood or contradicts another. Nor is
   there one if a file has an entry that starts before opening time, a stray `#`, a ratio that's
   stricter for older children, or a name that README.md rules out.
8. `--moves` calls a minute covered only if the room would have met its ratio with the carers named.
9. `--moves` says "too few spare carers" only if too few really were left. Those who are named for
   earlier shortfalls in that minute aren't left.
10. The rest of the report and the exit code are the same with `--moves` as without it.

## Other rules
These are the ones that neither SPEC.md nor README.md gives.

### Counting
- The day runs from 00:00 to 24:00.
- A room is judged once a minute, after all that minute's entries. So a handover within one minute
  is no shortfall, and a span such as 10:00-10:15 in the report stops just before 10:15.
- There's no grace period, and no least number of carers. One minute below the ratio is a shortfall,
  and a room with no children needs nobody.
- A child on a feeding visit doesn't count, so their carer may be called spare meanwhile. The mother
  never counts as a carer.
- A child moves to the next ratio on the day that they reach its age. If that month has no such day,
  it's the 1st of the next.
- An exact entry vouches for its own minute, unless a range of that person's starts in it. If a
  record is missing after it, they're a "maybe" from the next. So a break with no return can give a
  definite shortfall of one minute, and then a possible one.

### The report
- A shortfall that changes between possible and definite is listed as two, and the second says what
  changed it.
- The spare column lists carers for each shortfall separately. If another room was short at the same
  time, or may have been, the row says so.
- A shortfall's row is split where "times uncertain" changes to "records missing".
- `--at` takes a time before opening too, and its exit code is for the whole day.
- In `--moves`, a possible shortfall holds nobody back.
- Each minute's moves are chosen afresh, so the carer who's named may change while the last one is
  still spare. Walking between rooms takes no time.
- The minutes in the totals of `--moves` are counted for each room, so a day can have over 1,440.

### Reading the files
- If a record would have to be missing between two of a person's exact entries in one minute, as
  with two arrivals, the log is refused. But a visit that's too long is flagged and not refused,
  even if its `feed` and its `fed` share an end minute.
- Each person gets one refusal: their first overlap if they have any, and otherwise their first
  contradiction.
- `gone` is refused for someone who has already left or been found gone.
- A child who attends and fits no ratio is refused.
- A longest feeding visit too large to store, over 9 million million million minutes, is refused.
- No two people in the register may share a name, and no two rooms.
- Invisible characters, such as a zero-width space or a Sinhala joiner, don't make a name different,
  in either file. They don't save a name from being refused, so one that's just joiners counts as
  only initials. Nor do they change whether a `#` starts a comment.
- A comment ends at anything that an editor may show as a line break, such as a lone CR or U+2028.
  Line numbers count LF, CR LF and a lone CR, and none of the others.
