# Notes

## Open questions
None.

## Rules that must always hold
1. No child or carer is counted in two rooms at once.
2. A missing pickup is always flagged and never assumed. The child may still be in their room until
   a later line says otherwise, even after every carer has gone home.
3. A carer is called spare only if their own room would still meet its ratio without them, whatever
   happened in the gaps in the log.
4. A shortfall is called definite only if the room was short whatever happened in those gaps.
5. Every minute in which a room was short, or may have been, is in a listed shortfall.
6. No line is skipped. If one can't be understood, or contradicts another, there's no report.
7. A feeding visit that's longer than the register allows is always flagged, and no carer is called
   spare on the strength of it.
8. No report is made from a log with an entry before opening time, or a range that starts before it.
9. Whichever minute of each range was the true one, a definite shortfall really was one, every short
   minute is in a listed shortfall, and a carer who's called spare really was spare.
10. A range never puts anyone in two rooms at once, even as a "maybe".
11. A range never hides a missing pickup, or a feeding visit that was too long.
12. `--moves` calls a minute covered only if the room would have met its ratio with the carers named,
    whatever happened in the log's gaps and ranges.
13. Rules 1 and 3 hold for all of a minute's moves together: no carer is named for two rooms, and no
    room lends more in all than it offers.
14. The rest of the report and the exit code are the same with `--moves` as without it.
15. A file with a stray `#`, a ratio that's stricter for older children, or a name that README.md
    rules out never gives a report.
16. `--moves` says "too few spare carers" only if too few were left, whatever happened in the log's
    gaps and ranges. Those who are named for earlier shortfalls in that minute aren't left.

The gaps in rules 2 to 5, 12 and 16 are those that the log shows, and each is in one room.

## Other rules
- A child on a feeding visit doesn't count, so their carer may be called spare meanwhile. The mother
  never counts as a carer.
- In a room of mixed ages, each child takes their share of a carer and the total is rounded up,
  unless the register says `mixed ages: strictest`.
- A log that shows an unrecorded arrival or move is refused, with the line to mend. For an arrival,
  the message suggests a range.
- There's no grace period, and no least number of carers. One minute below the ratio is a shortfall,
  and a room with no children needs nobody.
- A room is judged once a minute, after all that minute's entries. So a handover within one minute
  is no shortfall, and a span such as 10:00-10:15 stops just before 10:15.
- One person's exact entries in the same minute apply in the order typed, after a range that ends in
  that minute and before one that starts in it. If a record would have to be missing between two
  that share a minute, as with two arrivals, the log is refused. A long visit doesn't imply one.
- Any other sharing of minutes with a range is refused as an overlap. Each person gets one refusal:
  their first overlap if they have any, and otherwise their first contradiction.
- An exact entry vouches for its own minute, unless a range of that person's starts in it, and doubt
  starts in the next. So a break with no return can give a definite shortfall of one minute, and
  then a possible one. A range vouches for no minute.
- Someone is within a range from its first minute until just before its last, and is a "maybe" in
  the room that they're entering or leaving. A shortfall's row says "times uncertain" for just those
  minutes, and is split where that changes to "records missing".
- A range is refused on `move`, `seen` and `gone`, and if it brings someone into one room while a gap
  has them as a "maybe" in another.
- If the start or the end of a break or a feeding visit is missing, that's flagged, and the person
  may have been in the room that they were last in, and no other. So an unrecorded return is to the
  room that was left.
- A feeding visit is too long if a child's `feed` is directly followed by their `fed` more than the
  register's `longest feeding visit` later, from its earliest start to its latest end. It's treated
  as a visit with no recorded return, in the room that they left even if the `fed` names another.
  Breaks have no limit.
- A longest feeding visit too large to store, over 9 million million million minutes, is refused.
- A carer with no departure is in doubt from their last entry, and so isn't called spare after it.
- `gone` is refused for someone whose departure is already in the log, or who was already found gone.
- The day runs from 00:00 to 24:00. There's no closing time, since that would assume a pickup.
- If the register has `opens`, each earlier entry is refused, and the time that was meant is never
  guessed. An entry at the opening minute is fine, and `--at` takes any exact time.
- A shortfall that changes between possible and definite is listed as two, and the second says what
  changed it.
- The spare column lists carers for each shortfall separately. If another room was short at the same
  time, or may have been, the row says so.
- In `--moves`, a shortfall with too few spare carers takes none, so they're free for a later one. A
  possible shortfall holds nobody back.
- Each minute's moves are chosen afresh, so the carer who's named may change while the last one is
  still spare. Walking between rooms takes no time.
- The minutes in the totals of `--moves` are counted for each room, so a day can have over 1,440.
- A child moves to the next ratio on the day that they reach its age. If that month has no such day,
  it's the 1st of the next. A child who attends and fits no ratio is refused.
- A comment ends at anything that an editor may show as a line break, such as a lone CR or U+2028.
  Line numbers count LF, CR LF and a lone CR, and none of the others.
- Invisible characters beside a `#` don't change whether it starts a comment.
- No two people in the register may share a name, and no two rooms. Invisible characters, such as a
  zero-width space or a Sinhala joiner, don't make a name different, in either file. Nor do they
  save one from being refused as only initials, or for its `and`.
- A person's name that's just full stops or joiners is refused as only initials.
- With `--at`, the exit code is still for the whole day.
