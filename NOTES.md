# Notes

## Open questions
SPEC.md is a short brief, so these were decided here. The crèche should confirm them.

1. **Does a child count during a feeding visit?** Here they don't: they're in their mother's care
   until the visit ends, so their carer may be called spare meanwhile. The mother never counts as a
   carer. If the child should still count, leave the visit out of the log.
2. **How do ratios combine in a room of mixed ages?** Here each child takes their share of a carer,
   and the total is rounded up, unless the register says `mixed ages: strictest`.
3. **What if an arrival or a move went unrecorded?** The brief keeps a range only for a departure.
   Here a log that shows such a hole is refused, with the line to mend, since guessing the room
   could hide a shortfall, or count someone in two rooms.
4. **Is there a grace period, or a least number of carers in a room?** Here there's neither. One
   minute below the ratio is a shortfall, and a room with no children needs nobody.
5. **If a return wasn't recorded, could it have been to another room?** Here the return is flagged,
   but the person is a "maybe" only in the room that they left. If a baby really came back to
   Toddlers, a carer there may wrongly be called spare. Making them a "maybe" in every room would be
   safer, but would count them in two rooms at once.
6. **How long can a feeding visit or a break last?** Here there's no limit. If the end of one visit
   and the start of the next are both left out, `09:00 feed` and `14:20 fed` read as one visit. The
   child isn't counted for five hours, and nothing is flagged. With a limit, it could be.
7. **What are the opening hours?** Here any time is accepted, on the 24-hour clock. A carer's
   `1.00 arrive`, typed for 13:00, has her there all morning, which can hide a shortfall. With
   opening hours, that line could be refused.
8. **Should a child who is too old for every ratio stop the whole report?** Here they do, as an older
   sister who comes after school would, until the register has a ratio for them. They could instead
   be flagged, and counted at the oldest ratio.

## Rules that must always hold
1. No child or carer is counted in two rooms at once.
2. A missing pickup is always flagged and never assumed. The child may still be in their room until
   a later line says otherwise, even after every carer has gone home.
3. A carer is called spare only if their own room would still meet its ratio without them, whatever
   happened in the gaps in the log.
4. A shortfall is called definite only if the room was short whatever happened in those gaps.
5. Every minute in which a room was short, or may have been, is in a listed shortfall.
6. No line is skipped. If one can't be understood, or contradicts another, there's no report.

The gaps in rules 2 to 5 are those that the log shows, and each is in one room. See questions 5 and 6.

## Other rules
- A room is judged once a minute, after all that minute's entries. So a handover within one minute
  is no shortfall, and a span such as 10:00-10:15 stops just before 10:15.
- One person's entries in the same minute apply in the order typed. If a record would have to be
  missing between them, as with two arrivals, the log is refused.
- An entry vouches for its own minute, and doubt starts in the next. So a break with no return can
  give a definite shortfall of one minute, and then a possible one.
- If the start or the end of a break or a feeding visit is missing, that's flagged, and the person
  may have been in the room that they were last in, and no other.
- A carer with no departure is in doubt from their last entry, and so isn't called spare after it.
- `gone` is refused for someone whose departure is already in the log, or who was already found gone.
- The day runs from 00:00 to 24:00. There's no closing time, since that would assume a pickup.
- A shortfall that changes between possible and definite is listed as two, and the second says what
  changed it.
- Spare carers are listed for each shortfall separately. If another room was short at the same
  time, or may have been, the row says so.
- A child moves to the next ratio on the day that they reach its age. If that month has no such day,
  it's the 1st of the next. A child who attends and fits no ratio is refused.
- A comment ends at anything that an editor may show as a line break, such as a lone CR or U+2028.
  Line numbers count LF, CR LF and a lone CR, and none of the others.
- No two people in the register may share a name, and no two rooms. Invisible characters, such as a
  zero-width space or a Sinhala joiner, don't make a name different, in either file.
- With `--at`, the exit code is still for the whole day.
