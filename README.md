# Enough Carers in the Room

`carers` is a command for the supervisor of a tea estate's crèche. She types up a day's arrivals,
pickups, feeding visits, room moves and staff breaks, and it rebuilds who was in each room. It lists
each *shortfall*, which is a time when a room had too few carers for its children, or may have had.
It says what began each one, and whether another room had someone to spare. Where a departure wasn't
recorded, it flags that and doesn't guess the time.

## An ordinary day
The command reads two plain text files. The **register** has the crèche's rooms, ratios, carers and
children. It's typed once and kept up to date. This is [example/register.txt](example/register.txt):

    # The ratios here are made up. Put in your crèche's own.
    rooms: Babies, Toddlers

    ratio under 12 months: 3 per carer
    ratio under 3 years: 5 per carer
    ratio under 6 years: 8 per carer

    opens: 06:00
    longest feeding visit: 45 minutes

    carers: Malar, Devi, Rani

    child born 2026-06-14: Kavin, Kayal   # twins
    child born 2026-04-02: Nila
    child born 2026-02-20: Amal
    child born 2025-03-09: Ravi
    child born 2024-11-23: Sita
    child born 2022-08-30: Tharushi

The **log** says what happened on one day. This is [example/day.txt](example/day.txt):

    date: 2027-01-07

    07:00 arrive Babies: Malar
    07:00 arrive Toddlers: Devi, Rani
    07:15 arrive Babies: Kavin, Kayal, Nila
    07:20 arrive Toddlers: Ravi, Sita, Tharushi
    07:40 arrive Babies: Amal
    08:05 move Babies: Rani
    10:00 feed: Kavin, Kayal
    10:25 fed: Kavin, Kayal
    11:00 break: Devi
    11:15 back: Devi
    12:30 pickup: Amal
    14:00 seen Toddlers: Ravi, Sita, Tharushi
    16:30 pickup: Kavin, Kayal, Nila, Ravi, Tharushi
    16:40 leave: Devi
    17:00 gone: Sita
    17:00 leave: Malar, Rani

From the top of the project, build the command and run it on those two files:

    stet build -o tmp/carers
    tmp/carers example/register.txt example/day.txt

It prints [example/report.txt](example/report.txt), which begins like this:

    Carers and children on 2027-01-07
    2 definite shortfalls, 1 possible shortfall
    1 missing pickup, 0 other missing records

    MISSING PICKUPS
      Sita (Toddlers): no pickup recorded between 14:00 (line 14) and 17:00 (line 17).

    SHORTFALLS

    Babies, 07:40-08:05 (25 minutes): definite shortfall
      Began when: Amal arrived (line 7)
      when         children  carers  needed  spare in another room
      07:40-08:05  4         1       2       Toddlers: any 1 of Devi, Rani

    Toddlers, 11:00-11:15 (15 minutes): definite shortfall
      Began when: Devi went out for a break (line 11)
      when         children  carers  needed  spare in another room
      11:00-11:15  3         0       1       nobody

    Toddlers, 16:40-17:00 (20 minutes): possible shortfall
      Began when: Devi went off duty (line 16)
      when         children  carers  needed  spare in another room
      16:40-17:00  0-1       0       0-1     Babies: Malar, Rani

The rest, under ROOM BY ROOM, has a table for each room, with a row whenever someone came or went.

Nobody recorded Sita's pickup, so after she was last seen she's a **"maybe"** in Toddlers. It's the
same wherever a record is missing: the person is a "maybe" in the room that they were last in, and
a count such as `0-1` gives the least and the most that it could have been. A shortfall is
**definite** if the room was short whichever of the "maybe" people were there, and **possible** if
that depends on them.

The exit code is 0 if the day has no shortfall or missing record, and 1 if it has, as this one does.
It's 2 if the input was refused, and 3 if the report couldn't be written.

## Typing the log
The log has a line such as `date: 2027-01-07`, and entries in any order, on the 24-hour clock.

| Entry | What happened |
|-|-|
| `07:00 arrive Babies: Malar, Kavin` | They came to the crèche, and into that room. |
| `08:00 move Toddlers: Malar` | They changed rooms. |
| `09:00 feed: Kavin` | A mother took her child for a feeding visit. |
| `09:20 fed: Kavin` | The child came back. For another room, write `fed Toddlers:`. |
| `10:00 break: Malar` | A carer went on a break. |
| `10:15 back: Malar` | The carer came back. For another room, write `back Babies:`. |
| `11:00 seen Babies: Kavin` | They were still there, as at a roll call. |
| `12:00 pickup: Kavin` | A child went home. |
| `17:00 leave: Malar` | A carer went off duty. |
| `17:00 gone: Kavin` | They had left by then, but nobody recorded when. It's still flagged. |

One person's exact entries in the same minute have to be typed in the order that they happened.

Someone with no departure is a "maybe" after their last entry, until they arrive again or the day
ends. `seen` and `gone` narrow that time from either end.

### When nobody noted the minute
Type a range: two times joined by a hyphen, with no spaces and the second one later.

    07:00-07:45 arrive Babies: Devi

It happened in one of those minutes, ends included, separately for each name. Devi is a "maybe" in
Babies from 07:00 to 07:44, and certainly there from 07:45. It's the same for a room that someone is
leaving. If a missing record or a long feeding visit follows a range, they stay a "maybe".

A range goes with `arrive`, `feed`, `fed`, `break`, `back`, `pickup` and `leave`. It says that the
thing did happen, so it isn't flagged. **A pickup that nobody saw is still logged as `gone`,** and
not as a `pickup` with a range.

A range on `break` or `feed` says when it began, and not how long it lasted. For a break of half an
hour, type `10:00 break: Malar` and `10:30 back: Malar`, and not `10:00-10:30 break: Malar`.

One person's entries may share an end minute. An exact entry at a range's first minute comes before
it, and one at its last comes after.

Where nobody was spare for certain, the report says "times uncertain" while someone is within a
range in a room that it names, and otherwise "records missing".

## Typing the register
A child's ratio goes by their age on the log's date. In a room of mixed ages, each child takes their
share of a carer and the total is rounded up, so one baby (1/3) and three toddlers (3/5) need one.

The register may also have any of these three lines.

**`mixed ages: strictest`** applies the strictest ratio in a room to all its children instead.

**`longest feeding visit: 45 minutes`** says how long a visit can last, as a whole number of minutes
from 1 up. A longer visit may really be two, with the entries between them left out. So it's flagged
as a missing record, and the child is a "maybe" in the room that they left, from the minute after
the `feed` until the `fed`. Exactly 45 minutes is fine, and breaks have no limit. If a child really
was away for longer, log a `pickup` and an `arrive`. A visit with a range is too long if it could
have been, from its earliest start to its latest end. The report then says "may be longer", unless
even its shortest reading is too long.

**`opens: 06:00`** says when the crèche opens, with a time written as in the log. Each entry that's
earlier is refused by its line, and the time that was meant is never guessed. There's no closing
time, since that would assume a pickup.

## Who was where at one time
`--at` names everyone in each room at one time, in place of the day's report:

    tmp/carers example/register.txt example/day.txt --at 16:45

It lists the day's missing pickups, and no other missing record. So if it shows a "maybe" and gives
no reason, look at the day's report.

## Who should have moved
`--moves` helps to tell whether the crèche needs another carer, or only needs to move those it has:

    tmp/carers example/register.txt example/day.txt --moves

It adds this section just before ROOM BY ROOM. It can't be used with `--at`.

    MOVES THAT WOULD HAVE HELPED
      Babies, 07:40-08:05: Devi from Toddlers
      Toddlers, 11:00-11:15: too few spare carers
      Minutes covered by these moves: 25 of 40

It goes through the definite shortfalls, and leaves out the possible ones. In each minute, a room
lacks the most carers that it may have needed, less those who were certainly there. That many spare
carers are named, the first in the register, with no more from a room than it offers. If there
aren't enough, nobody is named. The total gives the minutes for which carers are named, out of the
whole length of the definite shortfalls.

A minute that isn't covered is then taken at its best, with every "maybe" carer there and no "maybe"
child, in all rooms. If the other rooms could then spare what the room would lack, besides those
named for earlier shortfalls, it says "can't tell", and otherwise "too few spare carers". Either way
it names nobody and holds nobody back. A last line totals the "can't tell" minutes, if there are
any. This is from another day, on which Devi's `leave` was left out:

      Babies, 07:00-07:01: Devi from Toddlers
      Babies, 07:01-16:00: can't tell (records missing or times uncertain)
      Minutes covered by these moves: 1 of 540
      Minutes that the log can't settle: 539

Two rooms' "can't tell" minutes both count in that line, even if they hang on one carer.

**Rooms that are short at the same time share the spare carers,** since nobody can go to two. The
shortfall that's first in the report chooses first. So a later one may have "too few spare carers"
although its spare column names someone. **Other moves might cover more minutes,** as when the first
room takes two carers who could each have covered a room.

## Names, comments and refusals
Both files are plain UTF-8 text, so names may be in Tamil or Sinhala. Capitals don't matter, and
commas separate names. A `#` starts a comment if it's first on its line, spaces aside, or stands
alone as a word. Any other `#` that isn't already in a comment is refused, as in `Twin #1`.

If a line can't be understood or contradicts another, there's no report, and a message gives the
line to mend. That includes a log which shows that an arrival or a move was left out. For an
arrival, the message suggests a range. A pickup that's typed twice is refused as though an arrival
were missing, and the cure for that is to delete one of the two lines.

`Perera, M.` would count as two people, and `Kavin and Kayal` as one. So a person's name is refused
if it has `and` or `&` as a word, or is only initials: nothing but single letters from A to Z, full
stops and spaces. `M. Perera`, `Anand` and `K1` are fine, and so are rooms called `A` or
`Nap and Play`. A colon is refused in the name of a person or a room, since it may be a line that
was run on, as in `carers: Malar, Devi, mixed ages: strictest`.

A ratio that allows fewer children per carer than one for a younger age is refused, whatever the
order of the lines. That catches `12 years` typed for `12 months`. Equal ratios are fine.

These uses of a range are refused:

- Entries that share an end minute, if a record would have to be missing between them.
- Any other overlap between a range and another of that person's entries.
- A range on `move`, `seen`, `gone`, `opens` or `--at`.
- A range that starts before the crèche opens.
- A range that brings someone into one room while a missing record or a long visit has them as a
  "maybe" in another. That entry needs an exact time.

## What it can miss or get wrong
The report goes by the log, so it can't allow for what the log doesn't show:

- A break or a move that the log doesn't mention at all can't be found.
- Two records that are left out can hide each other, as a pickup and the next arrival do. So do the
  end of one feeding visit and the start of the next, unless the visit that's left is too long.
- An unrecorded return is taken to be to the room that was left. If a baby really came back to
  Toddlers, a carer there may wrongly be called spare, and named in `--moves`.
- A log with only a date passes as a clean day.

No rule can catch every slip in typing. These pass, and each can make a short day look clean:

- The date is year-month-day, and a wrong one changes the children's ages. If `2027-07-01` is typed
  for `2027-01-07`, a baby may be given an older child's ratio.
- Without `longest feeding visit`, `09:00 feed` and `14:20 fed` pass as one visit of five hours.
- Without `opens`, `1.00 arrive`, typed for 13:00, counts a carer all morning. Even with it, `6.30`
  for 18:30 passes if the crèche is open by 06:30.
- In `Twin # 1, Twin # 2`, the first `#` stands alone, so the rest of the line is a comment.
- `Perera, Malar` counts as two people. So does a name with a comma before an initial in Tamil or
  Sinhala, as in `பெரேரா, ம.`.
- `Kavin Kayal` and `Kavin&Kayal` each count as one child, as do two names joined by any word other
  than `and` or `&`.
- A wrong age or ratio passes if it leaves the ratios in order, such as `4 per carer` for
  `3 per carer`, or `12 years` for `12 months` when there's no other ratio.
- A rule that's run on without its colon, as in `carers: Malar, mixed ages strictest`, is taken as a
  name.

A cause can mislead too. A carer who leaves as a shortfall begins may be named as a cause, even if
she was relieved in that minute.

## What's proved, and what's only tested
The proofs go by the two files, so they have the limits above. Within those limits, these are proved
for every day that the program has read and accepted:

- **No entry is lost.** Every name on every line of the log gets that line's entry, and nobody gets
  any other. Each person's entries are in order of time, and of line if their times are the
  same. None overlaps or contradicts those before it.
- **Opening time.** No entry starts before the register's opening time, and nobody is counted in a
  room before then.
- **Where everyone is.** A person is where their latest entry left them. If a departure, or either
  end of a break or a feeding visit, is missing after it, they're a "maybe" in that room from the
  next minute until their next entry or the end of the day. So is a child whose visit is too long.
  From a range's first minute until just before its last, they're a "maybe" in the room that they're
  entering or leaving.
- **Long feeding visits.** A visit that could be longer than the register allows is flagged as a
  missing record. The child is a "maybe" in the room that they left, from the minute after its
  earliest start until its latest end. No shorter visit, and no break, is flagged for its length.
- **Nobody is in two rooms** in the same minute, even as a "maybe", or counted twice in one.
- **Missing pickups.** A child is on that list if, and only if, they have no pickup before they
  arrive again, are found gone or the log ends.
- **Other missing records.** A carer's missing departure is flagged by the same rule. A break or a
  feeding visit with only one end in the log is flagged too. If a return and the departure after it
  are both missing, just the departure is flagged. No record is called missing when it's there.
- **A child's ratio** is that of the youngest age that they're under on the day. No ratio is
  stricter than one for a younger age, so no child's is looser than that of any age they're under.
- **No name** of a person or a room has a colon in it.
- **Shortfalls.** Whichever of the "maybe" people were really there, the counts were within their
  ranges, a room was short in every minute of a definite shortfall, and it met its ratio in every
  minute that's in no shortfall. A shortfall is called possible only if it could have gone either
  way.
- **What began one.** Every shortfall has a cause. Its causes are just the people who came, went or
  changed between certain and "maybe" in its first minute, in a way that could help to begin it.
- **Spare carers.** In every minute of a shortfall's row, a carer who's called spare was certainly
  in another room, which would still meet its ratio without as many carers as it offers, whichever
  of the "maybe" people were there. Every room that certainly had someone to spare is listed.
- **Ranges.** Whichever minute of each range was the true one, a definite shortfall really was one,
  every short minute is in a listed shortfall, and a carer who's called spare really was spare. No
  range hides a missing record, or a feeding visit that was too long.
- **Moves.** If all of a minute's moves are made, each room that gains or lends a carer meets its
  ratio, whichever minute of each range was the true one and whichever of the "maybe" people were
  there. Each carer who's named was certainly in the room that they're taken from, and isn't named
  for two rooms in that minute.
- **Too few spare carers.** Where that's said of a definite shortfall, the room would have stayed
  short with every carer whom the other rooms could really have spared, less those named in that
  minute for earlier shortfalls. That too holds whatever happened in the gaps and ranges.

The proofs start once a line has been cut into its parts, and stop before anything is put into
words. They don't show that a run finishes: indexes and sums are checked at run time, and one that
failed would stop the program with no report. These are only tested:

- Reading the register, including its opening time and longest feeding visit.
- Which `#` starts a comment, and that any other is refused.
- Refusing a name that's only initials, or has `and` or `&` as a word.
- Finding a log line's number, comment, date, time or range, verb, room and list of names.
- What each verb stands for, such as that `gone` isn't a pickup, and whom it may be used for.
- Which spellings count as the same name.
- That a good log is accepted, and what a refusal says.
- A child's age in months, as when a month lacks their day of birth.
- That `--moves` goes through every minute of just the definite shortfalls, covers it when enough
  carers are left, and names the first in the register and no more than the room lacks.
- That `--moves` says "can't tell" only if enough carers were left at best.
- All that's printed, including the room tables, `--at` and the totals of `--moves`, and the exit
  code.

For the printing, tests act out random days, leave records out, widen times into ranges and shuffle
the lines. They hold the report's missing records, shortfalls, causes, counts, spare carers and room
tables, and `--at` and `--moves`, to what really happened. The wording of what each person did is
tested only by examples. A day with 1,800 people and 21,000 entries takes a few seconds.

## Working on the code
These two commands check the proofs and run the tests:

    stet prove --thorough
    stet test --thorough --scripts

Start reading at [src/main.stet](src/main.stet). `register` and `logbook` read the two files into a
`Day`, `findings` lists its shortfalls and missing records, `cover` and `moves` look for spare
carers, and `report` puts it all into words.

A module's own tests are beside it. Those in src/command/ run the whole command, with a file for
each topic. Those in src/acted/ act out the random days, and the scripts in test/ run the built
program.

[NOTES.md](NOTES.md) has the rules that must always hold, and the finer ones that aren't given here.
