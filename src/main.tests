// These tests run the real main on a simulated machine.
import server/scenarios { CommandResult }
import ./acting { time_text }

with scenarios

fn run_with(files: [(Str, [u8])], arguments: Str) -> CommandResult {
  var result: CommandResult? = none
  scenarios.run(main, autostart: false, files: files, () => {
    result = scenarios.run_command(arguments)
  })

  result else panic("the command has run")
}

// Runs the command on a register and a log, which it knows as register.txt and log.txt.
fn run_on(creche: [u8], log: [u8], options: Str = "") -> CommandResult {
  run_with([("register.txt", creche), ("log.txt", log)], "register.txt log.txt {options}")
}

fn refusal(message: Str) -> CommandResult { CommandResult { exit_code: 2, stderr: message } }

// `settings` starts on line 10.
fn usual_register(
  rooms: Str = "Babies, Toddlers",
  carers: Str = "Malar, Devi, Rani",
  settings: Str = "",
) -> Text {
  """
    rooms: {rooms}
    ratio under 12 months: 3 per carer
    ratio under 3 years: 5 per carer
    ratio under 6 years: 8 per carer
    carers: {carers}
    child born 2026-06-14: Kavin, Kayal
    child born 2026-04-02: Nila, Amal
    child born 2025-03-09: Ravi, Sita
    child born 2022-08-30: Tharushi, Vijay
    {settings}
    """
}

const good_log = """
  date: 2027-01-07
  07:00 arrive Babies: Malar, Kavin
  12:00 pickup: Kavin
  12:00 leave: Malar
  """

test "a day with nothing wrong" {
  creche = usual_register(rooms: "Babies, Toddlers, Garden")
  expect run_on(creche, good_log) == CommandResult {
    stdout: """
      Carers and children on 2027-01-07
      0 definite shortfalls, 0 possible shortfalls
      0 missing pickups, 0 other missing records

      ROOM BY ROOM

      Babies
        from   children  carers  needed  short?  what changed
        07:00  1         1       1               Malar, Kavin arrived (line 2)
        12:00  0         0       0               Malar went off duty (line 4)
                                                 Kavin picked up (line 3)

      Toddlers: nobody was recorded here.

      Garden: nobody was recorded here.

      """,
  }
}

test "bad input gets no report, and each message names its file and line" {
  bad = "07:00 arrive Babies: Kevin\nrooms: A"
  expect run_on(usual_register(), bad) == refusal("""
    log.txt:1: the register has nobody called Kevin
    log.txt:2: "rooms:" isn't a time such as 07:30 or 14:05

    """)
  expect run_with([("bad", bad), ("good", good_log)], "bad good") == refusal(
    "bad:1: expected rooms, carers, child born DATE, ratio under AGE, mixed ages, opens or longest feeding visit\n"
  )

  files: List<(Str, [u8])> = [("creche", usual_register()), ("undated", "")]
  expect run_with(files, "creche undated")
    == refusal("undated: the log needs a line such as date: 2027-01-31\n")
  expect run_with(files, "creche absent") == refusal("carers: absent: no such file or folder\n")
  expect run_with(files, "creche").exit_code == 2
}

test "missing records are flagged, with pickups first" {
  log = """
    date: 2027-01-07
    07:00 arrive Babies: Malar, Devi, Rani, Kavin, Nila, Amal
    08:00 feed: Nila
    08:20 fed: Amal
    09:00 seen Babies: Kavin
    10:00 break: Devi
    13:00 arrive Babies: Kavin
    14:00 gone: Nila
    16:00 pickup: Amal
    17:00 leave: Malar, Devi
    """
  result = run_on(usual_register(), log)
  expect result.exit_code == 1
  expect result.stdout.contains("""
    3 missing pickups, 3 other missing records

    MISSING PICKUPS
      Nila (Babies): no pickup recorded between 08:00 (line 3) and 14:00 (line 8).
      Kavin (Babies): no pickup recorded between 09:00 (line 5) and 13:00 (line 7).
      Kavin (Babies): no pickup recorded after 13:00 (line 7). May still be there.

    OTHER MISSING RECORDS
      Rani (Babies): no departure recorded after 07:00 (line 2). May still be there.
      Amal (Babies): no start of a feeding visit recorded between 07:00 (line 2) and 08:20 (line 4).
      Devi (Babies): no return from a break recorded between 10:00 (line 6) and 17:00 (line 10).

    """)
}

test "shortfalls are listed in order of time, with what began each" {
  log = """
    date: 2027-01-07
    07:00 arrive Babies: Malar, Kavin
    07:30 arrive Toddlers: Ravi
    07:40 pickup: Ravi
    10:00 break: Malar
    12:00 pickup: Kavin
    12:00 leave: Malar
    """
  result = run_on(usual_register(), log)
  expect result.exit_code == 1
  expect result.stdout.contains("2 definite shortfalls, 1 possible shortfall\n")
  expect result.stdout.contains("""
    SHORTFALLS

    Toddlers, 07:30-07:40 (10 minutes): definite shortfall
      Began when: Ravi arrived (line 3)
      when         children  carers  needed  spare in another room
      07:30-07:40  1         0       1       nobody

    Babies, 10:00-10:01 (1 minute): definite shortfall
      Began when: Malar went out for a break (line 5)
      when         children  carers  needed  spare in another room
      10:00-10:01  1         0       1       nobody

    Babies, 10:01-12:00 (119 minutes): possible shortfall
      No longer definite when: Malar may have come back (no return recorded after line 5)
      when         children  carers  needed  spare in another room
      10:01-12:00  1         0-1     1       nobody

    """)
}

test "--at names everyone in each room, and still flags missing pickups" {
  creche = usual_register(rooms: "Babies, Toddlers, Garden")
  log = """
    date: 2027-01-07
    07:00 arrive Babies: Malar, Kavin, Kayal, Nila, Amal
    07:00 arrive Toddlers: Ravi
    12:00 pickup: Kavin, Kayal, Nila, Ravi
    12:00 leave: Malar
    """
  expect run_on(creche, log, "--at 9.30") == CommandResult {
    exit_code: 1,
    stdout: """
      Carers and children on 2027-01-07 at 09:30

      Babies: possible shortfall (carers needed: 1-2)
        carers: Malar
        children: Kavin, Kayal, Nila, Amal (maybe)

      Toddlers: definite shortfall (carers needed: 1)
        carers: none
        children: Ravi

      Garden: meets its ratio (carers needed: 0)
        carers: none
        children: none

      MISSING PICKUPS IN THE WHOLE DAY
        Amal (Babies): no pickup recorded after 07:00 (line 2). May still be there.

      """,
  }

  refused = run_on(creche, log, "--at 24:00")
  expect refused.exit_code == 2 and refused.stderr.contains("must be a time")
}

test "any one finding gives exit code 1, even with --at for a time when all was well" {
  (entries, summary) = each(
    (
      "08:00 break: Malar\n08:10 back: Malar",
      "1 definite shortfall, 0 possible shortfalls\n0 missing pickups, 0 other",
    ),
    (
      "08:00 arrive Babies: Nila\n09:00 gone: Nila",
      "0 definite shortfalls, 0 possible shortfalls\n1 missing pickup, 0 other",
    ),
    (
      "08:00 fed: Kavin",
      "0 definite shortfalls, 0 possible shortfalls\n0 missing pickups, 1 other",
    ),
  )
  log = "{good_log}\n{entries}"
  result = run_on(usual_register(), log)
  expect result.exit_code == 1 and result.stdout.contains(summary)
  expect run_on(usual_register(), log, "--at 07:00").exit_code == 1
  expect run_on(usual_register(), good_log, "--at 07:00").exit_code == 0
}

// The room has just enough carers from the children's first birthday on.
test "a room of any size is judged by the log's date, at any time of day" (
  size: u8,
  years: u8,
  is_birthday: Bool,
) {
  (count, year, start) = (Int(size) + 1, 2000 + Int(years), each(0, 750, 1438))
  carers = List.filled_by(count, at => "C{at}").join(", ")
  children = List.filled_by(2 * count, at => "K{at}").join(", ")
  date = "{year + 1}-03-{if is_birthday { 15 } else { 14 }}"
  (from, until) = (time_text(start), time_text(start + 1))
  creche = """
    room: Big Room
    ratio under 1 year: 1 per carer
    ratio under 2 years: 2 per carer
    carers: {carers}
    child born {year}-03-15: {children}
    """
  log = """
    date: {date}
    {from} arrive Big Room: {carers}, {children}
    {until} pickup: {children}
    {until} leave: {carers}
    """
  result = run_on(creche, log)
  expect result.exit_code == if is_birthday { 0 } else { 1 }
  expect result.stdout.starts_with("Carers and children on {date}\n")
  shortfall_row = "{from}-{until} {2 * count} {count} {2 * count} nobody"
  expect result.stdout.words().list().join(" ").contains(shortfall_row) == not is_birthday
}

// Kavin's first return and his second start were left out.
const two_visits_as_one = """
  date: 2027-01-07
  07:00 arrive Babies: Malar, Kavin, Kayal, Nila
  09:00 feed: Kavin
  10:00 arrive Babies: Amal
  12:30 pickup: Amal
  14:20 fed: Kavin
  16:30 pickup: Kavin, Kayal, Nila
  16:30 leave: Malar
  """

test "a feeding visit that's too long is flagged, and doesn't hide a shortfall" {
  stdout = """
    Carers and children on 2027-01-07
    0 definite shortfalls, 1 possible shortfall
    0 missing pickups, 1 other missing record

    OTHER MISSING RECORDS
      Kavin (Babies): feeding visit from 09:00 (line 3) to 14:20 (line 6) is longer than 45 minutes. Records may be missing.

    SHORTFALLS

    Babies, 10:00-12:30 (150 minutes): possible shortfall
      Began when: Amal arrived (line 4)
      when         children  carers  needed  spare in another room
      10:00-12:30  3-4       1       1-2     nobody

    ROOM BY ROOM

    Babies
      from   children  carers  needed  short?  what changed
      07:00  3         1       1               Malar, Kavin, Kayal, Nila arrived (line 2)
      09:00  2         1       1               Kavin went out for a feeding visit (line 3)
      09:01  2-3       1       1               Kavin may have come back (no return recorded after line 3)
      10:00  3-4       1       1-2     maybe   Amal arrived (line 4)
      12:30  2-3       1       1               Amal picked up (line 5)
      14:20  3         1       1               Kavin came back from a feeding visit (line 6)
      16:30  0         0       0               Malar went off duty (line 8)
                                               Kavin, Kayal, Nila picked up (line 7)

    Toddlers: nobody was recorded here.

    """
  creche = usual_register(settings: "longest feeding visit: 45 minutes")
  expect run_on(creche, two_visits_as_one) == CommandResult { exit_code: 1, stdout }
}

test "nobody is spare on the strength of a visit that's a minute too long" {
  log = """
    date: 2027-01-07
    07:00 arrive Babies: Malar, Devi, Kavin, Kayal, Nila, Amal
    07:00 arrive Toddlers: Rani, Ravi
    09:00 feed: Kavin
    09:20 break: Rani
    09:35 back: Rani
    09:46 fed Toddlers: Kavin
    16:30 pickup: Kavin, Kayal, Nila, Amal, Ravi
    16:30 leave: Malar, Devi, Rani
    """
  stdout = """
    Carers and children on 2027-01-07
    1 definite shortfall, 0 possible shortfalls
    0 missing pickups, 1 other missing record

    OTHER MISSING RECORDS
      Kavin (Babies): feeding visit from 09:00 (line 4) to 09:46 (line 7) is longer than 45 minutes. Records may be missing.

    SHORTFALLS

    Toddlers, 09:20-09:35 (15 minutes): definite shortfall
      Began when: Rani went out for a break (line 5)
      when         children  carers  needed  spare in another room
      09:20-09:35  1         0       1       nobody for certain (records missing in Babies)

    ROOM BY ROOM

    Babies
      from   children  carers  needed  short?  what changed
      07:00  4         2       2               Malar, Devi, Kavin, Kayal, Nila, Amal arrived (line 2)
      09:00  3         2       1               Kavin went out for a feeding visit (line 4)
      09:01  3-4       2       1-2             Kavin may have come back (no return recorded after line 4)
      09:46  3         2       1               Kavin came back to Toddlers (line 7)
      16:30  0         0       0               Malar, Devi went off duty (line 9)
                                               Kayal, Nila, Amal picked up (line 8)

    Toddlers
      from   children  carers  needed  short?  what changed
      07:00  1         1       1               Rani, Ravi arrived (line 3)
      09:20  1         0       1       YES     Rani went out for a break (line 5)
      09:35  1         1       1               Rani came back from a break (line 6)
      09:46  2         1       1               Kavin came back from a feeding visit (line 7)
      16:30  0         0       0               Rani went off duty (line 9)
                                               Kavin, Ravi picked up (line 8)

    """
  creche = usual_register(settings: "longest feeding visit: 45 minutes")
  expect run_on(creche, log) == CommandResult { exit_code: 1, stdout }
}

test "--at has a child whose visit is too long as a maybe" {
  stdout = """
    Carers and children on 2027-01-07 at 11:00

    Babies: possible shortfall (carers needed: 1-2)
      carers: Malar
      children: Kavin (maybe), Kayal, Nila, Amal

    Toddlers: meets its ratio (carers needed: 0)
      carers: none
      children: none

    """
  creche = usual_register(settings: "longest feeding visit: 45 minutes\nopens: 06:00")
  expect run_on(creche, two_visits_as_one, "--at 11:00") == CommandResult { exit_code: 1, stdout }
}

const day_at_the_limits = """
  date: 2027-01-07
  07:00 arrive Babies: Malar, Devi, Kavin
  09:00 feed: Kavin
  09:45 fed: Kavin
  11:00 break: Devi
  13:00 back: Devi
  16:30 pickup: Kavin
  16:30 leave: Malar, Devi
  """

test "an entry at opening time, a visit of just the limit and a long break are fine" {
  stdout = """
    Carers and children on 2027-01-07
    0 definite shortfalls, 0 possible shortfalls
    0 missing pickups, 0 other missing records

    ROOM BY ROOM

    Babies
      from   children  carers  needed  short?  what changed
      07:00  1         2       1               Malar, Devi, Kavin arrived (line 2)
      09:00  0         2       0               Kavin went out for a feeding visit (line 3)
      09:45  1         2       1               Kavin came back from a feeding visit (line 4)
      11:00  1         1       1               Devi went out for a break (line 5)
      13:00  1         2       1               Devi came back from a break (line 6)
      16:30  0         0       0               Malar, Devi went off duty (line 8)
                                               Kavin picked up (line 7)

    Toddlers: nobody was recorded here.

    """
  creche = usual_register(settings: "Opens: 7.00\nlongest feeding visit: 45 minutes")
  expect run_on(creche, day_at_the_limits) == CommandResult { stdout }
}

test "with no opening time or longest visit, an entry at 01:00 and a five-hour visit pass" {
  stdout = """
    Carers and children on 2027-01-07
    0 definite shortfalls, 0 possible shortfalls
    0 missing pickups, 0 other missing records

    ROOM BY ROOM

    Babies
      from   children  carers  needed  short?  what changed
      01:00  3         1       1               Malar, Kavin, Kayal, Nila arrived (line 2)
      09:00  2         1       1               Kavin went out for a feeding visit (line 3)
      10:00  3         1       1               Amal arrived (line 4)
      12:30  2         1       1               Amal picked up (line 5)
      14:20  3         1       1               Kavin came back from a feeding visit (line 6)
      16:30  0         0       0               Malar went off duty (line 8)
                                               Kavin, Kayal, Nila picked up (line 7)

    Toddlers: nobody was recorded here.

    """
  expect run_on(usual_register(), two_visits_as_one.replace("07:00", "1.00"))
    == CommandResult { stdout }
}

test "a bad setting, or a second one, is refused by its line in the register" {
  (setting, message) = each(
    (
      "longest feeding visit: 0 minutes",
      "expected a length such as 45 minutes, with a whole number from 1 up",
    ),
    ("opens: 06:30", "there's already an opening time"),
  )
  creche = usual_register(settings: "opens: 06:00\n{setting}")
  expect run_on(creche, day_at_the_limits) == refusal("register.txt:11: {message}\n")
}

test "an afternoon time that's typed as the night is refused by its line" {
  log = """
    date: 2027-01-07
    07:00 arrive Babies: Malar, Kavin, Kayal, Nila, Amal
    1.00 arrive Babies: Devi
    16:30 pickup: Kavin, Kayal, Nila, Amal
    16:30 leave: Malar, Devi
    """
  message = "log.txt:3: 01:00 is before the crèche opens at 06:00: is it on the 24-hour clock?\n"
  creche = usual_register(settings: "opens: 06:00")
  expect run_on(creche, log) == refusal(message)
}

test "--at takes a time before opening" {
  result = run_on(usual_register(settings: "opens: 06:00"), good_log, "--at 01:00")
  expect result == run_on(usual_register(), good_log, "--at 01:00")
  expect result.exit_code == 0
}

const with_time_limits = usual_register(settings: "opens: 06:00\nlongest feeding visit: 45 minutes")

test "a shortfall is only possible within a range, and its causes give the range" {
  log = """
    date: 2027-01-07
    07:00 arrive Babies: Malar, Kavin, Kayal, Nila
    07:20 arrive Babies: Amal
    07:00-07:45 arrive Babies: Devi
    10:00-10:10 break: Devi
    10:25-10:30 back: Devi
    16:30-16:45 pickup: Kavin, Kayal, Nila, Amal
    17:00 leave: Malar, Devi
    """
  stdout = """
    Carers and children on 2027-01-07
    1 definite shortfall, 3 possible shortfalls
    0 missing pickups, 0 other missing records

    SHORTFALLS

    Babies, 07:20-07:45 (25 minutes): possible shortfall
      Began when: Amal arrived (line 3)
      when         children  carers  needed  spare in another room
      07:20-07:45  4         1-2     2       nobody

    Babies, 10:00-10:10 (10 minutes): possible shortfall
      Began when: Devi went out for a break at the earliest (10:00-10:10, line 5)
      when         children  carers  needed  spare in another room
      10:00-10:10  4         1-2     2       nobody

    Babies, 10:10-10:25 (15 minutes): definite shortfall
      Became definite when: Devi went out for a break at the latest (10:00-10:10, line 5)
      when         children  carers  needed  spare in another room
      10:10-10:25  4         1       2       nobody

    Babies, 10:25-10:30 (5 minutes): possible shortfall
      No longer definite when: Devi came back from a break at the earliest (10:25-10:30, line 6)
      when         children  carers  needed  spare in another room
      10:25-10:30  4         1-2     2       nobody

    ROOM BY ROOM

    Babies
      from   children  carers  needed  short?  what changed
      07:00  3         1-2     1               Malar, Kavin, Kayal, Nila arrived (line 2)
                                               Devi arrived at the earliest (07:00-07:45, line 4)
      07:20  4         1-2     2       maybe   Amal arrived (line 3)
      07:45  4         2       2               Devi arrived at the latest (07:00-07:45, line 4)
      10:00  4         1-2     2       maybe   Devi went out for a break at the earliest (10:00-10:10, line 5)
      10:10  4         1       2       YES     Devi went out for a break at the latest (10:00-10:10, line 5)
      10:25  4         1-2     2       maybe   Devi came back from a break at the earliest (10:25-10:30, line 6)
      10:30  4         2       2               Devi came back from a break at the latest (10:25-10:30, line 6)
      16:30  0-4       2       0-2             Kavin, Kayal, Nila, Amal picked up at the earliest (16:30-16:45, line 7)
      16:45  0         2       0               Kavin, Kayal, Nila, Amal picked up at the latest (16:30-16:45, line 7)
      17:00  0         0       0               Malar, Devi went off duty (line 8)

    Toddlers: nobody was recorded here.

    """
  expect run_on(with_time_limits, log) == CommandResult { exit_code: 1, stdout }
}

test "entries that share an end minute are put in order, and joined in the table" {
  log = """
    date: 2027-01-07
    16:00-16:30 pickup: Kavin
    16:00 seen Babies: Kavin
    09:10-09:45 fed: Kavin
    09:00-09:10 feed: Kavin
    07:00 move Babies: Malar
    06:00-07:00 arrive Toddlers: Malar
    07:00-07:20 arrive Babies: Kavin
    16:30-17:00 leave: Malar
    """
  stdout = """
    Carers and children on 2027-01-07
    0 definite shortfalls, 0 possible shortfalls
    0 missing pickups, 0 other missing records

    ROOM BY ROOM

    Babies
      from   children  carers  needed  short?  what changed
      07:00  0-1       1       0-1             Malar arrived in Toddlers at the latest (06:00-07:00, line 7) and moved in (line 6)
                                               Kavin arrived at the earliest (07:00-07:20, line 8)
      07:20  1         1       1               Kavin arrived at the latest (07:00-07:20, line 8)
      09:00  0-1       1       0-1             Kavin went out for a feeding visit at the earliest (09:00-09:10, line 5)
      09:45  1         1       1               Kavin came back from a feeding visit at the latest (09:10-09:45, line 4)
      16:00  0-1       1       0-1             Kavin seen here (line 3) and picked up at the earliest (16:00-16:30, line 2)
      16:30  0         0-1     0               Malar went off duty at the earliest (16:30-17:00, line 9)
                                               Kavin picked up at the latest (16:00-16:30, line 2)
      17:00  0         0       0               Malar went off duty at the latest (16:30-17:00, line 9)

    Toddlers
      from   children  carers  needed  short?  what changed
      06:00  0         0-1     0               Malar arrived at the earliest (06:00-07:00, line 7)
      07:00  0         0       0               Malar arrived at the latest (06:00-07:00, line 7) and moved to Babies (line 6)

    """
  expect run_on(with_time_limits, log) == CommandResult { stdout }
}

test "--at has someone within a range as a maybe, and a missing pickup shows the range" {
  log = """
    date: 2027-01-07
    07:00 arrive Babies: Kavin, Kayal, Nila
    07:00-07:20 arrive Babies: Malar, Amal
    07:20-07:45 arrive Babies: Devi
    16:30 pickup: Kavin, Kayal, Nila
    17:00 leave: Malar, Devi
    """
  stdout = """
    Carers and children on 2027-01-07 at 07:20

    Babies: possible shortfall (carers needed: 1-2)
      carers: Malar, Devi (maybe)
      children: Kavin, Kayal, Nila, Amal (maybe)

    Toddlers: meets its ratio (carers needed: 0)
      carers: none
      children: none

    MISSING PICKUPS IN THE WHOLE DAY
      Amal (Babies): no pickup recorded after 07:00-07:20 (line 3). May still be there.

    """
  expect run_on(with_time_limits, log, "--at 07:20") == CommandResult { exit_code: 1, stdout }
}

test "an entry inside a range is refused, with both lines" {
  log = """
    date: 2027-01-07
    07:00-07:45 arrive Babies: Devi
    07:30 break: Devi
    07:50 back: Devi
    17:00 leave: Devi
    """
  message = "Devi's entries at 07:00-07:45 (line 2) and 07:30 (line 3) overlap: "
    + "one must be over by the time that the other starts"
  expect run_on(with_time_limits, log) == refusal("log.txt:3: {message}\n")
}

test "a range on a move is refused" {
  log = """
    date: 2027-01-07
    07:00 arrive Babies: Devi
    10:00-10:15 move Toddlers: Devi
    17:00 leave: Devi
    """
  message = "move needs an exact time, not a range"
  expect run_on(with_time_limits, log) == refusal("log.txt:3: {message}\n")
}

test "a range that would leave a child in doubt in two rooms is refused" {
  log = """
    date: 2027-01-07
    07:00 arrive Babies: Malar, Kavin
    13:00-13:30 arrive Toddlers: Kavin
    16:30 pickup: Kavin
    17:00 leave: Malar
    """
  message = "the log has Kavin as a maybe in Babies, so coming into Toddlers needs an exact time"
  expect run_on(with_time_limits, log) == refusal("log.txt:3: {message}\n")
}

test "a range can't start before opening, and opens and --at take none" {
  expect run_on(with_time_limits, good_log.replace("07:00", "05:59-07:00")) == refusal(
    "log.txt:2: 05:59 is before the crèche opens at 06:00: is it on the 24-hour clock?\n"
  )
  expect run_on(usual_register(settings: "opens: 06:00-06:30"), good_log)
    == refusal("register.txt:10: \"06:00-06:30\" isn't a time such as 07:30 or 14:05\n")

  refused = run_on(usual_register(), good_log, "--at 07:00-07:45")
  expect refused.exit_code == 2 and refused.stderr.contains("must be a time")
}

test "a visit is flagged if it could have been too long" {
  log = """
    date: 2027-01-07
    07:00 arrive Babies: Malar, Kavin, Kayal
    07:00-07:20 arrive Babies: Nila
    09:00 feed: Kavin
    09:00-09:46 fed: Kavin
    11:00-11:10 feed: Kayal
    11:56-12:05 fed: Kayal
    16:30 pickup: Kavin, Kayal
    17:00 gone: Nila
    17:00 leave: Malar
    """
  stdout = """
    Carers and children on 2027-01-07
    0 definite shortfalls, 0 possible shortfalls
    1 missing pickup, 2 other missing records

    MISSING PICKUPS
      Nila (Babies): no pickup recorded between 07:00-07:20 (line 3) and 17:00 (line 9).

    OTHER MISSING RECORDS
      Kavin (Babies): feeding visit from 09:00 (line 4) to 09:00-09:46 (line 5) may be longer than 45 minutes. Records may be missing.
      Kayal (Babies): feeding visit from 11:00-11:10 (line 6) to 11:56-12:05 (line 7) is longer than 45 minutes. Records may be missing.

    ROOM BY ROOM

    Babies
      from   children  carers  needed  short?  what changed
      07:00  2-3       1       1               Malar, Kavin, Kayal arrived (line 2)
                                               Nila arrived at the earliest (07:00-07:20, line 3)
      09:00  1-3       1       1               Kavin went out for a feeding visit (line 4) and came back from a feeding visit at the earliest (09:00-09:46, line 5)
      09:46  2-3       1       1               Kavin came back from a feeding visit at the latest (09:00-09:46, line 5)
      11:00  1-3       1       1               Kayal went out for a feeding visit at the earliest (11:00-11:10, line 6)
      12:05  2-3       1       1               Kayal came back from a feeding visit at the latest (11:56-12:05, line 7)
      16:30  0-1       1       0-1             Kavin, Kayal picked up (line 8)
      17:00  0         0       0               Malar went off duty (line 10)
                                               Nila found gone (line 9)

    Toddlers: nobody was recorded here.

    """
  expect run_on(with_time_limits, log) == CommandResult { exit_code: 1, stdout }
}

test "a visit whose shortest reading is just the limit only may be longer" {
  log = "{good_log}\n09:00-09:10 feed: Kavin\n09:55-10:00 fed: Kavin"
  expect run_on(with_time_limits, log).stdout.contains("(line 6) may be longer than 45 minutes.")
}

test "nobody is spare for certain while their arrival's time is uncertain" {
  log = """
    date: 2027-01-07
    07:00 arrive Babies: Malar, Kavin, Kayal, Nila, Amal
    07:00 arrive Toddlers: Devi, Ravi
    7.10-7.30 arrive Toddlers: Rani
    08:00-08:15 pickup: Ravi
    09:00 pickup: Kavin, Kayal, Nila, Amal
    09:00 leave: Malar, Devi, Rani
    """
  stdout = """
    Carers and children on 2027-01-07
    1 definite shortfall, 0 possible shortfalls
    0 missing pickups, 0 other missing records

    SHORTFALLS

    Babies, 07:00-09:00 (120 minutes): definite shortfall
      Began when: Kavin, Kayal, Nila, Amal arrived (line 2)
      when         children  carers  needed  spare in another room
      07:00-07:10  4         1       2       nobody
      07:10-07:30  4         1       2       nobody for certain (times uncertain in Toddlers)
      07:30-08:15  4         1       2       Toddlers: any 1 of Devi, Rani
      08:15-09:00  4         1       2       Toddlers: Devi, Rani

    ROOM BY ROOM

    Babies
      from   children  carers  needed  short?  what changed
      07:00  4         1       2       YES     Malar, Kavin, Kayal, Nila, Amal arrived (line 2)
      09:00  0         0       0               Malar went off duty (line 7)
                                               Kavin, Kayal, Nila, Amal picked up (line 6)

    Toddlers
      from   children  carers  needed  short?  what changed
      07:00  1         1       1               Devi, Ravi arrived (line 3)
      07:10  1         1-2     1               Rani arrived at the earliest (07:10-07:30, line 4)
      07:30  1         2       1               Rani arrived at the latest (07:10-07:30, line 4)
      08:00  0-1       2       0-1             Ravi picked up at the earliest (08:00-08:15, line 5)
      08:15  0         2       0               Ravi picked up at the latest (08:00-08:15, line 5)
      09:00  0         0       0               Devi, Rani went off duty (line 7)

    """
  expect run_on(with_time_limits, log) == CommandResult { exit_code: 1, stdout }
}

// The order of the carers decides which of them --moves names.
const five_carers =
  usual_register(rooms: "Babies, Toddlers, Preschool", carers: "Selvi, Malar, Rani, Devi, Kumari")

// With --moves, the report has to gain just this section, and keep its exit code.
fn expect_moves(creche: Str, log: Str, lines: [Str], exit_code: u8 = 1) {
  plain = run_on(creche, log)
  expect plain.exit_code == exit_code and not plain.stdout.contains("MOVES")
  (top, some(rooms)) = plain.stdout.cut_text("\nROOM BY ROOM\n") else panic("a report has rooms")
  section = lines.map(line => "  {line}\n").join("")
  stdout = "{top}\nMOVES THAT WOULD HAVE HELPED\n{section}\nROOM BY ROOM\n{rooms}"
  expect run_on(creche, log, "--moves") == CommandResult { ..plain, stdout }
}

test "--moves goes through an ordinary day's shortfalls" {
  creche = """
    rooms: Babies, Toddlers, Preschool
    ratio under 12 months: 3 per carer
    ratio under 3 years: 5 per carer
    ratio under 6 years: 10 per carer
    carers: Malar, Devi, Rani, Kumari, Selvi
    child born 2026-06-14: Kavin, Kayal
    child born 2026-04-02: Nila, Amal, Isuru
    child born 2025-03-09: Ravi, Sita, Meena, Arun, Priya, Kasun, Dilan
    child born 2022-08-30: Tharushi, Vijay, Anjali, Suresh, Nimal, Geetha, Ruwan, Latha
    """
  log = """
    date: 2027-01-07
    06:45 arrive Babies: Malar, Devi
    06:45 arrive Toddlers: Rani, Kumari
    07:00 arrive Preschool: Selvi
    07:05 arrive Babies: Kavin, Kayal, Nila
    07:10 arrive Toddlers: Ravi, Sita, Meena, Arun, Priya
    07:15 arrive Preschool: Tharushi, Vijay, Anjali, Suresh, Nimal, Geetha, Ruwan, Latha
    07:20 arrive Babies: Amal, Isuru
    07:25 arrive Toddlers: Kasun, Dilan
    09:45 feed: Kavin, Kayal, Nila
    10:00 break: Devi
    10:15 fed: Kavin, Kayal, Nila
    10:20 back: Devi
    10:30 break: Kumari
    10:45 back: Kumari
    12:30 pickup: Meena, Arun, Vijay, Anjali, Amal
    12:45 break: Selvi
    12:50 move Preschool: Kumari
    13:15 back: Selvi
    13:15 move Toddlers: Kumari
    14:30 feed: Kavin, Kayal
    15:00 fed: Kavin, Kayal
    16:40 pickup: Kavin, Kayal, Nila, Isuru
    16:45 pickup: Ravi, Sita, Priya, Kasun, Dilan
    16:50 pickup: Tharushi, Suresh, Nimal, Geetha, Ruwan, Latha
    17:00 leave: Malar, Devi, Rani, Kumari, Selvi
    """
  lines = """
    Babies, 10:15-10:20: too few spare carers
    Toddlers, 10:30-10:45: too few spare carers
    Preschool, 12:45-12:50: Rani from Toddlers
    Minutes covered by these moves: 5 of 25
    """
  expect_moves(creche, log, lines.lines())
}

test "--moves takes from two rooms when one offers too few" {
  log = """
    date: 2027-01-07
    07:00 arrive Toddlers: Malar, Rani, Ravi
    07:00 arrive Preschool: Devi, Kumari, Vijay
    07:30 arrive Babies: Kavin, Kayal, Nila, Amal
    07:40 arrive Babies: Selvi
    07:50 move Babies: Rani
    16:00 pickup: Kavin, Kayal, Nila, Amal, Ravi, Vijay
    16:00 leave: Selvi, Malar, Rani, Devi, Kumari
    """
  lines = """
    Babies, 07:30-07:40: Malar from Toddlers, Devi from Preschool
    Babies, 07:40-07:50: Malar from Toddlers
    Minutes covered by these moves: 20 of 20
    """
  expect_moves(five_carers, log, lines.lines())
}

test "--moves names nobody unless there are enough, and joins minutes with the same words" {
  log = """
    date: 2027-01-07
    07:00 arrive Toddlers: Malar, Rani, Ravi
    07:30 arrive Babies: Kavin, Kayal, Nila, Amal
    07:40 feed: Amal
    07:45 feed: Nila
    07:55 arrive Babies: Devi, Kumari
    08:10 fed: Amal, Nila
    16:00 pickup: Kavin, Kayal, Nila, Amal, Ravi
    16:00 leave: Malar, Rani, Devi, Kumari
    """
  lines = """
    Babies, 07:30-07:40: too few spare carers
    Babies, 07:40-07:55: Malar from Toddlers
    Minutes covered by these moves: 15 of 25
    """
  expect_moves(five_carers, log, lines.lines())
}

test "--moves starts a line when the carer or their room changes" {
  log = """
    date: 2027-01-07
    07:00 arrive Babies: Devi, Kumari, Kavin, Kayal, Nila, Amal
    07:00 arrive Toddlers: Malar, Rani, Ravi
    07:00 arrive Preschool: Selvi
    10:00 break: Devi
    10:05 move Toddlers: Selvi
    10:10 break: Selvi
    10:20 break: Rani
    10:25 back: Selvi
    10:30 back: Devi, Rani
    16:00 pickup: Kavin, Kayal, Nila, Amal, Ravi
    16:00 leave: Selvi, Malar, Rani, Devi, Kumari
    """
  lines = """
    Babies, 10:00-10:05: Selvi from Preschool
    Babies, 10:05-10:10: Selvi from Toddlers
    Babies, 10:10-10:20: Malar from Toddlers
    Babies, 10:20-10:25: too few spare carers
    Babies, 10:25-10:30: Selvi from Toddlers
    Minutes covered by these moves: 25 of 30
    """
  expect_moves(five_carers, log, lines.lines())
}

test "--moves allows for the most that a room may have needed" {
  log = """
    date: 2027-01-07
    07:00 arrive Toddlers: Malar, Rani, Ravi
    07:00-07:40 arrive Preschool: Selvi
    07:20 arrive Babies: Kavin, Kayal, Nila
    07:30-07:50 arrive Babies: Amal
    08:00-08:10 arrive Babies: Devi, Kumari
    16:00 pickup: Kavin, Kayal, Nila, Amal, Ravi
    16:00 leave: Selvi, Malar, Rani, Devi, Kumari
    """
  lines = """
    Babies, 07:20-07:30: Malar from Toddlers
    Babies, 07:30-07:40: can't tell (records missing or times uncertain)
    Babies, 07:40-08:00: Selvi from Preschool, Malar from Toddlers
    Minutes covered by these moves: 30 of 40
    Minutes that the log can't settle: 10
    """
  expect_moves(five_carers, log, lines.lines())
}

test "--moves takes nobody from a room that may have needed them" {
  log = """
    date: 2027-01-07
    07:00 arrive Babies: Devi, Kavin
    07:00 arrive Toddlers: Rani, Ravi
    14:00 break: Devi
    14:10 gone: Ravi
    14:15 back: Devi
    16:00 pickup: Kavin
    16:00 leave: Rani, Devi
    """
  lines = """
    Babies, 14:00-14:10: can't tell (records missing or times uncertain)
    Babies, 14:10-14:15: Rani from Toddlers
    Minutes covered by these moves: 5 of 15
    Minutes that the log can't settle: 10
    """
  expect_moves(five_carers, log, lines.lines())
}

test "--moves leaves out possible shortfalls" {
  log = """
    date: 2027-01-07
    07:00 arrive Toddlers: Rani
    07:00-07:30 arrive Babies: Devi
    07:15 arrive Babies: Kavin
    16:00 pickup: Kavin
    16:00 leave: Rani, Devi
    """
  lines = """
    No definite shortfalls.
    """
  expect_moves(five_carers, log, lines.lines())
}

test "--moves on a day with nothing wrong still exits with 0" {
  expect_moves(usual_register(), good_log, ["No definite shortfalls."], exit_code: 0)
}

test "--moves counts a shared carer's minutes once, and each room's shortfall in full" {
  log = """
    date: 2027-01-07
    00:00 arrive Preschool: Selvi
    00:00 arrive Babies: Kavin
    00:00 arrive Toddlers: Ravi
    20:00 pickup: Kavin, Ravi
    20:00 leave: Selvi
    """
  lines = """
    Babies, 00:00-20:00: Selvi from Preschool
    Toddlers, 00:00-20:00: too few spare carers
    Minutes covered by these moves: 1,200 of 2,400
    """
  expect_moves(five_carers, log, lines.lines())
}

test "--moves with --at is refused, and the message names both" {
  for options in ["--moves --at 07:20", "--at 07:20 --moves"] {
    result = run_on(usual_register(), good_log, options)
    expect result.exit_code == 2 and result.stdout.is_empty()
    expect result.stderr.contains("--moves can't be used with --at")
  }
}

// Malar is alone with them all day, which is a definite shortfall.
const four_babies = """
  date: 2027-01-07
  07:00 arrive Babies: Malar, Kavin, Kayal, Nila, Amal
  16:00 pickup: Kavin, Kayal, Nila, Amal
  16:00 leave: Malar
  """

const stray_hash = "a name or an entry can't have a # in it. "
  + "To start a comment, put # first on its line, or leave a space on each side of it"

test "a # in a name is refused in either file, and doesn't hide the names after it" {
  twins = usual_register().replace("Kavin, Kayal", "Twin #1, Twin #2")
  twins_log = """
    date: 2027-01-07
    07:00 arrive Babies: Malar, Twin #1, Twin #2, Nila, Amal
    16:00 pickup: Twin #1, Nila, Amal
    16:00 leave: Malar
    """
  log = """
    date: 2027-01-07
    07:00 arrive Babies: Malar, Kavin, Kayal, Nila#2, Amal
    16:00 pickup: Kavin, Kayal, Nila
    16:00 leave: Malar
    """
  expect run_on(twins, twins_log) == refusal("register.txt:6: {stray_hash}\n")
  expect run_on(usual_register(), log) == refusal("log.txt:2: {stray_hash}\n")
}

// What may be typed beside a #, and how it looks.
table Padding | typed: Str  | shown: Str {
  nothing     | ""          | ""
  space       | " "         | " "
  tab         | "\t"        | " "
  no_break    | "\u{a0}"    | " "
  zero_width  | "\u{200b}"  | ""
  joiner      | "\u{200d}"  | ""
  both        | " \u{200b}" | " "
  second_hash | "#"         | "#"
}

test "a # anywhere in either file is a comment if it's first or alone, and is otherwise refused" (
  is_register: Bool,
  line_choice: u8,
  column_choice: u8,
  left: Padding,
  right: Padding,
) {
  original: Text = if is_register { usual_register() } else { four_babies }
  good = original.lines()
  at = Int(line_choice) % good.size
  column = each(0, Int(column_choice) % good[at].size, good[at].size)
  (start, end) = (good[at][..column], good[at][column..])
  typed = "{start}{left.typed}#{right.typed}{end}"
  shown = "{start}{left.shown}#{right.shown}{end}"
  is_comment = shown.trim().starts_with("#") or " {shown} ".contains(" # ")
  results = [typed[..], typed.cut('#').0].map(line => {
    text = (good[..at] + [line] + good[at + 1..]).join("\n")
    if is_register { run_on(text, four_babies) } else { run_on(usual_register(), text) }
  })

  file = if is_register { "register.txt" } else { "log.txt" }
  expect results[0]
    == if is_comment { results[1] } else { refusal("{file}:{at + 1}: {stray_hash}\n") }
}

test "12 years typed for 12 months is refused, as stricter than the ratios for younger children" {
  expect run_on(usual_register().replace("12 months", "12 years"), four_babies) == refusal(
    "register.txt:2: this ratio is stricter than the one for younger children on line 3: "
      + "is an age or a ratio wrong?\n"
  )
}

test "a name that reads as two people, or two that read as one, is refused" {
  expect run_on(
    usual_register().replace("Malar", "Perera, M."),
    four_babies.replace("Malar", "Perera, M."),
  )
    == refusal(
      "register.txt:5: \"M.\" is only initials: commas separate names, "
        + "so write a name without one, as in M. Perera\n"
    )

  expect run_on(
    usual_register().replace("Kavin, Kayal", "Kavin and Kayal"),
    four_babies.replace("Kavin, Kayal", "Kavin and Kayal"),
  )
    == refusal(
      "register.txt:6: \"Kavin and Kayal\" would count as one person: commas separate names, "
        + "so leave out \"and\" or \"&\"\n"
    )
}

test "a rule that's typed at the end of the carers' line is refused, and not taken as a name" {
  creche = usual_register(carers: "Malar, Devi, Rani, mixed ages: strictest")
  log = """
    date: 2027-01-07
    07:00 arrive Babies: Malar, Kavin, Ravi, Sita, Tharushi
    16:00 pickup: Kavin, Ravi, Sita, Tharushi
    16:00 leave: Malar
    """
  expect run_on(creche, log) == refusal(
    "register.txt:5: a name can't have a colon in it: "
      + "does \"mixed ages: strictest\" need a line of its own?\n"
  )
}

test "comments, equal ratios, and names such as M. Perera and Anand are fine" {
  creche = """
      #Division #2
    rooms: Babies, A, Nap and Play
    ratio under 12 months: 3 per carer
    ratio under 3 years: 5 per carer
    ratio under 6 years: 5 per carer
    carers: M. Perera, Devi, Rani
    child born 2026-06-14: Kavin, Kayal   # twins #1 and #2: line room 4
    child born 2026-04-02: Nila, Anand
    child born 2025-03-09: Ravi, Sita
    child born 2022-08-30: Tharushi
    """
  log = """
    date: 2027-01-07 #
    07:00 arrive Babies: M. Perera, Kavin, Kayal, Nila, Anand
    16:00 pickup: Kavin, Kayal, Nila, Anand
    16:00 leave: M. Perera
    #17:00 leave: Devi
    """
  expect run_on(creche, log) == CommandResult {
    exit_code: 1,
    stdout: """
      Carers and children on 2027-01-07
      1 definite shortfall, 0 possible shortfalls
      0 missing pickups, 0 other missing records

      SHORTFALLS

      Babies, 07:00-16:00 (540 minutes): definite shortfall
        Began when: Kavin, Kayal, Nila, Anand arrived (line 2)
        when         children  carers  needed  spare in another room
        07:00-16:00  4         1       2       nobody

      ROOM BY ROOM

      Babies
        from   children  carers  needed  short?  what changed
        07:00  4         1       2       YES     M. Perera, Kavin, Kayal, Nila, Anand arrived (line 2)
        16:00  0         0       0               M. Perera went off duty (line 4)
                                                 Kavin, Kayal, Nila, Anand picked up (line 3)

      A: nobody was recorded here.

      Nap and Play: nobody was recorded here.

      """,
  }
}

test "--moves doesn't blame a missing record on too few carers" {
  lines = """
    Babies, 07:00-07:01: Devi from Toddlers
    Babies, 07:01-16:00: can't tell (records missing or times uncertain)
    Minutes covered by these moves: 1 of 540
    Minutes that the log can't settle: 539
    """
  expect_moves(usual_register(), "{four_babies}\n07:00 arrive Toddlers: Devi", lines.lines())
}

test "--moves counts the unsettled minutes for each room, even if they hang on one carer" {
  log = """
    date: 2027-01-07
    00:00-20:00 arrive Preschool: Selvi
    00:00 arrive Babies: Kavin
    00:00 arrive Toddlers: Ravi
    20:00 pickup: Kavin, Ravi
    21:00 leave: Selvi
    """
  lines = """
    Babies, 00:00-20:00: can't tell (records missing or times uncertain)
    Toddlers, 00:00-20:00: can't tell (records missing or times uncertain)
    Minutes covered by these moves: 0 of 2,400
    Minutes that the log can't settle: 2,400
    """
  expect_moves(five_carers, log, lines.lines())
}

test "--moves says too few only where even the best case has too few" {
  log = """
    date: 2027-01-07
    07:00 arrive Babies: Malar, Kavin, Kayal, Nila, Amal
    07:00 arrive Toddlers: Rani, Ravi
    07:30-08:00 arrive Toddlers: Devi
    07:40 break: Malar
    07:50 back: Malar
    09:00 leave: Devi
    10:00 seen Toddlers: Ravi
    11:00 gone: Ravi
    12:00 pickup: Kavin, Kayal, Nila, Amal
    12:00 leave: Malar, Rani
    """
  lines = """
    Babies, 07:00-07:30: too few spare carers
    Babies, 07:30-07:40: can't tell (records missing or times uncertain)
    Babies, 07:40-07:50: too few spare carers
    Babies, 07:50-08:00: can't tell (records missing or times uncertain)
    Babies, 08:00-09:00: Devi from Toddlers
    Babies, 09:00-10:01: too few spare carers
    Babies, 10:01-11:00: can't tell (records missing or times uncertain)
    Babies, 11:00-12:00: Rani from Toddlers
    Minutes covered by these moves: 120 of 300
    Minutes that the log can't settle: 79
    """
  expect_moves(usual_register(), log, lines.lines())
}

const example_register: [u8] = embed "../example/register.txt"
const example_day: [u8] = embed "../example/day.txt"
const example_report: [u8] = embed "../example/report.txt"

test "the example gives the report that's kept beside it" {
  expect run_on(example_register, example_day)
    == CommandResult { exit_code: 1, stdout: example_report.utf8_lossy() }
}

// Changes one byte of the example, or cuts it short there.
test "a damaged file gets a report or a refusal, and never both" (
  is_register: Bool,
  position: u16,
  new_byte: u8?,
) {
  var damaged = copy if is_register { example_register } else { example_day }
  at = Int(position) % damaged.size
  if new_byte is some(byte) { damaged[at] = byte } else { damaged.truncate(at) }
  result = if is_register {
    run_on(damaged, example_day)
  } else {
    run_on(example_register, damaged)
  }

  is_refused = result.exit_code == 2
  expect result.exit_code <= 2
  expect result.stdout.is_empty() == is_refused and result.stderr.is_empty() != is_refused
}
