// Entries with a range, such as 07:00-07:45, in place of a time.
import server/scenarios { CommandResult }
import /src/main { good_log, refusal, run_on, usual_register }

with scenarios

const creche = usual_register(settings: "opens: 06:00\nlongest feeding visit: 45 minutes")

test "a shortfall is only possible within a range, and its causes give the range" {
  log = """
    date: 2027-01-07
    07:00 arrive Babies: Malar, Kavin, Kayal, Nila
    07:20 arrive Babies: Amal
    07:00-07:45 arrive Babies: Devi
    10:00-10:10 break: Devi
    10:25-10:30 back: Devi
    16:30-16:45 pickup: Kavin, Kayal, Nila, Amal
    17:00 leave: Malar, Devi
    """
  stdout = """
    Carers and children on 2027-01-07
    1 definite shortfall, 3 possible shortfalls
    0 missing pickups, 0 other missing records

    SHORTFALLS

    Babies, 07:20-07:45 (25 minutes): possible shortfall
      Began when: Amal arrived (line 3)
      when         children  carers  needed  spare in another room
      07:20-07:45  4         1-2     2       nobody

    Babies, 10:00-10:10 (10 minutes): possible shortfall
      Began when: Devi went out for a break at the earliest (10:00-10:10, line 5)
      when         children  carers  needed  spare in another room
      10:00-10:10  4         1-2     2       nobody

    Babies, 10:10-10:25 (15 minutes): definite shortfall
      Became definite when: Devi went out for a break at the latest (10:00-10:10, line 5)
      when         children  carers  needed  spare in another room
      10:10-10:25  4         1       2       nobody

    Babies, 10:25-10:30 (5 minutes): possible shortfall
      No longer definite when: Devi came back from a break at the earliest (10:25-10:30, line 6)
      when         children  carers  needed  spare in another room
      10:25-10:30  4         1-2     2       nobody

    ROOM BY ROOM

    Babies
      from   children  carers  needed  short?  what changed
      07:00  3         1-2     1               Malar, Kavin, Kayal, Nila arrived (line 2)
                                               Devi arrived at the earliest (07:00-07:45, line 4)
      07:20  4         1-2     2       maybe   Amal arrived (line 3)
      07:45  4         2       2               Devi arrived at the latest (07:00-07:45, line 4)
      10:00  4         1-2     2       maybe   Devi went out for a break at the earliest (10:00-10:10, line 5)
      10:10  4         1       2       YES     Devi went out for a break at the latest (10:00-10:10, line 5)
      10:25  4         1-2     2       maybe   Devi came back from a break at the earliest (10:25-10:30, line 6)
      10:30  4         2       2               Devi came back from a break at the latest (10:25-10:30, line 6)
      16:30  0-4       2       0-2             Kavin, Kayal, Nila, Amal picked up at the earliest (16:30-16:45, line 7)
      16:45  0         2       0               Kavin, Kayal, Nila, Amal picked up at the latest (16:30-16:45, line 7)
      17:00  0         0       0               Malar, Devi went off duty (line 8)

    Toddlers: nobody was recorded here.

    """
  expect run_on(creche, log) == CommandResult { exit_code: 1, stdout }
}

test "entries that share an end minute are put in order, and joined in the table" {
  log = """
    date: 2027-01-07
    16:00-16:30 pickup: Kavin
    16:00 seen Babies: Kavin
    09:10-09:45 fed: Kavin
    09:00-09:10 feed: Kavin
    07:00 move Babies: Malar
    06:00-07:00 arrive Toddlers: Malar
    07:00-07:20 arrive Babies: Kavin
    16:30-17:00 leave: Malar
    """
  stdout = """
    Carers and children on 2027-01-07
    0 definite shortfalls, 0 possible shortfalls
    0 missing pickups, 0 other missing records

    ROOM BY ROOM

    Babies
      from   children  carers  needed  short?  what changed
      07:00  0-1       1       0-1             Malar arrived in Toddlers at the latest (06:00-07:00, line 7) and moved in (line 6)
                                               Kavin arrived at the earliest (07:00-07:20, line 8)
      07:20  1         1       1               Kavin arrived at the latest (07:00-07:20, line 8)
      09:00  0-1       1       0-1             Kavin went out for a feeding visit at the earliest (09:00-09:10, line 5)
      09:45  1         1       1               Kavin came back from a feeding visit at the latest (09:10-09:45, line 4)
      16:00  0-1       1       0-1             Kavin seen here (line 3) and picked up at the earliest (16:00-16:30, line 2)
      16:30  0         0-1     0               Malar went off duty at the earliest (16:30-17:00, line 9)
                                               Kavin picked up at the latest (16:00-16:30, line 2)
      17:00  0         0       0               Malar went off duty at the latest (16:30-17:00, line 9)

    Toddlers
      from   children  carers  needed  short?  what changed
      06:00  0         0-1     0               Malar arrived at the earliest (06:00-07:00, line 7)
      07:00  0         0       0               Malar arrived at the latest (06:00-07:00, line 7) and moved to Babies (line 6)

    """
  expect run_on(creche, log) == CommandResult { stdout }
}

test "--at has someone within a range as a maybe, and a missing pickup shows the range" {
  log = """
    date: 2027-01-07
    07:00 arrive Babies: Kavin, Kayal, Nila
    07:00-07:20 arrive Babies: Malar, Amal
    07:20-07:45 arrive Babies: Devi
    16:30 pickup: Kavin, Kayal, Nila
    17:00 leave: Malar, Devi
    """
  stdout = """
    Carers and children on 2027-01-07 at 07:20

    Babies: possible shortfall (carers needed: 1-2)
      carers: Malar, Devi (maybe)
      children: Kavin, Kayal, Nila, Amal (maybe)

    Toddlers: meets its ratio (carers needed: 0)
      carers: none
      children: none

    MISSING PICKUPS IN THE WHOLE DAY
      Amal (Babies): no pickup recorded after 07:00-07:20 (line 3). May still be there.

    """
  expect run_on(creche, log, "--at 07:20") == CommandResult { exit_code: 1, stdout }
}

test "an entry inside a range is refused, with both lines" {
  log = """
    date: 2027-01-07
    07:00-07:45 arrive Babies: Devi
    07:30 break: Devi
    07:50 back: Devi
    17:00 leave: Devi
    """
  message = "Devi's entries at 07:00-07:45 (line 2) and 07:30 (line 3) overlap: "
    + "one must be over by the time that the other starts"
  expect run_on(creche, log) == refusal("log.txt:3: {message}\n")
}

test "a range on a move is refused" {
  log = """
    date: 2027-01-07
    07:00 arrive Babies: Devi
    10:00-10:15 move Toddlers: Devi
    17:00 leave: Devi
    """
  message = "move needs an exact time, not a range"
  expect run_on(creche, log) == refusal("log.txt:3: {message}\n")
}

test "a range that would leave a child in doubt in two rooms is refused" {
  log = """
    date: 2027-01-07
    07:00 arrive Babies: Malar, Kavin
    13:00-13:30 arrive Toddlers: Kavin
    16:30 pickup: Kavin
    17:00 leave: Malar
    """
  message = "the log has Kavin as a maybe in Babies, so coming into Toddlers needs an exact time"
  expect run_on(creche, log) == refusal("log.txt:3: {message}\n")
}

test "a range can't start before opening, and opens and --at take none" {
  expect run_on(creche, good_log.replace("07:00", "05:59-07:00")) == refusal(
    "log.txt:2: 05:59 is before the crèche opens at 06:00: is it on the 24-hour clock?\n"
  )
  expect run_on(usual_register(settings: "opens: 06:00-06:30"), good_log)
    == refusal("register.txt:10: \"06:00-06:30\" isn't a time such as 07:30 or 14:05\n")

  refused = run_on(usual_register(), good_log, "--at 07:00-07:45")
  expect refused.exit_code == 2 and refused.stderr.contains("must be a time")
}

test "a visit is flagged if it could have been too long" {
  log = """
    date: 2027-01-07
    07:00 arrive Babies: Malar, Kavin, Kayal
    07:00-07:20 arrive Babies: Nila
    09:00 feed: Kavin
    09:00-09:46 fed: Kavin
    11:00-11:10 feed: Kayal
    11:56-12:05 fed: Kayal
    16:30 pickup: Kavin, Kayal
    17:00 gone: Nila
    17:00 leave: Malar
    """
  stdout = """
    Carers and children on 2027-01-07
    0 definite shortfalls, 0 possible shortfalls
    1 missing pickup, 2 other missing records

    MISSING PICKUPS
      Nila (Babies): no pickup recorded between 07:00-07:20 (line 3) and 17:00 (line 9).

    OTHER MISSING RECORDS
      Kavin (Babies): feeding visit from 09:00 (line 4) to 09:00-09:46 (line 5) may be longer than 45 minutes. Records may be missing.
      Kayal (Babies): feeding visit from 11:00-11:10 (line 6) to 11:56-12:05 (line 7) is longer than 45 minutes. Records may be missing.

    ROOM BY ROOM

    Babies
      from   children  carers  needed  short?  what changed
      07:00  2-3       1       1               Malar, Kavin, Kayal arrived (line 2)
                                               Nila arrived at the earliest (07:00-07:20, line 3)
      09:00  1-3       1       1               Kavin went out for a feeding visit (line 4) and came back from a feeding visit at the earliest (09:00-09:46, line 5)
      09:46  2-3       1       1               Kavin came back from a feeding visit at the latest (09:00-09:46, line 5)
      11:00  1-3       1       1               Kayal went out for a feeding visit at the earliest (11:00-11:10, line 6)
      12:05  2-3       1       1               Kayal came back from a feeding visit at the latest (11:56-12:05, line 7)
      16:30  0-1       1       0-1             Kavin, Kayal picked up (line 8)
      17:00  0         0       0               Malar went off duty (line 10)
                                               Nila found gone (line 9)

    Toddlers: nobody was recorded here.

    """
  expect run_on(creche, log) == CommandResult { exit_code: 1, stdout }
}

test "a visit whose shortest reading is just the limit only may be longer" {
  log = "{good_log}\n09:00-09:10 feed: Kavin\n09:55-10:00 fed: Kavin"
  expect run_on(creche, log).stdout.contains("(line 6) may be longer than 45 minutes.")
}

test "nobody is spare for certain while their arrival's time is uncertain" {
  log = """
    date: 2027-01-07
    07:00 arrive Babies: Malar, Kavin, Kayal, Nila, Amal
    07:00 arrive Toddlers: Devi, Ravi
    7.10-7.30 arrive Toddlers: Rani
    08:00-08:15 pickup: Ravi
    09:00 pickup: Kavin, Kayal, Nila, Amal
    09:00 leave: Malar, Devi, Rani
    """
  stdout = """
    Carers and children on 2027-01-07
    1 definite shortfall, 0 possible shortfalls
    0 missing pickups, 0 other missing records

    SHORTFALLS

    Babies, 07:00-09:00 (120 minutes): definite shortfall
      Began when: Kavin, Kayal, Nila, Amal arrived (line 2)
      when         children  carers  needed  spare in another room
      07:00-07:10  4         1       2       nobody
      07:10-07:30  4         1       2       nobody for certain (times uncertain in Toddlers)
      07:30-08:15  4         1       2       Toddlers: any 1 of Devi, Rani
      08:15-09:00  4         1       2       Toddlers: Devi, Rani

    ROOM BY ROOM

    Babies
      from   children  carers  needed  short?  what changed
      07:00  4         1       2       YES     Malar, Kavin, Kayal, Nila, Amal arrived (line 2)
      09:00  0         0       0               Malar went off duty (line 7)
                                               Kavin, Kayal, Nila, Amal picked up (line 6)

    Toddlers
      from   children  carers  needed  short?  what changed
      07:00  1         1       1               Devi, Ravi arrived (line 3)
      07:10  1         1-2     1               Rani arrived at the earliest (07:10-07:30, line 4)
      07:30  1         2       1               Rani arrived at the latest (07:10-07:30, line 4)
      08:00  0-1       2       0-1             Ravi picked up at the earliest (08:00-08:15, line 5)
      08:15  0         2       0               Ravi picked up at the latest (08:00-08:15, line 5)
      09:00  0         0       0               Devi, Rani went off duty (line 7)

    """
  expect run_on(creche, log) == CommandResult { exit_code: 1, stdout }
}
