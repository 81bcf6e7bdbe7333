// The register's longest feeding visit and its opening time.
import server/scenarios { CommandResult }
import /src/main { refusal, run_on, usual_register }

with scenarios

// Kavin's first return and his second start were left out.
const two_visits_as_one = """
  date: 2027-01-07
  07:00 arrive Babies: Malar, Kavin, Kayal, Nila
  09:00 feed: Kavin
  10:00 arrive Babies: Amal
  12:30 pickup: Amal
  14:20 fed: Kavin
  16:30 pickup: Kavin, Kayal, Nila
  16:30 leave: Malar
  """

test "a feeding visit that's too long is flagged, and doesn't hide a shortfall" {
  stdout = """
    Carers and children on 2027-01-07
    0 definite shortfalls, 1 possible shortfall
    0 missing pickups, 1 other missing record

    OTHER MISSING RECORDS
      Kavin (Babies): feeding visit from 09:00 (line 3) to 14:20 (line 6) is longer than 45 minutes. Records may be missing.

    SHORTFALLS

    Babies, 10:00-12:30 (150 minutes): possible shortfall
      Began when: Amal arrived (line 4)
      when         children  carers  needed  spare in another room
      10:00-12:30  3-4       1       1-2     nobody

    ROOM BY ROOM

    Babies
      from   children  carers  needed  short?  what changed
      07:00  3         1       1               Malar, Kavin, Kayal, Nila arrived (line 2)
      09:00  2         1       1               Kavin went out for a feeding visit (line 3)
      09:01  2-3       1       1               Kavin may have come back (no return recorded after line 3)
      10:00  3-4       1       1-2     maybe   Amal arrived (line 4)
      12:30  2-3       1       1               Amal picked up (line 5)
      14:20  3         1       1               Kavin came back from a feeding visit (line 6)
      16:30  0         0       0               Malar went off duty (line 8)
                                               Kavin, Kayal, Nila picked up (line 7)

    Toddlers: nobody was recorded here.

    """
  creche = usual_register(settings: "longest feeding visit: 45 minutes")
  expect run_on(creche, two_visits_as_one) == CommandResult { exit_code: 1, stdout }
}

test "nobody is spare on the strength of a visit that's a minute too long" {
  log = """
    date: 2027-01-07
    07:00 arrive Babies: Malar, Devi, Kavin, Kayal, Nila, Amal
    07:00 arrive Toddlers: Rani, Ravi
    09:00 feed: Kavin
    09:20 break: Rani
    09:35 back: Rani
    09:46 fed Toddlers: Kavin
    16:30 pickup: Kavin, Kayal, Nila, Amal, Ravi
    16:30 leave: Malar, Devi, Rani
    """
  stdout = """
    Carers and children on 2027-01-07
    1 definite shortfall, 0 possible shortfalls
    0 missing pickups, 1 other missing record

    OTHER MISSING RECORDS
      Kavin (Babies): feeding visit from 09:00 (line 4) to 09:46 (line 7) is longer than 45 minutes. Records may be missing.

    SHORTFALLS

    Toddlers, 09:20-09:35 (15 minutes): definite shortfall
      Began when: Rani went out for a break (line 5)
      when         children  carers  needed  spare in another room
      09:20-09:35  1         0       1       nobody for certain (records missing in Babies)

    ROOM BY ROOM

    Babies
      from   children  carers  needed  short?  what changed
      07:00  4         2       2               Malar, Devi, Kavin, Kayal, Nila, Amal arrived (line 2)
      09:00  3         2       1               Kavin went out for a feeding visit (line 4)
      09:01  3-4       2       1-2             Kavin may have come back (no return recorded after line 4)
      09:46  3         2       1               Kavin came back to Toddlers (line 7)
      16:30  0         0       0               Malar, Devi went off duty (line 9)
                                               Kayal, Nila, Amal picked up (line 8)

    Toddlers
      from   children  carers  needed  short?  what changed
      07:00  1         1       1               Rani, Ravi arrived (line 3)
      09:20  1         0       1       YES     Rani went out for a break (line 5)
      09:35  1         1       1               Rani came back from a break (line 6)
      09:46  2         1       1               Kavin came back from a feeding visit (line 7)
      16:30  0         0       0               Rani went off duty (line 9)
                                               Kavin, Ravi picked up (line 8)

    """
  creche = usual_register(settings: "longest feeding visit: 45 minutes")
  expect run_on(creche, log) == CommandResult { exit_code: 1, stdout }
}

test "--at has a child whose visit is too long as a maybe" {
  stdout = """
    Carers and children on 2027-01-07 at 11:00

    Babies: possible shortfall (carers needed: 1-2)
      carers: Malar
      children: Kavin (maybe), Kayal, Nila, Amal

    Toddlers: meets its ratio (carers needed: 0)
      carers: none
      children: none

    """
  creche = usual_register(settings: "longest feeding visit: 45 minutes\nopens: 06:00")
  expect run_on(creche, two_visits_as_one, "--at 11:00") == CommandResult { exit_code: 1, stdout }
}

const day_at_the_limits = """
  date: 2027-01-07
  07:00 arrive Babies: Malar, Devi, Kavin
  09:00 feed: Kavin
  09:45 fed: Kavin
  11:00 break: Devi
  13:00 back: Devi
  16:30 pickup: Kavin
  16:30 leave: Malar, Devi
  """

test "an entry at opening time, a visit of just the limit and a long break are fine" {
  stdout = """
    Carers and children on 2027-01-07
    0 definite shortfalls, 0 possible shortfalls
    0 missing pickups, 0 other missing records

    ROOM BY ROOM

    Babies
      from   children  carers  needed  short?  what changed
      07:00  1         2       1               Malar, Devi, Kavin arrived (line 2)
      09:00  0         2       0               Kavin went out for a feeding visit (line 3)
      09:45  1         2       1               Kavin came back from a feeding visit (line 4)
      11:00  1         1       1               Devi went out for a break (line 5)
      13:00  1         2       1               Devi came back from a break (line 6)
      16:30  0         0       0               Malar, Devi went off duty (line 8)
                                               Kavin picked up (line 7)

    Toddlers: nobody was recorded here.

    """
  creche = usual_register(settings: "Opens: 7.00\nlongest feeding visit: 45 minutes")
  expect run_on(creche, day_at_the_limits) == CommandResult { stdout }
}

test "with no opening time or longest visit, an entry at 01:00 and a five-hour visit pass" {
  stdout = """
    Carers and children on 2027-01-07
    0 definite shortfalls, 0 possible shortfalls
    0 missing pickups, 0 other missing records

    ROOM BY ROOM

    Babies
      from   children  carers  needed  short?  what changed
      01:00  3         1       1               Malar, Kavin, Kayal, Nila arrived (line 2)
      09:00  2         1       1               Kavin went out for a feeding visit (line 3)
      10:00  3         1       1               Amal arrived (line 4)
      12:30  2         1       1               Amal picked up (line 5)
      14:20  3         1       1               Kavin came back from a feeding visit (line 6)
      16:30  0         0       0               Malar went off duty (line 8)
                                               Kavin, Kayal, Nila picked up (line 7)

    Toddlers: nobody was recorded here.

    """
  expect run_on(usual_register(), two_visits_as_one.replace("07:00", "1.00"))
    == CommandResult { stdout }
}

test "a bad setting, or a second one, is refused by its line in the register" {
  (setting, message) = each(
    (
      "longest feeding visit: 0 minutes",
      "expected a length such as 45 minutes, with a whole number from 1 up",
    ),
    ("opens: 06:30", "there's already an opening time"),
  )
  creche = usual_register(settings: "opens: 06:00\n{setting}")
  expect run_on(creche, day_at_the_limits) == refusal("register.txt:11: {message}\n")
}

test "an afternoon time that's typed as the night is refused by its line" {
  log = """
    date: 2027-01-07
    07:00 arrive Babies: Malar, Kavin, Kayal, Nila, Amal
    1.00 arrive Babies: Devi
    16:30 pickup: Kavin, Kayal, Nila, Amal
    16:30 leave: Malar, Devi
    """
  message = "log.txt:3: 01:00 is before the crèche opens at 06:00: is it on the 24-hour clock?\n"
  creche = usual_register(settings: "opens: 06:00")
  expect run_on(creche, log) == refusal(message)
}
