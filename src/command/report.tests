// The report on a whole day: its missing records, its shortfalls and its rooms.
import server/scenarios { CommandResult }
import /src/acted/acting { time_text }
import /src/main { good_log, refusal, run_on, usual_register }

with scenarios

test "a day with nothing wrong" {
  creche = usual_register(rooms: "Babies, Toddlers, Garden")
  expect run_on(creche, good_log) == CommandResult {
    stdout: """
      Carers and children on 2027-01-07
      0 definite shortfalls, 0 possible shortfalls
      0 missing pickups, 0 other missing records

      ROOM BY ROOM

      Babies
        from   children  carers  needed  short?  what changed
        07:00  1         1       1               Malar, Kavin arrived (line 2)
        12:00  0         0       0               Malar went off duty (line 4)
                                                 Kavin picked up (line 3)

      Toddlers: nobody was recorded here.

      Garden: nobody was recorded here.

      """,
  }
}

test "missing records are flagged, with pickups first" {
  log = """
    date: 2027-01-07
    07:00 arrive Babies: Malar, Devi, Rani, Kavin, Nila, Amal
    08:00 feed: Nila
    08:20 fed: Amal
    09:00 seen Babies: Kavin
    10:00 break: Devi
    13:00 arrive Babies: Kavin
    14:00 gone: Nila
    16:00 pickup: Amal
    17:00 leave: Malar, Devi
    """
  result = run_on(usual_register(), log)
  expect result.exit_code == 1
  expect result.stdout.contains("""
    3 missing pickups, 3 other missing records

    MISSING PICKUPS
      Nila (Babies): no pickup recorded between 08:00 (line 3) and 14:00 (line 8).
      Kavin (Babies): no pickup recorded between 09:00 (line 5) and 13:00 (line 7).
      Kavin (Babies): no pickup recorded after 13:00 (line 7). May still be there.

    OTHER MISSING RECORDS
      Rani (Babies): no departure recorded after 07:00 (line 2). May still be there.
      Amal (Babies): no start of a feeding visit recorded between 07:00 (line 2) and 08:20 (line 4).
      Devi (Babies): no return from a break recorded between 10:00 (line 6) and 17:00 (line 10).

    """)
}

test "a visit with no start and a break with no end are flagged, and each leaves a maybe" {
  creche = usual_register(rooms: "Babies, Toddlers, Preschool")
  log = """
    date: 2027-01-07
    07:00 arrive Babies: Malar, Kavin, Nila
    09:20 fed: Nila
    10:00 break: Malar
    11:00 seen Babies: Malar
    16:00 pickup: Kavin, Nila
    16:00 leave: Malar
    """
  stdout = """
    Carers and children on 2027-01-07
    1 definite shortfall, 1 possible shortfall
    0 missing pickups, 2 other missing records

    OTHER MISSING RECORDS
      Nila (Babies): no start of a feeding visit recorded between 07:00 (line 2) and 09:20 (line 3).
      Malar (Babies): no return from a break recorded between 10:00 (line 4) and 11:00 (line 5).

    SHORTFALLS

    Babies, 10:00-10:01 (1 minute): definite shortfall
      Began when: Malar went out for a break (line 4)
      when         children  carers  needed  spare in another room
      10:00-10:01  2         0       1       nobody

    Babies, 10:01-11:00 (59 minutes): possible shortfall
      No longer definite when: Malar may have come back (no return recorded after line 4)
      when         children  carers  needed  spare in another room
      10:01-11:00  2         0-1     1       nobody

    ROOM BY ROOM

    Babies
      from   children  carers  needed  short?  what changed
      07:00  2         1       1               Malar, Kavin, Nila arrived (line 2)
      07:01  1-2       1       1               Nila may have gone out (no feeding visit recorded after line 2)
      09:20  2         1       1               Nila came back from a feeding visit (line 3)
      10:00  2         0       1       YES     Malar went out for a break (line 4)
      10:01  2         0-1     1       maybe   Malar may have come back (no return recorded after line 4)
      11:00  2         1       1               Malar seen here (line 5)
      16:00  0         0       0               Malar went off duty (line 7)
                                               Kavin, Nila picked up (line 6)

    Toddlers: nobody was recorded here.

    Preschool: nobody was recorded here.

    """
  expect run_on(creche, log) == CommandResult { exit_code: 1, stdout }
}

test "a child with no pickup may be there until midnight, with names in Tamil and Sinhala" {
  creche = usual_register(rooms: "Babies, Toddlers, Preschool", carers: "මාලා, Devi, Rani")
    .replace("Kavin", "கவின்")
  log = """
    date: 2027-01-07
    07:00 arrive Babies: මාලා, கவின்
    17:00 leave: මාලා
    """
  stdout = """
    Carers and children on 2027-01-07
    0 definite shortfalls, 1 possible shortfall
    1 missing pickup, 0 other missing records

    MISSING PICKUPS
      கவின் (Babies): no pickup recorded after 07:00 (line 2). May still be there.

    SHORTFALLS

    Babies, 17:00-24:00 (420 minutes): possible shortfall
      Began when: මාලා went off duty (line 3)
      when         children  carers  needed  spare in another room
      17:00-24:00  0-1       0       0-1     nobody

    ROOM BY ROOM

    Babies
      from   children  carers  needed  short?  what changed
      07:00  1         1       1               මාලා, கவின் arrived (line 2)
      07:01  0-1       1       0-1             கவின் may have left (no pickup recorded after line 2)
      17:00  0-1       0       0-1     maybe   මාලා went off duty (line 3)

    Toddlers: nobody was recorded here.

    Preschool: nobody was recorded here.

    """
  expect run_on(creche, log) == CommandResult { exit_code: 1, stdout }
}

test "a missing move is refused, and not guessed" {
  creche = usual_register(rooms: "Babies, Toddlers, Preschool")
  log = """
    date: 2027-01-07
    07:00 arrive Babies: Malar, Kavin
    11:00 seen Toddlers: Kavin
    16:00 pickup: Kavin
    16:00 leave: Malar
    """
  expect run_on(creche, log)
    == refusal("log.txt:3: the log has Kavin in Babies at 11:00: is a move missing?\n")
}

test "shortfalls are listed in order of time, with what began each" {
  log = """
    date: 2027-01-07
    07:00 arrive Babies: Malar, Kavin
    07:30 arrive Toddlers: Ravi
    07:40 pickup: Ravi
    10:00 break: Malar
    12:00 pickup: Kavin
    12:00 leave: Malar
    """
  result = run_on(usual_register(), log)
  expect result.exit_code == 1
  expect result.stdout.contains("2 definite shortfalls, 1 possible shortfall\n")
  expect result.stdout.contains("""
    SHORTFALLS

    Toddlers, 07:30-07:40 (10 minutes): definite shortfall
      Began when: Ravi arrived (line 3)
      when         children  carers  needed  spare in another room
      07:30-07:40  1         0       1       nobody

    Babies, 10:00-10:01 (1 minute): definite shortfall
      Began when: Malar went out for a break (line 5)
      when         children  carers  needed  spare in another room
      10:00-10:01  1         0       1       nobody

    Babies, 10:01-12:00 (119 minutes): possible shortfall
      No longer definite when: Malar may have come back (no return recorded after line 5)
      when         children  carers  needed  spare in another room
      10:01-12:00  1         0-1     1       nobody

    """)
}

test "a handover within a minute is no shortfall, even by way of another room" {
  creche = usual_register(rooms: "Babies, Toddlers, Preschool")
  log = """
    date: 2027-01-07
    07:00 arrive Babies: Malar, Kavin
    12:00 leave: Malar
    12:00 arrive Toddlers: Devi
    12:00 move Babies: Devi
    16:00 pickup: Kavin
    16:00 leave: Devi
    """
  stdout = """
    Carers and children on 2027-01-07
    0 definite shortfalls, 0 possible shortfalls
    0 missing pickups, 0 other missing records

    ROOM BY ROOM

    Babies
      from   children  carers  needed  short?  what changed
      07:00  1         1       1               Malar, Kavin arrived (line 2)
      12:00  1         1       1               Malar went off duty (line 3)
                                               Devi arrived in Toddlers (line 4) and moved in (line 5)
      16:00  0         0       0               Devi went off duty (line 7)
                                               Kavin picked up (line 6)

    Toddlers: nobody stayed here for as long as a minute.

    Preschool: nobody was recorded here.

    """
  expect run_on(creche, log) == CommandResult { stdout }
}

test "under the strictest ratio, a room of older children is short while a baby is in it" {
  creche = usual_register(rooms: "Babies, Toddlers, Preschool", settings: "mixed ages: strictest")
  log = """
    date: 2027-01-07
    07:00 arrive Toddlers: Malar, Ravi, Sita, Tharushi
    08:00 arrive Toddlers: Kavin
    10:00 feed: Kavin
    10:20 fed: Kavin
    12:00 pickup: Tharushi
    16:00 pickup: Kavin, Ravi, Sita
    16:00 leave: Malar
    """
  stdout = """
    Carers and children on 2027-01-07
    2 definite shortfalls, 0 possible shortfalls
    0 missing pickups, 0 other missing records

    SHORTFALLS

    Toddlers, 08:00-10:00 (120 minutes): definite shortfall
      Began when: Kavin arrived (line 3)
      when         children  carers  needed  spare in another room
      08:00-10:00  4         1       2       nobody

    Toddlers, 10:20-12:00 (100 minutes): definite shortfall
      Began when: Kavin came back from a feeding visit (line 5)
      when         children  carers  needed  spare in another room
      10:20-12:00  4         1       2       nobody

    ROOM BY ROOM

    Babies: nobody was recorded here.

    Toddlers
      from   children  carers  needed  short?  what changed
      07:00  3         1       1               Malar, Ravi, Sita, Tharushi arrived (line 2)
      08:00  4         1       2       YES     Kavin arrived (line 3)
      10:00  3         1       1               Kavin went out for a feeding visit (line 4)
      10:20  4         1       2       YES     Kavin came back from a feeding visit (line 5)
      12:00  3         1       1               Tharushi picked up (line 6)
      16:00  0         0       0               Malar went off duty (line 8)
                                               Kavin, Ravi, Sita picked up (line 7)

    Preschool: nobody was recorded here.

    """
  expect run_on(creche, log) == CommandResult { exit_code: 1, stdout }
}

// The room has just enough carers from the children's first birthday on.
test "a room of any size is judged by the log's date, at any time of day" (
  size: u8,
  years: u8,
  is_birthday: Bool,
) {
  (count, year, start) = (Int(size) + 1, 2000 + Int(years), each(0, 750, 1438))
  carers = List.filled_by(count, at => "C{at}").join(", ")
  children = List.filled_by(2 * count, at => "K{at}").join(", ")
  date = "{year + 1}-03-{if is_birthday { 15 } else { 14 }}"
  (from, until) = (time_text(start), time_text(start + 1))
  creche = """
    room: Big Room
    ratio under 1 year: 1 per carer
    ratio under 2 years: 2 per carer
    carers: {carers}
    child born {year}-03-15: {children}
    """
  log = """
    date: {date}
    {from} arrive Big Room: {carers}, {children}
    {until} pickup: {children}
    {until} leave: {carers}
    """
  result = run_on(creche, log)
  expect result.exit_code == if is_birthday { 0 } else { 1 }
  expect result.stdout.starts_with("Carers and children on {date}\n")
  shortfall_row = "{from}-{until} {2 * count} {count} {2 * count} nobody"
  expect result.stdout.words().list().join(" ").contains(shortfall_row) == not is_birthday
}
