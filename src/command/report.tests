// The report on a whole day: its missing records, its shortfalls and its rooms.
import server/scenarios { CommandResult }
import /src/acting { time_text }
import /src/main { good_log, run_on, usual_register }

with scenarios

test "a day with nothing wrong" {
  creche = usual_register(rooms: "Babies, Toddlers, Garden")
  expect run_on(creche, good_log) == CommandResult {
    stdout: """
      Carers and children on 2027-01-07
      0 definite shortfalls, 0 possible shortfalls
      0 missing pickups, 0 other missing records

      ROOM BY ROOM

      Babies
        from   children  carers  needed  short?  what changed
        07:00  1         1       1               Malar, Kavin arrived (line 2)
        12:00  0         0       0               Malar went off duty (line 4)
                                                 Kavin picked up (line 3)

      Toddlers: nobody was recorded here.

      Garden: nobody was recorded here.

      """,
  }
}

test "missing records are flagged, with pickups first" {
  log = """
    date: 2027-01-07
    07:00 arrive Babies: Malar, Devi, Rani, Kavin, Nila, Amal
    08:00 feed: Nila
    08:20 fed: Amal
    09:00 seen Babies: Kavin
    10:00 break: Devi
    13:00 arrive Babies: Kavin
    14:00 gone: Nila
    16:00 pickup: Amal
    17:00 leave: Malar, Devi
    """
  result = run_on(usual_register(), log)
  expect result.exit_code == 1
  expect result.stdout.contains("""
    3 missing pickups, 3 other missing records

    MISSING PICKUPS
      Nila (Babies): no pickup recorded between 08:00 (line 3) and 14:00 (line 8).
      Kavin (Babies): no pickup recorded between 09:00 (line 5) and 13:00 (line 7).
      Kavin (Babies): no pickup recorded after 13:00 (line 7). May still be there.

    OTHER MISSING RECORDS
      Rani (Babies): no departure recorded after 07:00 (line 2). May still be there.
      Amal (Babies): no start of a feeding visit recorded between 07:00 (line 2) and 08:20 (line 4).
      Devi (Babies): no return from a break recorded between 10:00 (line 6) and 17:00 (line 10).

    """)
}

test "shortfalls are listed in order of time, with what began each" {
  log = """
    date: 2027-01-07
    07:00 arrive Babies: Malar, Kavin
    07:30 arrive Toddlers: Ravi
    07:40 pickup: Ravi
    10:00 break: Malar
    12:00 pickup: Kavin
    12:00 leave: Malar
    """
  result = run_on(usual_register(), log)
  expect result.exit_code == 1
  expect result.stdout.contains("2 definite shortfalls, 1 possible shortfall\n")
  expect result.stdout.contains("""
    SHORTFALLS

    Toddlers, 07:30-07:40 (10 minutes): definite shortfall
      Began when: Ravi arrived (line 3)
      when         children  carers  needed  spare in another room
      07:30-07:40  1         0       1       nobody

    Babies, 10:00-10:01 (1 minute): definite shortfall
      Began when: Malar went out for a break (line 5)
      when         children  carers  needed  spare in another room
      10:00-10:01  1         0       1       nobody

    Babies, 10:01-12:00 (119 minutes): possible shortfall
      No longer definite when: Malar may have come back (no return recorded after line 5)
      when         children  carers  needed  spare in another room
      10:01-12:00  1         0-1     1       nobody

    """)
}

// The room has just enough carers from the children's first birthday on.
test "a room of any size is judged by the log's date, at any time of day" (
  size: u8,
  years: u8,
  is_birthday: Bool,
) {
  (count, year, start) = (Int(size) + 1, 2000 + Int(years), each(0, 750, 1438))
  carers = List.filled_by(count, at => "C{at}").join(", ")
  children = List.filled_by(2 * count, at => "K{at}").join(", ")
  date = "{year + 1}-03-{if is_birthday { 15 } else { 14 }}"
  (from, until) = (time_text(start), time_text(start + 1))
  creche = """
    room: Big Room
    ratio under 1 year: 1 per carer
    ratio under 2 years: 2 per carer
    carers: {carers}
    child born {year}-03-15: {children}
    """
  log = """
    date: {date}
    {from} arrive Big Room: {carers}, {children}
    {until} pickup: {children}
    {until} leave: {carers}
    """
  result = run_on(creche, log)
  expect result.exit_code == if is_birthday { 0 } else { 1 }
  expect result.stdout.starts_with("Carers and children on {date}\n")
  shortfall_row = "{from}-{until} {2 * count} {count} {2 * count} nobody"
  expect result.stdout.words().list().join(" ").contains(shortfall_row) == not is_birthday
}
