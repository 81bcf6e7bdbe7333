import ./sample { day_of }

test "a room's table has a row for each change, and says what it was" {
  today = day_of("""
    07:00 arrive Babies: Malar, Kavin, Nila
    08:00 arrive Babies: Amal
    08:30 feed: Amal
    08:50 fed Toddlers: Amal
    09:00 move Babies: Amal
    09:00 pickup: Nila
    10:00 break: Malar
    11:00 move Toddlers: Malar
    12:00 pickup: Kavin
    13:00 gone: Amal
    """)
  expect room_section(today, 0) == """

    Babies
      from   children  carers  needed  short?  what changed
      07:00  2         1       1               Malar, Kavin, Nila arrived (line 1)
      08:00  3         1       2       YES     Amal arrived (line 2)
      08:30  2         1       1               Amal went out for a feeding visit (line 3)
      09:00  2         1       1               Nila picked up (line 6)
                                               Amal moved in (line 5)
      09:01  1-2       1       1               Amal may have left (no pickup recorded after line 5)
      10:00  1-2       0       1       YES     Malar went out for a break (line 7)
      10:01  1-2       0-1     1       maybe   Malar may have come back (no return recorded after line 7)
      11:00  1-2       0       1       YES     Malar moved to Toddlers (line 8)
      12:00  0-1       0       0-1     maybe   Kavin picked up (line 9)
      13:00  0         0       0               Amal found gone (line 10)

    """
  expect room_section(today, 2) == "\nGarden: nobody was recorded here.\n"
}

test "a shortfall says who was spare in each part of it" {
  today = day_of("""
    07:00 arrive Babies: Kavin
    07:00 arrive Toddlers: Malar, Devi, Ravi, Sita, Tharu
    07:10 arrive Toddlers: Uma
    07:20 seen Toddlers: Uma
    07:30 gone: Uma
    07:40 arrive Garden: Nila
    07:50 pickup: Nila
    07:50 move Garden: Devi
    08:00 pickup: Ravi, Sita, Tharu
    08:10 pickup: Kavin
    09:00 leave: Malar, Devi
    """)
  expect shortfall_section(today, cover.surveys(today), shortfalls.in_room(today, 0)[0]) == """

    Babies, 07:00-08:10 (70 minutes): definite shortfall
      Began when: Kavin arrived (line 1)
      when         children  carers  needed  spare in another room
      07:00-07:10  1         0       1       Toddlers: any 1 of Malar, Devi
      07:10-07:21  1         0       1       nobody
      07:21-07:30  1         0       1       nobody for certain (records missing in Toddlers)
      07:30-07:40  1         0       1       Toddlers: any 1 of Malar, Devi
      07:40-07:50  1         0       1       Toddlers: any 1 of Malar, Devi (may also be needed in Garden)
      07:50-08:00  1         0       1       Garden: Devi
      08:00-08:10  1         0       1       Toddlers: Malar; Garden: Devi

    """
}

// The heading of each shortfall in Babies, and the lines that say what began it.
fn causes_in(entries: Str) -> List<Text> {
  today = day_of(entries)
  surveys = cover.surveys(today)
  shortfalls.in_room(today, 0).flat_map(shortfall => {
    shortfall_section(today, surveys, shortfall)
      .lines()
      .filter(line => line.ends_with(" shortfall") or line.contains(" when: "))
      .map(line => "{line}")
  })
}

test "a shortfall that becomes definite names whoever settled it, and nobody else" {
  expect causes_in("""
    07:00 arrive Babies: Malar, Devi, Kavin, Nila, Amal
    09:00 gone: Devi
    09:00 arrive Toddlers: Rani
    09:00 seen Babies: Malar
    10:00 pickup: Kavin, Nila, Amal
    10:00 leave: Malar, Rani
    """)
    == [
      "Babies, 07:01-09:00 (119 minutes): possible shortfall",
      "  Began when: Devi may have left (no departure recorded after line 1)",
      "Babies, 09:00-10:00 (60 minutes): definite shortfall",
      "  Became definite when: Devi found gone (line 2)",
    ]
}

test "a child in doubt makes a shortfall definite when they're seen, until they're in doubt again" {
  expect causes_in("""
    07:00 arrive Babies: Malar, Kavin, Nila
    08:00 feed: Nila
    08:00 arrive Babies: Amal
    09:00 seen Babies: Nila
    09:30 fed: Nila
    10:00 pickup: Kavin, Nila, Amal
    10:00 leave: Malar
    """)
    == [
      "Babies, 08:01-09:00 (59 minutes): possible shortfall",
      "  Began when: Nila may have come back (no return recorded after line 2)",
      "Babies, 09:00-09:01 (1 minute): definite shortfall",
      "  Became definite when: Nila seen here (line 4)",
      "Babies, 09:01-09:30 (29 minutes): possible shortfall",
      "  No longer definite when: Nila may have gone out (no feeding visit recorded after line 4)",
      "Babies, 09:30-10:00 (30 minutes): definite shortfall",
      "  Became definite when: Nila came back from a feeding visit (line 5)",
    ]
}

test "a cause gives all of a person's entries in its minute, wherever they led" {
  expect causes_in("""
    07:00 arrive Babies: Malar, Devi, Rani, Kavin
    08:00 move Garden: Malar
    08:00 seen Garden: Malar
    08:00 break: Devi
    08:00 back Toddlers: Devi
    08:00 leave: Rani
    08:00 arrive Garden: Rani
    09:00 pickup: Kavin
    09:00 leave: Malar, Devi, Rani
    """)
    == [
      "Babies, 08:00-09:00 (60 minutes): definite shortfall",
      "  Began when: Malar moved to Garden (line 2) and seen in Garden (line 3)",
      "  Began when: Devi went out for a break (line 4) and came back to Toddlers (line 5)",
      "  Began when: Rani went off duty (line 6) and arrived in Garden (line 7)",
    ]
}

test "a room that someone passed through isn't said to have had nobody recorded" {
  today = day_of("07:00 arrive Garden: Malar\n07:00 move Babies: Malar")
  expect room_section(today, 2) == "\nGarden: nobody stayed here for as long as a minute.\n"
}

test "a room is said to have had nobody recorded only if no line names it" (visits: List<u8>) {
  rooms = ["Babies", "Toddlers", "Garden"]
  var log = "", minute = 0
  for visit in visits.first_items(6) {
    (room, stay) = (rooms[visit % 3], Int(visit) / 3 % 2)
    log.add("{clock.format(minute)} arrive {room}: Kavin\n")
    minute += stay
    log.add("{clock.format(minute)} pickup: Kavin\n")
  }

  today = day_of(log)
  for room, name in rooms {
    expect room_section(today, room).contains("nobody was recorded") == not log.contains(name)
  }
}

test "times are uncertain only while someone is within a range in a room that the row names" {
  today = day_of("""
    07:00 arrive Babies: Kavin
    07:00-07:50 arrive Babies: Nila
    07:00-07:50 arrive Garden: Ravi
    07:00-07:10 arrive Toddlers: Malar
    07:20-07:30 arrive Toddlers: Malar
    07:50 pickup: Kavin, Nila, Ravi
    """)
  section = shortfall_section(today, cover.surveys(today), shortfalls.in_room(today, 0)[0])
  expect section.lines()[4..] == [
    "  07:00-07:10  1-2       0       1       nobody for certain (times uncertain in Toddlers)",
    "  07:10-07:20  1-2       0       1       nobody for certain (records missing in Toddlers)",
    "  07:20-07:30  1-2       0       1       nobody for certain (times uncertain in Toddlers)",
    "  07:30-07:50  1-2       0       1       nobody for certain (records missing in Toddlers)",
  ]
}
