import ./sample { day_of }

test "a room's table has a row for each change, and says what it was" {
  today = day_of("""
    07:00 arrive Babies: Malar, Kavin, Nila
    08:00 arrive Babies: Amal
    08:30 feed: Amal
    08:50 fed Toddlers: Amal
    09:00 move Babies: Amal
    09:00 pickup: Nila
    10:00 break: Malar
    11:00 move Toddlers: Malar
    12:00 pickup: Kavin
    13:00 gone: Amal
    """)
  expect room_section(today, 0) == """

    Babies
      from   children  carers  needed  short?  what changed
      07:00  2         1       1               Malar, Kavin, Nila arrived (line 1)
      08:00  3         1       2       YES     Amal arrived (line 2)
      08:30  2         1       1               Amal went out for a feeding visit (line 3)
      09:00  2         1       1               Nila picked up (line 6)
                                               Amal moved in (line 5)
      09:01  1-2       1       1               Amal may have left (no pickup recorded after line 5)
      10:00  1-2       0       1       YES     Malar went out for a break (line 7)
      10:01  1-2       0-1     1       maybe   Malar may have come back (no return recorded after line 7)
      11:00  1-2       0       1       YES     Malar moved to Toddlers (line 8)
      12:00  0-1       0       0-1     maybe   Kavin picked up (line 9)
      13:00  0         0       0               Amal found gone (line 10)

    """
  expect room_section(today, 2) == "\nGarden: nobody was recorded here.\n"
}

test "a shortfall says who was spare in each part of it" {
  today = day_of("""
    07:00 arrive Babies: Kavin
    07:00 arrive Toddlers: Malar, Devi, Ravi, Sita, Tharu
    07:10 arrive Toddlers: Uma
    07:20 seen Toddlers: Uma
    07:30 gone: Uma
    07:40 arrive Garden: Nila
    07:50 pickup: Nila
    07:50 move Garden: Devi
    08:00 pickup: Ravi, Sita, Tharu
    08:10 pickup: Kavin
    09:00 leave: Malar, Devi
    """)
  expect shortfall_section(today, cover.surveys(today), shortfalls.in_room(today, 0)[0]) == """

    Babies, 07:00-08:10 (70 minutes): definite shortfall
      Began when: Kavin arrived (line 1)
      when         children  carers  needed  spare in another room
      07:00-07:10  1         0       1       Toddlers: any 1 of Malar, Devi
      07:10-07:21  1         0       1       nobody
      07:21-07:30  1         0       1       nobody for certain (records missing in Toddlers)
      07:30-07:40  1         0       1       Toddlers: any 1 of Malar, Devi
      07:40-07:50  1         0       1       Toddlers: any 1 of Malar, Devi (may also be needed in Garden)
      07:50-08:00  1         0       1       Garden: Devi
      08:00-08:10  1         0       1       Toddlers: Malar; Garden: Devi

    """
}
