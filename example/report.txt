Carers and children on 2027-01-07
2 definite shortfalls, 1 possible shortfall
1 missing pickup, 0 other missing records

MISSING PICKUPS
  Sita (Toddlers): no pickup recorded between 14:00 (line 14) and 17:00 (line 17).

SHORTFALLS

Babies, 07:40-08:05 (25 minutes): definite shortfall
  Began when: Amal arrived (line 7)
  when         children  carers  needed  spare in another room
  07:40-08:05  4         1       2       Toddlers: any 1 of Devi, Rani

Toddlers, 11:00-11:15 (15 minutes): definite shortfall
  Began when: Devi went out for a break (line 11)
  when         children  carers  needed  spare in another room
  11:00-11:15  3         0       1       nobody

Toddlers, 16:40-17:00 (20 minutes): possible shortfall
  Began when: Devi went off duty (line 16)
  when         children  carers  needed  spare in another room
  16:40-17:00  0-1       0       0-1     Babies: Malar, Rani

ROOM BY ROOM

Babies
  from   children  carers  needed  short?  what changed
  07:00  0         1       0               Malar arrived (line 3)
  07:15  3         1       1               Kavin, Kayal, Nila arrived (line 5)
  07:40  4         1       2       YES     Amal arrived (line 7)
  08:05  4         2       2               Rani moved in (line 8)
  10:00  2         2       1               Kavin, Kayal went out for a feeding visit (line 9)
  10:25  4         2       2               Kavin, Kayal came back from a feeding visit (line 10)
  12:30  3         2       1               Amal picked up (line 13)
  16:30  0         2       0               Kavin, Kayal, Nila picked up (line 15)
  17:00  0         0       0               Malar, Rani went off duty (line 18)

Toddlers
  from   children  carers  needed  short?  what changed
  07:00  0         2       0               Devi, Rani arrived (line 4)
  07:20  3         2       1               Ravi, Sita, Tharushi arrived (line 6)
  08:05  3         1       1               Rani moved to Babies (line 8)
  11:00  3         0       1       YES     Devi went out for a break (line 11)
  11:15  3         1       1               Devi came back from a break (line 12)
  14:01  2-3       1       1               Sita may have left (no pickup recorded after line 14)
  16:30  0-1       1       0-1             Ravi, Tharushi picked up (line 15)
  16:40  0-1       0       0-1     maybe   Devi went off duty (line 16)
  17:00  0         0       0               Sita found gone (line 17)
