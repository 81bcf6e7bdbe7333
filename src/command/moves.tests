// --moves, which says who could have covered each definite shortfall.
import server/scenarios { CommandResult }
import /src/main { four_babies, good_log, run_on, usual_register }

with scenarios

// The order of the carers decides which of them --moves names.
const five_carers =
  usual_register(rooms: "Babies, Toddlers, Preschool", carers: "Selvi, Malar, Rani, Devi, Kumari")

// With --moves, the report has to gain just this section, and keep its exit code.
fn expect_moves(creche: Str, log: Str, lines: [Str], exit_code: u8 = 1) {
  plain = run_on(creche, log)
  expect plain.exit_code == exit_code and not plain.stdout.contains("MOVES")
  (top, some(rooms)) = plain.stdout.cut_text("\nROOM BY ROOM\n") else panic("a report has rooms")
  section = lines.map(line => "  {line}\n").join("")
  stdout = "{top}\nMOVES THAT WOULD HAVE HELPED\n{section}\nROOM BY ROOM\n{rooms}"
  expect run_on(creche, log, "--moves") == CommandResult { ..plain, stdout }
}

test "--moves goes through an ordinary day's shortfalls" {
  creche = """
    rooms: Babies, Toddlers, Preschool
    ratio under 12 months: 3 per carer
    ratio under 3 years: 5 per carer
    ratio under 6 years: 10 per carer
    carers: Malar, Devi, Rani, Kumari, Selvi
    child born 2026-06-14: Kavin, Kayal
    child born 2026-04-02: Nila, Amal, Isuru
    child born 2025-03-09: Ravi, Sita, Meena, Arun, Priya, Kasun, Dilan
    child born 2022-08-30: Tharushi, Vijay, Anjali, Suresh, Nimal, Geetha, Ruwan, Latha
    """
  log = """
    date: 2027-01-07
    06:45 arrive Babies: Malar, Devi
    06:45 arrive Toddlers: Rani, Kumari
    07:00 arrive Preschool: Selvi
    07:05 arrive Babies: Kavin, Kayal, Nila
    07:10 arrive Toddlers: Ravi, Sita, Meena, Arun, Priya
    07:15 arrive Preschool: Tharushi, Vijay, Anjali, Suresh, Nimal, Geetha, Ruwan, Latha
    07:20 arrive Babies: Amal, Isuru
    07:25 arrive Toddlers: Kasun, Dilan
    09:45 feed: Kavin, Kayal, Nila
    10:00 break: Devi
    10:15 fed: Kavin, Kayal, Nila
    10:20 back: Devi
    10:30 break: Kumari
    10:45 back: Kumari
    12:30 pickup: Meena, Arun, Vijay, Anjali, Amal
    12:45 break: Selvi
    12:50 move Preschool: Kumari
    13:15 back: Selvi
    13:15 move Toddlers: Kumari
    14:30 feed: Kavin, Kayal
    15:00 fed: Kavin, Kayal
    16:40 pickup: Kavin, Kayal, Nila, Isuru
    16:45 pickup: Ravi, Sita, Priya, Kasun, Dilan
    16:50 pickup: Tharushi, Suresh, Nimal, Geetha, Ruwan, Latha
    17:00 leave: Malar, Devi, Rani, Kumari, Selvi
    """
  lines = """
    Babies, 10:15-10:20: too few spare carers
    Toddlers, 10:30-10:45: too few spare carers
    Preschool, 12:45-12:50: Rani from Toddlers
    Minutes covered by these moves: 5 of 25
    """
  expect_moves(creche, log, lines.lines())
}

test "--moves takes from two rooms when one offers too few" {
  log = """
    date: 2027-01-07
    07:00 arrive Toddlers: Malar, Rani, Ravi
    07:00 arrive Preschool: Devi, Kumari, Vijay
    07:30 arrive Babies: Kavin, Kayal, Nila, Amal
    07:40 arrive Babies: Selvi
    07:50 move Babies: Rani
    16:00 pickup: Kavin, Kayal, Nila, Amal, Ravi, Vijay
    16:00 leave: Selvi, Malar, Rani, Devi, Kumari
    """
  lines = """
    Babies, 07:30-07:40: Malar from Toddlers, Devi from Preschool
    Babies, 07:40-07:50: Malar from Toddlers
    Minutes covered by these moves: 20 of 20
    """
  expect_moves(five_carers, log, lines.lines())
}

test "--moves names nobody unless there are enough, and joins minutes with the same words" {
  log = """
    date: 2027-01-07
    07:00 arrive Toddlers: Malar, Rani, Ravi
    07:30 arrive Babies: Kavin, Kayal, Nila, Amal
    07:40 feed: Amal
    07:45 feed: Nila
    07:55 arrive Babies: Devi, Kumari
    08:10 fed: Amal, Nila
    16:00 pickup: Kavin, Kayal, Nila, Amal, Ravi
    16:00 leave: Malar, Rani, Devi, Kumari
    """
  lines = """
    Babies, 07:30-07:40: too few spare carers
    Babies, 07:40-07:55: Malar from Toddlers
    Minutes covered by these moves: 15 of 25
    """
  expect_moves(five_carers, log, lines.lines())
}

test "--moves starts a line when the carer or their room changes" {
  log = """
    date: 2027-01-07
    07:00 arrive Babies: Devi, Kumari, Kavin, Kayal, Nila, Amal
    07:00 arrive Toddlers: Malar, Rani, Ravi
    07:00 arrive Preschool: Selvi
    10:00 break: Devi
    10:05 move Toddlers: Selvi
    10:10 break: Selvi
    10:20 break: Rani
    10:25 back: Selvi
    10:30 back: Devi, Rani
    16:00 pickup: Kavin, Kayal, Nila, Amal, Ravi
    16:00 leave: Selvi, Malar, Rani, Devi, Kumari
    """
  lines = """
    Babies, 10:00-10:05: Selvi from Preschool
    Babies, 10:05-10:10: Selvi from Toddlers
    Babies, 10:10-10:20: Malar from Toddlers
    Babies, 10:20-10:25: too few spare carers
    Babies, 10:25-10:30: Selvi from Toddlers
    Minutes covered by these moves: 25 of 30
    """
  expect_moves(five_carers, log, lines.lines())
}

test "--moves allows for the most that a room may have needed" {
  log = """
    date: 2027-01-07
    07:00 arrive Toddlers: Malar, Rani, Ravi
    07:00-07:40 arrive Preschool: Selvi
    07:20 arrive Babies: Kavin, Kayal, Nila
    07:30-07:50 arrive Babies: Amal
    08:00-08:10 arrive Babies: Devi, Kumari
    16:00 pickup: Kavin, Kayal, Nila, Amal, Ravi
    16:00 leave: Selvi, Malar, Rani, Devi, Kumari
    """
  lines = """
    Babies, 07:20-07:30: Malar from Toddlers
    Babies, 07:30-07:40: can't tell (records missing or times uncertain)
    Babies, 07:40-08:00: Selvi from Preschool, Malar from Toddlers
    Minutes covered by these moves: 30 of 40
    Minutes that the log can't settle: 10
    """
  expect_moves(five_carers, log, lines.lines())
}

test "--moves takes nobody from a room that may have needed them" {
  log = """
    date: 2027-01-07
    07:00 arrive Babies: Devi, Kavin
    07:00 arrive Toddlers: Rani, Ravi
    14:00 break: Devi
    14:10 gone: Ravi
    14:15 back: Devi
    16:00 pickup: Kavin
    16:00 leave: Rani, Devi
    """
  lines = """
    Babies, 14:00-14:10: can't tell (records missing or times uncertain)
    Babies, 14:10-14:15: Rani from Toddlers
    Minutes covered by these moves: 5 of 15
    Minutes that the log can't settle: 10
    """
  expect_moves(five_carers, log, lines.lines())
}

test "--moves leaves out possible shortfalls" {
  log = """
    date: 2027-01-07
    07:00 arrive Toddlers: Rani
    07:00-07:30 arrive Babies: Devi
    07:15 arrive Babies: Kavin
    16:00 pickup: Kavin
    16:00 leave: Rani, Devi
    """
  lines = """
    No definite shortfalls.
    """
  expect_moves(five_carers, log, lines.lines())
}

test "--moves on a day with nothing wrong still exits with 0" {
  expect_moves(usual_register(), good_log, ["No definite shortfalls."], exit_code: 0)
}

test "--moves gives a carer to the earlier shortfall, though both have her as spare" {
  creche = usual_register(rooms: "Babies, Toddlers, Preschool")
  log = """
    date: 2027-01-07
    07:00 arrive Preschool: Rani
    08:00 arrive Toddlers: Ravi
    08:10 arrive Babies: Kavin
    08:20 arrive Toddlers: Devi
    08:30 arrive Babies: Malar
    16:00 pickup: Kavin, Ravi
    16:00 leave: Malar, Devi, Rani
    """
  stdout = """
    Carers and children on 2027-01-07
    2 definite shortfalls, 0 possible shortfalls
    0 missing pickups, 0 other missing records

    SHORTFALLS

    Toddlers, 08:00-08:20 (20 minutes): definite shortfall
      Began when: Ravi arrived (line 3)
      when         children  carers  needed  spare in another room
      08:00-08:10  1         0       1       Preschool: Rani
      08:10-08:20  1         0       1       Preschool: Rani (may also be needed in Babies)

    Babies, 08:10-08:30 (20 minutes): definite shortfall
      Began when: Kavin arrived (line 4)
      when         children  carers  needed  spare in another room
      08:10-08:20  1         0       1       Preschool: Rani (may also be needed in Toddlers)
      08:20-08:30  1         0       1       Preschool: Rani

    MOVES THAT WOULD HAVE HELPED
      Toddlers, 08:00-08:20: Rani from Preschool
      Babies, 08:10-08:20: too few spare carers
      Babies, 08:20-08:30: Rani from Preschool
      Minutes covered by these moves: 30 of 40

    ROOM BY ROOM

    Babies
      from   children  carers  needed  short?  what changed
      08:10  1         0       1       YES     Kavin arrived (line 4)
      08:30  1         1       1               Malar arrived (line 6)
      16:00  0         0       0               Malar went off duty (line 8)
                                               Kavin picked up (line 7)

    Toddlers
      from   children  carers  needed  short?  what changed
      08:00  1         0       1       YES     Ravi arrived (line 3)
      08:20  1         1       1               Devi arrived (line 5)
      16:00  0         0       0               Devi went off duty (line 8)
                                               Ravi picked up (line 7)

    Preschool
      from   children  carers  needed  short?  what changed
      07:00  0         1       0               Rani arrived (line 2)
      16:00  0         0       0               Rani went off duty (line 8)

    """
  expect run_on(creche, log, "--moves") == CommandResult { exit_code: 1, stdout }
}

test "--moves counts a shared carer's minutes once, and each room's shortfall in full" {
  log = """
    date: 2027-01-07
    00:00 arrive Preschool: Selvi
    00:00 arrive Babies: Kavin
    00:00 arrive Toddlers: Ravi
    20:00 pickup: Kavin, Ravi
    20:00 leave: Selvi
    """
  lines = """
    Babies, 00:00-20:00: Selvi from Preschool
    Toddlers, 00:00-20:00: too few spare carers
    Minutes covered by these moves: 1,200 of 2,400
    """
  expect_moves(five_carers, log, lines.lines())
}

test "--moves doesn't blame a missing record on too few carers" {
  lines = """
    Babies, 07:00-07:01: Devi from Toddlers
    Babies, 07:01-16:00: can't tell (records missing or times uncertain)
    Minutes covered by these moves: 1 of 540
    Minutes that the log can't settle: 539
    """
  expect_moves(usual_register(), "{four_babies}\n07:00 arrive Toddlers: Devi", lines.lines())
}

test "--moves counts the `can't tell` minutes for each room, even if they hang on one carer" {
  log = """
    date: 2027-01-07
    00:00-20:00 arrive Preschool: Selvi
    00:00 arrive Babies: Kavin
    00:00 arrive Toddlers: Ravi
    20:00 pickup: Kavin, Ravi
    21:00 leave: Selvi
    """
  lines = """
    Babies, 00:00-20:00: can't tell (records missing or times uncertain)
    Toddlers, 00:00-20:00: can't tell (records missing or times uncertain)
    Minutes covered by these moves: 0 of 2,400
    Minutes that the log can't settle: 2,400
    """
  expect_moves(five_carers, log, lines.lines())
}

test "--moves says too few only where even the best case has too few" {
  log = """
    date: 2027-01-07
    07:00 arrive Babies: Malar, Kavin, Kayal, Nila, Amal
    07:00 arrive Toddlers: Rani, Ravi
    07:30-08:00 arrive Toddlers: Devi
    07:40 break: Malar
    07:50 back: Malar
    09:00 leave: Devi
    10:00 seen Toddlers: Ravi
    11:00 gone: Ravi
    12:00 pickup: Kavin, Kayal, Nila, Amal
    12:00 leave: Malar, Rani
    """
  lines = """
    Babies, 07:00-07:30: too few spare carers
    Babies, 07:30-07:40: can't tell (records missing or times uncertain)
    Babies, 07:40-07:50: too few spare carers
    Babies, 07:50-08:00: can't tell (records missing or times uncertain)
    Babies, 08:00-09:00: Devi from Toddlers
    Babies, 09:00-10:01: too few spare carers
    Babies, 10:01-11:00: can't tell (records missing or times uncertain)
    Babies, 11:00-12:00: Rani from Toddlers
    Minutes covered by these moves: 120 of 300
    Minutes that the log can't settle: 79
    """
  expect_moves(usual_register(), log, lines.lines())
}

test "--moves with --at is refused, and the message names both" {
  for options in ["--moves --at 07:20", "--at 07:20 --moves"] {
    result = run_on(usual_register(), good_log, options)
    expect result.exit_code == 2 and result.stdout.is_empty()
    expect result.stderr.contains("--moves can't be used with --at")
  }
}
