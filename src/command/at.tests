// --at, which names everyone in each room at one time.
import server/scenarios { CommandResult }
import /src/main { good_log, run_on, usual_register }

with scenarios

test "--at names everyone in each room, and still flags missing pickups" {
  creche = usual_register(rooms: "Babies, Toddlers, Garden")
  log = """
    date: 2027-01-07
    07:00 arrive Babies: Malar, Kavin, Kayal, Nila, Amal
    07:00 arrive Toddlers: Ravi
    12:00 pickup: Kavin, Kayal, Nila, Ravi
    12:00 leave: Malar
    """
  expect run_on(creche, log, "--at 9.30") == CommandResult {
    exit_code: 1,
    stdout: """
      Carers and children on 2027-01-07 at 09:30

      Babies: possible shortfall (carers needed: 1-2)
        carers: Malar
        children: Kavin, Kayal, Nila, Amal (maybe)

      Toddlers: definite shortfall (carers needed: 1)
        carers: none
        children: Ravi

      Garden: meets its ratio (carers needed: 0)
        carers: none
        children: none

      MISSING PICKUPS IN THE WHOLE DAY
        Amal (Babies): no pickup recorded after 07:00 (line 2). May still be there.

      """,
  }

  refused = run_on(creche, log, "--at 24:00")
  expect refused.exit_code == 2 and refused.stderr.contains("must be a time")
}

test "--at lists no missing record but a pickup, though the exit code counts them all" {
  creche = usual_register(rooms: "Babies, Toddlers, Preschool")
  log = """
    date: 2027-01-07
    07:00 arrive Babies: Malar, Kavin
    09:00 feed: Kavin
    16:00 pickup: Kavin
    16:00 leave: Malar
    """
  stdout = """
    Carers and children on 2027-01-07 at 12:00

    Babies: meets its ratio (carers needed: 0-1)
      carers: Malar
      children: Kavin (maybe)

    Toddlers: meets its ratio (carers needed: 0)
      carers: none
      children: none

    Preschool: meets its ratio (carers needed: 0)
      carers: none
      children: none

    """
  expect run_on(creche, log, "--at 12:00") == CommandResult { exit_code: 1, stdout }
}

test "--at has babies born on 31 August as still under 6 months on 28 February" {
  creche = usual_register(rooms: "Babies, Toddlers, Preschool")
    .replace("12 months", "6 months")
    .replace("2026-06-14", "2026-08-31")
    .replace("2026-04-02", "2026-08-31")
  log = """
    date: 2027-02-28
    07:00 arrive Babies: Malar, Kavin, Kayal, Nila, Amal
    16:00 pickup: Kavin, Kayal, Nila, Amal
    16:00 leave: Malar
    """
  stdout = """
    Carers and children on 2027-02-28 at 09:00

    Babies: definite shortfall (carers needed: 2)
      carers: Malar
      children: Kavin, Kayal, Nila, Amal

    Toddlers: meets its ratio (carers needed: 0)
      carers: none
      children: none

    Preschool: meets its ratio (carers needed: 0)
      carers: none
      children: none

    """
  expect run_on(creche, log, "--at 9.00") == CommandResult { exit_code: 1, stdout }
}

test "--at takes a time before opening" {
  result = run_on(usual_register(settings: "opens: 06:00"), good_log, "--at 01:00")
  expect result == run_on(usual_register(), good_log, "--at 01:00")
  expect result.exit_code == 0
}
