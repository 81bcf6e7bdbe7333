// Runs the real main on a simulated machine. The tests here are about its files and exit codes.
// Those in command/ use the same helpers, and have a file for each topic.
import server/scenarios { CommandResult }

with scenarios

fn run_with(files: [(Str, [u8])], arguments: Str) -> CommandResult {
  var result: CommandResult? = none
  scenarios.run(main, autostart: false, files: files, () => {
    result = scenarios.run_command(arguments)
  })

  result else panic("the command has run")
}

// Runs the command on a register and a log, which it knows as register.txt and log.txt.
pub fn run_on(creche: [u8], log: [u8], options: Str = "") -> CommandResult {
  run_with([("register.txt", creche), ("log.txt", log)], "register.txt log.txt {options}")
}

pub fn refusal(message: Str) -> CommandResult { CommandResult { exit_code: 2, stderr: message } }

// `settings` starts on line 10.
pub fn usual_register(
  rooms: Str = "Babies, Toddlers",
  carers: Str = "Malar, Devi, Rani",
  settings: Str = "",
) -> Text {
  """
    rooms: {rooms}
    ratio under 12 months: 3 per carer
    ratio under 3 years: 5 per carer
    ratio under 6 years: 8 per carer
    carers: {carers}
    child born 2026-06-14: Kavin, Kayal
    child born 2026-04-02: Nila, Amal
    child born 2025-03-09: Ravi, Sita
    child born 2022-08-30: Tharushi, Vijay
    {settings}
    """
}

pub const good_log = """
  date: 2027-01-07
  07:00 arrive Babies: Malar, Kavin
  12:00 pickup: Kavin
  12:00 leave: Malar
  """

// Malar is alone with them all day, which is a definite shortfall.
pub const four_babies = """
  date: 2027-01-07
  07:00 arrive Babies: Malar, Kavin, Kayal, Nila, Amal
  16:00 pickup: Kavin, Kayal, Nila, Amal
  16:00 leave: Malar
  """

test "bad input gets no report, and each message names its file and line" {
  bad = "07:00 arrive Babies: Kevin\nrooms: A"
  expect run_on(usual_register(), bad) == refusal("""
    log.txt:1: the register has nobody called Kevin
    log.txt:2: "rooms:" isn't a time such as 07:30 or 14:05

    """)
  expect run_with([("bad", bad), ("good", good_log)], "bad good") == refusal(
    "bad:1: expected rooms, carers, child born DATE, ratio under AGE, mixed ages, opens or longest feeding visit\n"
  )

  files: List<(Str, [u8])> = [("creche", usual_register()), ("undated", "")]
  expect run_with(files, "creche undated")
    == refusal("undated: the log needs a line such as date: 2027-01-31\n")
  expect run_with(files, "creche absent") == refusal("carers: absent: no such file or folder\n")
  expect run_with(files, "creche").exit_code == 2
}

test "any one finding gives exit code 1, even with --at for a time when all was well" {
  (entries, summary) = each(
    (
      "08:00 break: Malar\n08:10 back: Malar",
      "1 definite shortfall, 0 possible shortfalls\n0 missing pickups, 0 other",
    ),
    (
      "08:00 arrive Babies: Nila\n09:00 gone: Nila",
      "0 definite shortfalls, 0 possible shortfalls\n1 missing pickup, 0 other",
    ),
    (
      "08:00 fed: Kavin",
      "0 definite shortfalls, 0 possible shortfalls\n0 missing pickups, 1 other",
    ),
  )
  log = "{good_log}\n{entries}"
  result = run_on(usual_register(), log)
  expect result.exit_code == 1 and result.stdout.contains(summary)
  expect run_on(usual_register(), log, "--at 07:00").exit_code == 1
  expect run_on(usual_register(), good_log, "--at 07:00").exit_code == 0
}

const example_register: [u8] = embed "../example/register.txt"
const example_day: [u8] = embed "../example/day.txt"
const example_report: [u8] = embed "../example/report.txt"

test "the example gives the report that's kept beside it" {
  expect run_on(example_register, example_day)
    == CommandResult { exit_code: 1, stdout: example_report.utf8_lossy() }
}

// Changes one byte of the example, or cuts it short there.
test "a damaged file gets a report or a refusal, and never both" (
  is_register: Bool,
  position: u16,
  new_byte: u8?,
) {
  var damaged = copy if is_register { example_register } else { example_day }
  at = Int(position) % damaged.size
  if new_byte is some(byte) { damaged[at] = byte } else { damaged.truncate(at) }
  result = if is_register {
    run_on(damaged, example_day)
  } else {
    run_on(example_register, damaged)
  }

  is_refused = result.exit_code == 2
  expect result.exit_code <= 2
  expect result.stdout.is_empty() == is_refused and result.stderr.is_empty() != is_refused
}
