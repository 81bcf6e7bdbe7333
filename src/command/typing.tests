// Slips in typing that would make a short day look clean, and so are refused.
import server/scenarios { CommandResult }
import /src/main { four_babies, refusal, run_on, usual_register }

with scenarios

const stray_hash = "a name or an entry can't have a # in it. "
  + "To start a comment, put # first on its line, or leave a space on each side of it"

test "a # in a name is refused in either file, and doesn't hide the names after it" {
  twins = usual_register().replace("Kavin, Kayal", "Twin #1, Twin #2")
  twins_log = """
    date: 2027-01-07
    07:00 arrive Babies: Malar, Twin #1, Twin #2, Nila, Amal
    16:00 pickup: Twin #1, Nila, Amal
    16:00 leave: Malar
    """
  log = """
    date: 2027-01-07
    07:00 arrive Babies: Malar, Kavin, Kayal, Nila#2, Amal
    16:00 pickup: Kavin, Kayal, Nila
    16:00 leave: Malar
    """
  expect run_on(twins, twins_log) == refusal("register.txt:6: {stray_hash}\n")
  expect run_on(usual_register(), log) == refusal("log.txt:2: {stray_hash}\n")
}

// What may be typed beside a #, and how it looks.
table Padding | typed: Str  | shown: Str {
  nothing     | ""          | ""
  space       | " "         | " "
  tab         | "\t"        | " "
  no_break    | "\u{a0}"    | " "
  zero_width  | "\u{200b}"  | ""
  joiner      | "\u{200d}"  | ""
  both        | " \u{200b}" | " "
  second_hash | "#"         | "#"
}

test "a # anywhere in either file is a comment if it's first or alone, and is otherwise refused" (
  is_register: Bool,
  line_choice: u8,
  column_choice: u8,
  left: Padding,
  right: Padding,
) {
  original: Text = if is_register { usual_register() } else { four_babies }
  good = original.lines()
  at = Int(line_choice) % good.size
  column = each(0, Int(column_choice) % good[at].size, good[at].size)
  (start, end) = (good[at][..column], good[at][column..])
  typed = "{start}{left.typed}#{right.typed}{end}"
  shown = "{start}{left.shown}#{right.shown}{end}"
  is_comment = shown.trim().starts_with("#") or " {shown} ".contains(" # ")
  results = [typed[..], typed.cut('#').0].map(line => {
    text = (good[..at] + [line] + good[at + 1..]).join("\n")
    if is_register { run_on(text, four_babies) } else { run_on(usual_register(), text) }
  })

  file = if is_register { "register.txt" } else { "log.txt" }
  expect results[0]
    == if is_comment { results[1] } else { refusal("{file}:{at + 1}: {stray_hash}\n") }
}

test "12 years typed for 12 months is refused, as stricter than the ratios for younger children" {
  expect run_on(usual_register().replace("12 months", "12 years"), four_babies) == refusal(
    "register.txt:2: this ratio is stricter than the one for younger children on line 3: "
      + "is an age or a ratio wrong?\n"
  )
}

test "a name that reads as two people, or two that read as one, is refused" {
  expect run_on(
    usual_register().replace("Malar", "Perera, M."),
    four_babies.replace("Malar", "Perera, M."),
  )
    == refusal(
      "register.txt:5: \"M.\" is only initials: commas separate names, "
        + "so write a name without one, as in M. Perera\n"
    )

  expect run_on(
    usual_register().replace("Kavin, Kayal", "Kavin and Kayal"),
    four_babies.replace("Kavin, Kayal", "Kavin and Kayal"),
  )
    == refusal(
      "register.txt:6: \"Kavin and Kayal\" would count as one person: commas separate names, "
        + "so leave out \"and\" or \"&\"\n"
    )
}

test "a rule that's typed at the end of the carers' line is refused, and not taken as a name" {
  creche = usual_register(carers: "Malar, Devi, Rani, mixed ages: strictest")
  log = """
    date: 2027-01-07
    07:00 arrive Babies: Malar, Kavin, Ravi, Sita, Tharushi
    16:00 pickup: Kavin, Ravi, Sita, Tharushi
    16:00 leave: Malar
    """
  expect run_on(creche, log) == refusal(
    "register.txt:5: a name can't have a colon in it: "
      + "does \"mixed ages: strictest\" need a line of its own?\n"
  )
}

test "comments, equal ratios, and names such as M. Perera and Anand are fine" {
  creche = """
      #Division #2
    rooms: Babies, A, Nap and Play
    ratio under 12 months: 3 per carer
    ratio under 3 years: 5 per carer
    ratio under 6 years: 5 per carer
    carers: M. Perera, Devi, Rani
    child born 2026-06-14: Kavin, Kayal   # twins #1 and #2: line room 4
    child born 2026-04-02: Nila, Anand
    child born 2025-03-09: Ravi, Sita
    child born 2022-08-30: Tharushi
    """
  log = """
    date: 2027-01-07 #
    07:00 arrive Babies: M. Perera, Kavin, Kayal, Nila, Anand
    16:00 pickup: Kavin, Kayal, Nila, Anand
    16:00 leave: M. Perera
    #17:00 leave: Devi
    """
  expect run_on(creche, log) == CommandResult {
    exit_code: 1,
    stdout: """
      Carers and children on 2027-01-07
      1 definite shortfall, 0 possible shortfalls
      0 missing pickups, 0 other missing records

      SHORTFALLS

      Babies, 07:00-16:00 (540 minutes): definite shortfall
        Began when: Kavin, Kayal, Nila, Anand arrived (line 2)
        when         children  carers  needed  spare in another room
        07:00-16:00  4         1       2       nobody

      ROOM BY ROOM

      Babies
        from   children  carers  needed  short?  what changed
        07:00  4         1       2       YES     M. Perera, Kavin, Kayal, Nila, Anand arrived (line 2)
        16:00  0         0       0               M. Perera went off duty (line 4)
                                                 Kavin, Kayal, Nila, Anand picked up (line 3)

      A: nobody was recorded here.

      Nap and Play: nobody was recorded here.

      """,
  }
}
