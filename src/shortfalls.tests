import ./sample { day_of }

fn in_babies(entries: Str) -> List<Text> {
  today = day_of(entries)
  in_room(today, 0).map(shortfall => {
    names = shortfall.causes(today).map(change => today.people[change.person].name).join(" ")
    span = shortfall.span
    "{clock.format(span.from)}-{clock.format(span.until)} {shortfall.verdict.name}: {names}"
  })
}

test "a handover within a minute is no shortfall, whichever line comes first" {
  expect in_babies("""
    07:00 arrive Babies: Kavin
    07:00 arrive Babies: Malar
    10:00 leave: Malar
    10:00 arrive Babies: Devi
    12:00 leave: Devi
    12:00 pickup: Kavin
    """)
    .is_empty()
}

test "only the changes that made things worse are causes, and later ones don't start another" {
  expect in_babies("""
    07:00 arrive Babies: Malar, Kavin, Nila
    08:00 arrive Babies: Amal, Ravi
    08:00 feed: Kavin
    08:10 break: Malar
    08:20 back: Malar
    08:30 pickup: Kavin, Nila, Amal, Ravi
    09:00 leave: Malar
    """)
    == ["08:00-08:30 definite: Amal Ravi"]
}

test "a break with no return is definite at first, and then possible" {
  expect in_babies("""
    07:00 arrive Babies: Malar, Kavin
    10:00 break: Malar
    11:00 seen Babies: Malar
    12:00 pickup: Kavin
    12:00 leave: Malar
    """)
    == ["10:00-10:01 definite: Malar", "10:01-11:00 possible: Malar"]
}

test "a child who wasn't picked up may be alone once the carers go home" {
  expect in_babies("07:00 arrive Babies: Malar, Kavin\n17:00 leave: Malar")
    == ["17:00-24:00 possible: Malar"]
}

test "the first and last minutes of the day count" {
  expect in_babies("00:00 arrive Babies: Kavin\n23:59 seen Babies: Kavin")
    == ["00:00-24:00 definite: Kavin"]
  expect in_babies("23:59 arrive Babies: Kavin") == ["23:59-24:00 definite: Kavin"]
}
