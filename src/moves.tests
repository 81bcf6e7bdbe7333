import ./findings
import ./sample { day_of }

// A "can't tell" span ends in a question mark, and one with too few carers in nothing.
fn advice_on(entries: Str) -> List<Text> {
  today = day_of(entries)
  advise(today, cover.surveys(today), findings.of(today).shortfalls).map(advice => {
    words: Text = match advice.outcome {
      :covered(moves) => moves.map(move => " {today.people[move.carer].name}").join("")
      :cant_tell => " ?"
      :too_few => ""
    }

    span = advice.span
    "{today.rooms[advice.room]} {clock.format(span.from)}-{clock.format(span.until)}:{words}"
  })
}

test "the first in the register are named, but no more from a room than it offers" {
  expect advice_on("""
    07:00 arrive Garden: Malar, Devi, Ravi
    07:00 arrive Toddlers: Rani
    08:00 arrive Babies: Kavin, Nila, Amal
    08:10 pickup: Ravi
    08:20 pickup: Kavin, Nila, Amal
    09:00 leave: Malar, Devi, Rani
    """)
    == ["Babies 08:00-08:10: Malar Rani", "Babies 08:10-08:20: Malar Devi"]
}

test "a carer isn't named for two rooms at once, and the earlier shortfall has them" {
  expect advice_on("""
    07:00 arrive Garden: Malar
    08:00 arrive Toddlers: Ravi
    08:10 arrive Babies: Kavin
    08:20 pickup: Ravi
    08:30 pickup: Kavin
    09:00 leave: Malar
    """)
    == ["Toddlers 08:00-08:20: Malar", "Babies 08:10-08:20:", "Babies 08:20-08:30: Malar"]
}

test "a room lends no more to two rooms together than it offers" {
  expect advice_on("""
    07:00 arrive Garden: Malar, Devi, Sita
    08:00 arrive Toddlers: Ravi
    08:00 arrive Babies: Kavin
    08:10 arrive Garden: Rani
    08:20 pickup: Kavin, Ravi, Sita
    09:00 leave: Malar, Devi, Rani
    """)
    == ["Babies 08:00-08:20: Malar", "Toddlers 08:00-08:10:", "Toddlers 08:10-08:20: Devi"]
}

test "a shortfall that can't be covered leaves the spare carers for the next" {
  expect advice_on("""
    07:00 arrive Garden: Malar
    08:00 arrive Babies: Kavin, Nila, Amal
    08:10 arrive Toddlers: Ravi
    08:20 pickup: Kavin, Nila, Amal, Ravi
    09:00 leave: Malar
    """)
    == ["Babies 08:00-08:20:", "Toddlers 08:10-08:20: Malar"]
}

test "a possible shortfall holds nobody back" {
  expect advice_on("""
    07:00 arrive Garden: Malar
    08:00-08:20 arrive Babies: Kavin
    08:10 arrive Toddlers: Ravi
    08:20 pickup: Kavin, Ravi
    09:00 leave: Malar
    """)
    == ["Toddlers 08:10-08:20: Malar"]
}

test "a carer who's only a maybe in the short room isn't counted on" {
  expect advice_on("""
    07:00 arrive Garden: Malar
    08:00 arrive Babies: Kavin, Nila, Amal
    08:00-08:20 arrive Babies: Rani
    08:10 arrive Garden: Devi
    08:30 pickup: Kavin, Nila, Amal
    09:00 leave: Malar, Devi, Rani
    """)
    == ["Babies 08:00-08:10: ?", "Babies 08:10-08:20: Malar Devi", "Babies 08:20-08:30: Malar"]
}

test "carers who are named for an earlier shortfall aren't left, even at best" {
  expect advice_on("""
    07:00 arrive Garden: Malar
    08:00 arrive Toddlers: Ravi
    08:05 arrive Babies: Kavin
    08:10-08:30 arrive Garden: Devi
    08:20 pickup: Kavin, Ravi
    09:00 leave: Malar, Devi
    """)
    == ["Toddlers 08:00-08:20: Malar", "Babies 08:05-08:10:", "Babies 08:10-08:20: ?"]
}

test "a `can't tell` shortfall holds nobody back, and a later one's carers still count for it" {
  expect advice_on("""
    07:00 arrive Garden: Malar
    07:00-08:30 arrive Garden: Devi
    08:00 arrive Babies: Kavin, Nila, Amal
    08:10 arrive Toddlers: Ravi
    08:20 pickup: Kavin, Nila, Amal, Ravi
    09:00 leave: Malar, Devi
    """)
    == ["Babies 08:00-08:20: ?", "Toddlers 08:10-08:20: Malar"]
}

test "the first and last minutes of the day can be covered" {
  expect advice_on("""
    00:00 arrive Garden: Malar
    00:00 arrive Babies: Kavin
    23:59 seen Garden: Malar
    23:59 seen Babies: Kavin
    """)
    == ["Babies 00:00-24:00: Malar"]
}
