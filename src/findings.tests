// Holds the printed report to what really happened on an acted-out day. The model below shares no
// code with the program.
import ./acting { Acted, Actor, act_out, last_minute, room_names }
import ./logbook
import ./register
import ./report
import ./sample

fn is_short(present: [Actor], carers_taken: Int, is_strict: Bool) -> Bool {
  carers = present.count(actor => actor.per_carer == 0) - carers_taken
  babies = present.count(actor => actor.per_carer == 2)
  toddlers = present.count(actor => actor.per_carer == 3)
  if is_strict and babies > 0 {
    babies + toddlers > 2 * carers
  } else {
    3 * babies + 2 * toddlers > 6 * carers
  }
}

fn minute_of(text: Str) -> Int {
  (text[..2].to_int() else panic("an hour")) * 60 + (text[3..5].to_int() else panic("a minute"))
}

// Checks a cell such as "Toddlers: any 1 of Malar, Devi; Garden: Rani".
fn check_offers(acted: Acted, cell: Str, minute: Int, is_strict: Bool) {
  if cell.starts_with("nobody") { return }
  for offer in cell.cut('(').0.split(';') {
    (room, some(rest)) = offer.trim().cut(':') else panic("an offer names its room")
    words = rest.replace(",", "").words().map(word => "{word}")
    names = if words[0] == "any" { words[3..] } else { words[..] }
    count = if words[0] == "any" { words[1].to_int() else panic("a count") } else { names.size }
    present = acted.actors_in(room, minute)
    expect names.all(name => present.any(actor => actor.label == name and actor.per_carer == 0))
    expect not is_short(present, count, is_strict)
  }
}

test "the report agrees with what really happened" (seed: Int, is_careless: Bool, is_strict: Bool) {
  acted = act_out(seed, is_careless)
  rule = if is_strict { "strictest" } else { "shares" }
  today = logbook.rebuild(register.parse("{sample.register_text}\nmixed ages: {rule}"), acted.log)
  text = report.whole_day(today, of(today))

  flagged = text.lines()
    .filter(line => line.contains("): no pickup recorded"))
    .map(line => "{line.trim().cut(' ').0}")
  unrecorded = Actor.all.flat_map(actor => {
    acted.acts[Int(actor)]
      .filter(act => act.words == "pickup" and not act.is_recorded)
      .map(_ => "{actor.label}")
  })

  expect flagged.sorted() == unrecorded.sorted()

  var listed = Set<(Text, Int)>()
  for block in text.split_text("\n\n") {
    lines = block.lines()
    if not lines[0].ends_with(" shortfall") { continue }
    room = lines[0].cut(',').0
    is_definite = lines[0].ends_with("definite shortfall")
    expect is_definite or is_careless
    expect lines[1].contains(" when: ")

    for row in lines.map(line => line.trim()).filter(line => line[0].is_digit()) {
      cell = (row.split_text("  ").last() else panic("a row has cells")).trim()
      for minute in minute_of(row)..min(minute_of(row[6..]), last_minute + 2) {
        expect listed.add(("{room}", minute))
        if is_definite { expect is_short(acted.actors_in(room, minute), 0, is_strict) }
        check_offers(acted, cell, minute, is_strict)
        if cell == "nobody" {
          expect room_names.all(
            other => other == room or is_short(acted.actors_in(other, minute), 1, is_strict)
          )
        }
      }
    }
  }

  for room in room_names {
    for minute in 0..=last_minute {
      if is_short(acted.actors_in(room, minute), 0, is_strict) { expect listed.has((room, minute)) }
    }
  }
}
