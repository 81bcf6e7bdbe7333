// Acts out a day, types it up with some records left out, and holds the printed report to what
// really happened. The model below shares no code with the program.
import random
import ./logbook
import ./register
import ./report
import ./sample

const room_names: List<Text> = ["Babies", "Toddlers", "Garden"]

// `per_carer` is 0 for a carer. These are the people in the sample register.
table Actor | label: Str | per_carer: Int {
  malar     | "Malar"    | 0
  devi      | "Devi"     | 0
  rani      | "Rani"     | 0
  kavin     | "Kavin"    | 2
  nila      | "Nila"     | 2
  amal      | "Amal"     | 2
  ravi      | "Ravi"     | 3
  sita      | "Sita"     | 3
  tharu     | "Tharu"    | 3
  uma       | "Uma"      | 3
}

type Place = home | inside(Text) | out_of(Text)

// `places` has everyone's place for each minute from midnight.
data Acted { log: Text, places: List<List<Place>>, unrecorded_pickups: List<Text> }

const last_minute = 60

// Returns what the supervisor would type, where it leaves the actor, and if it may be left out.
fn next_act(
  edit rng: random.Rng,
  actor: Actor,
  place: Place,
  is_closing: Bool,
) -> (Text, Place, Bool) {
  (out, back, leave) = if actor.per_carer == 0 {
    ("break", "back", "leave")
  } else {
    ("feed", "fed", "pickup")
  }

  other = room_names[rng.below(3)]
  match place {
    :home => ("arrive {other}", :inside(other), false)
    :out_of(room) => if room == other {
      (back, :inside(room), true)
    } else {
      ("{back} {other}", :inside(other), false)
    }
    :inside(room) => match if is_closing { 0 } else { rng.below(4) } {
      0 => (leave, :home, true)
      1 => (out, :out_of(room), true)
      else => ("{if room == other { "seen" } else { "move" }} {other}", :inside(other), false)
    }
  }
}

fn act_out(seed: Int, is_careless: Bool) -> Acted {
  var rng = random.new(seed)
  var acted = Acted { log: "date: 2027-01-07\n", places: [], unrecorded_pickups: [] }
  var places = List.filled(Actor.all.size, Place.home)
  var was_left_out = List.filled(Actor.all.size, false)
  for minute in 0..=last_minute {
    is_closing = minute >= last_minute - 2
    for at, actor in Actor.all {
      if if is_closing { places[at] is :home } else { rng.below(8) > 0 } { continue }
      (words, place, is_optional) = next_act(edit rng, actor, places[at], is_closing)
      places[at] = place

      // A break with neither end recorded leaves no trace, so no report could show it.
      was_left_out[at] = is_careless
        and is_optional
        and (place is :home or not was_left_out[at])
        and rng.below(3) == 0
      if not was_left_out[at] {
        acted.log.add("{minute / 60}:{(minute % 60).zero_pad(2)} {words}: {actor.label}\n")
      } else if words == "pickup" {
        acted.unrecorded_pickups.push(actor.label)
      }
    }

    acted.places.push(places)
  }

  acted
}

fn Acted.actors_in(self, room: Str, minute: Int) -> List<Actor> {
  Actor.all.filter(actor => @places[min(minute, last_minute)][Int(actor)] == :inside(room))
}

fn is_short(present: [Actor], carers_taken: Int, is_strict: Bool) -> Bool {
  carers = present.count(actor => actor.per_carer == 0) - carers_taken
  babies = present.count(actor => actor.per_carer == 2)
  toddlers = present.count(actor => actor.per_carer == 3)
  if is_strict and babies > 0 {
    babies + toddlers > 2 * carers
  } else {
    3 * babies + 2 * toddlers > 6 * carers
  }
}

fn minute_of(text: Str) -> Int {
  (text[..2].to_int() else panic("an hour")) * 60 + (text[3..5].to_int() else panic("a minute"))
}

// Checks a cell such as "Toddlers: any 1 of Malar, Devi; Garden: Rani".
fn check_offers(acted: Acted, cell: Str, minute: Int, is_strict: Bool) {
  if cell.starts_with("nobody") { return }
  for offer in cell.cut('(').0.split(';') {
    (room, some(rest)) = offer.trim().cut(':') else panic("an offer names its room")
    words = rest.replace(",", "").words().map(word => "{word}")
    names = if words[0] == "any" { words[3..] } else { words[..] }
    count = if words[0] == "any" { words[1].to_int() else panic("a count") } else { names.size }
    present = acted.actors_in(room, minute)
    expect names.all(name => present.any(actor => actor.label == name and actor.per_carer == 0))
    expect not is_short(present, count, is_strict)
  }
}

test "the report agrees with what really happened" (seed: Int, is_careless: Bool, is_strict: Bool) {
  acted = act_out(seed, is_careless)
  rule = if is_strict { "strictest" } else { "shares" }
  today = logbook.rebuild(register.parse("{sample.register_text}\nmixed ages: {rule}"), acted.log)
  text = report.whole_day(today, of(today))

  flagged = text.lines()
    .filter(line => line.contains("): no pickup recorded"))
    .map(line => "{line.trim().cut(' ').0}")
  expect flagged.sorted() == acted.unrecorded_pickups.sorted()

  var listed = Set<(Text, Int)>()
  for block in text.split_text("\n\n") {
    lines = block.lines()
    if not lines[0].ends_with(" shortfall") { continue }
    room = lines[0].cut(',').0
    is_definite = lines[0].ends_with("definite shortfall")
    expect is_definite or is_careless
    expect lines[1].contains(" when: ")

    for row in lines.map(line => line.trim()).filter(line => line[0].is_digit()) {
      cell = (row.split_text("  ").last() else panic("a row has cells")).trim()
      for minute in minute_of(row)..min(minute_of(row[6..]), last_minute + 2) {
        expect listed.add(("{room}", minute))
        if is_definite { expect is_short(acted.actors_in(room, minute), 0, is_strict) }
        check_offers(acted, cell, minute, is_strict)
        if cell == "nobody" {
          expect room_names.all(
            other => other == room or is_short(acted.actors_in(other, minute), 1, is_strict)
          )
        }
      }
    }
  }

  for room in room_names {
    for minute in 0..=last_minute {
      if is_short(acted.actors_in(room, minute), 0, is_strict) { expect listed.has((room, minute)) }
    }
  }
}
