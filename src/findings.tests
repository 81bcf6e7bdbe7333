// Holds the printed report to what really happened on an acted-out day. The model below shares no
// code with the program.
import ./acting { Act, Acted, Actor, act_out, last_minute, room_names, time_text }
import ./logbook
import ./register
import ./report
import ./sample

fn is_short(present: [Actor], carers_taken: Int, is_strict: Bool) -> Bool {
  carers = present.count(actor => actor.per_carer == 0) - carers_taken
  babies = present.count(actor => actor.per_carer == 2)
  toddlers = present.count(actor => actor.per_carer == 3)
  if is_strict and babies > 0 {
    babies + toddlers > 2 * carers
  } else {
    3 * babies + 2 * toddlers > 6 * carers
  }
}

fn minute_of(text: Str) -> Int {
  (text[..2].to_int() else panic("an hour")) * 60 + (text[3..5].to_int() else panic("a minute"))
}

// Checks a cell such as "Toddlers: any 1 of Malar, Devi; Garden: Rani".
fn check_offers(acted: Acted, cell: Str, minute: Int, is_strict: Bool) {
  if cell.starts_with("nobody") { return }
  for offer in cell.cut('(').0.split(';') {
    (room, some(rest)) = offer.trim().cut(':') else panic("an offer names its room")
    words = rest.replace(",", "").words().map(word => "{word}")
    names = if words[0] == "any" { words[3..] } else { words[..] }
    count = if words[0] == "any" { words[1].to_int() else panic("a count") } else { names.size }
    present = acted.actors_in(room, minute)
    expect names.all(name => present.any(actor => actor.label == name and actor.per_carer == 0))
    expect not is_short(present, count, is_strict)
  }
}

fn rebuilt(acted: Acted, is_strict: Bool) -> Day {
  rule = if is_strict { "strictest" } else { "shares" }
  logbook.rebuild(register.parse("{sample.register_text}\nmixed ages: {rule}"), acted.log)
}

test "the report agrees with what really happened" (seed: Int, is_careless: Bool, is_strict: Bool) {
  acted = act_out(seed, is_careless)
  today = rebuilt(acted, is_strict)
  text = report.whole_day(today, of(today))

  flagged = text.lines()
    .filter(line => line.contains("): no pickup recorded"))
    .map(line => "{line.trim().cut(' ').0}")
  unrecorded = Actor.all.flat_map(actor => {
    acted.acts[Int(actor)]
      .filter(act => act.words == "pickup" and not act.is_recorded)
      .map(_ => "{actor.label}")
  })

  expect flagged.sorted() == unrecorded.sorted()

  var listed = Set<(Text, Int)>()
  for block in text.split_text("\n\n") {
    lines = block.lines()
    if not lines[0].ends_with(" shortfall") { continue }
    room = lines[0].cut(',').0
    is_definite = lines[0].ends_with("definite shortfall")
    expect is_definite or is_careless
    expect lines[1].contains(" when: ")

    for row in lines.map(line => line.trim()).filter(line => line[0].is_digit()) {
      cell = (row.split_text("  ").last() else panic("a row has cells")).trim()
      for minute in minute_of(row)..min(minute_of(row[6..]), last_minute + 2) {
        expect listed.add(("{room}", minute))
        if is_definite { expect is_short(acted.actors_in(room, minute), 0, is_strict) }
        check_offers(acted, cell, minute, is_strict)
        if cell == "nobody" {
          expect room_names.all(
            other => other == room or is_short(acted.actors_in(other, minute), 1, is_strict)
          )
        }
      }
    }
  }

  for room in room_names {
    for minute in 0..=last_minute {
      if is_short(acted.actors_in(room, minute), 0, is_strict) { expect listed.has((room, minute)) }
    }
  }
}

fn entry_text(act: Act) -> Text { "{time_text(act.minute)} (line {act.line})" }

// Returns the section that should list the missing pickups, or the other missing records.
fn missing_section(acted: Acted, title: Str, wants_pickups: Bool) -> Text {
  var lines = List<(Int, Text)>()
  for actor in Actor.all {
    acts = acted.acts[Int(actor)][..]
    for at, last in acts {
      left_out = acts[at + 1..].split_where(act => act.is_recorded)[0]
      if not last.is_recorded or left_out.is_empty() { continue }
      words = left_out[left_out.size - 1].words
      if (words == "pickup") != wants_pickups { continue }
      until: Text = match acts.get(at + 1 + left_out.size) {
        some(next) => "between {entry_text(last)} and {entry_text(next)}."
        none => "after {entry_text(last)}. May still be there."
      }

      lines.push(
        (
          last.minute,
          "  {actor.label} ({last.place.room()}): no {record_name(words)} recorded {until}\n",
        )
      )
    }
  }

  if lines.is_empty() { return "" }
  "\n{title}\n" + lines.sorted_by(line => line.0).map(line => line.1).join("")
}

table record_name(words: Str) -> Str {
  "pickup" => "pickup"
  "leave"  => "departure"
  "break"  => "start of a break"
  "back"   => "return from a break"
  "feed"   => "start of a feeding visit"
  "fed"    => "return from a feeding visit"
  else     => "such record"
}

test "the missing records are just those that were left out" (seed: Int, is_careless: Bool) {
  acted = act_out(seed, is_careless)
  today = rebuilt(acted, false)
  text = report.whole_day(today, of(today))
  pickups = missing_section(acted, "MISSING PICKUPS", true)
  others = missing_section(acted, "OTHER MISSING RECORDS", false)
  pickup_count = pickups.count(" recorded ").with_noun("missing pickup")
  other_count = others.count(" recorded ").with_noun("other missing record")
  top = text.cut_text("\nROOM BY ROOM").0.cut_text("\nSHORTFALLS").0
  expect top.ends_with("\n{pickup_count}, {other_count}\n{pickups}{others}")
}

// What's known of one room in one minute. Those in `certain` are in `possible` too.
data View { certain: List<Actor>, possible: List<Actor>, is_strict: Bool }

fn view_of(acted: Acted, room: Str, minute: Int, is_strict: Bool) -> View {
  View {
    certain: Actor.all.filter(actor => acted.known(actor, room, minute) is :there),
    possible: Actor.all.filter(actor => acted.known(actor, room, minute) is not :absent),
    is_strict,
  }
}

fn carers_in(present: [Actor]) -> Int { present.count(actor => actor.is_carer()) }

// Sends in carers until there are enough.
fn View.needed(self, present: [Actor]) -> Int {
  var carers = 0
  while is_short(present, carers_in(present) - carers, @is_strict) { carers += 1 }
  carers
}

fn View.standing(self) -> Str {
  if carers_in(@possible) < @needed(@certain) { return "definite shortfall" }
  if carers_in(@certain) < @needed(@possible) { "possible shortfall" } else { "meets its ratio" }
}

fn range_text(least: Int, most: Int) -> Text {
  if least == most { "{least}" } else { "{least}-{most}" }
}

fn View.needed_text(self) -> Text { range_text(@needed(@certain), @needed(@possible)) }

fn View.names(self, wants_carers: Bool) -> Text {
  names = @possible
    .filter(actor => actor.is_carer() == wants_carers)
    .map(actor => actor.label + if @certain.has(actor) { "" } else { " (maybe)" })
  if names.is_empty() { "none" } else { names.join(", ") }
}

test "--at names those who were there, and only those who may have been" (
  seed: Int,
  is_careless: Bool,
  is_strict: Bool,
) {
  acted = act_out(seed, is_careless)
  today = rebuilt(acted, is_strict)
  found = of(today)
  pickups = missing_section(acted, "MISSING PICKUPS IN THE WHOLE DAY", true)
  for step in 0..=last_minute + 1 {
    minute = if step > last_minute { 1439 } else { step }
    var expected = "Carers and children on 2027-01-07 at {time_text(minute)}\n"
    for room in room_names {
      view = view_of(acted, room, minute, is_strict)
      present = acted.actors_in(room, minute)
      expect view.certain.all(actor => present.has(actor))
      expect present.all(actor => view.possible.has(actor))
      expected.add("\n{room}: {view.standing()} (carers needed: {view.needed_text()})\n")
      expected.add("  carers: {view.names(true)}\n  children: {view.names(false)}\n")
    }

    expect report.one_minute(today, found, minute) == expected + pickups
  }
}
