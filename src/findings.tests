// Holds the printed report to what really happened on an acted-out day. The model below shares no
// code with the program.
import ./acting { Act, Acted, Actor, Known, Setup, act_out, last_minute, room_names, time_text }
import ./logbook
import ./register
import ./report
import ./sample

fn is_short(setup: Setup, present: [Actor], carers_taken: Int) -> Bool {
  carers = present.count(actor => actor.per_carer == 0) - carers_taken
  babies = present.count(actor => actor.per_carer == 2)
  toddlers = present.count(actor => actor.per_carer == 3)
  if setup.is_strict and babies > 0 {
    babies + toddlers > 2 * carers
  } else {
    3 * babies + 2 * toddlers > 6 * carers
  }
}

fn minute_of(text: Str) -> Int {
  (text[..2].to_int() else panic("an hour")) * 60 + (text[3..5].to_int() else panic("a minute"))
}

// Checks a cell such as "Toddlers: any 1 of Malar, Devi; Garden: Rani".
fn check_offers(acted: Acted, cell: Str, minute: Int) {
  if cell.starts_with("nobody") { return }
  for offer in cell.cut('(').0.split(';') {
    (room, some(rest)) = offer.trim().cut(':') else panic("an offer names its room")
    words = rest.replace(",", "").words().map(word => "{word}")
    names = if words[0] == "any" { words[3..] } else { words[..] }
    count = if words[0] == "any" { words[1].to_int() else panic("a count") } else { names.size }
    present = acted.actors_in(room, minute)
    expect names.all(name => present.any(actor => actor.label == name and actor.per_carer == 0))
    expect not is_short(acted.setup, present, count)
  }
}

fn rebuilt(acted: Acted) -> Day {
  rule = if acted.setup.is_strict { "strictest" } else { "shares" }
  limit = acted.setup.limit.map(minutes => "longest feeding visit: {minutes} minutes") else ""
  logbook.rebuild(register.parse("{sample.register_text}\nmixed ages: {rule}\n{limit}"), acted.log)
}

fn report_on(acted: Acted, shows_moves: Bool = false) -> Text {
  today = rebuilt(acted)
  report.whole_day(today, of(today), shows_moves)
}

test "the report agrees with what really happened" (setup: Setup) {
  acted = act_out(setup)
  text = report_on(acted)

  flagged = text.lines()
    .filter(line => line.contains("): no pickup recorded"))
    .map(line => "{line.trim().cut(' ').0}")
  unrecorded = Actor.all.flat_map(actor => {
    acted.acts[Int(actor)]
      .filter(act => act.words == "pickup" and not act.is_recorded)
      .map(_ => "{actor.label}")
  })

  expect flagged.sorted() == unrecorded.sorted()

  var listed = Set<(Text, Int)>()
  for block in text.split_text("\n\n") {
    lines = block.lines()
    if not lines[0].ends_with(" shortfall") { continue }
    room = lines[0].cut(',').0
    is_definite = lines[0].ends_with("definite shortfall")
    expect is_definite or setup.is_careless or setup.is_rushed or text.contains(" is longer than ")
    expect lines[1].contains(" when: ")

    for row in lines.map(line => line.trim()).filter(line => line[0].is_digit()) {
      cell = (row.split_text("  ").last() else panic("a row has cells")).trim()
      for minute in minute_of(row)..min(minute_of(row[6..]), last_minute + 2) {
        expect listed.add(("{room}", minute))
        if is_definite { expect is_short(setup, acted.actors_in(room, minute), 0) }
        check_offers(acted, cell, minute)
        if cell == "nobody" {
          expect room_names.all(
            other => other == room or is_short(setup, acted.actors_in(other, minute), 1)
          )
        }
      }
    }
  }

  for room in room_names {
    for minute in 0..=last_minute {
      if is_short(setup, acted.actors_in(room, minute), 0) { expect listed.has((room, minute)) }
    }
  }
}

fn entry_text(act: Act) -> Text { "{act.typed_time()} (line {act.line})" }

fn missing_text(acted: Acted, last: Act, left_out: [Act], next: Act?) -> Text {
  if next is some(end)
      and acted.setup.limit is some(limit)
      and acting.is_long_visit(last, end, limit) {
    verb = if end.earliest <= last.latest + limit { "may be" } else { "is" }
    return "feeding visit from {entry_text(last)} to {entry_text(end)} {verb} longer than "
      + "{limit.with_noun("minute")}. Records may be missing."
  }

  lack = "no {record_name(left_out[left_out.size - 1].words)} recorded"
  match next {
    some(end) => "{lack} between {entry_text(last)} and {entry_text(end)}."
    none => "{lack} after {entry_text(last)}. May still be there."
  }
}

// Returns the section that should list the missing pickups, or the other missing records.
fn missing_section(acted: Acted, title: Str, wants_pickups: Bool) -> Text {
  var lines = List<(Int, Text)>()
  for actor in Actor.all {
    acts = acted.acts[Int(actor)][..]
    for at, last in acts {
      if not last.is_recorded or not acted.is_in_doubt_after(actor, at) { continue }
      left_out = acts[at + 1..].split_where(act => act.is_recorded)[0]
      if (left_out.last()?.words == "pickup") != wants_pickups { continue }
      what = missing_text(acted, last, left_out, acts.get(at + 1 + left_out.size))
      lines.push((last.earliest, "  {actor.label} ({last.place.room()}): {what}\n"))
    }
  }

  if lines.is_empty() { return "" }
  "\n{title}\n" + lines.sorted_by(line => line.0).map(line => line.1).join("")
}

table record_name(words: Str) -> Str {
  "pickup" => "pickup"
  "leave"  => "departure"
  "break"  => "start of a break"
  "back"   => "return from a break"
  "feed"   => "start of a feeding visit"
  "fed"    => "return from a feeding visit"
  else     => "such record"
}

test "the missing records are just those that were left out, and the visits that are too long" (
  setup: Setup,
) {
  acted = act_out(setup)
  text = report_on(acted)
  pickups = missing_section(acted, "MISSING PICKUPS", true)
  others = missing_section(acted, "OTHER MISSING RECORDS", false)
  pickup_count = pickups.count("): ").with_noun("missing pickup")
  other_count = others.count("): ").with_noun("other missing record")
  top = text.cut_text("\nROOM BY ROOM").0.cut_text("\nSHORTFALLS").0
  expect top.ends_with("\n{pickup_count}, {other_count}\n{pickups}{others}")
}

// What's known of one room in one minute. Those in `certain` are in `possible` too.
data View { certain: List<Actor>, possible: List<Actor>, setup: Setup }

fn view_of(acted: Acted, room: Str, minute: Int) -> View {
  View {
    certain: Actor.all.filter(actor => acted.known(actor, room, minute) is :there),
    possible: Actor.all.filter(actor => acted.known(actor, room, minute) is not :absent),
    setup: acted.setup,
  }
}

fn carers_in(present: [Actor]) -> Int { present.count(actor => actor.is_carer()) }

// Sends in carers until there are enough.
fn View.needed(self, present: [Actor]) -> Int {
  var carers = 0
  while is_short(@setup, present, carers_in(present) - carers) { carers += 1 }
  carers
}

fn View.standing(self) -> Str {
  if carers_in(@possible) < @needed(@certain) { return "definite shortfall" }
  if carers_in(@certain) < @needed(@possible) { "possible shortfall" } else { "meets its ratio" }
}

fn range_text(least: Int, most: Int) -> Text {
  if least == most { "{least}" } else { "{least}-{most}" }
}

fn View.needed_text(self) -> Text { range_text(@needed(@certain), @needed(@possible)) }

fn View.names(self, wants_carers: Bool) -> Text {
  names = @possible
    .filter(actor => actor.is_carer() == wants_carers)
    .map(actor => actor.label + if @certain.has(actor) { "" } else { " (maybe)" })
  if names.is_empty() { "none" } else { names.join(", ") }
}

test "--at names those who were there, and only those who may have been" (setup: Setup) {
  acted = act_out(setup)
  today = rebuilt(acted)
  found = of(today)
  pickups = missing_section(acted, "MISSING PICKUPS IN THE WHOLE DAY", true)
  for step in 0..=last_minute + 1 {
    minute = if step > last_minute { 1439 } else { step }
    var expected = "Carers and children on 2027-01-07 at {time_text(minute)}\n"
    for room in room_names {
      view = view_of(acted, room, minute)
      present = acted.actors_in(room, minute)
      expect view.certain.all(actor => present.has(actor))
      expect present.all(actor => view.possible.has(actor))
      expected.add("\n{room}: {view.standing()} (carers needed: {view.needed_text()})\n")
      expected.add("  carers: {view.names(true)}\n  children: {view.names(false)}\n")
    }

    expect report.one_minute(today, found, minute) == expected + pickups
  }
}

fn cells(row: Str) -> List<Text> {
  row.split_text("  ").map(cell => "{cell.trim()}").filter(cell => not cell.is_empty())
}

// The children, the carers and the carers needed.
fn View.counts(self) -> List<Text> {
  (least, most) = (carers_in(@certain), carers_in(@possible))
  [
    range_text(@certain.size - least, @possible.size - most),
    range_text(least, most),
    @needed_text(),
  ]
}

// Returns the actors whom the lines name. Each line has to cite its actors' entries in this minute,
// or if they have none, their last one.
fn named_in(acted: Acted, lines: [Str], minute: Int) -> List<Actor> {
  var named = List<Actor>()
  for line in lines {
    cited = line.split_text("line ")
      .list()[1..]
      .map(rest => rest.cut(')').0.to_int() else panic("a number"))
    for actor in Actor.all.filter(each => line.contains(each.label)) {
      typed = acted.acts[Int(actor)].filter(act => act.is_recorded and act.earliest <= minute)
      now = typed.filter(act => act.earliest == minute or act.latest == minute)
      expect cited
        == (if now.is_empty() { typed.last_items(1) } else { now[..] }).map(act => act.line)
      named.push(actor)
    }
  }

  named.sorted_by(actor => Int(actor))
}

// The actors whose change in this minute passes the test.
fn changed(
  acted: Acted,
  room: Str,
  minute: Int,
  matters: fn(Actor, Known, Known) -> Bool,
) -> List<Actor> {
  Actor.all.filter(actor => {
    (before, after) = (acted.known(actor, room, minute - 1), acted.known(actor, room, minute))
    before != after and matters(actor, before, after)
  })
}

table lead_after(standing: Str) -> Str {
  "definite shortfall" => "No longer definite when"
  "possible shortfall" => "Became definite when"
  else                 => "Began when"
}

table is_cause(previous: Str, standing: Str, is_carer: Bool, before: Known, after: Known) -> Bool {
  _                    | "definite shortfall" | true  | _       | :absent => true
  _                    | "definite shortfall" | false | _       | :there  => true
  "definite shortfall" | _                    | true  | :absent | _       => true
  "definite shortfall" | _                    | false | :there  | _       => true
  "meets its ratio"    | "possible shortfall" | true  | :there  | _       => true
  "meets its ratio"    | "possible shortfall" | false | :absent | _       => true
  _                    | _                    | _     | _       | _       => false
}

fn spare_text(acted: Acted, room: Str, minute: Int) -> Text {
  var offers = List<Text>(), doubtful = List<Text>(), rivals = List<Text>()
  for other in room_names.filter(name => name != room) {
    view = view_of(acted, other, minute)
    count = carers_in(view.certain) - view.needed(view.possible)
    names = view.certain.filter(actor => actor.is_carer()).map(actor => actor.label)
    choice = if count < names.size { "any {count} of " } else { "" }
    if count > 0 { offers.push("{other}: {choice}{names.join(", ")}") }
    if carers_in(view.possible) > view.needed(view.certain) { doubtful.push(other) }
    if count < 0 { rivals.push(other) }
  }

  if doubtful.is_empty() { return "nobody" }
  if offers.is_empty() {
    is_uncertain =
      doubtful.any(other => Actor.all.any(actor => acted.is_within_range(actor, other, minute)))
    why = if is_uncertain { "times uncertain" } else { "records missing" }
    return "nobody for certain ({why} in {doubtful.join(", ")})"
  }

  offers.join("; ")
    + if rivals.is_empty() { "" } else { " (may also be needed in {rivals.join(", ")})" }
}

// The minutes of a span such as 00:05-24:00, but for those in which nothing can happen.
fn minutes_in(span: Str) -> List<Int> {
  (from, until) = (minute_of(span), minute_of(span[6..]))
  List
    .filled_by(until - from, offset => from + offset)
    .filter(minute => minute <= last_minute or minute == until - 1)
}

test "each shortfall has the right verdict, causes, counts and spare carers" (setup: Setup) {
  acted = act_out(setup)
  text = report_on(acted)
  var standings = List<Text>(), starts = List<Int>()
  for block in text.split_text("\n\n") {
    lines = block.lines()
    if not lines[0].ends_with(" shortfall") { continue }
    (room, some(span)) = lines[0].cut_text(", ") else panic("a heading has a span")
    (from, until) = (minute_of(span), minute_of(span[6..]))
    previous = view_of(acted, room, from - 1).standing()
    standing = view_of(acted, room, from).standing()
    expect span[11..] == " ({(until - from).with_noun("minute")}): {standing}"
    expect standing != previous
    standings.push(standing)
    starts.push(from)

    causes = lines.filter(line => line.starts_with("  {lead_after(previous)}: "))
    expect not causes.is_empty()
    expect named_in(acted, causes, from) == changed(acted, room, from, (actor, before, after) => {
      is_cause(previous, standing, actor.is_carer(), before, after)
    })

    // The rows fill the shortfall, end to end.
    var reached = from
    for row in lines[causes.size + 2..].map(line => cells(line)) {
      expect minute_of(row[0]) == reached
      reached = minute_of(row[0][6..])
      for minute in minutes_in(row[0]) {
        view = view_of(acted, room, minute)
        expect view.standing() == standing
        expect row[1..] == view.counts() + [spare_text(acted, room, minute)]
      }
    }

    expect reached == until
    expect until == 1440 or view_of(acted, room, until).standing() != standing
  }

  expect starts.is_sorted()
  tallies = ["definite shortfall", "possible shortfall"].map(
    standing => standings.count(each => each == standing).with_noun(standing)
  )
  expect text.lines()[1] == tallies.join(", ")
}

table mark(standing: Str) -> Str {
  "definite shortfall" => "YES"
  "possible shortfall" => "maybe"
  else                 => ""
}

test "a room's table has each change, with its counts and whom it's about" (setup: Setup) {
  acted = act_out(setup)
  text = report_on(acted)
  tables = (text.cut_text("ROOM BY ROOM\n\n").1 else panic("a title")).split_text("\n\n").list()
  expect tables.size == room_names.size
  for at, room in room_names {
    lines = tables[at].lines()
    expect lines[0] == if lines.size == 1 { "{room}: nobody was recorded here." } else { room }
    var next = min(2, lines.size)
    for minute in 0..=last_minute {
      actors = changed(acted, room, minute, (_, _, _) => true)
      if actors.is_empty() { continue }
      view = view_of(acted, room, minute)
      row = cells(lines[next])
      expected = [time_text(minute)] + view.counts() + ["{mark(view.standing())}"]
      expect row[..row.size - 1] == expected.filter(cell => not cell.is_empty())

      // A row goes on for as long as the first column is blank.
      first = next
      next += 1
      while next < lines.size and lines[next].starts_with("   ") { next += 1 }
      expect named_in(acted, lines[first..next], minute) == actors
    }

    expect next == lines.size
  }
}

const too_few = "too few spare carers"
const cant_tell = "can't tell (records missing or times uncertain)"

// With every carer who may be there, and no child who may not be. It's negative if the room is
// short.
fn View.surplus_at_best(self) -> Int { carers_in(@possible) - @needed(@certain) }

// The words for each room that's definitely short in this minute, in the report's order. Each goes
// down the register for carers who haven't been sent anywhere, and whose room can still lend one.
fn moves_in(acted: Acted, order: [(Text, Int, Int)], minute: Int) -> List<Text> {
  views = room_names.map(room => view_of(acted, room, minute))
  var sent = List<(Actor, Int)>(), words = List<Text>()
  for (room, from, until) in order {
    if not (from <= minute < until) {
      words.push("")
      continue
    }

    short = view_of(acted, room, minute)
    lack = short.needed(short.possible) - carers_in(short.certain)
    var chosen = List<(Actor, Int)>()
    for actor in Actor.all.filter(each => each.is_carer() and not sent.any(one => one.0 == each)) {
      at = views.find_where(view => view.certain.has(actor)) else continue
      offered = carers_in(views[at].certain) - views[at].needed(views[at].possible)
      if chosen.size < lack and (sent + chosen).count(one => one.1 == at) < offered {
        chosen.push((actor, at))
      }
    }

    if chosen.size < lack {
      others = room_names.filter(name => name != room)
      left = others.sum(other => max(view_of(acted, other, minute).surplus_at_best(), 0))
      words.push(if left - sent.size + short.surplus_at_best() >= 0 { cant_tell } else { too_few })
    } else {
      words.push(chosen.map(((actor, at)) => "{actor.label} from {room_names[at]}").join(", "))
      sent.extend(chosen)
    }
  }

  words
}

// The room, start and end of each definite shortfall that a report lists.
fn definite_in(text: Str) -> List<(Text, Int, Int)> {
  text.lines().filter(line => line.ends_with("): definite shortfall")).map(line => {
    (room, some(span)) = line.cut_text(", ") else panic("a heading has a span")
    ("{room}", minute_of(span), minute_of(span[6..]))
  })
}

fn moves_section(acted: Acted, order: [(Text, Int, Int)]) -> Text {
  var text = "\nMOVES THAT WOULD HAVE HELPED\n", covered = 0, unsettled = 0, total = 0
  if order.is_empty() { return text + "  No definite shortfalls.\n" }
  for at, (room, from, until) in order {
    words = List.filled_by(until - from, i => moves_in(acted, order, from + i)[at])
    var start = from
    for same in words.chunks_by(each => each) {
      text.add("  {room}, {time_text(start)}-{time_text(start + same.size)}: {same[0]}\n")
      start += same.size
    }

    covered += words.count(each => each.contains(" from "))
    unsettled += words.count(each => each == cant_tell)
    total += words.size
  }

  text.add("  Minutes covered by these moves: {covered} of {total}\n")
  if unsettled == 0 { return text }
  text + "  Minutes that the log can't settle: {unsettled.with_commas()}\n"
}

test "--moves adds just its section, and names the first spare carers who are left" (setup: Setup) {
  acted = act_out(setup)
  today = rebuilt(acted)
  found = of(today)
  plain = report.whole_day(today, found)
  section = moves_section(acted, definite_in(plain))
  expect report.whole_day(today, found, shows_moves: true)
    == plain.replace("\nROOM BY ROOM\n", "{section}\nROOM BY ROOM\n")
}

// The room and the words of each line of --moves that's about this minute.
fn printed_advice(text: Str, minute: Int) -> List<(Text, Text)> {
  section = (text.cut_text("HELPED\n").1 else panic("a title")).cut_text("\n\n").0
  var advice = List<(Text, Text)>()
  for line in section.lines() {
    (room, some(rest)) = line.trim().cut_text(", ") else continue
    if minute_of(rest) <= minute < minute_of(rest[6..]) { advice.push(("{room}", "{rest[13..]}")) }
  }

  advice
}

// Each carer whom the report moves in this minute, with the rooms that they leave and enter.
fn printed_moves(text: Str, minute: Int) -> List<(Actor, Text, Text)> {
  var moved = List<(Actor, Text, Text)>()
  for (to, words) in printed_advice(text, minute).filter(each => each.1.contains(" from ")) {
    for move in words.split_text(", ") {
      (name, some(from)) = move.cut_text(" from ") else panic("a move has a room")
      actor = Actor.all.first_where(each => each.label == name) else panic("an actor")
      moved.push((actor, "{from}", "{to}"))
    }
  }

  moved
}

test "had the carers really made all the printed moves, no room in them would have been short" (
  setup: Setup,
) {
  acted = act_out(setup)
  text = report_on(acted, shows_moves: true)
  for minute in 0..=last_minute {
    moved = printed_moves(text, minute)
    expect Set.of(moved.map(move => move.0)).size == moved.size
    for (actor, from, to) in moved {
      expect actor.is_carer() and acted.actors_in(from, minute).has(actor)
      for room in [from, to] {
        stayed = acted.actors_in(room, minute).filter(each => not moved.any(move => move.0 == each))
        came = moved.filter(move => move.2 == room).map(move => move.0)
        expect not is_short(setup, stayed + came, 0)
      }
    }
  }
}

// Takes carers away for as long as there are still enough.
fn really_spare(setup: Setup, present: [Actor]) -> Int {
  var taken = 0
  while not is_short(setup, present, taken + 1) { taken += 1 }
  taken
}

test "where --moves says too few, all the carers who really were left wouldn't have been enough" (
  setup: Setup,
) {
  acted = act_out(setup)
  text = report_on(acted, shows_moves: true)
  for minute in 0..=last_minute {
    var left = room_names.sum(room => really_spare(setup, acted.actors_in(room, minute)))
    for (room, words) in printed_advice(text, minute) {
      if words == too_few { expect is_short(setup, acted.actors_in(room, minute), -left) }

      left -= words.count(" from ")
    }
  }
}

test "the acted-out days have two short rooms that want the same carer" {
  expect List.filled_by(20, seed => act_out(Setup { seed })).any(acted => {
    order = definite_in(report_on(acted))
    List.filled_by(last_minute, minute => minute).any(minute => {
      moves_in(acted, order, minute) != order.flat_map(alone => moves_in(acted, [alone], minute))
    })
  })
}
