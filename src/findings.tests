// Holds the printed report to what really happened on an acted-out day. The model below shares no
// code with the program.
import ./acted/acting {
  Act, Acted, Actor, Known, Setup, act_out, last_minute, room_names, time_text,
}
import ./acted/printed
import ./logbook
import ./register
import ./report
import ./sample

fn is_short(setup: Setup, present: [Actor], carers_taken: Int) -> Bool {
  carers = present.count(actor => actor.per_carer == 0) - carers_taken
  babies = present.count(actor => actor.per_carer == 2)
  toddlers = present.count(actor => actor.per_carer == 3)
  if setup.is_strict and babies > 0 {
    babies + toddlers > 2 * carers
  } else {
    3 * babies + 2 * toddlers > 6 * carers
  }
}

// Whoever the row calls spare really was, and where it says "nobody", nobody was.
fn expect_true_offers(acted: Acted, room: Str, row: printed.Row, minute: Int) {
  for offer in row.offers() {
    present = acted.actors_in(offer.room, minute)
    expect offer.names.all(name => present.any(actor => actor.label == name and actor.is_carer()))
    expect not is_short(acted.setup, present, offer.count)
  }

  if row.spare == "nobody" {
    others = room_names.filter(name => name != room)
    expect others.all(other => is_short(acted.setup, acted.actors_in(other, minute), 1))
  }
}

fn rebuilt(acted: Acted) -> Day {
  rule = if acted.setup.is_strict { "strictest" } else { "shares" }
  limit = acted.setup.limit.map(minutes => "longest feeding visit: {minutes} minutes") else ""
  logbook.rebuild(register.parse("{sample.register_text}\nmixed ages: {rule}\n{limit}"), acted.log)
}

fn report_on(acted: Acted, shows_moves: Bool = false) -> Text {
  today = rebuilt(acted)
  report.whole_day(today, of(today), shows_moves)
}

test "the report agrees with what really happened" (setup: Setup) {
  acted = act_out(setup)
  text = report_on(acted)

  unrecorded = Actor.all.flat_map(actor => {
    acted.acts[Int(actor)]
      .filter(act => act.words == "pickup" and not act.is_recorded)
      .map(_ => "{actor.label}")
  })

  expect printed.missing_pickups(text).sorted() == unrecorded.sorted()

  var listed = Set<(Text, Int)>()
  has_maybes = setup.is_careless or setup.is_rushed or text.contains(" is longer than ")
  for shortfall in printed.shortfalls(text) {
    expect shortfall.is_definite() or has_maybes
    expect shortfall.causes[0].contains(" when: ")

    room = shortfall.room
    for row in shortfall.rows {
      for minute in row.span.from..min(row.span.until, last_minute + 2) {
        expect listed.add((room, minute))
        if shortfall.is_definite() { expect is_short(setup, acted.actors_in(room, minute), 0) }
        expect_true_offers(acted, room, row, minute)
      }
    }
  }

  for room in room_names {
    for minute in 0..=last_minute {
      if is_short(setup, acted.actors_in(room, minute), 0) { expect listed.has((room, minute)) }
    }
  }
}

fn entry_text(act: Act) -> Text { "{act.typed_time()} (line {act.line})" }

fn missing_text(acted: Acted, last: Act, left_out: [Act], next: Act?) -> Text {
  if next is some(end)
      and acted.setup.limit is some(limit)
      and acting.is_long_visit(last, end, limit) {
    verb = if end.earliest <= last.latest + limit { "may be" } else { "is" }
    return "feeding visit from {entry_text(last)} to {entry_text(end)} {verb} longer than "
      + "{limit.with_noun("minute")}. Records may be missing."
  }

  lack = "no {record_name(left_out[left_out.size - 1].words)} recorded"
  match next {
    some(end) => "{lack} between {entry_text(last)} and {entry_text(end)}."
    none => "{lack} after {entry_text(last)}. May still be there."
  }
}

// Returns the section that should list the missing pickups, or the other missing records.
fn missing_section(acted: Acted, title: Str, wants_pickups: Bool) -> Text {
  var lines = List<(Int, Text)>()
  for actor in Actor.all {
    acts = acted.acts[Int(actor)][..]
    for at, last in acts {
      if not last.is_recorded or not acted.is_in_doubt_after(actor, at) { continue }
      left_out = acts[at + 1..].split_where(act => act.is_recorded)[0]
      if (left_out.last()?.words == "pickup") != wants_pickups { continue }
      what = missing_text(acted, last, left_out, acts.get(at + 1 + left_out.size))
      lines.push((last.earliest, "  {actor.label} ({last.place.room()}): {what}\n"))
    }
  }

  if lines.is_empty() { return "" }
  "\n{title}\n" + lines.sorted_by(line => line.0).map(line => line.1).join("")
}

table record_name(words: Str) -> Str {
  "pickup" => "pickup"
  "leave"  => "departure"
  "break"  => "start of a break"
  "back"   => "return from a break"
  "feed"   => "start of a feeding visit"
  "fed"    => "return from a feeding visit"
  else     => "such record"
}

test "the missing records are just those that were left out, and the visits that are too long" (
  setup: Setup,
) {
  acted = act_out(setup)
  text = report_on(acted)
  pickups = missing_section(acted, "MISSING PICKUPS", true)
  others = missing_section(acted, "OTHER MISSING RECORDS", false)
  pickup_count = pickups.count("): ").with_noun("missing pickup")
  other_count = others.count("): ").with_noun("other missing record")
  top = text.cut_text("\nROOM BY ROOM").0.cut_text("\nSHORTFALLS").0
  expect top.ends_with("\n{pickup_count}, {other_count}\n{pickups}{others}")
}

// What's known of one room in one minute. Those in `certain` are in `possible` too.
data View { certain: List<Actor>, possible: List<Actor>, setup: Setup }

fn view_of(acted: Acted, room: Str, minute: Int) -> View {
  View {
    certain: Actor.all.filter(actor => acted.known(actor, room, minute) is :there),
    possible: Actor.all.filter(actor => acted.known(actor, room, minute) is not :absent),
    setup: acted.setup,
  }
}

fn carers_in(present: [Actor]) -> Int { present.count(actor => actor.is_carer()) }

// Sends in carers until there are enough.
fn View.needed(self, present: [Actor]) -> Int {
  var carers = 0
  while is_short(@setup, present, carers_in(present) - carers) { carers += 1 }
  carers
}

fn View.standing(self) -> Str {
  if carers_in(@possible) < @needed(@certain) { return "definite shortfall" }
  if carers_in(@certain) < @needed(@possible) { "possible shortfall" } else { "meets its ratio" }
}

fn range_text(least: Int, most: Int) -> Text {
  if least == most { "{least}" } else { "{least}-{most}" }
}

fn View.needed_text(self) -> Text { range_text(@needed(@certain), @needed(@possible)) }

fn View.names(self, wants_carers: Bool) -> Text {
  names = @possible
    .filter(actor => actor.is_carer() == wants_carers)
    .map(actor => actor.label + if @certain.has(actor) { "" } else { " (maybe)" })
  if names.is_empty() { "none" } else { names.join(", ") }
}

test "--at names those who were there, and only those who may have been" (setup: Setup) {
  acted = act_out(setup)
  today = rebuilt(acted)
  found = of(today)
  pickups = missing_section(acted, "MISSING PICKUPS IN THE WHOLE DAY", true)
  for step in 0..=last_minute + 1 {
    minute = if step > last_minute { 1439 } else { step }
    var expected = "Carers and children on 2027-01-07 at {time_text(minute)}\n"
    for room in room_names {
      view = view_of(acted, room, minute)
      present = acted.actors_in(room, minute)
      expect view.certain.all(actor => present.has(actor))
      expect present.all(actor => view.possible.has(actor))
      expected.add("\n{room}: {view.standing()} (carers needed: {view.needed_text()})\n")
      expected.add("  carers: {view.names(true)}\n  children: {view.names(false)}\n")
    }

    expect report.one_minute(today, found, minute) == expected + pickups
  }
}

// The children, the carers and the carers needed.
fn View.counts(self) -> List<Text> {
  (least, most) = (carers_in(@certain), carers_in(@possible))
  [
    range_text(@certain.size - least, @possible.size - most),
    range_text(least, most),
    @needed_text(),
  ]
}

// Returns the actors whom the lines name. Each line has to cite its actors' entries in this minute,
// or if they have none, their last one.
fn named_in(acted: Acted, lines: [Text], minute: Int) -> List<Actor> {
  var named = List<Actor>()
  for line in lines {
    cited = printed.cited_lines(line)
    for actor in Actor.all.filter(each => line.contains(each.label)) {
      typed = acted.acts[Int(actor)].filter(act => act.is_recorded and act.earliest <= minute)
      now = typed.filter(act => act.earliest == minute or act.latest == minute)
      expect cited
        == (if now.is_empty() { typed.last_items(1) } else { now[..] }).map(act => act.line)
      named.push(actor)
    }
  }

  named.sorted_by(actor => Int(actor))
}

// The actors who came, went or changed between certain and "maybe" in this minute.
fn changed(acted: Acted, room: Str, minute: Int) -> List<Actor> {
  Actor.all.filter(
    actor => acted.known(actor, room, minute - 1) != acted.known(actor, room, minute)
  )
}

table lead_after(standing: Str) -> Str {
  "definite shortfall" => "No longer definite when"
  "possible shortfall" => "Became definite when"
  else                 => "Began when"
}

table is_cause(previous: Str, standing: Str, is_carer: Bool, before: Known, after: Known) -> Bool {
  _                    | "definite shortfall" | true  | _       | :absent => true
  _                    | "definite shortfall" | false | _       | :there  => true
  "definite shortfall" | _                    | true  | :absent | _       => true
  "definite shortfall" | _                    | false | :there  | _       => true
  "meets its ratio"    | "possible shortfall" | true  | :there  | _       => true
  "meets its ratio"    | "possible shortfall" | false | :absent | _       => true
  _                    | _                    | _     | _       | _       => false
}

// The actors who began a shortfall that starts in this minute.
fn causes_at(acted: Acted, room: Str, minute: Int) -> List<Actor> {
  previous = view_of(acted, room, minute - 1).standing()
  standing = view_of(acted, room, minute).standing()
  changed(acted, room, minute).filter(actor => {
    (before, after) = (acted.known(actor, room, minute - 1), acted.known(actor, room, minute))
    is_cause(previous, standing, actor.is_carer(), before, after)
  })
}

fn spare_text(acted: Acted, room: Str, minute: Int) -> Text {
  var offers = List<Text>(), doubtful = List<Text>(), rivals = List<Text>()
  for other in room_names.filter(name => name != room) {
    view = view_of(acted, other, minute)
    count = carers_in(view.certain) - view.needed(view.possible)
    names = view.certain.filter(actor => actor.is_carer()).map(actor => actor.label)
    choice = if count < names.size { "any {count} of " } else { "" }
    if count > 0 { offers.push("{other}: {choice}{names.join(", ")}") }
    if carers_in(view.possible) > view.needed(view.certain) { doubtful.push(other) }
    if count < 0 { rivals.push(other) }
  }

  if doubtful.is_empty() { return "nobody" }
  if offers.is_empty() {
    is_uncertain =
      doubtful.any(other => Actor.all.any(actor => acted.is_within_range(actor, other, minute)))
    why = if is_uncertain { "times uncertain" } else { "records missing" }
    return "nobody for certain ({why} in {doubtful.join(", ")})"
  }

  offers.join("; ")
    + if rivals.is_empty() { "" } else { " (may also be needed in {rivals.join(", ")})" }
}

// The minutes of a span such as 00:05-24:00, but for those in which nothing can happen.
fn minutes_in(span: printed.Span) -> List<Int> {
  List
    .filled_by(span.size(), offset => span.from + offset)
    .filter(minute => minute <= last_minute or minute == span.until - 1)
}

test "each shortfall has the right verdict, causes, counts and spare carers" (setup: Setup) {
  acted = act_out(setup)
  text = report_on(acted)
  listed = printed.shortfalls(text)
  for shortfall in listed {
    printed.Shortfall { room, span, length, standing, causes, rows } = shortfall
    previous = view_of(acted, room, span.from - 1).standing()
    expect length == span.size().with_noun("minute")
    expect standing == view_of(acted, room, span.from).standing() and standing != previous

    expect not causes.is_empty()
    expect causes.all(line => line.starts_with("  {lead_after(previous)}: "))
    expect named_in(acted, causes, span.from) == causes_at(acted, room, span.from)

    // The rows fill the shortfall, end to end.
    var reached = span.from
    for row in rows {
      expect row.span.from == reached
      reached = row.span.until
      for minute in minutes_in(row.span) {
        view = view_of(acted, room, minute)
        expect view.standing() == standing
        expect row.counts == view.counts() and row.spare == spare_text(acted, room, minute)
      }
    }

    expect reached == span.until
    expect span.until == 1440 or view_of(acted, room, span.until).standing() != standing
  }

  expect listed.map(shortfall => shortfall.span.from).is_sorted()
  tallies = ["definite shortfall", "possible shortfall"].map(
    standing => listed.count(shortfall => shortfall.standing == standing).with_noun(standing)
  )
  expect text.lines()[1] == tallies.join(", ")
}

table mark(standing: Str) -> Str {
  "definite shortfall" => "YES"
  "possible shortfall" => "maybe"
  else                 => ""
}

test "a room's table has each change, with its counts and whom it's about" (setup: Setup) {
  acted = act_out(setup)
  tables = printed.room_tables(report_on(acted))
  expect tables.size == room_names.size
  for at, room in room_names {
    printed.RoomTable { title, changes } = tables[at]
    expect title == if changes.is_empty() { "{room}: nobody was recorded here." } else { room }

    minutes = List
      .filled_by(last_minute + 1, minute => minute)
      .filter(minute => not changed(acted, room, minute).is_empty())
    expect changes.size == minutes.size
    for row, minute in minutes {
      view = view_of(acted, room, minute)
      expected = [time_text(minute)] + view.counts() + ["{mark(view.standing())}"]
      expect changes[row].cells == expected.filter(cell => not cell.is_empty())
      expect named_in(acted, changes[row].events, minute) == changed(acted, room, minute)
    }
  }
}

const too_few = "too few spare carers"
const cant_tell = "can't tell (records missing or times uncertain)"

// With every carer who may be there, and no child who may not be. It's negative if the room is
// short.
fn View.surplus_at_best(self) -> Int { carers_in(@possible) - @needed(@certain) }

// The words for each room that's definitely short in this minute, in the report's order. Each goes
// down the register for carers who haven't been sent anywhere, and whose room can still lend one.
fn moves_in(acted: Acted, definite: [printed.Shortfall], minute: Int) -> List<Text> {
  views = room_names.map(room => view_of(acted, room, minute))
  var sent = List<(Actor, Int)>(), words = List<Text>()
  for shortfall in definite {
    if not shortfall.span.has(minute) {
      words.push("")
      continue
    }

    room = shortfall.room
    short = view_of(acted, room, minute)
    lack = short.needed(short.possible) - carers_in(short.certain)
    var chosen = List<(Actor, Int)>()
    for actor in Actor.all.filter(each => each.is_carer() and not sent.any(one => one.0 == each)) {
      at = views.find_where(view => view.certain.has(actor)) else continue
      offered = carers_in(views[at].certain) - views[at].needed(views[at].possible)
      if chosen.size < lack and (sent + chosen).count(one => one.1 == at) < offered {
        chosen.push((actor, at))
      }
    }

    if chosen.size < lack {
      others = room_names.filter(name => name != room)
      left = others.sum(other => max(view_of(acted, other, minute).surplus_at_best(), 0))
      words.push(if left - sent.size + short.surplus_at_best() >= 0 { cant_tell } else { too_few })
    } else {
      words.push(chosen.map(((actor, at)) => "{actor.label} from {room_names[at]}").join(", "))
      sent.extend(chosen)
    }
  }

  words
}

fn moves_section(acted: Acted, definite: [printed.Shortfall]) -> Text {
  var text = "\nMOVES THAT WOULD HAVE HELPED\n", covered = 0, unsettled = 0, total = 0
  if definite.is_empty() { return text + "  No definite shortfalls.\n" }
  for at, shortfall in definite {
    printed.Shortfall { room, span, .. } = shortfall
    words = List.filled_by(span.size(), i => moves_in(acted, definite, span.from + i)[at])
    var start = span.from
    for same in words.chunks_by(each => each) {
      text.add("  {room}, {time_text(start)}-{time_text(start + same.size)}: {same[0]}\n")
      start += same.size
    }

    covered += words.count(each => each.contains(" from "))
    unsettled += words.count(each => each == cant_tell)
    total += words.size
  }

  text.add("  Minutes covered by these moves: {covered} of {total}\n")
  if unsettled == 0 { return text }
  text + "  Minutes that the log can't settle: {unsettled.with_commas()}\n"
}

test "--moves adds just its section, and names the first spare carers who are left" (setup: Setup) {
  acted = act_out(setup)
  today = rebuilt(acted)
  found = of(today)
  plain = report.whole_day(today, found)
  definite = printed.shortfalls(plain).filter(shortfall => shortfall.is_definite())
  section = moves_section(acted, definite)
  expect report.whole_day(today, found, shows_moves: true)
    == plain.replace("\nROOM BY ROOM\n", "{section}\nROOM BY ROOM\n")
}

test "had the carers really made all the printed moves, no room in them would have been short" (
  setup: Setup,
) {
  acted = act_out(setup)
  all_advice = printed.advice(report_on(acted, shows_moves: true))
  for minute in 0..=last_minute {
    moved = all_advice.filter(advice => advice.span.has(minute)).flat_map(advice => advice.moves())
    expect Set.of(moved.map(move => move.carer)).size == moved.size
    for one in moved {
      expect one.carer.is_carer() and acted.actors_in(one.from, minute).has(one.carer)
      for room in [one.from, one.to] {
        stayed =
          acted.actors_in(room, minute).filter(each => not moved.any(move => move.carer == each))
        came = moved.filter(move => move.to == room).map(move => move.carer)
        expect not is_short(setup, stayed + came, 0)
      }
    }
  }
}

// Takes carers away for as long as there are still enough.
fn really_spare(setup: Setup, present: [Actor]) -> Int {
  var taken = 0
  while not is_short(setup, present, taken + 1) { taken += 1 }
  taken
}

test "where --moves says too few, all the carers who really were left wouldn't have been enough" (
  setup: Setup,
) {
  acted = act_out(setup)
  all_advice = printed.advice(report_on(acted, shows_moves: true))
  for minute in 0..=last_minute {
    var left = room_names.sum(room => really_spare(setup, acted.actors_in(room, minute)))
    for advice in all_advice.filter(each => each.span.has(minute)) {
      if advice.words == too_few {
        expect is_short(setup, acted.actors_in(advice.room, minute), -left)
      }

      left -= advice.moves().size
    }
  }
}

test "the acted-out days have two short rooms that want the same carer" {
  expect List.filled_by(20, seed => act_out(Setup { seed })).any(acted => {
    definite = printed.shortfalls(report_on(acted)).filter(shortfall => shortfall.is_definite())
    List.filled_by(last_minute, minute => minute).any(minute => {
      moves_in(acted, definite, minute)
        != definite.flat_map(alone => moves_in(acted, [alone], minute))
    })
  })
}
