// A slow, plain model of what a report should say of an acted-out day. It shares no code with the
// program.
import ./acting { Act, Acted, Actor, Known, Setup, room_names, time_text }
import ./printed

fn carers_in(present: [Actor]) -> Int { present.count(actor => actor.is_carer()) }

// Whether there are too few carers once some are taken away. A negative number sends some in.
pub fn is_short(setup: Setup, present: [Actor], carers_taken: Int) -> Bool {
  carers = present.count(actor => actor.per_carer == 0) - carers_taken
  babies = present.count(actor => actor.per_carer == 2)
  toddlers = present.count(actor => actor.per_carer == 3)
  if setup.is_strict and babies > 0 {
    babies + toddlers > 2 * carers
  } else {
    3 * babies + 2 * toddlers > 6 * carers
  }
}

// Takes carers away for as long as there are still enough.
pub fn really_spare(setup: Setup, present: [Actor]) -> Int {
  var taken = 0
  while not is_short(setup, present, taken + 1) { taken += 1 }
  taken
}

// What's known of one room in one minute. Those in `certain` are in `possible` too.
pub data View { certain: List<Actor>, possible: List<Actor>, setup: Setup }

pub fn view_of(acted: Acted, room: Str, minute: Int) -> View {
  View {
    certain: Actor.all.filter(actor => acted.known(actor, room, minute) is :certain),
    possible: Actor.all.filter(actor => acted.known(actor, room, minute) is not :absent),
    setup: acted.setup,
  }
}

// Sends in carers until there are enough.
fn View.needed(self, present: [Actor]) -> Int {
  var carers = 0
  while is_short(@setup, present, carers_in(present) - carers) { carers += 1 }
  carers
}

pub fn View.standing(self) -> Str {
  if carers_in(@possible) < @needed(@certain) { return "definite shortfall" }
  if carers_in(@certain) < @needed(@possible) { "possible shortfall" } else { "meets its ratio" }
}

// With every carer who may be there, and no child who may not be. It's negative if the room is
// short.
fn View.surplus_at_best(self) -> Int { carers_in(@possible) - @needed(@certain) }

fn range_text(least: Int, most: Int) -> Text {
  if least == most { "{least}" } else { "{least}-{most}" }
}

fn View.needed_text(self) -> Text { range_text(@needed(@certain), @needed(@possible)) }

// The children, the carers and the carers needed.
pub fn View.counts(self) -> List<Text> {
  (least, most) = (carers_in(@certain), carers_in(@possible))
  [
    range_text(@certain.size - least, @possible.size - most),
    range_text(least, most),
    @needed_text(),
  ]
}

fn View.names(self, wants_carers: Bool) -> Text {
  names = @possible
    .filter(actor => actor.is_carer() == wants_carers)
    .map(actor => actor.label + if @certain.has(actor) { "" } else { " (maybe)" })
  if names.is_empty() { "none" } else { names.join(", ") }
}

// What --at should print above its missing pickups.
pub fn one_minute(acted: Acted, minute: Int) -> Text {
  var text = "Carers and children on 2027-01-07 at {time_text(minute)}\n"
  for room in room_names {
    view = view_of(acted, room, minute)
    text.add("\n{room}: {view.standing()} (carers needed: {view.needed_text()})\n")
    text.add("  carers: {view.names(wants_carers: true)}\n")
    text.add("  children: {view.names(wants_carers: false)}\n")
  }

  text
}

fn entry_text(act: Act) -> Text { "{act.typed_time()} (line {act.line})" }

table record_name(words: Str) -> Str {
  "pickup" => "pickup"
  "leave"  => "departure"
  "break"  => "start of a break"
  "back"   => "return from a break"
  "feed"   => "start of a feeding visit"
  "fed"    => "return from a feeding visit"
  else     => "such record"
}

fn missing_text(acted: Acted, last: Act, left_out: [Act], next: Act?) -> Text {
  if next is some(end)
      and acted.setup.limit is some(limit)
      and acting.is_long_visit(last, end, limit) {
    verb = if end.earliest <= last.latest + limit { "may be" } else { "is" }
    return "feeding visit from {entry_text(last)} to {entry_text(end)} {verb} longer than "
      + "{limit.with_noun("minute")}. Records may be missing."
  }

  lack = "no {record_name(left_out[left_out.size - 1].words)} recorded"
  match next {
    some(end) => "{lack} between {entry_text(last)} and {entry_text(end)}."
    none => "{lack} after {entry_text(last)}. May still be there."
  }
}

// Returns the section that should list the missing pickups, or the other missing records.
pub fn missing_section(acted: Acted, title: Str, wants_pickups: Bool) -> Text {
  var lines = List<(Int, Text)>()
  for actor in Actor.all {
    acts = acted.acts[Int(actor)][..]
    for at, last in acts {
      if not last.is_recorded or not acted.is_in_doubt_after(actor, at) { continue }
      left_out = acts[at + 1..].split_where(act => act.is_recorded)[0]
      if (left_out.last()?.words == "pickup") != wants_pickups { continue }
      what = missing_text(acted, last, left_out, acts.get(at + 1 + left_out.size))
      lines.push((last.earliest, "  {actor.label} ({last.place.room()}): {what}\n"))
    }
  }

  if lines.is_empty() { return "" }
  "\n{title}\n" + lines.sorted_by(line => line.0).map(line => line.1).join("")
}

// The actors who came, went or changed between certain and "maybe" in this minute.
pub fn changed(acted: Acted, room: Str, minute: Int) -> List<Actor> {
  Actor.all.filter(
    actor => acted.known(actor, room, minute - 1) != acted.known(actor, room, minute)
  )
}

pub table lead_after(standing: Str) -> Str {
  "definite shortfall" => "No longer definite when"
  "possible shortfall" => "Became definite when"
  else                 => "Began when"
}

table is_cause(previous: Str, standing: Str, is_carer: Bool, before: Known, after: Known) -> Bool {
  _                    | "definite shortfall" | true  | _        | :absent  => true
  _                    | "definite shortfall" | false | _        | :certain => true
  "definite shortfall" | _                    | true  | :absent  | _        => true
  "definite shortfall" | _                    | false | :certain | _        => true
  "meets its ratio"    | "possible shortfall" | true  | :certain | _        => true
  "meets its ratio"    | "possible shortfall" | false | :absent  | _        => true
  _                    | _                    | _     | _        | _        => false
}

// The actors who began a shortfall that starts in this minute.
pub fn causes_at(acted: Acted, room: Str, minute: Int) -> List<Actor> {
  previous = view_of(acted, room, minute - 1).standing()
  standing = view_of(acted, room, minute).standing()
  changed(acted, room, minute).filter(actor => {
    (before, after) = (acted.known(actor, room, minute - 1), acted.known(actor, room, minute))
    is_cause(previous, standing, actor.is_carer(), before, after)
  })
}

pub fn spare_text(acted: Acted, room: Str, minute: Int) -> Text {
  var offers = List<Text>(), possible_lenders = List<Text>(), rivals = List<Text>()
  for other in room_names.filter(name => name != room) {
    view = view_of(acted, other, minute)
    count = carers_in(view.certain) - view.needed(view.possible)
    names = view.certain.filter(actor => actor.is_carer()).map(actor => actor.label)
    choice = if count < names.size { "any {count} of " } else { "" }
    if count > 0 { offers.push("{other}: {choice}{names.join(", ")}") }
    if carers_in(view.possible) > view.needed(view.certain) { possible_lenders.push(other) }
    if count < 0 { rivals.push(other) }
  }

  if possible_lenders.is_empty() { return "nobody" }
  if offers.is_empty() {
    is_uncertain = possible_lenders.any(
      other => Actor.all.any(actor => acted.is_within_range(actor, other, minute))
    )
    why = if is_uncertain { "times uncertain" } else { "records missing" }
    return "nobody for certain ({why} in {possible_lenders.join(", ")})"
  }

  offers.join("; ")
    + if rivals.is_empty() { "" } else { " (may also be needed in {rivals.join(", ")})" }
}

pub table mark(standing: Str) -> Str {
  "definite shortfall" => "YES"
  "possible shortfall" => "maybe"
  else                 => ""
}

pub const too_few = "too few spare carers"
const cant_tell = "can't tell (records missing or times uncertain)"

// The words for each room that's definitely short in this minute, in the report's order. Each goes
// down the register for carers who haven't been sent anywhere, and whose room can still lend one.
pub fn moves_in(acted: Acted, definite: [printed.Shortfall], minute: Int) -> List<Text> {
  views = room_names.map(room => view_of(acted, room, minute))
  var sent = List<(Actor, Int)>(), words = List<Text>()
  for shortfall in definite {
    if not shortfall.span.has(minute) {
      words.push("")
      continue
    }

    room = shortfall.room
    short = view_of(acted, room, minute)
    lack = short.needed(short.possible) - carers_in(short.certain)
    var chosen = List<(Actor, Int)>()
    for actor in Actor.all.filter(each => each.is_carer() and not sent.any(one => one.0 == each)) {
      at = views.find_where(view => view.certain.has(actor)) else continue
      offered = carers_in(views[at].certain) - views[at].needed(views[at].possible)
      if chosen.size < lack and (sent + chosen).count(one => one.1 == at) < offered {
        chosen.push((actor, at))
      }
    }

    if chosen.size < lack {
      others = room_names.filter(name => name != room)
      left = others.sum(other => max(view_of(acted, other, minute).surplus_at_best(), 0))
      words.push(if left - sent.size + short.surplus_at_best() >= 0 { cant_tell } else { too_few })
    } else {
      words.push(chosen.map(((actor, at)) => "{actor.label} from {room_names[at]}").join(", "))
      sent.extend(chosen)
    }
  }

  words
}

pub fn moves_section(acted: Acted, definite: [printed.Shortfall]) -> Text {
  var text = "\nMOVES THAT WOULD HAVE HELPED\n", covered = 0, cant_tell_minutes = 0, total = 0
  if definite.is_empty() { return text + "  No definite shortfalls.\n" }
  for at, shortfall in definite {
    printed.Shortfall { room, span, .. } = shortfall
    words = List.filled_by(span.size(), i => moves_in(acted, definite, span.from + i)[at])
    var start = span.from
    for same in words.chunks_by(each => each) {
      text.add("  {room}, {time_text(start)}-{time_text(start + same.size)}: {same[0]}\n")
      start += same.size
    }

    covered += words.count(each => each.contains(" from "))
    cant_tell_minutes += words.count(each => each == cant_tell)
    total += words.size
  }

  text.add("  Minutes covered by these moves: {covered} of {total}\n")
  if cant_tell_minutes == 0 { return text }
  text + "  Minutes that the log can't settle: {cant_tell_minutes.with_commas()}\n"
}
