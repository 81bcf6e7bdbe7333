// Writes up a day for the supervisor.
import unicode
import ./changes
import ./clock { Minute, minutes_in_day }
import ./cover
import ./day { Day }
import ./findings { Findings }
import ./missing { Missing }
import ./moves { Advice, Outcome }
import ./ratios { Range, Staffing }
import ./shortfalls { Shortfall }
import ./spans { Span }
import ./trail { Room }

pub fn whole_day(today: Day, found: Findings, shows_moves: Bool = false) -> Text {
  proved require every shortfall in found.shortfalls { shortfall.is_of(today) }

  var text = "Carers and children on {today.date}\n"
  text.add(summary(found))
  text.add(missing_section(today, "MISSING PICKUPS", found.missing_pickups))
  text.add(missing_section(today, "OTHER MISSING RECORDS", found.other_missing))
  if not found.shortfalls.is_empty() { text.add("\nSHORTFALLS\n") }
  surveys = cover.surveys(today)
  for shortfall in found.shortfalls { text.add(shortfall_section(today, surveys, shortfall)) }
  if shows_moves {
    text.add(moves_section(today, moves.advise(today, surveys, found.shortfalls)))
  }

  text.add("\nROOM BY ROOM\n")
  for room in 0..today.rooms.size { text.add(room_section(today, room)) }
  text
}

// Names everyone in each room at one minute. Missing pickups are listed whatever the minute.
pub fn one_minute(today: Day, found: Findings, minute: Minute) -> Text {
  var text = "Carers and children on {today.date} at {clock.format(minute)}\n"
  for room, name in today.rooms {
    staffing = today.staffing(room, minute)
    text.add(
      "\n{name}: {standing(staffing.verdict())} (carers needed: {range_text(staffing.needed)})\n"
    )
    occupants = today.occupants(room, minute)
    text.add(name_line(today, "carers", occupants.filter(one => one.is_carer())))
    text.add(name_line(today, "children", occupants.filter(one => not one.is_carer())))
  }

  text + missing_section(today, "MISSING PICKUPS IN THE WHOLE DAY", found.missing_pickups)
}

table standing(verdict: ratios.Verdict) -> Str {
  :met      => "meets its ratio"
  :possible => "possible shortfall"
  :definite => "definite shortfall"
}

fn name_line(today: Day, label: Str, occupants: [ratios.Occupant]) -> Text {
  if occupants.is_empty() { return "  {label}: none\n" }
  names = occupants.map(
    one => today.people[one.person].name + if one.presence is :maybe { " (maybe)" } else { "" }
  )
  "  {label}: {names.join(", ")}\n"
}

fn summary(found: Findings) -> Text {
  pickups = found.missing_pickups.size.with_noun("missing pickup")
  others = found.other_missing.size.with_noun("other missing record")
  "{tally(found, :definite)}, {tally(found, :possible)}\n{pickups}, {others}\n"
}

fn tally(found: Findings, verdict: ratios.Verdict) -> Text {
  found.shortfalls
    .count(shortfall => shortfall.verdict == verdict)
    .with_noun("{verdict.name} shortfall")
}

fn missing_section(today: Day, title: Str, records: [Missing]) -> Text {
  if records.is_empty() { return "" }
  "\n{title}\n" + records.map(record => "  {missing_text(today, record)}\n").join("")
}

fn missing_text(today: Day, record: Missing) -> Text {
  person = today.people[record.person]
  words = person.words()
  problem = match record.step.gap else panic("a record is only missing at a gap") {
    :departure => unrecorded_text(record, words.departure)
    :step_out => unrecorded_text(record, "start of a {words.outing}")
    :come_back => unrecorded_text(record, "return from a {words.outing}")
    :longer_than(limit) => too_long_text(record, words.outing, limit)
  }

  "{person.name} ({today.rooms[record.step.room]}): {problem}"
}

fn unrecorded_text(record: Missing, what: Str) -> Text {
  last = record.step.entry.citation()
  match record.next {
    some(next) => "no {what} recorded between {last} and {next.citation()}."
    none => "no {what} recorded after {last}. May still be there."
  }
}

fn too_long_text(record: Missing, outing: Str, limit: clock.Length) -> Text {
  start = record.step.entry
  end = record.next else panic("an outing with a length has an end")
  shortest = end.time.earliest - start.time.latest
  verb = if shortest > limit { "is" } else { "may be" }
  "{outing} from {start.citation()} to {end.citation()} {verb} longer than "
    + "{limit.with_noun("minute")}. Records may be missing."
}

fn shortfall_section(today: Day, surveys: [cover.Survey], shortfall: Shortfall) -> Text {
  proved require cover.are_surveys_of(today, surveys), shortfall.is_of(today)

  Shortfall { room, span, verdict } = shortfall
  length = span.size().with_noun("minute")
  var text = "\n{today.rooms[room]}, {span_text(span)} ({length}): {verdict.name} shortfall\n"
  lead = cause_lead(shortfall.verdict_before(today))
  for cause in changes.describe(today, room, span.from, shortfall.causes(today)) {
    text.add("  {lead}: {cause}\n")
  }

  rows = cover.stretches(today, surveys, shortfall).map(stretch => cover_row(today, room, stretch))
  text + indented_table(["when", "children", "carers", "needed", "spare in another room"], rows)
}

// A row calls carers spare, so it's only made from a stretch that's true in all its minutes.
fn cover_row(today: Day, room: Room, stretch: cover.Stretch) -> List<Text> {
  proved require cover.holds_throughout(today, room, stretch)

  [span_text(stretch.span)] + counts(stretch.cover.staffing) + [cover_text(today, stretch.cover)]
}

fn cover_text(today: Day, found: cover.Cover) -> Text {
  if found.offers.is_empty() {
    if found.possible_lenders.is_empty() { return "nobody" }
    why = if found.are_times_uncertain { "times uncertain" } else { "records missing" }
    return "nobody for certain ({why} in {room_names(today, found.possible_lenders)})"
  }

  offers = found.offers.map(offer => offer_text(today, offer)).join("; ")
  if found.rivals.is_empty() { return offers }
  "{offers} (may also be needed in {room_names(today, found.rivals)})"
}

fn offer_text(today: Day, offer: cover.Offer) -> Text {
  names = offer.carers.map(carer => today.people[carer].name).join(", ")
  choice = if offer.count < offer.carers.size { "any {offer.count} of " } else { "" }
  "{today.rooms[offer.room]}: {choice}{names}"
}

fn room_names(today: Day, rooms: [Room]) -> Text { rooms.map(room => today.rooms[room]).join(", ") }

table cause_lead(verdict_before: ratios.Verdict) -> Str {
  :met      => "Began when"
  :possible => "Became definite when"
  :definite => "No longer definite when"
}

fn moves_section(today: Day, all_advice: [Advice]) -> Text {
  var text = "\nMOVES THAT WOULD HAVE HELPED\n"
  if all_advice.is_empty() { return text + "  No definite shortfalls.\n" }
  for advice in all_advice {
    text.add(
      "  {today.rooms[advice.room]}, {span_text(advice.span)}: {moves_text(today, advice)}\n"
    )
  }

  total = all_advice.sum(advice => advice.span.size())
  covered = minutes_where(all_advice, outcome => outcome is :covered(_))
  text.add("  Minutes covered by these moves: {covered.with_commas()} of {total.with_commas()}\n")
  cant_tell = minutes_where(all_advice, outcome => outcome is :cant_tell)
  if cant_tell > 0 {
    text.add("  Minutes that the log can't settle: {cant_tell.with_commas()}\n")
  }

  text
}

fn minutes_where(all_advice: [Advice], is_counted: fn(Outcome) -> Bool) -> Int {
  all_advice.sum(advice => if is_counted(advice.outcome) { advice.span.size() } else { 0 })
}

fn moves_text(today: Day, advice: Advice) -> Text {
  match advice.outcome {
    :covered(chosen) =>
      chosen.map(move => "{today.people[move.carer].name} from {today.rooms[move.from]}").join(", ")
    :cant_tell => "can't tell (records missing or times uncertain)"
    :too_few => "too few spare carers"
  }
}

fn span_text(span: Span) -> Text { "{clock.format(span.from)}-{clock.format(span.until)}" }

// A row for each minute in which someone came or went. It holds until the next row.
fn room_section(today: Day, room: Room) -> Text {
  var rows = List<List<Text>>()
  for minute in 0..minutes_in_day {
    changed = changes.at(today, room, minute)
    if changed.is_empty() { continue }
    staffing = today.staffing(room, minute)
    events = changes.describe(today, room, minute, changed)
    rows.push(
      [clock.format(minute)] + counts(staffing) + [short_mark(staffing.verdict()), events[0]]
    )
    for event in events[1..] { rows.push(["", "", "", "", "", event]) }
  }

  if rows.is_empty() {
    is_used = today.people.any(person => person.steps.any(step => step.room == room))
    why = if is_used { "stayed here for as long as a minute" } else { "was recorded here" }
    return "\n{today.rooms[room]}: nobody {why}.\n"
  }

  "\n{today.rooms[room]}\n"
    + indented_table(["from", "children", "carers", "needed", "short?", "what changed"], rows)
}

table short_mark(verdict: ratios.Verdict) -> Str {
  :met      => ""
  :possible => "maybe"
  :definite => "YES"
}

fn counts(staffing: Staffing) -> List<Text> {
  [range_text(staffing.children), range_text(staffing.carers), range_text(staffing.needed)]
}

fn range_text(range: Range) -> Text {
  if range.least == range.most { "{range.least}" } else { "{range.least}-{range.most}" }
}

// Names go in the last column, since terminals disagree on the width of Tamil and Sinhala letters.
fn indented_table(take heading: List<Text>, take rows: List<List<Text>>) -> Text {
  rows.insert(0, heading)
  unicode.format_table(rows, []).lines().map(line => "  {line}\n").join("")
}
