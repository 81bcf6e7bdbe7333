// Writes up a day for the supervisor.
import unicode
import ./changes
import ./clock { minutes_in_day }
import ./day { Day }
import ./ratios { Range, Staffing }
import ./trail { Room }

pub fn whole_day(today: Day) -> Text {
  var text = "Carers and children on {today.date}\n"
  text.add("\nROOM BY ROOM\n")
  for room in 0..today.rooms.size { text.add(room_section(today, room)) }
  text
}

// A row for each minute in which someone came or went. It holds until the next row.
fn room_section(today: Day, room: Room) -> Text {
  var rows = List<List<Text>>()
  for minute in 0..minutes_in_day {
    changed = changes.at(today, room, minute)
    if changed.is_empty() { continue }
    staffing = ratios.staffing(today.rule, today.occupants(room, minute))
    events = changes.describe(today, room, minute, changed)
    rows.push(
      [clock.format(minute)] + counts(staffing) + [short_mark(staffing.verdict()), events[0]]
    )
    for event in events[1..] { rows.push(["", "", "", "", "", event]) }
  }

  if rows.is_empty() { return "\n{today.rooms[room]}: nobody was recorded here.\n" }
  "\n{today.rooms[room]}\n"
    + indented_table(["from", "children", "carers", "needed", "short?", "what changed"], rows)
}

table short_mark(verdict: ratios.Verdict) -> Str {
  :met      => ""
  :possible => "maybe"
  :definite => "YES"
}

fn counts(staffing: Staffing) -> List<Text> {
  [range_text(staffing.children), range_text(staffing.carers), range_text(staffing.needed)]
}

fn range_text(range: Range) -> Text {
  if range.least == range.most { "{range.least}" } else { "{range.least}-{range.most}" }
}

// Names go in the last column, since terminals disagree on the width of Tamil and Sinhala letters.
fn indented_table(take heading: List<Text>, take rows: List<List<Text>>) -> Text {
  rows.insert(0, heading)
  unicode.format_table(rows, []).lines().map(line => "  {line}\n").join("")
}
