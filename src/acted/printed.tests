// Reads a printed report back. It knows the layout, and nothing of what a report should say.
import ./acting { Actor, time_text }

// It includes `from`, and stops just before `until`.
pub data Span { from: Int, until: Int }

pub fn Span.size(self) -> Int { @until - @from }
pub fn Span.has(self, minute: Int) -> Bool { @from <= minute < @until }

pub data Shortfall {
  room: Text,
  span: Span,
  length: Text,        // as in "25 minutes"
  standing: Text,      // as in "definite shortfall"
  causes: List<Text>,  // whole lines
  rows: List<Row>,
}

pub fn Shortfall.is_definite(self) -> Bool { @standing == "definite shortfall" }

// `counts` has the children, the carers and the carers needed.
pub data Row { span: Span, counts: List<Text>, spare: Text }

pub data Offer { room: Text, count: Int, names: List<Text> }

// A line of --moves, and one of the moves that its words may name.
pub data Advice { room: Text, span: Span, words: Text }
pub data Move { carer: Actor, from: Text, to: Text }

// A room's table has a row for each change. `cells` has those that aren't blank, up to the column
// that says what changed, and `events` has each line of that column.
pub data RoomTable { title: Text, changes: List<Change> }
pub data Change { cells: List<Text>, events: List<Text> }

fn halves(text: Str, separator: Str) -> (Str, Str) {
  (before, some(after)) = text.cut_text(separator) else panic("a separator is missing")
  (before, after)
}

fn number(digits: Str) -> Int { digits.to_int() else panic("a number is missing") }

fn minute_of(text: Str) -> Int {
  (hours, minutes) = halves(text, ":")
  minute = number(hours) * 60 + number(minutes)
  expect text == time_text(minute)
  minute
}

fn span_of(text: Str) -> Span {
  (from, until) = halves(text, "-")
  Span { from: minute_of(from), until: minute_of(until) }
}

// Columns are two or more spaces apart.
fn cells_of(line: Str) -> List<Text> {
  line.split_text("  ").map(cell => "{cell.trim()}").filter(cell => not cell.is_empty())
}

// Has a child's name for each missing pickup.
pub fn missing_pickups(report: Str) -> List<Text> {
  report.lines()
    .filter(line => line.contains("): no pickup recorded"))
    .map(line => "{halves(line.trim(), " ").0}")
}

pub fn shortfalls(report: Str) -> List<Shortfall> {
  report.split_text("\n\n")
    .map(block => block.lines())
    .filter(lines => lines[0].ends_with(" shortfall"))
    .map(lines => shortfall_of(lines))
}

// The heading reads "Babies, 07:40-08:05 (25 minutes): definite shortfall". Below it are the
// causes, the names of the columns, and the rows.
fn shortfall_of(lines: [Str]) -> Shortfall {
  (room, after_room) = halves(lines[0], ", ")
  (span, after_span) = halves(after_room, " (")
  (length, standing) = halves(after_span, "): ")
  columns = lines.find_where(line => line.starts_with("  when ")) else panic("a table is missing")
  Shortfall {
    room,
    span: span_of(span),
    length,
    standing,
    causes: lines[1..columns].map(line => "{line}"),
    rows: lines[columns + 1..].map(line => row_of(line)),
  }
}

fn row_of(line: Str) -> Row {
  cells = cells_of(line)
  [when, children, carers, needed, spare] = cells[..] else panic("a row should have five cells")
  Row { span: span_of(when), counts: [children, carers, needed], spare }
}

// Reads a cell such as "Toddlers: any 1 of Malar, Devi; Garden: Rani (may also be needed in Hall)".
pub fn Row.offers(self) -> List<Offer> {
  if @spare.starts_with("nobody") { return [] }
  @spare.cut_text(" (").0.split_text("; ").map(offer => offer_of(offer))
}

fn offer_of(text: Str) -> Offer {
  (room, carers) = halves(text, ": ")
  if carers.strip_prefix("any ") is some(choice) {
    (count, names) = halves(choice, " of ")
    return Offer { room, count: number(count), names: items_of(names) }
  }

  names = items_of(carers)
  Offer { room, count: names.size, names }
}

fn items_of(list: Str) -> List<Text> { list.split_text(", ").map(item => "{item}") }

// The numbers of the log's lines that a cause or an event cites.
pub fn cited_lines(text: Str) -> List<Int> {
  text.split_text("line ").list()[1..].map(rest => number(halves(rest, ")").0))
}

// Each line reads "Babies, 07:40-08:05: Devi from Toddlers". The totals are left out.
pub fn advice(report: Str) -> List<Advice> {
  section = halves(halves(report, "MOVES THAT WOULD HAVE HELPED\n").1, "\n\n").0
  section.lines().filter(line => line.contains(", ")).map(line => {
    (room, rest) = halves(line.trim(), ", ")
    (span, words) = halves(rest, ": ")
    Advice { room, span: span_of(span), words }
  })
}

pub fn Advice.moves(self) -> List<Move> {
  if not @words.contains(" from ") { return [] }
  items_of(@words).map(move => {
    (name, from) = halves(move, " from ")
    carer = Actor.all.first_where(actor => actor.label == name) else panic("nobody has that name")
    Move { carer, from, to: @room }
  })
}

pub fn room_tables(report: Str) -> List<RoomTable> {
  halves(report, "ROOM BY ROOM\n\n").1.split_text("\n\n").map(block => room_table_of(block.lines()))
}

// An unused room has just its title. Any other has the names of the columns next, and then rows.
fn room_table_of(lines: [Str]) -> RoomTable {
  var found = RoomTable { title: lines[0], changes: [] }
  if lines.size == 1 { return found }
  for line in lines[2..] {
    var cells = cells_of(line)
    event = cells.pop() else panic("a line is blank")

    // A row goes on for as long as the first column is blank.
    if not line.starts_with("   ") { found.changes.push(Change { cells, events: [] }) }
    found.changes[found.changes.size - 1].events.push(event)
  }

  expect not found.changes.is_empty()
  found
}
