// What the register and the log share: lines of the form `some words: a value`, and lists of names.
import printf
import time
import unicode
import ./clock

// Something wrong with a line, before it's known which line.
pub data Mistake { message: Text }

pub data Problem { line: Size?, message: Text }

// Everything that's wrong with a file, so that it can all be mended at once.
pub data Problems { all: List<Problem> }

// `content` is private, so that a reader can only get it from `text`, which checks it.
pub type Line { pub readonly number: Size, content: Text }

// Returns the line with no comment, and single spaces between its words. A # that's still in it may
// have been meant as a comment or as part of a name, so it's taken as neither.
pub fn Line.text(self) -> Str {
  if @content.has('#') {
    fail mistake(
      "a name or an entry can't have a # in it. "
        + "To start a comment, put # first on its line, or leave a space on each side of it"
    )
  }

  @content
}

pub fn mistake(message: Str) -> Mistake { Mistake { message } }

// Returns the lines that aren't blank.
pub fn lines(text: Str) -> List<Line> {
  claim every i in 0..result.size {
    every j in 0..i { result[j].number <= result[i].number }
  }

  // None is skipped.
  claim every at, line in numbered_lines(text) {
    every piece in shown_lines(line) {
      content(piece).is_empty()
        or any kept in result { kept.number == at + 1 and kept.content == content(piece) }
    }
  }

  var found = List<Line>()
  for at, line in numbered_lines(text) {
    for piece in shown_lines(line) {
      words = content(piece)
      if not words.is_empty() { found.push(Line { number: at + 1, content: words }) }
    }
  }

  found
}

// Invisible characters are dropped, except for the joiners that shape Sinhala and Tamil letters.
fn content(line: Str) -> Text {
  shown = words_without(without_comment(line), char => {
    unicode.is_default_ignorable(char) and char is not '\u{200c}' | '\u{200d}'
  })

  printf.replace_control_chars(shown)
}

// A comment runs to the end of its line. It's cut from the line as typed, so that the names before
// it keep their joiners.
fn without_comment(line: Str) -> Str {
  (before_hash, some(_)) = line.cut('#') else return line
  if first_hash_starts_comment(line) { before_hash } else { line }
}

// It does if it's first on the line or alone as a word. That goes by how the line looks, since the
// typist can't see an invisible character beside the #.
fn first_hash_starts_comment(line: Str) -> Bool {
  shown = words_without(line, unicode.is_default_ignorable)
  shown.starts_with("#") or shown.words().first_where(word => word.has('#')) == "#"
}

// Two names have the same key if they differ only in capitals, spacing or what can't be seen.
pub fn name_key(name: Str) -> Text {
  unicode.name_key(words_without(name, unicode.is_default_ignorable))
}

// Returns the words that are left, with single spaces between them.
fn words_without(text: Str, is_dropped: fn(Char) -> Bool) -> Text {
  unicode.words(unicode.split_where(text, is_dropped).join("")).join(" ")
}

// A line that has a number of its own ends with LF, CR LF or a lone CR.
fn numbered_lines(text: Str) -> List<Text> {
  text.replace("\r\n", "\n").replace("\r", "\n").lines().map(line => "{line}")
}

// An editor may start a new line at any of these, so a comment mustn't hide what follows one.
fn shown_lines(line: Str) -> List<Str> {
  unicode.split_where(line, char => char is '\u{b}' | '\u{c}' | '\u{85}' | '\u{2028}' | '\u{2029}')
}

// Splits `some words: a value` into the words and the value.
pub fn split(text: Str) -> (Str, Str) {
  (head, some(value)) = text.cut(':') else fail mistake("a colon is missing")
  (head.trim(), value.trim())
}

pub fn names(list: Str) -> List<Str> {
  claim if succeeds { result.size == list.parts(',').size }
  claim if succeeds {
    every at, name in result { name == list.parts(',')[at].trim() and name.size > 0 }
  }

  found = list.split(',').map(name => name.trim())
  if found.any(name => name.is_empty()) { fail mistake("a name is missing") }
  found
}

pub fn date(text: Str) -> time.Date {
  time.Date.read(text) else fail mistake("\"{text}\" isn't a date such as 2027-01-31")
}

pub fn time_of_day(text: Str) -> clock.Minute {
  clock.parse(text) else fail mistake("\"{text}\" isn't a time such as 07:30 or 14:05")
}

// Reads a time, or a range such as 07:00-07:45.
pub fn time_or_range(text: Str) -> clock.Time {
  (first, rest) = text.cut('-')
  (some(earliest), some(second)) =
    (clock.parse(first), rest) else return clock.exactly(time_of_day(text))
  latest = clock.parse(second) else fail mistake("\"{text}\" isn't a range such as 07:00-07:45")
  if latest <= earliest {
    fail mistake("the second time in \"{text}\" must be later than the first")
  }

  clock.between(earliest, latest)
}

// Fails if there are any problems, and lists them in the order of their lines.
pub fn refuse_any(problems: [Problem]) {
  if not problems.is_empty() {
    fail Problems { all: problems.sorted_by(problem => problem.line else 0) }
  }
}

expect lines("\u{feff}a \t b # c\r\n\n # d\re").map(line => (line.number, line.content))
  == [(1, "a b"), (4, "e")]

expect lines("\u{feff} #a #1\nb # twins #1 and #2\nc #\nd #1 # e").map(line => line.content)
  == ["b", "c", "d #1 # e"]

test "a comment ends at any line break that an editor may show" {
  line_break = each("\r", "\u{b}", "\u{c}", "\u{85}", "\u{2028}", "\u{2029}")
  second = if line_break == "\r" { 2 } else { 1 }
  expect lines("a # b{line_break}c").map(line => (line.number, line.content))
    == [(1, "a"), (second, "c")]
}

test "a line's number is its place in the file, however each line ends" (typed: List<(u8, u8)>) {
  var text = "", expected = List<(Size, Text)>()
  for at, (kind, ending) in typed {
    line = ["a", " ", "# b"][kind % 3]
    text.add(line + ["\n", "\r\n", "\r"][ending % 3])
    if line == "a" { expected.push((at + 1, line)) }
  }

  expect lines(text).map(line => (line.number, line.content)) == expected
}

test "two times are a range just if the second is later" (
  earliest: clock.Minute,
  other: clock.Minute,
) {
  latest = each(other, earliest, min(earliest + 1, 1439))
  text = "{clock.format(earliest)}-{clock.format(latest)}"
  if earliest < latest {
    expect time_or_range(text) == clock.between(earliest, latest)
  } else {
    expect time_or_range(text) fails Mistake { .. }
  }
}
