// Times of day, counted in minutes since midnight.

pub const minutes_in_day = 24 * 60

pub type Minute = Int where 0 <= it < minutes_in_day

// How long something lasts, in minutes.
pub type Length = Int where it >= 1

// A large day spends most of its time searching entries, so their size sets its speed.
pub type SmallMinute = u16 where it < minutes_in_day

// When something happened: in one of these minutes, ends included. It's a range unless they're
// equal.
pub data Time { earliest: SmallMinute, latest: SmallMinute } where earliest <= latest

// An exact time comes before a range that starts in its minute, and after one that ends in it.
Time is Ordered

pub fn between(earliest: Minute, latest: Minute) -> Time {
  require earliest <= latest

  Time { earliest: u16(earliest), latest: u16(latest) }
}

pub fn exactly(minute: Minute) -> Time { between(minute, minute) }

pub fn Time.is_exact(self) -> Bool { @earliest == @latest }

// Whether it may have happened by then, and may not. By the latest minute it has.
pub fn Time.is_pending_at(self, minute: Minute) -> Bool { @earliest <= minute < @latest }

pub fn Time.text(self) -> Text {
  if @is_exact() { format(@earliest) } else { "{format(@earliest)}-{format(@latest)}" }
}

// Reads a time on the 24-hour clock, such as 07:30, 7:30 or 7.30.
pub fn parse(text: Str) -> Minute? {
  (hour_digits, rest) = if text.has('.') { text.cut('.') } else { text.cut(':') }
  minute_digits = try rest
  if hour_digits.size > 2 or minute_digits.size != 2 { return none }
  hour = try hour_digits.parse_digits(10)
  minute = try minute_digits.parse_digits(10)
  if hour >= 24 or minute >= 60 { return none }
  Minute.of(hour * 60 + minute)
}

// Reads a length such as 45 minutes.
pub fn parse_length(text: Str) -> Length? {
  (digits, unit) = text.cut(' ')
  if (try unit).lower_ascii() is not "minute" | "minutes" { return none }
  Length.of(try digits.to_int())
}

// The end of the day is shown as 24:00.
pub fn format(minute: Int) -> Text { "{(minute / 60).zero_pad(2)}:{(minute % 60).zero_pad(2)}" }

expect parse("7.30") == 450 and parse("7:30") == 450 and parse("23:59") == 1439
expect parse(each("24:00", "07:60", "7:3", "007:30", "730", ":30", "-1:30", "7:30pm", "")) is none
expect format(450) == "07:30" and format(minutes_in_day) == "24:00"

expect exactly(450).text() == "07:30" and between(420, 465).text() == "07:00-07:45"

expect exactly(420) < between(420, 465) < exactly(465)

test "a time reads back as it's shown" (minute: Minute) { expect parse(format(minute)) == minute }
