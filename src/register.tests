import random
import ./sample { register_problems }

const text = """
  Rooms: Babies, Big  Room   # Case and spacing don't matter.
  ratio under 3 years: 6 per carer
  ratio under 12 months: 4 per carer
  carers: Malar, தேவி, ශ්‍රියා
  child born 2026-01-31: Kavin S, Kayal
  """

fn role_of(name: Str, date: Str) -> ratios.Role {
  register = parse(text)
  register.role_on(register.members[register.find_member(name)], typed.date(date))
}

test "names are found whatever their case, and kept as they were typed" {
  register = parse(text)
  expect register.find_room("big room") == 1 and register.rooms[1] == "Big Room"
  expect register.find_member("KAVIN s") == 3 and register.find_member("தேவி") == 1
  expect register.members[2].name == "ශ්‍රියා"
  expect register.find_member("Kavin") fails typed.Mistake { .. }
}

test "a child changes band on their birthday, whatever order the bands are in" {
  expect parse(text).rule.whole == 12
  expect role_of("Malar", "2027-01-30") == :carer
  expect role_of("Kayal", each("2026-01-31", "2027-01-30")) == :child(3)
  expect role_of("Kayal", each("2027-01-31", "2029-01-30")) == :child(2)
}

// Whether a child who was born on that day is still under an age, such as "6 months".
fn is_under(age: Str, born: Str, date: Str) -> Bool {
  register = parse(
    "ratio under {age}: 1 per carer\nratio under 9 years: 2 per carer\nchild born {born}: Uma"
  )
  register.role_on(register.members[0], typed.date(date)) == :child(2)
}

test "in a month that lacks their day of birth, a child moves up on the 1st of the next" {
  (age, born, last_day, next_day) = each(
    ("1 year", "2024-02-29", "2025-02-28", "2025-03-01"),
    ("6 months", "2026-08-31", "2027-02-28", "2027-03-01"),
    ("6 months", "2026-08-29", "2027-02-28", "2027-03-01"),
    ("18 months", "2026-08-31", "2028-02-29", "2028-03-01"),
    ("1 month", "2026-08-31", "2026-09-30", "2026-10-01"),
  )
  expect is_under(age, born, last_day) and not is_under(age, born, next_day)
}

test "if February has their day of birth, a child moves up on it" {
  (age, born, last_day, next_day) = each(
    ("4 years", "2024-02-29", "2028-02-28", "2028-02-29"),
    ("18 months", "2026-08-29", "2028-02-28", "2028-02-29"),
    ("1 year", "2027-02-28", "2028-02-27", "2028-02-28"),
  )
  expect is_under(age, born, last_day) and not is_under(age, born, next_day)
}

test "a child who fits no band is refused" {
  expect role_of("Kayal", each("2026-01-30", "2029-01-31", "9999-12-31")) fails typed.Mistake { .. }
}

test "every bad line is reported" {
  expect register_problems("""
    rooms: A, a
    carers: Malar,
    carer: Devi
    child born 2026-01-01: devi
    child born 2026-02-30: Nila
    ratio under 1 year: 3 per carer
    ratio under 12 months: 4 per carer
    ratio under 2 weeks: 1 per carer
    ratio under 0 years: 1 per carer
    ratio under 9223372036854775807 years: 1 per carer
    ratio under 2 years: 0 per carer
    ratio under 2 years: 4294967294 per carer
    cook: Rani
    Rani
    """)
    == [
      "1: there's already a room called a",
      "2: a name is missing",
      "4: there's already someone called devi, so add an initial to tell them apart",
      "5: \"2026-02-30\" isn't a date such as 2027-01-31",
      "7: there's already a ratio for that age",
      "8: an age is in months or years",
      "9: expected an age such as 18 months or 3 years",
      "10: expected an age such as 18 months or 3 years",
      "11: expected a ratio such as 3 per carer",
      "12: the ratios are too large to add up exactly",
      "13: expected rooms, carers, child born DATE, ratio under AGE, mixed ages, opens or longest feeding visit",
      "14: a colon is missing",
    ]
}

test "just the ratios that are stricter than one for a younger age are refused, in any order" (
  seed: Int,
  drawn: List<u8>,
) {
  // These are in order of age.
  ages = ["6 months", "1 year", "18 months", "2 years", "30 months", "12 years"]
  ratios = drawn.first_items(ages.size).map(byte => 1 + Int(byte) % 4)
  var order = List.filled_by(ratios.size, at => at), rng = random.new(seed)
  rng.shuffle(edit order)

  var lines = "", expected = List<Text>()
  for at, age in order {
    lines.add("ratio under {ages[age]}: {ratios[age]} per carer\n")
    if ratios[..age].any(younger => younger > ratios[age]) {
      expected.push("{at + 1}: this ratio is stricter")
    }
  }

  expect register_problems(lines).map(problem => "{problem.cut_text(" than ").0}") == expected
}

test "a stricter ratio is reported in its place among the other bad lines" {
  expect register_problems(
    "Rani\nratio under 3 years: 3 per carer\nDevi\nratio under 1 year: 4 per carer"
  )
    == [
      "1: a colon is missing",
      "2: this ratio is stricter than the one for younger children on line 4: is an age or a ratio wrong?",
      "3: a colon is missing",
    ]
}

test "the rule for mixed ages is shares, unless one line says otherwise" {
  expect parse(text).rule.mixed_ages == :shares
  expect parse("Mixed ages: Strictest").rule.mixed_ages == :strictest
  expect register_problems("mixed ages: oldest\nmixed ages: shares")
    == ["1: mixed ages is either shares or strictest", "2: there's already a rule for mixed ages"]
}

test "the longest feeding visit is any whole number of minutes from 1 up" (minutes: clock.Length) {
  expect parse(text).longest_visit is none
  unit = each("minute", "minutes", "MINUTES")
  expect parse("Longest Feeding Visit: {minutes} {unit}").longest_visit == minutes
}

test "a longest feeding visit that can't be understood is refused, and so is a second one" {
  value = each(
    "0 minutes",
    "-5 minutes",
    "4.5 minutes",
    "45",
    "minutes",
    "1 hour",
    "45 minutes each",
    "",
    "99999999999999999999 minutes",
  )
  good = "longest feeding visit: 45 minutes"
  second = "2: there's already a longest feeding visit"
  expect register_problems("{good}\n{good}") == [second]
  expect register_problems("longest feeding visit: {value}\n{good}")
    == ["1: expected a length such as 45 minutes, with a whole number from 1 up", second]
}

test "the opening time is written as in the log" {
  expect parse(text).opens is none
  expect parse("{each("opens", "OPENS")}: {each("06:30", "6:30", "6.30")}").opens == 390
}

test "an opening time that can't be understood is refused, and so is a second one" {
  value = each("6", "6am", "24:00", "06:00-18:00", "")
  second = "2: there's already an opening time"
  expect register_problems("opens: 06:00\nopens: 06:00") == [second]
  expect register_problems("opens: {value}\nopens: 06:00")
    == ["1: \"{value}\" isn't a time such as 07:30 or 14:05", second]
}

test "a zero-width space doesn't make a second Malar" {
  expect register_problems("carers: Malar, Malar\u{200b}").size == 1
}

test "a Sinhala name is found with or without its joiner" {
  expect parse(text).find_member(parse(text).members[2].name.replace("\u{200d}", "")) == 2
}

// The words that a name is drawn from.
table Word       | typed: Str    | is_initials: Bool | is_joining: Bool {
  letter         | "M"           | true              | false
  small          | "a."          | true              | false
  two            | "M.K."        | true              | false
  unstopped      | "z.A"         | true              | false
  stop           | "."           | true              | false
  hidden_letter  | "K\u{200d}"   | true              | false
  joining        | "and"         | false             | true
  capitals       | "AND"         | false             | true
  ampersand      | "&"           | false             | true
  hidden_joining | "An\u{200c}d" | false             | true
  name           | "Perera"      | false             | false
  close          | "M.Perera"    | false             | false
  pair           | "MK"          | false             | false
  numbered       | "K1"          | false             | false
  digit          | "2"           | false             | false
  ending         | "Anand"       | false             | false
  starting       | "Andrew"      | false             | false
  unspaced       | "A&B"         | false             | false
  accented       | "É."          | false             | false
  tamil          | "க."          | false             | false
}

test "a person's name is refused just if it's only initials or joins two, and a room's never is" (
  first: Word,
  others: List<Word>,
) {
  words = [first] + others.first_items(each(0..4))
  name = words.map(word => word.typed).join(each(" ", " \u{a0}"))
  expect register_problems("rooms: Babies, {name}").is_empty()

  problems = register_problems("{each("carers", "child born 2026-01-31")}: Malar, {name}, Devi")
  if words.all(word => word.is_initials) or words.any(word => word.is_joining) {
    expect problems.size == 1 and problems[0].contains("commas separate names")
  } else {
    expect problems.is_empty()
  }
}

const line_of_each_kind: List<Text> = [
  "rooms: Babies",
  "carers: Malar",
  "child born 2026-01-31: Kavin",
  "ratio under 1 year: 3 per carer",
  "mixed ages: strictest",
  "longest feeding visit: 45 minutes",
  "opens: 06:00",
]

test "any line that's run on to the end of any other is refused" {
  (first, second) = (each(line_of_each_kind), each(line_of_each_kind))
  problems = register_problems(first + each(", ", " ", "; ", "") + second)
  expect problems.size == 1
  if first.cut(':').0 is "rooms" | "carers" | "child born 2026-01-31" {
    expect problems[0].contains("colon")
  }
}
