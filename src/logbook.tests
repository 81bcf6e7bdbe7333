import ./acted/acting { Actor, Setup, act_out, room_names, time_text }
import ./sample { day_of, log_problems }

// Those who may not be there have a question mark.
fn names_in(rebuilt: Day, room: Room, at: Str) -> Text {
  minute = clock.parse(at) else panic("the test gives a time")
  rebuilt.occupants(room, minute)
    .map(one => rebuilt.people[one.person].name + if one.presence is :maybe { "?" } else { "" })
    .join(" ")
}

test "lines may be typed in any order of time" {
  rebuilt = day_of("""
    12:00 pickup: Kavin
    16:00 leave: Malar
    7.00 Arrive babies: malar, Kavin, Nila
    09:00 feed: Kavin
    09:20 fed: Kavin
    10:00 break: Malar
    10:15 back Garden: Malar
    """)
  expect names_in(rebuilt, 0, "06:59") == ""
  expect names_in(rebuilt, 0, "07:00") == "Malar Kavin Nila"
  expect names_in(rebuilt, 0, "09:00") == "Malar Nila?"
  expect names_in(rebuilt, 0, "10:15") == "Kavin Nila?"
  expect names_in(rebuilt, 2, "10:15") == "Malar"
  expect names_in(rebuilt, 0, "23:59") == "Nila?"
}

test "entries in one minute keep their order" {
  rebuilt = day_of("07:00 arrive Babies: Malar\n07:00 move Garden: Malar")
  expect names_in(rebuilt, 0, "07:00") == "" and names_in(rebuilt, 2, "07:00") == "Malar"
}

test "every line that can't be read is reported" {
  expect log_problems("""
    7am arrive Babies: Kavin
    07:00 arrive Babies Kavin
    07:00 came Babies: Kavin
    07:00 arrive: Kavin
    07:00 arrive Kitchen: Kavin
    07:00 arrive Babies: Kevin
    07:00 arrive Babies:
    08:00 pickup Babies: Kavin
    08:00 pickup: Malar
    08:00 break: Kavin
    date: 2027-01-06
    """)
    == [
      "1: \"7am\" isn't a time such as 07:30 or 14:05",
      "2: a colon is missing",
      "3: \"came\" isn't one of arrive, move, seen, gone, break, back, leave, feed, fed, pickup",
      "4: arrive needs a room before the colon",
      "5: the register has no room called Kitchen",
      "6: the register has nobody called Kevin",
      "7: a name is missing",
      "8: pickup takes no room",
      "9: pickup is for children, and Malar is a carer",
      "10: break is for carers, and Kavin is a child",
      "12: a log covers one day, and this one already has a date",
    ]
}

test "each verb is read only for those whom it suits, and with a room only if it takes one" {
  for_anyone = ["arrive Garden", "move Garden", "seen Garden", "gone"]
  (name, their_own) = each(
    ("Malar", ["break", "back", "back Garden", "leave"]),
    ("Kavin", ["feed", "fed", "fed Garden", "pickup"]),
  )
  words = each(Verb.all).name + each("", " Garden")
  creche = register.parse(sample.register_text)
  lines = typed.lines("08:00 {words}: {name}")
  if for_anyone.has(words) or their_own.has(words) {
    expect read(creche, lines) succeeds
  } else {
    expect read(creche, lines) fails typed.Problems { .. }
  }
}

test "a time with nothing after it is refused" {
  expect log_problems("07:00") == ["1: a colon is missing"]
}

test "each person's first contradiction is reported" {
  expect log_problems("""
    07:00 arrive Babies: Kavin, Nila, Amal, Ravi, Ravi
    1:30 pickup: Kavin
    09:00 seen Garden: Nila
    09:00 move Babies: Amal
    09:00 arrive Garden: Vimal
    """)
    == [
      "1: Ravi has two entries at 07:00 that don't fit together in this order",
      "2: Kavin isn't at the crèche at 01:30: is an arrival missing, or a time wrong? "
        + "If nobody noted when they came, give the arrival a range such as 07:00-07:45",
      "3: the log has Nila in Babies at 09:00: is a move missing?",
      "4: Amal's room is already Babies at 09:00: is an earlier move missing?",
      "5: no ratio covers Vimal, who is 79 months old",
    ]
}

test "a log needs a date" {
  expect rebuild(register.parse(sample.register_text), "") fails typed.Problems { .. }
}

// Characters that take no space on the screen: soft hyphens, joiners, direction marks and the like.
const invisible_ranges: List<(u32, u32)> = [
  (0xad, 0xad),
  (0x34f, 0x34f),
  (0x61c, 0x61c),
  (0x200b, 0x200f),
  (0x202a, 0x202e),
  (0x2060, 0x2064),
  (0x2066, 0x2069),
  (0xfe00, 0xfe0f),
  (0xfeff, 0xfeff),
]

// Each pick puts one invisible character somewhere in the name.
fn disguised(name: Str, picks: [(u8, u8, u8)]) -> Text {
  var chars = name.char_list()
  for (place, range, offset) in picks {
    (first, last) = invisible_ranges[Int(range) % invisible_ranges.size]
    char = Char.of(first + u32(offset) % (last - first + 1)) else panic("it's a character")
    chars.insert(Int(place) % (chars.size + 1), char)
  }

  chars.map(char => "{char}").join("")
}

test "names that look the same are one person or one room, in both files" (
  in_register: List<(u8, u8, u8)>,
  in_log: List<(u8, u8, u8)>,
) {
  name = each("Malar", "Devi S", "கோபி", "கே\u{bbe}பி", "ශ්රියා")
  (first, second) = (disguised(name, in_register), disguised(name, in_log))
  expect register.parse("{each("carers", "rooms")}: {first}, {second}") fails typed.Problems { .. }

  creche = register.parse("rooms: Garden, {first}\ncarers: Rani, {first}")
  rebuilt = rebuild(creche, "date: 2027-01-07\n07:00 arrive {second}: {second}")
  expect names_in(rebuilt, 1, "07:00") == creche.members[1].name
}

test "a log whose lines end with a lone CR cites the line that's wrong" {
  expect log_problems("07:00 arrive Babies: Kavin\r\r08:00 pickup: Kevin")
    == ["3: the register has nobody called Kevin"]
}

test "a refusal doesn't put someone who is on a break in a room" {
  on_a_break = "07:00 arrive Babies: Malar\n10:00 break: Malar"
  expect log_problems("{on_a_break}\n11:00 {each("seen Garden", "move Babies")}: Malar")
    == ["3: the log has Malar out of Babies at 11:00: is a return missing?"]
}

test "a refusal says where the log really has someone" (
  seed: Int,
  is_careless: Bool,
  actor: Actor,
) {
  acted = act_out(Setup { seed, is_careless })
  typed_acts = acted.acts[Int(actor)].filter(act => act.is_recorded)
  for at, last in typed_acts {
    minute = last.minute + 1
    if typed_acts.get(at + 1) is some(next) and next.minute <= minute { continue }

    // Each of these needs an unrecorded way into a room.
    room = last.place.room()
    other = room_names.first_where(name => name != room) else panic("there are three rooms")
    (name, when) = (actor.label, time_text(minute))
    for words in ["seen {other}", "move {if room.is_empty() { other[..] } else { room }}"] {
      expected: Text = match last.place {
        :home => "{name} isn't at the crèche at {when}:"
        :out_of(_) => "the log has {name} out of {room} at {when}:"
        :inside(_) if words.starts_with("seen") => "the log has {name} in {room} at {when}:"
        :inside(_) => "{name}'s room is already {room} at {when}:"
      }

      problems = log_problems("{when} {words}: {name}\n{acted.log.cut('\n').1 else ""}")
      expect problems.size == 1 and problems[0].starts_with("1: {expected}")
    }
  }
}

test "just the entries before opening time are refused, each by its line" (
  seed: Int,
  is_careless: Bool,
  is_rushed: Bool,
  opening: u8,
) {
  acted = act_out(Setup { seed, is_careless, is_rushed })
  opens = Int(opening) % (acting.last_minute + 2)
  creche = register.parse("{sample.register_text}\nopens: {time_text(opens)}")
  early = acted.acts
    .flat_map(acts => acts.filter(act => act.is_recorded and act.earliest < opens))
    .sorted_by(act => act.line)
    .map(act => Problem {
      line: act.line,
      message: "{time_text(act.earliest)} is before the crèche opens at {time_text(opens)}: "
        + "is it on the 24-hour clock?",
    })

  rebuilt = rebuild(creche, acted.log) catch e {
    expect e.all == early
    return
  }

  expect early.is_empty()
  expect rebuilt == rebuild(register.parse(sample.register_text), acted.log)
}

test "a range that's badly written is refused by its line" {
  expect log_problems("""
    07:45-07:00 arrive Babies: Kavin
    07:00-7.00 arrive Babies: Kavin
    07:00- 07:45 arrive Babies: Kavin
    07:00 - 07:45 arrive Babies: Kavin
    07:00-07:15-07:45 arrive Babies: Kavin
    23:00-24:00 arrive Babies: Kavin
    -07:45 arrive Babies: Kavin
    """)
    == [
      "1: the second time in \"07:45-07:00\" must be later than the first",
      "2: the second time in \"07:00-7.00\" must be later than the first",
      "3: \"07:00-\" isn't a range such as 07:00-07:45",
      "4: \"-\" isn't one of arrive, move, seen, gone, break, back, leave, feed, fed, pickup",
      "5: \"07:00-07:15-07:45\" isn't a range such as 07:00-07:45",
      "6: \"23:00-24:00\" isn't a range such as 07:00-07:45",
      "7: \"-07:45\" isn't a time such as 07:30 or 14:05",
    ]
}

test "move, seen and gone take no range" {
  (verb, room) = each(("move", "Garden"), ("seen", "Babies"), ("gone", ""))
  expect log_problems("07:00 arrive Babies: Kavin\n08:00-08:01 {verb} {room}: Kavin")
    == ["2: {verb} needs an exact time, not a range"]
}

test "two entries overlap just if a range shares more than an end minute, in either order typed" {
  (from, until) = each((2, 2), (2, 3), (2, 4))
  start = each(1..=5)
  end = start + each(0..=4)
  arrival = clock.between(from, until).text()
  pickup = clock.between(start, end).text()
  lines = ["{arrival} arrive Babies: Kavin", "{pickup} pickup: Kavin"]
  first = each(0, 1)
  problems = log_problems("{lines[first]}\n{lines[1 - first]}").join("\n")

  is_overlap = start < until and from < end
  expect problems.contains("overlap") == is_overlap
  expect problems.is_empty() == (until <= start and (arrival != pickup or first == 0))
  if is_overlap {
    expect problems.contains("{arrival} (line {1 + first})")
    expect problems.contains("{pickup} (line {2 - first})")
  }
}
