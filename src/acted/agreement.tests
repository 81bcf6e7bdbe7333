// Holds the printed report, --at and --moves to what really happened on an acted-out day.
import /src/day { Day }
import /src/findings
import /src/logbook
import /src/register
import /src/report
import /src/sample
import ./acting { Acted, Actor, Setup, act_out, last_minute, room_names, time_text }
import ./model { is_short, view_of }
import ./printed

fn rebuilt(acted: Acted) -> Day {
  rule = if acted.setup.is_strict { "strictest" } else { "shares" }
  limit = acted.setup.limit.map(minutes => "longest feeding visit: {minutes} minutes") else ""
  logbook.rebuild(register.parse("{sample.register_text}\nmixed ages: {rule}\n{limit}"), acted.log)
}

fn report_on(acted: Acted, shows_moves: Bool = false) -> Text {
  today = rebuilt(acted)
  report.whole_day(today, findings.of(today), shows_moves)
}

// The minutes of a span such as 00:05-24:00, but for those in which nothing can happen.
fn minutes_in(span: printed.Span) -> List<Int> {
  List
    .filled_by(span.size(), offset => span.from + offset)
    .filter(minute => minute <= last_minute or minute == span.until - 1)
}

// Returns the actors whom the lines name. Each line has to cite its actors' entries in this minute,
// or if they have none, their last one.
fn named_in(acted: Acted, lines: [Text], minute: Int) -> List<Actor> {
  var named = List<Actor>()
  for line in lines {
    cited = printed.cited_lines(line)
    for actor in Actor.all.filter(each => line.contains(each.label)) {
      typed = acted.acts[Int(actor)].filter(act => act.is_recorded and act.earliest <= minute)
      now = typed.filter(act => act.earliest == minute or act.latest == minute)
      expect cited
        == (if now.is_empty() { typed.last_items(1) } else { now[..] }).map(act => act.line)
      named.push(actor)
    }
  }

  named.sorted_by(actor => Int(actor))
}

// Whoever the row calls spare really was, and where it says "nobody", nobody was.
fn expect_true_offers(acted: Acted, room: Str, row: printed.Row, minute: Int) {
  for offer in row.offers() {
    present = acted.actors_in(offer.room, minute)
    expect offer.names.all(name => present.any(actor => actor.label == name and actor.is_carer()))
    expect not is_short(acted.setup, present, offer.count)
  }

  if row.spare == "nobody" {
    others = room_names.filter(name => name != room)
    expect others.all(other => is_short(acted.setup, acted.actors_in(other, minute), 1))
  }
}

test "the report agrees with what really happened" (setup: Setup) {
  acted = act_out(setup)
  text = report_on(acted)

  unrecorded = Actor.all.flat_map(actor => {
    acted.acts[Int(actor)]
      .filter(act => act.words == "pickup" and not act.is_recorded)
      .map(_ => "{actor.label}")
  })

  expect printed.missing_pickups(text).sorted() == unrecorded.sorted()

  var listed = Set<(Text, Int)>()
  has_maybes = setup.is_careless or setup.is_rushed or text.contains(" is longer than ")
  for shortfall in printed.shortfalls(text) {
    expect shortfall.is_definite() or has_maybes
    expect shortfall.causes[0].contains(" when: ")

    room = shortfall.room
    for row in shortfall.rows {
      for minute in row.span.from..min(row.span.until, last_minute + 2) {
        expect listed.add((room, minute))
        if shortfall.is_definite() { expect is_short(setup, acted.actors_in(room, minute), 0) }
        expect_true_offers(acted, room, row, minute)
      }
    }
  }

  for room in room_names {
    for minute in 0..=last_minute {
      if is_short(setup, acted.actors_in(room, minute), 0) { expect listed.has((room, minute)) }
    }
  }
}

test "the missing records are just those that were left out, and the visits that are too long" (
  setup: Setup,
) {
  acted = act_out(setup)
  text = report_on(acted)
  pickups = model.missing_section(acted, "MISSING PICKUPS", wants_pickups: true)
  others = model.missing_section(acted, "OTHER MISSING RECORDS", wants_pickups: false)
  pickup_count = pickups.count("): ").with_noun("missing pickup")
  other_count = others.count("): ").with_noun("other missing record")
  top = text.cut_text("\nROOM BY ROOM").0.cut_text("\nSHORTFALLS").0
  expect top.ends_with("\n{pickup_count}, {other_count}\n{pickups}{others}")
}

test "each shortfall has the right verdict, causes, counts and spare carers" (setup: Setup) {
  acted = act_out(setup)
  text = report_on(acted)
  listed = printed.shortfalls(text)
  for shortfall in listed {
    printed.Shortfall { room, span, length, standing, causes, rows } = shortfall
    previous = view_of(acted, room, span.from - 1).standing()
    expect length == span.size().with_noun("minute")
    expect standing == view_of(acted, room, span.from).standing() and standing != previous

    expect not causes.is_empty()
    expect causes.all(line => line.starts_with("  {model.lead_after(previous)}: "))
    expect named_in(acted, causes, span.from) == model.causes_at(acted, room, span.from)

    // The rows fill the shortfall, end to end.
    var reached = span.from
    for row in rows {
      expect row.span.from == reached
      reached = row.span.until
      for minute in minutes_in(row.span) {
        view = view_of(acted, room, minute)
        expect view.standing() == standing
        expect row.counts == view.counts() and row.spare == model.spare_text(acted, room, minute)
      }
    }

    expect reached == span.until
    expect span.until == 1440 or view_of(acted, room, span.until).standing() != standing
  }

  expect listed.map(shortfall => shortfall.span.from).is_sorted()
  tallies = ["definite shortfall", "possible shortfall"].map(
    standing => listed.count(shortfall => shortfall.standing == standing).with_noun(standing)
  )
  expect text.lines()[1] == tallies.join(", ")
}

test "a room's table has each change, with its counts and whom it's about" (setup: Setup) {
  acted = act_out(setup)
  tables = printed.room_tables(report_on(acted))
  expect tables.size == room_names.size
  for at, room in room_names {
    printed.RoomTable { title, changes } = tables[at]
    expect title == if changes.is_empty() { "{room}: nobody was recorded here." } else { room }

    minutes = List
      .filled_by(last_minute + 1, minute => minute)
      .filter(minute => not model.changed(acted, room, minute).is_empty())
    expect changes.size == minutes.size
    for row, minute in minutes {
      view = view_of(acted, room, minute)
      expected = [time_text(minute)] + view.counts() + ["{model.mark(view.standing())}"]
      expect changes[row].cells == expected.filter(cell => not cell.is_empty())
      expect named_in(acted, changes[row].events, minute) == model.changed(acted, room, minute)
    }
  }
}

test "--at names those who were there, and only those who may have been" (setup: Setup) {
  acted = act_out(setup)
  today = rebuilt(acted)
  found = findings.of(today)
  pickups = model.missing_section(acted, "MISSING PICKUPS IN THE WHOLE DAY", wants_pickups: true)
  for step in 0..=last_minute + 1 {
    minute = if step > last_minute { 1439 } else { step }
    expect report.one_minute(today, found, minute) == model.one_minute(acted, minute) + pickups
    for room in room_names {
      view = view_of(acted, room, minute)
      present = acted.actors_in(room, minute)
      expect view.certain.all(actor => present.has(actor))
      expect present.all(actor => view.possible.has(actor))
    }
  }
}

test "--moves adds just its section, and names the first spare carers who are left" (setup: Setup) {
  acted = act_out(setup)
  today = rebuilt(acted)
  found = findings.of(today)
  plain = report.whole_day(today, found)
  definite = printed.shortfalls(plain).filter(shortfall => shortfall.is_definite())
  section = model.moves_section(acted, definite)
  expect report.whole_day(today, found, shows_moves: true)
    == plain.replace("\nROOM BY ROOM\n", "{section}\nROOM BY ROOM\n")
}

test "had the carers really made all the printed moves, no room in them would have been short" (
  setup: Setup,
) {
  acted = act_out(setup)
  all_advice = printed.advice(report_on(acted, shows_moves: true))
  for minute in 0..=last_minute {
    moved = all_advice.filter(advice => advice.span.has(minute)).flat_map(advice => advice.moves())
    expect Set.of(moved.map(move => move.carer)).size == moved.size
    for one in moved {
      expect one.carer.is_carer() and acted.actors_in(one.from, minute).has(one.carer)
      for room in [one.from, one.to] {
        stayed =
          acted.actors_in(room, minute).filter(each => not moved.any(move => move.carer == each))
        came = moved.filter(move => move.to == room).map(move => move.carer)
        expect not is_short(setup, stayed + came, 0)
      }
    }
  }
}

test "where --moves says too few, all the carers who really were left wouldn't have been enough" (
  setup: Setup,
) {
  acted = act_out(setup)
  all_advice = printed.advice(report_on(acted, shows_moves: true))
  for minute in 0..=last_minute {
    var left = room_names.sum(room => model.really_spare(setup, acted.actors_in(room, minute)))
    for advice in all_advice.filter(each => each.span.has(minute)) {
      if advice.words == model.too_few {
        expect is_short(setup, acted.actors_in(advice.room, minute), -left)
      }

      left -= advice.moves().size
    }
  }
}

test "the acted-out days have two short rooms that want the same carer" {
  expect List.filled_by(20, seed => act_out(Setup { seed })).any(acted => {
    definite = printed.shortfalls(report_on(acted)).filter(shortfall => shortfall.is_definite())
    List.filled_by(last_minute, minute => minute).any(minute => {
      model.moves_in(acted, definite, minute)
        != definite.flat_map(alone => model.moves_in(acted, [alone], minute))
    })
  })
}
