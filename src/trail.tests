import ./clock { between, exactly }

// Entries are ten minutes apart, from minute 10.
fn entries_of(actions: [Action]) -> List<Entry> {
  List.filled_by(actions.size, at => Entry {
    time: exactly(10 * (at + 1)),
    action: actions[at],
    line: at + 1,
  })
}

fn gaps_of(actions: [Action]) -> List<Gap?> {
  follow(entries_of(actions), none).map(step => step.gap)
}

test "a complete day has no gaps, and each entry takes effect in its own minute" {
  steps = follow(entries_of([:arrive(0), :move(1), :step_out, :come_back(none), :depart]), none)
  expect steps.all(step => step.gap is none)
  expect whereabouts(steps, each(0, 9, 30, 39, 50, 1439)) == :in_no_room
  expect whereabouts(steps, each(10, 19)) == :certain(0)
  expect whereabouts(steps, each(20, 29, 40, 49)) == :certain(1)
}

test "someone may come back to another room" {
  steps = follow(entries_of([:arrive(0), :step_out, :come_back(1), :depart]), none)
  expect whereabouts(steps, 30) == :certain(1)
}

test "with no departure, the doubt runs from the last sighting to the end of the day" {
  steps = follow(entries_of([:arrive(0), :seen(0)]), none)
  expect whereabouts(steps, each(10, 20)) == :certain(0)
  expect whereabouts(steps, each(21, 1439)) == :maybe(0)
}

test "being found gone ends the doubt, but the departure is still missing" {
  steps = follow(entries_of([:arrive(0), :found_gone]), none)
  expect steps[0].gap == :departure
  expect whereabouts(steps, 19) == :maybe(0) and whereabouts(steps, 20) == :in_no_room
}

test "a second arrival leaves a range in the first room only" {
  steps = follow(entries_of([:arrive(0), :arrive(1), :depart]), none)
  expect steps[0].gap == :departure
  expect whereabouts(steps, 19) == :maybe(0) and whereabouts(steps, 20) == :certain(1)
}

test "either end of stepping out may be missing" {
  expect gaps_of([:arrive(0), :come_back(none), :depart])[0] == :step_out
  expect gaps_of([:arrive(0), :step_out, each(:depart, :step_out, :seen(0), :move(1))])[1]
    == :come_back
  expect gaps_of([:arrive(0), :step_out])[1] == :departure

  steps = follow(entries_of([:arrive(0), :step_out, :depart]), none)
  expect whereabouts(steps, 20) == :in_no_room and whereabouts(steps, 21) == :maybe(0)
}

test "an outing over its limit is in doubt in the room that was left, until the return" {
  entries = entries_of([:arrive(0), :step_out, :come_back(1), :depart])
  expect follow(entries, each(10, Int.max_value())).all(step => step.gap is none)

  steps = follow(entries, 9)
  expect steps.filter_map(step => step.gap) == [:longer_than(9)]
  expect whereabouts(steps, 20) == :in_no_room and whereabouts(steps, 30) == :certain(1)
  expect whereabouts(steps, each(21, 29)) == :maybe(0)
}

test "an entry that needs an unrecorded way into a room is refused" {
  action: Action = each(:move(1), :seen(0), :step_out, :come_back(0), :depart, :found_gone)
  expect gaps_of([action]) fails Conflict { reason: :not_arrived, .. }
  expect gaps_of([:arrive(0), :depart, action]) fails Conflict { reason: :not_arrived, .. }
  expect gaps_of([:arrive(0), :seen(1)]) fails Conflict { reason: :missing_move(0), .. }
  expect gaps_of([:arrive(0), :move(0)]) fails Conflict { reason: :already_there(0), .. }
}

test "nobody arrives in two rooms in one minute" {
  first = Entry { time: exactly(10), action: :arrive(0), line: 1 }
  expect follow(
    [first, Entry { time: exactly(10), action: :arrive(1), line: 2 }],
    none,
  ) fails Conflict { reason: :same_minute, .. }
}

// Each entry is given as its earliest minute, its latest and its action.
fn follow_ranges(timed: [(Minute, Minute, Action)], longest_outing: Length? = none) -> List<Step> {
  entries = timed.map(((earliest, latest, action)) => Entry {
    time: between(earliest, latest),
    action,
    line: 1,
  })

  follow(entries, longest_outing)
}

test "a range is in doubt until its last minute, and then takes effect" {
  steps = follow_ranges([
    (10, 15, :arrive(0)),
    (20, 25, :step_out),
    (30, 35, :come_back(1)),
    (40, 45, :depart),
  ])
  expect steps.all(step => step.gap is none)
  expect [9, 25, 29, 45].all(minute => whereabouts(steps, minute) == :in_no_room)
  expect [10, 14, 20, 24].all(minute => whereabouts(steps, minute) == :maybe(0))
  expect [15, 19].all(minute => whereabouts(steps, minute) == :certain(0))
  expect [30, 34, 40, 44].all(minute => whereabouts(steps, minute) == :maybe(1))
  expect [35, 39].all(minute => whereabouts(steps, minute) == :certain(1))
}

test "a range is in doubt in its first minute, even if the entry before it is in that minute" {
  steps = follow_ranges([(each(5, 10), 10, :arrive(0)), (10, 20, :depart)])
  expect whereabouts(steps, 10) == :maybe(0)
}

test "a range that a gap follows doesn't vouch for its last minute, but a sighting then does" {
  expect whereabouts(follow_ranges([(10, 20, :arrive(0))]), 20) == :maybe(0)
  expect whereabouts(follow_ranges([(10, 20, :arrive(0)), (20, 20, :seen(0))]), 20) == :certain(0)
}

test "an outing is too long if it could have been, even if its two ends share a minute" {
  timed: List<(Minute, Minute, Action)> = [
    (0, 0, :arrive(0)),
    (10, 20, :step_out),
    (each(20, 25), 30, :come_back(none)),
  ]
  expect follow_ranges(timed, 20)[1].gap is none

  steps = follow_ranges(timed, 19)
  expect steps[1].gap == :longer_than(19)
  expect whereabouts(steps, each(10..30)) == :maybe(0)
}

test "no record goes missing in a minute that a range shares" {
  expect follow_ranges([
    (each(5, 10), 10, :arrive(0)),
    (10, each(10, 15), each(:arrive(0), :come_back(none))),
  ]) fails Conflict { reason: :same_minute, .. }
}

test "an overlap is refused as one, and not as the contradiction that it makes" {
  expect follow_ranges([(10, 20, :step_out), (15, each(15, 20, 25), :arrive(0))]) fails Conflict {
    reason: :overlaps(_),
    ..,
  }
}

test "a range can't end a gap in another room" {
  before: Action = each(:seen(0), :step_out)
  room: Room = each(0, 1)
  timed: List<(Minute, Minute, Action)> = [
    (0, 0, :arrive(0)),
    (10, 10, before),
    (20, 30, each(:arrive(room), :come_back(room))),
  ]
  if room == 0 {
    expect whereabouts(follow_ranges(timed, 19), each(11, 20, 29)) == :maybe(0)
  } else {
    expect follow_ranges(timed, 19) fails Conflict { reason: :two_rooms(0, 1), .. }
  }
}
