// Who came into a room or left it at a given minute, and how to say so.
import ./clock { Minute }
import ./day { Day, Person }
import ./trail { Presence, Room, Step }

pub data Change { person: Size, before: Presence, after: Presence }

// Whether it has how that person stood in the minute before, and how they stand in this one.
pub spec fn Change.is_of(self, today: Day, room: Room, minute: Minute) -> Bool {
  @person < today.people.size
    and @before
      == (if minute == 0 { :absent } else { today.people[@person].presence(room, minute - 1) })
    and @after == today.people[@person].presence(room, minute)
}

pub fn at(today: Day, room: Room, minute: Minute) -> List<Change> {
  claim every change: Change {
    result.has(change) == (change.is_of(today, room, minute) and change.before != change.after)
  }

  var found = List<Change>()
  for index, person in today.people {
    before: Presence = if minute == 0 { :absent } else { person.presence(room, minute - 1) }
    after = person.presence(room, minute)
    if before != after { found.push(Change { person: index, before, after }) }
  }

  found
}

// Returns a phrase for each thing that happened, such as "Kavin, Nila arrived (line 4)".
pub fn describe(today: Day, room: Room, minute: Minute, changes: [Change]) -> List<Text> {
  var names_by_event = Map<Text, List<Str>>()
  for change in changes {
    person = today.people[change.person]
    names_by_event.get_or_insert(event(today, person, room, minute), []).push(person.name)
  }

  names_by_event.map((what, names) => "{names.join(", ")} {what}")
}

fn event(today: Day, person: Person, room: Room, minute: Minute) -> Text {
  steps = person.steps.filter(
    step => step.entry.time.earliest == minute or step.entry.time.latest == minute
  )
  if not steps.is_empty() {
    return steps
      .map(step => "{recorded(today, person, room, step)} {source(step.entry, minute)}")
      .join(" and ")
  }

  last = person.steps.last_where(step => step.entry.time.latest < minute)
    else panic("a change comes from an entry, or from the gap after one")
  unrecorded(person, last)
}

// Cites an entry that starts or ends in this minute.
fn source(entry: trail.Entry, minute: Minute) -> Text {
  if entry.time.is_exact() { return "(line {entry.line})" }
  end = if minute == entry.time.earliest { "earliest" } else { "latest" }
  "at the {end} ({entry.time.text()}, line {entry.line})"
}

fn recorded(today: Day, person: Person, room: Room, step: Step) -> Text {
  place = today.rooms[step.room]
  is_here = step.room == room
  outing = person.words().outing
  match step.entry.action {
    :arrive(_) => if is_here { "arrived" } else { "arrived in {place}" }
    :move(_) => if is_here { "moved in" } else { "moved to {place}" }
    :seen(_) => if is_here { "seen here" } else { "seen in {place}" }
    :step_out => "went out for a {outing}"
    :come_back(_) => if is_here { "came back from a {outing}" } else { "came back to {place}" }
    :depart => person.words().departed
    :found_gone => "found gone"
  }
}

fn unrecorded(person: Person, step: Step) -> Text {
  words = person.words()
  after = "recorded after line {step.entry.line}"
  if step.entry.action is :step_out { return "may have come back (no return {after})" }
  if step.gap == :step_out { return "may have gone out (no {words.outing} {after})" }
  "may have left (no {words.departure} {after})"
}
