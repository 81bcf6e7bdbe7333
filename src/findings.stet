// All that the supervisor should look into.
part proofs/findings

import ./clock
import ./day { Day, Person }
import ./logbook
import ./missing { Missing }
import ./ratios
import ./register { Register }
import ./shortfalls { Shortfall }
import ./trail { Entry }
import ./typed

pub data Findings {
  shortfalls: List<Shortfall>,
  missing_pickups: List<Missing>,
  other_missing: List<Missing>,
}

spec fn lacks_pickup(one: Person, at: Int) -> Bool {
  one.role is :child(_) and trail.lacks_departure(one.entries(), at)
}

spec fn lacks_other_record(one: Person, at: Int) -> Bool {
  trail.lacks_record(one.entries(), at, one.longest_outing) and not lacks_pickup(one, at)
}

pub fn of(today: Day) -> Findings {
  // Every missing record is flagged, and a child's departure as a missing pickup.
  claim every person, one in today.people {
    every at in 0..one.steps.size {
      if lacks_pickup(one, at) {
        any record in result.missing_pickups { record.is_after(today, person, at) }
      }
    }
  }

  claim every person, one in today.people {
    every at in 0..one.steps.size {
      if lacks_other_record(one, at) {
        any record in result.other_missing { record.is_after(today, person, at) }
      }
    }
  }

  // Whatever is flagged is really missing.
  claim every record in result.missing_pickups {
    record.person < today.people.size and any at in 0..today.people[record.person].steps.size {
      record.is_after(today, record.person, at) and lacks_pickup(today.people[record.person], at)
    }
  }

  claim every record in result.other_missing {
    record.person < today.people.size and any at in 0..today.people[record.person].steps.size {
      record.is_after(today, record.person, at)
        and lacks_other_record(today.people[record.person], at)
    }
  }

  // Every minute in which a room was short, or may have been, is in a shortfall.
  claim every room in 0..today.rooms.size {
    every minute in 0..clock.minutes_in_day {
      if today.staffing(room, minute).verdict() != :met {
        any listed in result.shortfalls { listed.includes(room, minute) }
      }
    }
  }

  // A shortfall's verdict holds for each of its minutes.
  claim every listed in result.shortfalls { listed.is_of(today) }

  var found = List<Shortfall>()
  for room in 0..today.rooms.size { found.append(shortfalls.in_room(today, room)) }
  records = missing.records(today)
  Findings {
    shortfalls: found.sorted_by(shortfall => shortfall.span.from),
    missing_pickups: records.filter(record => record.is_pickup(today)),
    other_missing: records.filter(record => not record.is_pickup(today)),
  }
}

pub fn Findings.is_empty(self) -> Bool {
  @shortfalls.is_empty() and @missing_pickups.is_empty() and @other_missing.is_empty()
}

// The harm, from the log's own lines to the list: a child arrives, no line has them picked up then
// or later, and yet they aren't flagged.
pub proof fn no_child_is_forgotten(creche: Register, text: Str, child: Size, arrival: Entry) {
  spec lines = typed.lines(text)

  require child < creche.members.size, creche.members[child].born is not none
  require arrival.action is :arrive(_),
    any line in lines { logbook.says(creche, line, child, arrival) }
  require every line in lines {
    every entry: Entry {
      if logbook.says(creche, line, child, entry) and entry.action is :depart {
        entry.time < arrival.time
      }
    }
  }

  claim if logbook.rebuild(creche, text) returns today {
    any record in of(today).missing_pickups {
      today.people[record.person].name == creche.members[child].name
        and record.step.entry.time >= arrival.time
    }
  }

  if logbook.rebuild(creche, text) returns today {
    if today.people.find_where(one => one.name == creche.members[child].name) is some(person) {
      spec one = today.people[person]

      // The day has them as a child, so the departure that they lack is a pickup.
      prove one.role is :child(_)
      prove one.entries().has(arrival)
      if one.entries().find(arrival) is some(from) {
        trail.a_stay_ends_or_lacks_departure(one.entries(), from)
      }
    }
  }
}

// The harm of an afternoon time that's read as the night: a report is made, in which someone counts
// before the crèche has opened.
pub proof fn nobody_counts_before_opening(
  creche: Register,
  text: Str,
  room: trail.Room,
  minute: clock.Minute,
) {
  require creche.opens is some(opening) and minute < opening

  claim if logbook.rebuild(creche, text) returns today { today.occupants(room, minute).is_empty() }
}

// The harm of a long visit: it passes unflagged, or the child is left out of their room's count, so
// that a carer whom they may have needed is called spare.
pub proof fn no_long_visit_is_trusted(creche: Register, text: Str, person: Size, at: Size) {
  claim if logbook.rebuild(creche, text) returns today
      and is_long_visit(creche, today, person, at) {
    any record in of(today).other_missing { record.is_after(today, person, at) }
  }

  claim if logbook.rebuild(creche, text) returns today
      and is_long_visit(creche, today, person, at) {
    one = today.people[person]
    every minute in one.steps[at].entry.time.earliest + 1..one.steps[at + 1].entry.time.latest {
      today.occupants(one.steps[at].room, minute)
        .has(ratios.Occupant { person, role: one.role, presence: :maybe })
    }
  }
}

// Whether a child's entry `at` starts a visit that their next ends, later than the register allows.
spec fn is_long_visit(creche: Register, today: Day, person: Size, at: Size) -> Bool {
  if person >= today.people.size { return false }
  one = today.people[person]
  one.role is :child(_)
    and at + 1 < one.steps.size
    and one.steps[at].entry.action is :step_out
    and one.steps[at + 1].entry.action is :come_back(_)
    and creche.longest_visit is some(longest)
    and one.steps[at + 1].entry.time.latest > one.steps[at].entry.time.earliest + longest
}
