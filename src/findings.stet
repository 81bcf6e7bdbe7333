// All that the supervisor should look into.
import ./clock
import ./day { Day }
import ./missing { Missing }
import ./shortfalls { Shortfall }

pub data Findings {
  shortfalls: List<Shortfall>,
  missing_pickups: List<Missing>,
  other_missing: List<Missing>,
}

pub fn of(today: Day) -> Findings {
  // Every child's unrecorded departure is flagged as a missing pickup.
  claim every person, one in today.people {
    every step in one.steps {
      if one.role is :child(_) and step.gap == :departure {
        any record in result.missing_pickups { record.person == person and record.step == step }
      }
    }
  }

  // Every minute in which a room was short, or may have been, is in a shortfall.
  claim every room in 0..today.rooms.size {
    every minute in 0..clock.minutes_in_day {
      if today.staffing(room, minute).verdict() != :met {
        any listed in result.shortfalls {
          listed.room == room and listed.span.from <= minute < listed.span.until
        }
      }
    }
  }

  // A shortfall's verdict holds for each of its minutes.
  claim every listed in result.shortfalls { listed.is_of(today) }

  var found = List<Shortfall>()
  for room in 0..today.rooms.size { found.append(shortfalls.in_room(today, room)) }
  records = missing.records(today)
  Findings {
    shortfalls: found.sorted_by(shortfall => shortfall.span.from),
    missing_pickups: records.filter(record => record.is_pickup(today)),
    other_missing: records.filter(record => not record.is_pickup(today)),
  }
}

pub fn Findings.is_empty(self) -> Bool {
  @shortfalls.is_empty() and @missing_pickups.is_empty() and @other_missing.is_empty()
}
