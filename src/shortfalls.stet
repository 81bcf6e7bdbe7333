// Finds when a room had too few carers, or may have had, and what began it.
part proofs/shortfalls

import ./changes { Change }
import ./clock { Minute, minutes_in_day }
import ./day { Day }
import ./ratios { Verdict }
import ./spans { Span }
import ./trail { Presence, Room }

// It lasts as long as the room's verdict stays the same, so a definite shortfall may run straight
// into a possible one.
pub data Shortfall { room: Room, span: Span, verdict: Verdict }

// Whether the room had this verdict in each minute of the span, and not just before it or after it.
pub spec fn Shortfall.is_of(self, today: Day) -> Bool {
  @verdict != :met
    and @span.from < @span.until <= minutes_in_day
    and (@span.from == 0 or today.staffing(@room, @span.from - 1).verdict() != @verdict)
    and (@span.until == minutes_in_day or today.staffing(@room, @span.until).verdict() != @verdict)
    and every minute in @span.from..@span.until {
      today.staffing(@room, minute).verdict() == @verdict
    }
}

pub spec fn Shortfall.includes(self, room: Int, minute: Int) -> Bool {
  @room == room and @span.includes(minute)
}

pub fn in_room(today: Day, room: Room) -> List<Shortfall> {
  claim every shortfall in result { shortfall.room == room and shortfall.is_of(today) }
  claim every minute in 0..minutes_in_day {
    if today.staffing(room, minute).verdict() != :met {
      any shortfall in result { shortfall.span.includes(minute) }
    }
  }

  verdicts = List.filled_by(minutes_in_day, minute => today.staffing(room, minute).verdict())
  spans.runs(verdicts, start: 0)
    .map(run => Shortfall { room, span: run.span, verdict: run.value })
    .filter(shortfall => shortfall.verdict != :met)
}

// The room's verdict in the minute before the shortfall. Every room is empty before the day starts.
pub fn Shortfall.verdict_before(self, today: Day) -> Verdict {
  if @span.from == 0 { :met } else { today.staffing(@room, @span.from - 1).verdict() }
}

// Whether the change is of a kind that can take a room from one verdict to the other.
spec fn can_cause(previous: Verdict, verdict: Verdict, is_carer: Bool, change: Change) -> Bool {
  change.before != change.after
    and if verdict is :definite {
      // A carer is now certainly out of the room, or a child certainly in it.
      change.after == if is_carer { :absent } else { :certain }
    } else if previous is :definite {
      // The reverse.
      change.before == if is_carer { :absent } else { :certain }
    } else {
      // A carer can no longer be counted on, or a child may now be there.
      change.before == if is_carer { :certain } else { :absent }
    }
}

// The changes in its first minute that pushed the room into this verdict.
pub fn Shortfall.causes(self, today: Day) -> List<Change> {
  proved require @is_of(today)
  claim every change: Change {
    result.has(change)
      == (change.is_of(today, @room, @span.from)
        and can_cause(
          @verdict_before(today),
          @verdict,
          today.people[change.person].is_carer(),
          change,
        ))
  }

  claim if today.staffing(@room, @span.from) returns _ { not result.is_empty() }

  previous = @verdict_before(today)
  proof something_began_it(self, today)
  changes.at(today, @room, @span.from).filter(change => {
    is_carer = today.people[change.person].is_carer()
    match (previous, @verdict) {
      (_, :definite) => strain(:best, is_carer, change) > 0
      (:definite, _) => strain(:best, is_carer, change) < 0
      else => strain(:worst, is_carer, change) > 0
    }
  })
}

// A shortfall is definite if it's there at best, and possible if it's only there at worst.
type Outlook = best | worst

table is_counted(outlook: Outlook, is_carer: Bool, presence: Presence) -> Bool {
  _      | _     | :certain => true
  :best  | true  | :maybe   => true
  :worst | false | :maybe   => true
  _      | _     | _        => false
}

// Returns 1 if the change adds a child or takes away a carer, -1 for the reverse, and otherwise 0.
fn strain(outlook: Outlook, is_carer: Bool, change: Change) -> Int {
  is_there = is_counted(outlook, is_carer, change.after)
  if is_there == is_counted(outlook, is_carer, change.before) { return 0 }
  if is_there != is_carer { 1 } else { -1 }
}
