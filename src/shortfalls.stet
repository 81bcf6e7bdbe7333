// Finds when a room had too few carers, or may have had, and what began it.
import ./changes { Change }
import ./clock { Minute, minutes_in_day }
import ./day { Day }
import ./ratios { Verdict }
import ./spans { Span }
import ./trail { Room }

// It lasts as long as the room's verdict stays the same, so a definite shortfall may run straight
// into a possible one.
pub data Shortfall { room: Room, span: Span, verdict: Verdict }

// Whether the room was short, or may have been, as the verdict says, in each minute of the span.
pub spec fn Shortfall.is_of(self, today: Day) -> Bool {
  @verdict != :met
    and @span.from < @span.until <= minutes_in_day
    and every minute in @span.from..@span.until {
      today.staffing(@room, minute).verdict() == @verdict
    }
}

pub fn in_room(today: Day, room: Room) -> List<Shortfall> {
  claim every shortfall in result { shortfall.room == room and shortfall.is_of(today) }
  claim every minute in 0..minutes_in_day {
    if today.staffing(room, minute).verdict() != :met {
      any shortfall in result { shortfall.span.from <= minute < shortfall.span.until }
    }
  }

  verdicts = List.filled_by(minutes_in_day, minute => today.staffing(room, minute).verdict())
  spans.of(verdicts)
    .map(span => Shortfall { room, span, verdict: verdicts[span.from] })
    .filter(shortfall => shortfall.verdict != :met)
}

// The room's verdict in the minute before the shortfall. Every room is empty before the day starts.
pub fn Shortfall.follows(self, today: Day) -> Verdict {
  if @span.from == 0 { :met } else { today.staffing(@room, @span.from - 1).verdict() }
}

// The changes in its first minute that pushed the room into this verdict. There's at least one.
pub fn Shortfall.causes(self, today: Day) -> List<Change> {
  previous = @follows(today)
  changes.at(today, @room, @span.from).filter(change => {
    is_carer = today.people[change.person].is_carer()
    match (previous, @verdict) {
      (_, :definite) => strain(:best, is_carer, change) > 0
      (:definite, _) => strain(:best, is_carer, change) < 0
      else => strain(:worst, is_carer, change) > 0
    }
  })
}

// A shortfall is definite if it's there at best, and possible if it's only there at worst.
type Outlook = best | worst

table is_counted(outlook: Outlook, is_carer: Bool, presence: changes.Presence) -> Bool {
  _      | _     | :certain  => true
  :best  | true  | :doubtful => true
  :worst | false | :doubtful => true
  _      | _     | _         => false
}

// Returns 1 if the change adds a child or takes away a carer, -1 for the reverse, and otherwise 0.
fn strain(outlook: Outlook, is_carer: Bool, change: Change) -> Int {
  is_there = is_counted(outlook, is_carer, change.after)
  if is_there == is_counted(outlook, is_carer, change.before) { return 0 }
  if is_there != is_carer { 1 } else { -1 }
}
