// Finds whether another room had someone to spare during a shortfall.
import ./clock { Minute, minutes_in_day }
import ./day { Day }
import ./ratios { Staffing }
import ./shortfalls { Shortfall }
import ./spans { Span }
import ./trail { Room, Step }

// The room could do without any `count` of these carers, all at the same time.
pub data Offer { room: Room, count: Int, carers: List<Size> }

// How all the rooms stood in one minute.
pub data Survey {
  offers: List<Offer>,
  possible_lenders: List<Room>,  // these had nobody to spare for certain, but someone at best
  times_uncertain: List<Room>,   // the possible lenders in which someone was within a range
  short: List<Room>,
  spare_at_best: Int,  // from all the rooms together
}

// Part of a shortfall in which nothing changed. `rivals` are the other rooms that may have needed
// the carers on offer. Times are uncertain if someone was within a range in a possible lender.
pub data Cover {
  staffing: Staffing,
  offers: List<Offer>,
  possible_lenders: List<Room>,
  are_times_uncertain: Bool,
  rivals: List<Room>,
}

pub data Stretch { span: Span, cover: Cover }

// An offer names the carers who were certainly in its room, each once, and says how many of them
// the room can spare.
pub spec fn is_safe(today: Day, minute: Minute, offer: Offer) -> Bool {
  offer.room < today.rooms.size
    and 0 < offer.count <= offer.carers.size
    and offer.count == today.staffing(offer.room, minute).spare()
    and (every i in 0..offer.carers.size {
      every j in 0..i { offer.carers[j] < offer.carers[i] }
    })
    and every carer in offer.carers {
      today.occupants(offer.room, minute)
        .has(ratios.Occupant { person: carer, role: :carer, presence: :certain })
    }
}

// Every offer is safe, and every room that has someone to spare makes just one.
pub spec fn are_the_offers(today: Day, minute: Minute, offers: [Offer]) -> Bool {
  (every offer in offers { is_safe(today, minute, offer) })
    and (every i in 0..offers.size {
      every j in 0..i { offers[j].room < offers[i].room }
    })
    and every room in 0..today.rooms.size {
      if today.staffing(room, minute).spare() > 0 {
        any offer in offers { offer.room == room }
      }
    }
}

// Whether someone may or may not have entered the room yet, or left it, for all that a range says.
pub spec fn has_range(today: Day, room: Room, minute: Minute) -> Bool {
  any person in today.people {
    any step in person.steps {
      step.room == room and step.entry.time.earliest <= minute < step.entry.time.latest
    }
  }
}

// How many carers the first `rooms` rooms could spare together, if every doubt fell their way.
pub spec fn spare_at_best(today: Day, minute: Minute, rooms: Int) -> Int {
  if not 0 < rooms <= today.rooms.size { return 0 }
  spare_at_best(today, minute, rooms - 1) + today.staffing(rooms - 1, minute).spare_at_best()
}

pub spec fn is_survey_of(today: Day, minute: Minute, found: Survey) -> Bool {
  are_the_offers(today, minute, found.offers)
    and found.spare_at_best == spare_at_best(today, minute, today.rooms.size)
    and (every room in found.possible_lenders { room < today.rooms.size })
    and every room in 0..today.rooms.size {
      staffing = today.staffing(room, minute)
      found.short.has(room) == (staffing.verdict() != :met)
        and found.possible_lenders.has(room)
          == (staffing.spare() == 0 and staffing.spare_at_best() > 0)
        and found.times_uncertain.has(room)
          == (found.possible_lenders.has(room) and has_range(today, room, minute))
    }
}

pub spec fn are_surveys_of(today: Day, by_minute: [Survey]) -> Bool {
  by_minute.size == minutes_in_day
    and every minute in 0..minutes_in_day { is_survey_of(today, minute, by_minute[minute]) }
}

// Whether `found` is what a shortfall in `room` should say of this minute.
pub spec fn is_cover_of(today: Day, room: Room, minute: Minute, found: Cover) -> Bool {
  found.staffing == today.staffing(room, minute)
    and are_the_offers(today, minute, found.offers)
    and (every offer in found.offers { offer.room != room })
    and found.are_times_uncertain
      == (any other in found.possible_lenders { has_range(today, other, minute) })
    and every other in 0..today.rooms.size {
      staffing = today.staffing(other, minute)
      if found.offers.is_empty() {
        found.possible_lenders.has(other) == (other != room and staffing.spare_at_best() > 0)
      } else {
        found.rivals.has(other) == (other != room and staffing.verdict() != :met)
      }
    }
}

pub spec fn holds_throughout(today: Day, room: Room, stretch: Stretch) -> Bool {
  stretch.span.until <= minutes_in_day and every minute in stretch.span.from..stretch.span.until {
    is_cover_of(today, room, minute, stretch.cover)
  }
}

fn offer_from(today: Day, room: Room, minute: Minute) -> Offer {
  proved require room < today.rooms.size, today.staffing(room, minute).spare() > 0
  claim result.room == room and is_safe(today, minute, result)

  carers = today.occupants(room, minute).filter(one => one.is_carer() and one.presence is :certain)
  Offer { room, count: today.staffing(room, minute).spare(), carers: carers.map(one => one.person) }
}

spec fn are_ranges_of(today: Day, ranges: [Step]) -> Bool {
  every step: Step {
    ranges.has(step)
      == (not step.entry.time.is_exact() and any person in today.people { person.steps.has(step) })
  }
}

fn survey(today: Day, ranges: [Step], minute: Minute) -> Survey {
  proved require are_ranges_of(today, ranges)
  claim is_survey_of(today, minute, result)

  var found = Survey {
    offers: [],
    possible_lenders: [],
    times_uncertain: [],
    short: [],
    spare_at_best: 0,
  }

  for room in 0..today.rooms.size {
    invariant found.spare_at_best == spare_at_best(today, minute, room)
    invariant every offer in found.offers { offer.room < room and is_safe(today, minute, offer) }
    invariant every i in 0..found.offers.size {
      every j in 0..i { found.offers[j].room < found.offers[i].room }
    }

    invariant every done in 0..room {
      if today.staffing(done, minute).spare() > 0 {
        any offer in found.offers { offer.room == done }
      }
    }

    invariant every other: Room {
      found.short.has(other) == (other < room and today.staffing(other, minute).verdict() != :met)
    }

    invariant every other: Room {
      found.possible_lenders.has(other)
        == (other < room
          and today.staffing(other, minute).spare() == 0
          and today.staffing(other, minute).spare_at_best() > 0)
    }

    invariant every other: Room {
      found.times_uncertain.has(other)
        == (found.possible_lenders.has(other) and has_range(today, other, minute))
    }

    staffing = today.staffing(room, minute)
    found.spare_at_best += staffing.spare_at_best()
    if staffing.verdict() != :met { found.short.push(room) }
    if staffing.spare() > 0 {
      found.offers.push(offer_from(today, room, minute))
    } else if staffing.spare_at_best() > 0 {
      found.possible_lenders.push(room)
      if ranges.any(step => step.room == room and step.entry.time.is_pending_at(minute)) {
        found.times_uncertain.push(room)
      }
    }
  }

  found
}

// Has a survey for each minute of the day, for all the shortfalls to share.
pub fn surveys(today: Day) -> List<Survey> {
  claim are_surveys_of(today, result)

  // These are picked out once, so that a log with no ranges doesn't pay for a search each minute.
  ranges =
    today.people.flat_map(person => person.steps.filter(step => not step.entry.time.is_exact()))
  List.filled_by(minutes_in_day, minute => survey(today, ranges, minute))
}

fn cover_of(today: Day, room: Room, minute: Minute, found: Survey) -> Cover {
  proved require is_survey_of(today, minute, found)
  proved require today.staffing(room, minute).verdict() != :met
  claim is_cover_of(today, room, minute, result)

  Survey { offers, possible_lenders, times_uncertain, short, .. } = found
  named: List<Room> = if offers.is_empty() {
    possible_lenders.filter(other => other != room)
  } else {
    []
  }

  Cover {
    staffing: today.staffing(room, minute),
    offers,
    possible_lenders: named,
    are_times_uncertain: named.any(other => times_uncertain.has(other)),
    rivals: if offers.is_empty() { [] } else { short.filter(other => other != room) },
  }
}

pub fn stretches(today: Day, by_minute: [Survey], shortfall: Shortfall) -> List<Stretch> {
  proved require are_surveys_of(today, by_minute), shortfall.is_of(today)
  claim every stretch in result {
    shortfall.span.from <= stretch.span.from < stretch.span.until <= shortfall.span.until
      and holds_throughout(today, shortfall.room, stretch)
  }

  claim every minute in shortfall.span.from..shortfall.span.until {
    any stretch in result { stretch.span.includes(minute) }
  }

  start = shortfall.span.from
  covers = List.filled_by(shortfall.span.size(), offset => {
    cover_of(today, shortfall.room, start + offset, by_minute[start + offset])
  })

  spans.runs(covers, start).map(run => Stretch { span: run.span, cover: run.value })
}

// Whoever stayed, a room that lends the carers on offer still has enough.
pub proof fn lending_leaves_enough(today: Day, minute: Minute, offer: Offer, stayed: Set<Size>) {
  require is_safe(today, minute, offer)

  spec occupants = today.occupants(offer.room, minute)
  spec present = ratios.really_present(occupants, stayed)
  claim if today.staffing(offer.room, minute) returns _ {
    ratios.are_enough(today.rule, ratios.carers_among(present) - offer.count, present)
  }

  ratios.spare_carers_are_not_needed(today.rule, occupants, stayed)
}
