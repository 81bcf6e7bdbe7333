// Finds whether another room had someone to spare during a shortfall.
import ./clock { Minute, minutes_in_day }
import ./day { Day }
import ./ratios { Staffing }
import ./shortfalls { Shortfall }
import ./spans { Span }
import ./trail { Room }

// The room could do without any `count` of these carers, all at the same time.
pub data Offer { room: Room, count: Int, carers: List<Size> }

// How all the rooms stood in one minute. Those in `doubtful` had someone to spare only if the gaps
// in the log fell their way.
pub data Survey { offers: List<Offer>, doubtful: List<Room>, short: List<Room> }

// Part of a shortfall in which nothing changed. `rivals` are the other rooms that may have needed
// the carers on offer.
pub data Cover { staffing: Staffing, offers: List<Offer>, doubtful: List<Room>, rivals: List<Room> }

pub data Stretch { span: Span, cover: Cover }

// An offer names only carers who were certainly in its room, and no more than the room can spare.
pub spec fn is_safe(today: Day, minute: Minute, offer: Offer) -> Bool {
  0 < offer.count <= today.staffing(offer.room, minute).spare() and every carer in offer.carers {
    today.occupants(offer.room, minute)
      .has(ratios.Occupant { person: carer, role: :carer, is_certain: true })
  }
}

fn survey(today: Day, minute: Minute) -> Survey {
  claim every offer in result.offers { is_safe(today, minute, offer) }
  claim every room in 0..today.rooms.size {
    if today.staffing(room, minute).spare() > 0 {
      any offer in result.offers { offer.room == room }
    }
  }

  var found = Survey { offers: [], doubtful: [], short: [] }
  for room in 0..today.rooms.size {
    staffing = today.staffing(room, minute)
    if staffing.verdict() != :met { found.short.push(room) }
    if staffing.spare() > 0 {
      carers = today.occupants(room, minute).filter(one => one.is_carer() and one.is_certain)
      found.offers.push(Offer {
        room,
        count: staffing.spare(),
        carers: carers.map(one => one.person),
      })
    } else if staffing.may_have_spare() {
      found.doubtful.push(room)
    }
  }

  found
}

// Has a survey for each minute of the day, for all the shortfalls to share.
pub fn surveys(today: Day) -> List<Survey> {
  List.filled_by(minutes_in_day, minute => survey(today, minute))
}

pub fn stretches(today: Day, by_minute: [Survey], shortfall: Shortfall) -> List<Stretch> {
  start = shortfall.span.from
  covers = List.filled_by(shortfall.span.size(), offset => {
    Survey { offers, doubtful, short } = by_minute[start + offset]
    Cover {
      staffing: today.staffing(shortfall.room, start + offset),
      offers,
      doubtful: if offers.is_empty() {
        doubtful.filter(room => room != shortfall.room)
      } else {
        []
      },
      rivals: if offers.is_empty() { [] } else { short.filter(room => room != shortfall.room) },
    }
  })

  spans.of(covers).map(span => Stretch {
    span: Span { from: start + span.from, until: start + span.until },
    cover: covers[span.from],
  })
}
