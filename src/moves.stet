// Works out which spare carers could have covered the definite shortfalls.
import ./clock { Minute, minutes_in_day }
import ./cover { Offer, Survey }
import ./day { Day }
import ./shortfalls { Shortfall }
import ./spans { Span }
import ./trail { Room }

data Spare { carer: Size, from: Room }
pub data Move { carer: Size, from: Room, to: Room }

// Part of a definite shortfall in which the same carers would have come from the same rooms. It has
// no moves if too few were spare.
pub data Advice { room: Room, span: Span, moves: List<Move> }

pub fn Advice.is_covered(self) -> Bool { not @moves.is_empty() }

// As many from each room as it offers, so they can all go at once. They're in the register's order.
fn spare_carers(offers: [Offer]) -> List<Spare> {
  var spares = List<Spare>()
  for offer in offers {
    spares.append(offer.carers[..offer.count].map(carer => Spare { carer, from: offer.room }))
  }

  spares.sorted_by(spare => spare.carer)
}

// The rooms that are short in one minute share its spare carers, since nobody can go to two. Each
// in turn takes all that it lacks from those who are left, or else takes none.
fn in_minute(today: Day, minute: Minute, offers: [Offer], definite: [Shortfall]) -> List<Move> {
  spares = spare_carers(offers)
  var moves = List<Move>()
  for shortfall in definite {
    if not (shortfall.span.from <= minute < shortfall.span.until) { continue }
    lack = today.staffing(shortfall.room, minute).lack()
    left = spares[moves.size..]
    if lack > left.size { continue }
    moves.append(left[..lack].map(spare => Move {
      carer: spare.carer,
      from: spare.from,
      to: shortfall.room,
    }))
  }

  moves
}

fn advice_for(shortfall: Shortfall, by_minute: [List<Move>]) -> List<Advice> {
  start = shortfall.span.from
  arrivals = List.filled_by(shortfall.span.size(), offset => {
    by_minute[start + offset].filter(move => move.to == shortfall.room)
  })

  spans.of(arrivals).map(span => Advice {
    room: shortfall.room,
    span: Span { from: start + span.from, until: start + span.until },
    moves: arrivals[span.from],
  })
}

// Goes through the definite shortfalls among those listed. The earlier in the list choose first.
pub fn advise(today: Day, surveys: [Survey], listed: [Shortfall]) -> List<Advice> {
  definite = listed.filter(shortfall => shortfall.verdict is :definite)
  by_minute = List.filled_by(minutes_in_day, minute => {
    in_minute(today, minute, surveys[minute].offers, definite)
  })

  definite.flat_map(shortfall => advice_for(shortfall, by_minute))
}
