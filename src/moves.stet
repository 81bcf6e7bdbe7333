// Works out which spare carers could have covered the definite shortfalls.
part proofs/moves

import ./clock { Minute, minutes_in_day }
import ./cover { Offer, Survey }
import ./day { Day }
import ./findings
import ./ratios { Occupant }
import ./shortfalls { Shortfall }
import ./spans { Span }
import ./trail { Room }

data Spare { carer: Size, from: Room }
pub data Move { carer: Size, from: Room, to: Room }

// Part of a definite shortfall in which the same carers would have come from the same rooms. It has
// no moves if too few were spare.
pub data Advice { room: Room, span: Span, moves: List<Move> }

pub fn Advice.is_covered(self) -> Bool { not @moves.is_empty() }

spec fn is_certainly_in(today: Day, minute: Minute, carer: Size, room: Room) -> Bool {
  today.occupants(room, minute).has(Occupant { person: carer, role: :carer, is_certain: true })
}

// Whether one minute's moves can all be made together, and give each room that gets any all that it
// may have needed.
pub spec fn are_sound(today: Day, minute: Minute, moves: [Move]) -> Bool {
  (every i in 0..moves.size {
    every j in 0..i { moves[j].carer < moves[i].carer }
  })
    and every move in moves {
      is_certainly_in(today, minute, move.carer, move.from)
        and moves.count(each => each.from == move.from) <= today.staffing(move.from, minute).spare()
        and moves.count(each => each.to == move.to) >= today.staffing(move.to, minute).lack()
    }
}

// As many from each room as it offers, so they can all go at once. They're in the register's order.
fn spare_carers(today: Day, minute: Minute, offers: [Offer]) -> List<Spare> {
  proved require cover.are_the_offers(today, minute, offers)
  claim result.size == offers.sum(offer => offer.count)
  claim every i in 0..result.size {
    every j in 0..i { result[j].carer < result[i].carer }
  }

  claim every spare in result {
    is_certainly_in(today, minute, spare.carer, spare.from)
      and result.count(each => each.from == spare.from)
        <= today.staffing(spare.from, minute).spare()
  }

  var spares = List<Spare>()
  for at, offer in offers {
    invariant spares.size == offers[..at].sum(done => done.count)
    invariant spares.all_distinct(spare => spare.carer)
    invariant every spare in spares {
      is_certainly_in(today, minute, spare.carer, spare.from)
        and (at == offers.size or spare.from < offers[at].room)
        and spares.count(each => each.from == spare.from)
          <= today.staffing(spare.from, minute).spare()
    }

    spares.append(offer.carers[..offer.count].map(carer => Spare { carer, from: offer.room }))
  }

  spares.sorted_by(spare => spare.carer)
}

// The rooms that are short in one minute share its spare carers, since nobody can go to two. Each
// in turn takes all that it lacks from those who are left, or else takes none.
fn in_minute(today: Day, minute: Minute, offers: [Offer], definite: [Shortfall]) -> List<Move> {
  proved require cover.are_the_offers(today, minute, offers)
  claim are_sound(today, minute, result)

  // A room only goes without if the spare carers whom no other room took are too few for it.
  claim every shortfall in definite {
    if shortfall.span.from <= minute < shortfall.span.until
        and not result.any(move => move.to == shortfall.room) {
      lack = today.staffing(shortfall.room, minute).lack()
      lack == 0 or lack > offers.sum(offer => offer.count) - result.size
    }
  }

  spares = spare_carers(today, minute, offers)
  var moves = List<Move>()
  for turn, shortfall in definite {
    invariant every done in definite[..turn] {
      if done.span.from <= minute < done.span.until
          and not moves.any(move => move.to == done.room) {
        today.staffing(done.room, minute).lack() == 0
          or today.staffing(done.room, minute).lack() > spares.size - moves.size
      }
    }

    invariant moves.size <= spares.size
    invariant every at, move in moves {
      move.carer == spares[at].carer and move.from == spares[at].from
    }

    invariant every room: Room {
      arrivals = moves.count(move => move.to == room)
      arrivals == 0 or arrivals >= today.staffing(room, minute).lack()
    }

    if not shortfall.span.from <= minute < shortfall.span.until { continue }
    lack = today.staffing(shortfall.room, minute).lack()
    left = spares[moves.size..]
    if lack > left.size { continue }
    moves.append(left[..lack].map(spare => Move {
      carer: spare.carer,
      from: spare.from,
      to: shortfall.room,
    }))
  }

  prove every move in moves {
    moves.count(each => each.from == move.from) <= spares.count(each => each.from == move.from)
  } by {
    no_more_move_than_are_spare(moves, spares, move.from)
  }

  moves
}

// Has the moves for each minute of the day.
fn plan(today: Day, surveys: [Survey], definite: [Shortfall]) -> List<List<Move>> {
  proved require cover.are_surveys_of(today, surveys)
  claim result.size == minutes_in_day
  claim every minute in 0..minutes_in_day { are_sound(today, minute, result[minute]) }

  List.filled_by(minutes_in_day, minute => {
    in_minute(today, minute, surveys[minute].offers, definite)
  })
}

// Whether, in each of its minutes, it has just the planned moves into its room.
spec fn Advice.follows(self, by_minute: [List<Move>]) -> Bool {
  @span.from < @span.until <= by_minute.size and every minute in @span.from..@span.until {
    @moves == by_minute[minute].filter(move => move.to == @room)
  }
}

fn advice_for(shortfall: Shortfall, by_minute: [List<Move>]) -> List<Advice> {
  claim every advice in result { advice.follows(by_minute) }

  start = shortfall.span.from
  arrivals = List.filled_by(shortfall.span.size(), offset => {
    by_minute[start + offset].filter(move => move.to == shortfall.room)
  })

  spans.of(arrivals).map(span => Advice {
    room: shortfall.room,
    span: Span { from: start + span.from, until: start + span.until },
    moves: arrivals[span.from],
  })
}

// Goes through the definite shortfalls among those listed. The earlier in the list choose first.
pub fn advise(today: Day, surveys: [Survey], listed: [Shortfall]) -> List<Advice> {
  proved require cover.are_surveys_of(today, surveys)

  // All the advice comes from one plan, so what it says of different rooms can be done at once.
  claim if plan(
    today,
    surveys,
    listed.filter(each => each.verdict is :definite),
  ) returns by_minute {
    every advice in result { advice.follows(by_minute) }
  }

  definite = listed.filter(shortfall => shortfall.verdict is :definite)
  by_minute = plan(today, surveys, definite)
  definite.flat_map(shortfall => advice_for(shortfall, by_minute))
}
