// Works out which spare carers could have covered the definite shortfalls.
part proofs/moves

import ./clock { Minute, minutes_in_day }
import ./cover { Offer, Survey }
import ./day { Day }
import ./findings
import ./ratios { Occupant, Staffing }
import ./shortfalls { Shortfall }
import ./spans { Span }
import ./trail { Room }

data Spare { carer: Size, from: Room }
pub data Move { carer: Size, from: Room, to: Room }

// One minute's moves, and the short rooms that get none, by the reason.
data Plan { moves: List<Move>, cant_tell: List<Room>, too_few: List<Room> }

// It's "can't tell" if too few carers were left for certain, but there were enough at best.
pub type Outcome = covered(List<Move>) | cant_tell | too_few

// Part of a definite shortfall in which the outcome stays the same.
pub data Advice { room: Room, span: Span, outcome: Outcome }

spec fn is_certainly_in(today: Day, minute: Minute, carer: Size, room: Room) -> Bool {
  today.occupants(room, minute).has(Occupant { person: carer, role: :carer, presence: :certain })
}

// Whether one minute's moves can all be made together, and give each room that gets any all that it
// may have needed.
pub spec fn are_sound(today: Day, minute: Minute, moves: [Move]) -> Bool {
  (every i in 0..moves.size {
    every j in 0..i { moves[j].carer < moves[i].carer }
  })
    and every move in moves {
      is_certainly_in(today, minute, move.carer, move.from)
        and moves.count(each => each.from == move.from) <= today.staffing(move.from, minute).spare()
        and moves.count(each => each.to == move.to) >= today.staffing(move.to, minute).lack()
    }
}

// Whether each room in `too_few` had too few left once the shortfalls before its own had theirs.
spec fn Plan.justifies_too_few(self, today: Day, minute: Minute, definite: [Shortfall]) -> Bool {
  every room in @too_few {
    any turn, shortfall in definite {
      shortfall.includes(room, minute)
        and are_too_few(today, minute, room, named_for(definite[..turn], minute, @moves))
    }
  }
}

// Whether the room lacks more, even at best, than could be spared besides `named` carers.
spec fn are_too_few(today: Day, minute: Minute, room: Room, named: Int) -> Bool {
  today.staffing(room, minute).lack_at_best()
    > cover.spare_at_best(today, minute, today.rooms.size) - named
}

// How many of a minute's moves are for those shortfalls.
spec fn named_for(earlier: [Shortfall], minute: Minute, moves: [Move]) -> Int {
  moves.count(move => earlier.any(shortfall => shortfall.includes(move.to, minute)))
}

// As many from each room as it offers, so they can all go at once. They're in the register's order.
fn spare_carers(today: Day, minute: Minute, offers: [Offer]) -> List<Spare> {
  proved require cover.are_the_offers(today, minute, offers)
  claim result.size == offers.sum(offer => offer.count)
  claim every i in 0..result.size {
    every j in 0..i { result[j].carer < result[i].carer }
  }

  claim every spare in result {
    is_certainly_in(today, minute, spare.carer, spare.from)
      and result.count(each => each.from == spare.from)
        <= today.staffing(spare.from, minute).spare()
  }

  var spares = List<Spare>()
  for at, offer in offers {
    invariant spares.size == offers[..at].sum(done => done.count)
    invariant spares.all_distinct(spare => spare.carer)
    invariant every spare in spares {
      is_certainly_in(today, minute, spare.carer, spare.from)
        and (at == offers.size or spare.from < offers[at].room)
        and spares.count(each => each.from == spare.from)
          <= today.staffing(spare.from, minute).spare()
    }

    spares.append(offer.carers[..offer.count].map(carer => Spare { carer, from: offer.room }))
  }

  spares.sorted_by(spare => spare.carer)
}

// A short room takes all that it lacks from the spare carers who are left, or else takes none.
fn outcome_for(room: Room, staffing: Staffing, left: [Spare], left_at_best: Int) -> Outcome {
  lack = staffing.lack()
  if lack <= left.size {
    :covered(left[..lack].map(spare => Move { carer: spare.carer, from: spare.from, to: room }))
  } else if staffing.lack_at_best() <= left_at_best {
    :cant_tell
  } else {
    :too_few
  }
}

// A minute's short rooms take turns at its spare carers, since nobody can go to two.
fn in_minute(today: Day, minute: Minute, survey: Survey, definite: [Shortfall]) -> Plan {
  proved require cover.is_survey_of(today, minute, survey)
  claim are_sound(today, minute, result.moves), result.justifies_too_few(today, minute, definite)

  // A room only goes without if the spare carers whom no other room took are too few for it.
  claim every shortfall in definite {
    if shortfall.span.includes(minute) and not result.moves.any(move => move.to == shortfall.room) {
      lack = today.staffing(shortfall.room, minute).lack()
      lack == 0 or lack > survey.offers.sum(offer => offer.count) - result.moves.size
    }
  }

  spares = spare_carers(today, minute, survey.offers)
  var moves = List<Move>(), cant_tell = List<Room>(), too_few = List<Room>()
  for turn, shortfall in definite {
    invariant every done in definite[..turn] {
      if done.span.includes(minute) and not moves.any(move => move.to == done.room) {
        today.staffing(done.room, minute).lack() == 0
          or today.staffing(done.room, minute).lack() > spares.size - moves.size
      }
    }

    invariant every move in moves {
      any done in definite[..turn] { done.includes(move.to, minute) }
    }

    invariant every room in too_few {
      any done in 0..turn {
        definite[done].includes(room, minute)
          and are_too_few(today, minute, room, named_for(definite[..done], minute, moves))
      }
    }

    invariant moves.size <= spares.size
    invariant every at, move in moves {
      move.carer == spares[at].carer and move.from == spares[at].from
    }

    invariant every room: Room {
      arrivals = moves.count(move => move.to == room)
      arrivals == 0 or arrivals >= today.staffing(room, minute).lack()
    }

    if not shortfall.span.has(minute) { continue }
    room = shortfall.room

    // The room is definitely short, so none of the survey's total is its own.
    left_at_best = survey.spare_at_best - moves.size
    match outcome_for(room, today.staffing(room, minute), spares[moves.size..], left_at_best) {
      :covered(arrivals) => moves.append(arrivals)
      :cant_tell => cant_tell.push(room)
      :too_few => too_few.push(room)
    }
  }

  prove every move in moves {
    moves.count(each => each.from == move.from) <= spares.count(each => each.from == move.from)
  } by {
    no_more_move_than_are_spare(moves, spares, move.from)
  }

  Plan { moves, cant_tell, too_few }
}

// Has a plan for each minute of the day.
fn plan(today: Day, surveys: [Survey], definite: [Shortfall]) -> List<Plan> {
  proved require cover.are_surveys_of(today, surveys)
  claim result.size == minutes_in_day
  claim every minute in 0..minutes_in_day { are_sound(today, minute, result[minute].moves) }
  claim every minute in 0..minutes_in_day {
    result[minute].justifies_too_few(today, minute, definite)
  }

  List.filled_by(minutes_in_day, minute => in_minute(today, minute, surveys[minute], definite))
}

// It's none for a room that isn't definitely short.
fn Plan.outcome(self, room: Room) -> Outcome? {
  claim (result is some(:covered(_))) == @moves.any(move => move.to == room)
  claim if result is some(:covered(moves)) { moves == @moves.filter(move => move.to == room) }
  claim if result is some(:cant_tell) { @cant_tell.has(room) }
  claim if result is some(:too_few) { @too_few.has(room) }

  arrivals = @moves.filter(move => move.to == room)
  if not arrivals.is_empty() { return :covered(arrivals) }
  if @cant_tell.has(room) { return :cant_tell }
  if @too_few.has(room) { return :too_few }
  none
}

// Whether, in each of its minutes, it has what was planned for its room.
spec fn Advice.is_as_planned(self, by_minute: [Plan]) -> Bool {
  @span.from < @span.until <= by_minute.size
    and every minute in @span.from..@span.until { @outcome == by_minute[minute].outcome(@room) }
}

fn advice_for(shortfall: Shortfall, by_minute: [Plan]) -> List<Advice> {
  claim every advice in result { advice.is_as_planned(by_minute) }

  start = shortfall.span.from
  outcomes = List.filled_by(shortfall.span.size(), offset => {
    by_minute[start + offset].outcome(shortfall.room) else panic("each short room had a turn")
  })

  spans.runs(outcomes, start)
    .map(run => Advice { room: shortfall.room, span: run.span, outcome: run.value })
}

// Goes through the definite shortfalls among those listed. The earlier in the list choose first.
pub fn advise(today: Day, surveys: [Survey], listed: [Shortfall]) -> List<Advice> {
  proved require cover.are_surveys_of(today, surveys)

  // All the advice comes from one plan, so what it says of different rooms can be done at once.
  claim if plan(
    today,
    surveys,
    listed.filter(each => each.verdict is :definite),
  ) returns by_minute {
    every advice in result { advice.is_as_planned(by_minute) }
  }

  definite = listed.filter(shortfall => shortfall.verdict is :definite)
  by_minute = plan(today, surveys, definite)
  definite.flat_map(shortfall => advice_for(shortfall, by_minute))
}
