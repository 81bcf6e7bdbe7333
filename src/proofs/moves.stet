// Proves that the moves would have worked, and that too few were left where it says so, whatever
// happened in the log's gaps and ranges.
part of moves

// The harm: the estate is told that moves were enough, and yet a room that gains or lends a carer
// is short once they've all been made. `truth` is any reading of the ranges, and `stayed` holds
// those who were there despite a gap.
pub proof fn moves_leave_enough(
  truth: Day,
  today: Day,
  minute: Minute,
  moves: [Move],
  room: Room,
  stayed: Set<Size>,
) {
  require findings.is_reading_of(truth, today), are_sound(today, minute, moves)
  require any move in moves { move.to == room or move.from == room }

  spec present = ratios.really_present(truth.occupants(room, minute), stayed)
  spec gained = moves.count(move => move.to == room) - moves.count(move => move.from == room)
  claim if today.staffing(room, minute) returns _ and truth.staffing(room, minute) returns _ {
    ratios.are_enough(truth.rule, ratios.carers_among(present) + gained, present)
  }

  findings.counts_allow_for_any_reading(truth, today, room, minute)
  moves_make_up_the_worst_case(today, minute, moves, room)
  ratios.enough_at_worst_is_enough(truth.rule, truth.occupants(room, minute), stayed, gained)
}

// The harm that a carer is named who hadn't come yet, had gone or was in some other room.
pub proof fn whoever_moves_was_there(
  truth: Day,
  today: Day,
  minute: Minute,
  moves: [Move],
  move: Move,
) {
  require findings.is_reading_of(truth, today), are_sound(today, minute, moves), moves.has(move)
  claim is_certainly_in(truth, minute, move.carer, move.from)

  findings.occupants_allow_for_any_reading(truth, today, move.from, minute)
}

// The harm that the estate is asked for a carer when moves would have done. `lent` has any number
// of carers from each room that it could really have done without, and `named` of them are taken.
pub proof fn too_few_really_were_left(
  truth: Day,
  today: Day,
  minute: Minute,
  room: Room,
  named: Int,
  lent: [Int],
  stayed: Set<Size>,
) {
  require findings.is_reading_of(truth, today), are_too_few(today, minute, room, named)
  require today.staffing(room, minute).verdict() is :definite
  require can_lend(truth, today, minute, lent, stayed), lent.size == today.rooms.size

  spec present = ratios.really_present(truth.occupants(room, minute), stayed)
  claim if truth.staffing(room, minute) returns _ {
    not ratios.are_enough(truth.rule, ratios.carers_among(present) + lent.sum() - named, present)
  }

  no_more_are_lent_than_are_spare_at_best(truth, today, minute, lent, stayed)
  findings.counts_allow_for_any_reading(truth, today, room, minute)
  ratios.none_are_spare_beyond_the_best(
    truth.rule,
    truth.occupants(room, minute),
    stayed,
    named - lent.sum(),
  )
}

// Whether each of the first rooms lends nobody, or really has enough without those that it lends.
spec fn can_lend(truth: Day, today: Day, minute: Minute, lent: [Int], stayed: Set<Size>) -> Bool {
  lent.size <= today.rooms.size and every room, count in lent {
    present = ratios.really_present(truth.occupants(room, minute), stayed)
    today.staffing(room, minute) returns _
      and truth.staffing(room, minute) returns _
      and (count == 0
        or ratios.are_enough(truth.rule, ratios.carers_among(present) - count, present))
  }
}

proof fn no_more_are_lent_than_are_spare_at_best(
  truth: Day,
  today: Day,
  minute: Minute,
  lent: [Int],
  stayed: Set<Size>,
) {
  require findings.is_reading_of(truth, today), can_lend(truth, today, minute, lent, stayed)
  decreases lent.size
  claim lent.sum() <= cover.spare_at_best(today, minute, lent.size)

  if lent.size > 0 {
    spec room = lent.size - 1
    no_more_are_lent_than_are_spare_at_best(truth, today, minute, lent[..room], stayed)
    findings.counts_allow_for_any_reading(truth, today, room, minute)
    ratios.none_are_spare_beyond_the_best(
      truth.rule,
      truth.occupants(room, minute),
      stayed,
      lent[room],
    )
  }
}

proof fn moves_make_up_the_worst_case(today: Day, minute: Minute, moves: [Move], room: Room) {
  require are_sound(today, minute, moves)
  require any move in moves { move.to == room or move.from == room }

  spec gained = moves.count(move => move.to == room) - moves.count(move => move.from == room)
  claim if today.staffing(room, minute) returns staffing {
    staffing.carers.least + gained >= staffing.needed.most
  }
}

proof fn no_more_move_than_are_spare(moves: [Move], spares: [Spare], room: Room) {
  require moves.size <= spares.size, every at, move in moves { move.from == spares[at].from }
  decreases spares.size
  claim moves.count(move => move.from == room) <= spares.count(spare => spare.from == room)

  if spares.size > 0 {
    no_more_move_than_are_spare(
      moves[..min(moves.size, spares.size - 1)],
      spares[..spares.size - 1],
      room,
    )
  }
}
