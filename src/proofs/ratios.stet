// Proves that a room's verdict only changes when someone comes or goes, that more doubt about who
// is there only widens its counts, and that carers who are enough at worst are enough in any case.
part of ratios

pub spec fn are_in_order(occupants: [Occupant]) -> Bool {
  every i in 0..occupants.size {
    every j in 0..i { occupants[j].person < occupants[i].person }
  }
}

pub spec fn Occupant.is_among(self, others: [Occupant]) -> Bool {
  any other in others { other.person == @person and other.role == @role }
}

// A room gets no worse unless a child comes or a carer goes. For a definite shortfall that has to
// be certain, and for a possible one it's enough that they may have.
pub proof fn verdicts_need_a_reason(rule: Rule, before: [Occupant], after: [Occupant]) {
  require are_in_order(before), are_in_order(after)

  spec certain_before = before.filter(one => one.presence is :certain)
  spec certain_after = after.filter(one => one.presence is :certain)
  claim if staffing(rule, after).verdict() is :definite
      and staffing(rule, before).verdict() is not :definite {
    (any one in after {
      one.presence is :certain and not one.is_carer() and not before.has(one)
    }) or any one in before { one.is_carer() and not one.is_among(after) }
  }

  claim if staffing(rule, after).verdict() is not :met
      and staffing(rule, before).verdict() is :met {
    (any one in after { not one.is_carer() and not one.is_among(before) }) or any one in before {
      one.presence is :certain and one.is_carer() and not after.has(one)
    }
  }

  fewer_children_are_less_load(rule, certain_after, certain_before)
  fewer_carers(before, after)
  fewer_children_are_less_load(rule, after, before)
  fewer_carers(certain_before, certain_after)
}

// Whether everyone who is certain in `found` is certain in `really` too, and it leaves out nobody.
pub spec fn allow_for(found: [Occupant], really: [Occupant]) -> Bool {
  (every one in found { one.presence is :maybe or really.has(one) })
    and every one in really { one.is_among(found) }
}

pub spec fn Staffing.allows_for(self, really: Staffing) -> Bool {
  @carers.least <= really.carers.least
    and really.carers.most <= @carers.most
    and @needed.least <= really.needed.least
    and really.needed.most <= @needed.most
}

pub proof fn more_doubt_widens_the_counts(rule: Rule, found: [Occupant], really: [Occupant]) {
  require are_in_order(found), are_in_order(really), allow_for(found, really)
  claim staffing(rule, found).allows_for(staffing(rule, really))

  spec certain = found.filter(one => one.presence is :certain)
  spec really_certain = really.filter(one => one.presence is :certain)
  fewer_children_are_less_load(rule, certain, really_certain)
  fewer_carers(certain, really_certain)
  fewer_children_are_less_load(rule, really, found)
  fewer_carers(really, found)
}

proof fn fewer_children_are_less_load(rule: Rule, few: [Occupant], many: [Occupant]) {
  require are_in_order(few), are_in_order(many)
  claim if every one in few { one.is_carer() or one.is_among(many) } {
    load(rule, few) <= load(rule, many)
  }

  if every one in few { one.is_carer() or one.is_among(many) } {
    fewer_children(few, many)
    prove largest_share(few) <= largest_share(many)
  }
}

proof fn fewer_children(few: [Occupant], many: [Occupant]) {
  require are_in_order(few),
    are_in_order(many),
    every one in few { one.is_carer() or one.is_among(many) }
  decreases few.size + many.size
  claim children_among(few) <= children_among(many), total_share(few) <= total_share(many)

  last = few.last() else return
  if last.is_carer() {
    fewer_children(few[..few.size - 1], many)
  } else if last.person == many[many.size - 1].person {
    fewer_children(few[..few.size - 1], many[..many.size - 1])
  } else {
    fewer_children(few, many[..many.size - 1])
  }
}

proof fn fewer_carers(few: [Occupant], many: [Occupant]) {
  require are_in_order(few), are_in_order(many)
  decreases few.size + many.size
  claim if every one in few { not one.is_carer() or one.is_among(many) } {
    carers_among(few) <= carers_among(many)
  }

  last = few.last() else return
  if any one in few { one.is_carer() and not one.is_among(many) } { return }
  if not last.is_carer() {
    fewer_carers(few[..few.size - 1], many)
  } else if last.person == many[many.size - 1].person {
    fewer_carers(few[..few.size - 1], many[..many.size - 1])
  } else {
    fewer_carers(few, many[..many.size - 1])
  }
}

// Whoever stayed, a room has enough if the carers that it gains make up for the worst case.
pub proof fn enough_at_worst_is_enough(
  rule: Rule,
  occupants: [Occupant],
  stayed: Set<Size>,
  gained: Int,
) {
  spec present = really_present(occupants, stayed)
  spec found = staffing(rule, occupants)
  claim if found.carers.least + gained >= found.needed.most {
    are_enough(rule, carers_among(present) + gained, present)
  }

  ranges_hold_whoever_stayed(rule, occupants, stayed)
}

// Whoever stayed, a room that has enough after losing some carers would have at best too.
pub proof fn none_are_spare_beyond_the_best(
  rule: Rule,
  occupants: [Occupant],
  stayed: Set<Size>,
  lost: Int,
) {
  spec present = really_present(occupants, stayed)
  spec found = staffing(rule, occupants)
  claim if are_enough(rule, carers_among(present) - lost, present) {
    found.carers.most - lost >= found.needed.least
  }

  ranges_hold_whoever_stayed(rule, occupants, stayed)
}
