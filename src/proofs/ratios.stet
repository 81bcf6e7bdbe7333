// Proves that a room's verdict only changes when someone comes or goes.
part of ratios

pub spec fn are_in_order(occupants: [Occupant]) -> Bool {
  every i in 0..occupants.size {
    every j in 0..i { occupants[j].person < occupants[i].person }
  }
}

pub spec fn Occupant.is_among(self, others: [Occupant]) -> Bool {
  any other in others { other.person == @person and other.role == @role }
}

// A room gets no worse unless a child comes or a carer goes. For a definite shortfall that has to
// be certain, and for a possible one it's enough that they may have.
pub proof fn verdicts_need_a_reason(rule: Rule, before: [Occupant], after: [Occupant]) {
  require are_in_order(before), are_in_order(after)

  spec certain_before = before.filter(one => one.is_certain)
  spec certain_after = after.filter(one => one.is_certain)
  claim if staffing(rule, after).verdict() is :definite
      and staffing(rule, before).verdict() is not :definite {
    (any one in after {
      one.is_certain and not one.is_carer() and not before.has(one)
    }) or any one in before { one.is_carer() and not one.is_among(after) }
  }

  claim if staffing(rule, after).verdict() is not :met
      and staffing(rule, before).verdict() is :met {
    (any one in after { not one.is_carer() and not one.is_among(before) })
      or any one in before { one.is_certain and one.is_carer() and not after.has(one) }
  }

  fewer_children_are_less_load(rule, certain_after, certain_before)
  fewer_carers(before, after)
  fewer_children_are_less_load(rule, after, before)
  fewer_carers(certain_before, certain_after)
}

proof fn fewer_children_are_less_load(rule: Rule, few: [Occupant], many: [Occupant]) {
  require are_in_order(few), are_in_order(many)
  claim if every one in few { one.is_carer() or one.is_among(many) } {
    load(rule, few) <= load(rule, many)
  }

  if every one in few { one.is_carer() or one.is_among(many) } {
    fewer_children(few, many)
    prove largest_share(few) <= largest_share(many)
  }
}

proof fn fewer_children(few: [Occupant], many: [Occupant]) {
  require are_in_order(few),
    are_in_order(many),
    every one in few { one.is_carer() or one.is_among(many) }
  decreases few.size + many.size
  claim children_among(few) <= children_among(many), total_share(few) <= total_share(many)

  last = few.last() else return
  if last.is_carer() {
    fewer_children(few[..few.size - 1], many)
  } else if last.person == many[many.size - 1].person {
    fewer_children(few[..few.size - 1], many[..many.size - 1])
  } else {
    fewer_children(few, many[..many.size - 1])
  }
}

proof fn fewer_carers(few: [Occupant], many: [Occupant]) {
  require are_in_order(few), are_in_order(many)
  decreases few.size + many.size
  claim if every one in few { not one.is_carer() or one.is_among(many) } {
    carers_among(few) <= carers_among(many)
  }

  last = few.last() else return
  if any one in few { one.is_carer() and not one.is_among(many) } { return }
  if not last.is_carer() {
    fewer_carers(few[..few.size - 1], many)
  } else if last.person == many[many.size - 1].person {
    fewer_carers(few[..few.size - 1], many[..many.size - 1])
  } else {
    fewer_carers(few, many[..many.size - 1])
  }
}
