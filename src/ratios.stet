// The staffing rule: how many carers a room needs for the children in it, and whether it has them.
//
// A child whose ratio is 3 per carer takes a third of a carer. To keep such fractions exact, one
// carer is split into `whole` parts, and each child takes a whole number of them.
part proofs/ratios

import ./trail { Presence }

pub type Parts = Int where 1 <= it <= 0xffff_ffff

// In a room of mixed ages, each child takes their own share, or all take the largest share there.
pub type MixedAges = shares | strictest

pub data Rule { whole: Parts, mixed_ages: MixedAges = :shares }
pub type Role = carer | child(Parts)

// Someone who is in a room, or may be.
pub data Occupant { person: Size, role: Role, presence: Presence } where presence is not :absent

// A number that the log only pins down to a range.
pub data Range { least: Int, most: Int }

pub data Staffing { children: Range, carers: Range, needed: Range }

// Whether a room meets its ratio, may be short of carers, or is definitely short.
pub type Verdict = met | possible | definite

pub fn Occupant.is_carer(self) -> Bool { @role is :carer }

fn Occupant.share(self) -> Int {
  if @role is :child(parts) { parts } else { 0 }
}

// The rule in the crèche's own terms, which the claims below are held to.
pub spec fn are_enough(rule: Rule, carers: Int, present: [Occupant]) -> Bool {
  load(rule, present) <= carers * rule.whole
}

spec fn load(rule: Rule, present: [Occupant]) -> Int {
  match rule.mixed_ages {
    :shares => total_share(present)
    :strictest => children_among(present) * largest_share(present)
  }
}

spec fn largest_share(present: [Occupant]) -> Int {
  claim result >= 0 and every one in present {
    if one.role is :child(parts) { parts <= result }
  }

  claim result == 0 or any one in present { one.role is :child(parts) and parts == result }

  last = present.last() else return 0
  others = largest_share(present[..present.size - 1])
  if last.role is :child(parts) { max(parts, others) } else { others }
}

spec fn total_share(present: [Occupant]) -> Int {
  present.sum(one => if one.role is :child(parts) { parts } else { 0 })
}

spec fn children_among(present: [Occupant]) -> Int { present.count(one => one.role is :child(_)) }

pub spec fn carers_among(present: [Occupant]) -> Int { present.count(one => one.role is :carer) }

// Who was really in the room, if `stayed` holds those who were there despite a gap in the log.
pub spec fn really_present(occupants: [Occupant], stayed: Set<Size>) -> [Occupant] {
  occupants.filter(one => one.presence is :certain or stayed.has(one.person))
}

fn carers_needed(rule: Rule, present: [Occupant]) -> Int {
  claim result >= 0 and are_enough(rule, result, present)
  claim not are_enough(rule, result - 1, present)

  shares = present.map(one => one.share())
  parts = match rule.mixed_ages {
    :shares => shares.sum()
    :strictest => present.count(one => not one.is_carer()) * (shares.max() else 0)
  }

  parts.ceil_div(rule.whole)
}

pub fn staffing(rule: Rule, occupants: [Occupant]) -> Staffing {
  claim result.carers.least == occupants.count(one => one.is_carer() and one.presence is :certain)
  claim result.carers.least <= result.carers.most
  claim 0 <= result.needed.least <= result.needed.most

  proof truth_is_in_range(rule, occupants, Set())
  certain = occupants.filter(one => one.presence is :certain)
  Staffing {
    children: Range {
      least: certain.count(one => not one.is_carer()),
      most: occupants.count(one => not one.is_carer()),
    },
    carers: Range {
      least: certain.count(one => one.is_carer()),
      most: occupants.count(one => one.is_carer()),
    },
    needed: Range { least: carers_needed(rule, certain), most: carers_needed(rule, occupants) },
  }
}

pub fn Staffing.verdict(self) -> Verdict {
  if @carers.most < @needed.least {
    :definite
  } else if @carers.least < @needed.most {
    :possible
  } else {
    :met
  }
}

// How many carers the room could do without, even if every doubt goes against it.
pub fn Staffing.spare(self) -> Int { max(@carers.least - @needed.most, 0) }

// How many more carers the room needs, if every doubt goes against it.
pub fn Staffing.lack(self) -> Int { max(@needed.most - @carers.least, 0) }

// The same two, if every "maybe" carer was there and no "maybe" child.
pub fn Staffing.spare_at_best(self) -> Int { max(@carers.most - @needed.least, 0) }
pub fn Staffing.lack_at_best(self) -> Int { max(@needed.least - @carers.most, 0) }

proof fn truth_is_in_range(rule: Rule, occupants: [Occupant], stayed: Set<Size>) {
  spec certain = occupants.filter(one => one.presence is :certain)
  spec present = really_present(occupants, stayed)
  claim load(rule, certain) <= load(rule, present) <= load(rule, occupants)
  claim carers_among(certain) <= carers_among(present) <= carers_among(occupants)
}

// Whoever stayed, the true counts are within the ranges.
pub proof fn ranges_hold_whoever_stayed(rule: Rule, occupants: [Occupant], stayed: Set<Size>) {
  spec present = really_present(occupants, stayed)
  spec found = staffing(rule, occupants)
  claim found.children.least <= children_among(present) <= found.children.most
  claim found.carers.least <= carers_among(present) <= found.carers.most
  claim are_enough(rule, found.needed.most, present)
  claim not are_enough(rule, found.needed.least - 1, present)

  truth_is_in_range(rule, occupants, stayed)
}

// Whoever stayed, a room that's called definitely short was short, and one that passes wasn't.
pub proof fn verdict_holds_whoever_stayed(rule: Rule, occupants: [Occupant], stayed: Set<Size>) {
  spec present = really_present(occupants, stayed)
  spec verdict = staffing(rule, occupants).verdict()
  claim if verdict is :definite { not are_enough(rule, carers_among(present), present) }
  claim if verdict is :met { are_enough(rule, carers_among(present), present) }

  truth_is_in_range(rule, occupants, stayed)
}

// A shortfall is only called possible if the log leaves it open: the room was short if just the
// "maybe" children stayed, and wasn't if just the "maybe" carers did.
pub proof fn possible_means_either_way(rule: Rule, occupants: [Occupant]) {
  spec certain = occupants.filter(one => one.presence is :certain)
  claim (staffing(rule, occupants).verdict() is :possible)
    == (not are_enough(rule, carers_among(certain), occupants)
      and are_enough(rule, carers_among(occupants), certain))
}

// Whoever stayed, a room still meets its ratio once all the carers that it can spare have gone.
pub proof fn spare_carers_are_not_needed(rule: Rule, occupants: [Occupant], stayed: Set<Size>) {
  spec present = really_present(occupants, stayed)
  spec spare = staffing(rule, occupants).spare()
  claim if spare > 0 { are_enough(rule, carers_among(present) - spare, present) }

  // It can't spare any more than that.
  claim not are_enough(
    rule,
    carers_among(occupants.filter(one => one.presence is :certain)) - spare - 1,
    occupants,
  )

  truth_is_in_range(rule, occupants, stayed)
}
