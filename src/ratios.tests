// A baby's ratio is 3 per carer, and a toddler's is 5.
const rule = Rule { whole: 15 }
const baby: Role = :child(5)
const toddler: Role = :child(3)

fn certain(count: Size, role: Role) -> List<Occupant> {
  List.filled_by(count, person => Occupant { person, role, presence: :certain })
}

fn maybe(count: Size, role: Role) -> List<Occupant> {
  List.filled_by(count, person => Occupant { person, role, presence: :maybe })
}

fn verdict_of(occupants: [Occupant]) -> Verdict { staffing(rule, occupants).verdict() }

test "a room with no children needs nobody" {
  expect carers_needed(rule, []) == 0
  expect verdict_of([]) == :met
}

test "a room exactly at its ratio meets it, and one more child is a shortfall" {
  expect verdict_of(certain(3, baby) + certain(1, :carer)) == :met
  expect verdict_of(certain(4, baby) + certain(1, :carer)) == :definite
}

test "children of mixed ages each take their share of a carer" {
  expect carers_needed(rule, certain(1, baby) + certain(3, toddler)) == 1
  expect carers_needed(rule, certain(2, baby) + certain(2, toddler)) == 2
}

test "a maybe child or carer makes a shortfall possible, but never definite" {
  expect verdict_of(certain(3, baby) + maybe(1, baby) + certain(1, :carer)) == :possible
  expect verdict_of(certain(3, baby) + maybe(1, :carer)) == :possible
  expect verdict_of(maybe(1, baby)) == :possible
}

test "a shortfall is definite if the maybe carers wouldn't have been enough" {
  expect staffing(rule, certain(4, baby) + maybe(3, baby) + maybe(1, :carer)) == Staffing {
    children: Range { least: 4, most: 7 },
    carers: Range { least: 0, most: 1 },
    needed: Range { least: 2, most: 3 },
  }

  expect verdict_of(certain(4, baby) + maybe(1, :carer)) == :definite
}

test "a carer is spare only if no doubt could make the room need them" {
  two_carers = certain(2, :carer)
  expect staffing(rule, two_carers).spare() == 2
  expect staffing(rule, two_carers + certain(3, baby)).spare() == 1
  expect staffing(rule, two_carers + certain(3, baby) + maybe(1, baby)).spare() == 0
  expect staffing(rule, certain(1, :carer) + maybe(1, :carer) + certain(1, baby)).spare() == 0
}

test "under the strictest ratio, one baby sets the ratio for the room" {
  strict = Rule { ..rule, mixed_ages: :strictest }
  expect carers_needed(strict, certain(1, :carer)) == 0
  expect carers_needed(strict, certain(5, toddler)) == 1
  expect carers_needed(strict, certain(1, baby) + certain(3, toddler)) == 2
  expect staffing(strict, maybe(1, baby) + certain(10, toddler)).needed
    == Range { least: 2, most: 4 }
}
