// Proves that every shortfall has a cause.
part of shortfalls

proof fn something_began_it(shortfall: Shortfall, today: Day) {
  require shortfall.is_of(today)

  spec room = shortfall.room
  spec from = shortfall.span.from
  claim if today.staffing(room, from) returns _ {
    if shortfall.verdict_before(today) returns previous {
      any person in 0..today.people.size {
        can_cause(
          previous,
          shortfall.verdict,
          today.people[person].is_carer(),
          change_of(today, room, from, person),
        )
      }
    }
  }

  spec before = if from == 0 { [] } else { today.occupants(room, from - 1) }
  spec after = today.occupants(room, from)
  if today.staffing(room, from) returns _ {
    if shortfall.verdict_before(today) returns previous {
      prove previous == ratios.staffing(today.rule, before).verdict()
      prove shortfall.verdict == ratios.staffing(today.rule, after).verdict()
      prove every one in before {
        change = change_of(today, room, from, one.person)
        one.person < today.people.size
          and one.is_carer() == today.people[one.person].is_carer()
          and change.before == one.presence
          and (change.after != :absent) == one.is_among(after)
          and (change.after == change.before) == after.has(one)
      }

      prove every one in after {
        change = change_of(today, room, from, one.person)
        one.person < today.people.size
          and one.is_carer() == today.people[one.person].is_carer()
          and change.after == one.presence
          and (change.before != :absent) == one.is_among(before)
          and (change.after == change.before) == before.has(one)
      }

      ratios.verdicts_need_a_reason(today.rule, before, after)
      ratios.verdicts_need_a_reason(today.rule, after, before)
    }
  }
}

spec fn change_of(today: Day, room: Room, minute: Minute, person: Size) -> Change {
  if person >= today.people.size { return Change { person, before: :absent, after: :absent } }
  Change {
    person,
    before: if minute == 0 { :absent } else { today.people[person].presence(room, minute - 1) },
    after: today.people[person].presence(room, minute),
  }
}
