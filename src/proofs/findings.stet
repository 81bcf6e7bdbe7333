// Proves that the findings hold whichever minute of each range was the true one.
part of findings

import /src/cover

// Whether `truth` is the same day, with each person's ranges narrowed to one minute each.
pub spec fn is_reading_of(truth: Day, today: Day) -> Bool {
  truth.rooms == today.rooms
    and truth.rule == today.rule
    and truth.people.size == today.people.size
    and every at, one in today.people {
      truth.people[at].role == one.role
        and truth.people[at].longest_outing == one.longest_outing
        and trail.is_reading(truth.people[at].entries(), one.entries())
    }
}

// The harms of a range: a room is wrongly called short, or a short minute goes unlisted.
pub proof fn shortfalls_hold_for_any_reading(
  truth: Day,
  today: Day,
  room: trail.Room,
  minute: clock.Minute,
) {
  require is_reading_of(truth, today), room < today.rooms.size

  claim if truth.staffing(room, minute) returns really and today.staffing(room, minute) returns _ {
    every listed in of(today).shortfalls {
      if listed.verdict is :definite and listed.includes(room, minute) {
        really.verdict() is :definite
      }
    }
  }

  claim if truth.staffing(room, minute).verdict() != :met
      and today.staffing(room, minute) returns _ {
    any listed in of(today).shortfalls { listed.includes(room, minute) }
  }

  counts_allow_for_any_reading(truth, today, room, minute)
}

// The harm that a carer is called spare who hadn't come yet, had gone or was needed.
pub proof fn offers_hold_for_any_reading(
  truth: Day,
  today: Day,
  minute: clock.Minute,
  offer: cover.Offer,
) {
  require is_reading_of(truth, today), cover.is_safe(today, minute, offer)

  claim if today.staffing(offer.room, minute) returns _ {
    offer.count <= truth.staffing(offer.room, minute).spare()
  }

  claim every carer in offer.carers {
    truth.occupants(offer.room, minute)
      .has(ratios.Occupant { person: carer, role: :carer, presence: :certain })
  }

  occupants_allow_for_any_reading(truth, today, offer.room, minute)
  counts_allow_for_any_reading(truth, today, offer.room, minute)
}

// The harm that a range hides a missing pickup, a visit that was too long or any other gap.
pub proof fn no_range_hides_a_gap(truth: Day, today: Day, person: Size, at: Size) {
  require is_reading_of(truth, today), person < truth.people.size

  claim if lacks_pickup(truth.people[person], at) {
    any record in of(today).missing_pickups { record.is_after(today, person, at) }
  }

  claim if lacks_other_record(truth.people[person], at) {
    any record in of(today).other_missing { record.is_after(today, person, at) }
  }
}

pub proof fn counts_allow_for_any_reading(
  truth: Day,
  today: Day,
  room: trail.Room,
  minute: clock.Minute,
) {
  require is_reading_of(truth, today)
  claim today.staffing(room, minute).allows_for(truth.staffing(room, minute))

  occupants_allow_for_any_reading(truth, today, room, minute)
  ratios.more_doubt_widens_the_counts(
    today.rule,
    today.occupants(room, minute),
    truth.occupants(room, minute),
  )
}

pub proof fn occupants_allow_for_any_reading(
  truth: Day,
  today: Day,
  room: trail.Room,
  minute: clock.Minute,
) {
  require is_reading_of(truth, today)
  claim ratios.allow_for(today.occupants(room, minute), truth.occupants(room, minute))

  prove every at in 0..today.people.size {
    trail.whereabouts(today.people[at].steps, minute)
      .allows_for(trail.whereabouts(truth.people[at].steps, minute))
  } by {
    trail.whereabouts_allow_for_a_reading(
      truth.people[at].steps,
      truth.people[at].entries(),
      today.people[at].steps,
      today.people[at].entries(),
      today.people[at].longest_outing,
      minute,
    )
  }
}
