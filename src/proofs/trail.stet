// Proves that someone's whereabouts allow for every minute that their ranges could stand for.
part of trail

// Whether `truth` has the same entries, with each range narrowed to one of its minutes.
pub spec fn is_reading(truth: [Entry], entries: [Entry]) -> Bool {
  truth.size == entries.size and every at, entry in entries {
    truth[at].action == entry.action
      and truth[at].time.earliest == truth[at].time.latest
      and entry.time.earliest <= truth[at].time.earliest <= entry.time.latest
  }
}

// No choice of minutes would be refused, so a claim about the days that readings give leaves none
// out.
pub proof fn every_reading_fits(truth: [Entry], entries: [Entry], longest_outing: Length?) {
  require is_reading(truth, entries), are_apart(entries)
  require every at in 0..entries.size { fits(entries, at, longest_outing) }
  claim are_apart(truth) and every at in 0..truth.size { fits(truth, at, longest_outing) }
}

proof fn rooms_are_the_same(truth: [Entry], entries: [Entry], until: Int) {
  require is_reading(truth, entries), 0 <= until <= entries.size
  decreases until
  claim every at in 0..until { last_named_room(truth, at) == last_named_room(entries, at) }

  if until > 0 { rooms_are_the_same(truth, entries, until - 1) }
}

// Whether it's the same as `really`, or else a "maybe" that doesn't have them in the wrong room.
pub spec fn Whereabouts.allows_for(self, really: Whereabouts) -> Bool {
  self == really or (self is :maybe(room) and (really is :in_no_room or really == :certain(room)))
}

pub proof fn whereabouts_allow_for_a_reading(
  true_steps: [Step],
  truth: [Entry],
  steps: [Step],
  entries: [Entry],
  longest_outing: Length?,
  minute: Minute,
) {
  require are_steps_of(true_steps, truth, longest_outing),
    are_steps_of(steps, entries, longest_outing)
  require is_reading(truth, entries), are_apart(entries)
  require every at in 0..entries.size { fits(entries, at, longest_outing) }
  claim whereabouts(steps, minute).allows_for(whereabouts(true_steps, minute))

  rooms_are_the_same(truth, entries, entries.size)
  whereabouts_follow_the_entries(steps, entries, longest_outing, minute)
  whereabouts_follow_the_entries(true_steps, truth, longest_outing, minute)
  at = entries.find_last_where(entry => entry.time.earliest <= minute) else return

  // If that entry hasn't really happened yet, they're where the one before it left them. Since it
  // fits, that's no room or the range's own.
  prove if at > 0 and minute < truth[at].time.earliest { is_latest(truth, at - 1, minute) }
}
