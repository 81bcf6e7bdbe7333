// Follows one person through the day, from the log's entries about them.
part proofs/trail

import ./clock { Length, Minute, Time }

// A room's position in the register.
pub type Room = Size

// Stepping out is a carer's break or a child's feeding visit. Departing is a carer's going home or
// a child's pickup. `found_gone` says that they had departed by then, without saying when.
pub type Action =
  | arrive(Room)
  | move(Room)
  | seen(Room)
  | step_out
  | come_back(Room?)
  | depart
  | found_gone

pub data Entry { time: Time, action: Action, line: Size }
  where time.is_exact() or action.takes_range()

// What should have been recorded between two entries, or after the last one. An outing that's
// `longer_than` its limit may be two, with the return from one and the start of the other left out.
pub type Gap = departure | step_out | come_back | longer_than(Length)

// An entry, the room that the person is in or has just left, and the gap that follows it.
pub data Step { entry: Entry, room: Room, gap: Gap? }

// Why an entry can't follow the one before it. A room here is the one that they were last in.
pub type Reason =
  | not_arrived
  | missing_move(Room)
  | already_there(Room)
  | missing_return(Room)
  | same_minute
  | overlaps(Entry)
  | two_rooms(last: Room, entered: Room)

pub data Conflict { entry: Entry, reason: Reason }

// Someone is a "maybe" in a room if a gap or a range leaves it open whether they were there.
pub type Whereabouts = in_no_room | certain(Room) | maybe(Room)

// Someone's whereabouts, as seen from one room.
pub type Presence = absent | maybe | certain

pub fn Entry.citation(self) -> Text { "{@time.text()} (line {@line})" }

table Action.ends_stay(self) -> Bool {
  :depart or :found_gone => true
  else                   => false
}

// A range on a move would leave someone in doubt in two rooms. The other two say what was known at
// one minute.
pub table Action.takes_range(self) -> Bool {
  :arrive(_) or :step_out or :come_back(_) or :depart => true
  :move(_) or :seen(_) or :found_gone                 => false
}

// `next` is none at the end of the day.
fn gap_between(entry: Entry, next: Entry?, longest_outing: Length?) -> Gap? {
  if entry.action.ends_stay() { return none }
  later = next else return :departure
  is_out = entry.action is :step_out
  match later.action {
    :arrive(_) | :found_gone => :departure
    :come_back(_) if is_out => {
      limit = try longest_outing
      if later.time.latest - entry.time.earliest > limit { :longer_than(limit) } else { none }
    }
    :come_back(_) => :step_out
    :move(_) | :seen(_) | :step_out | :depart => if is_out { :come_back } else { none }
  }
}

// Why `next` can't end the gap that follows this step.
fn Step.gap_conflict(self, next: Entry) -> Reason? {
  gap = try @gap
  if @entry.time.latest == next.time.earliest and gap is not :longer_than(_) { return :same_minute }
  if next.time.is_exact() { return none }
  match next.action {
    :arrive(room) | :come_back(some(room)) if room != @room => :two_rooms(@room, room)
    else => none
  }
}

// Only a way out of a room may go unrecorded, or a return to it after stepping out. That's what
// keeps a person in doubt to one room.
fn room_after(previous: Step?, entry: Entry) -> Room {
  if previous is some(step) and step.gap_conflict(entry) is some(reason) {
    fail Conflict { entry, reason }
  }

  if entry.action is :arrive(room) { return room }
  last = previous else fail Conflict { entry, reason: :not_arrived }
  if last.entry.action.ends_stay() { fail Conflict { entry, reason: :not_arrived } }

  reason: Reason = match entry.action {
    :seen(room) if room != last.room => :missing_move(last.room)
    :move(room) if room == last.room => :already_there(room)
    :move(room) | :come_back(some(room)) => return room
    else => return last.room
  }

  is_out = last.entry.action is :step_out
  fail Conflict { entry, reason: if is_out { :missing_return(last.room) } else { reason } }
}

pub spec fn are_as_typed(entries: [Entry]) -> Bool {
  every i in 0..entries.size {
    every j in 0..i { entries[j].line <= entries[i].line }
  }
}

// They're in order of time, and those with the same time are in the order of their lines.
pub spec fn are_in_order(entries: [Entry]) -> Bool {
  every i in 0..entries.size {
    every j in 0..i {
      entries[j].time < entries[i].time
        or (entries[j].time == entries[i].time and entries[j].line <= entries[i].line)
    }
  }
}

// Each is over by the time that the next starts, though they may share that minute.
pub spec fn are_apart(entries: [Entry]) -> Bool {
  every i in 0..entries.size {
    every j in 0..i { entries[j].time.latest <= entries[i].time.earliest }
  }
}

// Whether the person is at the crèche after entry `at`, and no departure is recorded before they
// arrive again, are found gone or the log ends.
pub spec fn lacks_departure(entries: [Entry], at: Int) -> Bool {
  0 <= at < entries.size
    and entries[at].action is not :depart | :found_gone
    and (at + 1 == entries.size or entries[at + 1].action is :arrive(_) | :found_gone)
}

// Whether the person steps out at entry `at`, and their next entry needs them to have come back.
pub spec fn lacks_return(entries: [Entry], at: Int) -> Bool {
  0 <= at < entries.size - 1
    and entries[at].action is :step_out
    and entries[at + 1].action is :move(_) | :seen(_) | :step_out | :depart
}

// Whether the person is in a room after entry `at`, and their next entry has them coming back.
pub spec fn lacks_step_out(entries: [Entry], at: Int) -> Bool {
  0 <= at < entries.size - 1
    and puts_in_a_room(entries[at].action)
    and entries[at + 1].action is :come_back(_)
}

// Whether the person steps out at entry `at`, and their next entry has them coming back too late.
pub spec fn is_out_too_long(entries: [Entry], at: Int, longest_outing: Length?) -> Bool {
  0 <= at < entries.size - 1
    and entries[at].action is :step_out
    and entries[at + 1].action is :come_back(_)
    and longest_outing is some(limit)
    and entries[at].time.earliest + limit < entries[at + 1].time.latest
}

pub spec fn lacks_record(entries: [Entry], at: Int, longest_outing: Length?) -> Bool {
  lacks_departure(entries, at)
    or lacks_return(entries, at)
    or lacks_step_out(entries, at)
    or is_out_too_long(entries, at, longest_outing)
}

pub spec fn puts_in_a_room(action: Action) -> Bool {
  action is :arrive(_) | :move(_) | :seen(_) | :come_back(_)
}

// The room that entry `at` names, or else the last one that was named before it.
pub spec fn last_named_room(entries: [Entry], at: Int) -> Room? {
  if not 0 <= at < entries.size { return none }
  match entries[at].action {
    :arrive(room) | :move(room) | :seen(room) | :come_back(some(room)) => room
    else => last_named_room(entries, at - 1)
  }
}

// Whether entry `at` can follow the ones before it.
pub spec fn fits(entries: [Entry], at: Int, longest_outing: Length?) -> Bool {
  if not 0 <= at < entries.size { return false }

  // No record goes missing within a minute. A long outing doesn't mean that one did.
  if lacks_record(entries, at - 1, none)
      and entries[at - 1].time.latest == entries[at].time.earliest {
    return false
  }

  // A range that ends a gap is in the same room as the gap.
  if lacks_record(entries, at - 1, longest_outing)
      and not entries[at].time.is_exact()
      and last_named_room(entries, at - 1) != last_named_room(entries, at) {
    return false
  }

  is_at_creche = at > 0 and entries[at - 1].action is not :depart | :found_gone
  match entries[at].action {
    :arrive(_) => true
    :seen(room) => is_at_creche and last_named_room(entries, at - 1) == room
    :move(room) => is_at_creche and last_named_room(entries, at - 1) != room
    else => is_at_creche
  }
}

// Whether entry `at` is the last one that has started by `minute`.
pub spec fn is_latest(entries: [Entry], at: Int, minute: Int) -> Bool {
  0 <= at < entries.size
    and entries[at].time.earliest <= minute
    and every later in at + 1..entries.size { minute < entries[later].time.earliest }
}

// There's a step for each entry, which has the right room, and a gap just if a record is missing.
pub spec fn are_steps_of(steps: [Step], entries: [Entry], longest_outing: Length?) -> Bool {
  steps.size == entries.size and every at, step in steps {
    step.entry == entries[at]
      and last_named_room(entries, at) == step.room
      and (step.gap == :departure) == lacks_departure(entries, at)
      and (step.gap == :come_back) == lacks_return(entries, at)
      and (step.gap == :step_out) == lacks_step_out(entries, at)
      and (step.gap is some(:longer_than(_))) == is_out_too_long(entries, at, longest_outing)
  }
}

// Entries that overlap have no known order, so they could make good ones look contradictory.
fn refuse_overlap(entries: [Entry]) {
  claim succeeds == are_apart(entries)

  for at in 1..entries.size {
    if entries[at].time.earliest < entries[at - 1].time.latest {
      fail Conflict { entry: entries[at], reason: :overlaps(entries[at - 1]) }
    }
  }
}

// Takes one person's entries, in order of time. Fails at the first overlap, or else at the first
// entry that contradicts the others.
pub fn follow(entries: [Entry], longest_outing: Length?) -> List<Step> {
  claim succeeds
    == (are_apart(entries) and every at in 0..entries.size { fits(entries, at, longest_outing) })
  claim if succeeds { are_steps_of(result, entries, longest_outing) }

  refuse_overlap(entries)
  var steps = List<Step>()
  for at, entry in entries {
    invariant steps.size == at
    invariant every done, step in steps {
      step.entry == entries[done]
        and last_named_room(entries, done) == step.room
        and (step.gap == :departure) == lacks_departure(entries, done)
        and (step.gap == :come_back) == lacks_return(entries, done)
        and (step.gap == :step_out) == lacks_step_out(entries, done)
        and (step.gap is some(:longer_than(_))) == is_out_too_long(entries, done, longest_outing)
    }

    room = room_after(steps.last(), entry)
    steps.push(Step { entry, room, gap: gap_between(entry, entries.get(at + 1), longest_outing) })
  }

  steps
}

// An exact entry vouches for its own minute. If a gap follows it, the doubt starts a minute later.
// A range vouches for none, so its doubt runs straight into a gap's.
fn Step.whereabouts(self, minute: Minute) -> Whereabouts {
  if minute < @entry.time.latest { return :maybe(@room) }
  if @gap is not none and minute > @entry.time.earliest { return :maybe(@room) }
  match @entry.action {
    :arrive(_) | :move(_) | :seen(_) | :come_back(_) => :certain(@room)
    :step_out | :depart | :found_gone => :in_no_room
  }
}

pub fn whereabouts(steps: [Step], minute: Minute) -> Whereabouts {
  step = steps.last_where(each => each.entry.time.earliest <= minute) else return :in_no_room
  step.whereabouts(minute)
}

// Says where someone is in every minute of the day, in terms of their entries alone.
pub proof fn whereabouts_follow_the_entries(
  steps: [Step],
  entries: [Entry],
  longest_outing: Length?,
  minute: Minute,
) {
  require are_steps_of(steps, entries, longest_outing)

  spec found = whereabouts(steps, minute)
  claim if every entry in entries { minute < entry.time.earliest } { found is :in_no_room }

  // Within a range, they may be in the room that they're entering or leaving, whatever else they
  // did.
  claim every at, entry in entries {
    if are_apart(entries) and entry.time.earliest <= minute < entry.time.latest {
      found is :maybe(room) and last_named_room(entries, at) == room
    }
  }

  // After a missing record, they're neither taken to have left nor to have stayed.
  claim every at, entry in entries {
    if is_latest(entries, at, minute)
        and lacks_record(entries, at, longest_outing)
        and entry.time.earliest < minute {
      found is :maybe(room) and last_named_room(entries, at) == room
    }
  }

  // Otherwise they're where their latest entry left them.
  claim every at, entry in entries {
    if is_latest(entries, at, minute)
        and entry.time.latest <= minute
        and (entry.time.earliest == minute or not lacks_record(entries, at, longest_outing)) {
      if puts_in_a_room(entry.action) {
        found is :certain(room) and last_named_room(entries, at) == room
      } else {
        found is :in_no_room
      }
    }
  }
}

// Someone who is in a room, and has no departure from then on, lacks one.
pub proof fn a_stay_ends_or_lacks_departure(entries: [Entry], from: Int) {
  require 0 <= from < entries.size, entries[from].action is not :depart | :found_gone
  require every at in from..entries.size { entries[at].action is not :depart }
  decreases entries.size - from
  claim any at in from..entries.size { lacks_departure(entries, at) }

  if not lacks_departure(entries, from) { a_stay_ends_or_lacks_departure(entries, from + 1) }
}

// The two harms: counting on a carer who may have gone, and losing a child who may be there.
pub proof fn nothing_is_assumed(
  steps: [Step],
  entries: [Entry],
  longest_outing: Length?,
  minute: Minute,
) {
  require are_steps_of(steps, entries, longest_outing)

  spec found = whereabouts(steps, minute)

  // Nobody is certainly in a room after the last that the log says of them.
  claim if found is :certain(_) {
    any entry in entries { minute <= entry.time.earliest }
  }

  // Nobody who has been in a room drops out of every count, unless an entry since then says so.
  claim every at, entry in entries {
    if found is :in_no_room and entry.time.earliest <= minute and puts_in_a_room(entry.action) {
      any later in entries[at + 1..] {
        later.time.latest <= minute and later.action is :step_out | :depart | :found_gone
      }
    }
  }
}
