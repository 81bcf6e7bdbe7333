// Follows one person through the day, from the log's entries about them.
import ./clock { Minute }

// A room's position in the register.
pub type Room = Size

// Stepping out is a carer's break or a child's feeding visit. Departing is a carer's going home or
// a child's pickup. `found_gone` says that they had departed by then, without saying when.
pub type Action =
  | arrive(Room)
  | move(Room)
  | seen(Room)
  | step_out
  | come_back(Room?)
  | depart
  | found_gone

pub data Entry { time: Minute, action: Action, line: Size }

// What should have been recorded between two entries, or after the last one.
pub type Gap = departure | step_out | come_back

// An entry, the room that the person is in or has just left, and the gap that follows it.
pub data Step { entry: Entry, room: Room, gap: Gap? }

// Why an entry can't follow the one before it. A room here is where the log has the person.
pub type Reason = not_arrived | missing_move(Room) | already_there(Room) | same_minute

pub data Conflict { entry: Entry, reason: Reason }

pub type Whereabouts = in_no_room | inside(Room) | perhaps(Room)

table Action.ends_stay(self) -> Bool {
  :depart or :found_gone => true
  else                   => false
}

// `next` is none at the end of the day.
fn gap_between(action: Action, next: Action?) -> Gap? {
  if action.ends_stay() { return none }
  is_out = action is :step_out
  match next {
    none | some(:arrive(_)) | some(:found_gone) => :departure
    some(:come_back(_)) => if is_out { none } else { :step_out }
    some(:move(_)) | some(:seen(_)) | some(:step_out) | some(:depart) => if is_out {
      :come_back
    } else {
      none
    }
  }
}

// Only a way out of a room may go unrecorded, or a return to it after stepping out. That's what
// keeps a person in doubt to one room.
fn room_after(previous: Step?, entry: Entry) -> Room {
  if previous is some(step) and step.gap is not none and step.entry.time == entry.time {
    fail Conflict { entry, reason: :same_minute }
  }

  if entry.action is :arrive(room) { return room }
  last = previous else fail Conflict { entry, reason: :not_arrived }
  if last.entry.action.ends_stay() { fail Conflict { entry, reason: :not_arrived } }

  match entry.action {
    :seen(room) if room != last.room => fail Conflict { entry, reason: :missing_move(last.room) }
    :move(room) if room == last.room => fail Conflict { entry, reason: :already_there(room) }
    :move(room) | :come_back(some(room)) => room
    else => last.room
  }
}

// Whether the person is at the crèche after entry `at`, and no departure is recorded before they
// arrive again, are found gone or the log ends.
pub spec fn lacks_departure(entries: [Entry], at: Int) -> Bool {
  0 <= at < entries.size
    and entries[at].action is not :depart | :found_gone
    and (at + 1 == entries.size or entries[at + 1].action is :arrive(_) | :found_gone)
}

// Whether `minute` is after entry `at`, and before all the entries that follow it.
pub spec fn is_just_after(entries: [Entry], at: Int, minute: Int) -> Bool {
  0 <= at < entries.size
    and entries[at].time < minute
    and every later in at + 1..entries.size { minute < entries[later].time }
}

// Takes one person's entries, in order of time. Fails at the first that contradicts the others.
pub fn follow(entries: [Entry]) -> List<Step> {
  claim if succeeds { result.size == entries.size }
  claim if succeeds {
    every at in 0..entries.size {
      result[at].entry == entries[at]
        and (result[at].gap == :departure) == lacks_departure(entries, at)
    }
  }

  // A person is in the room that their entry names, and otherwise in the one that they were in.
  claim if succeeds {
    every at, step in result {
      match step.entry.action {
        :arrive(room) | :move(room) | :seen(room) | :come_back(some(room)) => step.room == room
        else => at > 0 and step.room == result[at - 1].room
      }
    }
  }

  // Without a departure, the person is neither taken to have left nor to have stayed.
  claim if succeeds {
    every at in 0..entries.size {
      every minute: Minute {
        if lacks_departure(entries, at) and is_just_after(entries, at, minute) {
          whereabouts(result, minute) == :perhaps(result[at].room)
        }
      }
    }
  }

  var steps = List<Step>()
  for at, entry in entries {
    room = room_after(steps.last(), entry)
    steps.push(Step { entry, room, gap: gap_between(entry.action, entries.get(at + 1)?.action) })
  }

  steps
}

// An entry vouches for its own minute. If a gap follows it, the doubt starts a minute later.
fn Step.whereabouts(self, minute: Minute) -> Whereabouts {
  if @gap is not none and minute > @entry.time { return :perhaps(@room) }
  match @entry.action {
    :arrive(_) | :move(_) | :seen(_) | :come_back(_) => :inside(@room)
    :step_out | :depart | :found_gone => :in_no_room
  }
}

pub fn whereabouts(steps: [Step], minute: Minute) -> Whereabouts {
  step = steps.last_where(each => each.entry.time <= minute) else return :in_no_room
  step.whereabouts(minute)
}
