// Acts out a random day, and types it up with some records left out. It shares no code with the
// program.
import random

pub const room_names: List<Text> = ["Babies", "Toddlers", "Garden"]

// Everyone is home by then.
pub const last_minute = 60

// `per_carer` is 0 for a carer. These are the people in the sample register.
pub table Actor | label: Str | per_carer: Int {
  malar         | "Malar"    | 0
  devi          | "Devi"     | 0
  rani          | "Rani"     | 0
  kavin         | "Kavin"    | 2
  nila          | "Nila"     | 2
  amal          | "Amal"     | 2
  ravi          | "Ravi"     | 3
  sita          | "Sita"     | 3
  tharu         | "Tharu"    | 3
  uma           | "Uma"      | 3
}

pub fn Actor.is_carer(self) -> Bool { @per_carer == 0 }

pub type Place = home | inside(Text) | out_of(Text)

pub fn Place.room(self) -> Str {
  match self {
    :inside(room) | :out_of(room) => room
    :home => ""
  }
}

// Something that happened, and where it left the actor. `line` is 0 until it's typed.
pub data Act { minute: Int, words: Text, place: Place, is_recorded: Bool, line: Int = 0 }

// The longest feeding visit, in minutes. In this range a day has visits on both sides of it.
pub type Limit = Int where 1 <= it <= 20

// `acts` has a list for each actor, in the order that they happened.
pub data Acted { log: Text, acts: List<List<Act>>, limit: Limit? }

// Whether the two would read as one feeding visit that's over the limit.
pub fn is_long_visit(start: Act, end: Act, limit: Limit?) -> Bool {
  limit is some(minutes)
    and start.words == "feed"
    and end.words.starts_with("fed")
    and end.minute > start.minute + minutes
}

pub fn time_text(minute: Int) -> Text { "{(minute / 60).zero_pad(2)}:{(minute % 60).zero_pad(2)}" }

// Returns what the supervisor would type, where it leaves the actor, and if it may be left out.
fn next_act(
  edit rng: random.Rng,
  actor: Actor,
  last: Act?,
  is_closing: Bool,
) -> (Text, Place, Bool) {
  (out, back, leave) = if actor.is_carer() {
    ("break", "back", "leave")
  } else {
    ("feed", "fed", "pickup")
  }

  other = room_names[rng.below(3)]
  match last?.place else Place.home {
    :home => if last?.is_recorded == false and rng.below(2) == 0 {
      ("gone", :home, false)
    } else {
      ("arrive {other}", :inside(other), false)
    }
    :out_of(room) => if room == other {
      (back, :inside(room), true)
    } else {
      ("{back} {other}", :inside(other), false)
    }
    :inside(room) => match if is_closing { 0 } else { rng.below(4) } {
      0 => (leave, :home, true)
      1 => (out, :out_of(room), true)
      else => ("{if room == other { "seen" } else { "move" }} {other}", :inside(other), false)
    }
  }
}

// An entry vouches for its own minute, so nothing later in that minute is left out. And a break
// with neither end recorded leaves no trace, so no report could show it.
fn can_go_unrecorded(earlier: [Act], minute: Int, place: Place) -> Bool {
  not earlier.any(act => act.is_recorded and act.minute == minute)
    and (place is :home or earlier.last()?.is_recorded == true)
}

fn acts_of(edit rng: random.Rng, actor: Actor, is_careless: Bool) -> List<Act> {
  var acts = List<Act>()
  for minute in 0..=last_minute {
    is_closing = minute >= last_minute - 2
    var odds = 8
    while if is_closing {
      (acts.last()?.place else Place.home) is not :home
    } else {
      rng.below(odds) == 0
    } {
      (words, place, is_optional) = next_act(edit rng, actor, acts.last(), is_closing)
      is_left_out =
        is_careless and is_optional and can_go_unrecorded(acts, minute, place) and rng.below(3) == 0
      acts.push(Act { minute, words, place, is_recorded: not is_left_out })

      // One act makes another in the same minute likelier.
      odds = 4
    }
  }

  acts
}

// Leaves out the end of one visit and the start of the next, wherever the limit can show it.
fn run_visits_together(edit acts: List<Act>, limit: Limit?) {
  for at in 3..acts.size {
    (start, back, again, end) = (acts[at - 3], acts[at - 2], acts[at - 1], acts[at])
    if start.is_recorded
        and end.is_recorded
        and is_long_visit(start, end, limit)
        and back.words == "fed"
        and back.minute > start.minute
        and again.words == "feed" {
      acts[at - 2].is_recorded = false
      acts[at - 1].is_recorded = false
    }
  }
}

pub fn act_out(seed: Int, is_careless: Bool, limit: Limit? = none) -> Acted {
  var rng = random.new(seed), acts = List<List<Act>>(), typing_order = List<(Actor, Int)>()
  for actor in Actor.all {
    acts.push(acts_of(edit rng, actor, is_careless))
    if is_careless { run_visits_together(edit acts[Int(actor)], limit) }
    for act in acts[Int(actor)] {
      if act.is_recorded { typing_order.push((actor, act.minute)) }
    }
  }

  // The lines are typed in any order, except that one actor's in one minute keep theirs.
  rng.shuffle(edit typing_order)
  var log = "date: 2027-01-07\n"
  for at, (actor, minute) in typing_order {
    edit act = acts[Int(actor)].first_where(
      each => each.is_recorded and each.minute == minute and each.line == 0
    ) else panic("each turn is for an act")
    act.line = at + 2
    log.add("{time_text(minute)} {act.words}: {actor.label}\n")
  }

  Acted { log, acts, limit }
}

// Who was really in the room.
pub fn Acted.actors_in(self, room: Str, minute: Int) -> List<Actor> {
  Actor.all.filter(actor => {
    @acts[Int(actor)].last_where(act => act.minute <= minute)?.place == Place.inside(room)
  })
}

// Whether records were left out after act `at`, or the limit says that they may have been.
pub fn Acted.is_in_doubt_after(self, actor: Actor, at: Int) -> Bool {
  acts = @acts[Int(actor)][..]
  next = acts.get(at + 1) else return false
  not next.is_recorded or is_long_visit(acts[at], next, @limit)
}

pub type Known = absent | maybe | there

// What the log lets anyone know. This goes by which acts were really left out, where the program
// has to work that out from the entries that weren't.
pub fn Acted.known(self, actor: Actor, room: Str, minute: Int) -> Known {
  acts = @acts[Int(actor)][..]
  at = acts.find_last_where(act => act.is_recorded and act.minute <= minute) else return :absent
  if acts[at].place.room() != room { return :absent }
  if acts[at].minute < minute and @is_in_doubt_after(actor, at) { return :maybe }
  if acts[at].place is :inside(_) { :there } else { :absent }
}

test "the days have `gone`, one actor's entries in the same minute, and lines out of order" {
  days = List.filled_by(5, seed => act_out(seed, true))
  expect days.any(acted => acted.log.contains(" gone: "))
  typed = days.flat_map(acted => acted.acts).map(acts => acts.filter(act => act.is_recorded))
  expect typed.any(acts => acts.chunks_by(act => act.minute).any(same => same.size > 1))
  expect typed.any(acts => not acts.map(act => act.line).is_sorted())
}

test "with a limit, the days have two visits that read as one, and visits that are really long" {
  lives = List.filled_by(20, seed => act_out(seed, true, 5)).flat_map(acted => acted.acts)
  expect lives.any(acts => {
    acts
      .split_where(act => act.is_recorded)
      .any(left_out => left_out.map(act => act.words) == ["fed", "feed"])
  })

  expect lives.any(
    acts => acts.chunks(2).any(two => two.size == 2 and is_long_visit(two[0], two[1], 5))
  )
}
