// Acts out a random day, and types it up with some records left out and some times as ranges. It
// shares no code with the program.
import random

pub const room_names: List<Text> = ["Babies", "Toddlers", "Garden"]

// Everyone is home by then.
pub const last_minute = 60

// `per_carer` is 0 for a carer. These are the people in the sample register.
pub table Actor | label: Str | per_carer: Int {
  malar         | "Malar"    | 0
  devi          | "Devi"     | 0
  rani          | "Rani"     | 0
  kavin         | "Kavin"    | 2
  nila          | "Nila"     | 2
  amal          | "Amal"     | 2
  ravi          | "Ravi"     | 3
  sita          | "Sita"     | 3
  tharu         | "Tharu"    | 3
  uma           | "Uma"      | 3
}

pub fn Actor.is_carer(self) -> Bool { @per_carer == 0 }

pub type Place = home | inside(Text) | out_of(Text)

pub fn Place.room(self) -> Str {
  match self {
    :inside(room) | :out_of(room) => room
    :home => ""
  }
}

// Something that happened, and where it left the actor. `line` is 0 until it's typed. It really
// happened in `minute`, and is typed as between `earliest` and `latest`.
pub data Act {
  minute: Int,
  earliest: Int,
  latest: Int,
  words: Text,
  place: Place,
  is_recorded: Bool,
  line: Int = 0,
}

pub fn Act.is_range(self) -> Bool { @earliest < @latest }

pub fn Act.typed_time(self) -> Text {
  time_text(@earliest) + if @is_range() { "-{time_text(@latest)}" } else { "" }
}

// The longest feeding visit, in minutes. In this range a day has visits on both sides of it.
pub type Limit = Int where 1 <= it <= 20

// All that decides a day: its luck, how the supervisor types it up, and the register's rules.
pub data Setup {
  seed: Int,
  is_careless: Bool = false,  // some records are left out
  is_rushed: Bool = false,    // some times are typed as ranges
  is_strict: Bool = false,    // the strictest ratio in a room goes for all its children
  limit: Limit? = none,
}

// `acts` has a list for each actor, in the order that they happened.
pub data Acted { setup: Setup, log: Text, acts: List<List<Act>> }

// Whether the two would read as one feeding visit that could be over the limit.
pub fn is_long_visit(start: Act, end: Act, limit: Limit?) -> Bool {
  limit is some(minutes)
    and start.words == "feed"
    and end.words.starts_with("fed")
    and end.latest > start.earliest + minutes
}

pub fn time_text(minute: Int) -> Text { "{(minute / 60).zero_pad(2)}:{(minute % 60).zero_pad(2)}" }

// Returns what the supervisor would type, where it leaves the actor, and if it may be left out.
fn next_act(
  edit rng: random.Rng,
  actor: Actor,
  last: Act?,
  is_closing: Bool,
) -> (Text, Place, Bool) {
  (out, back, leave) = if actor.is_carer() {
    ("break", "back", "leave")
  } else {
    ("feed", "fed", "pickup")
  }

  other = room_names[rng.below(3)]
  match last?.place else Place.home {
    :home => if last?.is_recorded == false and rng.below(2) == 0 {
      ("gone", :home, false)
    } else {
      ("arrive {other}", :inside(other), false)
    }
    :out_of(room) => if room == other {
      (back, :inside(room), true)
    } else {
      ("{back} {other}", :inside(other), false)
    }
    :inside(room) => match if is_closing { 0 } else { rng.below(4) } {
      0 => (leave, :home, true)
      1 => (out, :out_of(room), true)
      else => ("{if room == other { "seen" } else { "move" }} {other}", :inside(other), false)
    }
  }
}

// An entry vouches for its own minute, so nothing later in that minute is left out. And a break
// with neither end recorded leaves no trace, so no report could show it.
fn can_go_unrecorded(earlier: [Act], minute: Int, place: Place) -> Bool {
  not earlier.any(act => act.is_recorded and act.minute == minute)
    and (place is :home or earlier.last()?.is_recorded == true)
}

fn acts_of(edit rng: random.Rng, actor: Actor, is_careless: Bool) -> List<Act> {
  var acts = List<Act>()
  for minute in 0..=last_minute {
    is_closing = minute >= last_minute - 2
    var odds = 8
    while if is_closing {
      (acts.last()?.place else Place.home) is not :home
    } else {
      rng.below(odds) == 0
    } {
      (words, place, is_optional) = next_act(edit rng, actor, acts.last(), is_closing)
      is_left_out =
        is_careless and is_optional and can_go_unrecorded(acts, minute, place) and rng.below(3) == 0
      acts.push(Act {
        minute,
        earliest: minute,
        latest: minute,
        words,
        place,
        is_recorded: not is_left_out,
      })

      // One act makes another in the same minute likelier.
      odds = 4
    }
  }

  acts
}

// Leaves out the end of one visit and the start of the next, wherever the limit can show it.
fn run_visits_together(edit acts: List<Act>, limit: Limit?) {
  for at in 3..acts.size {
    (start, back, again, end) = (acts[at - 3], acts[at - 2], acts[at - 1], acts[at])
    if start.is_recorded
        and end.is_recorded
        and is_long_visit(start, end, limit)
        and back.words == "fed"
        and back.minute > start.minute
        and again.words == "feed" {
      acts[at - 2].is_recorded = false
      acts[at - 1].is_recorded = false
    }
  }
}

// Widens about half the times into ranges, each of which the log should accept.
fn blur_times(edit rng: random.Rng, edit acts: List<Act>, limit: Limit?) {
  for at in 0..acts.size {
    var act = acts[at]
    if not act.is_recorded or act.words.cut(' ').0 is "move" | "seen" | "gone" { continue }
    if rng.below(2) == 0 { continue }
    act.earliest = max(act.minute - rng.below(10), 0)
    act.latest = min(act.minute + rng.below(10), last_minute)

    // Neighbours may share an end minute, unless something was left out between them.
    if acts[at + 1..].first_where(later => later.is_recorded) is some(next) {
      act.latest = min(act.latest, next.minute - if acts[at + 1].is_recorded { 0 } else { 1 })
    }

    if acts[..at].last_where(earlier => earlier.is_recorded) is some(last) {
      is_direct = acts[at - 1].is_recorded
      act.earliest = max(act.earliest, last.latest + if is_direct { 0 } else { 1 })
      is_in_doubt = not is_direct or is_long_visit(last, act, limit)
      if is_in_doubt and act.place is :inside(room) and room != last.place.room() { continue }
    }

    acts[at] = act
  }
}

pub fn act_out(setup: Setup) -> Acted {
  Setup { seed, is_careless, is_rushed, limit, .. } = setup
  var rng = random.new(seed), acts = List<List<Act>>(), typing_order = List<(Actor, Text)>()
  for actor in Actor.all {
    acts.push(acts_of(edit rng, actor, is_careless))
    if is_careless { run_visits_together(edit acts[Int(actor)], limit) }
    if is_rushed { blur_times(edit rng, edit acts[Int(actor)], limit) }
    for act in acts[Int(actor)] {
      if act.is_recorded { typing_order.push((actor, act.typed_time())) }
    }
  }

  // The lines are typed in any order, except that one actor's with the same time keep theirs.
  rng.shuffle(edit typing_order)
  var log = "date: 2027-01-07\n"
  for at, (actor, when) in typing_order {
    edit act = acts[Int(actor)].first_where(
      each => each.is_recorded and each.typed_time() == when and each.line == 0
    ) else panic("each turn is for an act")
    act.line = at + 2
    log.add("{when} {act.words}: {actor.label}\n")
  }

  Acted { setup, log, acts }
}

// Who was really in the room.
pub fn Acted.actors_in(self, room: Str, minute: Int) -> List<Actor> {
  Actor.all.filter(actor => {
    @acts[Int(actor)].last_where(act => act.minute <= minute)?.place == Place.inside(room)
  })
}

// Whether records were left out after act `at`, or the limit says that they may have been.
pub fn Acted.is_in_doubt_after(self, actor: Actor, at: Int) -> Bool {
  acts = @acts[Int(actor)][..]
  next = acts.get(at + 1) else return false
  not next.is_recorded or is_long_visit(acts[at], next, @setup.limit)
}

// Whether the actor is within a range in which they enter the room or leave it.
pub fn Acted.is_within_range(self, actor: Actor, room: Str, minute: Int) -> Bool {
  acts = @acts[Int(actor)][..]
  at = acts.find_where(act => act.earliest <= minute < act.latest) else return false
  room == acts[if acts[at].place is :home { at - 1 } else { at }].place.room()
}

pub type Known = absent | maybe | certain

// What the log lets anyone know. This goes by which acts were really left out, where the program
// has to work that out from the entries that weren't.
pub fn Acted.known(self, actor: Actor, room: Str, minute: Int) -> Known {
  if @is_within_range(actor, room, minute) { return :maybe }
  acts = @acts[Int(actor)][..]
  at = acts.find_last_where(act => act.is_recorded and act.latest <= minute) else return :absent
  if acts[at].place.room() != room { return :absent }
  is_vouched_for = not acts[at].is_range() and acts[at].minute == minute
  if not is_vouched_for and @is_in_doubt_after(actor, at) { return :maybe }
  if acts[at].place is :inside(_) { :certain } else { :absent }
}

test "the days have `gone`, one actor's entries in the same minute, and lines out of order" {
  days = List.filled_by(5, seed => act_out(Setup { seed, is_careless: true }))
  expect days.any(acted => acted.log.contains(" gone: "))
  typed = days.flat_map(acted => acted.acts).map(acts => acts.filter(act => act.is_recorded))
  expect typed.any(acts => acts.chunks_by(act => act.minute).any(same => same.size > 1))
  expect typed.any(acts => not acts.map(act => act.line).is_sorted())
}

test "with a limit, the days have two visits that read as one, and visits that are really long" {
  days = List.filled_by(20, seed => act_out(Setup { seed, is_careless: true, limit: 5 }))
  lives = days.flat_map(acted => acted.acts)
  expect lives.any(acts => {
    acts
      .split_where(act => act.is_recorded)
      .any(left_out => left_out.map(act => act.words) == ["fed", "feed"])
  })

  expect lives.any(
    acts => acts.chunks(2).any(two => two.size == 2 and is_long_visit(two[0], two[1], 5))
  )
}

test "rushed days have a range on each verb that takes one, and ranges that share an end minute" {
  setups = List.filled_by(10, seed => Setup { seed, is_careless: true, is_rushed: true, limit: 5 })
  lives = setups.flat_map(setup => act_out(setup).acts)
  ranges = lives.flat_map(acts => acts.filter(act => act.is_range()))
  expect Set.of(ranges.map(act => "{act.words.cut(' ').0}")).size == 7
  expect lives.any(acts => acts.chunks(2).any(two => {
    two.size == 2 and two.all(act => act.is_range()) and two[0].latest == two[1].earliest
  }))
}
