// Reads the register: the crèche's rooms, rules, carers and children.
import time
import ./clock
import ./ratios { Parts }
import ./trail { Room }
import ./typed { Problem, mistake }

// The ratio of the children who are under an age, and too old for any younger band.
data Band { under_months: Int, per_carer: Parts, line: Size }

// A carer has no date of birth.
pub data Member { name: Text, born: time.Date? }

pub type Register {
  pub readonly rooms: List<Text> = [],
  pub readonly members: List<Member> = [],
  pub readonly rule: ratios.Rule = ratios.Rule { whole: 1 },
  pub readonly longest_visit: clock.Length? = none,
  pub readonly opens: clock.Minute? = none,
  settings_given: Set<Text> = Set(),
  bands: List<Band> = [],
  room_by_key: Map<Text, Room> = Map(),
  member_by_key: Map<Text, Size> = Map(),
}
  // Every child's share of a carer is exact.
  claim every band in @bands { @rule.whole % band.per_carer == 0 }

  // No age has two ratios.
  claim @bands.all_distinct(band => band.under_months)

  // No name has a colon. So a rule that's typed at the end of a list of names, as in
  // `carers: Malar, mixed ages: strictest`, is never mistaken for one of them.
  claim every room in @rooms { not room.has(':') }
  claim every member in @members { not member.name.has(':') }

  // A name leads to the one member who has it.
  claim every at, member in @members { @member_by_key.get(typed.name_key(member.name)) == at }
  claim every key, at in @member_by_key {
    at < @members.size and typed.name_key(@members[at].name) == key
  }

pub fn parse(text: Str) -> Register {
  claim if succeeds {
    every older in result.bands {
      every younger in result.bands {
        if younger.under_months < older.under_months { younger.per_carer <= older.per_carer }
      }
    }
  }

  var register = Register {}, problems = List<Problem>()
  for line in typed.lines(text) {
    register.add_line(line) catch e {
      problems.push(Problem { line: line.number, message: e.message })
    }
  }

  typed.refuse_any(problems + stricter_for_older(register.bands))
  register
}

// Such a ratio is likely a slip in its age, which leaves the babies with an older child's ratio.
fn stricter_for_older(bands: [Band]) -> List<Problem> {
  bands.filter_map(older => {
    younger = try bands.first_where(band => {
      band.under_months < older.under_months and band.per_carer > older.per_carer
    })

    Problem {
      line: older.line,
      message: "this ratio is stricter than the one for younger children on line {younger.line}: "
        + "is an age or a ratio wrong?",
    }
  })
}

fn Register.add_line(edit self, line: typed.Line) {
  (head, value) = typed.split(line.text())
  lower_head = head.lower_ascii()
  match lower_head.words().list()[..] {
    ["room"] | ["rooms"] => for name in typed.names(value) { @add_room(name) }
    ["carer"] | ["carers"] => for name in typed.names(value) { @add_member(name, none) }
    ["child", "born", date] => for name in typed.names(value) {
      @add_member(name, typed.date(date))
    }
    ["ratio", "under", age, unit] =>
      @add_band(parse_months(age, unit), parse_ratio(value), line.number)
    ["mixed", "ages"] => @set_mixed_ages(value)
    ["longest", "feeding", "visit"] => @set_longest_visit(value)
    ["opens"] => @set_opening_time(value)
    else => fail mistake(
      "expected rooms, carers, child born DATE, ratio under AGE, mixed ages, opens"
        + " or longest feeding visit"
    )
  }
}

fn parse_months(age: Str, unit: Str) -> Int {
  months_in_unit = match unit {
    "month" | "months" => 1
    "year" | "years" => 12
    else => fail mistake("an age is in months or years")
  }

  months = age.to_int().map(count => count.checked_mul(months_in_unit)) else none
  if months is some(count) and count > 0 { return count }
  fail mistake("expected an age such as 18 months or 3 years")
}

fn parse_ratio(text: Str) -> Parts {
  if text.lower_ascii().strip_suffix(" per carer") is some(digits)
      and digits.to_int() is some(count) {
    if Parts.of(count) is some(per_carer) { return per_carer }
  }

  fail mistake("expected a ratio such as 3 per carer")
}

// A second line for a setting is refused, even if the first couldn't be understood.
fn Register.allow_once(edit self, setting: Str) {
  if not @settings_given.add(setting) { fail mistake("there's already {setting}") }
}

fn Register.set_mixed_ages(edit self, word: Str) {
  @allow_once("a rule for mixed ages")
  @rule.mixed_ages = ratios.MixedAges.from_name(word.lower_ascii())
    else fail mistake("mixed ages is either shares or strictest")
}

fn Register.set_longest_visit(edit self, text: Str) {
  @allow_once("a longest feeding visit")
  @longest_visit = clock.parse_length(text)
    else fail mistake("expected a length such as 45 minutes, with a whole number from 1 up")
}

fn Register.set_opening_time(edit self, text: Str) {
  @allow_once("an opening time")
  @opens = typed.time_of_day(text)
}

fn Register.add_room(edit self, name: Str) {
  refuse_colon(name)
  key = typed.name_key(name)
  if @room_by_key.has(key) { fail mistake("there's already a room called {name}") }
  @room_by_key[key] = @rooms.size
  @rooms.push(name)
}

fn Register.add_member(edit self, name: Str, born: time.Date?) {
  refuse_colon(name)
  key = typed.name_key(name)
  refuse_only_initials(name, key)
  refuse_joined_names(name, key)
  if @member_by_key.has(key) {
    fail mistake("there's already someone called {name}, so add an initial to tell them apart")
  }

  @member_by_key[key] = @members.size
  @members.push(Member { name, born })
}

fn refuse_colon(name: Str) {
  if name.has(':') {
    fail mistake("a name can't have a colon in it: does \"{name}\" need a line of its own?")
  }
}

// This and the next go by the name's key, so that capitals and invisible characters don't matter.
fn refuse_only_initials(name: Str, key: Str) {
  if key.replace(".", " ").words().all(word => word.size == 1 and word[0].is_letter()) {
    fail mistake(
      "\"{name}\" is only initials: commas separate names, "
        + "so write a name without one, as in M. Perera"
    )
  }
}

fn refuse_joined_names(name: Str, key: Str) {
  if key.words().any(word => word is "and" | "&") {
    fail mistake(
      "\"{name}\" would count as one person: commas separate names, so leave out \"and\" or \"&\""
    )
  }
}

fn Register.add_band(edit self, under_months: Int, per_carer: Parts, line: Size) {
  if @bands.any(band => band.under_months == under_months) {
    fail mistake("there's already a ratio for that age")
  }

  // A carer's parts have to divide evenly among the children of every band.
  multiple = i128(@rule.whole / @rule.whole.gcd(per_carer)) * per_carer
  @rule.whole = Parts.of(multiple) else fail mistake("the ratios are too large to add up exactly")
  @bands.push(Band { under_months, per_carer, line })
}

pub fn Register.find_room(self, name: Str) -> Room {
  @room_by_key.get(typed.name_key(name)) else fail mistake("the register has no room called {name}")
}

// Returns a position in `members`.
pub fn Register.find_member(self, name: Str) -> Size {
  claim if succeeds { result < @members.size }
  claim every at, member in @members {
    (typed.name_key(member.name) == typed.name_key(name)) == (succeeds and result == at)
  }

  @member_by_key.get(typed.name_key(name))
    else fail mistake("the register has nobody called {name}")
}

// A child moves up to the next band on the day that they reach its age.
pub fn Register.role_on(self, member: Member, date: time.Date) -> ratios.Role {
  claim if succeeds { (result is :carer) == (member.born is none) }

  // A child takes the share of the youngest band that they're under, and is refused only if none
  // is.
  claim if member.born is some(born) {
    succeeds
      == (born <= date and any band in @bands { born.months_until(date) < band.under_months })
  } else {
    succeeds
  }

  claim if succeeds and result is :child(parts) and member.born is some(born) {
    any band in @bands {
      born.months_until(date) < band.under_months
        and parts * band.per_carer == @rule.whole
        and every other in @bands {
          other.under_months <= born.months_until(date) or band.under_months <= other.under_months
        }
    }
  }

  born = member.born else return :carer
  if born > date {
    fail mistake("the register says that {member.name} isn't born until {born}")
  }

  months = born.months_until(date)
  bands = @bands.filter(band => months < band.under_months)
  band = bands.min_by(each => each.under_months)
    else fail mistake("no ratio covers {member.name}, who is {months.with_noun("month")} old")
  :child(@rule.whole / band.per_carer)
}

// The harm of a wrong age: a child is judged by a looser ratio than some line gives for an age that
// they're under.
pub proof fn no_child_gets_a_looser_ratio(text: Str, member: Member, date: time.Date) {
  claim if parse(text) returns creche
      and creche.role_on(member, date) returns role
      and role is :child(parts)
      and member.born is some(born) {
    every band in creche.bands {
      if born.months_until(date) < band.under_months { parts * band.per_carer >= creche.rule.whole }
    }
  }
}
