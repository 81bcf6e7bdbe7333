// Reads the supervisor's log of one day, and rebuilds the day from it.
import time
import ./clock
import ./day { Day, Person }
import ./register { Register }
import ./trail { Action, Entry, Room }
import ./typed { Problem, mistake }

table Verb | is_for_carers: Bool | is_for_children: Bool {
  arrive   | true                | true
  move     | true                | true
  seen     | true                | true
  gone     | true                | true
  break    | true                | false
  back     | true                | false
  leave    | true                | false
  feed     | false               | true
  fed      | false               | true
  pickup   | false               | true
}

// What a line of the log says. A date's line is kept unread, since a second one is refused for
// being the second, however it's written.
type Statement = date(line: Str) | event(Event)

// The entry is about each of the people named.
data Event { verb: Verb, entry: Entry, names: List<Str> }

// `entries` has a list for each member of the register, in the order typed.
type Logbook { date: time.Date? = none, entries: List<List<Entry>> }

// Whether the line has that entry, and names that member.
pub spec fn says(creche: Register, line: typed.Line, member: Int, entry: Entry) -> Bool {
  event_on(creche, line) is some(event)
    and event.entry == entry
    and any name in event.names { is_name_of(creche, name, member) }
}

spec fn event_on(creche: Register, line: typed.Line) -> Event? {
  if read_line(creche, line) returns statement and statement is :event(event) { return event }
  none
}

spec fn is_name_of(creche: Register, name: Str, member: Int) -> Bool {
  if creche.find_member(name) returns found { found == member } else { false }
}

// Whether the line is a date, or else an event whose names are all in the register.
spec fn is_understood(creche: Register, line: typed.Line) -> Bool {
  if event_on(creche, line) is some(event) {
    every name in event.names { creche.find_member(name) returns _ }
  } else {
    read_line(creche, line) returns _
  }
}

// Whether the line is an event from before the crèche opens.
spec fn is_early(creche: Register, line: typed.Line) -> Bool {
  creche.opens is some(opening)
    and event_on(creche, line) is some(event)
    and event.entry.time.earliest < opening
}

// Whether `person` is that member of the register, with just the entries that the lines give them.
spec fn is_person_of(creche: Register, lines: [typed.Line], member: Int, person: Person) -> Bool {
  0 <= member < creche.members.size
    and person.name == creche.members[member].name
    and every entry: Entry {
      person.entries().has(entry) == any line in lines { says(creche, line, member, entry) }
    }
}

// A child's feeding visits have the register's limit, and a carer's breaks have none.
spec fn has_right_limit(creche: Register, person: Person) -> Bool {
  person.longest_outing == if person.role is :child(_) { creche.longest_visit } else { none }
}

pub fn rebuild(creche: Register, text: Str) -> Day {
  spec lines = typed.lines(text)
  claim if succeeds { result.rooms == creche.rooms and result.rule == creche.rule }
  claim if succeeds {
    every line in lines { is_understood(creche, line) }
  }

  // No day comes from a log with an entry before opening time.
  claim if succeeds {
    every line in lines { not is_early(creche, line) }
  }

  // Whoever a line names is in the day.
  claim if succeeds {
    every member in 0..creche.members.size {
      every line in lines {
        every entry: Entry {
          if says(creche, line, member, entry) {
            any person in result.people { is_person_of(creche, lines, member, person) }
          }
        }
      }
    }
  }

  // Everyone in the day is a member of the register, in their role on that date.
  claim if succeeds {
    every person in result.people {
      any at, member in creche.members {
        is_person_of(creche, lines, at, person)
          and creche.role_on(member, result.date) returns _
          and person.role == creche.role_on(member, result.date)
      }
    }
  }

  claim if succeeds {
    every person in result.people { has_right_limit(creche, person) }
  }

  // Nobody is in it twice, so the rule about two rooms can't be dodged by a double.
  claim if succeeds {
    every i in 0..result.people.size {
      every j in 0..i { result.people[j].name != result.people[i].name }
    }
  }

  log = read(creche, typed.lines(text))
  date = log.date else fail typed.Problems {
    all: [Problem { line: none, message: "the log needs a line such as date: 2027-01-31" }],
  }

  Day { date, rooms: creche.rooms, rule: creche.rule, people: people_in(creche, date, log) }
}

fn people_in(creche: Register, date: time.Date, log: Logbook) -> List<Person> {
  proved require log.entries.size == creche.members.size
  proved require every entries in log.entries { trail.are_as_typed(entries) }
  claim if succeeds {
    every at, member in creche.members {
      if not log.entries[at].is_empty() {
        any person in result {
          person.name == member.name and is_permutation(person.entries(), log.entries[at])
        }
      }
    }
  }

  claim if succeeds {
    every person in result {
      any at, member in creche.members {
        person.name == member.name
          and is_permutation(person.entries(), log.entries[at])
          and creche.role_on(member, date) returns _
          and person.role == creche.role_on(member, date)
      }
    }
  }

  claim if succeeds {
    every i in 0..result.size {
      every j in 0..i { result[j].name != result[i].name }
    }
  }

  claim if succeeds {
    every person in result { has_right_limit(creche, person) }
  }

  var people = List<Person>(), problems = List<Problem>()
  for at, member in creche.members {
    invariant if problems.is_empty() {
      every done in 0..at {
        if not log.entries[done].is_empty() {
          any person in people {
            person.name == creche.members[done].name
              and is_permutation(person.entries(), log.entries[done])
          }
        }
      }
    }

    invariant every person in people {
      any done in 0..at {
        person.name == creche.members[done].name
          and is_permutation(person.entries(), log.entries[done])
          and creche.role_on(creche.members[done], date) returns _
          and person.role == creche.role_on(creche.members[done], date)
      }
    }

    first = log.entries[at].min_by(entry => entry.time) else continue
    role = creche.role_on(member, date) catch e {
      problems.push(Problem { line: first.line, message: e.message })
      continue
    }

    // A break has no limit, since a long one shows a shortfall and doesn't hide one.
    longest_outing = if role is :carer { none } else { creche.longest_visit }
    person = Person(member.name, role, longest_outing, log.entries[at]) catch conflict {
      problems.push(Problem {
        line: conflict.entry.line,
        message: explain(creche, member.name, conflict),
      })

      continue
    }

    people.push(person)
  }

  typed.refuse_any(problems)
  people
}

// A line that couldn't be read would make good ones look contradictory, so this fails if any can't.
fn read(creche: Register, lines: [typed.Line]) -> Logbook {
  proved require every i in 0..lines.size {
    every j in 0..i { lines[j].number <= lines[i].number }
  }

  claim if succeeds {
    every entries in result.entries { trail.are_as_typed(entries) }
  }

  claim if succeeds {
    every line in lines { is_understood(creche, line) and not is_early(creche, line) }
  }

  claim if succeeds { result.entries.size == creche.members.size }

  // Each member gets the entry of every line that names them, and no other.
  claim if succeeds {
    every member, entries in result.entries {
      every entry: Entry {
        entries.has(entry) == any line in lines { says(creche, line, member, entry) }
      }
    }
  }

  var log = Logbook { entries: creche.members.map(_ => List<Entry>()) }, problems = List<Problem>()
  for at, line in lines {
    invariant if problems.is_empty() {
      every done in lines[..at] { is_understood(creche, done) and not is_early(creche, done) }
    }

    invariant if problems.is_empty() {
      every member, entries in log.entries {
        every entry: Entry {
          entries.has(entry) == any done in lines[..at] { says(creche, done, member, entry) }
        }
      }
    }

    log.add_line(creche, line) catch e {
      problems.push(Problem { line: line.number, message: e.message })
    }
  }

  typed.refuse_any(problems)
  log
}

// Whether each member's entries are in the order typed, and none is from a later line than this.
spec fn Logbook.is_typed_up_to(self, line: Int) -> Bool {
  every entries in @entries {
    trail.are_as_typed(entries) and every entry in entries { entry.line <= line }
  }
}

fn Logbook.add_line(edit self, creche: Register, line: typed.Line) {
  proved require @is_typed_up_to(line.number)
  claim @is_typed_up_to(line.number)
  claim @entries.size == (old @entries).size
  claim if succeeds { is_understood(creche, line) and not is_early(creche, line) }
  claim if succeeds {
    every member, entries in @entries {
      every entry: Entry {
        entries.has(entry)
          == ((old @entries)[member].has(entry) or says(creche, line, member, entry))
      }
    }
  }

  match read_line(creche, line) {
    :date(text) => @set_date(text)
    :event(event) => {
      refuse_before_opening(creche, event.entry.time.earliest)
      @add_event(creche, event)
    }
  }
}

fn Logbook.set_date(edit self, line: Str) {
  if @date is not none {
    fail mistake("a log covers one day, and this one already has a date")
  }

  @date = typed.date(typed.split(line).1)
}

fn refuse_before_opening(creche: Register, minute: clock.Minute) {
  if creche.opens is some(opening) and minute < opening {
    fail mistake(
      "{clock.format(minute)} is before the crèche opens at {clock.format(opening)}: "
        + "is it on the 24-hour clock?"
    )
  }
}

// Gives the event's entry to each of the people whom it names.
fn Logbook.add_event(edit self, creche: Register, event: Event) {
  proved require @is_typed_up_to(event.entry.line)
  claim @is_typed_up_to(event.entry.line)
  claim @entries.size == (old @entries).size
  claim if succeeds {
    every name in event.names { creche.find_member(name) returns _ }
  }

  claim if succeeds {
    every member, entries in @entries {
      every entry: Entry {
        entries.has(entry)
          == ((old @entries)[member].has(entry)
            or (entry == event.entry
              and any name in event.names { is_name_of(creche, name, member) }))
      }
    }
  }

  for at, name in event.names {
    invariant every member, entries in @entries {
      every entry: Entry {
        entries.has(entry)
          == ((old @entries)[member].has(entry)
            or (entry == event.entry
              and any done in event.names[..at] { is_name_of(creche, done, member) }))
      }
    }

    member = creche.find_member(name)
    event.verb.refuse_wrong_role(creche.members[member])
    @entries[member].push(event.entry)
  }
}

fn read_line(creche: Register, line: typed.Line) -> Statement {
  claim if succeeds and result is :event(event) { event.entry.line == line.number }

  text = line.text()
  is_date = text.cut(':').0.trim().equals_no_case_ascii("date")
  if is_date { :date(text) } else { :event(read_event(creche, text, line.number)) }
}

// Reads `TIME VERB ROOM: NAME, NAME`, where some verbs take no room, and some no range for TIME.
fn read_event(creche: Register, text: Str, line: Size) -> Event {
  claim if succeeds { result.entry.line == line }

  (first_word, rest) = text.cut(' ')
  when = typed.time_or_range(first_word)
  (head, names) = typed.split(rest else "")
  (word, room_name) = head.cut(' ')
  verb = Verb.from_name(word.lower_ascii())
    else fail mistake("\"{word}\" isn't one of {Verb.all.map(each => each.name).join(", ")}")

  action = verb.action(room_name.map(name => creche.find_room(name)))
  if not when.is_exact() and not action.takes_range() {
    fail mistake("{verb.name} needs an exact time, not a range")
  }

  Event { verb, entry: Entry { time: when, action, line }, names: typed.names(names) }
}

fn Verb.action(self, room: Room?) -> Action {
  match (self, room) {
    (:arrive, some(named)) => :arrive(named)
    (:move, some(named)) => :move(named)
    (:seen, some(named)) => :seen(named)
    (:arrive | :move | :seen, none) => fail mistake("{@name} needs a room before the colon")
    (:back | :fed, _) => :come_back(room)
    (:break | :feed, none) => :step_out
    (:leave | :pickup, none) => :depart
    (:gone, none) => :found_gone
    (:break | :feed | :leave | :pickup | :gone, some(_)) => fail mistake("{@name} takes no room")
  }
}

fn Verb.refuse_wrong_role(self, member: register.Member) {
  if member.born is none {
    if not @is_for_carers {
      fail mistake("{@name} is for children, and {member.name} is a carer")
    }
  } else if not @is_for_children {
    fail mistake("{@name} is for carers, and {member.name} is a child")
  }
}

fn explain(creche: Register, name: Str, conflict: trail.Conflict) -> Text {
  entry = conflict.entry
  at = clock.format(entry.time.earliest)
  match conflict.reason {
    :not_arrived => "{name} isn't at the crèche at {at}: is an arrival missing, or a time wrong? "
      + "If nobody noted when they came, give the arrival a range such as 07:00-07:45"
    :missing_move(room) => "the log has {name} in {creche.rooms[room]} at {at}: is a move missing?"
    :already_there(room) =>
      "{name}'s room is already {creche.rooms[room]} at {at}: is an earlier move missing?"
    :missing_return(room) =>
      "the log has {name} out of {creche.rooms[room]} at {at}: is a return missing?"
    :same_minute => "{name} has two entries at {at} that don't fit together in this order"
    :overlaps(other) => "{name}'s entries at {other.citation()} and {entry.citation()} overlap: "
      + "one must be over by the time that the other starts"
    :two_rooms(last, entered) => "the log has {name} as a maybe in {creche.rooms[last]}, "
      + "so coming into {creche.rooms[entered]} needs an exact time"
  }
}
