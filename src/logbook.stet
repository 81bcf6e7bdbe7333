// Reads the supervisor's log of one day, and rebuilds the day from it.
import time
import ./clock
import ./day { Day, Person }
import ./register { Register }
import ./trail { Action, Entry, Room }
import ./typed { Problem, mistake }

table Verb | is_for_carers: Bool | is_for_children: Bool {
  arrive   | true                | true
  move     | true                | true
  seen     | true                | true
  gone     | true                | true
  break    | true                | false
  back     | true                | false
  leave    | true                | false
  feed     | false               | true
  fed      | false               | true
  pickup   | false               | true
}

// `entries` has a list for each member of the register.
type Logbook { date: time.Date? = none, entries: List<List<Entry>> }

pub fn rebuild(creche: Register, text: Str) -> Day {
  var log = Logbook { entries: creche.members.map(_ => List<Entry>()) }, problems = List<Problem>()
  for line in typed.lines(text) {
    log.add_line(creche, line) catch e {
      problems.push(Problem { line: line.number, message: e.message })
    }
  }

  // A line that couldn't be read would make good ones look contradictory, so stop here.
  typed.refuse_any(problems)
  date = log.date else fail typed.Problems {
    all: [Problem { line: none, message: "the log needs a line such as date: 2027-01-31" }],
  }

  var people = List<Person>()
  for at, member in creche.members {
    // The sort is stable, so entries in the same minute keep the order that they were typed in.
    entries = log.entries[at].sorted_by(entry => entry.time)
    first = entries.first() else continue
    role = creche.role_on(member, date) catch e {
      problems.push(Problem { line: first.line, message: e.message })
      continue
    }

    steps = trail.follow(entries) catch conflict {
      problems.push(Problem {
        line: conflict.entry.line,
        message: explain(creche, member.name, conflict),
      })

      continue
    }

    people.push(Person { name: member.name, role, steps })
  }

  typed.refuse_any(problems)
  Day { date, rooms: creche.rooms, rule: creche.rule, people }
}

// Reads `date: DATE`, or `TIME VERB ROOM: NAME, NAME`, where some verbs take no room.
fn Logbook.add_line(edit self, creche: Register, line: typed.Line) {
  if line.text.cut(':').0.trim().equals_no_case_ascii("date") {
    if @date is not none {
      fail mistake("a log covers one day, and this one already has a date")
    }

    @date = typed.date(typed.split(line.text).1)
    return
  }

  (first_word, rest) = line.text.cut(' ')
  minute = clock.parse(first_word)
    else fail mistake("\"{first_word}\" isn't a time such as 07:30 or 14:05")
  (head, names) = typed.split(rest else "")
  (word, room_name) = head.cut(' ')
  verb = Verb.from_name(word.lower_ascii())
    else fail mistake("\"{word}\" isn't one of {Verb.all.map(each => each.name).join(", ")}")

  action = verb.action(room_name.map(name => creche.find_room(name)))
  for name in typed.names(names) {
    member = creche.find_member(name)
    verb.check_suits(creche.members[member])
    @entries[member].push(Entry { time: minute, action, line: line.number })
  }
}

fn Verb.action(self, room: Room?) -> Action {
  match (self, room) {
    (:arrive, some(named)) => :arrive(named)
    (:move, some(named)) => :move(named)
    (:seen, some(named)) => :seen(named)
    (:arrive | :move | :seen, none) => fail mistake("{@name} needs a room before the colon")
    (:back | :fed, _) => :come_back(room)
    (:break | :feed, none) => :step_out
    (:leave | :pickup, none) => :depart
    (:gone, none) => :found_gone
    (:break | :feed | :leave | :pickup | :gone, some(_)) => fail mistake("{@name} takes no room")
  }
}

fn Verb.check_suits(self, member: register.Member) {
  if member.born is none {
    if not @is_for_carers {
      fail mistake("{@name} is for children, and {member.name} is a carer")
    }
  } else if not @is_for_children {
    fail mistake("{@name} is for carers, and {member.name} is a child")
  }
}

fn explain(creche: Register, name: Str, conflict: trail.Conflict) -> Text {
  at = clock.format(conflict.entry.time)
  match conflict.reason {
    :not_arrived => "{name} isn't at the crèche at {at}: is an arrival missing, or a time wrong?"
    :missing_move(room) => "the log has {name} in {creche.rooms[room]} at {at}: is a move missing?"
    :already_there(room) =>
      "{name}'s room is already {creche.rooms[room]} at {at}: is an earlier move missing?"
    :same_minute => "{name} has two entries at {at} that don't fit together in this order"
  }
}
