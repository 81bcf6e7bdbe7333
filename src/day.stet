// A rebuilt day, which can say who was in any room at any minute.
import time
import ./clock { Length, Minute }
import ./ratios { Occupant }
import ./trail { Entry, Presence, Room }

pub type Person {
  pub readonly name: Text,
  pub readonly role: ratios.Role,
  pub readonly longest_outing: Length?,
  pub readonly steps: List<trail.Step>,
}
  claim trail.are_steps_of(@steps, @entries(), @longest_outing) and trail.are_in_order(@entries())
  claim trail.are_apart(@entries())
  claim every at in 0..@steps.size { trail.fits(@entries(), at, @longest_outing) }

// Takes their entries in the order typed. Fails if one overlaps or contradicts the others.
pub fn Person.new(name: Str, role: ratios.Role, longest_outing: Length?, typed: [Entry]) -> Person {
  proved require trail.are_as_typed(typed)
  claim if succeeds { result.name == name and result.role == role }
  claim if succeeds { result.longest_outing == longest_outing }
  claim if succeeds { is_permutation(result.entries(), typed) }

  // The sort is stable, so exact entries in one minute keep the order that they were typed in.
  entries = typed.sorted_by(entry => entry.time)
  steps = trail.follow(entries, longest_outing)
  prove steps.map(step => step.entry) == entries
  Person { name, role, longest_outing, steps }
}

pub spec fn Person.entries(self) -> [Entry] { @steps.map(step => step.entry) }

// `people` holds those whom the log mentions, in the register's order.
pub data Day { date: time.Date, rooms: List<Text>, rule: ratios.Rule, people: List<Person> }

pub fn Person.is_carer(self) -> Bool { @role is :carer }

pub fn Person.presence(self, room: Room, minute: Minute) -> Presence {
  spec found = trail.whereabouts(@steps, minute)
  claim (result is :certain) == (found == :certain(room))
  claim (result is :maybe) == (found == :maybe(room))

  match trail.whereabouts(@steps, minute) {
    :certain(place) if place == room => :certain
    :maybe(place) if place == room => :maybe
    else => :absent
  }
}

// What the same events are called for a carer and for a child.
pub table Words | outing: Str     | departure: Str | departed: Str {
  carer         | "break"         | "departure"    | "went off duty"
  child         | "feeding visit" | "pickup"       | "picked up"
}

pub fn Person.words(self) -> Words {
  if @is_carer() { :carer } else { :child }
}

// Everyone who was in the room, or may have been. All counts and lists of names start from here.
pub fn Day.occupants(self, room: Room, minute: Minute) -> List<Occupant> {
  claim every one in result {
    one.person < @people.size and one == @occupant(one.person, room, minute)
  }

  claim every person in 0..@people.size {
    if @occupant(person, room, minute) is some(one) { result.has(one) }
  }

  // Whoever is in the room or may be is counted there, and as certain only if they are.
  claim every at, person in @people {
    result.has(Occupant { person: at, role: person.role, presence: :certain })
        == (trail.whereabouts(person.steps, minute) == :certain(room))
      and result.has(Occupant { person: at, role: person.role, presence: :maybe })
        == (trail.whereabouts(person.steps, minute) == :maybe(room))
  }

  // Nobody is counted twice in one room.
  claim every i in 0..result.size {
    every j in 0..i { result[j].person < result[i].person }
  }

  var found = List<Occupant>()
  for person in 0..@people.size {
    if @occupant(person, room, minute) is some(one) { found.push(one) }
  }

  found
}

pub fn Day.staffing(self, room: Room, minute: Minute) -> ratios.Staffing {
  ratios.staffing(@rule, @occupants(room, minute))
}

fn Day.occupant(self, person: Size, room: Room, minute: Minute) -> Occupant? {
  require person < @people.size

  presence = @people[person].presence(room, minute)
  if presence is :absent { none } else { Occupant { person, role: @people[person].role, presence } }
}

// Nobody is even a "maybe" in two rooms.
pub proof fn nobody_is_in_two_rooms(day: Day, room: Room, other: Room, minute: Minute) {
  require room != other

  claim every here in day.occupants(room, minute) {
    every there in day.occupants(other, minute) { here.person != there.person }
  }
}
