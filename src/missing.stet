// Finds the records that the log should have had.
import ./day { Day }
import ./trail { Entry, Step }

// The record belongs after `step`, and before `next` if the person has another entry.
pub data Missing { person: Size, step: Step, next: Entry? }

// Whether it stands for that person's step `at`, and has the entry that comes next.
pub spec fn Missing.is_after(self, today: Day, person: Int, at: Int) -> Bool {
  @person == person and @person < today.people.size and @is_at(today.people[person].steps, at)
}

spec fn Missing.is_at(self, steps: [Step], at: Int) -> Bool {
  0 <= at < steps.size
    and @step == steps[at]
    and if at + 1 < steps.size { @next == steps[at + 1].entry } else { @next is none }
}

// Lists every gap in every person's day, earliest first.
pub fn records(today: Day) -> List<Missing> {
  claim every record in result {
    record.step.gap is not none
      and record.person < today.people.size
      and any at in 0..today.people[record.person].steps.size {
        record.is_after(today, record.person, at)
      }
  }

  claim every person, one in today.people {
    every at, step in one.steps {
      if step.gap is not none {
        any record in result { record.is_after(today, person, at) }
      }
    }
  }

  var found = List<Missing>()
  for person, one in today.people { found.append(records_of(person, one.steps)) }
  found.sorted_by(record => record.step.entry.time.earliest)
}

fn records_of(person: Size, steps: [Step]) -> List<Missing> {
  claim every record in result {
    record.person == person
      and record.step.gap is not none
      and any at in 0..steps.size { record.is_at(steps, at) }
  }

  claim every at, step in steps {
    if step.gap is not none {
      any record in result { record.is_at(steps, at) }
    }
  }

  var found = List<Missing>()
  for at, step in steps {
    if step.gap is not none {
      found.push(Missing { person, step, next: steps.get(at + 1)?.entry })
    }
  }

  found
}

pub fn Missing.is_pickup(self, today: Day) -> Bool {
  @step.gap == :departure and not today.people[@person].is_carer()
}
