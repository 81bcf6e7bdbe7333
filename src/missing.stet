// Finds the records that the log should have had.
import ./day { Day }
import ./trail { Entry, Step }

// The record belongs after `step`, and before `next` if the person has another entry.
pub data Missing { person: Size, step: Step, next: Entry? }

// Lists every gap in every person's day, earliest first.
pub fn records(today: Day) -> List<Missing> {
  claim every record in result { record.step.gap is not none }
  claim every person, one in today.people {
    every step in one.steps {
      if step.gap is not none {
        any record in result { record.person == person and record.step == step }
      }
    }
  }

  var found = List<Missing>()
  for person, one in today.people { found.append(records_of(person, one.steps)) }
  found.sorted_by(record => record.step.entry.time)
}

fn records_of(person: Size, steps: [Step]) -> List<Missing> {
  var found = List<Missing>()
  for at, step in steps {
    if step.gap is not none {
      found.push(Missing { person, step, next: steps.get(at + 1)?.entry })
    }
  }

  found
}

pub fn Missing.is_pickup(self, today: Day) -> Bool {
  @step.gap == :departure and not today.people[@person].is_carer()
}
