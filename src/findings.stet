// All that the supervisor should look into.
import ./day { Day }
import ./missing { Missing }

pub data Findings { missing_pickups: List<Missing>, other_missing: List<Missing> }

pub fn of(today: Day) -> Findings {
  // Every child's unrecorded departure is flagged as a missing pickup.
  claim every person, one in today.people {
    every step in one.steps {
      if one.role is :child(_) and step.gap == :departure {
        any record in result.missing_pickups { record.person == person and record.step == step }
      }
    }
  }

  records = missing.records(today)
  Findings {
    missing_pickups: records.filter(record => record.is_pickup(today)),
    other_missing: records.filter(record => not record.is_pickup(today)),
  }
}

pub fn Findings.is_empty(self) -> Bool { @missing_pickups.is_empty() and @other_missing.is_empty() }
