// Values that several modules' tests share.
import ./plan { Machine, Name, Skill }

pub fn machine(name: Name) -> Machine { Machine { name, briefing_months: 6 } }

// A skill that takes 2 hours of watching and 4 of supervised work.
pub fn skill(name: Name, requires: [Name] = [], machines: [Name] = []) -> Skill {
  Skill {
    name,
    requires,
    machines,
    watching_hours: 2,
    supervised_hours: 4,
    recovery_hours: 3,
    exam_hours: 10,
  }
}
