// The plans, apprentices and jobs that several of the command's tests share. Everyone enrolls on
// Monday, 7 September 2026.
import ./inputs { Job, Line, Machine, Plan, Skill, briefing, enrollment }

// Ripping and grooving each take 8 supervised hours at the saw.
pub fn one_saw() -> Plan {
  ripping = Skill { name: "ripping", machines: ["saw"], supervised_hours: 8, exam_hours: 8 }
  Plan {
    machines: [Machine { name: "saw" }],
    skills: [ripping, Skill { ..ripping, name: "grooving" }],
  }
}

// These two lines enroll Lena, and brief her on the saw.
pub fn new_lena() -> List<Line> {
  [enrollment("2026-09-07", "Lena", "2027-06-14"), briefing("2026-09-07", "Lena", "saw")]
}

pub const grooves = Job { name: "Groove the sides", skills: ["grooving"] }
pub const doors = Job { name: "Sand the doors", skills: ["sanding"] }
