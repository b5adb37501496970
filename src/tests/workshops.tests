// The plans, apprentices and jobs that several of the command's tests share. Everyone here enrolls
// on Monday, 7 September 2026.
import ./inputs {
  Entry, Job, Line, Machine, Plan, Skill, briefing, enrollment, entry, report, signature,
}

// Ripping and grooving each take 8 supervised hours at the saw.
pub fn one_saw() -> Plan {
  ripping = Skill { name: "ripping", machines: ["saw"], supervised_hours: 8, exam_hours: 8 }
  Plan {
    machines: [Machine { name: "saw" }],
    skills: [ripping, Skill { ..ripping, name: "grooving" }],
  }
}

// These two lines enroll Lena, and brief her on the saw.
pub fn new_lena() -> List<Line> { beginner("Lena") + [briefing("2026-09-07", "Lena", "saw")] }

pub const grooves = Job { name: "Groove the sides", skills: ["grooving"] }

// Only ripping uses the saw, whose briefing lasts a month.
pub fn three_skills() -> Plan {
  Plan {
    machines: [Machine { name: "saw", briefing_months: 1 }],
    skills: [
      Skill { name: "marking out", supervised_hours: 4, exam_hours: 12 },
      Skill {
        name: "ripping",
        machines: ["saw"],
        watching_hours: 4,
        supervised_hours: 8,
        exam_hours: 20,
      },
      Skill { name: "sanding", watching_hours: 4, supervised_hours: 4, exam_hours: 8 },
    ],
  }
}

// Each skill builds on the one before. The last lists its machines in another order than the plan.
pub fn chain_of_skills() -> Plan {
  first = Skill {
    name: "marking out",
    watching_hours: 2,
    supervised_hours: 4,
    recovery_hours: 3,
    exam_hours: 8,
  }

  Plan {
    machines: [Machine { name: "saw" }, Machine { name: "planer", briefing_months: 12 }],
    skills: [
      first,
      Skill { ..first, name: "ripping", requires: ["marking out"], machines: ["saw"] },
      Skill { ..first, name: "squaring up", requires: ["ripping"], machines: ["planer", "saw"] },
    ],
  }
}

// The report for that first week, and its signature.
pub fn signed_week(name: Str, entries: List<Entry>) -> List<Line> {
  [report("2026-09-11", name, "2026-09-07", entries), signature("2026-09-14", name, "2026-09-07")]
}

// Lena works alone at all three skills, and lacks 8 hours of marking out.
pub fn skilled_lena(exam: Str = "2026-10-16") -> List<Line> {
  [enrollment("2026-09-07", "Lena", exam), briefing("2026-09-07", "Lena", "saw")]
    + signed_week("Lena", [
      entry("2026-09-07", "marking out", "supervised", 4),
      entry("2026-09-08", "ripping", "watching", 4),
      entry("2026-09-09", "ripping", "supervised", 8),
      entry("2026-09-10", "sanding", "supervised", 8),
      entry("2026-09-11", "ripping", "alone", 8),
      entry("2026-09-07", "ripping", "alone", 4),
    ])
}

// Jörg may mark out alone, and rip and sand under supervision. His exam is the first.
pub fn hurried_joerg() -> List<Line> {
  [enrollment("2026-09-07", "Jörg", "2026-10-02"), briefing("2026-09-07", "Jörg", "saw")]
    + signed_week("Jörg", [
      entry("2026-09-07", "marking out", "supervised", 4),
      entry("2026-09-08", "ripping", "watching", 4),
      entry("2026-09-09", "ripping", "supervised", 2),
      entry("2026-09-10", "sanding", "watching", 4),
    ])
}

pub fn beginner(name: Str) -> List<Line> { [enrollment("2026-09-07", name, "2027-06-14")] }

pub const rails = Job { name: "Mark the rails", skills: ["marking out"] }
pub const shelves = Job { name: "Cut the shelves", skills: ["marking out", "ripping"] }
pub const doors = Job { name: "Sand the doors", skills: ["sanding"] }

// Asks for the roster of the Wednesday after that first week is signed.
pub const roster_command = "roster plan journal jobs --as-of 2026-09-15"
