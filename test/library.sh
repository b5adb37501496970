#!/bin/sh
# Uses the library from another project, as its users do: README.md's example, and each of the other
# calls that README.md offers. It runs in an empty folder.
set -eu

library=$(cd "$(dirname "$0")/.." && pwd)
stet new caller tool empty
cd caller
stet add "$library" carpentry/workshop

cp "$library"/example/* src
sed -n '/^```stet$/,/^```$/p' "$library/README.md" | grep -v '^```' > src/readme.stet
cat > src/main.stet <<'EOF'
import time { Date }
import carpentry/workshop
import carpentry/workshop/clearance
import carpentry/workshop/jobs
import carpentry/workshop/journal { Enrollment, Event, Reschedule }
import carpentry/workshop/plan { Draft, Plan }
import carpentry/workshop/roster
import ./readme

const plan_json: [u8] = embed "plan.json"
const journal_lines: [u8] = embed "journal.jsonl"
const jobs_json: [u8] = embed "jobs.json"

fn main() {
  today = Date { year: 2026, month: 9, day: 28 }
  readme.print_progress(plan_json.utf8_lossy(), journal_lines.utf8_lossy(), today)

  parsed = Plan.from_json(plan_json)
  built = Plan.new(Draft { machines: parsed.machines, skills: parsed.skills })

  earlier = Date { ..today, day: 16 }
  var events = journal.from_json_lines(journal_lines.utf8_lossy())
  enrollment = Enrollment { exam: today }
  events.push(Event { date: earlier, apprentice: "Ida", kind: :enrollment(enrollment) })
  journal.look_back(edit events, earlier)
  shop = workshop.replay(built, events, earlier)

  for machine in clearance.for_machines(shop.plan, shop.apprentices["Lena"], earlier) {
    Console.print("Lena, {machine.machine}: {machine.level}")
  }

  for candidate in jobs.staff(shop, jobs.from_json(jobs_json), today)[0].candidates {
    if candidate.availability is :available(level, _) {
      Console.print("{candidate.apprentice}, the shelves: {level}")
    }
  }

  wanted = jobs.from_json(jobs_json)
  for row in roster.make(shop, wanted, today, 1).rows {
    if row.duty is :works(given) {
      Console.print("{row.apprentice} goes to {wanted[given.job].name}: {given.supervision}")
    }
  }

  for_ida = jobs.Job { ..wanted[0], apprentice: "Ida" }
  for row in roster.make(shop, [for_ida], earlier, 1).rows {
    if row.duty is :works(given) { Console.print("{row.apprentice} is named: {given.supervision}") }
  }

  resit = Reschedule { exam: Date { ..today, month: 12 } }
  events.push(Event { date: earlier, apprentice: "Ida", kind: :reschedule(resit) })
  shelves = jobs.Job { ..wanted[0], places: 3 }
  for row in roster.make(workshop.replay(built, events, earlier), [shelves], today, 0).rows {
    for held in row.held_back {
      match held.lack {
        :supervisor => Console.print("{row.apprentice} lacks a supervisor")
        :briefing(machines) => Console.print("{row.apprentice} lacks a briefing: {machines[0]}")
      }
    }
  }
}
EOF

stet run > out
diff - out <<'EOF'
Lena, marking out: alone
Lena, ripping: alone
Lena, planing: supervised
Lena, dovetails: supervised
Jörg, marking out: alone
Jörg, ripping: supervised
Jörg, planing: watching
Jörg, dovetails: watching
Lena, table saw: alone
Lena, planer: supervised
Lena, the shelves: alone
Jörg, the shelves: watching
Ida, the shelves: watching
Lena goes to Cut the shelves: alone
Jörg goes to Build a drawer: watching
Ida is named: watching
Ida lacks a supervisor
Jörg lacks a briefing: table saw
EOF
