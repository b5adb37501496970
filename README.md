# Carpentry Apprentice Progress

A Stet library with a small command. It replays a workshop's journal against the master's training
plan, and says what supervision each apprentice needs, who may do tomorrow's jobs, who goes to
which, and what still blocks the final exam. It only reads files.

    stet build
    tmp/main status example/plan.json example/journal.jsonl --as-of 2026-09-28
    tmp/main exam   example/plan.json example/journal.jsonl --as-of 2026-09-28
    tmp/main jobs   example/plan.json example/journal.jsonl example/jobs.json --as-of 2026-09-28
    tmp/main roster example/plan.json example/journal.jsonl example/jobs.json --as-of 2026-09-28

`jobs` begins:

    Jobs for 2026-09-29

    Cut the shelves (marking out, ripping)
      Lena  alone
      Jörg  supervised  ripping needs 8 h supervised (mishap on 2026-09-16)

And `roster` prints:

    Roster for 2026-09-29
      Jörg  90 h in 174 days    watching  Build a drawer
      Lena  68.5 h in 184 days  alone     Cut the shelves
    Supervisors needed: 1 of 1
    Open places: none

Leave out `--as-of` in daily use: it looks back to that day, and ignores later events. `jobs` and
`roster` take `--on DATE` for a day other than tomorrow. `roster` takes `--supervisors N`, how many
can supervise that day, which is 1 if left out. The exit code is 1 for input that is refused, 2 for
a wrong option or a file that can't be read, and 3 if the output was lost.

## The files
example/ has one of each. Hours may have two decimal places.

**The plan** lists `machines`, each with a `name` and `briefing_months`, and `skills`. A skill has a
`name`, the four numbers of hours below, and optionally the skills it `requires` and its `machines`.

**The jobs** each have a `name`, `skills` and optionally `places`, which is how many apprentices the
job takes: a whole number from 1, and 1 if left out. A job may also say who it's `for`:

    {"name": "Fit the kitchen", "skills": ["marking out"], "places": 2, "for": "Lena"}

That has to be exactly the name of an enrolled apprentice, or `jobs` and `roster` refuse the file.
Otherwise it only matters to `roster`.

**The journal** has a JSON object on each line, with a `date`, an `apprentice` and an `event`:

| Event | Its other fields |
|-|-|
| `enrollment` | `exam`, the date of the final exam |
| `reschedule` | `exam`, a new date for it, which may be earlier or later but not before the event's own `date`. The last one that's replayed counts, for every answer |
| `report` | `week`, which is any day of it, and `entries`. Each has a `day`, a `skill`, `hours`, a `mode` (`watching`, `supervised` or `alone`) and optionally a `note` |
| `signature` | `week` |
| `briefing` | `machine` |
| `mishap` | `skill`, and optionally a `machine` and a `note` |
| `school` | `from` and `through`, which may lie ahead |
| `absence` | the same, for holiday or sickness |

Events are replayed by `date`, and a signature covers the last report before it in that order. Where
an apprentice has several reports for a week, they must all stand above that week's signature,
whatever their dates. Otherwise the journal is refused, at the first report below the signature. A
week's only report may stand below its signature if it's dated earlier, since paper gets typed in
late. `--as-of` leaves out later events before any of this is checked.

That guards against lines added at the end. Nothing can tell if a line was edited, or slipped in
above a signature.

A mishap is refused if one above it has the same `date`, `apprentice`, `skill`, `machine` and
`note`, as they're written. Two real mishaps on one day both count if their notes differ.

Two changes have no event, and are made by editing the journal:
- **To shorten an absence,** change `through` on its line. A second line can only add days.
- **To retire a machine,** take it out of the plan and its skills, and delete its briefings from the
  journal. Keep each mishap that names it, and delete just its `machine`. That mishap then counts as
  naming the machines that its skill still uses.

## The rules
Only signed hours count.
- **Supervised** work takes `watching_hours` of watching. Supervised hours may stand in for those.
- **Working alone** takes `supervised_hours` more, and mastery of each prerequisite. A skill is
  mastered once it has both. Hours worked alone earn no stage.
- **Without a current briefing** on each of a skill's machines, an apprentice may only watch it.
- **A mishap** lowers its skill by one stage, and cancels the briefing on the machine that it names.
  If it names none, it counts as naming every machine that its skill uses. Each stage is won back by
  `recovery_hours` worked after that day. Until the skill is mastered again, those that build on it
  need supervision too.
- **A briefing on the day of a mishap** doesn't count if the mishap is that apprentice's and names
  that machine, wherever the two lines stand. It isn't refused: the answers are as if it weren't
  there, and it takes a briefing on a later day. Briefings on other machines, and those of other
  apprentices, are untouched.
- **A machine** has the best level of any skill that uses it, and `status` says which that is.
- **A job** has the level of its weakest skill, and nobody at school or absent gets one.
- **An absence** counts as school does, for jobs, workshop days and due reports. On a day with both,
  school is shown.
- **The exam** needs every skill mastered, `exam_hours` of supervised or lone work in each, every
  briefing current on the exam day, and a signed report for each past week with a workshop day.

## The roster
Each apprentice who's in gets one job at most, at the level that `jobs` gives, and takes one of its
places, even to watch. Anyone whose exam is on that day or earlier is left off.
- **Supervisors.** Working alone takes none. Supervised work is "one to one", and takes a whole one,
  if the job has a skill that uses a machine and that the apprentice can't do alone. Each other
  supervisor looks after up to three who are supervised or watching, on any jobs.
- **A job's worth** to an apprentice is the sum of the hours that `exam` lists today for its skills.
  If they'd only watch, just the watching hours count, and without any they can't have that job,
  unless it names them.
- **Need** is all the hours that `exam` lists for them today, divided by their workshop days left,
  or by 1 if none are left. Ties go in the order of `status`.
- **Named jobs.** A job goes to the apprentice that it's `for` before anyone chooses, whatever it's
  worth to them, and even if fewer then have a job. They take a place and supervision like anyone
  else, and its other places are open to all. If they're at school, absent or left off, the job is
  treated as if it named nobody.
- **Names that can't all be kept.** `roster` refuses the file if two jobs name someone who's in, or
  if those who are named need more supervisors than there are. The message says who.
- **Who goes where.** As many of the others as possible get a job. Within that they choose in order
  of need, and each gets the job that's worth most to them, of those that still let that many be
  placed. Ties go to working alone, and then to the earlier job in the file.

After "Open places", the roster says who is kept from one, in the order of its rows and then of the
jobs:

    Held back: Lena from Plane the boards, for lack of a supervisor
    Held back: Lena from Cut the shelves, for lack of a briefing on table saw

- **Who gets a line.** Someone with "no job" gets one for each job with an open place. Someone whose
  job is worth no hours, and doesn't name them, gets one for each of those in whose skills `exam`
  lists hours today.
- **What they lack.** If they'd only watch and have no watching hours left in that job, it's a
  briefing, on each of its machines where they have no current one on the roster's day. Otherwise
  it's a supervisor.

## The library
The library is the modules in this folder, starting from workshop.stet, and src/ has the command. To
use it in your own project, run `stet add THIS_FOLDER carpentry/workshop` there. It reads no files
and no clock, and you can build a `plan.Draft` and a list of `journal.Event` in code in place of the
JSON. The list's order is then the journal's. A job's `for` is the field `apprentice` of `jobs.Job`,
and the "Held back" lines are the field `held_back` of each `roster.Row`.

```stet
import time { Date }
import carpentry/workshop
import carpentry/workshop/clearance
import carpentry/workshop/exam
import carpentry/workshop/journal
import carpentry/workshop/plan { Plan }

pub fn print_progress(plan_json: Str, journal_lines: Str, today: Date) {
  shop = workshop.replay(Plan.from_json(plan_json), journal.from_json_lines(journal_lines), today)
  for name, apprentice in shop.apprentices {
    for skill in clearance.for_skills(shop.plan, apprentice, today) {
      Console.print("{name}, {skill.skill}: {skill.level}")
    }

    if exam.outlook(shop.plan, apprentice, today).is_ready() { Console.print("{name} is ready") }
  }
}
```
`clearance.for_machines`, `jobs.staff` and `roster.make` give the other answers. All five refuse a
day before the replay's `today`. To ask about one, pass the events through `journal.look_back`, and
replay up to it.

## What's proved, and what's tested
The proofs start at a `plan.Draft` and a list of events, and stop at the library's answers. They
can't tell if a journal has lost lines, and would also hold if every plan or journal were refused.

The replay builds a record for each apprentice, and the rules for skills, jobs, the roster and the
exam are proved of that record. It's only tested that the replay takes each event that counts
exactly once, and those of one date in the journal's order. That includes that it never skips a
briefing or a corrected report, and that two different mishaps in one skill on one day both count.

Proved, for every call that returns:
- **The plan.** A checked plan has exactly the skills and machines of its draft, each unchanged, and
  its skills use no other machines.
- **Hours.** Only a signature adds hours, and signing adds exactly that week's report. No day is
  signed twice, and the hours in a skill's clearance are the sum of the signed entries that name it,
  even after a mishap.
- **One event.** It changes just its own part of one apprentice's record, and erases no signed hour.
  A mishap lowers its skill by exactly one stage, or leaves it at watching, going by the hours that
  were signed by then. It cancels just the briefing on the machine that it names, or if it names
  none, those on its skill's machines.
- **The replay.** Every enrollment, signature, mishap, school block and absence is still on record
  at the end. No hour counts without a report and a signature for that apprentice, and no briefing,
  setback, school block or absence without an event of theirs.
- **Repeats.** No journal is accepted in which a mishap is the same as one above it.
- **Moving an exam.** A reschedule changes just the exam date on that apprentice's record, and no
  skill's level or hours depend on that date. The date on record is the enrollment's if there's no
  reschedule, and otherwise that of one with the latest `date`. No journal is accepted that moves an
  exam to before the reschedule's own date.
- **Corrections.** No journal is accepted in which one of a week's several reports stands below its
  signature. So once a report is signed, no other for that week is accepted further down.
- **Days.** `journal.look_back` keeps exactly the events up to and including its day. No skill,
  machine, job, roster or exam is judged for a day before the replay's `today`, and no other day
  is refused.
- **Skills.** A skill is cleared for working alone exactly when its hours are signed, its setbacks
  are made up for, its prerequisites are mastered and its briefings are current. Otherwise it's
  supervised if it has those briefings and has been watched enough, and else it's only watched.
- **Machines and jobs.** A machine has the level of the best skill that uses it, and a job that of
  its weakest. Each job lists every apprentice, as at school exactly on their school days, and as
  absent exactly on their other days of absence. A job with no skill, with one that isn't in the
  plan, or for someone who isn't enrolled, is refused.
- **The roster.** It has one row, and so one job at most, for each apprentice whose exam is still to
  come. It overfills no job, and needs no more supervisors than there are. Nobody gets a job while
  away, and each has exactly the supervision that their skills call for. Only someone whom a job
  names may watch it with no hours left to watch. The supervisors needed and the open places are
  counted correctly.
- **Named jobs.** A job goes to the apprentice that it names, unless they're away or their exam has
  come. A roster is refused exactly when `jobs.staff` would refuse, or the names can't all be kept.
- **Held back.** A row lists an open place exactly when the rules above call for a line. Someone who
  lacks a briefing has no watching hours left in that job, and their line lists just its machines on
  which they have no current briefing, of which there's at least one. Someone who lacks a supervisor
  may have that job.
- **The exam.** An apprentice is ready exactly when each skill has its hours, each briefing lasts
  until the exam, no report is unsigned, and none is missing for a past week with a workshop day.
  Each skill, machine and week that falls short is listed.

proved.stet also proves that these harms never happen:
- Nobody works alone at a skill without the hours for each prerequisite that the master wrote down.
- After a mishap in a skill, that apprentice doesn't work alone at it until its recovery hours are
  signed.
- After a mishap, that apprentice only watches at its machine, or at its skill's machines if it
  names none, until a briefing on a later day.
- Nobody is offered a job, or given one on a roster, during a school block or an absence that's in
  the journal.
- Nobody on a roster uses a machine unless they're cleared to do that skill alone, or have a
  briefing and a supervisor to themselves.

Checked on every call, which panics if the check fails:
- Once the named apprentices are placed, no other roster within the rules gives jobs to more of the
  others. The search isn't proved, but it's proved that a roster which passes the check is as full
  as any.
- Moving someone who lacks a supervisor to that job, with everyone else left in place, would take
  more supervisors than there are.
- A plan's skills have distinct names, and come after their prerequisites.
- When a mishap is replayed, no later work has been signed yet, which could pass for recovery.

Only tested:
- That the roster's search always passes its checks, and that names which are accepted never make
  it panic.
- The order of the "Held back" lines, and that none is repeated.
- Which of several reschedules of one date counts.
- Which jobs go to those who aren't named, the order of the roster's rows, their hours and days, and
  whether a row with no job says "at school", "absent" or "no job".
- Which jobs and apprentices a refusal names.
- Reading the files, the command's options (including that `--as-of` looks back), and all that is
  printed.
- Which other plans and journals are refused, which are accepted, and the line that is blamed.
- That no line added at the end changes a signed week's hours. Only a late correction is proved to
  be refused.
- The numbers of hours and days that are left, the day on which a briefing is said to lapse, the
  reasons given for a level, and that a machine lists all of its best skills.

The library's answers are compared with a slow model of the rules, on generated plans and on
shuffled journals of up to three apprentices. For the roster there are up to six, and the model
tries every roster. A 10 MB journal, of 30 apprentices over 3.5 years, takes under a second and
about 45 MB. On the hardest days that we could devise, a roster takes 0.05 s for 30 apprentices and
30 jobs, 3 s for 100 of each, and 40 s for 200.
