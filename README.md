# Carpentry Apprentice Progress

This program is for a master carpenter who trains apprentices. You write down your training plan
once, and keep a journal of their weekly reports, your signatures, machine briefings, mishaps and
days away. From those it tells you who may work alone, who needs supervision and who may only watch.
It also shares out tomorrow's jobs, and lists what each apprentice still lacks for the final exam.
It only reads your files, and never changes them.

## An example
The folder example/ has a small workshop, with two apprentices. Its plan, plan.json, lists skills
such as this one:

    {"name": "ripping", "requires": ["marking out"], "machines": ["table saw"],
     "watching_hours": 4, "supervised_hours": 12, "recovery_hours": 8, "exam_hours": 30}

So ripping takes 4 hours of watching and then 12 under supervision, before anyone does it alone.
The journal, journal.jsonl, has a line for each thing that happened. These are four of Jörg's:

    {"date": "2026-09-07", "apprentice": "Jörg", "event": "enrollment", "exam": "2027-06-14"}
    {"date": "2026-09-16", "apprentice": "Jörg", "event": "mishap", "skill": "ripping", "machine": "table saw", "note": "kickback, no riving knife"}
    {"date": "2026-09-17", "apprentice": "Jörg", "event": "briefing", "machine": "table saw"}
    {"date": "2026-09-18", "apprentice": "Jörg", "event": "report", "week": "2026-09-14", "entries": [{"day": "2026-09-17", "skill": "ripping", "mode": "supervised", "hours": 8}]}

Tomorrow's jobs are in jobs.json:

    [
      {"name": "Cut the shelves", "skills": ["marking out", "ripping"]},
      {"name": "Build a drawer", "skills": ["planing", "dovetails"]}
    ]

To see who may do them, build the program once in this folder, and ask for `jobs`:

    stet build
    tmp/main jobs example/plan.json example/journal.jsonl example/jobs.json --as-of 2026-09-28

It prints:

    Jobs for 2026-09-29

    Cut the shelves (marking out, ripping)
      Lena  alone
      Jörg  supervised  ripping needs 8 h supervised (mishap on 2026-09-16)

    Build a drawer (planing, dovetails)
      Lena  supervised  planing needs 4.5 h supervised
                        dovetails needs mastery of planing
      Jörg  watching    planing needs briefing on planer; 12 h supervised
                        dovetails needs 2 h watching, 8 h supervised; mastery of ripping, planing

Jörg has done the 8 hours that make up for his mishap, but they won't count until you sign that
report. To have the jobs shared out, ask for a `roster`:

    tmp/main roster example/plan.json example/journal.jsonl example/jobs.json --as-of 2026-09-28

It puts first whoever has the most hours to do for each day that's left until their exam:

    Roster for 2026-09-29
      Jörg  90 h in 174 days    watching  Build a drawer
      Lena  68.5 h in 184 days  alone     Cut the shelves
    Supervisors needed: 1 of 1
    Open places: none

There are two more commands. `status` shows each apprentice's level in every skill and on every
machine, and `exam` lists what they still lack:

    tmp/main status example/plan.json example/journal.jsonl --as-of 2026-09-28
    tmp/main exam example/plan.json example/journal.jsonl --as-of 2026-09-28

Leave out `--as-of` in daily use. It looks back to that day, and ignores every later line, even one
whose date is just mistyped. `jobs` and `roster` take `--on DATE` for a day other than tomorrow.
`roster` also takes `--supervisors N`, which is how many can supervise that day, and is 1 if left
out. The exit code is 1 for input that is refused, 2 for a wrong option or a file that can't be
read, and 3 if the output was lost.

## The files
**The plan** lists `machines`, each with a `name` and the `briefing_months` that a briefing on it
lasts, and `skills`. A skill has a `name` and the four numbers of hours shown above, and may list
the skills that it `requires` and its `machines`. Hours may have two decimal places.

**The jobs** each have a `name`, `skills` and optionally `places`, which is how many apprentices the
job takes: a whole number from 1, and 1 if left out. A job may also say who it's `for`:

    {"name": "Fit the kitchen", "skills": ["marking out"], "places": 2, "for": "Lena"}

That has to be exactly the name of an enrolled apprentice, or `jobs` and `roster` refuse the file.
Otherwise it only matters to `roster`.

**The journal** has a JSON object on each line, with a `date`, an `apprentice` and an `event`:

| Event | Its other fields |
|-|-|
| `enrollment` | `exam`, the date of the final exam |
| `reschedule` | `exam`, a new date for it, which may be earlier or later but not before the event's own `date`. Of several, the one with the latest `date` counts |
| `report` | `week`, which is any day of it, and `entries`. Each has a `day`, a `skill`, `hours`, a `mode` (`watching`, `supervised` or `alone`) and optionally a `note` |
| `signature` | `week` |
| `briefing` | `machine` |
| `mishap` | `skill`, and optionally a `machine` and a `note` |
| `school` | `from` and `through`, which may lie ahead |
| `absence` | the same, for holiday or sickness |

Lines count in the order of their dates, so you can type one in late.

### Putting something right
- **To correct a report,** add the whole report again before you sign it. The one with the latest
  date replaces the others. All of a week's reports must stand above its signature, whatever their
  dates, or the journal is refused at the first one below it. A week's only report may stand below
  its signature if it's dated earlier. `--as-of` leaves out later lines before any of this is
  checked.
- **To correct a mishap,** edit its line. Don't add a changed copy, since that counts as a second
  mishap and costs another stage, even if it only adds the `machine` or rewords the `note`. An exact
  copy, with the same `date`, `apprentice`, `skill`, `machine` and `note`, is refused. So give two
  real mishaps on one day different notes.
- **To shorten an absence,** change `through` on its line. A second line can only add days.
- **To retire a machine,** take it out of the plan and its skills, and delete its briefings from the
  journal. Keep each mishap that names it, and delete just its `machine`. That mishap then counts as
  naming the machines that its skill still uses.

Keep the journal safe, since nothing can tell if a line was edited, lost or slipped in above a
signature.

## The rules
In each skill an apprentice goes through three stages: watching, supervised work and working alone.
Only signed hours count toward them.
- **Supervised** work takes `watching_hours` of watching. Supervised hours may stand in for those.
- **Working alone** takes `supervised_hours` more, and mastery of each prerequisite. A skill is
  mastered once it has both. Hours worked alone earn no stage.
- **Without a current briefing** on each of a skill's machines, an apprentice may only watch it.
- **A mishap** lowers its skill by one stage, and cancels the briefing on the machine that it names.
  If it names none, it counts as naming every machine that its skill uses. Each stage is won back by
  `recovery_hours` worked after that day. Until the skill is mastered again, those that build on it
  need supervision too.
- **A briefing on the day of a mishap** doesn't count if the mishap is that apprentice's and names
  that machine, wherever the two lines stand. It isn't refused: the answers are as if it weren't
  there, and it takes a briefing on a later day. Briefings on other machines, and those of other
  apprentices, are untouched.
- **A machine** has the best level of any skill that uses it, and `status` says which that is.
- **A job** has the level of its weakest skill, and nobody at school or absent gets one.
- **An absence** counts as school does, for jobs, workshop days and due reports. On a day with both,
  school is shown.
- **The exam** needs every skill mastered, `exam_hours` of supervised or lone work in each, every
  briefing current on the exam day, and a signed report for each past week with a workshop day.

## The roster
Each apprentice who's in gets one job at most, at the level that `jobs` gives, and takes one of its
places, even to watch. Anyone whose exam is on that day or earlier is left off.
- **Supervisors.** Working alone takes none. Supervised work is "one to one", and takes a whole one,
  if the job has a skill that uses a machine and that the apprentice can't do alone. Each other
  supervisor looks after up to three who are supervised or watching, on any jobs.
- **A job's worth** to an apprentice is the sum of the hours that `exam` lists today for its skills.
  If they'd only watch, just the watching hours count, and without any they can't have that job,
  unless it names them.
- **Need** is all the hours that `exam` lists for them today, divided by their workshop days left,
  or by 1 if none are left. Ties go in the order of `status`.
- **Named jobs.** A job goes to the apprentice that it's `for` before anyone chooses, whatever it's
  worth to them, and even if fewer then have a job. They take a place and supervision like anyone
  else, and its other places are open to all. If they're at school, absent or left off, the job is
  treated as if it named nobody.
- **Names that can't all be kept.** `roster` refuses the file if two jobs name someone who's in, or
  if those who are named need more supervisors than there are. The message says who.
- **Who goes where.** As many of the others as possible get a job. Within that they choose in order
  of need, and each gets the job that's worth most to them, of those that still let that many be
  placed. Ties go to working alone, and then to the earlier job in the file.

After "Open places", the roster says who is kept from one, in the order of its rows and then of the
jobs:

    Held back: Lena from Plane the boards, for lack of a supervisor
    Held back: Lena from Cut the shelves, for lack of a briefing on table saw

- **Who gets a line.** Someone with "no job" gets one for each job with an open place. Someone whose
  job is worth no hours, and doesn't name them, gets one for each of those in whose skills `exam`
  lists hours today.
- **What they lack.** If they'd only watch and have no watching hours left in that job, it's a
  briefing, on each of its machines where they have no current one on the roster's day. Otherwise
  it's a supervisor.

## The library
The library is the modules in this folder, starting from workshop.stet, and src/ has the command. To
use it in your own project, run `stet add THIS_FOLDER carpentry/workshop` there. It reads no files
and no clock, and you can build a `plan.Draft` and a list of `journal.Event` in code in place of the
JSON. The list's order is then the journal's. A job's `for` is the field `apprentice` of `jobs.Job`,
and the "Held back" lines are the field `held_back` of each `roster.Row`.

```stet
import time { Date }
import carpentry/workshop
import carpentry/workshop/clearance
import carpentry/workshop/exam
import carpentry/workshop/journal
import carpentry/workshop/plan { Plan }

pub fn print_progress(plan_json: Str, journal_lines: Str, today: Date) {
  shop = workshop.replay(Plan.from_json(plan_json), journal.from_json_lines(journal_lines), today)
  for name, apprentice in shop.apprentices {
    for skill in clearance.for_skills(shop.plan, apprentice, today) {
      Console.print("{name}, {skill.skill}: {skill.level}")
    }

    if exam.outlook(shop.plan, apprentice, today).is_ready() { Console.print("{name} is ready") }
  }
}
```

`clearance.for_machines`, `jobs.staff` and `roster.make` give the other answers. All five refuse a
day before the `today` that `workshop.replay` was given. To ask about an earlier day, pass the
events through `journal.look_back`, and give `workshop.replay` that day.

## What's proved, and what's only tested
The proofs cover every plan and journal that the program accepts, from when the files have been read
until the answer is ready to print. They go by the lines that were counted, and it's only tested
that each line is counted exactly once.

It's proved that:
- Only signed hours count, each once and for one skill, and no mishap erases any. A correction below
  its signature and an exact copy of a mishap are always refused.
- No skill or machine of your plan is lost, and nor is a signature, a mishap, a school block or an
  absence. No hour or briefing counts without its lines in the journal.
- Each level for a skill, a machine or a job is the one that the rules above give. So nobody works
  alone without the hours, the prerequisites and a current briefing.
- A mishap costs one stage, unless they only watch already. They don't do that skill alone until
  they've made up for it, and only watch at its machines until a briefing on a later day.
- Nobody gets a job while at school or absent, or with less supervision than they need.
- A roster gives nobody two jobs, overfills none and needs no more supervisors than there are.
  Everyone on it who isn't away gets the job that names them, and names are only refused if they
  can't all be kept.
- A roster has just the "Held back" lines that the rules call for, and a briefing that one names is
  really missing.
- An apprentice is called ready exactly when no hours, briefing or signed report is missing, and
  each skill, machine and week that falls short is listed.
- Moving an exam changes no hours, levels or briefings, and the latest move counts.

These are checked on every run, which stops rather than give a wrong answer:
- Once the named apprentices are placed, no other roster would give jobs to more of the others.
- Someone who is held back for lack of a supervisor would really take one more than there is.
- Each skill is judged after its prerequisites, and a mishap before any later day's work is signed.

These are only tested:
- The files and options are read correctly, and the answers are printed correctly.
- Good plans and journals are accepted, other faults are refused, and the right line or job is
  named.
- Each line of the journal counts exactly once, and those of one date in their order. So no briefing
  or corrected report is skipped, two different mishaps on one day both count, and no line added at
  the end changes a signed week.
- The roster's search passes its checks, and gives the jobs that name nobody by need and worth. Its
  rows and "Held back" lines are in the right order, and a row with no job says why.
- The hours and days that are left, the day on which a briefing lapses and the reasons given for a
  level are right, and a machine lists all of its best skills.

The tests also compare the answers with a slow, plain version of the rules, on random plans and
journals. `stet prove --thorough` runs the proofs, and `stet test --thorough --scripts` the tests.

## Speed
A 10 MB journal, of 30 apprentices over 3.5 years, takes under a second and about 45 MB. On the
hardest days that we could devise, a roster takes 0.05 s for 30 apprentices and 30 jobs, 3 s for 100
of each, and 40 s for 200.
