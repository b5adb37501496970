# Notes

## Open questions about the spec
None.

## Rules that must always hold
1. Hours count only once their report is signed, and never for a day before that. Each goes to one
   skill, and is counted once. No line added to the end of a journal replaces or removes them.
2. Nobody is cleared to work alone without the hours that the plan asks for, the prerequisite
   skills and a current briefing on every machine that the skill uses.
3. A mishap lowers clearance, and erases no recorded hours. That apprentice then only watches at its
   machine, or at its skill's machines if it names none, until they have a briefing dated on a later
   day.
4. Nothing that the master wrote in the plan is lost, and nor is a mishap, a school block or an
   absence.
5. Nobody is called ready for the exam while practice, a briefing or a signed report is missing.
6. Moving an exam changes no hours, levels or briefings.
7. Nobody gets a job while absent or at school, or with less supervision than any of its skills
   needs.
8. A roster never needs more supervisors than there are, overfills a job, or gives anyone two jobs.
9. Whoever is in and is named by a job has that job, whatever anyone needs or any job is worth. If
   that can't be, `roster` refuses the file: it names both jobs if two name one apprentice, and says
   who and how many if the named need more supervisors than there are. A job for someone who's
   absent or at school names nobody, so no place is kept for them, and their row says why they have
   no job.
10. Once the named apprentices are placed, no other roster within the rules gives jobs to more of
    the others.
11. Whoever a roster says is held back really lacks what their line says.

## Other rules

### The plan and names
- A plan is refused if it has no skills, repeats a name, names something unknown, has a circle of
  prerequisites or has a machine that no skill uses. `recovery_hours` must be above 0.
- The whole journal is judged by today's plan, so a change to the plan can change what an old mishap
  cost, and which briefings it canceled.
- Names match exactly, so "Lena" and "Lena " are two apprentices. They can't be blank or hold
  control characters.

### Refusals
- One bad line or event fails the whole run. So does an unknown field, or an event dated after
  today, which is the machine's local date.
- Of several events that would be refused, a correction below a signature is named first, then the
  earliest by date, and a repeated mishap only if there's no other.

### Reports
- A week runs from Monday to Sunday. A report that comes after its week's signature by date is
  refused, even if it stands above it.
- A report can't hold work from another week, from before the enrollment or from after its own date,
  nor more than 24 hours for one day.
- A signature is taken to be the master's. Nothing checks who wrote it.
- All signed hours count, even those that the apprentice wasn't cleared for, or worked on a day of
  school or absence. So supervised work without a briefing can make up for a mishap on that machine.

### Mishaps and briefings
- Events of one date count in the journal's order, and a mishap lowers the stage that was reached by
  then. So it can cost more above that day's signature than below it. And if one accident is written
  for a prerequisite and then for a skill that builds on it, that skill falls to watching, but in
  the other order only to supervised.
- A mishap in a skill that is only watched still asks for `recovery_hours` at each stage.
- A mishap cancels the briefing that it names even if its skill doesn't use that machine. One that
  names none leaves the machines of the skill's prerequisites alone.
- In telling whether a mishap is repeated, an empty note is the same as none, but one more space
  makes another note.
- A briefing lapses on the same day of the month, or on the last day of a shorter month, and isn't
  current on that day. It runs out during school and absence too. A lapsed briefing doesn't undo
  mastery, so skills that build on it stay.
- `status` and `jobs` list a skill's missing briefings in that skill's order. `exam` and `roster`
  list machines in the plan's order.

### Days and the exam
- A workshop day is a Monday to Friday that isn't spent at school or absent. Public holidays aren't
  known, so a week off needs an absence, or a signed report with no entries.
- An absence can't end before it begins. It may lie in the past, and then excuses those weeks'
  missing reports, but a report that was handed in still needs its signature.
- No event ends an apprenticeship. After the exam date `jobs` still lists an apprentice, their
  reports stay due, and `exam` judges their briefings for today.
- An answer for a later day supposes that nothing more is recorded until then.

### Jobs and the roster
- A job must name a skill. One that it names twice counts once toward its worth, and two jobs of one
  name are two jobs.
- `"for": null` names nobody. A blank name is refused as any unknown one is, and so is that of
  someone whose enrollment `--as-of` leaves out.
- `jobs` and `roster` answer for a Saturday or a Sunday too.
- With `--on`, a roster's hours and days left are still today's. Levels, school, absence and whose
  exam is over are judged for the roster's day.
- A job that is worth no hours is still given to someone who would do more than watch it.
- A "Held back" line names one lack, and doesn't promise the job once that's mended. Someone who
  lacks a briefing may then need a supervisor too, and a needier apprentice may take the place.
