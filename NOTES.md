# Notes

## Open questions about the spec
None.

## Rules that must always hold
1. Hours count only once their report is signed, and never for a day before that.
2. Each hour goes to one skill, and is counted once.
3. Nobody is cleared to work alone without the hours that the plan asks for, the prerequisite
   skills and a current briefing on every machine that the skill uses.
4. A setback lowers clearance, and erases no recorded hours.
5. Nobody gets a job while absent or at school, or with less supervision than any of its skills
   needs.
6. Nobody is called ready for the exam while practice, a briefing or a signed report is missing.
7. Nothing that the master wrote in the plan is lost, and nor is a mishap, a school block or an
   absence.
8. No line added to the end of a journal replaces or removes hours that were already signed.
9. After a mishap, that apprentice only watches at its machine, or at its skill's machines if it
   names none, until they have a briefing dated on a later day.
10. A roster never needs more supervisors than there are, overfills a job, or gives anyone two jobs.
11. Once the named apprentices are placed, no other roster within the rules gives jobs to more of
    the others.
12. On a roster, whoever is in and is named by a job has that job. Nobody's greater need, and no job
    of greater worth, takes them off it.
13. Whoever a roster says is held back really lacks what their line says.
14. Moving an exam changes no hours, levels or briefings.
15. A job for someone who's absent or at school is treated as if it named nobody. No place is kept
    for them, and their row says why they have no job.
16. If two jobs name the same apprentice, who's in that day, `roster` refuses the file and names
    both jobs.
17. If the named apprentices alone need more supervisors than there are, `roster` refuses the file,
    and says who and how many.

## Other rules
- All signed hours count, even those that the apprentice wasn't cleared for, or worked on a day of
  school or absence. So supervised work without a briefing can make up for a mishap on that machine.
- A mishap that names a machine cancels only that briefing, even if its skill doesn't use that
  machine. One that names none goes by its skill's machines in today's plan, and not by those of its
  prerequisites.
- Without a current briefing, an apprentice may only watch.
- A mishap costs one stage, which the skill's `recovery_hours` win back, worked after that day.
  School and absence cost none, though briefings run out meanwhile.
- The exam needs every skill, briefing and report. A week spent wholly at school or absent
  needs no report.
- A signature is taken to be the master's. Nothing checks who wrote it.
- No event ends an apprenticeship. From the exam date on an apprentice is left off the roster,
  unless it's rescheduled, but `jobs` still lists them, and their reports stay due.
- Events are replayed by date, and those of one date in the journal's order. So if one accident is
  recorded for a prerequisite and then for a skill that builds on it, that skill falls to watching.
  In the other order it falls to supervised.
- One bad line or event fails the whole run. So does an unknown field, or an event dated after
  today, which is the machine's local date.
- Names match exactly, so "Lena" and "Lena " are two apprentices. They can't be blank or hold
  control characters.
- A plan is refused if it has no skills, repeats a name, names something unknown, has a circle of
  prerequisites or has a machine that no skill uses. `recovery_hours` must be above 0.
- A week runs from Monday to Sunday. A new report replaces an unsigned one, and one that is replayed
  after the signature is refused, even if it stands above it.
- A correction below a signature is named ahead of any other event that would be refused.
- A repeated mishap is named only if nothing else in the journal is refused. An empty note is the
  same as none, but one more space makes another note. A mishap that leaves out `machine` doesn't
  repeat one that names it, so both count.
- A report can't hold work from another week, from before the enrollment or from after its own date,
  nor more than 24 hours for one day.
- A briefing lapses on the same day of the month, or on the last day of a shorter month, and isn't
  current on that day. A lapsed briefing doesn't undo mastery, so skills that build on it stay.
- A mishap in a skill that is only watched still asks for `recovery_hours` at each stage.
- A workshop day is a Monday to Friday that isn't spent at school or absent. Public holidays aren't
  known, so a week off needs an absence, or a signed report with no entries.
- An absence can't end before it begins. It may lie in the past, and then excuses those weeks'
  missing reports, but a report that was handed in still needs its signature.
- An exam may be moved to the reschedule's own day. Which briefings `exam` asks for goes by the new
  date, so a later exam may need one that the earlier didn't.
- Once the exam date has passed, briefings are judged for today.
- A job must name a skill. One that it names twice counts once toward its worth, and two jobs of one
  name are two jobs.
- A roster can be made for a Saturday or a Sunday, as `jobs` can be asked about one.
- With `--on`, a roster's hours and days left are still today's. Levels, school, absence and whose
  exam is over are judged for the roster's day.
- A roster writes its days as `exam` does, so a thousand is "1,000 days".
- A job that is worth no hours is still given, except to someone who would only watch it and whom it
  doesn't name.
- A "Held back" line names one lack, and doesn't promise the job once that's mended. Someone who
  lacks a briefing may then need a supervisor too, and a needier apprentice may take the place.
- `"for": null` names nobody. A blank name is refused as any unknown one is, and so is that of
  someone whose enrollment `--as-of` leaves out.
- An answer for a later day supposes that nothing more is recorded until then.
