# Notes

## Open questions about the spec
- **Should hours count that the apprentice wasn't cleared for?** We count all that is signed, even
  on a school day. So supervised work without a briefing can make up for a mishap on that machine.
- **Should a mishap cancel the briefings on all of its skill's machines?** We cancel just the one on
  the machine that it names, even if the skill doesn't use it, and none if it names none.
- **When does an apprentice leave?** No event says so. After the exam date they're still offered for
  jobs, and their reports stay due.
- **Are names that look alike the same?** We say no, so "Lena" and "Lena " can both be enrolled, and
  a mishap of one doesn't lower the other. Refusing the second enrollment would prevent that.
- **May an apprentice without a current briefing use a machine under supervision?** The spec only
  forbids working alone. We chose the safer answer: they may only watch.
- **How far does a setback go, and how does it end?** A mishap lowers its skill by one stage, and
  each stage is won back by the skill's `recovery_hours`, worked after the day of the mishap.
- **Is time at school a setback?** We say no. It keeps an apprentice off jobs, and briefings run
  out meanwhile, but no stage is lost.
- **What does the exam need?** We ask for every skill in the plan, current briefings and a complete
  set of signed reports. A week spent wholly at school needs no report, though a chamber may ask
  for one.
- **Who signs?** We take a signature in the journal to be the master's. Nothing checks who wrote it.

## Rules that must always hold
1. Hours count only once their report is signed, and never for a day before that.
2. Each hour goes to one skill, and is counted once.
3. Nobody is cleared to work alone without the hours that the plan asks for, the prerequisite
   skills and a current briefing on every machine that the skill uses.
4. A setback lowers clearance, and erases no recorded hours.
5. Nobody gets a job while away at school, or with less supervision than any of its skills needs.
6. Nobody is called ready for the exam while practice, a briefing or a signed report is missing.
7. Nothing that the master wrote in the plan is lost, and nor is a mishap or a school block.
8. No line added to the end of a journal replaces or removes hours that were already signed.
9. After a mishap on a machine, that apprentice only watches at it until they have a briefing dated
   on a later day.

## Other rules
- Events are replayed by date, and those of one date in the journal's order. So if one accident is
  recorded for a prerequisite and then for a skill that builds on it, that skill falls to watching.
  In the other order it falls to supervised.
- One bad line or event fails the whole run. So does an unknown field, or an event dated after
  today, which is the machine's local date.
- Names must match exactly, and can't be blank or hold control characters.
- A plan is refused if it has no skills, repeats a name, names something unknown, has a circle of
  prerequisites or has a machine that no skill uses. `recovery_hours` must be above 0.
- A week runs from Monday to Sunday. A new report replaces an unsigned one, and one that is replayed
  after the signature is refused, even if it stands above it.
- A correction below a signature is named ahead of any other event that would be refused.
- A report can't hold work from another week, from before the enrollment or from after its own date,
  nor more than 24 hours for one day.
- A briefing lapses on the same day of the month, or on the last day of a shorter month, and isn't
  current on that day. A lapsed briefing doesn't undo mastery, so skills that build on it stay.
- A mishap in a skill that is only watched still asks for `recovery_hours` at each stage.
- A workshop day is a Monday to Friday that isn't spent at school. Holidays aren't known, so a week
  off needs a signed report with no entries.
- Once the exam date has passed, briefings are judged for today.
- A job must name a skill.
- An answer for a later day supposes that nothing more is recorded until then.
