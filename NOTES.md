# Notes

## Open questions about the spec
- **May an apprentice without a current briefing use a machine under supervision?** The spec only
  forbids working alone. We chose the safer answer: they may only watch.
- **How far does a setback go, and how does it end?** A mishap lowers its skill by one stage, and
  each stage is won back by the skill's `recovery_hours`, worked after the day of the mishap.
- **Is time at school a setback?** We say no. It keeps an apprentice off jobs, and briefings run
  out meanwhile, but no stage is lost.

## Rules that must always hold
1. Hours count only once their report is signed.
2. Each hour goes to one skill, and is counted once.
3. Nobody is cleared to work alone without the hours that the plan asks for, the prerequisite
   skills and a current briefing on every machine that the skill uses.
4. A setback lowers clearance, and erases no recorded hours.
5. Nobody gets a job while away at school, or with less supervision than any of its skills needs.
6. Nobody is called ready for the exam while practice, a briefing or a signed report is missing.
