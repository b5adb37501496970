#!/usr/bin/env python3
# Runs each command on a large training workshop: 30 apprentices who keep 3.5 years of reports on a
# chain of 60 skills. It runs in an empty folder.
import json
import os
import subprocess
import time
from datetime import date, timedelta

APPRENTICES, SKILLS, MACHINES, WEEKS = 30, 60, 10, 180
START = date(2020, 9, 7)
TODAY = START + timedelta(weeks=WEEKS)


def day(week, weekday=0):
    return str(START + timedelta(weeks=week, days=weekday))


def skill(number):
    return {
        "name": f"skill {number}",
        "requires": [f"skill {number - 1}"] if number else [],
        "machines": [f"machine {number % MACHINES}"],
        "watching_hours": 8, "supervised_hours": 40, "recovery_hours": 8, "exam_hours": 120,
    }


# Each skill gets 120 hours in all. Only the mishap of the last week isn't made up for.
def events(has_late_mishap):
    yield day(0), "enrollment", {"exam": day(WEEKS + 2)}
    for week in range(WEEKS):
        entries = [
            {"day": day(week, slot // 4), "skill": f"skill {(week * 20 + slot) % SKILLS}",
             "mode": "supervised", "hours": 2}
            for slot in range(20)
        ]
        yield day(week, 4), "report", {"week": day(week), "entries": entries}
        yield day(week + 1), "signature", {"week": day(week)}
        if week % 5 == 0 and week < 150:
            yield day(week, 2), "mishap", {"skill": f"skill {week % SKILLS}", "machine": "machine 0"}
        if week % 20 == 0:
            for machine in range(MACHINES):
                yield day(week, 3), "briefing", {"machine": f"machine {machine}"}
    if has_late_mishap:
        yield day(WEEKS - 1, 4), "mishap", {"skill": "skill 0"}


def run(*arguments):
    began = time.monotonic()
    command = [os.environ["PROGRAM"], *arguments, "--as-of", str(TODAY)]
    output = subprocess.run(command, check=True, stdout=subprocess.PIPE, text=True).stdout
    print(f"{arguments[0]}: {time.monotonic() - began:.2f} s")
    return output


with open("plan", "w") as file:
    machines = [{"name": f"machine {n}", "briefing_months": 6} for n in range(MACHINES)]
    json.dump({"machines": machines, "skills": [skill(n) for n in reversed(range(SKILLS))]}, file)
with open("jobs", "w") as file:
    json.dump([{"name": f"job {n}", "skills": [f"skill {n}"]} for n in range(SKILLS)], file)
with open("journal", "w") as file:
    for number in range(APPRENTICES):
        for when, kind, fields in events(has_late_mishap=number == 0):
            line = {"date": when, "apprentice": f"apprentice {number}", "event": kind, **fields}
            print(json.dumps(line), file=file)

# The first apprentice's late mishap in the first skill holds back the whole chain.
status = run("status", "plan", "journal")
assert status.count(" 120 h ") == APPRENTICES * SKILLS
assert status.count("mastery of") == SKILLS - 1
assert run("jobs", "plan", "journal", "jobs").count(" alone\n") == (APPRENTICES - 1) * SKILLS
assert run("exam", "plan", "journal").count(": ready\n") == APPRENTICES - 1
assert run("roster", "plan", "journal", "jobs").count(" alone ") == APPRENTICES - 1
