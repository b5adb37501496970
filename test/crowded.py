#!/usr/bin/env python3
# Makes rosters for 30 apprentices and 30 jobs, on days when choosing is hard. It runs in an empty
# folder.
import json
import os
import resource
import subprocess

SIZE = 30


def processor_seconds():
    usage = resource.getrusage(resource.RUSAGE_CHILDREN)
    return usage.ru_utime + usage.ru_stime


# Job n needs skill n. Earlier apprentices are needier, and earlier jobs are worth more. `named`
# has the job that names an apprentice, by their numbers.
def write_files(has_learned, uses_saw, named={}):
    skills = [
        {"name": f"skill {n}", "machines": ["saw"] if uses_saw(n) else [], "watching_hours": 0,
         "supervised_hours": 0.5, "recovery_hours": 1, "exam_hours": 100 - n}
        for n in range(SIZE)
    ]
    with open("plan", "w") as file:
        json.dump({"machines": [{"name": "saw", "briefing_months": 6}], "skills": skills}, file)
    with open("jobs", "w") as file:
        jobs = [{"name": f"job {n}", "skills": [f"skill {n}"]} for n in range(SIZE)]
        for number, job in named.items():
            jobs[job]["for"] = f"apprentice {number}"
        json.dump(jobs, file)
    with open("journal", "w") as file:
        for number in range(SIZE):
            entries = [
                {"day": "2026-09-07", "skill": f"skill {n}", "mode": "supervised", "hours": 0.5}
                for n in range(SIZE) if has_learned(number, n)
            ]
            for kind, fields in [
                ("enrollment", {"exam": f"{2027 + number}-06-14"}),
                ("briefing", {"machine": "saw"}),
                ("report", {"week": "2026-09-07", "entries": entries}),
                ("signature", {"week": "2026-09-07"}),
            ]:
                line = {"date": "2026-09-07", "apprentice": f"apprentice {number}", "event": kind}
                print(json.dumps({**line, **fields}), file=file)


# Returns the number of each apprentice's job, in order of need, leaving out those with none.
def roster(supervisors):
    began = processor_seconds()
    command = [os.environ["PROGRAM"], "roster", "plan", "journal", "jobs", "--as-of", "2026-09-15",
               "--supervisors", str(supervisors)]
    output = subprocess.run(command, check=True, stdout=subprocess.PIPE, text=True).stdout
    seconds = processor_seconds() - began
    print(f"{supervisors} supervisors: {seconds:.2f} s")
    assert seconds < 2
    lines = output.splitlines()
    rows = [line for line in lines if line.startswith("  ")]
    assert len(rows) == SIZE

    # Everyone is briefed and every job is worth something, so just those with no job are held back.
    idle = [" ".join(row.split()[:2]) for row in rows if row.endswith("no job")]
    taken = [int(row.split()[-1]) for row in rows if not row.endswith("no job")]
    assert lines[SIZE + 3:] == [
        f"Held back: {name} from job {n}, for lack of a supervisor"
        for name in idle for n in range(SIZE) if n not in taken
    ]
    return taken


# Nobody works alone, and only the ten jobs that are worth least can share a supervisor.
write_files(has_learned=lambda apprentice, skill: False, uses_saw=lambda skill: skill < 20)
for supervisors, placed in [(0, 0), (1, 3), (3, 9), (4, 10), (5, 11), (23, 29), (24, 30)]:
    assert len(roster(supervisors)) == placed

# Each can do one job fewer alone than the one before, so each has to take their last such job.
write_files(has_learned=lambda apprentice, skill: skill < SIZE - apprentice, uses_saw=lambda skill: True)
assert roster(0) == list(reversed(range(SIZE)))
for supervisors in [1, 2, 5, 30]:
    assert len(roster(supervisors)) == SIZE

# The last ten are named for jobs at the saw, which take ten supervisors. The others share the rest.
named = {20 + n: n for n in range(10)}
write_files(has_learned=lambda apprentice, skill: False, uses_saw=lambda skill: skill < 20, named=named)
for supervisors, others in [(10, 0), (11, 3), (14, 10), (23, 19), (24, 20)]:
    assert roster(supervisors)[others:] == list(range(10))
