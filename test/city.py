#!/usr/bin/env python3
"""Runs the built program, $PROGRAM, on a year of work in a town of about 2,000 streets.

It then checks the printed report against the rules, without using any of the program's code.
"""
import heapq
import json
import os
import random
import re
import subprocess
from datetime import date, timedelta
from functools import cache

SIDE, JOBS, LIMIT = 32, 200, 30_000
HOSPITAL = "3,3"
rng = random.Random(1)


def day(offset):
    return date(2027, 1, 4) + timedelta(offset)


def days_from(first, last):
    first, last = date.fromisoformat(first), date.fromisoformat(last)
    return [first + timedelta(offset) for offset in range((last - first).days + 1)]


def street(x, y, to_x, to_y):
    ends = {"from": f"{x},{y}", "to": f"{to_x},{to_y}"}
    return {"name": "-".join(ends.values()), "meters": rng.randint(60, 300), **ends}


def request(number):
    earliest, days = rng.randrange(300), rng.randint(1, 15)
    return {
        "id": f"R{number}",
        "street": rng.choice(rng.choice([streets, busy_streets, bridges]))["name"],
        "days": days,
        "earliest": str(day(earliest)),
        "latest": str(day(earliest + days + rng.randrange(60))),
    }


def permit(number):
    first = rng.randrange(300)
    return {
        "id": f"P{number}",
        "street": rng.choice(blocks)["name"],
        "first_day": str(day(first)),
        "last_day": str(day(first + rng.randrange(15))),
    }


# A grid, with a river down the middle that only three bridges cross.
river = SIDE // 2
bridges = [street(river, y, river + 1, y) for y in (1, SIDE // 2, SIDE - 2)]
blocks = [street(x, y, x, y + 1) for x in range(SIDE) for y in range(SIDE - 1)]
blocks += [street(x, y, x + 1, y) for x in range(SIDE - 1) for y in range(SIDE) if x != river]
streets = bridges + blocks
busy_streets = rng.sample(blocks, JOBS // 5)
homes = [f"{rng.randrange(SIDE)},{rng.randrange(SIDE)}" for _ in range(30)]
issued = [permit(number) for number in range(JOBS // 5)]
requests = {job["id"]: job for job in map(request, range(JOBS))}

docket = {
    "hospital": HOSPITAL,
    "weekly_detour_limit": LIMIT,
    "streets": streets,
    "neighborhoods": [{"name": f"N{number}", "junction": home} for number, home in enumerate(homes)],
    "issued": issued,
    "requests": list(requests.values()),
}
run = subprocess.run([os.environ["PROGRAM"], "-"], input=json.dumps(docket), stdout=subprocess.PIPE, text=True)
assert run.returncode == 0, run.returncode
proposed, unchanged, weeks, only_new, only_old, neither = (
    [re.split(" {2,}", line) for line in section.splitlines()[2:]] for section in run.stdout.split("\n\n")
)

exits = {}
for each in streets:
    exits.setdefault(each["from"], []).append((each["name"], each["to"], each["meters"]))
    exits.setdefault(each["to"], []).append((each["name"], each["from"], each["meters"]))


@cache
def meters_to_hospital(closed_streets):
    distances, queue = {}, [(0, HOSPITAL)]
    while queue:
        distance, junction = heapq.heappop(queue)
        if junction not in distances:
            distances[junction] = distance
            for name, neighbor, meters in exits[junction]:
                if name not in closed_streets:
                    heapq.heappush(queue, (distance + meters, neighbor))
    assert all(home in distances for home in homes), f"a neighborhood is cut off by {closed_streets}"
    return sum(distances[home] for home in homes)


assert unchanged == [list(each.values()) for each in issued]
assert sorted(row[0] for row in proposed + only_old + neither) == sorted(requests)
for job_id, name, first, last, *_ in proposed:
    job = requests[job_id]
    assert name == job["street"] and len(days_from(first, last)) == job["days"], job_id
    assert job["earliest"] <= first and last <= job["latest"], job_id

closed_on, totals = {}, {}
for _, name, first, last, *_ in proposed + unchanged:
    for each in days_from(first, last):
        closed_on.setdefault(each, set()).add(name)
for each, names in closed_on.items():
    monday = str(each - timedelta(each.weekday()))
    detour = meters_to_hospital(frozenset(names)) - meters_to_hospital(frozenset())
    totals[monday] = totals.get(monday, 0) + detour

assert totals.keys() <= {row[0] for row in weeks}
for monday, _, new_total, *_ in weeks:
    assert int(new_total) == totals.get(monday, 0) <= LIMIT, monday

# The town is crowded enough to matter, and refusing most of the jobs wouldn't pass.
assert any(row[3] == "no route" for row in weeks) and only_new and only_old
assert len(proposed) >= JOBS * 0.8, len(proposed)


def urgent_dates(jobs):
    """The id, street and dates of each urgent job that the program places among these."""
    source = json.dumps({**docket, "requests": jobs})
    report = subprocess.check_output([os.environ["PROGRAM"], "-"], input=source, text=True)
    rows = [re.split(" {2,}", line) for line in report.split("\n\n")[0].splitlines()[2:]]
    return [row[:4] for row in rows if requests[row[0]]["urgent"]]


# With every fourth job urgent, those get the same dates as they would with no others to compete with.
for number, job in enumerate(requests.values()):
    job["urgent"] = number % 4 == 3
alone = urgent_dates([job for job in requests.values() if job["urgent"]])
assert urgent_dates(list(requests.values())) == alone and len(alone) >= JOBS / 4 * 0.8
