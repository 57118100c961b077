#!/usr/bin/env python3
"""Runs the built program, $PROGRAM, on jobs, windows and days off that last for centuries.

It then checks each job's printed dates against its calendar, a day at a time.
"""
import json
import os
import random
import re
import subprocess
from datetime import date
from itertools import groupby
from pathlib import Path

WEEK = ["Mon", "Tue", "Wed", "Thu", "Fri", "Sat", "Sun"]
YEARS = range(2027, 2927)
rng = random.Random(1)


def days_from(first, last):
    return range(date.fromisoformat(first).toordinal(), date.fromisoformat(last).toordinal() + 1)


def calendar(name, weekdays, days_off, max_idle_days):
    days_off = [{"first_day": first, "last_day": last} for first, last in days_off]
    rng.shuffle(days_off)
    return {"name": name, "weekdays": weekdays, "days_off": days_off, "max_idle_days": max_idle_days}


def request(street, days, crew):
    window = {"earliest": "2027-03-01", "latest": "9999-12-31"}
    return {"id": f"{crew} {days}", "street": street, "days": days, "calendar": crew, **window}


holidays = [f"{year}-{month:02}-{rng.randint(1, 28):02}" for year in YEARS for month in range(1, 13)]
calendars = [
    calendar("holidays", WEEK[:5], zip(holidays, holidays), 4),
    calendar("summers", WEEK[:6], [(f"{year}-12-01", f"{year + 1}-02-28") for year in YEARS], 2),
    calendar("dormant", WEEK[:5], [("2027-03-04", "2500-06-30")], 2),
    calendar("patient", ["Wed"], [("2027-03-04", "2500-06-30")], 10**9),
]
requests = [
    request("Mill Bridge", 2_000_000, "holidays"),
    request("Hill Road", 60_000, "holidays"),
    request("Hill Road", 7, "holidays"),
    request("Quarry Lane", 4, "holidays"),
    request("High Street", 200, "summers"),
    request("High Street", 300, "summers"),
    request("Mill Bridge", 4, "dormant"),
    request("Mill Bridge", 9, "dormant"),
    request("High Street", 2, "patient"),
    request("High Street", 10_000, "patient"),
]

docket = json.loads((Path(__file__).parent.parent / "examples/millbrook.json").read_text())
docket.update(weekly_detour_limit=20_000, calendars=calendars, requests=requests)

# It takes a few seconds. Trying every start near a day off would take many minutes.
run = subprocess.run(
    [os.environ["PROGRAM"], "-"], input=json.dumps(docket), stdout=subprocess.PIPE, text=True, timeout=60
)
assert run.returncode == 0, run.returncode
proposed = [re.split(" {2,}", line) for line in run.stdout.split("\n\n")[0].splitlines()[2:]]
assert [row[0] for row in proposed] == [job["id"] for job in requests]

for job, (_, _, first, last, idle_days, *_) in zip(requests, proposed):
    crew = next(each for each in calendars if each["name"] == job["calendar"])
    off = {day for each in crew["days_off"] for day in days_from(each["first_day"], each["last_day"])}
    works = [WEEK[(day - 1) % 7] in crew["weekdays"] and day not in off for day in days_from(first, last)]
    assert works[0] and works[-1] and works.count(True) == job["days"], job
    assert works.count(False) == int(idle_days), job
    assert all(is_work or len(list(days)) <= crew["max_idle_days"] for is_work, days in groupby(works)), job
