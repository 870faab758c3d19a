#!/usr/bin/env python3
"""Times reading the whole competition list, when two vacancies have the same people."""
import time

from crowds import analyze, competition, new_service, people
from service import advertise, sql

# About five times what the list needs, so that a slow machine passes.
MAX_SECONDS_EACH = 0.001


def test_everyone_is_listed_once_and_in_time(count):
    jobs = [advertise(["exam"]), advertise(["exam"])]
    sql(people(jobs[0], count) + people(jobs[1], count))
    analyze()
    expected = sql("select distinct contact from application order by contact").split()
    for job in jobs[0], None:
        began, listed = time.monotonic(), []
        for item in competition(job):
            assert time.monotonic() - began < count * MAX_SECONDS_EACH, f"only {len(listed)} of {count} came in time"
            assert [each["vacancy_id"] for each in item["applications"]] == jobs
            listed.append(item["contact"])
        print(f"{count} people, vacancy_id={job}: {time.monotonic() - began:.2f} s", flush=True)
        assert listed == expected


for size in 10_000, 100_000:
    with new_service():
        test_everyone_is_listed_once_and_in_time(size)
