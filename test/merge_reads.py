#!/usr/bin/env python3
"""Checks that the rows that a merge reads are in proportion to what it carries."""
import itertools
import os

from crowds import (
    aliases, analyze, freeze_statistics, merge, new_service, offers, panels, passes, people, rows_read, use_routes,
)
from service import advertise, sql

PEOPLE = int(os.environ.get("PEOPLE", 500))


def add_busy_pair(count, are_repeats):
    """Returns two vacancies whose candidates have results, panels and every kind of offer."""
    source, survivor = advertise(["exam"], 100_000), advertise(["exam"], 100_000)
    sql("".join([
        people(source, count), people(survivor, count if are_repeats else 0),
        *[aliases(job) + passes(job) + panels(job) + offers(job, "declined") for job in (source, survivor)],
        offers(source, "outstanding", "0-2"), offers(source, "accepted", "3-5"),
        offers(survivor, "outstanding", "6-7"), offers(survivor, "accepted", "8-9"),
    ]))
    return source, survivor


def rows_read_by_merge(count, are_repeats, statistics):
    """Postgres plans by its statistics, which lag behind a rush of applicants."""
    with new_service():
        freeze_statistics()
        source, _ = add_busy_pair(count if statistics == "from a large pair" else 20, True)
        if statistics.startswith("from"):
            analyze()
        if statistics == "from a small pair":
            use_routes(source)

        source, survivor = add_busy_pair(count, are_repeats)
        if statistics == "fresh":
            analyze()
        before = rows_read(by="psql")
        assert len(merge(source, survivor, count)["placements"]) == count
    return rows_read() - before


def test_reading_grows_in_proportion(are_repeats, statistics):
    counts = PEOPLE, 4 * PEOPLE
    small, large = [rows_read_by_merge(count, are_repeats, statistics) / count for count in counts]
    print(f"{are_repeats=}, {statistics=}: {small:.0f}, then {large:.0f} rows a person", flush=True)
    assert large < 1.25 * small, "a larger merge reads more for each person"


for case in itertools.product([True, False], ["none", "from a small pair", "from a large pair", "fresh"]):
    test_reading_grows_in_proportion(*case)
