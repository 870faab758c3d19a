#!/usr/bin/env python3
"""Checks that the rows that a merge reads are in proportion to what it carries."""
import itertools

from crowds import (
    aliases, analyze, check_reads_in_proportion, freeze_statistics, merge, new_service, offers, panels, passes,
    people, rows_read, use_routes,
)
from service import advertise, sql


def add_busy_vacancies(count, are_repeats):
    """Returns two vacancies whose candidates have results, panels and every kind of offer."""
    source, survivor = advertise(["exam"], 100_000), advertise(["exam"], 100_000)
    sql("".join([
        people(source, count), people(survivor, count if are_repeats else 0),
        *[aliases(job) + passes(job) + panels(job) + offers(job, "declined") for job in (source, survivor)],
        offers(source, "outstanding", "0-2"), offers(source, "accepted", "3-5"),
        offers(survivor, "outstanding", "6-7"), offers(survivor, "accepted", "8-9"),
    ]))
    return source, survivor


def rows_read_by_merge(count, are_repeats, statistics):
    """Postgres plans by its statistics, which lag behind a rush of applicants."""
    with new_service():
        freeze_statistics()
        source, _ = add_busy_vacancies(count if statistics == "from large vacancies" else 20, True)
        if statistics.startswith("from"):
            analyze()
        if statistics == "from small vacancies":
            use_routes(source)

        source, survivor = add_busy_vacancies(count, are_repeats)
        if statistics == "fresh":
            analyze()
        before = rows_read(by="psql")
        assert len(merge(source, survivor, count)["placements"]) == count
    return rows_read() - before


for are_repeats, statistics in itertools.product(
    [True, False], ["none", "from small vacancies", "from large vacancies", "fresh"]
):
    check_reads_in_proportion(
        f"{are_repeats=}, {statistics=}", lambda count: rows_read_by_merge(count, are_repeats, statistics)
    )
