#!/usr/bin/env python3
"""Checks that the rows that the whole competition list reads are in proportion to the applications."""
import itertools
import time

from crowds import (
    aliases, analyze, check_reads_in_proportion, competition, freeze_statistics, new_service, offers, panels,
    passes, people, rows_read, use_routes,
)
from service import advertise, sql


# Each of these fills two vacancies, and returns how many contacts they compete for.
def everyone_competes(first, second, count):
    sql("".join(people(job, count) + aliases(job) + passes(job) + panels(job) for job in (first, second)))
    sql(offers(first, "declined") + offers(second, "outstanding"))
    return 2 * count


def most_have_withdrawn(first, second, count):
    sql("".join(people(job, count) + aliases(job) for job in (first, second)))
    sql(f"""
        update application set is_withdrawn = true where vacancy_id = {first} and contact !~ '[05]@';
        delete from alias where application_id in (select id from application where not is_withdrawn)
    """)
    return count // 5


def hires_of_a_cancelled_vacancy(first, second, count):
    sql(people(first, count) + people(second, count) + passes(first) + offers(first, "accepted", "0-4"))
    sql(f"update vacancy set state = 'cancelled' where id = {first}")
    return count // 2


def rows_read_by_lists(fill, count, statistics):
    """Postgres plans by its statistics, which lag behind a rush of applicants."""
    with new_service():
        freeze_statistics()
        if statistics == "from a few rows":
            early = advertise(["exam"], 100)
            sql(people(early, 10, "'few' || n || '@example.org'"))
            analyze()
            use_routes(early)
            time.sleep(1)  # Or what those read would be reported late, and counted for the lists.
            for job in [early, None] * 10:
                assert list(competition(job)) == []

        first, second = advertise(["exam"], count), advertise(["exam"], count)
        expected = fill(first, second, count)
        if statistics == "fresh":
            analyze()
        before = rows_read(by="psql")
        for job in first, None:
            assert len(list(competition(job))) == expected
    return rows_read() - before


fills = everyone_competes, most_have_withdrawn, hires_of_a_cancelled_vacancy
for fill, statistics in itertools.product(fills, ["none", "from a few rows", "fresh"]):
    check_reads_in_proportion(
        f"{fill.__name__}, {statistics=}", lambda count: rows_read_by_lists(fill, count, statistics)
    )
