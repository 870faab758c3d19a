#!/usr/bin/env python3
"""Checks that the rows that a merge reads are in proportion to what it carries."""
import itertools
import os

from crowds import aliases, merge, new_service, offers, panels, passes, people
from service import advertise, call, sql

PEOPLE = int(os.environ.get("PEOPLE", 500))
TABLES = ["vacancy", "application", "assessment", "offer", "assignment", "alias", "removal"]


def add_busy_pair(count, are_repeats):
    """Returns two vacancies whose candidates have results, panels and every kind of offer."""
    source, survivor = advertise(["exam"], 100_000), advertise(["exam"], 100_000)
    sql("".join([
        people(source, count), people(survivor, count if are_repeats else 0),
        *[aliases(job) + passes(job) + panels(job) + offers(job, "declined") for job in (source, survivor)],
        offers(source, "outstanding", "0-2"), offers(source, "accepted", "3-5"),
        offers(survivor, "outstanding", "6-7"), offers(survivor, "accepted", "8-9"),
    ]))
    return source, survivor


def use_routes(job):
    """A connection may keep the plan of a statement that it has run a few times."""
    for number in range(40):
        body = {"name": "Amina", "contact": f"early{number}@example.org"}
        path = f"/applications/{call('POST', f'/vacancies/{job}/applications', body)['id']}"
        call("POST", f"{path}/assessments", {"step": "exam", "outcome": "passed"})
        call("POST", f"{path}/offers")
        call("PUT", f"{path}/candidate", {**body, "aliases": [{**body, "name": "Amina Rai"}]})
        duplicate = call("POST", f"/vacancies/{job}/applications", {**body, "contact": f"twice{number}@example.org"})
        call("POST", f"{path}/unite", {"duplicate_id": duplicate["id"]})


def rows_read(by="%"):
    """A connection only has to report what it read when it ends, so this ends those named `by`."""
    sql(f"""
        select pg_terminate_backend(pid, 60000) from pg_stat_activity
        where datname = current_database() and usename = current_user and pid <> pg_backend_pid()
          and application_name like '{by}'
    """)
    return int(sql("""
        select (select sum(seq_tup_read) from pg_stat_user_tables)
          + (select sum(idx_tup_read) from pg_stat_user_indexes)
    """))


def rows_read_by_merge(count, are_repeats, statistics):
    """Postgres plans by its statistics, which lag behind a rush of applicants."""
    analyze = f"analyze {', '.join(TABLES)}"
    with new_service():
        sql("".join(f"alter table {table} set (autovacuum_enabled = false);" for table in TABLES))
        source, _ = add_busy_pair(count if statistics == "from a large pair" else 20, True)
        if statistics.startswith("from"):
            sql(analyze)
        if statistics == "from a small pair":
            use_routes(source)

        source, survivor = add_busy_pair(count, are_repeats)
        if statistics == "fresh":
            sql(analyze)
        before = rows_read(by="psql")
        assert len(merge(source, survivor, count)["placements"]) == count
    return rows_read() - before


def test_reading_grows_in_proportion(are_repeats, statistics):
    counts = PEOPLE, 4 * PEOPLE
    small, large = [rows_read_by_merge(count, are_repeats, statistics) / count for count in counts]
    print(f"{are_repeats=}, {statistics=}: {small:.0f}, then {large:.0f} rows a person", flush=True)
    assert large < 1.25 * small, "a larger merge reads more for each person"


for case in itertools.product([True, False], ["none", "from a small pair", "from a large pair", "fresh"]):
    test_reading_grows_in_proportion(*case)
