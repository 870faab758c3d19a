#!/usr/bin/env python3
"""Checks that what a merge costs is in proportion to what it carries, and cancels a large vacancy."""
import contextlib
import itertools
import json
import os
import time

from service import advertise, call, running, send, sql

# About five times what a merge needs, so that a slow machine passes.
MAX_SECONDS_EACH = 0.0025
PEOPLE = int(os.environ.get("PEOPLE", 500))
TABLES = ["vacancy", "application", "assessment", "offer", "assignment", "alias", "removal"]


@contextlib.contextmanager
def new_service():
    sql("set client_min_messages = warning; drop schema public cascade; create schema public")
    with running():
        call("POST", "/offices", {"name": "North"})
        call("POST", "/steps", {"name": "exam", "is_required_check": False})
        yield


# In SQL, what the nth person gives.
EMAIL = "'candidate' || n || '@example.org'"
PHONE = "'+' || 9779800000000 + n"
NEXT_PHONE = f"{PHONE} + 1"


def people(job, count, contact=EMAIL, name="Amina"):
    return f"""
        insert into application (vacancy_id, name, contact)
        select {job}, '{name}', {contact} from generate_series(1, {count}) n;
    """


def aliases(job, contact=PHONE):
    return f"""
        insert into alias (application_id, position, vacancy_id, name, contact)
        select id, 0, vacancy_id, name, {contact}
        from (select *, row_number() over (order by id) as n from application where vacancy_id = {job}) numbered;
    """


def passes(job):
    return f"""
        insert into assessment (application_id, taken_for, step, outcome, notes, assessor_id)
        select id, vacancy_id, 'exam', 'passed', '', 1 from application where vacancy_id = {job};
    """


def panels(job):
    return f"insert into assignment select id, 1 from application where vacancy_id = {job};"


def offers(job, status, last_digits="0-9"):
    return f"""
        insert into offer (application_id, status)
        select id, '{status}' from application where vacancy_id = {job} and contact ~ '[{last_digits}]@';
    """


def merge(source, survivor, openings=1, expected=200):
    status, text = send("POST", "/merges", {"source_id": source, "survivor_id": survivor, "openings": openings})
    assert status == expected, text[:200]
    return json.loads(text)


@contextlib.contextmanager
def in_time(count, what):
    began = time.monotonic()
    yield
    seconds = time.monotonic() - began
    print(f"{count} {what}: {seconds:.2f} s", flush=True)
    assert seconds < count * MAX_SECONDS_EACH, f"merging {count} {what} was slow"


def test_repeat_applicants_with_offers(count):
    source, survivor = advertise(["exam"], count), advertise(["exam"])
    sql(people(source, count) + people(survivor, count) + passes(source) + offers(source, "outstanding"))
    with in_time(count, "people"):
        report = merge(source, survivor, count)
    assert len(report["united"]) == count
    assert [each["standing"]["status"] for each in report["placements"]] == ["offered"] * count


def test_people_known_by_an_alias(count):
    source, survivor = advertise(["exam"]), advertise(["exam"])
    sql(people(source, count) + aliases(source) + people(survivor, count, PHONE))
    with in_time(count, "people with aliases"):
        report = merge(source, survivor)
    assert len(report["united"]) == count
    assert report["lookalikes"] == [[each["kept_id"] for each in report["united"]]]


def test_everyone_clashes(count):
    source, survivor = advertise(["exam"]), advertise(["exam"])
    sql(people(source, count) + people(survivor, count, name="Bilal"))
    with in_time(count, "people who clash"):
        refusal = merge(source, survivor, expected=409)
    assert [each["code"] for each in refusal["clashes"]] == ["names_differ"] * count


def test_a_chain_of_aliases_is_one_person(count):
    source, survivor = advertise(["exam"]), advertise(["exam"])
    sql(people(source, count) + aliases(source) + passes(source) + people(survivor, count))
    sql(aliases(survivor, NEXT_PHONE))
    with in_time(count, "links of a chain"):
        report = merge(source, survivor)
    kept = call("GET", f"/applications/{report['united'][0]['removed_id']}")
    assert len(report["placements"]) == 1
    assert len(kept["aliases"]) == 2 * count and len(kept["assessments"]) == count


def test_the_last_of_many_hires_stops_a_cancellation(count):
    job = advertise(["exam"], count)
    sql(people(job, count) + passes(job) + offers(job, "accepted"))
    last = call("GET", f"/applications/{sql('select max(id) from application')}")
    path = f"/applications/{last['id']}/assessments"
    call("POST", f"{path}/{last['assessments'][0]['id']}/void")
    status, text = send("POST", f"/vacancies/{job}/cancel")
    assert status == 409 and b"steps_lacking" in text
    call("POST", path, {"step": "exam", "outcome": "passed"})
    assert call("POST", f"/vacancies/{job}/cancel")["state"] == "cancelled"


def add_busy_pair(count, are_repeats):
    """Returns two vacancies whose candidates have results, panels and every kind of offer."""
    source, survivor = advertise(["exam"], 100_000), advertise(["exam"], 100_000)
    sql("".join([
        people(source, count), people(survivor, count if are_repeats else 0),
        *[aliases(job) + passes(job) + panels(job) + offers(job, "declined") for job in (source, survivor)],
        offers(source, "outstanding", "0-2"), offers(source, "accepted", "3-5"),
        offers(survivor, "outstanding", "6-7"), offers(survivor, "accepted", "8-9"),
    ]))
    return source, survivor


def use_routes(job):
    """A connection may keep the plan of a statement that it has run a few times."""
    for number in range(40):
        body = {"name": "Amina", "contact": f"early{number}@example.org"}
        path = f"/applications/{call('POST', f'/vacancies/{job}/applications', body)['id']}"
        call("POST", f"{path}/assessments", {"step": "exam", "outcome": "passed"})
        call("POST", f"{path}/offers")
        call("PUT", f"{path}/candidate", {**body, "aliases": [{**body, "name": "Amina Rai"}]})
        duplicate = call("POST", f"/vacancies/{job}/applications", {**body, "contact": f"twice{number}@example.org"})
        call("POST", f"{path}/unite", {"duplicate_id": duplicate["id"]})


def rows_read(by="%"):
    """A connection only has to report what it read when it ends, so this ends those named `by`."""
    sql(f"""
        select pg_terminate_backend(pid, 60000) from pg_stat_activity
        where datname = current_database() and usename = current_user and pid <> pg_backend_pid()
          and application_name like '{by}'
    """)
    return int(sql("""
        select (select sum(seq_tup_read) from pg_stat_user_tables)
          + (select sum(idx_tup_read) from pg_stat_user_indexes)
    """))


def rows_read_by_merge(count, are_repeats, statistics):
    """Postgres plans by its statistics, which lag behind a rush of applicants."""
    analyze = f"analyze {', '.join(TABLES)}"
    with new_service():
        sql("".join(f"alter table {table} set (autovacuum_enabled = false);" for table in TABLES))
        source, _ = add_busy_pair(count if statistics == "from a large pair" else 20, True)
        if statistics.startswith("from"):
            sql(analyze)
        if statistics == "from a small pair":
            use_routes(source)

        source, survivor = add_busy_pair(count, are_repeats)
        if statistics == "fresh":
            sql(analyze)
        before = rows_read(by="psql")
        assert len(merge(source, survivor, count)["placements"]) == count
    return rows_read() - before


def test_reading_grows_in_proportion(are_repeats, statistics):
    counts = PEOPLE, 4 * PEOPLE
    small, large = [rows_read_by_merge(count, are_repeats, statistics) / count for count in counts]
    print(f"{are_repeats=}, {statistics=}: {small:.0f}, then {large:.0f} rows a person", flush=True)
    assert large < 1.25 * small, "a larger merge reads more for each person"


assert sql("select to_regclass('vacancy')") == "", "the database is emptied, so it mustn't be in use"

for size in 4000, 8000, 16000:
    with new_service():
        test_repeat_applicants_with_offers(size)

for test in test_people_known_by_an_alias, test_everyone_clashes, test_a_chain_of_aliases_is_one_person:
    for size in 8 * PEOPLE, 16 * PEOPLE:
        with new_service():
            test(size)

with new_service():
    test_the_last_of_many_hires_stops_a_cancellation(2000)

for case in itertools.product([True, False], ["none", "from a small pair", "from a large pair", "fresh"]):
    test_reading_grows_in_proportion(*case)
