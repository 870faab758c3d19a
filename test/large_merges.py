#!/usr/bin/env python3
"""Checks that what a merge costs is in proportion to what it carries."""
import time

from service import advertise, call, running, sql, timed

# Ten times what a merge needs, so that a slow machine passes.
MAX_SECONDS_EACH = 0.0025


def add_people(job, count):
    sql(f"""
        insert into application (vacancy_id, name, contact)
        select {job}, 'Amina', 'candidate' || n || '@example.org' from generate_series(1, {count}) n
    """)


def pass_exam(job):
    sql(f"""
        insert into assessment (application_id, taken_for, step, outcome, notes, assessor_id)
        select id, vacancy_id, 'exam', 'passed', '', 1 from application where vacancy_id = {job}
    """)


def add_offers(job, status):
    sql(f"""
        insert into offer (application_id, status)
        select id, '{status}' from application where vacancy_id = {job}
    """)


def merge_promptly(source, survivor, count):
    began = time.monotonic()
    report = timed("POST", "/merges", {"source_id": source, "survivor_id": survivor, "openings": count})
    assert time.monotonic() - began < count * MAX_SECONDS_EACH, f"merging {count} people was slow"
    return report


def test_repeat_applicants_with_offers(count):
    source, survivor = advertise(["exam"], count), advertise(["exam"])
    for job in source, survivor:
        add_people(job, count)
    pass_exam(source)
    add_offers(source, "outstanding")

    report = merge_promptly(source, survivor, count)
    assert len(report["united"]) == count
    assert [each["standing"]["status"] for each in report["placements"]] == ["offered"] * count


with running():
    call("POST", "/offices", {"name": "North"})
    call("POST", "/steps", {"name": "exam", "is_required_check": False})
    for people in 4000, 8000:
        test_repeat_applicants_with_offers(people)
