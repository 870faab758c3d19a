#!/usr/bin/env python3
"""Times large merges, and cancels a large vacancy."""
import contextlib
import time

from crowds import NEXT_PHONE, PEOPLE, PHONE, aliases, merge, new_service, offers, passes, people
from service import advertise, call, send, sql

# About five times what a merge needs, so that a slow machine passes.
MAX_SECONDS_EACH = 0.0025


@contextlib.contextmanager
def in_time(count, what):
    began = time.monotonic()
    yield
    seconds = time.monotonic() - began
    print(f"{count} {what}: {seconds:.2f} s", flush=True)
    assert seconds < count * MAX_SECONDS_EACH, f"merging {count} {what} was slow"


def test_repeat_applicants_with_offers(count):
    source, survivor = advertise(["exam"], count), advertise(["exam"])
    sql(people(source, count) + people(survivor, count) + passes(source) + offers(source, "outstanding"))
    with in_time(count, "people"):
        report = merge(source, survivor, count)
    assert len(report["united"]) == count
    assert [each["standing"]["status"] for each in report["placements"]] == ["offered"] * count


def test_people_known_by_an_alias(count):
    source, survivor = advertise(["exam"]), advertise(["exam"])
    sql(people(source, count) + aliases(source) + people(survivor, count, PHONE))
    with in_time(count, "people with aliases"):
        report = merge(source, survivor)
    assert len(report["united"]) == count
    assert report["lookalikes"] == [[each["kept_id"] for each in report["united"]]]


def test_everyone_clashes(count):
    source, survivor = advertise(["exam"]), advertise(["exam"])
    sql(people(source, count) + people(survivor, count, name="Bilal"))
    with in_time(count, "people who clash"):
        refusal = merge(source, survivor, expected=409)
    assert [each["code"] for each in refusal["clashes"]] == ["names_differ"] * count


def test_a_chain_of_aliases_is_one_person(count):
    source, survivor = advertise(["exam"]), advertise(["exam"])
    sql(people(source, count) + aliases(source) + passes(source) + people(survivor, count))
    sql(aliases(survivor, NEXT_PHONE))
    with in_time(count, "links of a chain"):
        report = merge(source, survivor)
    kept = call("GET", f"/applications/{report['united'][0]['removed_id']}")
    assert len(report["placements"]) == 1
    assert len(kept["aliases"]) == 2 * count and len(kept["assessments"]) == count


def test_the_last_of_many_hires_stops_a_cancellation(count):
    job = advertise(["exam"], count)
    sql(people(job, count) + passes(job) + offers(job, "accepted"))
    last = call("GET", f"/applications/{sql('select max(id) from application')}")
    path = f"/applications/{last['id']}/assessments"
    call("POST", f"{path}/{last['assessments'][0]['id']}/void")
    status, text = send("POST", f"/vacancies/{job}/cancel")
    assert status == 409 and b"steps_lacking" in text
    call("POST", path, {"step": "exam", "outcome": "passed"})
    assert call("POST", f"/vacancies/{job}/cancel")["state"] == "cancelled"


for size in 4000, 8000, 16000:
    with new_service():
        test_repeat_applicants_with_offers(size)

for test in test_people_known_by_an_alias, test_everyone_clashes, test_a_chain_of_aliases_is_one_person:
    for size in 8 * PEOPLE, 16 * PEOPLE:
        with new_service():
            test(size)

with new_service():
    test_the_last_of_many_hires_stops_a_cancellation(2000)
