#!/usr/bin/env python3
"""Runs two copies of the built program on one database, with large inputs and racing clients."""
import os
from concurrent.futures import ThreadPoolExecutor

from service import advertise, call, running, send, sql, timed

CANDIDATES = int(os.environ.get("CANDIDATES", 400))
FULL_APPLICATIONS = int(os.environ.get("FULL_APPLICATIONS", 10))
pool = ThreadPoolExecutor(8)


def add_candidate(job, number, steps, name="Amina", notes=""):
    body = {"name": name, "contact": f"candidate{number}@example.org"}
    application = call("POST", f"/vacancies/{job}/applications", body, number)["id"]
    for step in steps:
        body = {"step": step, "outcome": "passed", "notes": notes}
        call("POST", f"/applications/{application}/assessments", body, number)
    return application


def test_offers_race_a_large_merge():
    source, survivor = advertise(["medical"], 5), advertise(["medical"], 5)
    half = CANDIDATES // 2
    moved = list(pool.map(lambda n: add_candidate(source, n, ["medical"]), range(2 * half)))
    list(pool.map(lambda n: add_candidate(survivor, n, []), range(half, 3 * half)))
    assert len(timed("GET", "/competition")["items"]) == 100

    def offer(number):
        return send("POST", f"/applications/{moved[number]}/offers", server=number)[0]

    body = {"source_id": source, "survivor_id": survivor, "openings": 5}
    timed("POST", "/merges/preview", body)
    early = pool.map(offer, range(3))
    merge = pool.submit(timed, "POST", "/merges", body)
    late = pool.map(offer, range(3, 40))
    assert sorted([*early, *late]) == [201] * 5 + [409] * 35

    report = merge.result()
    assert len(report["united"]) == half and len(report["placements"]) == 3 * half
    assert sum("next_step" in each["standing"] for each in report["placements"]) == half
    assert timed("GET", f"/applications?vacancy_id={source}")["items"] == []
    assert timed("GET", "/competition")["items"] == []


def add_the_longest_steps():
    steps = [f"{number:060}" for number in range(50)]
    for step in steps:
        call("POST", "/steps", {"name": step, "is_required_check": False})
    return steps


def test_the_largest_applications(steps):
    label, notes = "\U0001F691" * 200, "\U0001F691" * 2000
    source, survivor = advertise(steps, title=label), advertise(steps, title=label)
    for job in source, survivor:
        list(pool.map(lambda n: add_candidate(job, n, steps, label, notes), range(FULL_APPLICATIONS)))

    timed("GET", "/competition")
    report = timed("POST", "/merges", {
        "source_id": source,
        "survivor_id": survivor,
        "openings": 2**63 - 1,
        "equivalences": [{"step": a, "counts_as": b} for a in steps for b in steps[:8]],
    })
    assert len(report["united"]) == FULL_APPLICATIONS
    listed = timed("GET", f"/applications?vacancy_id={survivor}")["items"]
    assert [each["notes"] for each in listed[0]["assessments"]] == [notes] * 100

    changed = timed("PATCH", f"/vacancies/{survivor}", {"title": label, "steps": steps[::-1]})
    assert [each["name"] for each in changed["steps"]] == steps[::-1]
    assert call("GET", f"/applications/{listed[0]['id']}", server=1) == listed[0]


def test_three_offices_wrote_at_length(steps):
    first, second, third, bare, survivor = jobs = [advertise(steps) for _ in range(5)]
    for job in jobs:
        list(pool.map(lambda n: add_candidate(job, n, []), range(100)))

    # The routes would take minutes to record these 15,000 results.
    sql(f"""
        insert into assessment (application_id, taken_for, step, outcome, notes, assessor_id)
        select application.id, vacancy_id, step.name, 'passed', repeat('\U0001F691', 2000), 1
        from application, step
        where vacancy_id in ({first}, {second}, {third}) and not step.is_required_check
    """)

    # The bulk is on both sides, then only the survivor's, and then only the source's.
    for source, target in (second, first), (third, first), (bare, first), (first, survivor):
        body = {"source_id": source, "survivor_id": target, "openings": 1}
        assert len(timed("POST", "/merges", body)["united"]) == 100

    counts, after = [], ""
    while after is not None:
        page = call("GET", f"/applications?vacancy_id={survivor}&after={after}")
        counts += [len(each["assessments"]) for each in page["items"]]
        after = page.get("next")
    assert counts == [150] * 100


with running(0), running(1):
    call("POST", "/offices", {"name": "North"})
    call("POST", "/steps", {"name": "medical", "is_required_check": True})
    test_offers_race_a_large_merge()
    longest_steps = add_the_longest_steps()
    test_the_largest_applications(longest_steps)
    test_three_offices_wrote_at_length(longest_steps)
