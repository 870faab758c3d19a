#!/usr/bin/env python3
"""Runs two copies of the built program on one database, with large inputs and racing clients."""
import contextlib
import http.client
import json
import os
import subprocess
import time
from concurrent.futures import ThreadPoolExecutor

TOKEN = "a-token-that-only-this-script-uses"
PORTS = [int(os.environ["PORT"]), int(os.environ["PORT"]) + 1]
CANDIDATES = int(os.environ.get("CANDIDATES", 400))
FULL_APPLICATIONS = int(os.environ.get("FULL_APPLICATIONS", 10))
pool = ThreadPoolExecutor(8)


def send(method, path, body=None, server=0):
    connection = http.client.HTTPConnection("127.0.0.1", PORTS[server % 2], timeout=600)
    with contextlib.closing(connection):
        headers = {"authorization": f"Bearer {TOKEN}", "content-type": "application/json"}
        connection.request(method, path, json.dumps(body) if body else None, headers)
        reply = connection.getresponse()
        return reply.status, reply.read()


def call(method, path, body=None, server=0):
    status, text = send(method, path, body, server)
    assert status in (200, 201), (method, path, status, text)
    return json.loads(text)


def timed(method, path, body=None):
    began = time.monotonic()
    reply = call(method, path, body)
    print(f"{method} {path}: {time.monotonic() - began:.2f} s", flush=True)
    return reply


def wait_for(server):
    for _ in range(300):
        with contextlib.suppress(ConnectionError):
            if send("GET", "/healthz", server=server)[0] == 200:
                return
        time.sleep(0.1)
    raise TimeoutError("the server didn't start")


def advertise(steps, openings=1, title="Nurse"):
    body = {"office_id": 1, "title": title, "openings": openings, "steps": steps}
    return call("POST", "/vacancies", body)["id"]


def add_candidate(job, number, steps, name="Amina", notes=""):
    body = {"name": name, "contact": f"candidate{number}@example.org"}
    application = call("POST", f"/vacancies/{job}/applications", body, number)["id"]
    for step in steps:
        body = {"step": step, "outcome": "passed", "notes": notes}
        call("POST", f"/applications/{application}/assessments", body, number)
    return application


def test_offers_race_a_large_merge():
    source, survivor = advertise(["medical"], 5), advertise(["medical"], 5)
    half = CANDIDATES // 2
    moved = list(pool.map(lambda n: add_candidate(source, n, ["medical"]), range(2 * half)))
    list(pool.map(lambda n: add_candidate(survivor, n, []), range(half, 3 * half)))
    assert len(timed("GET", "/competition")["items"]) == 100

    def offer(number):
        return send("POST", f"/applications/{moved[number]}/offers", server=number)[0]

    body = {"source_id": source, "survivor_id": survivor, "openings": 5}
    timed("POST", "/merges/preview", body)
    early = pool.map(offer, range(3))
    merge = pool.submit(timed, "POST", "/merges", body)
    late = pool.map(offer, range(3, 40))
    assert sorted([*early, *late]) == [201] * 5 + [409] * 35

    report = merge.result()
    assert len(report["united"]) == half and len(report["placements"]) == 3 * half
    assert sum("next_step" in each["standing"] for each in report["placements"]) == half
    assert timed("GET", f"/applications?vacancy_id={source}")["items"] == []
    assert timed("GET", "/competition")["items"] == []


def add_the_longest_steps():
    steps = [f"{number:060}" for number in range(50)]
    for step in steps:
        call("POST", "/steps", {"name": step, "is_required_check": False})
    return steps


def test_the_largest_applications(steps):
    label, notes = "\U0001F691" * 200, "\U0001F691" * 2000
    source, survivor = advertise(steps, title=label), advertise(steps, title=label)
    for job in source, survivor:
        list(pool.map(lambda n: add_candidate(job, n, steps, label, notes), range(FULL_APPLICATIONS)))

    timed("GET", "/competition")
    report = timed("POST", "/merges", {
        "source_id": source,
        "survivor_id": survivor,
        "openings": 2**63 - 1,
        "equivalences": [{"step": a, "counts_as": b} for a in steps for b in steps[:8]],
    })
    assert len(report["united"]) == FULL_APPLICATIONS
    listed = timed("GET", f"/applications?vacancy_id={survivor}")["items"]
    assert [each["notes"] for each in listed[0]["assessments"]] == [notes] * 100


def test_three_offices_wrote_at_length(steps):
    first, second, third, bare, survivor = jobs = [advertise(steps) for _ in range(5)]
    for job in jobs:
        list(pool.map(lambda n: add_candidate(job, n, []), range(100)))

    # The routes would take minutes to record these 15,000 results.
    subprocess.run(["psql", "-q", os.environ["DATABASE_URL"], "-c", f"""
        insert into assessment (application_id, taken_for, step, outcome, notes, assessor_id)
        select application.id, vacancy_id, step.name, 'passed', repeat('\U0001F691', 2000), 1
        from application, step
        where vacancy_id in ({first}, {second}, {third}) and not step.is_required_check
    """], check=True)

    # The bulk is on both sides, then only the survivor's, and then only the source's.
    for source, target in (second, first), (third, first), (bare, first), (first, survivor):
        body = {"source_id": source, "survivor_id": target, "openings": 1}
        assert len(timed("POST", "/merges", body)["united"]) == 100

    counts, after = [], ""
    while after is not None:
        page = call("GET", f"/applications?vacancy_id={survivor}&after={after}")
        counts += [len(each["assessments"]) for each in page["items"]]
        after = page.get("next")
    assert counts == [150] * 100


with contextlib.ExitStack() as stack:
    for server, port in enumerate(PORTS):
        settings = {**os.environ, "PORT": str(port), "ADMIN_TOKEN": TOKEN}
        log = stack.enter_context(open(f"server{server}.log", "w"))
        process = subprocess.Popen([os.environ["PROGRAM"]], env=settings, stdout=log, stderr=log)
        stack.enter_context(process)
        stack.callback(process.terminate)
        wait_for(server)

    call("POST", "/offices", {"name": "North"})
    call("POST", "/steps", {"name": "medical", "is_required_check": True})
    test_offers_race_a_large_merge()
    longest_steps = add_the_longest_steps()
    test_the_largest_applications(longest_steps)
    test_three_offices_wrote_at_length(longest_steps)
