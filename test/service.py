"""What the scripts share: running the built program, and calling it and its database."""
import contextlib
import http.client
import json
import os
import subprocess
import time

TOKEN = "a-token-that-only-these-scripts-use"
PORTS = [int(os.environ["PORT"]), int(os.environ["PORT"]) + 1]


def send(method, path, body=None, server=0):
    connection = http.client.HTTPConnection("127.0.0.1", PORTS[server % 2], timeout=600)
    with contextlib.closing(connection):
        headers = {"authorization": f"Bearer {TOKEN}", "content-type": "application/json"}
        connection.request(method, path, json.dumps(body) if body else None, headers)
        reply = connection.getresponse()
        return reply.status, reply.read()


def call(method, path, body=None, server=0):
    status, text = send(method, path, body, server)
    assert status in (200, 201), (method, path, status, text)
    return json.loads(text)


def timed(method, path, body=None):
    began = time.monotonic()
    reply = call(method, path, body)
    print(f"{method} {path}: {time.monotonic() - began:.2f} s", flush=True)
    return reply


def wait_for(server):
    for _ in range(300):
        with contextlib.suppress(ConnectionError):
            if send("GET", "/healthz", server=server)[0] == 200:
                return
        time.sleep(0.1)
    raise TimeoutError("the server didn't start")


def advertise(steps, openings=1, title="Nurse"):
    body = {"office_id": 1, "title": title, "openings": openings, "steps": steps}
    return call("POST", "/vacancies", body)["id"]


@contextlib.contextmanager
def running(server=0):
    settings = {**os.environ, "PORT": str(PORTS[server]), "ADMIN_TOKEN": TOKEN}
    with open(f"server{server}.log", "a") as log:
        with subprocess.Popen([os.environ["PROGRAM"]], env=settings, stdout=log, stderr=log) as process:
            try:
                wait_for(server)
                yield
            finally:
                process.terminate()


def sql(statement):
    command = ["psql", "-qAt", os.environ["DATABASE_URL"], "-c", statement]
    return subprocess.run(command, check=True, stdout=subprocess.PIPE, text=True).stdout.strip()
