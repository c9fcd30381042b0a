#!/usr/bin/env python3
"""Changes a census while others write and read, through two copies of the built server.

A trigger makes a small census as slow to change as a large one. slow/busy_census.py has a real one.
"""
import contextlib
import itertools
import json
import os
import subprocess
import threading
import time
import urllib.error
import urllib.request
from concurrent.futures import ThreadPoolExecutor

TOKEN = "the-admin-token-for-this-script"
PORTS = [int(os.environ["PORT"]), int(os.environ["PORT"]) + 1]
LONGEST_READ = 3  # seconds, which is less than a slow change takes

SLOW_CHANGES = """
    create function dawdle() returns trigger language plpgsql as 'begin perform pg_sleep(4); return null; end';
    create constraint trigger dawdle after update on census initially deferred
    for each row execute function dawdle()
"""


def sql(statements):
    command = ["psql", "-XAtq", "-v", "ON_ERROR_STOP=1", "-c", statements, os.environ["DATABASE_URL"]]
    return subprocess.run(command, check=True, stdout=subprocess.PIPE, text=True).stdout.strip()


def call(method, path, copy=0, body=None):
    """Returns the reply's body. The request has to succeed."""
    request = urllib.request.Request(
        f"http://127.0.0.1:{PORTS[copy]}{path}",
        method=method,
        data=None if body is None else json.dumps(body).encode(),
        headers={"authorization": f"Bearer {TOKEN}", "content-type": "application/json"},
    )
    try:
        with urllib.request.urlopen(request, timeout=60) as reply:
            return json.loads(reply.read() or "null")
    except urllib.error.HTTPError as refusal:
        raise AssertionError(f"{method} {path} got {refusal.code}: {refusal.read()}") from None


def add(path, copy=0, **body):
    return call("POST", path, copy, body)["id"]


@contextlib.contextmanager
def copies():
    servers = [
        subprocess.Popen(
            [os.environ["PROGRAM"]],
            env={**os.environ, "PORT": str(port), "ADMIN_TOKEN": TOKEN},
            stdout=subprocess.PIPE,
            text=True,
        )
        for port in PORTS
    ]
    try:
        for server in servers:
            assert server.stdout.readline().startswith("ready"), "the server didn't start"
        yield
    finally:
        for server in servers:
            server.terminate()
            server.wait()


def reading(copy):
    for path in ["/censuses", "/mentions/1"]:
        call("GET", path, copy)


def change_while_busy(changes, writers, pause):
    """Sends each (path, body) in turn, while each writer is run again and again, with that pause.

    Every request has to succeed, and no reader may be kept waiting.
    """
    done = threading.Event()

    def repeat(work, copy, pause):
        times = []
        while not times or not done.wait(pause):
            began = time.monotonic()
            work(copy)
            times.append(time.monotonic() - began)
        return max(times)

    with ThreadPoolExecutor(len(writers) + len(PORTS)) as pool:
        writes = [pool.submit(repeat, writer, at % 2, pause) for at, writer in enumerate(writers)]
        reads = [pool.submit(repeat, reading, copy, 0.1) for copy in range(len(PORTS))]
        try:
            time.sleep(0.5)
            for path, body in changes:
                began = time.monotonic()
                call("PUT", path, body=body)
                print(f"PUT {path} took {time.monotonic() - began:.1f} s", flush=True)
        finally:
            done.set()

    longest_write, longest_read = (max(one.result() for one in kind) for kind in [writes, reads])
    print(f"{len(writers)} writers waited up to {longest_write:.1f} s, and readers {longest_read:.1f} s", flush=True)
    assert longest_read < LONGEST_READ
    assert sql("select count(*) from document d join census c on c.id = d.census_id where d.date <> c.date") == "0"


def main():
    census = add("/censuses", name="Eastmarch 1841", date="1841-06-06")
    page = add("/documents", kind="census", census_id=census, title="Folio 1", place="Alderby")
    baptism = add("/documents", kind="baptism", date="1700-01-01", title="Baptisms", place="Alderby")
    add("/individuals", name="Ann Quill", mention_ids=[add(f"/documents/{page}/mentions", name="Ann Quill", age=20)])

    def transcribing(copy):
        add(f"/documents/{baptism}/mentions", copy, name="Ann Quill", age=3)

    def every_kind(copy):
        """Makes each kind of write to the study, most of them in the census that's being changed."""
        title = f"Folio {next(numbers)}"
        folio = add("/documents", copy, kind="census", census_id=census, title=title, place="Alderby")
        counted = add(f"/documents/{folio}/mentions", copy, name="Ann Quill", age=20)
        add(f"/mentions/{counted}/rulings", copy, youngest=20, oldest=24, reason="A slip")
        ann, anne = (add("/individuals", copy, name="Ann Quill") for _ in range(2))
        call("PUT", f"/individuals/{anne}/mentions/{counted}", copy)
        call("POST", f"/individuals/{ann}/merge", copy, {"absorb": anne})
        call("DELETE", f"/individuals/{ann}/mentions/{counted}", copy)
        spare = add("/censuses", copy, name=title, date="1851-03-30")
        for path in [f"/mentions/{counted}", f"/documents/{folio}", f"/censuses/{spare}"]:
            call("DELETE", path, copy)

    def changes(margin, day):
        return [
            (f"/censuses/{census}/ages", {"margin": margin, "rounded_down": True}),
            (f"/censuses/{census}/date", {"date": f"1841-06-{day:02}"}),
        ]

    # Quick changes that never let up mustn't shut the others out either.
    numbers = itertools.count(2)
    change_while_busy([one for turn in range(50) for one in changes(turn, 1 + turn % 2)], [every_kind] * 2, pause=0)

    sql(SLOW_CHANGES)
    change_while_busy(changes(5, 7), [transcribing], pause=2)
    change_while_busy(changes(6, 8), [every_kind] * 2, pause=0)

    # Each copy has more writers waiting than it has connections.
    change_while_busy(changes(7, 9), [transcribing] * 40, pause=0.2)


if __name__ == "__main__":
    with copies():
        main()
