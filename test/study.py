#!/usr/bin/env python3
"""Runs two copies of the built server on one database, races them, and sends the largest requests."""
import json
import os
import subprocess
import time
import urllib.error
import urllib.request
from concurrent.futures import ThreadPoolExecutor

TOKEN = "the-admin-token-for-this-script"
PORTS = [int(os.environ["PORT"]), int(os.environ["PORT"]) + 1]
MAX_MENTIONS = 200


def call(method, path, body=None, copy=0):
    request = urllib.request.Request(
        f"http://127.0.0.1:{PORTS[copy]}{path}",
        method=method,
        data=None if body is None else json.dumps(body).encode(),
        headers={"authorization": f"Bearer {TOKEN}", "content-type": "application/json"},
    )
    try:
        with urllib.request.urlopen(request, timeout=60) as reply:
            return reply.status, json.load(reply)
    except urllib.error.HTTPError as refusal:
        return refusal.code, json.load(refusal)


def add(path, **body):
    status, reply = call("POST", path, body)
    assert status == 201, (path, status, reply)
    return reply["id"]


def wait_for(copy):
    for _ in range(600):
        try:
            if call("GET", "/censuses", copy=copy)[0] == 200:
                return
        except OSError:
            pass
        time.sleep(0.1)
    raise SystemExit("the server didn't start")


def census_page(name, title):
    census = add("/censuses", name=name, date="1851-03-30")
    return add("/documents", kind="census", census_id=census, title=title, place=title)


def race(pairs):
    """Attaches each (individual, mention) at once, through both copies. Exactly one may succeed."""
    with ThreadPoolExecutor(len(pairs)) as pool:
        calls = [
            pool.submit(call, "PUT", f"/individuals/{person}/mentions/{mention}", copy=at % 2)
            for at, (person, mention) in enumerate(pairs)
        ]
    statuses = sorted(made.result()[0] for made in calls)
    assert statuses == [200] + [409] * (len(pairs) - 1), statuses


def test_races():
    page = census_page("Eastmarch 1851", "Folio 1")
    for _ in range(10):
        people = [add("/individuals", name="Ann Quill") for _ in range(7)]
        entries = [add(f"/documents/{page}/mentions", name="Ann Quill", age=30) for _ in range(7)]
        race([(people[0], entry) for entry in entries[1:]])
        race([(person, entries[0]) for person in people[1:]])
        held = [len(call("GET", f"/individuals/{person}")[1]["mentions"]) for person in people]
        assert held[0] == 1 and sum(held[1:]) == 1, held


def test_largest():
    # Each of these characters takes four bytes, and twelve once it's normalized for comparing.
    def longest(size, start=0):
        return "".join(chr(0x1D160 + (start + at * at) % 5) for at in range(size))

    def transcribe(document, count):
        body = {"name": longest(200), "text": longest(2000), "age": 200, "age_margin": 200}
        return [add(f"/documents/{document}/mentions", **body) for _ in range(count)]

    baptism = add("/documents", kind="baptism", date="1820-09-10", title=longest(200), place=longest(200))
    fitting = transcribe(baptism, MAX_MENTIONS)
    half = MAX_MENTIONS // 2
    survivor = add("/individuals", name=longest(200), mention_ids=fitting[:half])
    absorbed = add("/individuals", name=longest(200), mention_ids=fitting[half:])
    status, merged = call("POST", f"/individuals/{survivor}/merge", {"absorb": absorbed})
    assert status == 200 and len(merged["mentions"]) == MAX_MENTIONS, status

    clashing = transcribe(census_page(longest(200), longest(200, 1)), MAX_MENTIONS)
    status, refusal = call("POST", "/individuals", {"name": "Ann Quill", "mention_ids": clashing})
    assert status == 409 and refusal["clash_count"] == MAX_MENTIONS * (MAX_MENTIONS - 1) // 2, status

    assert call("DELETE", f"/individuals/{survivor}/mentions/{fitting[0]}")[0] == 200
    status, page = call("GET", f"/individuals/{absorbed}")  # This follows the redirect.
    assert status == 200 and page["id"] == survivor, status
    assert len(page["mentions"]) == MAX_MENTIONS - 1 and len(page["suggestions"]["items"]) == 100
    assert call("PUT", f"/individuals/{survivor}/mentions/{clashing[0]}")[0] == 200


servers = [
    subprocess.Popen([os.environ["PROGRAM"]], env={**os.environ, "PORT": str(port), "ADMIN_TOKEN": TOKEN})
    for port in PORTS
]
try:
    wait_for(0)
    wait_for(1)
    test_races()
    test_largest()
finally:
    for server in servers:
        server.terminate()
        server.wait()
