"""Starts the built server and talks to it, for the scripts in test/ and slow/.

They're given the program in PROGRAM, the first free port in PORT, and a database in DATABASE_URL.
"""
import collections
import contextlib
import json
import os
import subprocess
import urllib.error
import urllib.request

TOKEN = "the-admin-token-for-this-script"

Reply = collections.namedtuple("Reply", "status body")


def port_of(copy):
    return int(os.environ["PORT"]) + copy


@contextlib.contextmanager
def running(copies):
    """Runs so many copies of the server on one database. They're numbered from 0."""
    servers = [
        subprocess.Popen(
            [os.environ["PROGRAM"]],
            env={**os.environ, "PORT": str(port_of(copy)), "ADMIN_TOKEN": TOKEN},
            stdout=subprocess.PIPE,
            text=True,
        )
        for copy in range(copies)
    ]
    try:
        for server in servers:
            assert server.stdout.readline().startswith("ready"), "the server didn't start"
        yield
    finally:
        for server in servers:
            server.terminate()
            server.wait()


def call(method, path, body=None, *, copy=0):
    """Sends a request as the admin, and returns the reply, whatever its status."""
    request = urllib.request.Request(
        f"http://127.0.0.1:{port_of(copy)}{path}",
        method=method,
        data=None if body is None else json.dumps(body).encode(),
        headers={"authorization": f"Bearer {TOKEN}", "content-type": "application/json"},
    )
    try:
        response = urllib.request.urlopen(request, timeout=60)
    except urllib.error.HTTPError as refusal:
        response = refusal
    with response:
        return Reply(response.status, json.loads(response.read() or "null"))


def succeed(method, path, body=None, *, copy=0):
    """Sends a request that has to succeed, and returns the reply's body."""
    reply = call(method, path, body, copy=copy)
    assert 200 <= reply.status < 300, (method, path, reply)
    return reply.body


def add(path, *, copy=0, **body):
    """Posts something that has to be created, and returns its id."""
    reply = call("POST", path, body, copy=copy)
    assert reply.status == 201, (path, reply)
    return reply.body["id"]


def sql(statements):
    command = ["psql", "-XAtq", "-v", "ON_ERROR_STOP=1", "-c", statements, os.environ["DATABASE_URL"]]
    return subprocess.run(command, check=True, stdout=subprocess.PIPE, text=True).stdout.strip()
