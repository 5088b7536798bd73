"""Runs the built server and calls it, for the scripts in this folder."""
import contextlib
import json
import math
import os
import secrets
import subprocess
import time
import urllib.error
import urllib.request
from concurrent.futures import ThreadPoolExecutor

TOKEN = secrets.token_hex(16)
MOST = 1000  # corners of a building, or points of a footpath
PAGE = 100
AT_ONCE = 16  # as many as the server has connections to its database


def send(method, path, body=None, token=TOKEN):
    request = urllib.request.Request(
        os.environ["URL"] + path,
        method=method,
        data=None if body is None else json.dumps(body).encode(),
        headers={"Authorization": f"Bearer {token}", "Content-Type": "application/json"},
    )
    try:
        reply = urllib.request.urlopen(request, timeout=60)
    except urllib.error.HTTPError as refusal:
        reply = refusal
    text = reply.read()
    return reply.status, json.loads(text) if text else None


def call(method, path, body=None, status=200, token=TOKEN):
    got, answer = send(method, path, body, token)
    assert got == status, (method, path, got, str(answer)[:200])
    return answer


def timed(label, *args, **options):
    start = time.monotonic()
    reply = call(*args, **options)
    print(f"{label}: {time.monotonic() - start:.2f} s", flush=True)
    return reply


def at_once(path, bodies):
    """Sends valid repairs together, and returns each one's answer, or None if it got 503."""
    start = time.monotonic()
    with ThreadPoolExecutor(len(bodies)) as reviewers:
        replies = list(reviewers.map(lambda body: send("POST", path, body), bodies))
    statuses = sorted(status for status, _ in replies)
    print(f"{path}: {statuses.count(200)} of {len(bodies)} made, in {time.monotonic() - start:.2f} s", flush=True)
    assert set(statuses) <= {200, 503} and 200 in statuses, (path, statuses)
    return [answer if status == 200 else None for status, answer in replies]


def add(collection, **fields):
    return call("POST", f"/{collection}", fields, 201)["id"]


def add_star(size=MOST):
    """The corners of a star as wide as the grid. Its long walls lie close together, which is slowest to check."""
    def corner(i):
        radius, angle = (10_000_000 if i % 2 else 100_000), 2 * math.pi * i / size
        return add("points", x=round(radius * math.cos(angle)), y=round(radius * math.sin(angle)))

    return [corner(i) for i in range(size)]


def psql(statements):
    subprocess.run(["psql", "-qX", os.environ["DATABASE_URL"], "-c", statements], check=True)


def add_large_map(bottom=0):
    """10,000 houses, in 100 rows, and 500 lanes of 20 points between the rows. None share a point."""
    psql(f"""
        insert into point (x, y)
          select i / 4 % 100 * 50 + (i + 1) % 4 / 2 * 30, {bottom} + i / 400 * 50 + i % 4 / 2 * 30
          from generate_series(0, 39999) i;
        insert into building (name) select 'House' from generate_series(1, 10000);
        insert into corner select i / 4 + 1, i % 4, i + 1 from generate_series(0, 39999) i;
        insert into point (x, y) select i % 100 * 50, {bottom} + i / 100 * 50 + 40 from generate_series(0, 9999) i;
        insert into footpath (name) select 'Lane' from generate_series(1, 500);
        insert into waypoint select i / 20 + 1, i % 20, i + 40001 from generate_series(0, 9999) i
        """)


def wait_until_up(server):
    for _ in range(600):
        assert server.poll() is None, "the server stopped"
        try:
            return urllib.request.urlopen(os.environ["URL"] + "/healthz")
        except OSError:
            time.sleep(0.1)
    raise TimeoutError("the server didn't start")


@contextlib.contextmanager
def running_server():
    with open("server.log", "w") as log:
        server = subprocess.Popen([os.environ["PROGRAM"]], env={**os.environ, "ADMIN_TOKEN": TOKEN}, stderr=log)
    try:
        wait_until_up(server)
        yield
    finally:
        server.terminate()
        server.wait()
