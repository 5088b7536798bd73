"""Runs the built server and calls it, for the scripts here and in slow/."""
import contextlib
import json
import os
import secrets
import subprocess
import time
import urllib.error
import urllib.request
from concurrent.futures import ThreadPoolExecutor

TOKEN = secrets.token_hex(16)
AT_ONCE = 16  # as many as the server has connections to its database


def send(method, path, body=None, token=TOKEN):
    request = urllib.request.Request(
        os.environ["URL"] + path,
        method=method,
        data=None if body is None else json.dumps(body).encode(),
        headers={"Authorization": f"Bearer {token}", "Content-Type": "application/json"},
    )
    try:
        reply = urllib.request.urlopen(request, timeout=60)
    except urllib.error.HTTPError as refusal:
        reply = refusal
    text = reply.read()
    return reply.status, json.loads(text) if text else None


def call(method, path, body=None, status=200, token=TOKEN):
    got, answer = send(method, path, body, token)
    assert got == status, (method, path, got, str(answer)[:200])
    return answer


def timed(label, *args, **options):
    start = time.monotonic()
    reply = call(*args, **options)
    print(f"{label}: {time.monotonic() - start:.2f} s", flush=True)
    return reply


def best_of_three(label, method, path, make_body=lambda: None):
    """Sends a request three times, and returns the answers. The fastest has to take under a second.

    The other two may be slower, since a busy machine stalls. The time of `make_body` doesn't count.
    """
    answers, times = [], []
    for _ in range(3):
        body = make_body()
        start = time.monotonic()
        answers.append(call(method, path, body))
        times.append(time.monotonic() - start)
    print(f"{label}: {min(times):.2f} to {max(times):.2f} s", flush=True)
    assert min(times) < 1
    return answers


def at_once(path, bodies):
    """Sends valid repairs together, and returns each one's answer, or None if it got 503."""
    start = time.monotonic()
    with ThreadPoolExecutor(len(bodies)) as reviewers:
        replies = list(reviewers.map(lambda body: send("POST", path, body), bodies))
    statuses = sorted(status for status, _ in replies)
    print(f"{path}: {statuses.count(200)} of {len(bodies)} made, in {time.monotonic() - start:.2f} s", flush=True)
    assert set(statuses) <= {200, 503} and 200 in statuses, (path, statuses)
    return [answer if status == 200 else None for status, answer in replies]


def add(collection, **fields):
    return call("POST", f"/{collection}", fields, 201)["id"]


def psql(statements):
    subprocess.run(["psql", "-qX", os.environ["DATABASE_URL"], "-c", statements], check=True)


def wait_until_up(server):
    for _ in range(600):
        assert server.poll() is None, "the server stopped"
        try:
            return urllib.request.urlopen(os.environ["URL"] + "/healthz")
        except OSError:
            time.sleep(0.1)
    raise TimeoutError("the server didn't start")


@contextlib.contextmanager
def running_server():
    with open("server.log", "w") as log:
        server = subprocess.Popen([os.environ["PROGRAM"]], env={**os.environ, "ADMIN_TOKEN": TOKEN}, stderr=log)
    try:
        wait_until_up(server)
        yield
    finally:
        server.terminate()
        server.wait()
