"""Runs the built server and calls it, for the scripts in this folder."""
import contextlib
import json
import os
import secrets
import subprocess
import time
import urllib.error
import urllib.request

TOKEN = secrets.token_hex(16)
MOST = 1000  # corners of a building, or points of a footpath
PAGE = 100


def call(method, path, body=None, status=200):
    request = urllib.request.Request(
        os.environ["URL"] + path,
        method=method,
        data=None if body is None else json.dumps(body).encode(),
        headers={"Authorization": f"Bearer {TOKEN}", "Content-Type": "application/json"},
    )
    try:
        reply = urllib.request.urlopen(request, timeout=60)
    except urllib.error.HTTPError as refusal:
        reply = refusal
    text = reply.read()
    assert reply.status == status, (method, path, reply.status, text[:200])
    return json.loads(text) if text else None


def timed(label, *args, **options):
    start = time.monotonic()
    reply = call(*args, **options)
    print(f"{label}: {time.monotonic() - start:.2f} s", flush=True)
    return reply


def add(collection, **fields):
    return call("POST", f"/{collection}", fields, 201)["id"]


def wait_until_up(server):
    for _ in range(600):
        assert server.poll() is None, "the server stopped"
        try:
            return urllib.request.urlopen(os.environ["URL"] + "/healthz")
        except OSError:
            time.sleep(0.1)
    raise TimeoutError("the server didn't start")


@contextlib.contextmanager
def running_server():
    with open("server.log", "w") as log:
        server = subprocess.Popen([os.environ["PROGRAM"]], env={**os.environ, "ADMIN_TOKEN": TOKEN}, stderr=log)
    try:
        wait_until_up(server)
        yield
    finally:
        server.terminate()
        server.wait()
