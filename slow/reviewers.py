#!/usr/bin/env python3
"""Has eight reviewers work on top of the largest shapes, where each join has to read 200 long footpaths.

It takes about a minute, so the gate doesn't run it. After `stet build`, run this from the project's top:

    DATA=$(mktemp -d) PROGRAM=tmp/main URL=http://127.0.0.1:8080 kit/bin/with-database slow/reviewers.py
"""
import os
import sys
import time

sys.path.insert(0, os.path.join(os.path.dirname(__file__), "..", "test"))
from client import add, running_server, send
from maps import MANY, add_star
from plots import review_plots

MOST_TRIES = 20  # so that the script ends even if a repair is never made
replies = []  # the status and the seconds of each try


def repair_until_made(path, body):
    for _ in range(MOST_TRIES):
        start = time.monotonic()
        status, answer = send("POST", path, body)
        replies.append((status, time.monotonic() - start))
        if status == 200:
            return answer
        assert status == 503, (path, status, answer)
    raise AssertionError(f"{path} got 503 {MOST_TRIES} times")


with running_server():
    star = add_star()
    for _ in range(MANY):
        add("buildings", name="Star", corners=star)
    for _ in range(2 * MANY):
        add("footpaths", name="Star", points=star)
    review_plots(repair_until_made)
    statuses, times = zip(*replies)
    print(f"{statuses.count(503)} repairs got 503, and the slowest took {max(times):.2f} s")
