#!/usr/bin/env python3
"""Sends the built server many large repairs at once. Each is made, or gets 503 and changes nothing."""
import time
from concurrent.futures import ThreadPoolExecutor

from client import PAGE, add, add_star, call, running_server, send

AT_ONCE = 16


def at_once(path, bodies):
    """Returns each one's answer, or None if it got 503."""
    start = time.monotonic()
    with ThreadPoolExecutor(len(bodies)) as reviewers:
        replies = list(reviewers.map(lambda body: send("POST", path, body), bodies))
    statuses = sorted(status for status, _ in replies)
    print(f"{path}: {statuses.count(200)} of {len(bodies)} made, in {time.monotonic() - start:.2f} s", flush=True)
    assert set(statuses) <= {200, 503} and 200 in statuses, (path, statuses)
    return [answer if status == 200 else None for status, answer in replies]


def place(point):
    return point["x"], point["y"]


def moves_of_one_corner():
    star = add_star()
    for _ in range(PAGE):
        add("buildings", name="Star", corners=star)
    answers = at_once("/moves", [{"point": star[500], "x": -50_001 - i, "y": 0} for i in range(AT_ONCE)])

    # Those that were made form one chain, from where the corner was to where it is.
    made = [answer for answer in answers if answer]
    onward = {place(answer["was"]): place(answer) for answer in made}
    at = (-100_000, 0)
    for _ in made:
        at = onward.pop(at)
    assert place(call("GET", f"/points/{star[500]}")) == at


with running_server():
    moves_of_one_corner()
