#!/usr/bin/env python3
"""Has the built server move a corner of the largest buildings, for many reviewers at once."""
from client import AT_ONCE, add, at_once, call, running_server
from maps import MANY, add_star


def place(point):
    return point["x"], point["y"]


def moves_of_one_corner():
    star = add_star()
    for _ in range(MANY):
        add("buildings", name="Star", corners=star)
    answers = at_once("/moves", [{"point": star[500], "x": -50_001 - i, "y": 0} for i in range(AT_ONCE)])

    # Those that were made form one chain, from where the corner was to where it is.
    made = [answer for answer in answers if answer]
    onward = {place(answer["was"]): place(answer) for answer in made}
    at = (-100_000, 0)
    for _ in made:
        at = onward.pop(at)
    assert place(call("GET", f"/points/{star[500]}")) == at


with running_server():
    moves_of_one_corner()
