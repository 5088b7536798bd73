#!/usr/bin/env python3
"""Sends many of each repair at once to a server on one core. Each is made in full, or gets 503 and changes nothing.

It takes over a minute, so the gate doesn't run it. After `stet build`, run this from the project's top:

    DATA=$(mktemp -d) PROGRAM=tmp/main URL=http://127.0.0.1:8080 kit/bin/with-database slow/crowded.py
"""
import os
import sys

sys.path.insert(0, os.path.join(os.path.dirname(__file__), "..", "test"))
from client import AT_ONCE, add, at_once, call, running_server
from maps import MOST, add_circuits, add_long_wall, add_slivers, add_star


def corners_of(building):
    return call("GET", f"/buildings/{building}")["corners"]


def repairs_of_stars():
    star = add_star(MOST - AT_ONCE)
    buildings = [add("buildings", name="Star", corners=star) for _ in range(AT_ONCE)]
    ring = corners_of(buildings[0])
    tips = range(1, 2 * AT_ONCE, 2)  # Each reviewer has one of these corners.

    def expect_ring():
        assert all(corners_of(building) == ring for building in buildings)

    moves = [{"point": ring[tip]["id"], "x": ring[tip]["x"] - 1, "y": ring[tip]["y"]} for tip in tips]
    for tip, moved in zip(tips, at_once("/moves", moves)):
        if moved:
            ring[tip]["x"] -= 1
    expect_ring()

    welds = [{"keep": add("points", x=ring[tip]["x"], y=ring[tip]["y"]), "remove": ring[tip]["id"]} for tip in tips]
    for tip, welded in zip(tips, at_once("/welds", welds)):
        if welded:
            ring[tip] = welded["point"]
    expect_ring()

    def attachment(a, b):
        middle = add("points", x=(a["x"] + b["x"]) // 2, y=(a["y"] + b["y"]) // 2)
        return {"point": middle, "from": a["id"], "to": b["id"]}

    attachments = [attachment(ring[tip - 1], ring[tip]) for tip in tips]
    for tip, attached in reversed(list(zip(tips, at_once("/attachments", attachments)))):
        if attached:
            ring.insert(tip, attached["point"])
    expect_ring()

    divisions = [{"building": building, "from": star[100], "to": star[600]} for building in buildings]
    for building, divided in zip(buildings, at_once("/divisions", divisions)):
        assert corners_of(building) == (divided["kept"]["corners"] if divided else ring)


def joins_of_slivers():
    wall, tips = add_long_wall()
    add_circuits(wall, tips, 5)
    pairs = [add_slivers(wall, tips) for _ in range(AT_ONCE)]
    joins = [{"keep": west, "remove": east} for west, east in pairs]
    for (west, east), joined in zip(pairs, at_once("/joins", joins)):
        assert len(corners_of(west)) == (4 if joined else MOST)
        call("GET", f"/buildings/{east}", status=404 if joined else 200)


os.environ["STET_CORES"] = "1"
with running_server():
    repairs_of_stars()
    joins_of_slivers()
