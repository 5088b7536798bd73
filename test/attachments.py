#!/usr/bin/env python3
"""Has the built server find edges on a large map, and attach a point to the largest shapes."""
import math
import time

from client import MOST, PAGE, add, add_large_map, call, psql, running_server, timed


def large_map():
    add_large_map()
    point = add("points", x=2515, y=2535)

    def find_edges(label):
        # It has to answer within a second. The best of three leaves out a busy machine's stalls.
        times = []
        for _ in range(3):
            start = time.monotonic()
            edges = call("GET", f"/points/{point}/nearby-edges")["items"]
            times.append(time.monotonic() - start)
            assert [(edge["buildings"], edge["footpaths"]) for edge in edges] == [([5051], []), ([], [253])]
        print(f"{label}: {min(times):.2f} to {max(times):.2f} s", flush=True)
        assert min(times) < 1
        return edges

    find_edges("nearby edges on a large map")
    psql("analyze point, corner, waypoint")
    lane = find_edges("the same, once the database has statistics")[1]
    attachment = {"point": point, "from": lane["from"]["id"], "to": lane["to"]["id"]}
    assert timed("an attachment there", "POST", "/attachments", attachment)["footpaths"] == [253]


def largest_attachment():
    # Another star, one corner short of the limit.
    def corner(i):
        radius, angle = (9_000_000 if i % 2 else 200_000), 2 * math.pi * i / (MOST - 1)
        return add("points", x=round(radius * math.cos(angle)), y=round(radius * math.sin(angle)))

    star = [corner(i) for i in range(MOST - 1)]
    ends = [star[-1], star[0]]
    buildings = [add("buildings", name="Star", corners=star) for _ in range(PAGE)]

    # Each of these takes the step 499 times, and so ends up with the most points too.
    footpaths = [add("footpaths", name="Pacing", points=ends * 250 + [star[1]]) for _ in range(PAGE)]
    point = add("points", x=200_000, y=-600)
    edges = timed("their nearby edges", "GET", f"/points/{point}/nearby-edges")["items"]
    edge = next(edge for edge in edges if [edge["to"]["id"], edge["from"]["id"]] == ends)
    assert edge["buildings"] == buildings and edge["footpaths"] == footpaths

    attached = timed("an attachment to them all", "POST", "/attachments", {"point": point, "from": ends[0], "to": ends[1]})
    assert attached["buildings"] == buildings and attached["footpaths"] == footpaths
    assert len(call("GET", f"/buildings/{buildings[-1]}")["corners"]) == MOST
    assert len(call("GET", f"/footpaths/{footpaths[-1]}")["points"]) == MOST


with running_server():
    large_map()
    largest_attachment()
