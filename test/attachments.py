#!/usr/bin/env python3
"""Has the built server find edges on a large map, and attach a point to the largest shapes."""
from client import add, best_of_three, call, psql, running_server, timed
from maps import MANY, MOST, add_large_map, add_star


def large_map():
    add_large_map()
    point = add("points", x=2515, y=2535)

    def find_edges(label):
        for page in best_of_three(label, "GET", f"/points/{point}/nearby-edges"):
            edges = page["items"]
            assert [(edge["buildings"], edge["footpaths"]) for edge in edges] == [([5051], []), ([], [253])]
        return edges

    find_edges("nearby edges on a large map")
    psql("analyze point, corner, waypoint")
    lane = find_edges("the same, once the database has statistics")[1]
    attachment = {"point": point, "from": lane["from"]["id"], "to": lane["to"]["id"]}
    assert timed("an attachment there", "POST", "/attachments", attachment)["footpaths"] == [253]


def largest_attachment():
    star = add_star(MOST - 1)
    ends = [star[-1], star[0]]
    buildings = [add("buildings", name="Star", corners=star) for _ in range(MANY)]

    # Each of these takes the step 499 times, and so ends up with the most points too.
    footpaths = [add("footpaths", name="Pacing", points=ends * 250 + [star[1]]) for _ in range(MANY)]
    point = add("points", x=100_000, y=-300)  # It's beside the wall between those ends.
    edges = timed("their nearby edges", "GET", f"/points/{point}/nearby-edges")["items"]
    edge = next(edge for edge in edges if [edge["to"]["id"], edge["from"]["id"]] == ends)
    assert edge["buildings"] == buildings and edge["footpaths"] == footpaths

    attached = timed("an attachment to them all", "POST", "/attachments", {"point": point, "from": ends[0], "to": ends[1]})
    assert attached["buildings"] == buildings and attached["footpaths"] == footpaths
    assert len(call("GET", f"/buildings/{buildings[-1]}")["corners"]) == MOST
    assert len(call("GET", f"/footpaths/{footpaths[-1]}")["points"]) == MOST


with running_server():
    large_map()
    largest_attachment()
