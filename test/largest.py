#!/usr/bin/env python3
"""Sends the built server the largest shapes that it takes."""
from client import add, call, running_server, timed
from maps import MANY, MOST, add_circuits, add_long_wall, add_slivers, add_star

PAGE = 100  # the most buildings or footpaths that one answer lists


def largest_shapes():
    star = add_star()
    ids = [add("buildings", name="Star", corners=star) for _ in range(MANY)]
    for _ in range(MANY):
        add("footpaths", name="Star", points=star)
    too_long = star + star[:1]
    assert call("POST", "/buildings", {"name": "A", "corners": too_long}, 422)["code"] == "too_many_corners"
    assert call("POST", "/footpaths", {"name": "A", "points": too_long}, 422)["code"] == "too_many_points"
    full_body = {"name": "A", "corners": star[:9] * 2400}
    assert call("POST", "/buildings", full_body, 422)["code"] == "too_many_corners"

    assert len(timed("a page of buildings", "GET", "/buildings")["items"]) == PAGE
    assert len(timed("a page of footpaths", "GET", "/footpaths")["items"]) == PAGE

    area = call("GET", f"/buildings/{ids[-1]}")["area"]
    timed("a move of them all", "POST", "/moves", {"point": star[500], "x": -50_000, "y": 0})
    assert call("GET", f"/buildings/{ids[-1]}")["area"] < area
    move = {"point": star[500], "x": 10_000_000, "y": 10_000_000}
    assert timed("a move that crosses them", "POST", "/moves", move, 409)["code"] == "crosses_itself"

    weld = {"keep": add("points", x=100_001, y=0), "remove": star[0]}
    welded = timed("a weld of them all", "POST", "/welds", weld)
    assert welded["buildings"] == ids and len(welded["footpaths"]) == MANY

    area = call("GET", f"/buildings/{ids[0]}")["area"]
    parts = timed("a division", "POST", "/divisions", {"building": ids[0], "from": star[2], "to": star[502]})
    assert parts["kept"]["area"] + parts["added"]["area"] == area
    joined = timed("a join", "POST", "/joins", {"keep": ids[0], "remove": parts["added"]["id"]})
    assert joined["area"] == area and len(joined["corners"]) == MOST


def longest_shared_wall():
    wall, tips = add_long_wall()
    west, east = add_slivers(wall, tips)
    west_tip, east_tip = tips
    weld = {"keep": east_tip, "remove": west_tip}
    assert timed("a weld that turns one over", "POST", "/welds", weld, 409)["code"] == "turns_over"

    join = {"keep": west, "remove": east}
    alleys = [add("footpaths", name="Alley", points=wall) for _ in range(MANY)]
    assert timed("a join over alleys", "POST", "/joins", join, 409)["code"] == "footpath_in_shared_wall"
    for alley in alleys:
        call("DELETE", f"/footpaths/{alley}", status=204)

    add_circuits(wall, tips, MANY)
    assert timed("a join inside circuits", "POST", "/joins", join)["area"] == MOST - 2


with running_server():
    largest_shapes()
    longest_shared_wall()
