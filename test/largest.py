#!/usr/bin/env python3
"""Sends the built server the largest shapes that it takes."""
from client import MOST, PAGE, add, add_star, call, running_server, timed


def largest_shapes():
    star = add_star()
    ids = [add("buildings", name="Star", corners=star) for _ in range(PAGE)]
    for _ in range(PAGE):
        add("footpaths", name="Star", points=star)
    too_long = star + star[:1]
    assert call("POST", "/buildings", {"name": "A", "corners": too_long}, 422)["code"] == "too_many_corners"
    assert call("POST", "/footpaths", {"name": "A", "points": too_long}, 422)["code"] == "too_many_points"
    full_body = {"name": "A", "corners": star[:9] * 2400}
    assert call("POST", "/buildings", full_body, 422)["code"] == "too_many_corners"

    assert len(timed("a page of buildings", "GET", "/buildings")["items"]) == PAGE
    assert len(timed("a page of footpaths", "GET", "/footpaths")["items"]) == PAGE

    area = call("GET", f"/buildings/{ids[-1]}")["area"]
    timed("a move of them all", "POST", "/moves", {"point": star[500], "x": -50_000, "y": 0})
    assert call("GET", f"/buildings/{ids[-1]}")["area"] < area
    move = {"point": star[500], "x": 10_000_000, "y": 10_000_000}
    assert timed("a move that crosses them", "POST", "/moves", move, 409)["code"] == "crosses_itself"

    weld = {"keep": add("points", x=100_001, y=0), "remove": star[0]}
    welded = timed("a weld of them all", "POST", "/welds", weld)
    assert welded["buildings"] == ids and len(welded["footpaths"]) == PAGE

    area = call("GET", f"/buildings/{ids[0]}")["area"]
    parts = timed("a division", "POST", "/divisions", {"building": ids[0], "from": star[2], "to": star[502]})
    assert parts["kept"]["area"] + parts["added"]["area"] == area
    joined = timed("a join", "POST", "/joins", {"keep": ids[0], "remove": parts["added"]["id"]})
    assert joined["area"] == area and len(joined["corners"]) == MOST


def longest_shared_wall():
    wall = [add("points", x=0, y=y) for y in range(MOST - 1)]
    west_tip, east_tip = (add("points", x=x, y=500) for x in (-1, 1))
    west, east = (add("buildings", name="Sliver", corners=wall + [tip]) for tip in (west_tip, east_tip))
    weld = {"keep": east_tip, "remove": west_tip}
    assert timed("a weld that turns one over", "POST", "/welds", weld, 409)["code"] == "turns_over"

    join = {"keep": west, "remove": east}
    alleys = [add("footpaths", name="Alley", points=wall) for _ in range(PAGE)]
    assert timed("a join over alleys", "POST", "/joins", join, 409)["code"] == "footpath_in_shared_wall"
    for alley in alleys:
        call("DELETE", f"/footpaths/{alley}", status=204)

    # These keep coming back to both ends of the wall, and never step along it.
    for _ in range(PAGE):
        add("footpaths", name="Circuit", points=[wall[0], east_tip, wall[-1], west_tip] * (MOST // 4))
    assert timed("a join inside circuits", "POST", "/joins", join)["area"] == MOST - 2


with running_server():
    largest_shapes()
    longest_shared_wall()
