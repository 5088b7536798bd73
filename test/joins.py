#!/usr/bin/env python3
"""Has the built server join buildings on a large map, where it has to look at every footpath."""
import time
from concurrent.futures import ThreadPoolExecutor

from client import add, best_of_three, call, psql, running_server, timed
from maps import add_large_map

PLOTS = 200


def one_join():
    points = [add("points", x=x, y=y) for x, y in [(0, 0), (20, 0), (40, 0), (40, 20), (20, 20), (0, 20)]]
    west = add("buildings", name="Hall", corners=points)

    def divide_again():
        east = call("POST", "/divisions", {"building": west, "from": points[4], "to": points[1]})["added"]["id"]
        return {"keep": west, "remove": east}

    def join(label):
        assert all(joined["area"] == 800 for joined in best_of_three(label, "POST", "/joins", divide_again))

    join("a join on a large map")
    psql("analyze point, corner, waypoint")
    join("the same, once the database has statistics")

    # With its first point moved to the southwest, a lane spans the wall, and so has to be read.
    first_points = "id in (select point_id from waypoint where position = 0)"
    psql(f"update point set x = x - 100000, y = y - 10000 where {first_points}")
    join("the same, with every lane around it")
    psql(f"update point set x = x + 100000, y = y + 10000 where {first_points}")


def survey_and_review(plot):
    """Traces two rooms with doubled corners, and makes them one building."""
    places = [(0, 0), (50, 0), (50, 50), (0, 50), (51, 0), (100, 0), (100, 50), (51, 50)]
    points = [add("points", x=x + 200 * plot, y=y) for x, y in places]
    west, east = (add("buildings", name="Room", corners=room) for room in (points[:4], points[4:]))
    clinic = add("facilities", name="Clinic", kind="clinic")
    add("entrances", facility=clinic, point=points[4], building=east)
    if plot % 2:
        add("footpaths", name="Lane", points=points[:2])
    call("POST", "/welds", {"keep": points[1], "remove": points[4]})
    call("POST", "/welds", {"keep": points[2], "remove": points[7]})
    assert call("POST", "/joins", {"keep": west, "remove": east})["area"] == 5000
    return clinic


def many_at_once():
    start = time.monotonic()
    with ThreadPoolExecutor(8) as reviewers:
        clinics = list(reviewers.map(survey_and_review, range(PLOTS)))
    print(f"{len(clinics)} plots, by 8 reviewers: {time.monotonic() - start:.2f} s", flush=True)
    report = timed("the report", "GET", "/reports/unreached-facilities")
    assert [facility["id"] for facility in report["items"]] == sorted(clinics[::2])


with running_server():
    add_large_map(bottom=1000)
    one_join()
    many_at_once()
