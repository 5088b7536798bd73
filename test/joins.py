#!/usr/bin/env python3
"""Has the built server join buildings on a large map, where it has to look at every footpath."""
from client import add, best_of_three, call, psql, running_server
from maps import add_large_map
from plots import review_plots


def one_join():
    points = [add("points", x=x, y=y) for x, y in [(0, 0), (20, 0), (40, 0), (40, 20), (20, 20), (0, 20)]]
    west = add("buildings", name="Hall", corners=points)

    def divide_again():
        east = call("POST", "/divisions", {"building": west, "from": points[4], "to": points[1]})["added"]["id"]
        return {"keep": west, "remove": east}

    def join(label):
        assert all(joined["area"] == 800 for joined in best_of_three(label, "POST", "/joins", divide_again))

    join("a join on a large map")
    psql("analyze point, corner, waypoint")
    join("the same, once the database has statistics")

    # With its first point moved to the southwest, a lane spans the wall, and so has to be read.
    first_points = "id in (select point_id from waypoint where position = 0)"
    psql(f"update point set x = x - 100000, y = y - 10000 where {first_points}")
    join("the same, with every lane around it")
    psql(f"update point set x = x + 100000, y = y + 10000 where {first_points}")


with running_server():
    add_large_map(bottom=1000)
    one_join()
    review_plots(lambda path, body: call("POST", path, body))
