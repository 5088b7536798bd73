"""Eight reviewers survey, weld and join a row of plots at once."""
import time
from concurrent.futures import ThreadPoolExecutor

from client import add, timed

REVIEWERS = 8
PLOTS = 200


def survey_and_review(plot, repair):
    """Traces two rooms with doubled corners, and makes them one clinic. Every other plot has a lane."""
    places = [(0, 0), (50, 0), (50, 50), (0, 50), (51, 0), (100, 0), (100, 50), (51, 50)]
    points = [add("points", x=x + 200 * plot, y=y) for x, y in places]
    west, east = (add("buildings", name="Room", corners=room) for room in (points[:4], points[4:]))
    clinic = add("facilities", name="Clinic", kind="clinic")
    add("entrances", facility=clinic, point=points[4], building=east)
    if plot % 2:
        add("footpaths", name="Lane", points=points[:2])
    repair("/welds", {"keep": points[1], "remove": points[4]})
    repair("/welds", {"keep": points[2], "remove": points[7]})
    assert repair("/joins", {"keep": west, "remove": east})["area"] == 5000
    return clinic


def review_plots(repair):
    """`repair` takes a path and a body, gets that repair made, and returns its answer."""
    start = time.monotonic()
    with ThreadPoolExecutor(REVIEWERS) as reviewers:
        clinics = list(reviewers.map(lambda plot: survey_and_review(plot, repair), range(PLOTS)))
    print(f"{PLOTS} plots, by {REVIEWERS} reviewers: {time.monotonic() - start:.2f} s", flush=True)
    report = timed("the report", "GET", "/reports/unreached-facilities")
    assert [facility["id"] for facility in report["items"]] == sorted(clinics[::2]) and "next" not in report
