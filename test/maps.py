"""The large shapes and maps that the scripts share."""
import math

from client import add, psql

MOST = 1000  # corners of a building, or points of a footpath
MANY = 100  # shapes that are traced through the same points


def add_star(size=MOST):
    """The corners of a star as wide as the grid. Its long walls lie close together, which is slowest to check."""
    def corner(i):
        radius, angle = (10_000_000 if i % 2 else 100_000), 2 * math.pi * i / size
        return add("points", x=round(radius * math.cos(angle)), y=round(radius * math.sin(angle)))

    return [corner(i) for i in range(size)]


def add_long_wall():
    """The points of a straight wall, one short of the limit, and a tip just to its west and to its east."""
    wall = [add("points", x=0, y=y) for y in range(MOST - 1)]
    return wall, [add("points", x=x, y=500) for x in (-1, 1)]


def add_slivers(wall, tips):
    """Two buildings of the most corners, which share the whole wall. The west one is first."""
    return [add("buildings", name="Sliver", corners=wall + [tip]) for tip in tips]


def add_circuits(wall, tips, count):
    """Footpaths that keep coming back to both ends of the wall, so a join has to check each of their steps."""
    west_tip, east_tip = tips
    for _ in range(count):
        add("footpaths", name="Circuit", points=[wall[0], east_tip, wall[-1], west_tip] * (MOST // 4))


def add_large_map(bottom=0):
    """10,000 houses, in 100 rows, and 500 lanes of 20 points between the rows. None share a point."""
    psql(f"""
        insert into point (x, y)
          select i / 4 % 100 * 50 + (i + 1) % 4 / 2 * 30, {bottom} + i / 400 * 50 + i % 4 / 2 * 30
          from generate_series(0, 39999) i;
        insert into building (name) select 'House' from generate_series(1, 10000);
        insert into corner select i / 4 + 1, i % 4, i + 1 from generate_series(0, 39999) i;
        insert into point (x, y) select i % 100 * 50, {bottom} + i / 100 * 50 + 40 from generate_series(0, 9999) i;
        insert into footpath (name) select 'Lane' from generate_series(1, 500);
        insert into waypoint select i / 20 + 1, i % 20, i + 40001 from generate_series(0, 9999) i
        """)
