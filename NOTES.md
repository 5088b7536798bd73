# Notes

## Open questions about the spec
- **How near is "nearby"?** The spec gives no distance, and no size for a grid step. Two points can be welded if they're at most `WELD_DISTANCE` steps apart, which is 10 unless it's set.
- **When does an entrance touch a path?** Here, only if the path lists the entrance's point. One that passes over the same spot through other points is a doubled survey that still needs a weld, so the report goes on listing it.
- **When do buildings adjoin?** Here, only if they share a wall, which means that both list its two corners one after the other. A corner that just lies on a neighbor's wall doesn't count.
- **What is a facility?** Here, a water point, which stands at a point, or a place such as a clinic. Either may have entrances. A water point's own point counts as one of them in the report.
- **What happens to an entrance in the wall that a join removes?** It would be on no outline, so the join is refused until someone deletes that entrance.
- **May two buildings overlap?** The spec only forbids an outline to cross itself, and separate surveys do overlap, so they may. Overlapping buildings can't be joined.

## Rules that must always hold
1. Every building is a closed outline that never crosses or touches itself.
2. Joining or dividing buildings never gains or loses any area.
3. A point can't be deleted while a building, a footpath, a water point or an entrance uses it.
4. A weld disconnects nothing: whatever used either point uses the kept one afterward. If it's refused, nothing changes.
5. An entrance is never lost in a repair, and is always on the outline of its building.
6. The report lists every facility that no footpath reaches, and no other.
7. Only a reviewer welds, joins or divides.
8. A token that has been replaced, or whose account has been removed, starts no more work, even for a request that was already arriving. Work that had started may finish.

## Other rules
- Any volunteer may delete any feature, whoever added it. There's no history.
- A point never moves, and a shape isn't edited by hand. To retrace one, delete it and add it again.
- Two points may be in the same place. They stay different points until they're welded.
- A building's corners are shown counterclockwise, with y pointing up, so a clockwise tracing comes back reversed. A corner may lie on a straight wall. Its area is in grid squares.
- A footpath may loop or cross itself, but may not list one point twice in a row.
- A weld leaves the kept point where it is, and deletes the other. It may change a building's area.
- A weld that would shrink a footpath to one point is refused, and doesn't delete the footpath.
- Two entrances that a weld brings to one point both stay.
- A joined building has the id and the name of `keep`. Points inside the removed wall stay on the map.
- A join that would enclose a courtyard is refused, since a building has one outline.
- In a division, the part that runs counterclockwise from `from` to `to` keeps the id and the name, and any entrance at an end of the cut. The added part has the same name, unless one is given.
- A cut may not pass through a third corner.
- A building can't be deleted while it has entrances. Deleting a facility deletes its entrances. No deletion removes the points that a feature used.
- One entrance on a footpath is enough to keep a facility off the report. A facility with no entrances is on it, unless it's a water point on a footpath.
- A name has 1 to 200 characters, and needn't be unique.
