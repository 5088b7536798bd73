# Notes

## Open questions about the spec
- **How near is "nearby"?** The spec gives no distance, and no size for a grid step. Two points can be welded if they're at most `WELD_DISTANCE` steps apart, which is 10 unless it's set.
- **When does an entrance touch a path?** Here, only if the path lists the entrance's point. One that passes over the same spot through other points is a doubled survey that still needs a weld, so the report goes on listing it.
- **When do buildings adjoin?** Here, only if they share a wall, which means that both list its two corners one after the other. A corner that just lies on a neighbor's wall doesn't count.
- **What is a facility?** Here, a water point, which stands at a point, or a place such as a clinic. Either may have entrances. A water point's own point counts as one of them in the report.
- **What happens to an entrance in the wall that a join removes?** It would be on no outline, so the join is refused until someone deletes that entrance.
- **May two buildings overlap?** The spec only forbids an outline to cross itself, and separate surveys do overlap, so they may. Overlapping buildings can't be joined.

## Rules that must always hold
1. Every building is a closed outline that never crosses or touches itself.
2. Joining or dividing buildings never gains or loses any area.
3. A point can't be deleted while a building, a footpath, a water point or an entrance uses it.
4. A weld disconnects nothing: whatever used either point uses the kept one afterward. If it's refused, nothing changes.
5. An entrance is never lost in a repair, and is always on the outline of its building.
6. The report lists every facility that no footpath reaches, and no other.
7. Only a reviewer welds, joins or divides.
