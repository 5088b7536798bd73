# Notes

## Open questions about the spec
None.

## Rules that must always hold
A *repair* is a move, a weld, an attachment, a join or a division.

1. Every building is a closed outline that never crosses or touches itself.
2. No move, weld or attachment turns a building over, which is to leave its corners, in the order that they had, as a sound outline that runs clockwise.
3. Joining or dividing buildings never gains or loses any area. In an attachment, two buildings on opposite sides of the edge keep their total area exactly, and a point that's exactly on the edge changes no building's area.
4. A point can't be deleted while a building, a footpath, a water point or an entrance uses it.
5. A weld disconnects nothing: whatever used either point uses the kept one afterward.
6. A move changes no other point, and disconnects nothing: whatever used the point still uses it. If nothing else has been edited, moving the point back to the move's `was` is accepted, and leaves the map as it was.
7. An attachment opens no gap, even while others are editing: every shape that had the edge has both new edges in its place, and nothing else changes.
8. No join removes a wall that a footpath or an entrance touches, except at the shared wall's two ends.
9. An entrance is never lost in a repair, and is always on the outline of its building.
10. A refused repair changes nothing.
11. The report lists every facility that no footpath of some length reaches, and no other.
12. Only a reviewer or an admin makes a repair.
13. A token that has been replaced, or whose account has been removed, starts no more work, even for a request that was already arriving. Work that had started may finish. Restoring a backup undoes the replacement or the removal, and an admin then has to repeat it.

## Other rules
These are the ones that neither SPEC.md nor README.md gives.

### Features
- Two points may be in the same place. They stay different points until they're welded.
- A building's corners are shown counterclockwise, with y pointing up, so a clockwise tracing comes back reversed. A corner may lie on a straight wall.
- A footpath may loop, cross itself or have all of its points in one place, but may not list one point twice in a row.
- A building can't be deleted while it has entrances. Deleting a facility deletes its entrances. No deletion removes the points that a feature used.

### Moves and welds
- A footpath never stops a move. A building does if it would turn over, or cross or touch itself, as it would if the corner landed on another of its own corners or walls. Only where the point ends up counts, and not what it would pass on the way.
- A weld leaves the kept point where it is, and deletes the other. Two entrances that it brings to one point both stay.
- A move, a weld or an attachment may change a building's area.
- If several shapes would refuse a move, a weld or an attachment, it gets the refusal of any one. An outline that wouldn't be sound in either direction never gets `turns_over`.

### Attachments
- A point is *beside* an edge if the nearest spot on the edge lies strictly between its ends, and is at most `WELD_DISTANCE` steps away. That's exact. Nothing is beside an edge whose ends are in one place.
- A point's nearby edges are all those that it's beside, even if a shape would refuse it. Each is listed once, with the lower id as `from`, in order of `from` and then `to`.
- An attachment may name the edge's ends in either order. A footpath gets the point each time that it takes that step, in either direction, even if it already lists the point. A building that already has the point as a corner would touch itself.
- An attachment gets the first that applies of `no_such_point`, `same_point`, `no_such_edge` and `not_beside_edge`, and only then a shape's refusal. A building gives `too_many_corners` ahead of `crosses_itself` or `turns_over`.
- A shape that's traced during an attachment either gets the point and is in its answer, or counts as traced afterward, and runs straight between the edge's ends.

### Joins and divisions
- Buildings share a wall only if both list its two corners one after the other. A corner that just lies on a neighbor's wall doesn't count, until it's attached to that wall.
- A join's refusals come in this order. First are those about the outline, as when the buildings overlap or would enclose a courtyard. Next is any entrance on a removed wall, even a gate or a third building's door, and last is any footpath there, even one of no length. The error names one that's in the way.
- A joined building has the id and the name of `keep`. Points inside the removed wall stay on the map, and a water point there keeps its point.
- In a division, the part that runs counterclockwise from `from` to `to` keeps the id and the name, and any entrance at an end of the cut. The added part has the same name, unless one is given. A cut may not pass through a third corner.
