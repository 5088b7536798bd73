# Notes

## Open questions about the spec
None.

## Rules that must always hold
1. Every building is a closed outline that never crosses or touches itself.
2. Joining or dividing buildings never gains or loses any area.
3. A point can't be deleted while a building, a footpath, a water point or an entrance uses it.
4. A weld disconnects nothing: whatever used either point uses the kept one afterward.
5. An entrance is never lost in a repair, and is always on the outline of its building.
6. The report lists every facility that no footpath of some length reaches, and no other.
7. Only a reviewer or an admin moves a point, welds, attaches, joins or divides.
8. A token that has been replaced, or whose account has been removed, starts no more work, even for a request that was already arriving. Work that had started may finish. Restoring a backup undoes the replacement or the removal, and an admin then has to repeat it.
9. No move, weld or attachment turns a building over, which is to leave its corners, in the order that they had, as a sound outline that runs clockwise.
10. No join removes a wall that a footpath or an entrance touches, except at the shared wall's two ends.
11. A refused move, weld, attachment or join changes nothing.
12. An attachment opens no gap, even while others are editing: every shape that had the edge has both new edges in its place, and nothing else changes.
13. In an attachment, two buildings on opposite sides of the edge keep their total area exactly. A point that's exactly on the edge changes no building's area.
14. A move changes no other point, and disconnects nothing: whatever used the point still uses it.
15. If nothing else has been edited, moving a point back to a move's `was` is accepted, and leaves the map as it was.

## Other rules
- A shape's list of points isn't edited by hand. To retrace one, delete it and add it again.
- A move may take a point any distance, and may change a building's area. A move to where the point already is changes nothing.
- A move that would turn a building over is refused, so a kiosk whose tip was surveyed on the wrong side of its back wall has to be traced again.
- A move connects nothing, even if it lands on another point or on an edge.
- A move is refused if a building with that corner would cross or touch itself, since rule 1 comes first. That includes landing on another of its own corners or walls. Only where the point ends up counts, and not what it would pass on the way.
- A footpath never stops a move, even if all of its points end up in one place. Nor does an overlap between two buildings.
- Two points may be in the same place. They stay different points until they're welded.
- Buildings may overlap, but those that do can't be joined.
- A building's corners are shown counterclockwise, with y pointing up, so a clockwise tracing comes back reversed. A corner may lie on a straight wall. Its area is in grid squares.
- A footpath may loop or cross itself, but may not list one point twice in a row.
- Two points can be welded if they're at most `WELD_DISTANCE` steps apart, which is 10 unless it's set.
- A weld leaves the kept point where it is, and deletes the other. It may change a building's area.
- If several shapes would refuse a weld or a move, it gets the refusal of any one. An outline that wouldn't be sound in either direction never gets `turns_over`.
- A weld that would shrink a footpath to one point is refused, and doesn't delete the footpath.
- Two entrances that a weld brings to one point both stay.
- An *edge* is two points that some building has as a wall, or that some footpath steps between, in either direction.
- A point is *beside* an edge if the nearest spot on the edge lies strictly between its ends, and is at most `WELD_DISTANCE` steps away. That's exact. Nothing is beside an edge whose ends are in one place.
- An attachment puts the point between the edge's ends in every shape that has the edge, and each time that a footpath takes that step. The footpath may already list the point elsewhere.
- An attachment moves, adds and deletes no point, so the edge bends, and a building's area may change. Shapes keep their ids, names and direction, and a gate at the point stays a gate.
- An attachment gets the first that applies of `no_such_point`, `same_point`, `no_such_edge` and `not_beside_edge`, and only then the refusal of any one shape.
- A building refuses an attachment with `too_many_corners` ahead of `crosses_itself` or `turns_over`. One that already has the point as a corner would touch itself.
- A shape can still be traced straight between the ends of an edge that was bent. One that's traced during the attachment either gets the point and is in its answer, or counts as traced afterward.
- A point's nearby edges are all those that it's beside, even if a shape would refuse it. Each is listed once, with the lower id as `from`, in order of `from` and then `to`.
- On a busy server, a valid move, weld, attachment, join or division may get 503, and then changes nothing. Being busy never makes it get 500.
- Buildings adjoin only if both list a wall's two corners one after the other. A corner that just lies on a neighbor's wall doesn't count, until it's attached to that wall.
- A joined building has the id and the name of `keep`. Points inside the removed wall stay on the map.
- What stops a join goes by place, whichever points are listed. Any entrance on a removed wall does, even a gate or a third building's door. So does a footpath that touches, crosses or runs along one, even a footpath of no length.
- A join's refusals about the outline come first, then entrances, and then footpaths. The error names one that's in the way.
- A join isn't stopped by an entrance or a footpath that only touches an end of the shared wall, even through another point in that place, or by a footpath along a wall that stays. Nor is it by a water point, which keeps its point, since a tap may be indoors.
- A join that would enclose a courtyard is refused, since a building has one outline.
- In a division, the part that runs counterclockwise from `from` to `to` keeps the id and the name, and any entrance at an end of the cut. The added part has the same name, unless one is given.
- A cut may not pass through a third corner.
- A building can't be deleted while it has entrances. Deleting a facility deletes its entrances. No deletion removes the points that a feature used.
- Any volunteer may delete any feature, whoever added it, and there's no history.
- A facility is a water point, which stands at a point, or a place such as a clinic. Either may have entrances, and a water point's own point counts as one in the report.
- In the report, an entrance touches a footpath only if the footpath lists its point. Passing over the same spot through other points doesn't count.
- A footpath has *no length* if all of its points are in one place. It's accepted, whether it's traced so or left so by a move or a weld, but reaches nothing until its points are apart. Any other footpath counts, even one that leads nowhere.
- One entrance on a footpath of some length is enough to keep a facility off the report. A facility with no entrances is on it, unless it's a water point on such a footpath.
- A name has 1 to 200 characters, and needn't be unique.
- No other program writes to the database, so the database itself doesn't check that an outline never crosses itself, or that a footpath has points.
