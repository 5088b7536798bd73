# Reviews

## 2027-01-09, at 593b193
**No bug found.** All of this was tried on the built server, with Postgres 15:
- README.md's examples, and 45,000 random edits compared with a model written for this review. That covered refusals, paged lists and the report, at weld distances of 0, 10 and 1,000,000, and out to the edge of the grid.
- Odd names, numbers, ids, queries and settings. Strangers, volunteers and a removed reviewer. Repeated keys, including eight at once, and after the building had gone.
- 33,000 racing edits of one block, through two copies of the server. None got a 5xx, every outline stayed sound, no entrance was lost, and joins and divisions kept the area.
- Killing the server 15 times while six clients retried with keys. Nothing was lost or done twice. A map from the build before moves could still be moved.
- Eight clients building a map of 6,000 buildings, where no request took a second, and shapes of 1,000 points.

### For the owner to decide
README.md or NOTES.md names each of these gaps, so they aren't counted as bugs. Each could still hurt a user.
1. **Any volunteer can erase others' work for good.** A new volunteer deleted the admin's building and got 204, and there's no history.
2. **A join can build over an alley, and the report won't show it.** Take the buildings (0,0), (20,0), (20,20), (0,20) and (20,0), (40,0), (40,20), (20,20). An alley runs between them through its own points (20,-5), (20,10), (20,25), with a toilet's gate at (20,10). The join gets 200. The alley and the gate are then indoors, and the toilet still counts as reached.
3. **A mistyped move can put a building on top of its neighbor.** Moving the first of those buildings' (0,20) to (0,200) gets 200, and covers part of a building at (0,30) to (20,50). There's no warning, and the answer doesn't give the old place to go back to.
4. **A corner that was surveyed on the wrong side of a wall can't be corrected.** Moving the tip of (0,0), (20,0), (10,4) to (10,-4) gets 409 `turns_over`, which is NOTES.md's open question. To trace the building again, its doors have to be deleted and entered again too.
5. **The largest repairs can fail on a busy server.** With 100 buildings and 100 footpaths of 1,000 points at one corner, a weld got 503 after 27 seconds while one volunteer traced elsewhere. With 10 of each, and eight volunteers, it took under 2 seconds. Of 16 moves of the larger corner at once, 4 got 500 from the library's CPU limit, which neither page mentions.
6. **A building that psql has crossed can't be mended by a move.** After a corner was updated there, the building was served as usual, with area 0, and moving the corner back got 500. One footpath with no points makes `GET /footpaths` answer 500.

## 2027-01-09, at 395f6ae
**No bug found.** This review looked where the last one didn't, on the built server with Postgres 15:
- A failing database. Eight clients made 13,500 requests through three copies of the server, and retried with keys. Meanwhile 479 connections were cut, 125 of them just after a commit, and there were three outages and three graceful restarts. In another run, one copy was frozen ten times. The map's totals were exact both times.
- 40 and 150 reviewers at once, who used all five repairs and got no 5xx. Twelve who attached taps to one road lost none, up to its limit of 1,000 points.
- 1,500 races of deletions against repairs and new entrances, where every refusal was a documented one. 35,000 reads during joins and divisions all saw the same total area.
- Maps of 10,000 and 100,000 buildings, with missing or stale statistics. The slowest request was for nearby edges, at 0.1 and 1.4 seconds. Also 32 readers at once of the largest pages, and a weld of 10,000 entrances.
- A dump and restore, an upgrade from the first build while it was still serving, a restart of the build before moves, and a new `ADMIN_TOKEN`.
- Keys that two people share, that are reused for another request, or that are 23 and 25 hours old. Other methods, odd paths, another list's cursor, and 200 bodies that stall and are cut short.

### For the owner to decide
These are in addition to the six above. The first three follow from NOTES.md's rules, and the last from where tokens are kept, so they aren't counted as bugs.
1. **A join can build over an alley that runs through both ends of the shared wall.** Take the buildings (0,0), (20,0), (20,10), (20,20), (0,20) and (20,0), (40,0), (40,20), (20,20), (20,10), and the alley (20,-10), (20,0), (20,20), (20,30). The join gets 200, because the alley skips the wall's middle corner. README.md only warns of a footpath "through other points", and along this wall the alley has none.
2. **A weld can push a wall into a neighbor whose corner wasn't attached to it.** A hall is (0,0), (60,0), (60,60), (0,60), and a lean-to is (60,0), (100,0), (100,30), (60,30). Welding (60,60) to a point at (68,60) gets 200, lists only the hall, and leaves the two overlapping. Attaching (60,30) to that wall afterward ends the overlap.
3. **Any footpath takes a facility off the report, even one that leads nowhere.** A tap at (500,500) counted as reached once a footpath of no length ran from it to a second point at (500,500).
4. **Restoring a backup lets removed people back in.** A reviewer who was removed after the dump got 401, and then 200 with the same token once the dump was restored. README.md says nothing of backups, or of repeating such removals.
