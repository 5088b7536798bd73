# Reviews

## 2027-01-09, at 593b193
**No bug found.** All of this was tried on the built server, with Postgres 15:
- README.md's examples, and 45,000 random edits compared with a model written for this review. That covered refusals, paged lists and the report, at weld distances of 0, 10 and 1,000,000, and out to the edge of the grid.
- Odd names, numbers, ids, queries and settings. Strangers, volunteers and a removed reviewer. Repeated keys, including eight at once, and after the building had gone.
- 33,000 racing edits of one block, through two copies of the server. None got a 5xx, every outline stayed sound, no entrance was lost, and joins and divisions kept the area.
- Killing the server 15 times while six clients retried with keys. Nothing was lost or done twice. A map from the build before moves could still be moved.
- Eight clients building a map of 6,000 buildings, where no request took a second, and shapes of 1,000 points.

### For the owner to decide
README.md or NOTES.md names each of these gaps, so they aren't counted as bugs. Each could still hurt a user.
1. **Any volunteer can erase others' work for good.** A new volunteer deleted the admin's building and got 204, and there's no history.
2. **A join can build over an alley, and the report won't show it.** Take the buildings (0,0), (20,0), (20,20), (0,20) and (20,0), (40,0), (40,20), (20,20). An alley runs between them through its own points (20,-5), (20,10), (20,25), with a toilet's gate at (20,10). The join gets 200. The alley and the gate are then indoors, and the toilet still counts as reached.
3. **A mistyped move can put a building on top of its neighbor.** Moving the first of those buildings' (0,20) to (0,200) gets 200, and covers part of a building at (0,30) to (20,50). There's no warning, and the answer doesn't give the old place to go back to.
4. **A corner that was surveyed on the wrong side of a wall can't be corrected.** Moving the tip of (0,0), (20,0), (10,4) to (10,-4) gets 409 `turns_over`, which is NOTES.md's open question. To trace the building again, its doors have to be deleted and entered again too.
5. **The largest repairs can fail on a busy server.** With 100 buildings and 100 footpaths of 1,000 points at one corner, a weld got 503 after 27 seconds while one volunteer traced elsewhere. With 10 of each, and eight volunteers, it took under 2 seconds. Of 16 moves of the larger corner at once, 4 got 500 from the library's CPU limit, which neither page mentions.
6. **A building that psql has crossed can't be mended by a move.** After a corner was updated there, the building was served as usual, with area 0, and moving the corner back got 500. One footpath with no points makes `GET /footpaths` answer 500.
