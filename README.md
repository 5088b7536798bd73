# Shared Corners and Footpaths

An HTTP service for a community map, which keeps its data in Postgres. Volunteers trace buildings and footpaths through shared points on a whole-number grid. Reviewers move misplaced points, weld nearby ones, attach points to walls and footpaths, join buildings and divide them, and the service repairs every feature that's affected. NOTES.md has the rules.

## Running it
It's written in Stet, and needs Postgres 14 or later. `stet build` writes the program to tmp/main.

    export ADMIN_TOKEN=$(openssl rand -hex 16)
    kit/bin/with-database tmp/main &

That serves http://127.0.0.1:8080 from a development database. With DATABASE_URL set, run tmp/main by itself.

| Setting | What it is |
|-|-|
| `ADMIN_TOKEN` | The first admin's token, of at least 16 bytes |
| `DATABASE_URL` | The Postgres database. The server creates its own tables |
| `WELD_DISTANCE` | How many grid steps apart two points may be and still be welded, and how far a point may be from an edge that it's attached to. It's 10 by default |
| `HOST`, `PORT`, `HOSTS` | Where it listens, and the host names that it answers to |

On an empty map, this adds a reviewer, who traces two rooms with a doubled corner and makes them one clinic:

    api() { curl -s -w '\n' -H "Authorization: Bearer $TOKEN" "127.0.0.1:8080$@"; }
    TOKEN=$ADMIN_TOKEN
    api /accounts --json '{"name":"Amina","role":"reviewer"}'
    TOKEN=$(api /accounts/1/token -X POST | cut -d '"' -f 4)

    for p in 0,0 20,0 20,20 0,20 21,0 40,0 40,20; do api /points --json "{\"x\":${p%,*},\"y\":${p#*,}}"; done
    api /buildings --json '{"name":"Clinic","corners":[1,2,3,4]}'
    api /buildings --json '{"name":"Annex","corners":[5,6,7,3]}'
    api /facilities --json '{"name":"Clinic","kind":"clinic"}'
    api /entrances --json '{"facility":1,"point":5,"building":2}'
    api /footpaths --json '{"name":"Lane","points":[1,2]}'

    api /reports/unreached-facilities            # the clinic, whose door just misses the lane
    api /welds --json '{"keep":2,"remove":5}'
    api /joins --json '{"keep":1,"remove":2}'    # one building, whose area is 800.0
    api /reports/unreached-facilities            # nothing
    api /divisions --json '{"building":1,"from":3,"to":2}'

Things only connect at listed points, so a tap halfway along a lane isn't reached until it's attached. An *edge* is a wall or a footpath's step, and attaching a point bends it through that point in every shape that has it:

    for p in 0,-30 100,-30 50,-26; do api /points --json "{\"x\":${p%,*},\"y\":${p#*,}}"; done
    api /footpaths --json '{"name":"Back Lane","points":[8,9]}'
    api /facilities --json '{"name":"Tap","kind":"water_point","point":10}'

    api /reports/unreached-facilities            # the tap, at point 10
    api /points/10/nearby-edges                  # one edge, from 8 to 9, which footpath 2 has
    api /attachments --json '{"point":10,"from":8,"to":9}'    # the lane is now 8, 10, 9
    api /reports/unreached-facilities            # nothing

A point that was surveyed in the wrong place can be moved any distance. It keeps its id, and whatever uses it goes with it. A move connects nothing, and is refused if it would break a building:

    api /moves --json '{"point":10,"x":50,"y":-80}'    # the tap and the lane go with it
    api /moves --json '{"point":4,"x":30,"y":10}'      # 409, since the clinic would cross itself

Its answer has `was`, with the `x` and `y` that the point had just before. The map keeps no history, so use that to take a mistyped move back:

    api /moves --json '{"point":4,"x":0,"y":200}'      # {"id":4,"x":0,"y":200,"was":{"x":0,"y":20}}
    api /moves --json '{"point":4,"x":0,"y":20}'       # the map is as it was

**A move or a weld can push a wall into a neighbor,** with no warning, since buildings may overlap. If a neighbor's corner lies on a wall that will shift, attach the corner to that wall first. The wall then bends there, and the two keep sharing it.

## Restoring a backup
Back up and restore the database with Postgres's own tools. **A restore brings back the accounts and tokens of the day of the backup,** and the service can't tell that it has been restored. So someone who was removed since then can get in again, and a token that was replaced works again, in place of the newer one.

An admin has to end them again, before anyone else can reach the restored server. Use `ADMIN_TOKEN`, which is a setting and isn't in the backup:

    TOKEN=$ADMIN_TOKEN
    api /accounts                     # everyone who is back. Follow `next` if there are more pages
    api /accounts/2 -X DELETE         # for each account that had been removed
    api /accounts/1/token -X POST     # for each whose token had been replaced. Give its owner the new one

The service keeps no record of those changes that would outlast a restore, so keep your own. If you aren't sure whose token was replaced, replace them all. Accounts that were added after the backup are gone, and have to be added again.

## Routes
Every route but `GET /healthz` needs a bearer token. A reviewer can do all that a volunteer can, and an admin can do everything. A field with a `?` is optional.

| Role | Route | Body | What it does |
|-|-|-|-|
| volunteer | `POST /points` | `x`, `y` | Adds a point. Coordinates are within ±10,000,000 |
| volunteer | `POST /buildings` | `name`, `corners` | Traces an outline through 3 to 1,000 points. List each once, since it closes by itself |
| volunteer | `POST /footpaths` | `name`, `points` | Traces a line through 2 to 1,000 points |
| volunteer | `POST /facilities` | `name`, `kind`, `point?` | Adds a `water_point`, which needs a point, or a `toilet`, `clinic`, `school`, `market` or `other` |
| volunteer | `POST /entrances` | `facility`, `point`, `building?` | Adds a door at one of a building's corners, or a gate with no building. A facility has up to 100 |
| volunteer | `GET /points`, `/buildings`, `/footpaths`, `/facilities` | | Lists them. The last three take `?point=ID`, for those that use that point |
| volunteer | `GET` or `DELETE` one of those, with `/ID` | | Shows or deletes one. A facility is shown with its entrances |
| volunteer | `DELETE /entrances/ID` | | Deletes an entrance |
| volunteer | `GET /points/ID/nearby` | | Lists the points that are near enough to weld to it |
| volunteer | `GET /points/ID/nearby-edges` | | Lists the edges that it's beside. Each has the points `from` and `to`, and the ids of the `buildings` and `footpaths` that have it |
| volunteer | `GET /reports/unreached-facilities` | | Lists the facilities whose entrances touch no footpath of some length |
| reviewer | `POST /moves` | `point`, `x`, `y` | Gives the point new coordinates, within ±10,000,000, and returns it, with the place where it `was` |
| reviewer | `POST /welds` | `keep`, `remove` | Replaces one point by the other everywhere, and lists what it repaired |
| reviewer | `POST /attachments` | `point`, `from`, `to` | Puts the point between the ends of an edge that it's beside, and lists the `buildings` and `footpaths` that changed |
| reviewer | `POST /joins` | `keep`, `remove` | Joins two buildings that share a wall, and returns the result |
| reviewer | `POST /divisions` | `building`, `from`, `to`, `name?` | Divides a building between two corners, and returns the `kept` and `added` parts |
| admin | `POST /accounts` | `name`, `role` | Adds a `volunteer`, a `reviewer` or an `admin` |
| admin | `POST /accounts/ID/token` | | Returns a new token for the account, and ends its last one |
| admin | `GET /accounts`, `DELETE /accounts/ID` | | Lists accounts, or removes one |

A name has 1 to 200 characters, and needn't be unique. Areas are in grid squares. To retrace a shape, delete it and add it again. **Any volunteer can delete any feature,** whoever added it, and there's no history.

A list is `{"items": […], "next": "…"}`. Pass `next` as `?after=` for the following page, and `?limit=` for a shorter one. A write that's repeated with the same `idempotency-key` header within a day is only done once, except for a new token.

A repair gets 503 if it can't be made within 30 seconds, or keeps clashing with other edits. It then changes nothing, and can be sent again. Being busy never makes it get 500.

A refusal changes nothing, and has an `error` that says why. A malformed request gets 400, and these also have a `code`:

| Status | When | Codes |
|-|-|-|
| 422 | The body names something that isn't there | `no_such_point`, `no_such_building`, `no_such_facility`, `no_such_edge`, `not_a_corner` |
| 422 | A traced shape is invalid | `crosses_itself`, `too_few_corners`, `too_many_corners`, `too_few_points`, `too_many_points`, `repeats_a_point` |
| 422 | A repair can't be made with what it names | `same_point`, `too_far_apart`, `not_beside_edge`, `same_building`, `cut_too_short`, `cut_not_inside` |
| 409 | A move would break a building | `crosses_itself`, `turns_over` |
| 409 | A weld would break a shape | `crosses_itself`, `turns_over`, `too_few_corners`, `too_few_points` |
| 409 | An attachment would break a shape | `too_many_corners`, `crosses_itself`, `turns_over`, `too_many_points` |
| 409 | Two buildings can't be joined | `no_shared_wall`, `not_one_outline`, `too_many_corners`, `entrance_in_shared_wall`, `footpath_in_shared_wall` |
| 409 | Something is in use, or full | `point_in_use`, `has_entrances`, `too_many_entrances` |

A join won't build over a footpath or an entrance, whichever points they list. It's refused if an entrance stands on a wall that would be removed, or if a footpath touches, crosses or runs along one, anywhere but at the shared wall's two ends. That's exact, so a near miss stops nothing: a gate or an alley that was surveyed one step from the wall ends up indoors. A water point never stops a join.

The report is different, and only counts the points that a footpath lists. A facility is reached if a footpath lists the point of any of its entrances, or a water point's own point. So a clinic with no entrances is always on the report. A footpath whose points are all in one place reaches nothing, until they're moved apart. Any other footpath counts, even one that's a single step long and leads nowhere, so the report doesn't show that a facility is connected to the rest of the map.

## How the rules are checked
A *sound* outline has 3 to 1,000 corners and some area, and never crosses or touches itself. It has *turned over* if an edit leaves it sound, but with its corners running clockwise. Area is the shoelace formula.

**Checked on every call, by a check that's proved.** An outline is checked before it's saved, and before one of its corners is moved. It's proved that one which passes is sound, and that a sound tracing passes in either direction.

**Proved,** of the shapes that the server works out:
- **Moves, welds and attachments**
  - A building accepts one exactly if it would still be sound, and wouldn't turn over. If it would turn over, the refusal is `turns_over`, and otherwise it never is.
  - It always accepts a move to where the point already is, and a weld of two points in the same place.
  - A move changes the place of one corner, and nothing else in the outline. A move back is accepted, and gives the outline that it had.
  - A weld puts the kept point in place of the removed one. A shape keeps its other points, walls and steps, apart from one between those two, and gains none.
  - A point is beside an edge exactly if the edge's nearest spot is strictly between its ends, and within the distance.
  - An attachment replaces that edge by two, which run the same way. No other wall or step changes.
  - Two buildings on opposite sides of the edge keep their total area exactly. A point that's exactly on the edge changes no area.
  - A footpath keeps its ends, though one may be welded. It refuses a weld only if it would shrink to a point, and an attachment only if it would have more than 1,000 points.
- **Joins**
  - The joined building has exactly the area of the two. It keeps every wall that wasn't between them, and gains no wall or corner.
  - Two outlines can be joined if they share a run of walls, and their other walls make a sound outline. An entrance or a footpath may still stop the join.
  - An entrance or a footpath's step is in the way exactly if it has a spot strictly inside a removed wall, or at a corner that the joined building doesn't have.
- **Divisions**
  - The two parts add up to exactly the area of the whole.
  - Every corner is kept, and each wall goes to just one part. The only new wall is the cut, which both have.
  - A cut between two corners is accepted exactly if both parts would be sound, and neither would turn over.

**Proved,** of what the server sends to the database:
- A building's corners are always sent as a sound outline, in order.
- A weld or an attachment sends the outline that it read, with just the change above. An attachment does so for every building that it found with the edge.
- A join or a division sends exactly as much area as it replaces.
- A join is only saved after it has asked for the entrances and footpaths near a rectangle around the walls that it removes, and none that it found was in the way.
- A move is only saved if every building that it found with that corner would still be sound. It saves nothing else. The point and the place that it hands to the SQL, and answers with, are those that were asked for. Its `was` is the place that it read before saving.
- Buildings and points are only written by the functions that add, delete, move, weld, attach, join or divide them. Each of those five repairs has just one handler.

That holds for new routes too, as long as they reach the tables through the functions that src/access.stet has today.

**Where the proofs stop.** They don't say which rows a statement finds or changes, and don't cover migrations. They rely on no other program writing to the database, since psql could still make an outline cross itself, or save a footpath with no points. Until someone deleted it, the server would answer 500 to a repair of that outline, or to a list with that footpath.

**Enforced by the database** for any program, and tested:
- A point stays on the grid, and can't be deleted while it's in use, unless the same statement adds another with its id.
- A building has at least three corners, with no gap in their numbering.
- A door is at a corner of its building.

**Only tested:**
- That a tracing, a weld, an attachment or a division uses the request's points in the right order, so that a weld keeps `keep` and not `remove`.
- That the SQL finds, loads and saves the right rows, that footpaths are saved as they were worked out, and that a valid request is accepted. After each of a series of random moves, welds, attachments, joins, divisions and deletions, the whole map or the exact refusal is compared with a slow model. Each move is also taken back by its `was`.
- The list of nearby edges, which the database works out by itself. It's compared with the model's on random maps, and tried at the limits of the grid and of the distance.
- That the database finds every entrance and footpath that's near a join, and that the error names one that's in the way. Random ones are drawn by a shared wall, and the answer is compared with the model's.
- That the cuts which are accepted are those that lie inside the building, and that buildings which overlap aren't joined. Both are compared with slow models.
- How near two points have to be, that water points and entrances follow a repair, and the report.
- Who may call each route, including that only a reviewer or an admin makes repairs.
- That a token which has ended is refused, even in the middle of sending a request. Every route is tried. test/restore.py follows the steps above on a real backup.
- That the rules hold when requests race, and that a move, a weld, an attachment, a join or a division is made in full or not at all when the server or the database fails.

test/largest.py runs the built server on the largest shapes. A weld of a point that 100 buildings and 100 footpaths share, each of 1,000 points, takes 6 to 11 seconds on an idle server. It can fail with 503 if others are tracing buildings meanwhile, and then changes nothing. Moving such a point takes up to 3 seconds.

test/busy.py sends 16 moves of such a point at once. They take turns, and each gets 200 or 503. slow/crowded.py does the same with every kind of repair, on one core, and isn't run by `stet test --scripts`.

test/attachments.py attaches a point to as many shapes of that size, which takes about as long. It also lists nearby edges on a map of 10,000 buildings and 500 footpaths, which takes about 0.1 seconds. That list looks at every edge, so its time grows with the map.

test/joins.py joins two buildings on that map, which takes under 0.1 seconds, and has eight reviewers work there at once. A join looks at every footpath, so its time grows with the map too: with 200 footpaths of 1,000 points, it's about 0.3 seconds, and other edits may wait for it. It takes up to 10 seconds if they all come near a shared wall of 1,000 corners, as in test/largest.py.

## The code
- The geometry has no I/O: grid, segments, area, outline, track, weld, attach, join and divide, in src/. The longer lemmas are in src/proofs/.
- The routes and their SQL are in points, buildings, footpaths, facilities, moving, welding, attaching, remodeling and accounts.
- database has the tables and their rules, and access has the roles. main has the claims that cover every route.
- model.tests is the slow model of the map.
