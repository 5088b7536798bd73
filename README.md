# Shared Corners and Footpaths

This is an HTTP service for a community map, which keeps its data in Postgres. Volunteers put points on a whole-number grid, and trace buildings and footpaths through them. They also mark facilities, such as clinics and water points, and the entrances that lead to them. A report then lists the facilities that no footpath reaches.

Features are only connected if they list the same point, and separate surveys leave doubled corners and paths that almost meet. So a reviewer makes five kinds of *repair*, and the service updates every feature that's affected:

- A **weld** replaces one point by another that's near it.
- An **attachment** bends an *edge* through a point that's beside it, in every shape that has the edge. An edge is a building's wall or a footpath's step.
- A **move** puts a point in a new place, at any distance. Whatever uses the point goes with it, but it connects nothing, even if it lands on another point or on an edge.
- A **join** makes one building of two that share a wall.
- A **division** cuts a building in two, between two of its corners.

SPEC.md is the owner's brief. NOTES.md has the rules that must always hold, and the finer ones that this page leaves out.

## Try it
You need Stet, Postgres 14 or later, curl 7.82 or later, and openssl. Paste all of this into bash, in the project's top folder. It starts a server on a new, empty database, tries each repair, and stops the server.

```bash
stet build
TOKEN=$(openssl rand -hex 16)
ADMIN_TOKEN=$TOKEN DATABASE_URL= DATA=$(mktemp -d) kit/bin/with-database tmp/main > tmp/example.log 2>&1 &
server=$!
api() { curl -s -w '\n' -H "Authorization: Bearer $TOKEN" "127.0.0.1:${PORT:-8080}$@"; }
add_points() { for p; do api /points --json "{\"x\":${p%,*},\"y\":${p#*,}}"; done; }
api /healthz --retry 60 --retry-delay 1 --retry-connrefused    # This waits for the server to start.

# The admin adds a reviewer, whose token is used from here on.
api /accounts --json '{"name":"Amina","role":"reviewer"}'
TOKEN=$(api /accounts/1/token -X POST | cut -d '"' -f 4)

# She traces two rooms of a clinic, and a lane. Point 5 is a double of point 2.
add_points 0,0 20,0 20,20 0,20 21,0 40,0 40,20
api /buildings --json '{"name":"Clinic","corners":[1,2,3,4]}'
api /buildings --json '{"name":"Annex","corners":[5,6,7,3]}'
api /facilities --json '{"name":"Clinic","kind":"clinic"}'
api /entrances --json '{"facility":1,"point":5,"building":2}'
api /footpaths --json '{"name":"Lane","points":[1,2]}'
api /reports/unreached-facilities    # It lists the clinic, whose door just misses the lane.

# A weld brings the door to the lane, and gives the rooms a shared wall.
api /welds --json '{"keep":2,"remove":5}'
api /reports/unreached-facilities                          # It lists nothing.
api /joins --json '{"keep":1,"remove":2}'                  # The area is 800.0.
api /divisions --json '{"building":1,"from":3,"to":2}'     # Each part has 400.0.

# A tap that stands halfway along a lane is only reached once it is attached.
add_points 0,-30 100,-30 50,-26
api /footpaths --json '{"name":"Back Lane","points":[8,9]}'
api /facilities --json '{"name":"Tap","kind":"water_point","point":10}'
api /reports/unreached-facilities                          # It lists the tap, at point 10.
api /points/10/nearby-edges                                # One edge runs from 8 to 9.
api /attachments --json '{"point":10,"from":8,"to":9}'     # The lane is now 8, 10, 9.
api /reports/unreached-facilities                          # It lists nothing.

# A move answers with where the point was, so a mistyped one can be taken back.
api /moves --json '{"point":4,"x":30,"y":10}'    # This is refused, since walls would cross.
api /moves --json '{"point":4,"x":0,"y":200}'    # It was at 0,20.
api /moves --json '{"point":4,"x":0,"y":20}'     # The map is as it was.

kill $server
```

To go on exploring, leave out the last line. If nothing answers, look in tmp/example.log.

## Running it
`stet build` writes the program to tmp/main. Run that with these settings. If one is invalid, or `ADMIN_TOKEN` isn't set, the server exits with 2, and its error names the setting.

| Setting | What it is |
|-|-|
| `ADMIN_TOKEN` | The first admin's token, of at least 16 bytes |
| `DATABASE_URL` | The Postgres database. The server creates its own tables. Without one, `kit/bin/with-database tmp/main` runs it on a development database |
| `WELD_DISTANCE` | How many grid steps apart two points may be and still be welded, and how far a point may be from an edge that it's attached to. It's from 0 to 1,000,000, and 10 by default |
| `HOST`, `PORT`, `HOSTS` | Where it listens, which is 127.0.0.1 and 8080 by default, and the host names that it answers to |

### Restoring a backup
Back up and restore the database with Postgres's own tools. **A restore brings back the accounts and tokens of the day of the backup,** and the service can't tell that it has been restored. So someone who was removed since then can get in again, and a token that was replaced works again, in place of the newer one.

An admin has to end them again, before anyone else can reach the restored server. Use `ADMIN_TOKEN`, which is a setting and isn't in the backup:

1. Send `GET /accounts` to see everyone who is back, and follow `next` if there are more pages.
2. Send `DELETE /accounts/ID` for each account that had been removed.
3. Send `POST /accounts/ID/token` for each whose token had been replaced, and give its owner the new one.

The service keeps no record of those changes that would outlast a restore, so keep your own. If you aren't sure whose token was replaced, replace them all. Accounts that were added after the backup are gone, and have to be added again.

## What to watch for
**Any volunteer can delete any feature,** whoever added it, and the map keeps no history. A shape's list of points can't be edited by hand, so to retrace one, delete it and add it again. You also have to do that if a corner was surveyed on the wrong side of the far wall, since a move may not turn a building over.

**A move or a weld can push a wall into a neighbor,** with no warning, since buildings may overlap. If a neighbor's corner lies on a wall that will shift, attach the corner to that wall first. The wall then bends there, and the two keep sharing it.

**A near miss doesn't stop a join.** A join is refused if an entrance stands on a wall that would be removed, or if a footpath touches, crosses or runs along one, anywhere but at the shared wall's two ends. That goes by place, whichever points they list, and it's exact. So a gate or an alley that was surveyed one step from the wall ends up indoors. A water point never stops a join, since a tap may be indoors.

**The report doesn't show that a facility is connected to the rest of the map.** A facility is reached if some footpath lists the point of any of its entrances, or a water point's own point. Passing over the same spot isn't enough, and a clinic with no entrances is never reached. A footpath whose points are all in one place has *no length*, and reaches nothing until they're apart. Any other footpath counts, even one that's a single step long and leads nowhere.

## Routes
Every route but `GET /healthz` needs a bearer token. A reviewer can do all that a volunteer can, and an admin can do everything. A field with a `?` is optional.

| Role | Route | Body | What it does |
|-|-|-|-|
| volunteer | `POST /points` | `x`, `y` | Adds a point |
| volunteer | `POST /buildings` | `name`, `corners` | Traces an outline. List each corner once, since it closes by itself. Its `area` is in grid squares |
| volunteer | `POST /footpaths` | `name`, `points` | Traces a footpath |
| volunteer | `POST /facilities` | `name`, `kind`, `point?` | Adds a `water_point`, which needs a point, or a `toilet`, `clinic`, `school`, `market` or `other`, which has none |
| volunteer | `POST /entrances` | `facility`, `point`, `building?` | Gives any facility a door at one of a building's corners, or a gate with no building |
| volunteer | `GET /points`, `/buildings`, `/footpaths`, `/facilities` | | Lists them. The last three take `?point=ID`, for those that use that point |
| volunteer | `GET` or `DELETE` one of those, with `/ID` | | Shows or deletes one. A facility is shown with its entrances |
| volunteer | `DELETE /entrances/ID` | | Deletes an entrance |
| volunteer | `GET /points/ID/nearby` | | Lists the points that are near enough to weld to it |
| volunteer | `GET /points/ID/nearby-edges` | | Lists the edges that it's beside. Each has the points `from` and `to`, and the ids of the `buildings` and `footpaths` that have it |
| volunteer | `GET /reports/unreached-facilities` | | Lists the facilities that no footpath reaches |
| reviewer | `POST /moves` | `point`, `x`, `y` | Gives the point new coordinates, and returns it, with the place where it `was` just before |
| reviewer | `POST /welds` | `keep`, `remove` | Replaces one point by the other everywhere, and lists what it repaired |
| reviewer | `POST /attachments` | `point`, `from`, `to` | Puts the point between the ends of an edge that it's beside, and lists the `buildings` and `footpaths` that changed |
| reviewer | `POST /joins` | `keep`, `remove` | Joins two buildings that share a wall, and returns the result |
| reviewer | `POST /divisions` | `building`, `from`, `to`, `name?` | Divides a building between two corners, and returns the `kept` and `added` parts |
| admin | `POST /accounts` | `name`, `role` | Adds a `volunteer`, a `reviewer` or an `admin` |
| admin | `POST /accounts/ID/token` | | Returns a new token for the account, and ends its last one |
| admin | `GET /accounts`, `DELETE /accounts/ID` | | Lists accounts, or removes one |

A list is `{"items": […], "next": "…"}`. Pass `next` as `?after=` for the following page, and `?limit=` for a shorter one.

To make a write safe to retry, send it with an `idempotency-key` header. A repeat with the same key gets the first answer, and isn't done again. A request for a token is the exception: each repeat gets a new one, and only the last works.

A refusal changes nothing, and has an `error` that says why. A malformed request gets 400, and these also have a `code`:

| Status | When | Codes |
|-|-|-|
| 422 | The body names something that isn't there | `no_such_point`, `no_such_building`, `no_such_facility`, `no_such_edge`, `not_a_corner` |
| 422 | A traced shape is invalid | `crosses_itself`, `too_few_corners`, `too_many_corners`, `too_few_points`, `too_many_points`, `repeats_a_point` |
| 422 | A repair can't be made with what it names | `same_point`, `too_far_apart`, `not_beside_edge`, `same_building`, `cut_too_short`, `cut_not_inside` |
| 409 | A move would break a building | `crosses_itself`, `turns_over` |
| 409 | A weld would break a shape | `crosses_itself`, `turns_over`, `too_few_corners`, `too_few_points` |
| 409 | An attachment would break a shape | `too_many_corners`, `crosses_itself`, `turns_over`, `too_many_points` |
| 409 | Two buildings can't be joined | `no_shared_wall`, `not_one_outline`, `too_many_corners`, `entrance_in_shared_wall`, `footpath_in_shared_wall` |
| 409 | Something is in use, or full | `point_in_use`, `has_entrances`, `too_many_entrances` |
| 409 | An `idempotency-key` was already used for a different request | `key_reused` |

## Limits and times
| What | Limit |
|-|-|
| A coordinate | It's a whole number within ±10,000,000 |
| A building | It has 3 to 1,000 corners |
| A footpath | It has 2 to 1,000 points |
| A facility | It has up to 100 entrances |
| A name | It has 1 to 200 characters, and needn't be unique |
| A page | It has up to 1,000 points or edges, or 100 of anything else |
| A request's body | It has up to 64 KiB |
| An `idempotency-key` | It's remembered for a day |
| A repair | It has 30 seconds |

A repair gets 503 if its time runs out, or if it keeps clashing with other edits. It then changes nothing, and can be sent again. Being busy never makes it get 500.

These times are for `stet build`'s program on four cores. A *large* shape has 1,000 points. A list of nearby edges looks at every edge, and a join or the report looks at every footpath, so those take longer as the map grows. Other edits may have to wait for a join.

| Request | On this map | Time |
|-|-|-|
| A join, or a list of nearby edges | 10,000 houses and 500 lanes | About 0.1 seconds or less |
| A move | 100 large buildings share the point | Up to 3 seconds. Moves of one point take turns |
| A weld or an attachment | 100 large buildings and 100 large footpaths share the point or the edge | 6 to 11 seconds. It can get 503 if others are tracing buildings meanwhile |
| A small join | 200 large footpaths go around it | About 0.3 seconds |
| A small join, with eight reviewers at work | The same, with 100 large buildings | **Up to 26 seconds, and it can get 503** |
| A join of two large buildings | 100 large footpaths keep coming back to their shared wall | Up to 10 seconds |

## What is proved, and what is only tested
A building's outline is *sound* if it has 3 to 1,000 corners and some area, and never crosses or touches itself. Its corners are kept counterclockwise, and it would *turn over* if a repair left them running clockwise, which would put the building on the other side of its walls.

### Proved
- **No building is saved with a broken outline.** That's checked on every call, before an outline is saved or one of its corners is moved. The check is proved to let through every sound outline, traced in either direction, and no other.
- **A shape refuses a move, a weld or an attachment only when it has to.** A building refuses exactly those that would leave it unsound or turn it over, and answers `turns_over` for just the second kind. It never refuses a weld of two points in the same place, or a move to where the point already is. A footpath only refuses to shrink to one point, or to grow past 1,000.
- **A move can be taken back.** It saves just the point and the place that were asked for, and answers with the place that it read before. Each outline accepts the move back, and is then as it was.
- **A weld or an attachment leaves no gap.** Every building and footpath that was found with the point or the edge is repaired. A weld only puts one point in place of the other, and drops a wall or a step between the two. An attachment only replaces its edge by two, which run the same way.
- **Whether a point is beside an edge is decided exactly** when it's attached, with no rounding.
- **No area is gained or lost** in a join or a division. Nor is any when a point is attached to the wall between two buildings, which keep their total, or when it lies exactly on the wall.
- **Neighbors keep their walls.** A join only takes out the walls between its two buildings, and adds none. A division gives each wall to just one part, and only adds the cut.
- **A good join or division isn't refused for its shape.** Two outlines can be joined if they share a run of walls, and the rest make a sound outline. A cut between two corners is accepted exactly if both parts would be sound, and neither would turn over.
- **A join doesn't build over an entrance or a footpath that was found.** It asks for all that are around the walls that it would remove, and is only saved if none of them touches those walls, apart from the shared wall's two ends. That test is exact.
- **Nothing else changes a building or a point.** They're only written by the code that adds, deletes or repairs them, and each repair has just one handler.

### Enforced by the database, and tested
These hold whichever program writes to it.
- A point stays on the grid. It can't be deleted while it's in use, unless the same statement adds another with its id.
- A building has at least three corners, with no gap in their numbering.
- A door is at a corner of its building.

### Only tested
- The SQL finds, loads and saves the right rows, and a footpath is saved as it was worked out. A handler accepts a valid request, and uses its points in the right order, so that a weld keeps `keep`. After each of a series of random edits, the whole map or the exact refusal is compared with a slow model, and each move is taken back.
- The report, the lists of nearby points and edges, and the weld distance are right. Water points and entrances follow a repair, and a door is never lost.
- A join finds every entrance and footpath that's in its way, and its error names one of them.
- A cut is accepted just when it lies inside the building, and buildings that overlap aren't joined.
- Each role can only call its own routes, and a token that has ended is refused, even in the middle of sending a request. The steps for restoring a backup are tried on a real one.
- The rules hold when requests race. A repair is made in full or not at all when the server or the database fails, and a retry doesn't make it twice.

### What the proofs rely on
They're about the shapes that the server works out and hands to the database. So they all rely on the SQL doing what it's meant to, and on the migrations, which are only tested. They cover a new route too, as long as it reaches the tables through the functions that src/access.stet has today.

They also rely on no other program writing to the database. With psql, you could still make an outline cross itself, or save a footpath with no points. Until someone deleted it, the server would answer 500 to a repair of that outline, or to a list with that footpath.

## Running the checks
A change has to pass both of these, which take about five minutes and start Postgres themselves. The scripts need python3, curl, openssl, psql, pg_dump and pg_restore.

    stet prove --thorough
    stet test --thorough --scripts

While you work, `stet test --fix` is quicker, and `--only WORD` runs just the tests with that word in their title. The two scripts in slow/ are left out, since each can take over a minute. Each says at its top how to run it.

## The code
| Where | What's there |
|-|-|
| src/main.stet | The settings, the list of routes, and the claims that cover every route |
| points, buildings, footpaths, facilities, accounts | The routes and the SQL for each kind of thing that's stored |
| moving, welding, attaching, joining, dividing | The handler of each repair |
| database, access, names, reach | The tables, the roles, what a name is, and `WELD_DISTANCE` |
| grid, lines, segments, area, outline, track | The geometry of points and shapes, which has no I/O. outline/ has what each repair does to an outline |
| weld, attach, join, seam, divide | The geometry of the repairs. A seam is what a join removes |
| src/proofs/ | The lemmas behind the geometry's claims |
| src/scenes/ | Tests of the whole server, by subject. They share client, maps, rules, modeled and the slow model, and src/main.fakes starts the server. The geometry's own tests are beside it |
| test/, slow/ | Scripts that run the built server on the largest shapes and maps, a restore, and the example above |
