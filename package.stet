stet 55 sha384:26ddffcae810c9e652173bd82c143449b901fbec22662ef3d37be99e9c436ea6b13803723d2f2c6d0cbd96cded67af8a

// All that this program may access. If its code needs more, stet check says what to add.
limits src/main.stet
  may listen on ($HOST or 127.0.0.1):($PORT or 8080)
  may connect to $DATABASE_URL

  // One file says which rows a statement can reach. Plain SQL can reach any (stet doc POSTGRES).
  only src/access may use server/tables

  // Corners are only saved from an Outline, and waypoints from a Track.
  only src/buildings may use src/access.corners, src/access.buildings
  only src/footpaths may use src/access.waypoints, src/access.footpaths
  nobody may use db.unchecked

  // A repair reaches entrances only through the functions there that weld them or hand them over.
  only src/facilities may use src/access.facilities, src/access.entrances

  // Every route of the map needs a token.
  nobody may use http.Anyone.admit

  // The library's callers are only checked as a request arrives, and its token may end after that.
  nobody may use http.SignedIn.admit, http.Staff.admit, http.MaybeStaff.admit, verbs.HasRole.admit
  nobody may use http.IfSignedIn.admit, http.Visitor.admit
