// The tables.
import server/db
import server/db_rules
import server/idempotency_sql

pub type Migrations {}

// At startup the server runs any of these that it hasn't run before. To change a table, add a step
// at the end, and never edit one that has run.
pub Migrations is db.Schema {
  steps = [
    db.app_id("50096b13940e8003"),
    idempotency_sql.create_table,
    db.step(
      "create_point",
      """
        create table point (
          id bigserial primary key,
          x bigint not null check (x between -10000000 and 10000000),
          y bigint not null check (y between -10000000 and 10000000));
        create index point_by_place on point (x, y)
        """,
    ),
    db.step(
      "create_account",
      """
        create table account (
          id bigserial primary key,
          name text not null,
          role text not null,
          token_hash bytea unique)
        """,
    ),
    db.step(
      "create_building",
      """
        create table building (id bigserial primary key, name text not null);
        create table corner (
          building_id bigint not null references building on delete cascade,
          position bigint not null,
          point_id bigint not null references point,
          primary key (building_id, position),
          unique (point_id, building_id))
        """,
    ),
    db.step(
      "create_footpath",
      """
        create table footpath (id bigserial primary key, name text not null);
        create table waypoint (
          footpath_id bigint not null references footpath on delete cascade,
          position bigint not null,
          point_id bigint not null references point,
          primary key (footpath_id, position));
        create index waypoint_by_point on waypoint (point_id, footpath_id)
        """,
    ),
    // A repair replaces a building's corners, so `entrance_on_outline` waits for the commit.
    db.step(
      "create_facility",
      """
        create table facility (
          id bigserial primary key,
          name text not null,
          kind text not null,
          point_id bigint references point,
          check ((kind = 'water_point') = (point_id is not null)));
        create index facility_by_point on facility (point_id);
        create table entrance (
          id bigserial primary key,
          facility_id bigint not null references facility on delete cascade,
          point_id bigint not null references point,
          building_id bigint references building,
          constraint entrance_on_outline foreign key (point_id, building_id)
            references corner (point_id, building_id) deferrable initially deferred);
        create index entrance_by_facility on entrance (facility_id);
        create index entrance_by_point on entrance (point_id);
        create index entrance_by_building on entrance (building_id)
        """,
    ),
    db_rules.on_update("point_never_moves", "point", "new.x = old.x and new.y = old.y"),
    // This keeps a saved outline from being broken open, whichever program writes. Crossings are
    // left to Outline, since checking them here makes the largest weld four times as slow.
    db_rules.always(
      "building_is_closed",
      "building",
      """
        (select count(*) >= 3 and min(corner.position) = 0 and max(corner.position) = count(*) - 1
          from corner where corner.building_id = building.id)
        """,
    ),
    db_rules.drop("point_never_moves"),  // A reviewer may now move one.
  ]
}
