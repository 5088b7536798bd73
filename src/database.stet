// The tables.
import server/db
import server/idempotency_sql

pub type Migrations {}

// At startup the server runs any of these that it hasn't run before. To change a table, add a step
// at the end, and never edit one that has run.
pub Migrations is db.Schema {
  steps = [
    db.app_id("50096b13940e8003"),
    idempotency_sql.create_table,
    db.step(
      "create_point",
      """
        create table point (
          id bigserial primary key,
          x bigint not null check (x between -10000000 and 10000000),
          y bigint not null check (y between -10000000 and 10000000));
        create index point_by_place on point (x, y)
        """,
    ),
    db.step(
      "create_account",
      """
        create table account (
          id bigserial primary key,
          name text not null,
          role text not null,
          token_hash bytea unique)
        """,
    ),
  ]
}
