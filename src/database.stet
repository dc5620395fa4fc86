// The tables. `stet test` checks every statement in the program against them.
import server/db
import server/idempotency_sql

pub type Migrations {}

// At startup the server runs any of these that it hasn't run before. To change a table, add a step
// at the end, and never edit one that has run. For a rule that spans rows, such as a total, add a
// step from server/db_rules (`stet doc SQL-RULES.checked`).
pub Migrations is db.Schema {
  steps = [
    db.app_id("ced1605611e4936d"),
    idempotency_sql.create_table,
    db.step(
      "create_account",
      """
        create table account (
          id uuid primary key default gen_random_uuid(),
          name text not null,
          role text not null check (role in ('device', 'household', 'support')),
          token_hash bytea unique)
        """,
    ),
    db.step(
      "create_room",
      """
        create table room (
          id bigserial primary key,
          household_id uuid not null references account,
          name text not null,
          comfort_low numeric(5, 2) not null,
          comfort_high numeric(5, 2) not null check (comfort_low <= comfort_high),
          unique (household_id, id))
        """,
    ),
  ]
}
