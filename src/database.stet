// The tables. `stet test` checks every statement in the program against them.
import server/db
import server/db_rules
import server/idempotency_sql

pub type Migrations {}

// At startup the server runs any of these that it hasn't run before. To change a table, add a step
// at the end, and never edit one that has run. For a rule that spans rows, such as a total, add a
// step from server/db_rules (`stet doc SQL-RULES.checked`).
pub Migrations is db.Schema {
  steps = [
    db.app_id("ced1605611e4936d"),
    idempotency_sql.create_table,
    db.step(
      "create_account",
      """
        create table account (
          id uuid primary key default gen_random_uuid(),
          name text not null,
          role text not null check (role in ('device', 'household', 'support')),
          token_hash bytea unique)
        """,
    ),
    db.step(
      "create_room",
      """
        create table room (
          id bigserial primary key,
          household_id uuid not null references account,
          name text not null,
          comfort_low numeric(5, 2) not null,
          comfort_high numeric(5, 2) not null check (comfort_low <= comfort_high),
          unique (household_id, id))
        """,
    ),
    db.step(
      "create_device",
      """
        create table device (
          id uuid primary key references account,
          serial text not null unique,
          stale_after_minutes int not null check (stale_after_minutes between 1 and 1440));
        create domain whole_minute as timestamptz check (extract(epoch from value) % 60 = 0);
        create table ownership (
          id bigserial primary key,
          device_id uuid not null references device,
          household_id uuid not null references account,
          starts_at whole_minute not null,
          ends_at whole_minute check (starts_at < ends_at),
          unique (device_id, starts_at),
          unique (household_id, id))
        """,
    ),
    // So a device's ownerships never overlap, and leave no time between them.
    db_rules.always(
      "ownership_ends_as_next_starts",
      "ownership",
      """
        ends_at is not distinct from (
          select min(later.starts_at) from ownership later
          where later.device_id = ownership.device_id and later.starts_at > ownership.starts_at)
        """,
    ),
    db.step(
      "create_placement",
      """
        create table placement (
          id bigserial primary key,
          household_id uuid not null,
          ownership_id bigint not null,
          room_id bigint,
          starts_at whole_minute not null,
          foreign key (household_id, ownership_id) references ownership (household_id, id),
          foreign key (household_id, room_id) references room (household_id, id),
          unique (household_id, ownership_id, starts_at));
        create index placement_by_room on placement (household_id, room_id)
        """,
    ),
    db.step(
      "create_reading",
      """
        create table reading (
          device_id uuid not null references device,
          taken_at timestamptz not null,
          celsius numeric(5, 2) not null check (celsius between -100 and 150),
          primary key (device_id, taken_at))
        """,
    ),
    db_rules.on_update("reading_is_final", "reading", "false"),
    db.step(
      "create_main_sensor",
      """
        create table main_sensor (
          id bigserial primary key,
          household_id uuid not null,
          room_id bigint not null,
          device_id uuid references device,
          starts_at whole_minute not null,
          foreign key (household_id, room_id) references room (household_id, id),
          unique (household_id, room_id, starts_at))
        """,
    ),
    db.step(
      "create_repair",
      """
        create table repair (
          id bigserial primary key,
          kind text not null,
          record_id bigint not null,
          old_starts_at whole_minute not null,
          new_starts_at whole_minute not null,
          reason text not null,
          made_by text not null,
          made_at timestamptz not null default now())
        """,
    ),
    db_rules.on_update("repair_is_final", "repair", "false"),
    db_rules.on_delete("repair_is_kept", "repair", "false"),
    db.step(
      "index_main_sensor",
      "create index main_sensor_by_room on main_sensor (room_id, starts_at)",
    ),
    // Ids from a sequence would tell a household when another adds a room or moves a device. These
    // have 48 bits, so JavaScript reads them exactly, and `ordinal` keeps a household's rooms in
    // order.
    db.step(
      "random_ids",
      """
        create function random_id() returns bigint language sql
          return ('x' || left(replace(gen_random_uuid()::text, '-', ''), 12))::bit(48)::bigint;
        alter table room alter id set default random_id(), add ordinal int not null default 0;
        alter table placement alter id set default random_id();
        alter table main_sensor alter id set default random_id()
        """,
    ),
  ]
}
