// The tables. `stet test` checks every statement in the program against them.
//
// What the database checks today is the tables' own constraints, below, and every rule in
// database_rules.stet. Those in dropped_rules.stet are only history.
import server/db
import server/db_rules
import server/idempotency_sql
import ./database_rules as rules
import ./dropped_rules as dropped

pub type Migrations {}

// At startup the server runs any of these that it hasn't run before. To change a table, add a step
// at the end, and never edit one that has run. For a rule that spans rows, such as a total, add a
// step from server/db_rules (`stet doc SQL-RULES.checked`).
pub Migrations is db.Schema {
  steps = [
    db.app_id("ced1605611e4936d"),
    idempotency_sql.create_table,
    create_account,
    create_room,
    create_device,
    rules.ownership_ends_as_next_starts,
    create_placement,
    create_reading,
    rules.reading_is_final,
    create_main_sensor,
    create_repair,
    rules.repair_is_final,
    rules.repair_is_kept,
    index_main_sensor,
    random_ids,
    index_repair,
    rules.ownership_start_is_logged,
    rules.placement_start_is_logged,
    rules.main_sensor_start_is_logged,
    dropped.ownership_end_is_logged,
    dropped.repair_was_made,
    rules.repair_is_by_staff,
    dropped.ownership_is_kept,
    dropped.placement_is_kept,
    dropped.main_sensor_is_kept,
    dropped.ownership_is_the_same,
    dropped.placement_is_the_same,
    rules.main_sensor_is_the_same,
    log_corrections,
    rules.lost_placement_is_final,
    rules.lost_placement_is_kept,
    rules.move_was_made,
    db_rules.drop("repair_was_made"),
    rules.correction_was_made,
    dropped.placement_loss_is_logged,
    db_rules.drop("placement_is_kept"),
    rules.main_sensor_loss_is_logged,
    db_rules.drop("main_sensor_is_kept"),
    rules.ownership_loss_is_logged,
    db_rules.drop("ownership_is_kept"),
    rules.ownership_change_is_logged,
    db_rules.drop("ownership_end_is_logged"),
    db_rules.drop("ownership_is_the_same"),
    dropped.placement_stays_with_its_owner,
    db_rules.drop("placement_is_the_same"),
    keep_replaced_placements,
    rules.lost_placement_has_a_cause,
    rules.placement_loss_is_kept,
    db_rules.drop("placement_loss_is_logged"),
    rules.placement_stays_with_its_household,
    rules.placement_follows_its_join,
    db_rules.drop("placement_stays_with_its_owner"),
    gather_placements,
  ]
}

const create_account = db.step(
  "create_account",
  """
    create table account (
      id uuid primary key default gen_random_uuid(),
      name text not null,
      role text not null check (role in ('device', 'household', 'support')),
      token_hash bytea unique)
    """,
)

const create_room = db.step(
  "create_room",
  """
    create table room (
      id bigserial primary key,
      household_id uuid not null references account,
      name text not null,
      comfort_low numeric(5, 2) not null,
      comfort_high numeric(5, 2) not null check (comfort_low <= comfort_high),
      unique (household_id, id))
    """,
)

const create_device = db.step(
  "create_device",
  """
    create table device (
      id uuid primary key references account,
      serial text not null unique,
      stale_after_minutes int not null check (stale_after_minutes between 1 and 1440));
    create domain whole_minute as timestamptz check (extract(epoch from value) % 60 = 0);
    create table ownership (
      id bigserial primary key,
      device_id uuid not null references device,
      household_id uuid not null references account,
      starts_at whole_minute not null,
      ends_at whole_minute check (starts_at < ends_at),
      unique (device_id, starts_at),
      unique (household_id, id))
    """,
)

const create_placement = db.step(
  "create_placement",
  """
    create table placement (
      id bigserial primary key,
      household_id uuid not null,
      ownership_id bigint not null,
      room_id bigint,
      starts_at whole_minute not null,
      foreign key (household_id, ownership_id) references ownership (household_id, id),
      foreign key (household_id, room_id) references room (household_id, id),
      unique (household_id, ownership_id, starts_at));
    create index placement_by_room on placement (household_id, room_id)
    """,
)

const create_reading = db.step(
  "create_reading",
  """
    create table reading (
      device_id uuid not null references device,
      taken_at timestamptz not null,
      celsius numeric(5, 2) not null check (celsius between -100 and 150),
      primary key (device_id, taken_at))
    """,
)

const create_main_sensor = db.step(
  "create_main_sensor",
  """
    create table main_sensor (
      id bigserial primary key,
      household_id uuid not null,
      room_id bigint not null,
      device_id uuid references device,
      starts_at whole_minute not null,
      foreign key (household_id, room_id) references room (household_id, id),
      unique (household_id, room_id, starts_at))
    """,
)

// The log of repairs and corrections. It only had repairs until `log_corrections`.
const create_repair = db.step(
  "create_repair",
  """
    create table repair (
      id bigserial primary key,
      kind text not null,
      record_id bigint not null,
      old_starts_at whole_minute not null,
      new_starts_at whole_minute not null,
      reason text not null,
      made_by text not null,
      made_at timestamptz not null default now())
    """,
)

const index_main_sensor = db.step(
  "index_main_sensor",
  "create index main_sensor_by_room on main_sensor (room_id, starts_at)",
)

// Ids from a sequence would tell a household when another adds a room or moves a device. These
// have 48 bits, so JavaScript reads them exactly, and `ordinal` keeps a household's rooms in
// order.
const random_ids = db.step(
  "random_ids",
  """
    create function random_id() returns bigint language sql
      return ('x' || left(replace(gen_random_uuid()::text, '-', ''), 12))::bit(48)::bigint;
    alter table room alter id set default random_id(), add ordinal int not null default 0;
    alter table placement alter id set default random_id();
    alter table main_sensor alter id set default random_id()
    """,
)

const index_repair =
  db.step("index_repair", "create index repair_by_record on repair (kind, record_id, id)")

// A correction deletes the records that no longer stand, so no query has to leave them out. Its
// entry has them in `before`, and each placement that it deletes is copied to `lost_placement`.
const log_corrections = db.step(
  "log_corrections",
  """
    alter table repair
      add action text not null default 'move'
        check (action in ('move', 'cancel', 'reassign', 'record')),
      add before json,
      add after json,
      add first_id bigint check (first_id is not distinct from (before -> 0 ->> 'id')::bigint),
      alter record_id drop not null,
      alter old_starts_at drop not null,
      alter new_starts_at drop not null,
      add constraint repair_fits_its_action check (
        (num_nonnulls(record_id, old_starts_at, new_starts_at), num_nonnulls(before, after, first_id))
          = case action when 'move' then (3, 0) else (0, 3) end);
    create table lost_placement (
      id bigint not null,
      repair_id bigint not null references repair,
      household_id uuid not null,
      ownership_id bigint not null,
      room_id bigint,
      starts_at whole_minute not null,
      primary key (id, repair_id))
    """,
)

// A placement goes by its date, so even a sale can bring two together for one minute. That has
// no entry in the log, so the copy of the one that goes names the one that stays.
pub const keep_replaced_placements = db.step(
  "keep_replaced_placements",
  """
    alter table lost_placement drop constraint lost_placement_pkey;
    alter table lost_placement
      alter repair_id drop not null,
      add replaced_by bigint check (replaced_by <> id),
      add unique (id, repair_id)
    """,
)

// This did for the placements that were already stored what handovers.stet does as owners change.
const gather_placements = db.step(
  "gather_placements",
  """
    create temporary table dated on commit drop as
      select put.*, held.id as held_id, first_value(put.id) over (
        partition by held.id, put.starts_at order by was.starts_at desc) as kept_id
      from placement put
      join ownership was on was.id = put.ownership_id
      join ownership held on held.device_id = was.device_id and held.household_id = was.household_id
        and held.starts_at <= put.starts_at and (held.ends_at is null or put.starts_at < held.ends_at);
    insert into lost_placement (id, replaced_by, household_id, ownership_id, room_id, starts_at)
      select id, kept_id, household_id, ownership_id, room_id, starts_at from dated where id <> kept_id;
    delete from placement using dated where placement.id = dated.id and dated.id <> kept_id;
    update placement set ownership_id = held_id from dated
      where placement.id = dated.id and dated.ownership_id <> held_id
    """,
)
