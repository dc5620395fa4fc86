// The tables. `stet test` checks every statement in the program against them.
import server/db
import server/db_rules
import server/idempotency_sql

pub type Migrations {}

// At startup the server runs any of these that it hasn't run before. To change a table, add a step
// at the end, and never edit one that has run. For a rule that spans rows, such as a total, add a
// step from server/db_rules (`stet doc SQL-RULES.checked`).
pub Migrations is db.Schema {
  steps = [
    db.app_id("ced1605611e4936d"),
    idempotency_sql.create_table,
    db.step(
      "create_account",
      """
        create table account (
          id uuid primary key default gen_random_uuid(),
          name text not null,
          role text not null check (role in ('device', 'household', 'support')),
          token_hash bytea unique)
        """,
    ),
    db.step(
      "create_room",
      """
        create table room (
          id bigserial primary key,
          household_id uuid not null references account,
          name text not null,
          comfort_low numeric(5, 2) not null,
          comfort_high numeric(5, 2) not null check (comfort_low <= comfort_high),
          unique (household_id, id))
        """,
    ),
    db.step(
      "create_device",
      """
        create table device (
          id uuid primary key references account,
          serial text not null unique,
          stale_after_minutes int not null check (stale_after_minutes between 1 and 1440));
        create domain whole_minute as timestamptz check (extract(epoch from value) % 60 = 0);
        create table ownership (
          id bigserial primary key,
          device_id uuid not null references device,
          household_id uuid not null references account,
          starts_at whole_minute not null,
          ends_at whole_minute check (starts_at < ends_at),
          unique (device_id, starts_at),
          unique (household_id, id))
        """,
    ),
    // So a device's ownerships never overlap, and leave no time between them.
    db_rules.always(
      "ownership_ends_as_next_starts",
      "ownership",
      """
        ends_at is not distinct from (
          select min(later.starts_at) from ownership later
          where later.device_id = ownership.device_id and later.starts_at > ownership.starts_at)
        """,
    ),
    db.step(
      "create_placement",
      """
        create table placement (
          id bigserial primary key,
          household_id uuid not null,
          ownership_id bigint not null,
          room_id bigint,
          starts_at whole_minute not null,
          foreign key (household_id, ownership_id) references ownership (household_id, id),
          foreign key (household_id, room_id) references room (household_id, id),
          unique (household_id, ownership_id, starts_at));
        create index placement_by_room on placement (household_id, room_id)
        """,
    ),
    db.step(
      "create_reading",
      """
        create table reading (
          device_id uuid not null references device,
          taken_at timestamptz not null,
          celsius numeric(5, 2) not null check (celsius between -100 and 150),
          primary key (device_id, taken_at))
        """,
    ),
    db_rules.on_update("reading_is_final", "reading", "false"),
    db.step(
      "create_main_sensor",
      """
        create table main_sensor (
          id bigserial primary key,
          household_id uuid not null,
          room_id bigint not null,
          device_id uuid references device,
          starts_at whole_minute not null,
          foreign key (household_id, room_id) references room (household_id, id),
          unique (household_id, room_id, starts_at))
        """,
    ),
    db.step(
      "create_repair",
      """
        create table repair (
          id bigserial primary key,
          kind text not null,
          record_id bigint not null,
          old_starts_at whole_minute not null,
          new_starts_at whole_minute not null,
          reason text not null,
          made_by text not null,
          made_at timestamptz not null default now())
        """,
    ),
    db_rules.on_update("repair_is_final", "repair", "false"),
    db_rules.on_delete("repair_is_kept", "repair", "false"),
    db.step(
      "index_main_sensor",
      "create index main_sensor_by_room on main_sensor (room_id, starts_at)",
    ),
    // Ids from a sequence would tell a household when another adds a room or moves a device. These
    // have 48 bits, so JavaScript reads them exactly, and `ordinal` keeps a household's rooms in
    // order.
    db.step(
      "random_ids",
      """
        create function random_id() returns bigint language sql
          return ('x' || left(replace(gen_random_uuid()::text, '-', ''), 12))::bit(48)::bigint;
        alter table room alter id set default random_id(), add ordinal int not null default 0;
        alter table placement alter id set default random_id();
        alter table main_sensor alter id set default random_id()
        """,
    ),
    db.step("index_repair", "create index repair_by_record on repair (kind, record_id, id)"),
    // A date only changes as its record's latest entry in the log says. An earlier entry won't do,
    // or a repair that was undone could be made again with no trace.
    db_rules.on_update(
      "ownership_start_is_logged",
      "ownership",
      """
        new.starts_at = old.starts_at or exists (
          select 1 from repair
          where repair.old_starts_at = old.starts_at and repair.new_starts_at = new.starts_at
            and repair.id = (
              select max(entry.id) from repair entry
              where entry.kind = 'ownership' and entry.record_id = new.id))
        """,
    ),
    db_rules.on_update(
      "placement_start_is_logged",
      "placement",
      """
        new.starts_at = old.starts_at or exists (
          select 1 from repair
          where repair.old_starts_at = old.starts_at and repair.new_starts_at = new.starts_at
            and repair.id = (
              select max(entry.id) from repair entry
              where entry.kind = 'placement' and entry.record_id = new.id))
        """,
    ),
    db_rules.on_update(
      "main_sensor_start_is_logged",
      "main_sensor",
      """
        new.starts_at = old.starts_at or exists (
          select 1 from repair
          where repair.old_starts_at = old.starts_at and repair.new_starts_at = new.starts_at
            and repair.id = (
              select max(entry.id) from repair entry
              where entry.kind = 'main_sensor' and entry.record_id = new.id))
        """,
    ),
    // A sale sets the seller's end. After that, it only moves with a repair of the buyer's start.
    db_rules.on_update(
      "ownership_end_is_logged",
      "ownership",
      """
        old.ends_at is null or new.ends_at = old.ends_at or exists (
          select 1 from ownership bought, repair
          where bought.device_id = new.device_id and bought.starts_at = new.ends_at
            and repair.kind = 'ownership' and repair.record_id = bought.id
            and repair.old_starts_at = old.ends_at and repair.new_starts_at = new.ends_at)
        """,
    ),
    // So an entry can't be written ahead of its change, or in the name of someone who isn't staff.
    db_rules.on_insert(
      "repair_was_made",
      "repair",
      """
        new.new_starts_at = case new.kind
          when 'ownership' then (select starts_at from ownership where id = new.record_id)
          when 'placement' then (select starts_at from placement where id = new.record_id)
          when 'main_sensor' then (select starts_at from main_sensor where id = new.record_id)
        end
        """,
    ),
    db_rules.on_insert(
      "repair_is_by_staff",
      "repair",
      """
        new.reason <> '' and (new.made_by = 'operator' or exists (
          select 1 from account
          where id = nullif(new.made_by, 'operator')::uuid and role = 'support'))
        """,
    ),
    // Nor can a date be changed by putting another record in its place.
    db_rules.on_delete("ownership_is_kept", "ownership", "false"),
    db_rules.on_delete("placement_is_kept", "placement", "false"),
    db_rules.on_delete("main_sensor_is_kept", "main_sensor", "false"),
    db_rules.on_update(
      "ownership_is_the_same",
      "ownership",
      "(new.id, new.device_id, new.household_id) = (old.id, old.device_id, old.household_id)",
    ),
    db_rules.on_update(
      "placement_is_the_same",
      "placement",
      "(new.id, new.ownership_id) = (old.id, old.ownership_id)",
    ),
    db_rules.on_update(
      "main_sensor_is_the_same",
      "main_sensor",
      "(new.id, new.room_id) = (old.id, old.room_id)",
    ),
    // A correction deletes the records that no longer stand, so no query has to leave them out. Its
    // entry has them in `before`, and each placement that it deletes is copied to `lost_placement`.
    // The rules go by the log's latest entry, so that an earlier one can't excuse a later change.
    db.step(
      "log_corrections",
      """
        alter table repair
          add action text not null default 'move'
            check (action in ('move', 'cancel', 'reassign', 'record')),
          add before json,
          add after json,
          add first_id bigint check (first_id is not distinct from (before -> 0 ->> 'id')::bigint),
          alter record_id drop not null,
          alter old_starts_at drop not null,
          alter new_starts_at drop not null,
          add constraint repair_fits_its_action check (
            (num_nonnulls(record_id, old_starts_at, new_starts_at), num_nonnulls(before, after, first_id))
              = case action when 'move' then (3, 0) else (0, 3) end);
        create table lost_placement (
          id bigint not null,
          repair_id bigint not null references repair,
          household_id uuid not null,
          ownership_id bigint not null,
          room_id bigint,
          starts_at whole_minute not null,
          primary key (id, repair_id))
        """,
    ),
    db_rules.on_update("lost_placement_is_final", "lost_placement", "false"),
    db_rules.on_delete("lost_placement_is_kept", "lost_placement", "false"),
    db_rules.on_insert(
      "move_was_made",
      "repair",
      """
        new.action <> 'move' or new.new_starts_at = case new.kind
          when 'ownership' then (select starts_at from ownership where id = new.record_id)
          when 'placement' then (select starts_at from placement where id = new.record_id)
          when 'main_sensor' then (select starts_at from main_sensor where id = new.record_id)
        end
        """,
    ),
    db_rules.drop("repair_was_made"),
    // It checks the entry's first record. That's found by a column, and not through the JSON, or
    // all households' placements would have to take turns to commit.
    db_rules.on_insert(
      "correction_was_made",
      "repair",
      """
        new.action = 'move' or case new.kind
          when 'ownership' then exists (
            select 1 from ownership,
              json_to_record(new.after -> 0) as made (id bigint, household_id uuid, ends_at timestamptz)
            where ownership.id = new.first_id
              and (ownership.id, ownership.household_id, ownership.ends_at)
                is not distinct from (made.id, made.household_id, made.ends_at))
          when 'placement' then not exists (select 1 from placement where id = new.first_id)
          when 'main_sensor' then not exists (select 1 from main_sensor where id = new.first_id)
        end
        """,
    ),
    db_rules.on_delete(
      "placement_loss_is_logged",
      "placement",
      """
        exists (
          select 1 from lost_placement lost
          where lost.id = old.id and lost.repair_id = (select max(id) from repair)
            and (lost.household_id, lost.ownership_id, lost.room_id, lost.starts_at)
              is not distinct from (old.household_id, old.ownership_id, old.room_id, old.starts_at))
        """,
    ),
    db_rules.drop("placement_is_kept"),
    db_rules.on_delete(
      "main_sensor_loss_is_logged",
      "main_sensor",
      """
        exists (
          select 1 from repair, json_to_recordset(repair.before)
            as was (id bigint, room_id bigint, device_id uuid, starts_at timestamptz)
          where repair.id = (select max(id) from repair) and repair.kind = 'main_sensor'
            and (was.id, was.room_id, was.device_id, was.starts_at)
              is not distinct from (old.id, old.room_id, old.device_id, old.starts_at))
        """,
    ),
    db_rules.drop("main_sensor_is_kept"),
    db_rules.on_delete(
      "ownership_loss_is_logged",
      "ownership",
      """
        exists (
          select 1 from repair, json_to_recordset(repair.before)
            as was (id bigint, household_id uuid, starts_at timestamptz, ends_at timestamptz)
          where repair.id = (select max(id) from repair) and repair.kind = 'ownership'
            and (was.id, was.household_id, was.starts_at, was.ends_at)
              is not distinct from (old.id, old.household_id, old.starts_at, old.ends_at))
        """,
    ),
    db_rules.drop("ownership_is_kept"),
    // A sale sets the seller's end, and a repair of the buyer's start moves it. Any other change to
    // the end, and any to the owner, is a correction.
    db_rules.on_update(
      "ownership_change_is_logged",
      "ownership",
      """
        (new.id, new.device_id) = (old.id, old.device_id) and (
          new.household_id = old.household_id and (
            old.ends_at is null or new.ends_at = old.ends_at or exists (
              select 1 from ownership bought, repair
              where bought.device_id = new.device_id and bought.starts_at = new.ends_at
                and repair.kind = 'ownership' and repair.record_id = bought.id
                and repair.old_starts_at = old.ends_at and repair.new_starts_at = new.ends_at))
          or exists (
            select 1 from repair,
              json_to_recordset(repair.before) as was (id bigint, household_id uuid, ends_at timestamptz),
              json_to_recordset(repair.after) as made (id bigint, household_id uuid, ends_at timestamptz)
            where repair.id = (select max(id) from repair) and repair.kind = 'ownership'
              and (was.id, was.household_id, was.ends_at)
                is not distinct from (old.id, old.household_id, old.ends_at)
              and (made.id, made.household_id, made.ends_at)
                is not distinct from (new.id, new.household_id, new.ends_at)))
        """,
    ),
    db_rules.drop("ownership_end_is_logged"),
    db_rules.drop("ownership_is_the_same"),
    // Nobody inherits a placement. It only changes ownership when two of its household's are
    // joined.
    db_rules.on_update(
      "placement_stays_with_its_owner",
      "placement",
      """
        (new.id, new.household_id) = (old.id, old.household_id) and (
          new.ownership_id = old.ownership_id or exists (
            select 1 from repair,
              json_to_recordset(repair.before) as was (id bigint),
              json_to_recordset(repair.after) as made (id bigint)
            where repair.id = (select max(id) from repair) and repair.kind = 'ownership'
              and was.id = old.ownership_id and made.id = new.ownership_id))
        """,
    ),
    db_rules.drop("placement_is_the_same"),
    // A placement goes by its date, so even a sale can bring two together for one minute. That has
    // no entry in the log, so the copy of the one that goes names the one that stays.
    db.step(
      "keep_replaced_placements",
      """
        alter table lost_placement drop constraint lost_placement_pkey;
        alter table lost_placement
          alter repair_id drop not null,
          add replaced_by bigint check (replaced_by <> id),
          add unique (id, repair_id)
        """,
    ),
    // Only the id is compared by `=`, or stale statistics could have Postgres search by household.
    db_rules.on_insert(
      "lost_placement_has_a_cause",
      "lost_placement",
      """
        new.repair_id is not null or exists (
          select 1 from placement kept
          where kept.id = new.replaced_by and (kept.household_id, kept.starts_at)
            is not distinct from (new.household_id, new.starts_at))
        """,
    ),
    db_rules.on_delete(
      "placement_loss_is_kept",
      "placement",
      """
        exists (
          select 1 from lost_placement lost
          where lost.id = old.id
            and (lost.repair_id is null or lost.repair_id = (select max(id) from repair))
            and (lost.household_id, lost.ownership_id, lost.room_id, lost.starts_at)
              is not distinct from (old.household_id, old.ownership_id, old.room_id, old.starts_at))
        """,
    ),
    db_rules.drop("placement_loss_is_logged"),
    // Nobody inherits a placement. Unless its ownership is gone, it only passes to the one that has
    // the device at its date.
    db_rules.on_update(
      "placement_stays_with_its_household",
      "placement",
      """
        (new.id, new.household_id) = (old.id, old.household_id) and (
          new.ownership_id = old.ownership_id or not exists (
            select 1 from ownership was
            where was.household_id = new.household_id and was.id = old.ownership_id and not exists (
              select 1 from ownership held
              where held.household_id = new.household_id and held.id = new.ownership_id
                and held.device_id = was.device_id and held.starts_at <= new.starts_at
                and new.starts_at < coalesce(held.ends_at, timestamptz 'infinity'))))
        """,
    ),
    // One that's gone was joined to another. This is a rule of its own because one that read both
    // tables would have all sales take turns to commit.
    db_rules.on_update(
      "placement_follows_its_join",
      "placement",
      """
        new.ownership_id = old.ownership_id or not exists (
          select 1 from repair, json_to_recordset(repair.before) as was (id bigint)
          where repair.id = (select max(id) from repair) and repair.kind = 'ownership'
            and was.id = old.ownership_id and not exists (
              select 1 from json_to_recordset(repair.after) as made (id bigint)
              where made.id in (old.ownership_id, new.ownership_id)))
        """,
    ),
    db_rules.drop("placement_stays_with_its_owner"),
    // This does for the stored placements what `handovers.gather_placements` does from now on.
    db.step(
      "gather_placements",
      """
        create temporary table dated on commit drop as
          select put.*, held.id as held_id, first_value(put.id) over (
            partition by held.id, put.starts_at order by was.starts_at desc) as kept_id
          from placement put
          join ownership was on was.id = put.ownership_id
          join ownership held on held.device_id = was.device_id and held.household_id = was.household_id
            and held.starts_at <= put.starts_at and (held.ends_at is null or put.starts_at < held.ends_at);
        insert into lost_placement (id, replaced_by, household_id, ownership_id, room_id, starts_at)
          select id, kept_id, household_id, ownership_id, room_id, starts_at from dated where id <> kept_id;
        delete from placement using dated where placement.id = dated.id and dated.id <> kept_id;
        update placement set ownership_id = held_id from dated
          where placement.id = dated.id and dated.ownership_id <> held_id
        """,
    ),
  ]
}
