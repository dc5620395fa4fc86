// The rules that the database checks today, before each commit, by the table that they guard. Each
// is a step in database.stet, so it can't be edited. To change one, add its successor here, drop it
// in a new step, and move it to dropped_rules.stet.
//
// Several go by the log's latest entry, so that an earlier one can't excuse a later change.
import server/db_rules

// ## Ownerships

// So a device's ownerships never overlap, and leave no time between them.
pub const ownership_ends_as_next_starts = db_rules.always(
  "ownership_ends_as_next_starts",
  "ownership",
  """
    ends_at is not distinct from (
      select min(later.starts_at) from ownership later
      where later.device_id = ownership.device_id and later.starts_at > ownership.starts_at)
    """,
)

// A date only changes as its record's latest entry in the log says. An earlier entry won't do, or a
// repair that was undone could be made again with no trace.
pub const ownership_start_is_logged = db_rules.on_update(
  "ownership_start_is_logged",
  "ownership",
  """
    new.starts_at = old.starts_at or exists (
      select 1 from repair
      where repair.old_starts_at = old.starts_at and repair.new_starts_at = new.starts_at
        and repair.id = (
          select max(entry.id) from repair entry
          where entry.kind = 'ownership' and entry.record_id = new.id))
    """,
)

// A sale sets the seller's end, and a repair of the buyer's start moves it. Any other change to the
// end, and any to the owner, is a correction.
pub const ownership_change_is_logged = db_rules.on_update(
  "ownership_change_is_logged",
  "ownership",
  """
    (new.id, new.device_id) = (old.id, old.device_id) and (
      new.household_id = old.household_id and (
        old.ends_at is null or new.ends_at = old.ends_at or exists (
          select 1 from ownership bought, repair
          where bought.device_id = new.device_id and bought.starts_at = new.ends_at
            and repair.kind = 'ownership' and repair.record_id = bought.id
            and repair.old_starts_at = old.ends_at and repair.new_starts_at = new.ends_at))
      or exists (
        select 1 from repair,
          json_to_recordset(repair.before) as was (id bigint, household_id uuid, ends_at timestamptz),
          json_to_recordset(repair.after) as made (id bigint, household_id uuid, ends_at timestamptz)
        where repair.id = (select max(id) from repair) and repair.kind = 'ownership'
          and (was.id, was.household_id, was.ends_at)
            is not distinct from (old.id, old.household_id, old.ends_at)
          and (made.id, made.household_id, made.ends_at)
            is not distinct from (new.id, new.household_id, new.ends_at)))
    """,
)

// One is only deleted by a correction whose entry keeps it as it was.
pub const ownership_loss_is_logged = db_rules.on_delete(
  "ownership_loss_is_logged",
  "ownership",
  """
    exists (
      select 1 from repair, json_to_recordset(repair.before)
        as was (id bigint, household_id uuid, starts_at timestamptz, ends_at timestamptz)
      where repair.id = (select max(id) from repair) and repair.kind = 'ownership'
        and (was.id, was.household_id, was.starts_at, was.ends_at)
          is not distinct from (old.id, old.household_id, old.starts_at, old.ends_at))
    """,
)

// ## Placements

// Its date only changes as its latest entry in the log says.
pub const placement_start_is_logged = db_rules.on_update(
  "placement_start_is_logged",
  "placement",
  """
    new.starts_at = old.starts_at or exists (
      select 1 from repair
      where repair.old_starts_at = old.starts_at and repair.new_starts_at = new.starts_at
        and repair.id = (
          select max(entry.id) from repair entry
          where entry.kind = 'placement' and entry.record_id = new.id))
    """,
)

// Nobody inherits a placement. Unless its ownership is gone, it only passes to the one that has the
// device at its date.
pub const placement_stays_with_its_household = db_rules.on_update(
  "placement_stays_with_its_household",
  "placement",
  """
    (new.id, new.household_id) = (old.id, old.household_id) and (
      new.ownership_id = old.ownership_id or not exists (
        select 1 from ownership was
        where was.household_id = new.household_id and was.id = old.ownership_id and not exists (
          select 1 from ownership held
          where held.household_id = new.household_id and held.id = new.ownership_id
            and held.device_id = was.device_id and held.starts_at <= new.starts_at
            and new.starts_at < coalesce(held.ends_at, timestamptz 'infinity'))))
    """,
)

// An ownership that's gone was joined to another, which has its placements. This is a rule of its
// own because one that read both tables would have all sales take turns to commit.
pub const placement_follows_its_join = db_rules.on_update(
  "placement_follows_its_join",
  "placement",
  """
    new.ownership_id = old.ownership_id or not exists (
      select 1 from repair, json_to_recordset(repair.before) as was (id bigint)
      where repair.id = (select max(id) from repair) and repair.kind = 'ownership'
        and was.id = old.ownership_id and not exists (
          select 1 from json_to_recordset(repair.after) as made (id bigint)
          where made.id in (old.ownership_id, new.ownership_id)))
    """,
)

// One is only deleted if `lost_placement` has a copy, for the log's latest entry or for none.
pub const placement_loss_is_kept = db_rules.on_delete(
  "placement_loss_is_kept",
  "placement",
  """
    exists (
      select 1 from lost_placement lost
      where lost.id = old.id
        and (lost.repair_id is null or lost.repair_id = (select max(id) from repair))
        and (lost.household_id, lost.ownership_id, lost.room_id, lost.starts_at)
          is not distinct from (old.household_id, old.ownership_id, old.room_id, old.starts_at))
    """,
)

// ## Lost placements

// A copy names an entry in the log, or the placement that took its minute. Only the id is compared
// by `=`, or stale statistics could have Postgres search by household.
pub const lost_placement_has_a_cause = db_rules.on_insert(
  "lost_placement_has_a_cause",
  "lost_placement",
  """
    new.repair_id is not null or exists (
      select 1 from placement kept
      where kept.id = new.replaced_by and (kept.household_id, kept.starts_at)
        is not distinct from (new.household_id, new.starts_at))
    """,
)

pub const lost_placement_is_final =
  db_rules.on_update("lost_placement_is_final", "lost_placement", "false")

pub const lost_placement_is_kept =
  db_rules.on_delete("lost_placement_is_kept", "lost_placement", "false")

// ## Main sensors

// Its date only changes as its latest entry in the log says.
pub const main_sensor_start_is_logged = db_rules.on_update(
  "main_sensor_start_is_logged",
  "main_sensor",
  """
    new.starts_at = old.starts_at or exists (
      select 1 from repair
      where repair.old_starts_at = old.starts_at and repair.new_starts_at = new.starts_at
        and repair.id = (
          select max(entry.id) from repair entry
          where entry.kind = 'main_sensor' and entry.record_id = new.id))
    """,
)

pub const main_sensor_is_the_same = db_rules.on_update(
  "main_sensor_is_the_same",
  "main_sensor",
  "(new.id, new.room_id) = (old.id, old.room_id)",
)

// One is only deleted by a correction whose entry keeps it as it was.
pub const main_sensor_loss_is_logged = db_rules.on_delete(
  "main_sensor_loss_is_logged",
  "main_sensor",
  """
    exists (
      select 1 from repair, json_to_recordset(repair.before)
        as was (id bigint, room_id bigint, device_id uuid, starts_at timestamptz)
      where repair.id = (select max(id) from repair) and repair.kind = 'main_sensor'
        and (was.id, was.room_id, was.device_id, was.starts_at)
          is not distinct from (old.id, old.room_id, old.device_id, old.starts_at))
    """,
)

// ## Readings

pub const reading_is_final = db_rules.on_update("reading_is_final", "reading", "false")

// ## The log

// Every entry has a reason, and names a member of support or the operator.
pub const repair_is_by_staff = db_rules.on_insert(
  "repair_is_by_staff",
  "repair",
  """
    new.reason <> '' and (new.made_by = 'operator' or exists (
      select 1 from account
      where id = nullif(new.made_by, 'operator')::uuid and role = 'support'))
    """,
)

// So a repair's entry can't be written ahead of its change.
pub const move_was_made = db_rules.on_insert(
  "move_was_made",
  "repair",
  """
    new.action <> 'move' or new.new_starts_at = case new.kind
      when 'ownership' then (select starts_at from ownership where id = new.record_id)
      when 'placement' then (select starts_at from placement where id = new.record_id)
      when 'main_sensor' then (select starts_at from main_sensor where id = new.record_id)
    end
    """,
)

// Nor can a correction's. This checks the entry's first record. That's found by a column, and not
// through the JSON, or all households' placements would have to take turns to commit.
pub const correction_was_made = db_rules.on_insert(
  "correction_was_made",
  "repair",
  """
    new.action = 'move' or case new.kind
      when 'ownership' then exists (
        select 1 from ownership,
          json_to_record(new.after -> 0) as made (id bigint, household_id uuid, ends_at timestamptz)
        where ownership.id = new.first_id
          and (ownership.id, ownership.household_id, ownership.ends_at)
            is not distinct from (made.id, made.household_id, made.ends_at))
      when 'placement' then not exists (select 1 from placement where id = new.first_id)
      when 'main_sensor' then not exists (select 1 from main_sensor where id = new.first_id)
    end
    """,
)

pub const repair_is_final = db_rules.on_update("repair_is_final", "repair", "false")

pub const repair_is_kept = db_rules.on_delete("repair_is_kept", "repair", "false")
