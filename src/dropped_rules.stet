// None of these rules is in force. They're kept because a step that has run can't be edited or
// removed, and a later step in database.stet drops each. Their successors are in
// database_rules.stet.
import server/db_rules

// Replaced by `ownership_change_is_logged`.
pub const ownership_end_is_logged = db_rules.on_update(
  "ownership_end_is_logged",
  "ownership",
  """
    old.ends_at is null or new.ends_at = old.ends_at or exists (
      select 1 from ownership bought, repair
      where bought.device_id = new.device_id and bought.starts_at = new.ends_at
        and repair.kind = 'ownership' and repair.record_id = bought.id
        and repair.old_starts_at = old.ends_at and repair.new_starts_at = new.ends_at)
    """,
)

// Replaced by `move_was_made`.
pub const repair_was_made = db_rules.on_insert(
  "repair_was_made",
  "repair",
  """
    new.new_starts_at = case new.kind
      when 'ownership' then (select starts_at from ownership where id = new.record_id)
      when 'placement' then (select starts_at from placement where id = new.record_id)
      when 'main_sensor' then (select starts_at from main_sensor where id = new.record_id)
    end
    """,
)

// Replaced by `ownership_loss_is_logged`.
pub const ownership_is_kept = db_rules.on_delete("ownership_is_kept", "ownership", "false")

// Replaced by `placement_loss_is_logged`, and then by `placement_loss_is_kept`.
pub const placement_is_kept = db_rules.on_delete("placement_is_kept", "placement", "false")

// Replaced by `main_sensor_loss_is_logged`.
pub const main_sensor_is_kept = db_rules.on_delete("main_sensor_is_kept", "main_sensor", "false")

// Replaced by `ownership_change_is_logged`.
pub const ownership_is_the_same = db_rules.on_update(
  "ownership_is_the_same",
  "ownership",
  "(new.id, new.device_id, new.household_id) = (old.id, old.device_id, old.household_id)",
)

// Replaced by `placement_stays_with_its_owner`, which was then replaced in turn.
pub const placement_is_the_same = db_rules.on_update(
  "placement_is_the_same",
  "placement",
  "(new.id, new.ownership_id) = (old.id, old.ownership_id)",
)

// Replaced by `placement_loss_is_kept`.
pub const placement_loss_is_logged = db_rules.on_delete(
  "placement_loss_is_logged",
  "placement",
  """
    exists (
      select 1 from lost_placement lost
      where lost.id = old.id and lost.repair_id = (select max(id) from repair)
        and (lost.household_id, lost.ownership_id, lost.room_id, lost.starts_at)
          is not distinct from (old.household_id, old.ownership_id, old.room_id, old.starts_at))
    """,
)

// Replaced by `placement_stays_with_its_household` and `placement_follows_its_join`.
pub const placement_stays_with_its_owner = db_rules.on_update(
  "placement_stays_with_its_owner",
  "placement",
  """
    (new.id, new.household_id) = (old.id, old.household_id) and (
      new.ownership_id = old.ownership_id or exists (
        select 1 from repair,
          json_to_recordset(repair.before) as was (id bigint),
          json_to_recordset(repair.after) as made (id bigint)
        where repair.id = (select max(id) from repair) and repair.kind = 'ownership'
          and was.id = old.ownership_id and made.id = new.ownership_id))
    """,
)
