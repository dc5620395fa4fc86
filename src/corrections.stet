// Support staff cancel mistaken records, and correct who owned a device. A correction leaves just
// the records that still stand, so nothing that reads them has to know of it.
import error
import json { Json }
import sql
import server/db { Tx }
import server/http { Created, Staff }
import server/row
import server/verbs { Verbs }
import ./access { Placements }
import ./main_sensors { MainSensor }
import ./placements { Placement }
import ./support { Action, Kind, Reason, Repair }

pub fn add_routes(edit router: http.Router<Text>) {
  router.change("POST /support/placements/:id/cancel", cancel_placement)
  router.change("POST /support/main-sensors/:id/cancel", cancel_main_sensor)
}

data Cancellation is Json { reason: Reason }

fn log_correction<T: Json>(
  staff: Staff<Text>,
  edit tx: Tx,
  action: Action,
  kind: Kind,
  reason: Str,
  before: [T],
  after: [T],
) -> Repair {
  row.required(tx.execute_one<Repair>("""
    insert into {access.repairs(staff)} (action, kind, reason, made_by, before, after)
    values (
      {action}, {kind}, {reason}, {staff.id},
      {json.encode(before)}::text::json, {json.encode(after)}::text::json)
    returning *
    """))
}

// ## Placements and main sensors

// Deletes these placements, and keeps a copy of each beside the entry.
fn lose_placements(staff: Staff<Text>, edit tx: Tx, entry: Repair, which: sql.Where<Placements>) {
  rows = access.all_placements(staff).where(which)
  tx.execute("""
    insert into {access.lost_placements(staff)}
      (id, repair_id, household_id, ownership_id, room_id, starts_at)
    select id, {entry.id}, household_id, ownership_id, room_id, starts_at from {rows}
    """)
  tx.execute("delete from {rows}")
}

fn cancel_placement(
  staff: Staff<Text>,
  edit tx: Tx,
  id: Int,
  why: Cancellation,
) -> Created<Repair> {
  placement = error.found(tx.find<Placement>(access.all_placements(staff), id))
  entry = log_correction(staff, edit tx, :cancel, :placement, why.reason, [placement], [])
  lose_placements(staff, edit tx, entry, "id = {id}")
  Created(entry)
}

fn cancel_main_sensor(
  staff: Staff<Text>,
  edit tx: Tx,
  id: Int,
  why: Cancellation,
) -> Created<Repair> {
  rows = access.all_main_sensors(staff)
  choice = error.found(tx.find<MainSensor>(rows, id))
  tx.must_change("delete from {rows} where id = {id}")
  Created(log_correction(staff, edit tx, :cancel, :main_sensor, why.reason, [choice], []))
}
