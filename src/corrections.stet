// Support staff cancel mistaken records, and correct who owned a device. A correction leaves just
// the records that still stand, so nothing that reads them has to know of it.
import error
import json { Json }
import uuid { Uuid }
import server/db { Tx }
import server/db_group
import server/http { Created, Staff }
import server/verbs { Verbs }
import ./access
import ./dates { WholeMinute }
import ./devices { Ownership }
import ./handovers
import ./main_sensors { MainSensor }
import ./owners { Around, Change }
import ./placements { Placement }
import ./support
import ./support_log { Action, Entry, Reason, log_correction }

pub fn add_routes(edit router: http.Router<Text>) {
  router.change("POST /support/ownerships/:id/cancel", cancel_ownership)
  router.change("POST /support/ownerships/:id/reassign", reassign_ownership)
  router.change("POST /support/devices/:device_id/transfers", record_sale)
  router.change("POST /support/placements/:id/cancel", cancel_placement)
  router.change("POST /support/main-sensors/:id/cancel", cancel_main_sensor)
}

data Cancellation is Json { reason: Reason }

// ## Placements and main sensors

fn cancel_placement(staff: Staff<Text>, edit tx: Tx, id: Int, why: Cancellation) -> Created<Entry> {
  placement = error.found(tx.find<Placement>(access.all_placements(staff), id))
  entry = log_correction(staff, edit tx, :cancel, :placement, why.reason, [placement], [])
  handovers.lose_placements(staff, edit tx, "id = {id}", entry.id)
  Created(entry)
}

fn cancel_main_sensor(
  staff: Staff<Text>,
  edit tx: Tx,
  id: Int,
  why: Cancellation,
) -> Created<Entry> {
  rows = access.all_main_sensors(staff)
  choice = error.found(tx.find<MainSensor>(rows, id))
  tx.must_change("delete from {rows} where id = {id}")
  Created(log_correction(staff, edit tx, :cancel, :main_sensor, why.reason, [choice], []))
}

// ## Ownerships

fn around(staff: Staff<Text>, edit tx: Tx, held: Ownership) -> Around {
  rows = access.all_ownerships(staff).where("device_id = {held.device_id}")
  Around {
    earlier: tx.one<Ownership>("select * from {rows} where ends_at = {held.starts_at}"),
    held,
    later: tx.one<Ownership>("select * from {rows} where starts_at = {held.ends_at}"),
  }
}

// Logs the change, and then makes it.
fn change_owners(
  staff: Staff<Text>,
  edit tx: Tx,
  action: Action,
  reason: Str,
  change: Change,
) -> Entry {
  entry = log_correction(staff, edit tx, action, :ownership, reason, change.before, change.after)
  handovers.correct(staff, edit tx, change, entry.id)
  entry
}

fn cancel_ownership(staff: Staff<Text>, edit tx: Tx, id: Int, why: Cancellation) -> Created<Entry> {
  held = error.found(tx.find<Ownership>(access.all_ownerships(staff), id))
  near = around(staff, edit tx, held)
  seller = near.earlier
    else fail error.conflict("Nobody owned the device before that.", code: "first_owner")
  Created(change_owners(staff, edit tx, :cancel, why.reason, near.given_to(seller.household_id)))
}

fn same_owner() -> error.Error {
  error.conflict("That household owned the device then.", code: "same_owner")
}

data Reassignment is Json { household_id: Uuid, reason: Reason }

fn reassign_ownership(
  staff: Staff<Text>,
  edit tx: Tx,
  id: Int,
  new: Reassignment,
) -> Created<Entry> {
  held = error.found(tx.find<Ownership>(access.all_ownerships(staff), id))
  devices.check_is_household(edit tx, new.household_id)
  if new.household_id == held.household_id { fail same_owner() }
  change = around(staff, edit tx, held).given_to(new.household_id)
  Created(change_owners(staff, edit tx, :reassign, new.reason, change))
}

data MissedSale is Json { household_id: Uuid, starts_at: WholeMinute, reason: Reason }

fn record_sale(
  staff: Staff<Text>,
  edit tx: Tx,
  device_id: Uuid,
  new: MissedSale,
) -> Created<Entry> {
  _ = error.found(
    tx.one<Uuid>("select id from {access.known_devices(staff)} where id = {device_id}")
  )
  dates.check_has_happened(new.starts_at, Clock.now())
  devices.check_is_household(edit tx, new.household_id)
  held = tx.one<Ownership>("""
    select * from {access.all_ownerships(staff)}
    where device_id = {device_id} and starts_at <= {new.starts_at} order by starts_at desc limit 1
    """)
    else fail error.conflict("That's before the device's first owner.", code: "out_of_order")
  if held.starts_at == new.starts_at { fail support.minute_taken() }
  if held.household_id == new.household_id { fail same_owner() }

  id = db_group.next_id(edit tx, "ownership (id)")
  change = around(staff, edit tx, held).sold_to(new.household_id, new.starts_at, id)
  Created(change_owners(staff, edit tx, :record, new.reason, change))
}
