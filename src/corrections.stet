// Support staff cancel mistaken records, and correct who owned a device. A correction leaves just
// the records that still stand, so nothing that reads them has to know of it.
import error
import json { Json }
import sql
import uuid { Uuid }
import server/db { Tx }
import server/db_group
import server/http { Created, Staff }
import server/row
import server/verbs { Verbs }
import ./access { Placements }
import ./dates { WholeMinute }
import ./devices { Ownership }
import ./main_sensors { MainSensor }
import ./owners { Around, Change }
import ./placements { Placement }
import ./support { Action, Kind, Reason, Repair }

pub fn add_routes(edit router: http.Router<Text>) {
  router.change("POST /support/ownerships/:id/cancel", cancel_ownership)
  router.change("POST /support/ownerships/:id/reassign", reassign_ownership)
  router.change("POST /support/devices/:device_id/transfers", record_sale)
  router.change("POST /support/placements/:id/cancel", cancel_placement)
  router.change("POST /support/main-sensors/:id/cancel", cancel_main_sensor)
}

data Cancellation is Json { reason: Reason }

fn log_correction<T: Json>(
  staff: Staff<Text>,
  edit tx: Tx,
  action: Action,
  kind: Kind,
  reason: Str,
  before: [T],
  after: [T],
) -> Repair {
  (was, now) = (json.encode(before), json.encode(after))
  row.required(tx.execute_one<Repair>("""
    insert into {access.repairs(staff)} (action, kind, reason, made_by, before, after, first_id)
    values (
      {action}, {kind}, {reason}, {staff.id}, {was}::text::json, {now}::text::json,
      ({was}::text::json -> 0 ->> 'id')::bigint)
    returning *
    """))
}

// ## Placements and main sensors

// Deletes these placements, and keeps a copy of each beside the entry.
fn lose_placements(staff: Staff<Text>, edit tx: Tx, entry: Repair, which: sql.Where<Placements>) {
  rows = access.all_placements(staff).where(which)
  tx.execute("""
    insert into {access.lost_placements(staff)}
      (id, repair_id, household_id, ownership_id, room_id, starts_at)
    select id, {entry.id}, household_id, ownership_id, room_id, starts_at from {rows}
    """)
  tx.execute("delete from {rows}")
}

fn cancel_placement(
  staff: Staff<Text>,
  edit tx: Tx,
  id: Int,
  why: Cancellation,
) -> Created<Repair> {
  placement = error.found(tx.find<Placement>(access.all_placements(staff), id))
  entry = log_correction(staff, edit tx, :cancel, :placement, why.reason, [placement], [])
  lose_placements(staff, edit tx, entry, "id = {id}")
  Created(entry)
}

fn cancel_main_sensor(
  staff: Staff<Text>,
  edit tx: Tx,
  id: Int,
  why: Cancellation,
) -> Created<Repair> {
  rows = access.all_main_sensors(staff)
  choice = error.found(tx.find<MainSensor>(rows, id))
  tx.must_change("delete from {rows} where id = {id}")
  Created(log_correction(staff, edit tx, :cancel, :main_sensor, why.reason, [choice], []))
}

// ## Ownerships

fn around(staff: Staff<Text>, edit tx: Tx, held: Ownership) -> Around {
  rows = access.all_ownerships(staff).where("device_id = {held.device_id}")
  Around {
    earlier: tx.one<Ownership>("select * from {rows} where ends_at = {held.starts_at}"),
    held,
    later: tx.one<Ownership>("select * from {rows} where starts_at = {held.ends_at}"),
  }
}

// Logs the change, and then makes it.
fn change_owners(
  staff: Staff<Text>,
  edit tx: Tx,
  action: Action,
  reason: Str,
  change: Change,
) -> Repair {
  entry = log_correction(staff, edit tx, action, :ownership, reason, change.before, change.after)
  rows = access.all_ownerships(staff)
  added = change.after.filter(each => not change.before.any(was => was.id == each.id))
  _ = tx.insert_all(rows, added)
  for was in change.before {
    pass_on_placements(staff, edit tx, entry, was, change.heir_of(was))
    if change.after.first_where(each => each.id == was.id) is some(now) {
      tx.must_change("""
        update {rows} set household_id = {now.household_id}, ends_at = {now.ends_at} where id = {now.id}
        """)
    } else {
      tx.must_change("delete from {rows} where id = {was.id}")
    }
  }

  for now in change.after { access.gather_placements(edit tx, now, entry.id) }
  entry
}

// The heir starts no later than `was`, so it's the heir's placement that goes if they share a
// minute.
fn pass_on_placements(staff: Staff<Text>, edit tx: Tx, entry: Repair, was: Ownership, heir: Int?) {
  its_own: sql.Where<Placements> = "household_id = {was.household_id} and ownership_id = {was.id}"
  heir_id = heir else return lose_placements(staff, edit tx, entry, its_own)
  if heir_id == was.id { return }

  // This groups them in one pass. With a join, or a lookup for each, stale statistics can have
  // Postgres scan all of the household's placements for every one.
  both = access.all_placements(staff)
    .where("household_id = {was.household_id} and ownership_id in ({heir_id}, {was.id})")
  lose_placements(staff, edit tx, entry, """
    id = any(array(
      select min(put.id) filter (where put.ownership_id = {heir_id}) from {both} put
      group by put.starts_at having count(*) = 2))
    """)
  tx.execute("update {access.all_placements(staff).where(its_own)} set ownership_id = {heir_id}")
}

fn cancel_ownership(
  staff: Staff<Text>,
  edit tx: Tx,
  id: Int,
  why: Cancellation,
) -> Created<Repair> {
  held = error.found(tx.find<Ownership>(access.all_ownerships(staff), id))
  near = around(staff, edit tx, held)
  seller = near.earlier
    else fail error.conflict("Nobody owned the device before that.", code: "first_owner")
  Created(change_owners(staff, edit tx, :cancel, why.reason, near.given_to(seller.household_id)))
}

fn same_owner() -> error.Error {
  error.conflict("That household owned the device then.", code: "same_owner")
}

data Reassignment is Json { household_id: Uuid, reason: Reason }

fn reassign_ownership(
  staff: Staff<Text>,
  edit tx: Tx,
  id: Int,
  new: Reassignment,
) -> Created<Repair> {
  held = error.found(tx.find<Ownership>(access.all_ownerships(staff), id))
  devices.check_is_household(edit tx, new.household_id)
  if new.household_id == held.household_id { fail same_owner() }
  change = around(staff, edit tx, held).given_to(new.household_id)
  Created(change_owners(staff, edit tx, :reassign, new.reason, change))
}

data MissedSale is Json { household_id: Uuid, starts_at: WholeMinute, reason: Reason }

fn record_sale(
  staff: Staff<Text>,
  edit tx: Tx,
  device_id: Uuid,
  new: MissedSale,
) -> Created<Repair> {
  _ = error.found(
    tx.one<Uuid>("select id from {access.known_devices(staff)} where id = {device_id}")
  )
  dates.check_has_happened(new.starts_at, Clock.now())
  devices.check_is_household(edit tx, new.household_id)
  held = tx.one<Ownership>("""
    select * from {access.all_ownerships(staff)}
    where device_id = {device_id} and starts_at <= {new.starts_at} order by starts_at desc limit 1
    """)
    else fail error.conflict("That's before the device's first owner.", code: "out_of_order")
  if held.starts_at == new.starts_at { fail support.minute_taken() }
  if held.household_id == new.household_id { fail same_owner() }

  id = db_group.next_id(edit tx, "ownership (id)")
  change = around(staff, edit tx, held).sold_to(new.household_id, new.starts_at, id)
  Created(change_owners(staff, edit tx, :record, new.reason, change))
}
