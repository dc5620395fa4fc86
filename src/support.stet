// Support staff look up recorded dates, and repair those that are mistaken.
import error
import json { Json }
import sql { Row }
import uuid { Uuid }
import server/db { Page, Tx }
import server/http { Staff }
import server/row
import server/verbs { Verbs }
import ./access
import ./dates { WholeMinute }
import ./devices { Ownership }
import ./handovers
import ./limits { Paging }
import ./main_sensors { MainSensor }
import ./placements { Placement }
import ./support_log { Reason, log_repair }

pub fn add_routes(edit router: http.Router<Text>) {
  router.read("GET /support/devices", find_device)
  router.read("GET /support/devices/:device_id/ownerships", list_ownerships)
  router.change("PATCH /support/ownerships/:id", repair_ownership)
  router.read("GET /support/devices/:device_id/placements", list_placements)
  router.change("PATCH /support/placements/:id", repair_placement)
  router.read("GET /support/rooms/:room_id/main-sensors", list_main_sensors)
  router.change("PATCH /support/main-sensors/:id", repair_main_sensor)
}

data NewDate is Json { starts_at: WholeMinute, reason: Reason }

// ## Devices

data Search is http.Query { serial: Text }
data Found is Json, Row { id: Uuid, serial: Text }

fn find_device(staff: Staff<Text>, search: Search, paging: Paging) -> Page<Found> {
  db.page<Found>(access.known_devices(staff).where("serial = {search.serial}"), "id", paging.page())
}

// ## Ownerships

fn list_ownerships(staff: Staff<Text>, device_id: Uuid, paging: Paging) -> Page<Ownership> {
  rows = access.all_ownerships(staff).where("device_id = {device_id}")
  db.page<Ownership>(rows, "starts_at, id", paging.page())
}

fn repair_ownership(staff: Staff<Text>, edit tx: Tx, id: Int, new: NewDate) -> Ownership {
  rows = access.all_ownerships(staff)
  bought = error.found(tx.find<Ownership>(rows, id))
  sold = tx.one<Ownership>(
    "select * from {rows} where device_id = {bought.device_id} and ends_at = {bought.starts_at}"
  )
  dates.check_has_happened(new.starts_at, Clock.now())
  is_too_early = sold is some(earlier) and new.starts_at <= earlier.starts_at
  is_too_late = bought.ends_at is some(end) and new.starts_at >= end
  if is_too_early or is_too_late {
    fail error.conflict("That would change the order of the device's owners.", code: "out_of_order")
  }

  entry = log_repair(staff, edit tx, :ownership, new.reason, id, bought.starts_at, new.starts_at)
  handovers.move_start(staff, edit tx, sold, bought, new.starts_at, entry)
  Ownership { ..bought, starts_at: new.starts_at }
}

// ## Placements and main sensors
// Each may move past the others, since it simply lasts until whichever is next.

pub fn minute_taken() -> error.Error {
  error.conflict("Another one starts in that minute.", code: "minute_taken")
}

// Unlike `devices.ownerships_of`, this gives no 404 if there are none. Nothing is hidden from
// staff, and a choice of main sensor outlasts its household's loss of the device.
fn ownerships_for_repair(
  staff: Staff<Text>,
  edit tx: Tx,
  household_id: Uuid,
  device_id: Uuid,
) -> List<Ownership> {
  tx.all<Ownership>("""
    select * from {access.all_ownerships(staff)}
    where device_id = {device_id} and household_id = {household_id}
    """)
}

fn list_placements(staff: Staff<Text>, device_id: Uuid, paging: Paging) -> Page<Placement> {
  ownerships = access.all_ownerships(staff).where("device_id = {device_id}")
  rows = access.all_placements(staff).where(
    "(household_id, ownership_id) in (select ownership.household_id, ownership.id from {ownerships})"
  )
  db.page<Placement>(rows, "starts_at, id", paging.page())
}

fn repair_placement(staff: Staff<Text>, edit tx: Tx, id: Int, new: NewDate) -> Placement {
  rows = access.all_placements(staff)
  placement = error.found(tx.find<Placement>(rows, id))
  dates.check_has_happened(new.starts_at, Clock.now())
  was = row.required(tx.find<Ownership>(access.all_ownerships(staff), placement.ownership_id))
  theirs = ownerships_for_repair(staff, edit tx, was.household_id, was.device_id)
  ownership = devices.ownership_at(theirs, new.starts_at)
  rival = tx.one<Int>("""
    select id from {rows} where household_id = {ownership.household_id}
      and ownership_id = {ownership.id} and starts_at = {new.starts_at} and id <> {id}
    """)
  if rival is not none { fail minute_taken() }

  tx.must_change(
    "update {rows} set ownership_id = {ownership.id}, starts_at = {new.starts_at} where id = {id}"
  )
  _ = log_repair(staff, edit tx, :placement, new.reason, id, placement.starts_at, new.starts_at)
  Placement { ..placement, ownership_id: ownership.id, starts_at: new.starts_at }
}

fn list_main_sensors(staff: Staff<Text>, room_id: Int, paging: Paging) -> Page<MainSensor> {
  rows = access.all_main_sensors(staff).where("room_id = {room_id}")
  db.page<MainSensor>(rows, "starts_at, id", paging.page())
}

data HouseholdsMainSensor is Row { household_id: Uuid, choice: MainSensor }

fn repair_main_sensor(staff: Staff<Text>, edit tx: Tx, id: Int, new: NewDate) -> MainSensor {
  rows = access.all_main_sensors(staff)
  HouseholdsMainSensor { household_id, choice } =
    error.found(tx.find<HouseholdsMainSensor>(rows, id))
  dates.check_has_happened(new.starts_at, Clock.now())
  if choice.device_id is some(device_id) {
    theirs = ownerships_for_repair(staff, edit tx, household_id, device_id)
    _ = devices.ownership_at(theirs, new.starts_at)
  }

  rival = tx.one<Int>("""
    select id from {rows} where room_id = {choice.room_id} and starts_at = {new.starts_at} and id <> {id}
    """)
  if rival is not none { fail minute_taken() }

  tx.must_change("update {rows} set starts_at = {new.starts_at} where id = {id}")
  _ = log_repair(staff, edit tx, :main_sensor, new.reason, id, choice.starts_at, new.starts_at)
  MainSensor { ..choice, starts_at: new.starts_at }
}
