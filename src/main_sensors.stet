// Which device a room prefers. Each choice is dated and lasts until the next, so replacing a main
// sensor leaves the room's earlier history as it was.
import error
import json { Json }
import sql { Row }
import uuid { Uuid }
import server/db { Page, Tx }
import server/http { Created }
import server/row
import server/verbs { Verbs }
import ./access { Household }
import ./dates { WholeMinute }
import ./devices
import ./limits { Paging }
import ./rooms

pub fn add_routes(edit router: http.Router<Text>) {
  router.change("POST /rooms/:room_id/main-sensors", choose)
  router.query("GET /rooms/:room_id/main-sensors", list_main_sensors)
}

pub data MainSensor is Row { id: Int, room_id: Int, device_id: Uuid?, starts_at: Moment }
pub MainSensor is Json { writes_null = true }

// A null device leaves the room with no main sensor.
data NewMainSensor is Json { device_id: Uuid??, starts_at: WholeMinute }

// A second choice for the same minute replaces the first.
fn choose(home: Household, edit tx: Tx, room_id: Int, new: NewMainSensor) -> Created<MainSensor> {
  device_id = error.check_field("device_id", new.device_id, "is needed, though it may be null")
  dates.check_has_happened(new.starts_at, Clock.now())
  _ = rooms.find(home, edit tx, room_id)
  if device_id is some(id) {
    _ = devices.ownership_at(devices.ownerships_of(home, edit tx, id), new.starts_at)
  }

  rows = access.own_main_sensors(home)
  used = row.required(
    tx.one<Int>(
      "select count(*) from {rows} where room_id = {room_id} and starts_at <> {new.starts_at}"
    )
  )
  limits.check_quota(used, limits.main_sensors_per_room)
  Created(row.required(tx.execute_one<MainSensor>("""
    insert into {rows} (room_id, device_id, starts_at)
    values ({room_id}, {device_id}, {new.starts_at})
    on conflict (household_id, room_id, starts_at) do update set device_id = excluded.device_id
    returning *
    """)))
}

fn list_main_sensors(
  home: Household,
  edit tx: Tx,
  room_id: Int,
  paging: Paging,
) -> Page<MainSensor> {
  _ = rooms.find(home, edit tx, room_id)
  rows = access.own_main_sensors(home).where("room_id = {room_id}")
  tx.page<MainSensor>(rows, "starts_at, id", paging.page())
}
