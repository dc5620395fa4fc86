// Which room a device was in. Each placement lasts until the next, or until the device is sold, so
// no two can overlap.
import error
import json { Json }
import sql { Row }
import uuid { Uuid }
import server/db { Page, Tx }
import server/http { Created }
import server/row
import server/verbs { Verbs }
import ./access { Household }
import ./dates { WholeMinute }
import ./devices
import ./limits { Paging }
import ./rooms

pub fn add_routes(edit router: http.Router<Text>) {
  router.change("POST /devices/:device_id/placements", place)
  router.query("GET /devices/:device_id/placements", list_placements)
}

pub data Placement is Row { id: Int, ownership_id: Int, room_id: Int?, starts_at: Moment }
pub Placement is Json { writes_null = true }

// A null room takes the device out of use, so leaving the field out mustn't mean that.
data NewPlacement is Json { room_id: Int??, starts_at: WholeMinute }

// A second placement for the same minute replaces the first.
fn place(home: Household, edit tx: Tx, device_id: Uuid, new: NewPlacement) -> Created<Placement> {
  room_id = error.check_field("room_id", new.room_id, "is needed, though it may be null")
  dates.check_has_happened(new.starts_at, Clock.now())
  ownerships = devices.ownerships_of(home, edit tx, device_id)
  ownership = devices.ownership_at(ownerships, new.starts_at)
  if room_id is some(id) { _ = rooms.find(home, edit tx, id) }

  placements = access.own_placements(home)

  // Joined ownerships can be over the quota, so a replacement isn't counted at all.
  used = tx.one<Int>("""
    select count(*) from {placements} where ownership_id = {ownership.id}
    having count(*) filter (where starts_at = {new.starts_at}) = 0
    """)
  if used is some(count) { limits.check_quota(count, limits.placements_per_ownership) }
  Created(row.required(tx.execute_one<Placement>("""
    insert into {placements} (ownership_id, room_id, starts_at)
    values ({ownership.id}, {room_id}, {new.starts_at})
    on conflict (household_id, ownership_id, starts_at) do update set room_id = excluded.room_id
    returning *
    """)))
}

fn list_placements(
  home: Household,
  edit tx: Tx,
  device_id: Uuid,
  paging: Paging,
) -> Page<Placement> {
  ids = devices.ownerships_of(home, edit tx, device_id).map(each => each.id)
  rows = access.own_placements(home).where("ownership_id = any({ids})")
  tx.page<Placement>(rows, "starts_at, id", paging.page())
}
