// A household's rooms, each with its comfort range.
import error
import json { Json }
import sql { Row }
import server/db { Page, Tx }
import server/http { Created }
import server/row
import server/row_ids { Id }
import server/verbs { Verbs }
import ./access { Household, Rooms }
import ./accounts { Name }
import ./limits { Paging }
import ./units { Celsius }

pub fn add_routes(edit router: http.Router<Text>) {
  router.read("GET /rooms", list_rooms)
  router.change("POST /rooms", add_room)
  router.change("PATCH /rooms/:room_id", change_room)
}

pub data Room is Json, Row {
  id: Id<Rooms>,
  name: Name,
  comfort_low: Celsius,
  comfort_high: Celsius,
}

// Another household's room gets 404, as if it didn't exist.
pub fn find(home: Household, edit tx: Tx, room_id: Int) -> Room {
  error.found(tx.find<Room>(access.own_rooms(home), room_id))
}

data Listed is Row { ordinal: Int, room: Room }

fn list_rooms(home: Household, paging: Paging) -> Page<Room> {
  page = db.page<Listed>(access.own_rooms(home), "ordinal, id", paging.page())
  Page { items: page.items.map(each => each.room), next: page.next }
}

data Settings is Json { name: Name, comfort_low: Celsius = 18, comfort_high: Celsius = 24 }

fn Settings.check_range(self) {
  error.check(@comfort_low <= @comfort_high, "comfort_low can't be above comfort_high.")
}

fn add_room(home: Household, edit tx: Tx, new: Settings) -> Created<Room> {
  new.check_range()
  rooms = access.own_rooms(home)
  used = row.required(tx.one<Int>("select count(*) from {rooms}"))
  limits.check_quota(used, limits.rooms_per_household)
  Created(row.required(tx.execute_one<Room>("""
    insert into {rooms} (name, comfort_low, comfort_high, ordinal)
    values ({new.name}, {new.comfort_low}, {new.comfort_high}, {used}) returning *
    """)))
}

fn change_room(home: Household, edit tx: Tx, room_id: Int, patch: http.Patch<Settings>) -> Room {
  room = find(home, edit tx, room_id)
  new = patch.applied_to(Settings {
    name: room.name,
    comfort_low: room.comfort_low,
    comfort_high: room.comfort_high,
  })

  new.check_range()
  row.required(tx.execute_one<Room>("""
    update {access.own_rooms(home)}
    set name = {new.name}, comfort_low = {new.comfort_low}, comfort_high = {new.comfort_high}
    where id = {room_id} returning *
    """))
}
