// Helpers for the tests that run the real server beside an empty database, on a simulated network
// and clock. The clock starts just after 2027-03-01T09:00:00Z.
import json
import keys { FakeKeys }
import sql
import time
import server/db { Schema }
import server/scenarios { Reply, TestClient, as_user }
import server/test_db
import ./database
import ./main

// ## The server and its accounts

const admin_token: Str = "the operator's token for tests"

// The test database accepts any client, so its password is empty.
pub fn fake_keys() -> FakeKeys {
  FakeKeys.with_keys([("DATABASE_URL", "".bytes), ("ADMIN_TOKEN", admin_token.bytes)])
}

pub fn with_server(scene: fn()) { test_db.run(main.main, database.Migrations.steps, scene) }

// Starts the server on an older database, which has these rows and has yet to run the step `next`.
pub fn with_upgrade(next: db.Step, inserts: [Sql], scene: fn()) {
  steps = database.Migrations.steps
  done = steps.find_where(step => step.statement() == next.statement()) else panic("it's a step")
  test_db.run(main.main, steps[..done], inserts: inserts, scene)
}

fn with_token(name: Str, token: Str) -> TestClient {
  as_user(name).with_header("authorization", "Bearer {token}")
}

pub fn operator() -> TestClient { with_token("operator", admin_token) }

pub data Account { id: Text, client: TestClient }

pub fn signed_in(name: Str, id: Str) -> Account {
  token = operator().post("/accounts/{id}/token", "").text_at("token")
  Account { id, client: with_token(name, token) }
}

fn add_account(name: Str, role: Str) -> Account {
  body = json.object().put("name", name).put("role", role).finish()
  signed_in(name, operator().post("/accounts", body).text_at("id"))
}

pub fn add_household(name: Str) -> Account { add_account(name, "household") }
pub fn add_support(name: Str) -> Account { add_account(name, "support") }

// Writes to the database behind the server's back.
pub fn run_sql(statement: Sql) {
  with db.Pool = db.new_pool(), db.Db = test_db.of_scene() {
    _ = db.execute(db.unchecked(statement))
  }
}

// ## Times

// Returns a time of day, such as "06:30", on the day that a scene starts.
pub fn at(time: Str) -> Text { "2027-03-01T{time}:00.000Z" }

// Returns the time of day that many minutes after midnight.
pub fn clock(minute: Int) -> Text { "{(minute / 60).zero_pad(2)}:{(minute % 60).zero_pad(2)}" }

// `to` is a time of day, such as "00:49:59", on the day that a scene starts.
pub fn set_clock(to: Str) {
  scenarios.move_clock((time.parse("2027-03-01T{to}Z") else panic("it's a time")) - Clock.now())
}

// ## Calls
// Each `time` is a time of day, as for `at`.

pub fn add_room(home: Account, name: Str) -> Int {
  home.client.post("/rooms", json.object().put("name", name).finish()).int_at("id")
}

// The owner has had it since midnight.
pub fn add_device(owner: Account, serial: Str, stale_after: Int = 30) -> Account {
  body = json.object()
    .put("serial", serial)
    .put("household_id", owner.id)
    .put("starts_at", at("00:00"))
    .put("stale_after_minutes", stale_after)
    .finish()
  signed_in(serial, operator().post("/devices", body).text_at("id"))
}

pub fn place(home: Account, device: Account, room: Int?, time: Str) -> Reply {
  room_id = if room is some(id) { "{id}" } else { "null" }
  body = json.object().raw("room_id", room_id).put("starts_at", at(time)).finish()
  home.client.post("/devices/{device.id}/placements", body)
}

pub fn sell(seller: Account, device: Account, buyer: Account, time: Str) -> Reply {
  body = json.object().put("household_id", buyer.id).put("starts_at", at(time)).finish()
  seller.client.post("/devices/{device.id}/transfers", body)
}

// Each reading is a JSON object, which is sent as it's written.
pub fn upload_json(device: Account, readings: [Str]) -> Reply {
  device.client.post("/readings", "\{\"readings\":[{readings.join(",")}]}")
}

// Each reading is a time of day, such as "06:30:15", and a temperature.
pub fn upload(device: Account, readings: [(Str, Str)]) -> Reply {
  items = readings.map(((time, celsius)) => {
    json.object().put("taken_at", "2027-03-01T{time}Z").raw("celsius", celsius).finish()
  })

  upload_json(device, items.map(item => item[..]))
}

// The readings are a minute apart, from midnight.
pub fn upload_in_turn(device: Account, temperatures: [Str]) -> Reply {
  times = List.filled_by(temperatures.size, minute => "{clock(minute)}:00")
  upload(device, List.filled_by(times.size, i => (times[i][..], temperatures[i])))
}

pub fn choose_main(home: Account, room: Int, device_id: Str?, time: Str) -> Reply {
  device = if device_id is some(id) { json.quote(id) } else { "null" }
  body = json.object().raw("device_id", device).put("starts_at", at(time)).finish()
  home.client.post("/rooms/{room}/main-sensors", body)
}

// `record` is a path below /support, such as "ownerships/2".
pub fn repair(staff: Account, record: Str, time: Str) -> Reply {
  body = json.object().put("starts_at", at(time)).put("reason", "wrong date").finish()
  staff.client.patch("/support/{record}", body)
}

pub fn cancel(staff: Account, record: Str) -> Reply {
  staff.client.post("/support/{record}/cancel", `{"reason":"a mistake"}`)
}

pub fn reassign(staff: Account, record: Str, home: Account) -> Reply {
  body = json.object().put("household_id", home.id).put("reason", "wrong buyer").finish()
  staff.client.post("/support/{record}/reassign", body)
}

// Returns the path of a device's nth ownership.
pub fn ownership(staff: Account, device: Account, n: Int) -> Text {
  "ownerships/{staff.client.get("/support/devices/{device.id}/ownerships").int_at("items.{n}.id")}"
}

pub fn record_sale(staff: Account, device: Account, buyer: Account, time: Str) -> Reply {
  send_missed_sale(staff, device.id, buyer.id, at(time))
}

// Sends each field as it's given, for one that's wrong or a date on another day.
pub fn send_missed_sale(
  staff: Account,
  device_id: Str,
  household_id: Str,
  starts_at: Str,
  reason: Str = "never recorded",
) -> Reply {
  body = json.object()
    .put("household_id", household_id)
    .put("starts_at", starts_at)
    .put("reason", reason)
    .finish()
  staff.client.post("/support/devices/{device_id}/transfers", body)
}

// Ann has had the device in her nursery since midnight.
pub fn with_nursery(check: fn(Account, Int, Account)) {
  with_server(() => {
    ann = add_household("ann")
    (room, device) = (add_room(ann, "Nursery"), add_device(ann, "T-1"))
    expect place(ann, device, room, "00:00").status() == 201
    check(ann, room, device)
  })
}

// ## Reading replies

// Returns "made" for a 201, and otherwise the status and the code, as in "409 same_owner".
pub fn outcome(reply: Reply) -> Text {
  if reply.status() == 201 { "made" } else { "{reply.status()} {reply.text_at("code")}" }
}

// Returns the named fields of each item of a list in a reply, with spaces between them. A text
// loses its quotes, unless it would then pass for a number.
pub fn listed(reply: Reply, list: Str, fields: [Str]) -> List<Text> {
  List.filled_by(reply.int_at("{list}.size"), i => {
    values = fields.map(field => {
      value = reply.json_at("{list}.{i}.{field}")
      bare = value.replace(`"`, "")
      if bare.to_float() is none { bare } else { value }
    })

    values.join(" ")
  })
}

// Returns the temperatures in a household's list of the device's readings.
pub fn seen(home: Account, device: Account) -> Text {
  listed(home.client.get("/devices/{device.id}/readings"), "items", ["celsius"]).join(" ")
}

// Each is an index and a reason, as in "2 in_future".
pub fn rejections(receipt: Reply) -> List<Text> { listed(receipt, "rejected", ["index", "reason"]) }

// Returns a room's history with each stretch as its start and its temperature, or a ? for unknown.
pub fn history(home: Account, room: Int, from: Str, until: Str) -> Text {
  reply = home.client.get("/rooms/{room}/history?from={at(from)}&until={at(until)}")
  List
    .filled_by(reply.int_at("stretches.size"), i => {
      celsius = reply.json_at("stretches.{i}.celsius").replace("null", "?").trim_suffix(".00")
      "{reply.text_at("stretches.{i}.from")[11..16]}={celsius}"
    })
    .join(" ")
}

// Returns a room's report from midnight.
pub fn report(home: Account, room: Int, until: Str) -> Reply {
  home.client.get("/rooms/{room}/report?from={at("00:00")}&until={at(until)}")
}

pub fn minutes(home: Account, room: Int, until: Str) -> Int {
  report(home, room, until).int_at("measured_minutes")
}

pub fn average(home: Account, room: Int, until: Str) -> Text {
  report(home, room, until).json_at("average_celsius")
}
