import keys
import server/scenarios { Reply }
import ./scene {
  Account, add_device, add_household, add_room, add_support, at, cancel, designate, history, place,
  repair, with_server,
}

with scenarios
with Keys, keys.KeyChecks = scene.fake_keys()

data Start { ann: Account, sam: Account, device: Account, nursery: Int }

// Ann has had T-1 in her nursery since midnight. It has taken a reading every 10 minutes from 00:05
// to 01:55, six of 20 and then six of 16. Sam is in support.
fn start() -> Start {
  ann = add_household("ann")
  (device, nursery) = (add_device(ann, "T-1"), add_room(ann, "Nursery"))
  _ = place(ann, device, nursery, "00:00")
  times = List.filled_by(12, i => "0{i / 6}:{i % 6}5:00")
  _ = scene.upload(device, times.map(time => (time[..], if time < "01" { "20" } else { "16" })))
  expect (minutes(ann, nursery), average(ann, nursery)) == (115, "18.09")
  Start { ann, sam: add_support("sam"), device, nursery }
}

fn report(home: Account, room: Int) -> Reply {
  home.client.get("/rooms/{room}/report?from={at("00:00")}&until={at("02:00")}")
}

fn minutes(home: Account, room: Int) -> Int { report(home, room).int_at("measured_minutes") }
fn average(home: Account, room: Int) -> Text { report(home, room).json_at("average_celsius") }

// `list` is "readings" or "placements".
fn count(home: Account, device: Account, list: Str) -> Int {
  home.client.get("/devices/{device.id}/{list}").int_at("items.size")
}

fn log(staff: Account) -> Reply { staff.client.get("/support/repairs") }

test "a cancelled placement isn't a move, and its minute is free again" {
  with_server(() => {
    Start { ann, sam, device, nursery } = start()
    garage = add_room(ann, "Garage")
    stray = place(ann, device, garage, "00:50")
    expect (minutes(ann, nursery), minutes(ann, garage)) == (45, 65)

    record = "placements/{stray.int_at("id")}"
    entry = cancel(sam, record)
    expect entry.status() == 201
    expect (minutes(ann, nursery), minutes(ann, garage)) == (115, 0)
    expect count(ann, device, "placements") == 1
    expect sam.client.get("/support/devices/{device.id}/placements").int_at("items.size") == 1
    expect entry.body
      == json.object()
        .put("id", 1)
        .put("action", "cancel")
        .put("kind", "placement")
        .put("reason", "a mistake")
        .put("made_by", sam.id)
        .put("made_at", entry.text_at("made_at"))
        .raw("before", "[{stray.body}]")
        .raw("after", "[]")
        .finish()

    expect (cancel(sam, record).status(), repair(sam, record, "00:40").status()) == (404, 404)
    expect log(sam).json_at("items") == "[{entry.body}]"

    later = place(ann, device, garage, "01:00").int_at("id")
    expect repair(sam, "placements/{later}", "00:50").status() == 200
  })
}

test "when a choice of main sensor is cancelled, the one before it runs on" {
  with_server(() => {
    Start { ann, sam, device, nursery } = start()
    other = add_device(ann, "T-2")
    _ = (place(ann, other, nursery, "00:00"), scene.upload(other, [("00:00:00", "22")]))
    _ = designate(ann, nursery, device.id, "00:00")
    stray = designate(ann, nursery, other.id, "00:10")
    expect history(ann, nursery, "00:10", "00:30") == "00:10=22"

    record = "main-sensors/{stray.int_at("id")}"
    entry = cancel(sam, record)
    expect (entry.status(), entry.text_at("kind")) == (201, "main_sensor")
    expect (entry.json_at("before"), entry.json_at("after")) == ("[{stray.body}]", "[]")
    expect history(ann, nursery, "00:10", "00:30") == "00:10=20"
    shown = ann.client.get("/rooms/{nursery}/history?from={at("00:10")}&until={at("00:30")}")
    expect shown.text_at("stretches.0.device_id") == device.id
    expect shown.json_at("stretches.0.is_main") == "true"

    expect ann.client.get("/rooms/{nursery}/main-sensors").int_at("items.size") == 1
    expect (cancel(sam, record).status(), repair(sam, record, "00:40").status()) == (404, 404)
    expect designate(ann, nursery, other.id, "00:10").int_at("id") != stray.int_at("id")
  })
}

test "cancelled placements and main sensors leave room in their quotas" {
  with_server(() => {
    Start { ann, sam, device, nursery } = start()
    scene.run_sql("""
      insert into placement (household_id, ownership_id, starts_at)
      select household_id, id, starts_at - n * interval '1 minute'
      from ownership, generate_series(1, 9998) n
      """)
    scene.run_sql("""
      insert into main_sensor (household_id, room_id, starts_at)
      select household_id, id, timestamptz '2027-03-01T00:00Z' - n * interval '1 minute'
      from room, generate_series(1, 9999) n
      """)
    placement = place(ann, device, none, "01:00").int_at("id")
    choice = designate(ann, nursery, none, "01:00").int_at("id")
    expect place(ann, device, none, "02:00").text_at("code") == "quota_reached"
    expect designate(ann, nursery, none, "02:00").text_at("code") == "quota_reached"

    _ = (cancel(sam, "placements/{placement}"), cancel(sam, "main-sensors/{choice}"))
    expect place(ann, device, none, "02:00").status() == 201
    expect designate(ann, nursery, none, "02:00").status() == 201
  })
}
