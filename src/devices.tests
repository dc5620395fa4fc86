import keys
import tasks
import server/scenarios { Reply }
import ./scene { Account, add_household, at, operator, sell, set_clock, upload, with_server }

with scenarios
with Keys, keys.KeyChecks = scene.fake_keys()

fn register(serial: Str, household_id: Str, starts_at: Str) -> Reply {
  body = json.object()
    .put("serial", serial)
    .put("household_id", household_id)
    .put("starts_at", starts_at)
    .finish()
  operator().post("/devices", body)
}

test "a new device is listed for its first owner alone" {
  with_server(() => {
    (ann, bo) = (add_household("ann"), add_household("bo"))
    id = register("T-1", ann.id, "2027-03-01T02:00:00+01:00").text_at("id")
    listed = ann.client.get("/devices")
    expect listed.text_at("items.0.device_id") == id
    expect listed.text_at("items.0.starts_at") == at("01:00")
    expect listed.json_at("items.0.ends_at") == "null"
    expect listed.int_at("items.0.stale_after_minutes") == 30
    expect bo.client.get("/devices").int_at("items.size") == 0
  })
}

test "a device needs a new serial, a household, and a whole minute that has come" {
  with_server(() => {
    (ann, sam) = (add_household("ann"), scene.add_support("sam"))
    expect register("T-1", ann.id, at("09:01")).status() == 201
    expect register("T-1", ann.id, at("01:00")).text_at("code") == "serial_taken"
    expect register("T-2", sam.id, at("01:00")).text_at("code") == "unknown_household"
    expect register("T-2", ann.id, at("09:02")).text_at("code") == "in_future"
    expect register("T-2", ann.id, "2027-03-01T01:00:30Z").text_at("field") == "starts_at"
    expect register("T-2", ann.id, "1999-12-31T23:59:00Z").text_at("field") == "starts_at"
  })
}

test "the database refuses a second owner at the same time" {
  with_server(() => {
    _ = scene.add_device(add_household("ann"), "T-1")
    expect scene.run_sql("""
      insert into ownership (device_id, household_id, starts_at)
      select device_id, household_id, starts_at + interval '1 hour' from ownership
      """) fails error.Error { status: 500, .. }
  })
}

test "a sale ends the seller's ownership as the buyer's starts, and doesn't name the seller" {
  with_server(() => {
    (ann, bo) = (add_household("ann"), add_household("bo"))
    device = scene.add_device(ann, "T-1")
    expect scene.sell(ann, device, bo, "04:00").text_at("ends_at") == at("04:00")
    listed = bo.client.get("/devices")
    expect listed.text_at("items.0.starts_at") == at("04:00") and not listed.contains(ann.id)

    // Each records placements for its own time, even after the sale.
    expect scene.place(ann, device, none, "03:59").status() == 201
    expect scene.place(ann, device, none, "04:00").text_at("code") == "not_owned_then"
    expect scene.place(bo, device, none, "03:59").text_at("code") == "not_owned_then"
    expect scene.place(bo, device, none, "04:00").status() == 201
    expect bo.client.get("/devices/{device.id}/placements").int_at("items.size") == 1

    expect scene.sell(bo, device, ann, "06:00").status() == 201
    expect ann.client.get("/devices").int_at("items.size") == 2
  })
}

test "only the present owner sells, to another household, after buying and not in the future" {
  with_server(() => {
    (ann, bo, sam) = (add_household("ann"), add_household("bo"), scene.add_support("sam"))
    device = scene.add_device(ann, "T-1")
    expect scene.sell(bo, device, bo, "04:00").status() == 404
    expect scene.sell(ann, device, ann, "04:00").status() == 400
    expect scene.sell(ann, device, sam, "04:00").text_at("code") == "unknown_household"
    expect scene.sell(ann, device, bo, "00:00").text_at("code") == "out_of_order"
    expect scene.sell(ann, device, bo, "09:02").text_at("code") == "in_future"
    expect scene.sell(ann, device, bo, "04:00").status() == 201
    expect scene.sell(ann, device, bo, "05:00").text_at("code") == "not_owner"
    expect scene.sell(bo, device, ann, "03:00").text_at("code") == "out_of_order"
  })
}

test "of two sales at once, only one is made" {
  with_server(() => {
    (ann, buyers) = (add_household("ann"), [add_household("bo"), add_household("cy")])
    (device, times) = (scene.add_device(ann, "T-1"), ["04:00", "05:00"])
    statuses = tasks.map_index(2, i => scene.sell(ann, device, buyers[i], times[i]).status())
    expect statuses.sorted() == [201, 409]
    expect buyers.sum(buyer => buyer.client.get("/devices").int_at("items.size")) == 1
  })
}

test "a sale that's sent again under its key gets the first reply, even if that was lost" {
  with_server(() => {
    (ann, bo) = (add_household("ann"), add_household("bo"))
    device = scene.add_device(ann, "T-1")
    seller = scene.Account { id: ann.id, client: ann.client.with_header("idempotency-key", "k") }
    _ = simulate(only: [:lost_reply], () => scene.sell(seller, device, bo, "04:00"))
    expect scene.sell(seller, device, bo, "04:00").status() == 201
    expect bo.client.get("/devices").int_at("items.size") == 1
  })
}

test "a household sells one device at most 100 times" {
  with_server(() => {
    homes = [add_household("ann"), add_household("bo")]
    device = scene.add_device(homes[0], "T-1")
    for n in 1..=201 {
      reply = scene.sell(homes[(n + 1) % 2], device, homes[n % 2], scene.clock(n))
      expect reply.status() == if n <= 200 { 201 } else { 409 }
    }
  })
}

// ## The latest reading

// Returns each item's latest reading, as in "00:15:00.000=20.46" or "none", and if it's silent.
fn glance(home: Account, query: Str = "") -> List<Text> {
  listed = home.client.get("/devices{query}")
  List.filled_by(listed.int_at("items.size"), i => {
    latest = "items.{i}.latest_reading"
    shown = if listed.json_at(latest) == "null" {
      "none"
    } else {
      "{listed.text_at("{latest}.taken_at")[11..23]}={listed.json_at("{latest}.celsius")}"
    }

    if listed.json_at("items.{i}.is_silent") == "false" { shown } else { "{shown} silent" }
  })
}

test "a device that has uploaded nothing is listed with a null for its latest reading, and silent" {
  with_server(() => {
    ann = add_household("ann")
    device = scene.add_device(ann, "T-1")
    item = json.object()
      .put("ownership_id", 1)
      .put("device_id", device.id)
      .put("serial", "T-1")
      .put("stale_after_minutes", 30)
      .put("starts_at", at("00:00"))
      .raw("ends_at", "null")
      .raw("latest_reading", "null")
      .put("is_silent", true)
      .finish()
    expect ann.client.get("/devices").json_at("items") == "[{item}]"
  })
}

test "the latest reading goes by when it was taken, and not by what's uploaded afterward" {
  with_server(() => {
    ann = add_household("ann")
    device = scene.add_device(ann, "T-1")
    set_clock("00:20:00")
    _ = upload(device, [("00:15:00", "20.456"), ("00:05:00", "20")])
    listed = ann.client.get("/devices")
    expect listed.json_at("items.0.latest_reading")
      == `{"taken_at":"2027-03-01T00:15:00.000Z","celsius":20.46}`
    expect listed.json_at("items.0.is_silent") == "false"

    later = [("00:10:00", "18"), ("00:15:00", "25"), ("00:17:00", "null"), ("00:18:00", "200")]
    expect upload(device, later).int_at("added") == 1
    expect ann.client.get("/devices").body == listed.body
  })
}

test "the latest reading is the last in its minute, and is still shown once it's stale" {
  with_server(() => {
    ann = add_household("ann")
    device = scene.add_device(ann, "T-1")
    set_clock("00:21:00")
    _ = upload(device, [("00:20:10", "21"), ("00:20:50", "22")])
    expect glance(ann) == ["00:20:50.000=22.00"]
    set_clock("00:49:59")
    expect glance(ann) == ["00:20:50.000=22.00"]
    set_clock("00:50:00")
    expect glance(ann) == ["00:20:50.000=22.00 silent"]
  })
}

test "a reading from a slightly fast clock is shown at once, and isn't stale" {
  with_server(() => {
    ann = add_household("ann")
    device = scene.add_device(ann, "T-1")
    set_clock("00:20:00")
    _ = upload(device, [("00:23:00", "19")])
    expect glance(ann) == ["00:23:00.000=19.00"]
  })
}

test "each page has its own devices' latest readings, whatever rooms they're in" {
  with_server(() => {
    ann = add_household("ann")
    (first, second) = (scene.add_device(ann, "T-1"), scene.add_device(ann, "T-2", 5))
    expect scene.place(ann, first, scene.add_room(ann, "Nursery"), "00:00").status() == 201
    expect scene.place(ann, first, scene.add_room(ann, "Garage"), "00:15").status() == 201
    _ = (upload(first, [("00:10:00", "20")]), upload(second, [("00:12:00", "-3.5")]))
    set_clock("00:20:00")
    expect glance(ann, "?limit=1") == ["00:10:00.000=20.00"]
    next = ann.client.get("/devices?limit=1").text_at("next")
    expect glance(ann, "?limit=1&after={next}") == ["00:12:00.000=-3.50 silent"]
  })
}

test "a seller and a buyer are each shown the latest reading from their own time" {
  with_server(() => {
    (ann, bo) = (add_household("ann"), add_household("bo"))
    device = scene.add_device(ann, "T-1")
    set_clock("00:20:00")
    expect sell(ann, device, bo, "00:10").status() == 201
    _ = upload(device, [("00:09:59.999999", "7")])
    expect (glance(ann), glance(bo)) == (["00:09:59.999=7.00"], ["none silent"])
    _ = upload(device, [("00:10:00", "8")])
    expect (glance(ann), glance(bo)) == (["00:09:59.999=7.00"], ["00:10:00.000=8.00"])

    // It's written to the microsecond, as in the list of readings.
    expect ann.client.get("/devices").text_at("items.0.latest_reading.taken_at")
      == ann.client.get("/devices/{device.id}/readings").text_at("items.0.taken_at")
  })
}

test "a device that was bought back shows one latest reading, and none from while it was away" {
  with_server(() => {
    (ann, bo) = (add_household("ann"), add_household("bo"))
    device = scene.add_device(ann, "T-1")
    expect sell(ann, device, bo, "01:00").status() == 201
    expect sell(bo, device, ann, "02:00").status() == 201
    _ = upload(device, [("00:30:00", "7"), ("01:30:00", "8")])
    expect glance(ann) == ["00:30:00.000=7.00 silent", "00:30:00.000=7.00 silent"]
    _ = upload(device, [("08:50:00", "9")])
    expect glance(ann) == ["08:50:00.000=9.00", "08:50:00.000=9.00"]
    expect glance(ann, "?limit=1") == ["08:50:00.000=9.00"]
    expect glance(bo) == ["01:30:00.000=8.00 silent"]
  })
}

test "a sold device goes silent for its seller, though it still reads for its buyer" {
  with_server(() => {
    (ann, bo) = (add_household("ann"), add_household("bo"))
    device = scene.add_device(ann, "T-1")
    expect sell(ann, device, bo, "08:45").status() == 201
    _ = upload(device, [("08:30:00", "7"), ("08:59:00", "8")])
    expect (glance(ann), glance(bo)) == (["08:30:00.000=7.00 silent"], ["08:59:00.000=8.00"])
  })
}
