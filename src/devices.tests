import keys
import tasks
import server/scenarios { Reply }
import ./scene { add_household, at, operator, with_server }

with scenarios
with Keys, keys.KeyChecks = scene.fake_keys()

fn register(serial: Str, household_id: Str, starts_at: Str) -> Reply {
  body = json.object()
    .put("serial", serial)
    .put("household_id", household_id)
    .put("starts_at", starts_at)
    .finish()
  operator().post("/devices", body)
}

test "a new device is listed for its first owner alone" {
  with_server(() => {
    (ann, bo) = (add_household("ann"), add_household("bo"))
    id = register("T-1", ann.id, "2027-03-01T02:00:00+01:00").text_at("id")
    listed = ann.client.get("/devices")
    expect listed.text_at("items.0.device_id") == id
    expect listed.text_at("items.0.starts_at") == at("01:00")
    expect listed.json_at("items.0.ends_at") == "null"
    expect listed.int_at("items.0.stale_after_minutes") == 30
    expect bo.client.get("/devices").int_at("items.size") == 0
  })
}

test "a device needs a new serial, a household, and a whole minute that has come" {
  with_server(() => {
    (ann, sam) = (add_household("ann"), scene.add_support("sam"))
    expect register("T-1", ann.id, at("09:01")).status() == 201
    expect register("T-1", ann.id, at("01:00")).text_at("code") == "serial_taken"
    expect register("T-2", sam.id, at("01:00")).text_at("code") == "unknown_household"
    expect register("T-2", ann.id, at("09:02")).text_at("code") == "in_future"
    expect register("T-2", ann.id, "2027-03-01T01:00:30Z").text_at("field") == "starts_at"
    expect register("T-2", ann.id, "1999-12-31T23:59:00Z").text_at("field") == "starts_at"
  })
}

test "the database refuses a second owner at the same time" {
  with_server(() => {
    _ = scene.add_device(add_household("ann"), "T-1")
    expect scene.run_sql("""
      insert into ownership (device_id, household_id, starts_at)
      select device_id, household_id, starts_at + interval '1 hour' from ownership
      """) fails error.Error { status: 500, .. }
  })
}

test "a sale ends the seller's ownership as the buyer's starts, and doesn't name the seller" {
  with_server(() => {
    (ann, bo) = (add_household("ann"), add_household("bo"))
    device = scene.add_device(ann, "T-1")
    expect scene.sell(ann, device, bo, "04:00").text_at("ends_at") == at("04:00")
    listed = bo.client.get("/devices")
    expect listed.text_at("items.0.starts_at") == at("04:00") and not listed.contains(ann.id)

    // Each records placements for its own time, even after the sale.
    expect scene.place(ann, device, none, "03:59").status() == 201
    expect scene.place(ann, device, none, "04:00").text_at("code") == "not_owned_then"
    expect scene.place(bo, device, none, "03:59").text_at("code") == "not_owned_then"
    expect scene.place(bo, device, none, "04:00").status() == 201
    expect bo.client.get("/devices/{device.id}/placements").int_at("items.size") == 1

    expect scene.sell(bo, device, ann, "06:00").status() == 201
    expect ann.client.get("/devices").int_at("items.size") == 2
  })
}

test "only the present owner sells, to another household, after buying and not in the future" {
  with_server(() => {
    (ann, bo, sam) = (add_household("ann"), add_household("bo"), scene.add_support("sam"))
    device = scene.add_device(ann, "T-1")
    expect scene.sell(bo, device, bo, "04:00").status() == 404
    expect scene.sell(ann, device, ann, "04:00").status() == 400
    expect scene.sell(ann, device, sam, "04:00").text_at("code") == "unknown_household"
    expect scene.sell(ann, device, bo, "00:00").text_at("code") == "out_of_order"
    expect scene.sell(ann, device, bo, "09:02").text_at("code") == "in_future"
    expect scene.sell(ann, device, bo, "04:00").status() == 201
    expect scene.sell(ann, device, bo, "05:00").text_at("code") == "not_owner"
    expect scene.sell(bo, device, ann, "03:00").text_at("code") == "out_of_order"
  })
}

test "of two sales at once, only one is made" {
  with_server(() => {
    (ann, buyers) = (add_household("ann"), [add_household("bo"), add_household("cy")])
    (device, times) = (scene.add_device(ann, "T-1"), ["04:00", "05:00"])
    statuses = tasks.map_index(2, i => scene.sell(ann, device, buyers[i], times[i]).status())
    expect statuses.sorted() == [201, 409]
    expect buyers.sum(buyer => buyer.client.get("/devices").int_at("items.size")) == 1
  })
}

test "a sale that's sent again under its key gets the first reply, even if that was lost" {
  with_server(() => {
    (ann, bo) = (add_household("ann"), add_household("bo"))
    device = scene.add_device(ann, "T-1")
    seller = scene.Account { id: ann.id, client: ann.client.with_header("idempotency-key", "k") }
    _ = simulate(only: [:lost_reply], () => scene.sell(seller, device, bo, "04:00"))
    expect scene.sell(seller, device, bo, "04:00").status() == 201
    expect bo.client.get("/devices").int_at("items.size") == 1
  })
}

test "a household sells one device at most 100 times" {
  with_server(() => {
    homes = [add_household("ann"), add_household("bo")]
    device = scene.add_device(homes[0], "T-1")
    for n in 1..=201 {
      time = "0{n / 60}:{(n % 60).zero_pad(2)}"
      reply = scene.sell(homes[(n + 1) % 2], device, homes[n % 2], time)
      expect reply.status() == if n <= 200 { 201 } else { 409 }
    }
  })
}
