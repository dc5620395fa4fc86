import keys
import server/scenarios { Reply }
import ./scene { add_household, at, operator, with_server }

with scenarios
with Keys, keys.KeyChecks = scene.fake_keys()

fn register(serial: Str, household_id: Str, starts_at: Str) -> Reply {
  body = json.object()
    .put("serial", serial)
    .put("household_id", household_id)
    .put("starts_at", starts_at)
    .finish()
  operator().post("/devices", body)
}

test "a new device is listed for its first owner alone" {
  with_server(() => {
    (ann, bo) = (add_household("ann"), add_household("bo"))
    id = register("T-1", ann.id, "2027-03-01T02:00:00+01:00").text_at("id")
    listed = ann.client.get("/devices")
    expect listed.text_at("items.0.device_id") == id
    expect listed.text_at("items.0.starts_at") == at("01:00")
    expect listed.json_at("items.0.ends_at") == "null"
    expect listed.int_at("items.0.stale_after_minutes") == 30
    expect bo.client.get("/devices").int_at("items.size") == 0
  })
}

test "a device needs a new serial, a household, and a whole minute that has come" {
  with_server(() => {
    (ann, sam) = (add_household("ann"), scene.add_support("sam"))
    expect register("T-1", ann.id, at("09:01")).status() == 201
    expect register("T-1", ann.id, at("01:00")).text_at("code") == "serial_taken"
    expect register("T-2", sam.id, at("01:00")).text_at("code") == "unknown_household"
    expect register("T-2", ann.id, at("09:02")).text_at("code") == "in_future"
    expect register("T-2", ann.id, "2027-03-01T01:00:30Z").text_at("field") == "starts_at"
    expect register("T-2", ann.id, "1999-12-31T23:59:00Z").text_at("field") == "starts_at"
  })
}

test "the database refuses a second owner at the same time" {
  with_server(() => {
    _ = scene.add_device(add_household("ann"), "T-1")
    expect scene.run_sql("""
      insert into ownership (device_id, household_id, starts_at)
      select device_id, household_id, starts_at + interval '1 hour' from ownership
      """) fails error.Error { status: 500, .. }
  })
}
