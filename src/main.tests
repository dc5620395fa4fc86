import keys
import server/scenarios { anonymous, set_peer, wait }
import ./scene { add_device, add_household, with_server }

with scenarios
with Keys, keys.KeyChecks = scene.fake_keys()

test "the health check fails while the database is down, and passes once it's back" {
  with_server(() => {
    device = add_device(add_household("ann"), "T-1")
    expect anonymous().get("/healthz").status() == 200

    set_peer("sql", :down)
    wait(1s)
    expect anonymous().get("/healthz").status() == 503

    set_peer("sql", :ok)
    wait(1s)
    expect anonymous().get("/healthz").status() == 200
    expect scene.upload(device, [("01:00:00", "20")]).int_at("added") == 1
  })
}
