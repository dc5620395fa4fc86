import keys
import tasks
import server/scenarios { PeerResponse, TestClient, anonymous, set_peer, wait }
import ./scene { add_device, add_household, with_server }

with scenarios
with Keys, keys.KeyChecks = scene.fake_keys()

test "the health check fails while the database is down, and passes once it's back" {
  with_server(() => {
    device = add_device(add_household("ann"), "T-1")
    expect anonymous().get("/healthz").status() == 200

    set_peer("sql", :down)
    wait(1s)
    expect anonymous().get("/healthz").status() == 503

    set_peer("sql", :ok)
    wait(1s)
    expect anonymous().get("/healthz").status() == 200
    expect scene.upload(device, [("01:00:00", "20")]).int_at("added") == 1
  })
}

type State = up | refusing | silent | hanging_up | crawling

table response(state: State) -> PeerResponse {
  :up         => :ok
  :refusing   => :down
  :silent     => :stall
  :hanging_up => :drop
  :crawling   => :slow(1m)
}

// There may be more uploads than the server has connections to the database.
type Uploads = Int where 0 <= it <= 20
type Spells = List<(State, Uploads)> where it.size <= 4

const unhealthy: Str = `{"error":"it can't be done now"}`

// Monitors ask a second apart, so that one arrives while another's check is under way.
fn expect_health(monitors: [TestClient], status: Int, body: Str) {
  tasks.each_index(monitors.size, i => {
    _ = tasks.sleep(1s * (i + 1))
    began = Clock.monotonic()
    reply = monitors[i].get("/healthz")
    expect (reply.status(), reply.body[..]) == (status, body)
    expect Clock.monotonic() - began < 5s
  })
}

test "however the database comes and goes, the health check says so in time, and no more" (
  spells: Spells,
) {
  set_time_limit(2m)
  with_server(() => {
    ann = add_household("ann")
    device = add_device(ann, "T-1")
    monitors = [anonymous(), ann.client, anonymous()]
    for (state, uploads) in spells + [(:up, 1)] {
      set_peer("sql", response(state))
      (status, body) = if state is :up { (200, "ok") } else { (503, unhealthy) }
      (_, receipts) = tasks.all(
        () => expect_health(monitors, status, body),
        () => tasks.map_index(uploads, i => {
          _ = tasks.sleep(1s)
          scene.upload(device, [("01:00:{i.zero_pad(2)}"[..], "20")])
        }),
      )
      expect receipts.all(each => (each.status() == 200) == (status == 200))
    }
  })
}
