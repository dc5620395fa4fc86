// Sends one set of readings to two services in different ways, and compares what households read.
import keys
import random
import tasks
import server/scenarios
import ./scene { Account, at, place, upload, with_server }

with scenarios
with Keys, keys.KeyChecks = scene.fake_keys()

// Readings are taken every 20 seconds at most, in the first 12 minutes of the day.
type Tick = Int where 0 <= it < 36
type Which = Int where 0 <= it <= 1
type Ticks = List<(Which, Tick)> where it.size <= 40

data Batch { device: Int, ticks: List<Int> }

// A device always gives the same temperature for a moment.
fn send(devices: [Account], batch: Batch) {
  readings = batch.ticks.map(tick => {
    ("{scene.clock(tick / 3)}:{(tick % 3 * 20).zero_pad(2)}", "{tick * 7 % 36}.{batch.device}")
  })

  receipt =
    upload(devices[batch.device], readings.map(((time, celsius)) => (time[..], celsius[..])))
  expect receipt.json_at("rejected") == "[]"
}

// The `early` batches arrive in turn, before any move or sale has been recorded. The `late` ones
// arrive after all of those, and at once.
fn replies_after(early: [Batch], late: [Batch]) -> List<Text> {
  var seen = List<Text>()
  with_server(() => {
    (ann, bo) = (scene.add_household("ann"), scene.add_household("bo"))
    (hall, shed, den) =
      (scene.add_room(ann, "Hall"), scene.add_room(ann, "Shed"), scene.add_room(bo, "Den"))
    devices = [scene.add_device(ann, "T-1", 3), scene.add_device(ann, "T-2", 5)]
    for batch in early { send(devices, batch) }

    for device in devices { expect place(ann, device, hall, "00:00").status() == 201 }
    expect scene.choose_main(ann, hall, devices[1].id, "00:04").status() == 201
    expect place(ann, devices[0], shed, "00:06").status() == 201
    expect scene.sell(ann, devices[1], bo, "00:08").status() == 201
    expect place(bo, devices[1], den, "00:08").status() == 201
    _ = tasks.map_index(late.size, i => send(devices, late[i]))

    period = "from={at("00:00")}&until={at("00:20")}"
    for (home, room, device) in [(ann, hall, 0), (ann, shed, 1), (bo, den, 1)] {
      for path in [
        "/rooms/{room}/history?{period}",
        "/rooms/{room}/report?{period}",
        "/devices/{devices[device].id}/readings",
        "/devices",
      ] {
        reply = home.client.get(path)
        expect reply.status() == 200
        seen.push(reply.body)
      }
    }
  })

  seen
}

// Returns batches of up to five in any order, which have each reading from one to three times.
fn scatter(edit rng: random.Rng, in_order: [Batch]) -> List<Batch> {
  var batches = List<Batch>()
  for whole in in_order {
    var ticks = List<Int>()
    for tick in whole.ticks { ticks.grow_by(1 + rng.below(3), tick) }
    rng.shuffle(edit ticks)
    for part in ticks.chunks(1 + rng.below(5)) {
      batches.push(Batch { device: whole.device, ticks: copy part })
    }
  }

  rng.shuffle(edit batches)
  batches
}

// Whatever is drawn, each device has two readings in the minute before the sale.
test "readings give the same replies in any order and batches, sent late or twice" (
  drawn: Ticks,
  seed: u64,
) {
  set_time_limit(5m)
  in_order = List.filled_by(2, device => {
    var ticks: List<Int> =
      drawn.filter(each => each.0 == device).map(each => Int(each.1)) + [21, 23]
    ticks.sort()
    ticks.dedup()
    Batch { device, ticks }
  })

  var rng = random.new(seed)
  scattered = scatter(edit rng, in_order)
  split = rng.below(scattered.size + 1)
  expect replies_after(scattered[..split], scattered[split..]) == replies_after(in_order, [])
}

test "of two temperatures for one moment, the first to arrive stays and the other is a duplicate" {
  (first, second) = each(("20", "25"), ("25", "20"))
  is_one_batch = each(false, true)
  with_server(() => {
    ann = scene.add_household("ann")
    (room, device) = (scene.add_room(ann, "Hall"), scene.add_device(ann, "T-1"))
    _ = place(ann, device, room, "00:00")
    both = [("01:00:00", first), ("01:00:00", second)]
    if not is_one_batch { _ = upload(device, both[..1]) }
    receipt = upload(device, if is_one_batch { both[..] } else { both[1..] })
    expect receipt.int_at("duplicates") == 1 and receipt.json_at("rejected") == "[]"
    expect scene.history(ann, room, "01:00", "01:10") == "01:00={first}"
  })
}

test "of two temperatures for one moment that arrive at once, the one that's added stays" {
  with_server(() => {
    ann = scene.add_household("ann")
    (room, device) = (scene.add_room(ann, "Hall"), scene.add_device(ann, "T-1"))
    _ = place(ann, device, room, "00:00")
    rivals = ["20", "25"]
    receipts = tasks.map_index(2, i => upload(device, [("01:00:00", rivals[i])]))
    kept = if receipts[0].int_at("added") == 1 { 0 } else { 1 }
    expect receipts[kept].int_at("added") == 1
    expect receipts[1 - kept].body == `{"added":0,"duplicates":1,"rejected":[]}`
    expect scene.history(ann, room, "01:00", "01:10") == "01:00={rivals[kept]}"
  })
}
