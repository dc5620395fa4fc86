// Each test runs two services that differ only in what one of a device's owners measured and
// recorded. The other owner has to be sent the very same replies by both.
import keys
import server/scenarios
import server/two_worlds
import ./scene { Account, at, clock, choose_main, place, sell, upload, with_server }

with scenarios
with Keys, keys.KeyChecks = scene.fake_keys()

// This finds each route by itself, so it also covers writes, and routes that are added later. It
// tries each word of the scene in each input, which takes many minutes once the scene asks for a
// history or a report. So those two are only called as they're given to `also_get`.
test "no route tells a buyer of the seller's readings, rooms, placements or main sensors" {
  set_time_limit(5m)
  two_worlds.run(with_server, worlds => {
    (ann, bo) = (scene.add_household("ann"), scene.add_household("bo"))
    device = scene.add_device(ann, "T-1")
    _ = sell(ann, device, bo, "02:00")
    _ = worlds.secretly(owner: ann.client, outsiders: [bo.client], () => {
      hall = scene.add_room(ann, "Hall")
      expect place(ann, device, hall, "00:00").status() == 201
      expect choose_main(ann, hall, device.id, "00:00").status() == 201
      upload(device, [("01:59:59", "7")])
    })

    room = scene.add_room(bo, "Hall")
    expect place(bo, device, room, "02:00").status() == 201
    expect choose_main(bo, room, device.id, "02:00").status() == 201
    period = "from={at("01:00")}&until={at("03:00")}"
    worlds.also_get(["/rooms/{room}/history?{period}", "/rooms/{room}/report?{period}"])
  })
}

type When = Int where 0 <= it < 12
type Deed = measure_early | measure_late | move_to_new_room | move_back | choose_no_main
type Deeds = List<(When, Deed)> where it.size <= 16

// Ann sells the device to Bo at the first of these minutes, and they trade it back and forth.
const sales: List<Int> = [3, 6, 9]

fn owner_at(minute: Int) -> Int { sales.count(sale => sale <= minute) % 2 }

fn act(home: Account, room: Int, device: Account, minute: Int, deed: Deed) {
  time = clock(minute)
  reply = match deed {
    :measure_early => upload(device, [("{time}:00"[..], "{minute}"[..])])
    :measure_late => upload(device, [("{time}:59.999999"[..], "{minute}.5"[..])])
    :move_to_new_room => place(home, device, scene.add_room(home, "Shed"), time)
    :move_back => place(home, device, room, time)
    :choose_no_main => choose_main(home, room, none, time)
  }

  expect reply.status() < 300
}

// Returns all that the household can read, with lists taken an item at a time to show their
// cursors.
fn read_all(home: Account, device: Account, rooms: [Int]) -> List<Text> {
  var paths: List<Text> = ["/rooms?limit=1", "/devices?limit=1"]
  for list in ["readings", "placements"] { paths.push("/devices/{device.id}/{list}?limit=1") }
  for room in rooms {
    paths.push("/rooms/{room}/main-sensors?limit=1")
    for view in ["history", "report"] {
      paths.push("/rooms/{room}/{view}?from={at("00:00")}&until={at("01:00")}")
    }
  }

  var seen = List<Text>()
  for path in paths {
    var reply = home.client.get(path)
    seen.push("{path} {reply.status()} {reply.body}")
    while reply.body.contains(`"next":"`) {
      reply = home.client.get("{path}&after={reply.text_at("next")}")
      seen.push("{path} {reply.status()} {reply.body}")
    }
  }

  seen
}

// Runs a new service in which each deed is done by whoever owned the device then. The other owner's
// come last, or would change the random ids that the reader's are given.
fn replies_to(reader: Int, own: [(When, Deed)], others: [(When, Deed)]) -> List<Text> {
  var seen = List<Text>()
  with_server(() => {
    homes = ["ann", "bo"].map(name => scene.add_household(name))
    rooms = homes.map(home => scene.add_room(home, "Hall"))
    device = scene.add_device(homes[0], "T-1")
    for minute in [0] + sales {
      owner = owner_at(minute)
      if minute > 0 {
        expect sell(homes[1 - owner], device, homes[owner], clock(minute)).status() == 201
      }

      expect place(homes[owner], device, rooms[owner], clock(minute)).status() == 201
      expect choose_main(homes[owner], rooms[owner], device.id, clock(minute)).status() == 201
    }

    for (minute, deed) in own + others {
      act(homes[owner_at(minute)], rooms[owner_at(minute)], device, minute, deed)
    }

    seen = read_all(homes[reader], device, rooms)
  })

  seen
}

// There's a reading in the last instant before each sale, and in the first after it.
test "a seller and a buyer read the same, whatever the other has done" (
  drawn: Deeds,
  is_ann: Bool,
) {
  set_time_limit(5m)
  var deeds = copy drawn[..]
  for sale in sales {
    deeds.append([(sale - 1, :measure_late), (sale, :measure_early)])
  }

  reader = if is_ann { 0 } else { 1 }
  own = deeds.filter(((minute, _)) => owner_at(minute) == reader)
  others = deeds.filter(((minute, _)) => owner_at(minute) != reader)

  alone = replies_to(reader, own, [])
  expect alone.any(reply => reply.contains(`"celsius":6.00`) or reply.contains(`"celsius":3.00`))
  expect replies_to(reader, own, others) == alone
}

// There are few of each, so that an upload often guesses what's stored.
type Second = Int where 0 <= it < 4
type Warmth = Int where 19 <= it <= 21
type Form = whole | finer | null
data Measured { second: Second, warmth: Warmth, form: Form }
type Readings = List<Measured> where it.size <= 8

fn Measured.celsius(self) -> Text {
  match @form {
    :whole => "{@warmth}"
    :finer => "{@warmth}.004"
    :null => "null"
  }
}

// Runs a new service in which the device stores some readings and is sold. Returns its receipts for
// the guesses, which it sends one by one and then together.
fn receipts_for(stored: [Measured], guesses: [Measured]) -> List<Text> {
  var seen = List<Text>()
  with_server(() => {
    (ann, bo) = (scene.add_household("ann"), scene.add_household("bo"))
    device = scene.add_device(ann, "T-1")
    _ = send(device, stored)
    expect sell(ann, device, bo, "02:00").status() == 201
    for part in guesses.chunks(1) { seen.push(send(device, part)) }
    seen.push(send(device, guesses))
  })

  seen
}

fn send(device: Account, readings: [Measured]) -> Text {
  written = readings.map(each => ("01:00:0{each.second}", each.celsius()))
  reply = upload(device, written.map(((time, celsius)) => (time[..], celsius[..])))
  expect reply.status() == 200
  reply.body
}

test "a device's token is sent the same, whatever temperatures are stored" (
  stored: Readings,
  guesses: Readings,
) {
  set_time_limit(5m)
  others = stored.map(each => Measured { ..each, warmth: 19 + (each.warmth + 1) % 3 })
  expect receipts_for(stored, guesses + stored) == receipts_for(others, guesses + stored)
}
