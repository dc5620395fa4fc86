import keys
import tasks
import server/scenarios { Reply }
import ./scene {
  Account, add_device, add_household, add_room, add_support, at, average, cancel, choose_main,
  history, listed, minutes, outcome, ownership, place, reassign, repair, sell, with_server,
}

with scenarios
with Keys, keys.KeyChecks = scene.fake_keys()

const until = "02:00"  // Each report here ends then.

data Start { ann: Account, sam: Account, device: Account, nursery: Int }

// Ann has had T-1 in her nursery since midnight. It has taken a reading every 10 minutes from 00:05
// to 01:55, six of 20 and then six of 16. Sam is in support.
fn start() -> Start {
  ann = add_household("ann")
  (device, nursery) = (add_device(ann, "T-1"), add_room(ann, "Nursery"))
  _ = place(ann, device, nursery, "00:00")
  times = List.filled_by(12, i => "0{i / 6}:{i % 6}5:00")
  _ = scene.upload(device, times.map(time => (time[..], if time < "01" { "20" } else { "16" })))
  expect (minutes(ann, nursery, until), average(ann, nursery, until)) == (115, "18.09")
  Start { ann, sam: add_support("sam"), device, nursery }
}

// `list` is "readings" or "placements".
fn count(home: Account, device: Account, list: Str) -> Int {
  home.client.get("/devices/{device.id}/{list}").int_at("items.size")
}

fn log(staff: Account) -> Reply { staff.client.get("/support/repairs") }

test "a cancelled placement isn't a move, and its minute is free again" {
  with_server(() => {
    Start { ann, sam, device, nursery } = start()
    garage = add_room(ann, "Garage")
    stray = place(ann, device, garage, "00:50")
    expect (minutes(ann, nursery, until), minutes(ann, garage, until)) == (45, 65)

    record = "placements/{stray.int_at("id")}"
    entry = cancel(sam, record)
    expect entry.status() == 201
    expect (minutes(ann, nursery, until), minutes(ann, garage, until)) == (115, 0)
    expect count(ann, device, "placements") == 1
    expect sam.client.get("/support/devices/{device.id}/placements").int_at("items.size") == 1
    expect entry.body
      == json.object()
        .put("id", 1)
        .put("action", "cancel")
        .put("kind", "placement")
        .put("reason", "a mistake")
        .put("made_by", sam.id)
        .put("made_at", entry.text_at("made_at"))
        .raw("before", "[{stray.body}]")
        .raw("after", "[]")
        .finish()

    expect (cancel(sam, record).status(), repair(sam, record, "00:40").status()) == (404, 404)
    expect log(sam).json_at("items") == "[{entry.body}]"

    later = place(ann, device, garage, "01:00").int_at("id")
    expect repair(sam, "placements/{later}", "00:50").status() == 200
  })
}

test "when a choice of main sensor is cancelled, the one before it runs on" {
  with_server(() => {
    Start { ann, sam, device, nursery } = start()
    other = add_device(ann, "T-2")
    _ = (place(ann, other, nursery, "00:00"), scene.upload(other, [("00:00:00", "22")]))
    _ = choose_main(ann, nursery, device.id, "00:00")
    stray = choose_main(ann, nursery, other.id, "00:10")
    expect history(ann, nursery, "00:10", "00:30") == "00:10=22"

    record = "main-sensors/{stray.int_at("id")}"
    entry = cancel(sam, record)
    expect (entry.status(), entry.text_at("kind")) == (201, "main_sensor")
    expect (entry.json_at("before"), entry.json_at("after")) == ("[{stray.body}]", "[]")
    expect history(ann, nursery, "00:10", "00:30") == "00:10=20"
    shown = ann.client.get("/rooms/{nursery}/history?from={at("00:10")}&until={at("00:30")}")
    expect shown.text_at("stretches.0.device_id") == device.id
    expect shown.json_at("stretches.0.is_main") == "true"

    expect ann.client.get("/rooms/{nursery}/main-sensors").int_at("items.size") == 1
    expect (cancel(sam, record).status(), repair(sam, record, "00:40").status()) == (404, 404)
    expect choose_main(ann, nursery, other.id, "00:10").int_at("id") != stray.int_at("id")
  })
}

test "cancelled placements and main sensors leave room in their quotas" {
  with_server(() => {
    Start { ann, sam, device, nursery } = start()
    scene.run_sql("""
      insert into placement (household_id, ownership_id, starts_at)
      select household_id, id, starts_at - n * interval '1 minute'
      from ownership, generate_series(1, 9998) n
      """)
    scene.run_sql("""
      insert into main_sensor (household_id, room_id, starts_at)
      select household_id, id, timestamptz '2027-03-01T00:00Z' - n * interval '1 minute'
      from room, generate_series(1, 9999) n
      """)
    placement = place(ann, device, none, "01:00").int_at("id")
    choice = choose_main(ann, nursery, none, "01:00").int_at("id")
    expect place(ann, device, none, "02:00").text_at("code") == "quota_reached"
    expect choose_main(ann, nursery, none, "02:00").text_at("code") == "quota_reached"

    _ = (cancel(sam, "placements/{placement}"), cancel(sam, "main-sensors/{choice}"))
    expect place(ann, device, none, "02:00").status() == 201
    expect choose_main(ann, nursery, none, "02:00").status() == 201
  })
}

// Returns each of the household's ownerships, as in "00:00-01:00", or "01:00-" for a present one.
fn owned(home: Account) -> List<Text> {
  listed(home.client.get("/devices"), "items", ["starts_at", "ends_at"]).map(both => {
    "{both[11..16]}-{if both.ends_with("null") { "" } else { both[36..41] }}"
  })
}

fn ownerships(staff: Account, device: Account) -> Text {
  staff.client.get("/support/devices/{device.id}/ownerships").json_at("items")
}

fn never_owned(home: Account, device: Account) -> Bool {
  owned(home).is_empty()
    and ["readings", "placements"].all(
      list => home.client.get("/devices/{device.id}/{list}").status() == 404
    )
}

test "cancelling a sale gives its time back to the seller" {
  with_server(() => {
    Start { ann, sam, device, nursery } = start()
    bob = add_household("bob")
    study = add_room(bob, "Study")
    _ = (sell(ann, device, bob, "00:30"), place(bob, device, study, "00:30"))
    _ = choose_main(bob, study, device.id, "00:30")
    expect (count(bob, device, "readings"), minutes(ann, nursery, until)) == (9, 25)

    (sale, before) = (ownership(sam, device, 1), ownerships(sam, device))
    entry = cancel(sam, sale)
    expect count(ann, device, "readings") == 12
    expect (minutes(ann, nursery, until), average(ann, nursery, until)) == (115, "18.09")
    expect never_owned(bob, device) and minutes(bob, study, until) == 0
    expect bob.client.get("/rooms/{study}/main-sensors").int_at("items.size") == 1

    expect (entry.status(), entry.text_at("action"), entry.text_at("kind"))
      == (201, "cancel", "ownership")
    expect (entry.json_at("before"), entry.json_at("after")) == (before, ownerships(sam, device))
    expect (entry.int_at("after.size"), entry.text_at("after.0.household_id")) == (1, ann.id)
    expect entry.json_at("after.0.ends_at") == "null"

    for reply in [cancel(sam, sale), reassign(sam, sale, bob), repair(sam, sale, "00:40")] {
      expect reply.status() == 404
    }

    first = cancel(sam, ownership(sam, device, 0))
    expect (first.status(), first.text_at("code")) == (409, "first_owner")
    expect log(sam).json_at("items") == "[{entry.body}]"
    expect sell(ann, device, bob, "00:30").status() == 201
    expect count(bob, device, "placements") == 0
  })
}

test "a reassigned ownership loses its placements for good" {
  with_server(() => {
    Start { ann, sam, device, .. } = start()
    (bob, cat) = (add_household("bob"), add_household("cat"))
    (study, hall) = (add_room(bob, "Study"), add_room(cat, "Hall"))
    _ = sell(ann, device, bob, "01:00")
    lost = place(bob, device, study, "01:00").int_at("id")

    (sale, before) = (ownership(sam, device, 1), ownerships(sam, device))
    entry = reassign(sam, sale, cat)
    expect (entry.status(), entry.text_at("action")) == (201, "reassign")
    expect (entry.int_at("before.size"), entry.int_at("after.size")) == (1, 1)
    expect before.ends_with("{entry.json_at("before.0")}]")
    expect ownerships(sam, device).ends_with("{entry.json_at("after.0")}]")
    expect count(ann, device, "readings") == 6 and never_owned(bob, device)
    expect (count(cat, device, "readings"), count(cat, device, "placements")) == (6, 0)
    _ = place(cat, device, hall, "01:00")
    expect (minutes(cat, hall, until), average(cat, hall, until)) == (55, "16.00")

    expect reassign(sam, sale, bob).status() == 201
    expect (count(bob, device, "readings"), count(bob, device, "placements")) == (6, 0)
    expect (minutes(bob, study, until), minutes(cat, hall, until)) == (0, 0)
    expect repair(sam, "placements/{lost}", "01:10").status() == 404
  })
}

test "when a device was handed back, cancelling the sale joins the seller's two ownerships" {
  with_server(() => {
    Start { ann, sam, device, nursery } = start()
    (bob, garage) = (add_household("bob"), add_room(ann, "Garage"))
    _ = (sell(ann, device, bob, "00:30"), sell(bob, device, ann, "01:00"))
    _ = place(ann, device, garage, "01:30")
    before = ownerships(sam, device)
    expect cancel(sam, ownership(sam, device, 1)).json_at("before") == before
    expect owned(ann) == ["00:00-"] and count(ann, device, "placements") == 2
    expect (minutes(ann, nursery, until), average(ann, nursery, until), minutes(ann, garage, until))
      == (85, "18.82", 25)
  })
}

test "where joined ownerships have a placement for one minute, the later one's stays" {
  with_server(() => {
    Start { ann, sam, device, nursery } = start()
    (bob, garage, attic) = (add_household("bob"), add_room(ann, "Garage"), add_room(ann, "Attic"))
    _ = place(ann, device, garage, "01:30")
    _ = (sell(ann, device, bob, "00:30"), sell(bob, device, ann, "01:00"))
    kept = place(ann, device, attic, "01:30").int_at("id")
    expect cancel(sam, ownership(sam, device, 1)).status() == 201
    placed = ann.client.get("/devices/{device.id}/placements")
    expect (placed.int_at("items.size"), placed.int_at("items.1.id")) == (2, kept)
    expect [nursery, attic, garage].map(room => minutes(ann, room, until)) == [85, 25, 0]
  })
}

test "any ownership can be reassigned, and joins the household's next" {
  with_server(() => {
    Start { ann, sam, device, nursery } = start()
    (bob, cat, dan) = (add_household("bob"), add_household("cat"), add_household("dan"))
    hall = add_room(cat, "Hall")
    _ = (sell(ann, device, bob, "00:30"), sell(bob, device, cat, "01:00"))
    _ = place(cat, device, hall, "01:00")

    sale = ownership(sam, device, 1)
    expect reassign(sam, sale, cat).status() == 201
    expect owned(cat) == ["00:30-"]
    expect (count(cat, device, "readings"), minutes(cat, hall, until)) == (9, 55)
    again = reassign(sam, sale, cat)
    expect (again.status(), again.text_at("code")) == (409, "same_owner")

    expect reassign(sam, ownership(sam, device, 0), dan).status() == 201
    expect count(dan, device, "readings") == 3
    expect never_owned(ann, device) and minutes(ann, nursery, until) == 0
  })
}

test "a missed sale can be recorded between two others" {
  with_server(() => {
    Start { ann, sam, device, nursery } = start()
    (bob, cat) = (add_household("bob"), add_household("cat"))
    _ = sell(ann, device, cat, "01:30")
    entry = scene.record_sale(sam, device, bob, "00:30")
    expect (entry.status(), entry.text_at("action")) == (201, "record")
    expect [ann, bob, cat].map(home => count(home, device, "readings")) == [3, 6, 3]
    expect minutes(ann, nursery, until) == 25 and count(bob, device, "placements") == 0
    expect (entry.int_at("before.size"), entry.text_at("before.0.ends_at")) == (1, at("01:30"))
    expect ownerships(sam, device)
      .starts_with("[{entry.json_at("after.0")},{entry.json_at("after.1")},")

    for (buyer, starts_at, expected) in [
      (bob, "2027-02-28T23:00:00Z", "409 out_of_order"),
      (bob, "2027-03-01T00:30:00Z", "409 minute_taken"),
      (ann, "2027-03-01T00:00:00Z", "409 minute_taken"),
      (bob, "2027-03-01T00:40:00Z", "409 same_owner"),
      (bob, "2027-03-01T09:02:00Z", "400 in_future"),
      (sam, "2027-03-01T00:40:00Z", "400 unknown_household"),
    ] {
      expect outcome(scene.send_missed_sale(sam, device.id, buyer.id, starts_at)) == expected
    }

    for starts_at in ["1999-12-31T23:59:00Z", "2027-03-01T00:40:30Z"] {
      expect scene.send_missed_sale(sam, device.id, cat.id, starts_at).text_at("field")
        == "starts_at"
    }

    expect scene.record_sale(sam, ann, bob, "00:40").status() == 404  // She isn't a device.
    expect log(sam).json_at("items") == "[{entry.body}]"
  })
}

test "a missed sale is refused for its body, its device, its date, its buyer and then a clash" {
  with_server(() => {
    Start { ann, sam, device, .. } = start()
    (unknown, far) = ("00000000-0000-4000-8000-000000000009", "2999-01-01T00:00:00Z")
    blank = scene.send_missed_sale(sam, unknown, unknown, far, "")
    expect (blank.status(), blank.text_at("field")) == (400, "reason")
    expect scene.send_missed_sale(sam, unknown, unknown, far).status() == 404
    expect outcome(scene.send_missed_sale(sam, device.id, unknown, far)) == "400 in_future"
    expect outcome(scene.send_missed_sale(sam, device.id, unknown, at("00:00")))
      == "400 unknown_household"
    expect outcome(scene.send_missed_sale(sam, device.id, ann.id, at("00:00")))
      == "409 minute_taken"
    expect log(sam).json_at("items") == "[]"
  })
}

test "a missed sale joins its buyer's next ownership, or lasts until they sell" {
  with_server(() => {
    Start { ann, sam, device, .. } = start()
    (bob, cat) = (add_household("bob"), add_household("cat"))
    study = add_room(bob, "Study")
    _ = (sell(ann, device, bob, "01:00"), place(bob, device, study, "01:00"))
    before = ownerships(sam, device)
    entry = scene.record_sale(sam, device, bob, "00:30")
    expect (entry.json_at("before"), entry.json_at("after")) == (before, ownerships(sam, device))
    expect owned(bob) == ["00:30-"] and minutes(bob, study, until) == 55

    expect scene.record_sale(sam, device, cat, "01:30").status() == 201
    expect (owned(bob), owned(cat), minutes(bob, study, until)) == (["00:30-01:30"], ["01:30-"], 25)
    expect sell(bob, device, ann, "03:00").text_at("code") == "not_owner"
    expect sell(cat, device, ann, "03:00").status() == 201
  })
}

test "only staff correct a record, with a reason, and a repeat under one key is logged once" {
  with_server(() => {
    Start { ann, sam, device, nursery } = start()
    (bob, cat) = (add_household("bob"), add_household("cat"))
    _ = sell(ann, device, bob, "01:00")
    sale = ownership(sam, device, 1)
    to_cat = json.object().put("household_id", cat.id)
    corrections = [
      ("placements/{place(ann, device, none, "00:10").int_at("id")}/cancel", json.object()),
      (
        "main-sensors/{choose_main(ann, nursery, none, "00:10").int_at("id")}/cancel",
        json.object(),
      ),
      ("{sale}/reassign", to_cat),
      ("{sale}/cancel", json.object()),
      ("devices/{device.id}/transfers", to_cat.put("starts_at", at("00:30"))),
    ]
    before = ownerships(sam, device)
    for (path, fields) in corrections {
      for caller in [ann, bob, device] {
        expect caller.client.post("/support/{path}", fields.put("reason", "mine").finish()).status()
          == 403
      }

      for body in [
        fields.finish(),
        fields.put("reason", "").finish(),
        fields.put("reason", " ").finish(),
      ] {
        reply = sam.client.post("/support/{path}", body)
        expect (reply.status(), reply.text_at("field")) == (400, "reason")
      }
    }

    for other in [sam, device] {
      expect outcome(reassign(sam, sale, other)) == "400 unknown_household"
    }

    for list in ["ownerships", "placements", "main-sensors"] {
      expect cancel(sam, "{list}/99").status() == 404
    }

    expect log(sam).int_at("items.size") == 0 and ownerships(sam, device) == before

    for (path, fields) in corrections {
      (client, body) = (
        scene.operator().with_header("idempotency-key", path),
        fields.put("reason", "why").finish(),
      )
      entry = client.post("/support/{path}", body)
      expect (entry.status(), entry.text_at("made_by"), entry.text_at("reason"))
        == (201, "operator", "why")
      expect client.post("/support/{path}", body).body == entry.body
    }

    expect log(sam).int_at("items.size") == 5
  })
}

test "joined ownerships may pass the quota of placements, and one can still be replaced" {
  with_server(() => {
    Start { ann, sam, device, nursery } = start()
    bob = add_household("bob")
    _ = (sell(ann, device, bob, "00:30"), sell(bob, device, ann, "01:00"))
    scene.run_sql("""
      insert into placement (household_id, ownership_id, starts_at)
      select household_id, id, starts_at - n * interval '1 minute'
      from ownership, generate_series(1, 9999) n where id = 1
      """)
    _ = place(ann, device, none, "01:30")
    expect cancel(sam, ownership(sam, device, 1)).status() == 201
    expect place(ann, device, none, "01:40").text_at("code") == "quota_reached"
    expect place(ann, device, nursery, "01:30").status() == 201
  })
}

test "the quota of sales doesn't refuse a missed one, or count one that's cancelled" {
  with_server(() => {
    Start { ann, sam, device, .. } = start()
    homes = [ann, add_household("bob")]
    for n in 1..=200 {
      _ = sell(homes[(n + 1) % 2], device, homes[n % 2], scene.clock(n))
    }

    expect sell(ann, device, homes[1], "04:00").text_at("code") == "quota_reached"
    missed = scene.record_sale(sam, device, homes[1], "04:00").int_at("after.1.id")
    for record in ["ownerships/{missed}", "ownerships/2"] {
      expect cancel(sam, record).status() == 201
    }

    expect sell(ann, device, homes[1], "04:00").status() == 201
  })
}

test "of one correction that's sent several times at once, only one is made" {
  with_server(() => {
    Start { ann, sam, device, .. } = start()
    (bob, cat) = (add_household("bob"), add_household("cat"))
    stray = "placements/{place(ann, device, none, "00:10").int_at("id")}"
    expect tasks.map_index(3, _ => cancel(sam, stray).status()).sorted() == [201, 404, 404]
    expect tasks.map_index(3, _ => scene.record_sale(sam, device, bob, "01:00").status()).sorted()
      == [201, 409, 409]
    sale = ownership(sam, device, 1)
    _ = place(bob, device, none, "01:00")
    expect tasks.map_index(3, _ => reassign(sam, sale, cat).status()).sorted() == [201, 409, 409]
    expect tasks.map_index(3, _ => cancel(sam, sale).status()).sorted() == [201, 404, 404]
    expect log(sam).int_at("items.size") == 4
  })
}

type Home = Int where 0 <= it < 3
type Nth = Int where 1 <= it <= 4
type Hour = Int where 0 <= it <= 8

type Call =
  | cancel(Nth)
  | reassign(Nth, Home)
  | record_sale(Home, Hour)
  | move(Nth, Hour)
  | sell(Home, Home, Hour)
  | place(Home, Hour)

type Calls = List<Call> where it.size <= 8

fn Call.send(self, sam: Account, homes: [Account], device: Account) -> Reply {
  match self {
    :cancel(id) => cancel(sam, "ownerships/{id}")
    :reassign(id, home) => reassign(sam, "ownerships/{id}", homes[home])
    :record_sale(home, hour) => scene.record_sale(sam, device, homes[home], "0{hour}:00")
    :move(id, hour) => repair(sam, "ownerships/{id}", "0{hour}:00")
    :sell(seller, buyer, hour) => sell(homes[seller], device, homes[buyer], "0{hour}:00")
    :place(home, hour) => place(homes[home], device, none, "0{hour}:00")
  }
}

test "a device has one owner at a time, whatever corrections, sales and placements arrive at once" (
  calls: Calls,
) {
  set_time_limit(5m)
  with_server(() => {
    (homes, sam) = (["ann", "bob", "cat"].map(name => add_household(name)), add_support("sam"))
    device = add_device(homes[0], "T-1")
    for time in ["03:00", "08:00"] { expect place(homes[0], device, none, time).status() == 201 }
    for (seller, buyer, time) in [(0, 1, "02:00"), (1, 0, "04:00"), (0, 2, "06:00")] {
      expect sell(homes[seller], device, homes[buyer], time).status() == 201
      expect place(homes[buyer], device, none, time).status() == 201
    }

    _ = scene.upload(device, [("08:30:00", "20")])
    statuses = tasks.map_index(calls.size, i => calls[i].send(sam, homes, device).status())
    expect statuses.all(status => status is 200 | 201 | 400 | 404 | 409)

    found = sam.client.get("/support/devices/{device.id}/ownerships")
    last = found.int_at("items.size") - 1
    expect found.json_at("items.{last}.ends_at") == "null"
    for i in 0..last {
      expect found.text_at("items.{i}.ends_at") == found.text_at("items.{i + 1}.starts_at")
      expect found.text_at("items.{i}.household_id") != found.text_at("items.{i + 1}.household_id")
    }

    // No placement is left out of an ownership that its household had at its date.
    for home in homes {
      placed = home.client.get("/devices/{device.id}/placements")
      if placed.status() == 404 { continue }
      for p in 0..placed.int_at("items.size") {
        date = placed.text_at("items.{p}.starts_at")
        starts = listed(found, "items", ["starts_at"])
        then = starts.find_last_where(start => start <= date) else continue
        if found.text_at("items.{then}.household_id") == home.id {
          expect placed.int_at("items.{p}.ownership_id") == found.int_at("items.{then}.id")
        }
      }
    }

    for home in homes {
      sees_it = home.client.get("/devices/{device.id}/readings").contains("celsius")
      expect sees_it == (home.id == found.text_at("items.{last}.household_id"))
    }

    var made = 0
    for i, call in calls {
      if statuses[i] < 300 and not (call is :sell(_, _, _) | :place(_, _)) { made += 1 }
    }

    expect log(sam).int_at("items.size") == made
  })
}
