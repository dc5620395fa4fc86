import keys
import server/scenarios { wait }
import ./scene { add_device, add_household, add_room, at, history, place, upload, with_server }

with scenarios
with Keys, keys.KeyChecks = scene.fake_keys()

test "late readings follow a thermometer from the nursery to the garage to a new owner" {
  with_server(() => {
    (ann, bo) = (add_household("ann"), add_household("bo"))
    (nursery, garage, den) =
      (add_room(ann, "Nursery"), add_room(ann, "Garage"), add_room(bo, "Den"))
    device = add_device(ann, "T-1")
    _ = place(ann, device, nursery, "01:00")
    _ = place(ann, device, garage, "02:00")
    _ = scene.sell(ann, device, bo, "03:00")
    _ = place(bo, device, den, "03:00")
    _ = upload(device, [
      ("03:10:00", "22"),
      ("02:59:59", "5"),
      ("01:50:00", "20"),
      ("01:00:00", "19"),
    ])

    expect history(ann, nursery, "00:00", "05:00") == "00:00=? 01:00=19 01:30=? 01:50=20 02:00=?"
    expect history(ann, garage, "00:00", "05:00") == "00:00=? 02:59=5 03:00=?"
    expect history(bo, den, "00:00", "05:00") == "00:00=? 03:10=22 03:40=?"
    expect bo.client.get("/rooms/{garage}/history?from={at("00:00")}&until={at("05:00")}").status()
      == 404
  })
}

test "a spare fills in while the main sensor is stale, and takes over when it's made the main one" {
  with_server(() => {
    ann = add_household("ann")
    (room, worn, spare) =
      (add_room(ann, "Hall"), add_device(ann, "T-1"), add_device(ann, "T-2", 600))
    for device in [worn, spare] { _ = place(ann, device, room, "00:00") }
    _ = scene.choose_main(ann, room, worn.id, "00:00")
    _ = scene.choose_main(ann, room, spare.id, "02:10")
    _ = upload(worn, [("01:00:00", "20"), ("02:00:00", "21"), ("02:20:00", "22")])
    _ = upload(spare, [("01:10:00", "15")])
    expect history(ann, room, "01:00", "03:00") == "01:00=20 01:30=15 02:00=21 02:10=15"

    reply = ann.client.get("/rooms/{room}/history?from={at("01:45")}&until={at("01:50")}")
    expect reply.json_at("stretches")
      == `[{"from":"2027-03-01T01:45:00.000Z",`
        + `"until":"2027-03-01T01:50:00.000Z","celsius":15.00,"device_id":"ID","is_main":false}]`.replace(
          "ID",
          spare.id,
        )
  })
}

test "a main sensor that's sold and bought back is the main one again once it's placed" {
  with_server(() => {
    (ann, bob) = (add_household("ann"), add_household("bob"))
    (nursery, chosen, spare) =
      (add_room(ann, "Nursery"), add_device(ann, "T-1"), add_device(ann, "T-2", 60))
    for device in [chosen, spare] { _ = place(ann, device, nursery, "00:00") }
    _ = scene.choose_main(ann, nursery, chosen.id, "00:00")
    _ = upload(spare, [("00:00:00", "15")])
    _ = upload(chosen, [("00:05:00", "20"), ("00:25:00", "21"), ("00:35:00", "22")])
    _ = (scene.sell(ann, chosen, bob, "00:10"), scene.sell(bob, chosen, ann, "00:20"))
    expect history(ann, nursery, "00:00", "01:00") == "00:00=15 00:05=20 00:10=15"

    _ = place(ann, chosen, nursery, "00:30")
    expect history(ann, nursery, "00:00", "01:00") == "00:00=15 00:05=20 00:10=15 00:35=22"
    reply = ann.client.get("/rooms/{nursery}/history?from={at("00:00")}&until={at("01:00")}")
    expect reply.json_at("stretches.3.is_main") == "true"
  })
}

test "the last reading in a minute stands for it, and minutes that haven't begun are unknown" {
  with_server(() => {
    ann = add_household("ann")
    (room, device) = (add_room(ann, "Hall"), add_device(ann, "T-1"))
    _ = place(ann, device, room, "00:00")
    _ = upload(device, [("08:50:40", "21"), ("08:50:10", "20"), ("08:55:00", "21")])
    expect history(ann, room, "08:50", "10:00") == "08:50=21 09:01=?"
    wait(1h)
    expect history(ann, room, "09:24", "10:00") == "09:24=21 09:25=?"
  })
}

test "a period is whole minutes, in order, and at most 31 days" {
  with_server(() => {
    ann = add_household("ann")
    path = "/rooms/{add_room(ann, "Hall")}/history?from=2027-01-01T00:00:00Z"
    expect ann.client.get("{path}&until=2027-02-01T00:00:00Z").int_at("stretches.size") == 1
    expect ann.client.get("{path}&until=2027-02-01T00:01:00Z").text_at("code") == "period_too_long"
    expect ann.client.get("{path}&until=2027-01-01T00:00:00Z").status() == 400
    expect ann.client.get("{path}&until=2027-01-01T00:01:30Z").status() == 400
    expect ann.client.get(path).status() == 400
  })
}
