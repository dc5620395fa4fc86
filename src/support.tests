import keys
import tasks
import server/scenarios
import ./scene {
  Account, add_device, add_household, add_room, add_support, at, history, ownership, place, repair,
  with_server,
}

with scenarios
with Keys, keys.KeyChecks = scene.fake_keys()

test "repairing a sale's date moves readings between the two households, and can be undone" {
  with_server(() => {
    (ann, bo, sam) = (add_household("ann"), add_household("bo"), add_support("sam"))
    (device, anns, bos) = (add_device(ann, "T-1", 600), add_room(ann, "Hall"), add_room(bo, "Den"))
    _ = place(ann, device, anns, "00:00")
    _ = scene.sell(ann, device, bo, "02:00")
    _ = place(bo, device, bos, "02:00")
    _ = scene.upload(device, [("01:00:00", "1"), ("02:30:00", "2"), ("04:00:00", "3")])
    sale = ownership(sam, device, 1)

    expect repair(sam, sale, "03:00").text_at("starts_at") == at("03:00")
    expect history(ann, anns, "00:00", "05:00") == "00:00=? 01:00=1 02:30=2 03:00=?"
    expect history(bo, bos, "00:00", "05:00") == "00:00=? 04:00=3"
    expect bo.client.get("/devices/{device.id}/readings").int_at("items.size") == 1

    expect repair(sam, sale, "02:00").status() == 200
    expect history(ann, anns, "00:00", "05:00") == "00:00=? 01:00=1 02:00=?"
    expect history(bo, bos, "00:00", "05:00") == "00:00=? 02:30=2 04:00=3"

    log = sam.client.get("/support/repairs")
    expect log.int_at("items.size") == 2
    expect log.text_at("items.1.old_starts_at") == at("02:00")
    expect log.text_at("items.1.new_starts_at") == at("03:00")
    expect (log.text_at("items.1.made_by"), log.text_at("items.1.reason")) == (sam.id, "wrong date")
    expect scene.run_sql("delete from repair") fails error.Error { status: 500, .. }
  })
}

test "only support repairs a sale, with a reason, and keeps the owners in order" {
  with_server(() => {
    (ann, bo, sam) = (add_household("ann"), add_household("bo"), add_support("sam"))
    device = add_device(ann, "T-1")
    _ = scene.sell(ann, device, bo, "02:00")
    _ = scene.sell(bo, device, ann, "04:00")
    sale = ownership(sam, device, 1)
    expect repair(bo, sale, "01:00").status() == 403
    expect repair(sam, sale, "00:00").text_at("code") == "out_of_order"
    expect repair(sam, sale, "04:00").text_at("code") == "out_of_order"
    expect repair(sam, ownership(sam, device, 2), "10:00").text_at("code") == "in_future"
    expect repair(sam, "ownerships/99", "01:00").status() == 404
    expect sam.client.patch("/support/{sale}", `{"starts_at":"2027-03-01T01:00:00Z","reason":" "}`)
        .text_at("field")
      == "reason"
    expect sam.client.get("/support/repairs").int_at("items.size") == 0
    expect repair(sam, ownership(sam, device, 0), "01:59").status() == 200
  })
}

test "of two repairs at once that would cross, only one is made" {
  with_server(() => {
    (ann, bo, sam) = (add_household("ann"), add_household("bo"), add_support("sam"))
    device = add_device(ann, "T-1")
    _ = scene.sell(ann, device, bo, "02:00")
    _ = scene.sell(bo, device, ann, "06:00")
    (sales, times) = ([ownership(sam, device, 1), ownership(sam, device, 2)], ["05:00", "03:00"])
    expect tasks.map_index(2, i => repair(sam, sales[i], times[i]).status()).sorted() == [200, 409]
    expect sam.client.get("/support/repairs").int_at("items.size") == 1
  })
}

test "repairing a move's date moves readings between the two rooms, within the ownership" {
  with_server(() => {
    (ann, bo, sam) = (add_household("ann"), add_household("bo"), add_support("sam"))
    (device, hall, shed) = (add_device(ann, "T-1"), add_room(ann, "Hall"), add_room(ann, "Shed"))
    _ = place(ann, device, hall, "00:00")
    _ = place(ann, device, shed, "01:00")
    _ = scene.sell(ann, device, bo, "05:00")
    _ = scene.upload(device, [("01:50:00", "20"), ("02:10:00", "5")])
    move =
      "placements/{sam.client.get("/support/devices/{device.id}/placements").int_at("items.1.id")}"

    expect repair(ann, move, "02:00").status() == 403
    expect repair(sam, move, "00:00").text_at("code") == "minute_taken"
    expect repair(sam, move, "05:00").text_at("code") == "not_owned_then"
    expect repair(sam, move, "02:00").status() == 200
    expect history(ann, hall, "00:00", "05:00") == "00:00=? 01:50=20 02:00=?"
    expect history(ann, shed, "00:00", "05:00") == "00:00=? 02:10=5 02:40=?"
    expect sam.client.get("/support/repairs").text_at("items.0.kind") == "placement"
  })
}

test "repairing a main sensor's date changes which device is preferred" {
  with_server(() => {
    (ann, bo, sam) = (add_household("ann"), add_household("bo"), add_support("sam"))
    (room, first, second) = (add_room(ann, "Hall"), add_device(ann, "T-1"), add_device(ann, "T-2"))
    for device in [first, second] { _ = place(ann, device, room, "00:00") }
    _ = scene.choose_main(ann, room, first.id, "00:00")
    _ = scene.choose_main(ann, room, second.id, "01:10")
    _ = scene.sell(ann, second, bo, "05:00")
    _ = scene.upload(first, [("01:00:00", "1")])
    _ = scene.upload(second, [("01:00:00", "2")])
    choice =
      "main-sensors/{sam.client.get("/support/rooms/{room}/main-sensors").int_at("items.1.id")}"

    expect repair(ann, choice, "01:20").status() == 403
    expect repair(sam, choice, "00:00").text_at("code") == "minute_taken"
    expect repair(sam, choice, "05:00").text_at("code") == "not_owned_then"
    expect repair(sam, choice, "01:20").status() == 200
    expect history(ann, room, "01:00", "02:00") == "01:00=1 01:20=2 01:30=?"
    expect sam.client.get("/support/repairs").text_at("items.0.kind") == "main_sensor"
  })
}

test "a choice of a device that was never the household's is a 409 for staff, and a 404 for them" {
  with_server(() => {
    (ann, bo, sam) = (add_household("ann"), add_household("bo"), add_support("sam"))
    (room, device) = (add_room(ann, "Hall"), add_device(ann, "T-1"))
    choice = scene.choose_main(ann, room, device.id, "00:00").int_at("id")
    expect scene.reassign(sam, ownership(sam, device, 0), bo).status() == 201
    expect scene.outcome(repair(sam, "main-sensors/{choice}", "01:00")) == "409 not_owned_then"
    expect scene.choose_main(ann, room, device.id, "01:00").status() == 404
  })
}

test "staff find a device by exactly its serial" {
  with_server(() => {
    (ann, sam) = (add_household("ann"), add_support("sam"))
    (device, _) = (add_device(ann, "T-1"), add_device(ann, "T-10"))
    for client in [sam.client, scene.operator()] {
      expect client.get("/support/devices?serial=T-1").json_at("items")
        == "[{json.object().put("id", device.id).put("serial", "T-1").finish()}]"
    }

    for serial in ["t-1", "T-", "T-1%20", "T-_", "%25", "", "T".repeat(101)[..]] {
      expect sam.client.get("/support/devices?serial={serial}").json_at("items") == "[]"
    }

    expect sam.client.get("/support/devices").text_at("field") == "serial"
    expect sam.client.get("/support/devices?serial=%00").status() == 400
    for client in [ann.client, device.client] {
      expect client.get("/support/devices?serial=T-1").status() == 403
    }
  })
}

test "support's lists are empty for a device or a room that doesn't exist" {
  with_server(() => {
    _ = add_device(add_household("ann"), "T-1")
    (sam, device) = (add_support("sam"), "devices/00000000-0000-4000-8000-000000000009")
    for list in ["{device}/ownerships", "{device}/placements", "rooms/99/main-sensors"] {
      reply = sam.client.get("/support/{list}")
      expect (reply.status(), reply.json_at("items")) == (200, "[]")
    }
  })
}
