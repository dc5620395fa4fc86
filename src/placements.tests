import keys
import server/scenarios
import ./scene { add_device, add_household, add_room, at, with_server }

with scenarios
with Keys, keys.KeyChecks = scene.fake_keys()

test "placements can be recorded in any order, and a second for one minute replaces the first" {
  with_server(() => {
    ann = add_household("ann")
    (device, nursery) = (add_device(ann, "T-1"), add_room(ann, "Nursery"))
    expect scene.place(ann, device, none, "05:00").status() == 201
    expect scene.place(ann, device, add_room(ann, "Garage"), "01:00").status() == 201
    expect scene.place(ann, device, nursery, "01:00").status() == 201

    listed = ann.client.get("/devices/{device.id}/placements")
    expect listed.int_at("items.size") == 2
    expect listed.int_at("items.0.room_id") == nursery
    expect listed.text_at("items.1.starts_at") == at("05:00")
    expect listed.json_at("items.1.room_id") == "null"
  })
}

test "a placement that replaces another has its id" {
  with_server(() => {
    ann = add_household("ann")
    device = add_device(ann, "T-1")
    first = scene.place(ann, device, add_room(ann, "Nursery"), "00:00")
    second = scene.place(ann, device, none, "00:00")
    expect (first.status(), second.status()) == (201, 201)
    expect second.int_at("id") == first.int_at("id")
  })
}

test "a household places only its own device, in its own room, at a time when it had it" {
  with_server(() => {
    (ann, bo) = (add_household("ann"), add_household("bo"))
    (device, anns, bos) = (add_device(ann, "T-1"), add_room(ann, "Hall"), add_room(bo, "Hall"))
    path = "/devices/{device.id}/placements"
    expect scene.place(bo, device, bos, "01:00").status() == 404
    expect bo.client.get(path).status() == 404
    expect scene.place(ann, device, bos, "01:00").status() == 404
    expect scene.place(ann, device, anns, "10:00").text_at("code") == "in_future"
    expect ann.client.post(path, `{"room_id":null,"starts_at":"2027-02-28T23:59:00Z"}`)
        .text_at("code")
      == "not_owned_then"
    expect ann.client.post(path, `{"starts_at":"2027-03-01T01:00:00Z"}`).text_at("field")
      == "room_id"
    expect ann.client.post(path, `{"room_id":null,"starts_at":"2026-02-30T00:00:00Z"}`).status()
      == 400
  })
}

test "an ownership has at most 10,000 placements, and one can still be replaced" {
  with_server(() => {
    ann = add_household("ann")
    device = add_device(ann, "T-1")
    scene.run_sql("""
      insert into placement (household_id, ownership_id, starts_at)
      select household_id, id, starts_at - n * interval '1 minute'
      from ownership, generate_series(1, 9999) n
      """)
    expect scene.place(ann, device, none, "01:00").status() == 201
    expect scene.place(ann, device, none, "02:00").text_at("code") == "quota_reached"
    expect scene.place(ann, device, add_room(ann, "Hall"), "01:00").status() == 201
  })
}

test "the database refuses to put a device in another household's room" {
  with_server(() => {
    _ = add_device(add_household("ann"), "T-1")
    _ = add_room(add_household("bo"), "Hall")
    expect scene.run_sql("""
      insert into placement (household_id, ownership_id, room_id, starts_at)
      select ownership.household_id, ownership.id, room.id, starts_at from ownership, room
      """) fails error.Error { cause: :foreign_key(_), .. }
  })
}
