import keys
import server/scenarios
import ./scene { add_device, add_household, add_room, with_server }

with scenarios
with Keys, keys.KeyChecks = scene.fake_keys()

test "a room's main sensors are listed by date, and a second for one minute replaces the first" {
  with_server(() => {
    ann = add_household("ann")
    (room, first, second) = (add_room(ann, "Hall"), add_device(ann, "T-1"), add_device(ann, "T-2"))
    expect scene.choose_main(ann, room, none, "05:00").status() == 201
    expect scene.choose_main(ann, room, first.id, "01:00").status() == 201
    expect scene.choose_main(ann, room, second.id, "01:00").status() == 201

    listed = ann.client.get("/rooms/{room}/main-sensors")
    expect listed.int_at("items.size") == 2
    expect listed.text_at("items.0.device_id") == second.id
    expect listed.json_at("items.1.device_id") == "null"
  })
}

test "a choice of main sensor that replaces another has its id" {
  with_server(() => {
    ann = add_household("ann")
    (nursery, device) = (add_room(ann, "Nursery"), add_device(ann, "T-1"))
    first = scene.choose_main(ann, nursery, device.id, "00:00")
    second = scene.choose_main(ann, nursery, none, "00:00")
    expect (first.status(), second.status()) == (201, 201)
    expect second.int_at("id") == first.int_at("id")
  })
}

test "a household chooses only for its own room, among the devices that it had then" {
  with_server(() => {
    (ann, bo) = (add_household("ann"), add_household("bo"))
    (device, anns, bos) = (add_device(ann, "T-1"), add_room(ann, "Hall"), add_room(bo, "Hall"))
    expect scene.choose_main(ann, bos, device.id, "01:00").status() == 404
    expect scene.choose_main(bo, bos, device.id, "01:00").status() == 404
    expect bo.client.get("/rooms/{anns}/main-sensors").status() == 404
    expect scene.choose_main(ann, anns, device.id, "10:00").text_at("code") == "in_future"
    _ = scene.sell(ann, device, bo, "04:00")
    expect scene.choose_main(ann, anns, device.id, "04:00").text_at("code") == "not_owned_then"
  })
}

test "a room has at most 10,000 choices of main sensor" {
  with_server(() => {
    ann = add_household("ann")
    room = add_room(ann, "Hall")
    scene.run_sql("""
      insert into main_sensor (household_id, room_id, starts_at)
      select household_id, id, timestamptz '2026-01-01Z' + n * interval '1 minute'
      from room, generate_series(1, 9999) n
      """)
    expect scene.choose_main(ann, room, none, "01:00").status() == 201
    expect scene.choose_main(ann, room, none, "02:00").text_at("code") == "quota_reached"
  })
}
