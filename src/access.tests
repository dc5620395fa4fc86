import keys
import server/access_test { Customer }
import server/scenarios
import ./scene { at, with_server }

with scenarios
with Keys, keys.KeyChecks = scene.fake_keys()

fn set_up_household(name: Str) -> Customer {
  (home, staff) = (scene.add_household(name), scene.add_support("support"))
  (room, device) =
    (scene.add_room(home, "{name}'s hall"), scene.add_device(home, "{name}'s device"))
  _ = scene.place(home, device, room, "00:00")
  _ = scene.choose_main(home, room, device.id, "00:00")
  _ = scene.upload(device, [("01:00:00", "{Int(name.bytes[0])}.25"[..])])
  spare = scene.add_device(home, "{name}'s spare")
  _ = scene.sell(home, spare, scene.add_household("{name}'s buyer"), "04:00")
  for view in ["history", "report"] {
    _ = home.client.get("/rooms/{room}/{view}?from={at("01:00")}&until={at("02:00")}")
  }

  Customer {
    people: [home.client, device.client],
    staff: [scene.operator(), staff.client],
    staff_only: ["/accounts/*", "POST /devices", "/support/*"],
  }
}

// This finds each route by itself, and fails if one household can see or change another's data.
test "each route keeps households apart" {
  set_time_limit(5m)
  access_test.run(with_server, set_up_household)
}
