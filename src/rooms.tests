import keys
import server/scenarios
import ./scene { add_household, with_server }

with scenarios
with Keys, keys.KeyChecks = scene.fake_keys()

test "a room's comfort range is 18 to 24 until it's changed, and can't be upside down" {
  with_server(() => {
    ann = add_household("ann")
    id = "{scene.add_room(ann, "Nursery")}"
    path = "/rooms/{id}"
    expect ann.client.get("/rooms").json_at("items")
      == `[{"id":ID,"name":"Nursery","comfort_low":18.00,"comfort_high":24.00}]`.replace("ID", id)
    expect ann.client.patch(path, `{"comfort_high":20.5}`).body
      == `{"id":ID,"name":"Nursery","comfort_low":18.00,"comfort_high":20.50}`.replace("ID", id)
    expect ann.client.patch(path, `{"comfort_low":21}`).status() == 400
    expect ann.client.post("/rooms", `{"name":"Sauna","comfort_low":80}`).status() == 400
  })
}

test "a comfort range has at most two decimal places" {
  with_server(() => {
    ann = add_household("ann")
    expect ann.client.post("/rooms", `{"name":"Hall","comfort_low":18.125}`).status() == 400
    room = scene.add_room(ann, "Hall")
    expect ann.client.patch("/rooms/{room}", `{"comfort_high":23.999}`).status() == 400
  })
}

test "rooms are listed in the order that they were added, across pages" {
  with_server(() => {
    ann = add_household("ann")
    ids = List.filled_by(8, i => scene.add_room(ann, "Room {i}"))
    first = ann.client.get("/rooms?limit=4")
    second = ann.client.get("/rooms?after={first.text_at("next")}")
    expect [first, second].flat_map(page => List.filled_by(4, i => page.int_at("items.{i}.id")))
      == ids
  })
}

test "a household can't see or change another's room" {
  with_server(() => {
    (ann, bo) = (add_household("ann"), add_household("bo"))
    room = scene.add_room(ann, "Nursery")
    expect bo.client.get("/rooms").int_at("items.size") == 0
    expect bo.client.patch("/rooms/{room}", `{"name":"Mine"}`).status() == 404
  })
}

test "a household has at most 500 rooms" {
  with_server(() => {
    ann = add_household("ann")
    scene.run_sql("""
      insert into room (household_id, name, comfort_low, comfort_high)
      select account.id, 'Room', 18, 24 from account, generate_series(1, 499)
      """)
    expect ann.client.post("/rooms", `{"name":"Last"}`).status() == 201
    expect ann.client.post("/rooms", `{"name":"Over"}`).text_at("code") == "quota_reached"
  })
}
