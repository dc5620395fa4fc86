import keys
import server/scenarios
import ./scene { add_household, with_server }

with scenarios
with Keys, keys.KeyChecks = scene.fake_keys()

test "a room's comfort range is 18 to 24 until it's changed, and can't be upside down" {
  with_server(() => {
    ann = add_household("ann")
    path = "/rooms/{scene.add_room(ann, "Nursery")}"
    expect ann.client.get("/rooms").json_at("items")
      == `[{"id":1,"name":"Nursery","comfort_low":18.00,"comfort_high":24.00}]`
    expect ann.client.patch(path, `{"comfort_high":20.5}`).body
      == `{"id":1,"name":"Nursery","comfort_low":18.00,"comfort_high":20.50}`
    expect ann.client.patch(path, `{"comfort_low":21}`).status() == 400
    expect ann.client.post("/rooms", `{"name":"Sauna","comfort_low":80}`).status() == 400
  })
}

test "a household can't see or change another's room" {
  with_server(() => {
    (ann, bo) = (add_household("ann"), add_household("bo"))
    room = scene.add_room(ann, "Nursery")
    expect bo.client.get("/rooms").int_at("items.size") == 0
    expect bo.client.patch("/rooms/{room}", `{"name":"Mine"}`).status() == 404
  })
}

test "a household has at most 500 rooms" {
  with_server(() => {
    ann = add_household("ann")
    scene.run_sql("""
      insert into room (household_id, name, comfort_low, comfort_high)
      select account.id, 'Room', 18, 24 from account, generate_series(1, 499)
      """)
    expect ann.client.post("/rooms", `{"name":"Last"}`).status() == 201
    expect ann.client.post("/rooms", `{"name":"Over"}`).text_at("code") == "quota_reached"
  })
}
