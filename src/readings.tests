import keys
import server/scenarios
import ./scene { add_device, add_household, listed, seen, upload_in_turn, upload_json, with_server }

with scenarios
with Keys, keys.KeyChecks = scene.fake_keys()

test "readings that are uploaded after a sale go to whoever owned the device when they were taken" {
  with_server(() => {
    (ann, bo, cy) = (add_household("ann"), add_household("bo"), add_household("cy"))
    device = add_device(ann, "T-1")
    _ = scene.sell(ann, device, bo, "04:00")
    _ = scene.sell(bo, device, ann, "06:00")
    _ = scene.upload(device, [("06:00:00", "4"), ("04:00:00", "2"), ("05:59:59.999999", "3")])
    _ = scene.upload(device, [("03:59:59.999999", "1")])
    expect seen(ann, device) == "1.00 4.00"
    expect seen(bo, device) == "2.00 3.00"
    expect cy.client.get("/devices/{device.id}/readings").status() == 404

    next = ann.client.get("/devices/{device.id}/readings?limit=1").text_at("next")
    expect ann.client.get("/devices/{device.id}/readings?after={next}").json_at("items.0.celsius")
      == "4.00"
  })
}

test "pages of any size have each of a household's readings once, oldest first" {
  with_server(() => {
    (ann, bo) = (add_household("ann"), add_household("bo"))
    device = add_device(ann, "T-1")
    for (lent, back) in [("01:00", "02:00"), ("03:00", "04:00")] {
      _ = (scene.sell(ann, device, bo, lent), scene.sell(bo, device, ann, back))
    }

    _ = scene.sell(ann, device, bo, "05:00")
    _ = scene.upload(device, [("01:00:00", "9"), ("03:59:59.999999", "9"), ("05:00:00", "9")])
    _ = scene.upload(device, [
      ("04:00:00.000001", "5"),
      ("04:00:00.000002", "6"),
      ("04:00:00", "4"),
    ])
    _ = scene.upload(device, [
      ("00:00:00", "1"),
      ("00:59:59.999998", "2"),
      ("00:59:59.999999", "3"),
    ])
    for limit in 1..=7 {
      var pages = List<List<Text>>(), after = ""
      loop {
        page = ann.client.get("/devices/{device.id}/readings?limit={limit}&after={after}")
        pages.push(listed(page, "items", ["celsius"]))
        if not page.body.contains(`"next"`) { break }
        after = page.text_at("next")
      }

      expect pages.flat_map(page => copy page) == List.filled_by(6, i => "{i + 1}.00")
      expect pages.size == 6.ceil_div(limit) and pages[0].size == min(limit, 6)
    }
  })
}

test "a cursor from an earlier build still works, and one that no page gave is refused" {
  with_server(() => {
    ann = add_household("ann")
    scene.run_sql("""
      with added as (
        insert into account (id, name, role) values ('81e1d8ab-b2ce-4620-9dec-1f9daa88507d', 'T-1', 'device')
        returning id),
        device as (insert into device select id, 'T-1', 30 from added)
      insert into ownership (device_id, household_id, starts_at)
      select added.id, account.id, '2024-01-01T00:00Z' from added, account
      """)
    device = scene.signed_in("T-1", "81e1d8ab-b2ce-4620-9dec-1f9daa88507d")
    _ = upload_json(device, [`{"taken_at":"2024-01-01T00:00:00Z","celsius":1}`])

    // It's the `next` that followed that reading.
    kept = "g3x4h6u87GLB2PNYJDgxZTFkOGFiLWIyY2UtNDYyMC05ZGVjLTFmOWRhYTg4NTA3ZMHY81YyMDI0LTAxLTAxIDAwOjAwOjAwKzAwG_aXomYA"
    path = "/devices/{device.id}/readings?limit=1&after="
    expect ann.client.get(path + kept).body == `{"items":[]}`
    _ = upload_in_turn(device, ["2", "3"])
    page = ann.client.get(path + kept)
    expect page.json_at("items.0.celsius") == "2.00"
    expect ann.client.get(path + page.text_at("next")).json_at("items.0.celsius") == "3.00"

    _ = (scene.add_room(ann, "Hall"), scene.add_room(ann, "Shed"))
    of_rooms = ann.client.get("/rooms?limit=1").text_at("next")
    for cursor in [of_rooms, "abc", codec.base64_url("0000-01-01T00:00:00Z")] {
      expect ann.client.get(path + cursor).status() == 400
    }
  })
}
