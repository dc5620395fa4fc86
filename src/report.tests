import keys
import server/scenarios
import ./scene { add_device, add_household, add_room, at, with_server }

with scenarios
with Keys, keys.KeyChecks = scene.fake_keys()

test "a report weighs readings by time, and lists the hours outside comfort and the gaps" {
  with_server(() => {
    ann = add_household("ann")
    (room, device) = (add_room(ann, "Nursery"), add_device(ann, "T-1", 60))
    _ = scene.place(ann, device, room, "00:00")
    _ = scene.upload(device, [("01:00:00", "16"), ("01:10:00", "20"), ("03:00:00", "26")])

    path = "/rooms/{room}/report?from={at("01:00")}&until={at("03:40")}"
    report = ann.client.get(path)
    expect (report.int_at("measured_minutes"), report.int_at("unknown_minutes")) == (110, 50)
    expect report.json_at("average_celsius") == "21.82"  // (10 * 16 + 60 * 20 + 40 * 26) / 110
    expect (report.int_at("minutes_too_cold"), report.int_at("minutes_too_warm")) == (10, 40)
    expect report.json_at("hours_outside_comfort") == "0.83"
    expect report.json_at("gaps")
      == `[{"from":"2027-03-01T02:10:00.000Z","until":"2027-03-01T03:00:00.000Z"}]`
    expect add_household("bo").client.get(path).status() == 404

    _ = ann.client.patch("/rooms/{room}", `{"comfort_high":26}`)
    expect ann.client.get(path).json_at("hours_outside_comfort") == "0.17"
  })
}

test "a reading and a gap each carry on from one week's load to the next" {
  with_server(() => {
    ann = add_household("ann")
    (room, device) = (add_room(ann, "Nursery"), add_device(ann, "T-1"))
    _ = scene.place(ann, device, room, "00:00")
    _ = scene.upload(device, [("00:50:00", "20")])

    report = ann.client.get("/rooms/{room}/report?from=2027-02-15T01:00:00Z&until={at("02:00")}")
    expect report.int_at("measured_minutes") == 30 and report.int_at("gaps.size") == 2
    expect report.text_at("gaps.0.until") == at("00:50")
    expect report.text_at("gaps.1.from") == at("01:20")
  })
}

test "a room that never had a sensor is unknown throughout, for up to 366 days" {
  with_server(() => {
    ann = add_household("ann")
    path = "/rooms/{add_room(ann, "Attic")}/report?from=2028-01-01T00:00:00Z"
    report = ann.client.get("{path}&until=2029-01-01T00:00:00Z")
    expect report.int_at("unknown_minutes") == 527_040 and report.int_at("gaps.size") == 1
    expect report.json_at("average_celsius") == "null"
    expect ann.client.get("{path}&until=2029-01-01T00:01:00Z").text_at("code") == "period_too_long"
  })
}
