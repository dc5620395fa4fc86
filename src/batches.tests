// Which JSON a device may send, and what gets its whole batch refused.
import keys
import server/scenarios
import ./scene {
  add_device, add_household, rejections, seen, upload_in_turn, upload_json, with_nursery,
  with_server,
}

with scenarios
with Keys, keys.KeyChecks = scene.fake_keys()

test "a batch has at most 1,000 readings" {
  with_server(() => {
    device = add_device(add_household("ann"), "T-1")
    expect scene.upload(device, List.filled(1_000, ("01:00:00", "20"))).int_at("duplicates") == 999
    expect scene.upload(device, List.filled(1_001, ("01:00:00", "20"))).status() == 400
  })
}

test "a batch has at most 256 KiB" {
  with_server(() => {
    device = add_device(add_household("ann"), "T-1")
    batch = `{"readings":[{"taken_at":"2027-03-01T00:05:00Z","celsius":20}]}`
    expect device.client.post("/readings", batch.pad_end(262_145)).status() == 413
    expect device.client.post("/readings", batch.pad_end(262_144)).int_at("added") == 1
  })
}

test "a reading in the wrong format gets its whole batch a 400, so that the device keeps it" {
  bad = each(
    `{"taken_at":"2026-01-01T00:05:00","celsius":21}`,
    `{"taken_at":"0000-00-00T00:00:00","celsius":21}`,
    `{"taken_at":"0000-0-00T00:00:00Z","celsius":21}`,
    `{"taken_at":"0000-00-00T00:00:00.Z","celsius":21}`,
    `{"taken_at":"YYYY-MM-DDT00:00:00Z","celsius":21}`,
    `{"taken_at":" ","celsius":21}`,
    `{"taken_at":"null","celsius":21}`,
    `{"taken_at":1767225600,"celsius":21}`,
    `{"taken_at":null,"celsius":"abc"}`,
    `{"taken_at":"2026-01-01T00:05:00Z","celsius":true}`,
    `{"taken_at":"2026-01-01T00:05:00Z","celsius":21,"battery":80}`,
    `{"time":"2026-01-01T00:05:00Z","celsius":21}`,
    "null",
  )
  with_nursery((ann, _, device) => {
    good = `{"taken_at":"2027-03-01T00:00:00Z","celsius":20}`
    expect upload_json(device, [good, bad]).status() == 400
    expect seen(ann, device) == ""
  })
}

test "a batch is malformed if a temperature is neither a number nor a failed measurement" {
  celsius = each(
    "true",
    "[20]",
    `"abc"`,
    `"null"`,
    `" "`,
    `"NaN "`,
    `"-NaN"`,
    `"inf"`,
    `"+Infinity"`,
    `" 20"`,
    `"+20"`,
    `".5"`,
    `"020"`,
  )
  with_server(() => {
    device = add_device(add_household("ann"), "T-1")
    reply = scene.upload(device, [("01:00:00", "20"), ("02:00:00", celsius)])
    expect (reply.status(), reply.text_at("field")) == (400, "readings[1].celsius")
    expect scene.upload(device, [("01:00:00", `"20"`)]).int_at("added") == 1
  })
}

test "a null and a number are read the same with spaces around them" {
  with_nursery((ann, _, device) => {
    receipt = upload_in_turn(device, [" null\n", "\t21.0625 ", ` "21.135" `])
    expect rejections(receipt) == ["0 no_temperature"]
    expect seen(ann, device) == "21.06 21.14"
  })
}

test "a time may have a space, an offset with no colon, or digits past the microsecond" {
  with_nursery((ann, _, device) => {
    receipt = upload_json(device, [
      `{"taken_at":"2027-03-01 00:05:00Z","celsius":20}`,
      `{"taken_at":"2027-03-01T01:05:00+0100","celsius":21}`,
      `{"taken_at":"2027-03-01T00:05:00.0000004Z","celsius":22}`,
      `{"taken_at":"2026-02-30 00:05:00Z","celsius":20}`,
      `{"taken_at":"2026-02-30T01:05:00+0100","celsius":20}`,
    ])
    expect (receipt.int_at("added"), receipt.int_at("duplicates")) == (1, 2)
    expect rejections(receipt) == ["3 clock_not_set", "4 clock_not_set"]
    expect seen(ann, device) == "20.00"
  })
}

test "a reading from an unset clock is rejected by itself" {
  with_nursery((ann, _, device) => {
    receipt = upload_json(device, [
      `{"taken_at":"2027-03-01T00:00:00Z","celsius":20}`,
      `{"taken_at":"0000-00-00T00:00:00Z","celsius":21}`,
      `{"taken_at":"2026-02-30T00:00:00Z","celsius":21}`,
      `{"taken_at":"2026-01-01T25:00:00+01:00","celsius":21}`,
      `{"taken_at":"","celsius":21}`,
      `{"taken_at":null,"celsius":21}`,
      `{"celsius":21}`,
      `{}`,
    ])
    expect receipt.status() == 200 and receipt.int_at("added") == 1
    expect rejections(receipt) == List.filled_by(7, i => "{i + 1} clock_not_set")
    expect seen(ann, device) == "20.00"
  })
}

test "a failed measurement is rejected by itself, and leaves its moment free" {
  with_nursery((ann, _, device) => {
    receipt = upload_json(device, [
      `{"taken_at":"2027-03-01T00:01:00Z","celsius":20}`,
      `{"taken_at":"2027-03-01T00:02:00Z","celsius":"NaN"}`,
      `{"taken_at":"2027-03-01T00:02:00Z","celsius":"nan"}`,
      `{"taken_at":"2027-03-01T00:02:00Z","celsius":"Infinity"}`,
      `{"taken_at":"2027-03-01T00:02:00Z","celsius":"-Infinity"}`,
      `{"taken_at":"2027-03-01T00:02:00Z","celsius":""}`,
      `{"taken_at":"2027-03-01T00:02:00Z"}`,
    ])
    expect receipt.status() == 200
    expect (receipt.int_at("added"), receipt.int_at("duplicates")) == (1, 0)
    expect rejections(receipt) == List.filled_by(6, i => "{i + 1} no_temperature")
    expect scene.upload(device, [("00:02:00", "19")]).int_at("added") == 1
    expect seen(ann, device) == "20.00 19.00"
  })
}
