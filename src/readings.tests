import keys
import tasks
import time
import server/scenarios { Reply, kill, start }
import server/test_db
import ./scene {
  Account, add_device, add_household, listed, rejections, seen, upload_in_turn, upload_json,
  with_nursery, with_server,
}
import ./units { Degrees }

with scenarios
with Keys, keys.KeyChecks = scene.fake_keys()

test "readings that are uploaded after a sale go to whoever owned the device when they were taken" {
  with_server(() => {
    (ann, bo, cy) = (add_household("ann"), add_household("bo"), add_household("cy"))
    device = add_device(ann, "T-1")
    _ = scene.sell(ann, device, bo, "04:00")
    _ = scene.sell(bo, device, ann, "06:00")
    _ = scene.upload(device, [("06:00:00", "4"), ("04:00:00", "2"), ("05:59:59.999999", "3")])
    _ = scene.upload(device, [("03:59:59.999999", "1")])
    expect seen(ann, device) == "1.00 4.00"
    expect seen(bo, device) == "2.00 3.00"
    expect cy.client.get("/devices/{device.id}/readings").status() == 404

    next = ann.client.get("/devices/{device.id}/readings?limit=1").text_at("next")
    expect ann.client.get("/devices/{device.id}/readings?after={next}").json_at("items.0.celsius")
      == "4.00"
  })
}

test "pages of any size have each of a household's readings once, oldest first" {
  with_server(() => {
    (ann, bo) = (add_household("ann"), add_household("bo"))
    device = add_device(ann, "T-1")
    for (lent, back) in [("01:00", "02:00"), ("03:00", "04:00")] {
      _ = (scene.sell(ann, device, bo, lent), scene.sell(bo, device, ann, back))
    }

    _ = scene.sell(ann, device, bo, "05:00")
    _ = scene.upload(device, [("01:00:00", "9"), ("03:59:59.999999", "9"), ("05:00:00", "9")])
    _ = scene.upload(device, [
      ("04:00:00.000001", "5"),
      ("04:00:00.000002", "6"),
      ("04:00:00", "4"),
    ])
    _ = scene.upload(device, [
      ("00:00:00", "1"),
      ("00:59:59.999998", "2"),
      ("00:59:59.999999", "3"),
    ])
    for limit in 1..=7 {
      var pages = List<List<Text>>(), after = ""
      loop {
        page = ann.client.get("/devices/{device.id}/readings?limit={limit}&after={after}")
        pages.push(listed(page, "items", ["celsius"]))
        if not page.body.contains(`"next"`) { break }
        after = page.text_at("next")
      }

      expect pages.flat_map(page => copy page) == List.filled_by(6, i => "{i + 1}.00")
      expect pages.size == 6.ceil_div(limit) and pages[0].size == min(limit, 6)
    }
  })
}

test "a cursor from an earlier build still works, and one that no page gave is refused" {
  with_server(() => {
    ann = add_household("ann")
    scene.run_sql("""
      with added as (
        insert into account (id, name, role) values ('81e1d8ab-b2ce-4620-9dec-1f9daa88507d', 'T-1', 'device')
        returning id),
        device as (insert into device select id, 'T-1', 30 from added)
      insert into ownership (device_id, household_id, starts_at)
      select added.id, account.id, '2024-01-01T00:00Z' from added, account
      """)
    device = scene.signed_in("T-1", "81e1d8ab-b2ce-4620-9dec-1f9daa88507d")
    _ = upload_json(device, [`{"taken_at":"2024-01-01T00:00:00Z","celsius":1}`])

    // It's the `next` that followed that reading.
    kept = "g3x4h6u87GLB2PNYJDgxZTFkOGFiLWIyY2UtNDYyMC05ZGVjLTFmOWRhYTg4NTA3ZMHY81YyMDI0LTAxLTAxIDAwOjAwOjAwKzAwG_aXomYA"
    path = "/devices/{device.id}/readings?limit=1&after="
    expect ann.client.get(path + kept).body == `{"items":[]}`
    _ = upload_in_turn(device, ["2", "3"])
    page = ann.client.get(path + kept)
    expect page.json_at("items.0.celsius") == "2.00"
    expect ann.client.get(path + page.text_at("next")).json_at("items.0.celsius") == "3.00"

    _ = (scene.add_room(ann, "Hall"), scene.add_room(ann, "Shed"))
    of_rooms = ann.client.get("/rooms?limit=1").text_at("next")
    for cursor in [of_rooms, "abc", codec.base64_url("0000-01-01T00:00:00Z")] {
      expect ann.client.get(path + cursor).status() == 400
    }
  })
}

test "a bad reading is rejected, and the rest of its batch is kept" {
  with_server(() => {
    ann = add_household("ann")
    device = add_device(ann, "T-1")
    _ = scene.upload(device, [("01:00:00", "20")])
    receipt = scene.upload(device, [
      ("01:00:00", "20"),
      ("01:00:00", "25"),
      ("02:00:00", "-127"),
      ("09:06:00", "21"),
      ("09:05:00", "22"),
      ("09:05:00", "22"),
      ("09:05:00", "23"),
    ])
    expect receipt.int_at("added") == 1 and receipt.int_at("duplicates") == 4
    expect receipt.json_at("rejected")
      == `[{"index":2,"reason":"impossible_temperature"},{"index":3,"reason":"in_future"}]`

    for year in ["0000", "1970"] {
      early = `{"taken_at":"YEAR-01-01T00:00:00Z","celsius":20}`.replace("YEAR", year)
      expect upload_json(device, [early]).text_at("rejected.0.reason") == "clock_not_set"
    }

    far = `{"taken_at":"9999-12-31T23:59:59Z","celsius":20}`
    expect upload_json(device, [far]).text_at("rejected.0.reason") == "in_future"
    expect scene.upload(device, []).int_at("added") == 0
    expect seen(ann, device) == "20.00 22.00"
  })
}

test "only a device uploads, and it can't read anything" {
  with_server(() => {
    ann = add_household("ann")
    device = add_device(ann, "T-1")
    expect scene.upload(ann, [("01:00:00", "20")]).status() == 403
    expect device.client.get("/devices/{device.id}/readings").status() == 403
    expect scene.add_support("sam").client.get("/devices/{device.id}/readings").status() == 403
  })
}

test "a batch that's sent three times at once is stored once, and outlasts a kill" {
  with_server(() => {
    ann = add_household("ann")
    device = add_device(ann, "T-1")
    receipts = tasks.map_index(3, _ => scene.upload(device, [("01:00:00", "1"), ("02:00:00", "2")]))
    expect receipts.sum(each => each.int_at("added")) == 2
    expect receipts.sum(each => each.int_at("duplicates")) == 4
    kill()
    start([])
    expect seen(ann, device) == "1.00 2.00"
  })
}

test "a batch has at most 1,000 readings" {
  with_server(() => {
    device = add_device(add_household("ann"), "T-1")
    expect scene.upload(device, List.filled(1_000, ("01:00:00", "20"))).int_at("duplicates") == 999
    expect scene.upload(device, List.filled(1_001, ("01:00:00", "20"))).status() == 400
  })
}

test "a batch has at most 256 KiB" {
  with_server(() => {
    device = add_device(add_household("ann"), "T-1")
    batch = `{"readings":[{"taken_at":"2027-03-01T00:05:00Z","celsius":20}]}`
    expect device.client.post("/readings", batch.pad_end(262_145)).status() == 413
    expect device.client.post("/readings", batch.pad_end(262_144)).int_at("added") == 1
  })
}

test "a buyer who has the device's token can't find the seller's temperature by guessing" {
  with_server(() => {
    (ann, bo) = (add_household("ann"), add_household("bo"))
    device = add_device(ann, "T-1")
    _ = scene.upload(device, [("01:00:00", "19.37")])
    _ = scene.sell(ann, device, bo, "04:00")
    right = scene.upload(device, [("01:00:00", "19.37")])
    wrong = scene.upload(device, [("01:00:00", "19.38")])
    expect right.body == wrong.body
  })
}

test "a reading that's wildly wrong doesn't take the rest of its batch with it" {
  (time, celsius, reason) = each(
    ("2027-03-01T02:00:00Z", "3.4e38", "impossible_temperature"),
    ("2027-03-01T02:00:00Z", "-127.0625", "impossible_temperature"),
    ("9999-12-31T23:59:59-01:00", "20", "in_future"),
  )
  with_server(() => {
    ann = add_household("ann")
    device = add_device(ann, "T-1")
    good = `{"taken_at":"2027-03-01T01:00:00Z","celsius":20}`
    bad = json.object().put("taken_at", time).raw("celsius", celsius).finish()
    receipt = upload_json(device, [good, bad])
    expect receipt.status() == 200
    expect receipt.text_at("rejected.0.reason") == reason
    expect seen(ann, device) == "20.00"
  })
}

test "a batch is malformed if a temperature is neither a number nor a failed measurement" {
  celsius = each(
    "true",
    "[20]",
    `"abc"`,
    `"null"`,
    `" "`,
    `"NaN "`,
    `"-NaN"`,
    `"inf"`,
    `"+Infinity"`,
    `" 20"`,
    `"+20"`,
    `".5"`,
    `"020"`,
  )
  with_server(() => {
    device = add_device(add_household("ann"), "T-1")
    reply = scene.upload(device, [("01:00:00", "20"), ("02:00:00", celsius)])
    expect (reply.status(), reply.text_at("field")) == (400, "readings[1].celsius")
    expect scene.upload(device, [("01:00:00", `"20"`)]).int_at("added") == 1
  })
}

test "a null and a number are read the same with spaces around them" {
  with_nursery((ann, _, device) => {
    receipt = upload_in_turn(device, [" null\n", "\t21.0625 ", ` "21.135" `])
    expect rejections(receipt) == ["0 no_temperature"]
    expect seen(ann, device) == "21.06 21.14"
  })
}

test "a temperature with more than two places is stored, with the rest of its batch" {
  with_nursery((ann, _, device) => {
    batch = ["20", "21.0625", "21.299999237060547"]
    expect upload_in_turn(device, batch).body == `{"added":3,"duplicates":0,"rejected":[]}`
    expect seen(ann, device) == "20.00 21.06 21.30"
    expect upload_in_turn(device, batch).body == `{"added":0,"duplicates":3,"rejected":[]}`
  })
}

test "a temperature is rounded from its digits, with a tie going to the even hundredth" {
  with_nursery((ann, _, device) => {
    receipt = upload_in_turn(device, [
      "21.125",
      "21.135",
      "2.675",
      "21.12500000000000000001",
      "-5.555",
      "-0.004",
      "1e-999999999",
      `"21.0625"`,
    ])
    expect receipt.body == `{"added":8,"duplicates":0,"rejected":[]}`
    expect seen(ann, device) == "21.12 21.14 2.68 21.13 -5.56 0.00 0.00 21.06"
  })
}

test "the range is judged on the number as it was sent" {
  with_nursery((ann, _, device) => {
    receipt = upload_in_turn(device, ["149.996", "150.004", "-99.996", "-100.001", `"999.123"`])
    expect receipt.int_at("added") == 2
    expect rejections(receipt) == [1, 3, 4].map(index => "{index} impossible_temperature")
    expect seen(ann, device) == "150.00 -100.00"
  })
}

test "an exponent may be any size" {
  huge = "9".repeat(30)
  with_nursery((ann, _, device) => {
    texts = ["1e{huge}", "-1e{huge}", "0e{huge}", "-1e-{huge}", `"2e1"`, "1.5E2", "-1e+2", "-0"]
    receipt = upload_in_turn(device, texts.map(text => text[..]))
    expect rejections(receipt) == [0, 1].map(index => "{index} impossible_temperature")
    expect seen(ann, device) == "0.00 0.00 20.00 150.00 -100.00 0.00"
  })
}

test "a history and a report use the rounded temperature" {
  with_nursery((ann, room, device) => {
    expect scene.upload(device, [("00:00:00", "17.996"), ("00:30:00", "17.994")]).status() == 200
    expect scene.history(ann, room, "00:00", "01:00") == "00:00=18 00:30=17.99"
    report = scene.report(ann, room, "01:00")
    expect (report.int_at("measured_minutes"), report.int_at("minutes_too_cold")) == (60, 30)
    expect report.json_at("hours_outside_comfort") == "0.50"
    expect report.json_at("average_celsius") == "18.00"
  })
}

test "a null is rejected by itself, and stores nothing" {
  with_nursery((ann, room, device) => {
    receipt = upload_json(device, [
      `{"taken_at":"2027-03-01T00:00:00Z","celsius":20}`,
      `{"taken_at":"2027-03-01T00:10:00Z","celsius":null}`,
      `{"taken_at":"1970-01-01T00:00:00Z","celsius":null}`,
    ])
    expect receipt.int_at("added") == 1
    expect rejections(receipt) == ["1 no_temperature", "2 clock_not_set"]
    expect scene.minutes(ann, room, "01:00") == 30

    expect scene.upload(device, [("00:00:00", "null"), ("00:10:00", "19")]).body
      == `{"added":1,"duplicates":0,"rejected":[{"index":0,"reason":"no_temperature"}]}`
    report = scene.report(ann, room, "01:00")
    expect (report.int_at("measured_minutes"), report.json_at("average_celsius")) == (40, "19.25")
  })
}

test "a reading from an unset clock is rejected by itself" {
  with_nursery((ann, _, device) => {
    receipt = upload_json(device, [
      `{"taken_at":"2027-03-01T00:00:00Z","celsius":20}`,
      `{"taken_at":"0000-00-00T00:00:00Z","celsius":21}`,
      `{"taken_at":"2026-02-30T00:00:00Z","celsius":21}`,
      `{"taken_at":"2026-01-01T25:00:00+01:00","celsius":21}`,
      `{"taken_at":"","celsius":21}`,
      `{"taken_at":null,"celsius":21}`,
      `{"celsius":21}`,
      `{}`,
    ])
    expect receipt.status() == 200 and receipt.int_at("added") == 1
    expect rejections(receipt) == List.filled_by(7, i => "{i + 1} clock_not_set")
    expect seen(ann, device) == "20.00"
  })
}

test "a time may have a space, an offset with no colon, or digits past the microsecond" {
  with_nursery((ann, _, device) => {
    receipt = upload_json(device, [
      `{"taken_at":"2027-03-01 00:05:00Z","celsius":20}`,
      `{"taken_at":"2027-03-01T01:05:00+0100","celsius":21}`,
      `{"taken_at":"2027-03-01T00:05:00.0000004Z","celsius":22}`,
      `{"taken_at":"2026-02-30 00:05:00Z","celsius":20}`,
      `{"taken_at":"2026-02-30T01:05:00+0100","celsius":20}`,
    ])
    expect (receipt.int_at("added"), receipt.int_at("duplicates")) == (1, 2)
    expect rejections(receipt) == ["3 clock_not_set", "4 clock_not_set"]
    expect seen(ann, device) == "20.00"
  })
}

test "a failed measurement is rejected by itself, and leaves its moment free" {
  with_nursery((ann, _, device) => {
    receipt = upload_json(device, [
      `{"taken_at":"2027-03-01T00:01:00Z","celsius":20}`,
      `{"taken_at":"2027-03-01T00:02:00Z","celsius":"NaN"}`,
      `{"taken_at":"2027-03-01T00:02:00Z","celsius":"nan"}`,
      `{"taken_at":"2027-03-01T00:02:00Z","celsius":"Infinity"}`,
      `{"taken_at":"2027-03-01T00:02:00Z","celsius":"-Infinity"}`,
      `{"taken_at":"2027-03-01T00:02:00Z","celsius":""}`,
      `{"taken_at":"2027-03-01T00:02:00Z"}`,
    ])
    expect receipt.status() == 200
    expect (receipt.int_at("added"), receipt.int_at("duplicates")) == (1, 0)
    expect rejections(receipt) == List.filled_by(6, i => "{i + 1} no_temperature")
    expect scene.upload(device, [("00:02:00", "19")]).int_at("added") == 1
    expect seen(ann, device) == "20.00 19.00"
  })
}

test "a reading in the wrong format gets its whole batch a 400, so that the device keeps it" {
  bad = each(
    `{"taken_at":"2026-01-01T00:05:00","celsius":21}`,
    `{"taken_at":"0000-00-00T00:00:00","celsius":21}`,
    `{"taken_at":"0000-0-00T00:00:00Z","celsius":21}`,
    `{"taken_at":"0000-00-00T00:00:00.Z","celsius":21}`,
    `{"taken_at":"YYYY-MM-DDT00:00:00Z","celsius":21}`,
    `{"taken_at":" ","celsius":21}`,
    `{"taken_at":"null","celsius":21}`,
    `{"taken_at":1767225600,"celsius":21}`,
    `{"taken_at":null,"celsius":"abc"}`,
    `{"taken_at":"2026-01-01T00:05:00Z","celsius":true}`,
    `{"taken_at":"2026-01-01T00:05:00Z","celsius":21,"battery":80}`,
    `{"time":"2026-01-01T00:05:00Z","celsius":21}`,
    "null",
  )
  with_nursery((ann, _, device) => {
    good = `{"taken_at":"2027-03-01T00:00:00Z","celsius":20}`
    expect upload_json(device, [good, bad]).status() == 400
    expect seen(ann, device) == ""
  })
}

type AnyYear = Int where 0 <= it <= 9_999
type Year = first | recent | last | other(AnyYear)
type Offset = Int where -23 <= it <= 23
type Hundredths = Int where -10_000 <= it <= 15_000
type Digits = Int where 0 <= it <= 400

// It has a bit for each letter of a word, which says whether that's a capital.
type Capitals = Int where 0 <= it < 512

table Failure | word: Str {
  empty       | ""
  nan         | "nan"
  too_high    | "infinity"
  too_low     | "-infinity"
}

// One that's `just_past` or `far_past` is outside -100 to 150, by less or more for each digit.
type Number =
  | possible(Hundredths)
  | just_past(Bool, Digits)
  | far_past(Bool, Digits)
  | failed(Failure, Capitals)
  | null
  | left_out

// Each part of a time, with its place in the text, and the first and last of some values that it
// can't have. A second may be 60.
table Part      | at: Int | from: Int | to: Int {
  no_month      | 5       | 0         | 0
  month         | 5       | 13        | 99
  no_day        | 8       | 0         | 0
  day           | 8       | 32        | 99
  hour          | 11      | 24        | 99
  minute        | 14      | 60        | 99
  second        | 17      | 61        | 99
  offset_hour   | 20      | 24        | 99
  offset_minute | 23      | 60        | 99
}

type Unset = unreal(Part, Digits) | empty | null | left_out

// It's taken in the first or the last second of a year, in any time zone, unless its clock is
// unset.
data Drawn {
  year: Year,
  is_at_end: Bool,
  offset: Offset,
  has_fraction: Bool,
  unset: Unset?,
  number: Number,
}

type DrawnBatch = List<Drawn> where it.size <= 12

fn Drawn.time(self) -> Text {
  year: Int = match @year {
    :first => 0
    :recent => 2026
    :last => 9_999
    :other(year) => year
  }

  day = if @is_at_end { "12-31T23:59:59" } else { "01-01T00:00:00" }
  "{year.zero_pad(4)}-{day}{if @offset < 0 { "-" } else { "+" }}{@offset.abs().zero_pad(2)}:00"
}

// Returns the field's JSON, or none if it's left out.
fn Drawn.taken_at(self) -> Text? {
  var text = @time()
  match @unset {
    none => {}
    some(:unreal(part, pick)) => {
      value = part.from + pick % (part.to - part.from + 1)
      text = "{text[..part.at]}{value.zero_pad(2)}{text[part.at + 2..]}"
    }
    some(:empty) => return `""`
    some(:null) => return "null"
    some(:left_out) => return none
  }

  json.quote("{text[..19]}{if @has_fraction { ".000" } else { "" }}{text[19..]}")
}

fn Drawn.celsius(self) -> Text? {
  match @number {
    :possible(hundredths) => "{hundredths}e-2"
    :just_past(is_cold, zeros) => "{if is_cold { -100 } else { 150 }}.{"0".repeat(zeros)}1"
    :far_past(is_cold, zeros) => "{if is_cold { -101 } else { 151 }}e{zeros}"
    :failed(failure, capitals) => {
      letters = List.filled_by(failure.word.size, i => {
        letter = failure.word[i..i + 1]
        if (capitals >> i) % 2 == 1 { letter.upper_ascii() } else { copy letter }
      })

      json.quote(letters.join(""))
    }
    :null => "null"
    :left_out => none
  }
}

test "whatever times and numbers a batch has, each good reading is kept and each bad one named" (
  drawn: DrawnBatch,
) {
  set_time_limit(2m)
  var items = List<Text>(), good = Set<Moment>(), bad = List<Text>()
  for index, each in drawn {
    var item = json.object()
    if each.celsius() is some(value) { item = item.raw("celsius", value) }
    if each.taken_at() is some(value) { item = item.raw("taken_at", value) }
    items.push(item.finish())
    at = (time.parse("{each.time()[..19]}Z") else panic("it's a time")) - 1h * each.offset

    // It has to be from 2000 to mid-January of 2027. The scene is in March, far from a year's end.
    match each.number {
      _ if each.unset is not none or at.seconds() < 946_684_800 => bad.push("{index} clock_not_set")
      _ if at.seconds() >= 1_800_000_000 => bad.push("{index} in_future")
      :possible(_) => good.add(at)
      :just_past(_, _) | :far_past(_, _) => bad.push("{index} impossible_temperature")
      :failed(_, _) | :null | :left_out => bad.push("{index} no_temperature")
    }
  }

  with_server(() => {
    device = add_device(add_household("ann"), "T-1")
    receipt = upload_json(device, items.map(item => item[..]))
    expect receipt.status() == 200
    expect rejections(receipt) == bad
    expect receipt.int_at("added") == good.size
    expect test_db.rows("select 1 from reading").size == good.size
  })
}

type Whole = Int where 0 <= it <= 16_000
type Digit = Int where 0 <= it <= 9
type Tail = List<Digit> where it.size <= 30

// What follows the hundredths, as a share of one. It's never zero.
type Share = tiny | under_half | just_under_half | half | just_over_half | over_half | nearly_all
type Notation = plain | no_point | below_one

// It's further from zero than `hundredths`, and nearer than the next. It's made from its answer, so
// nothing here reads a number.
data Fine {
  is_negative: Bool,
  hundredths: Whole,
  share: Share,
  run: Digits,
  tail: Tail,
  notation: Notation,
  is_quoted: Bool,
}

type FineBatch = List<Fine> where it.size <= 40

fn Fine.text(self) -> Text {
  (zeros, nines) = ("0".repeat(@run), "9".repeat(@run))
  tail = @tail.map(digit => "{digit}").join("") + "1"
  rest = match @share {
    :tiny => "0{zeros}{tail}"
    :under_half => "{1 + @run % 4}{tail}"
    :just_under_half => "4{nines}{tail}"
    :half => "5{zeros}"
    :just_over_half => "5{zeros}{tail}"
    :over_half => "{6 + @run % 4}{zeros}"
    :nearly_all => "9{nines}{tail}"
  }

  digits = "{@hundredths.zero_pad(5)}{rest}"
  size = match @notation {
    :plain => "{@hundredths / 100}.{digits[3..]}"
    :no_point => "{digits[digits.skip(0, "0")..]}e-{2 + rest.size}"
    :below_one => "0.{zeros}{digits}E+{(3 + @run).zero_pad(@tail.size)}"
  }

  number = if @is_negative { "-{size}" } else { size }
  if @is_quoted { json.quote(number) } else { number }
}

// Returns none if it's outside -100 to 150.
fn Fine.nearest(self) -> Degrees? {
  if @hundredths >= if @is_negative { 10_000 } else { 15_000 } { return none }
  step = match @share {
    :tiny | :under_half | :just_under_half => 0
    :half => @hundredths % 2
    :just_over_half | :over_half | :nearly_all => 1
  }

  Degrees.units((@hundredths + step) * if @is_negative { -1 } else { 1 })
}

test "however a number is written, its nearest hundredth is stored or it's rejected by itself" (
  drawn: FineBatch,
) {
  set_time_limit(2m)
  with_nursery((ann, _, device) => {
    texts = drawn.map(each => each.text())
    receipt = upload_in_turn(device, texts.map(text => text[..]))
    expect receipt.status() == 200
    expect seen(ann, device)
      == drawn.filter_map(each => each.nearest()).map(each => each.text()).join(" ")

    var impossible = List<Text>()
    for index, each in drawn {
      if each.nearest() is none { impossible.push("{index} impossible_temperature") }
    }

    expect rejections(receipt) == impossible
  })
}
