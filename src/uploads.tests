// Which of a batch's readings are stored, and what its receipt says.
import keys
import tasks
import time
import server/scenarios { kill, start }
import server/test_db
import ./scene {
  add_device, add_household, rejections, seen, upload_json, with_nursery, with_server,
}

with scenarios
with Keys, keys.KeyChecks = scene.fake_keys()

test "a bad reading is rejected, and the rest of its batch is kept" {
  with_server(() => {
    ann = add_household("ann")
    device = add_device(ann, "T-1")
    _ = scene.upload(device, [("01:00:00", "20")])
    receipt = scene.upload(device, [
      ("01:00:00", "20"),
      ("01:00:00", "25"),
      ("02:00:00", "-127"),
      ("09:06:00", "21"),
      ("09:05:00", "22"),
      ("09:05:00", "22"),
      ("09:05:00", "23"),
    ])
    expect receipt.int_at("added") == 1 and receipt.int_at("duplicates") == 4
    expect receipt.json_at("rejected")
      == `[{"index":2,"reason":"impossible_temperature"},{"index":3,"reason":"in_future"}]`

    for year in ["0000", "1970"] {
      early = `{"taken_at":"YEAR-01-01T00:00:00Z","celsius":20}`.replace("YEAR", year)
      expect upload_json(device, [early]).text_at("rejected.0.reason") == "clock_not_set"
    }

    far = `{"taken_at":"9999-12-31T23:59:59Z","celsius":20}`
    expect upload_json(device, [far]).text_at("rejected.0.reason") == "in_future"
    expect scene.upload(device, []).int_at("added") == 0
    expect seen(ann, device) == "20.00 22.00"
  })
}

test "a reading that's wildly wrong doesn't take the rest of its batch with it" {
  (time, celsius, reason) = each(
    ("2027-03-01T02:00:00Z", "3.4e38", "impossible_temperature"),
    ("2027-03-01T02:00:00Z", "-127.0625", "impossible_temperature"),
    ("9999-12-31T23:59:59-01:00", "20", "in_future"),
  )
  with_server(() => {
    ann = add_household("ann")
    device = add_device(ann, "T-1")
    good = `{"taken_at":"2027-03-01T01:00:00Z","celsius":20}`
    bad = json.object().put("taken_at", time).raw("celsius", celsius).finish()
    receipt = upload_json(device, [good, bad])
    expect receipt.status() == 200
    expect receipt.text_at("rejected.0.reason") == reason
    expect seen(ann, device) == "20.00"
  })
}

test "a null is rejected by itself, and stores nothing" {
  with_nursery((ann, room, device) => {
    receipt = upload_json(device, [
      `{"taken_at":"2027-03-01T00:00:00Z","celsius":20}`,
      `{"taken_at":"2027-03-01T00:10:00Z","celsius":null}`,
      `{"taken_at":"1970-01-01T00:00:00Z","celsius":null}`,
    ])
    expect receipt.int_at("added") == 1
    expect rejections(receipt) == ["1 no_temperature", "2 clock_not_set"]
    expect scene.minutes(ann, room, "01:00") == 30

    expect scene.upload(device, [("00:00:00", "null"), ("00:10:00", "19")]).body
      == `{"added":1,"duplicates":0,"rejected":[{"index":0,"reason":"no_temperature"}]}`
    report = scene.report(ann, room, "01:00")
    expect (report.int_at("measured_minutes"), report.json_at("average_celsius")) == (40, "19.25")
  })
}

test "a batch that's sent three times at once is stored once, and outlasts a kill" {
  with_server(() => {
    ann = add_household("ann")
    device = add_device(ann, "T-1")
    receipts = tasks.map_index(3, _ => scene.upload(device, [("01:00:00", "1"), ("02:00:00", "2")]))
    expect receipts.sum(each => each.int_at("added")) == 2
    expect receipts.sum(each => each.int_at("duplicates")) == 4
    kill()
    start([])
    expect seen(ann, device) == "1.00 2.00"
  })
}

test "only a device uploads, and it can't read anything" {
  with_server(() => {
    ann = add_household("ann")
    device = add_device(ann, "T-1")
    expect scene.upload(ann, [("01:00:00", "20")]).status() == 403
    expect device.client.get("/devices/{device.id}/readings").status() == 403
    expect scene.add_support("sam").client.get("/devices/{device.id}/readings").status() == 403
  })
}

test "a buyer who has the device's token can't find the seller's temperature by guessing" {
  with_server(() => {
    (ann, bo) = (add_household("ann"), add_household("bo"))
    device = add_device(ann, "T-1")
    _ = scene.upload(device, [("01:00:00", "19.37")])
    _ = scene.sell(ann, device, bo, "04:00")
    right = scene.upload(device, [("01:00:00", "19.37")])
    wrong = scene.upload(device, [("01:00:00", "19.38")])
    expect right.body == wrong.body
  })
}

// ## Drawn batches

type AnyYear = Int where 0 <= it <= 9_999
type Year = first | recent | last | other(AnyYear)
type Offset = Int where -23 <= it <= 23
type Hundredths = Int where -10_000 <= it <= 15_000
type Digits = Int where 0 <= it <= 400

// It has a bit for each letter of a word, which says whether that's a capital.
type Capitals = Int where 0 <= it < 512

table Failure | word: Str {
  empty       | ""
  nan         | "nan"
  too_high    | "infinity"
  too_low     | "-infinity"
}

// One that's `just_past` or `far_past` is outside -100 to 150, by less or more for each digit.
type Number =
  | possible(Hundredths)
  | just_past(Bool, Digits)
  | far_past(Bool, Digits)
  | failed(Failure, Capitals)
  | null
  | left_out

// Each part of a time, with its place in the text, and the first and last of some values that it
// can't have. A second may be 60.
table Part      | at: Int | from: Int | to: Int {
  no_month      | 5       | 0         | 0
  month         | 5       | 13        | 99
  no_day        | 8       | 0         | 0
  day           | 8       | 32        | 99
  hour          | 11      | 24        | 99
  minute        | 14      | 60        | 99
  second        | 17      | 61        | 99
  offset_hour   | 20      | 24        | 99
  offset_minute | 23      | 60        | 99
}

type Unset = unreal(Part, Digits) | empty | null | left_out

// It's taken in the first or the last second of a year, in any time zone, unless its clock is
// unset.
data Drawn {
  year: Year,
  is_at_end: Bool,
  offset: Offset,
  has_fraction: Bool,
  unset: Unset?,
  number: Number,
}

type DrawnBatch = List<Drawn> where it.size <= 12

fn Drawn.time(self) -> Text {
  year: Int = match @year {
    :first => 0
    :recent => 2026
    :last => 9_999
    :other(year) => year
  }

  day = if @is_at_end { "12-31T23:59:59" } else { "01-01T00:00:00" }
  "{year.zero_pad(4)}-{day}{if @offset < 0 { "-" } else { "+" }}{@offset.abs().zero_pad(2)}:00"
}

// Returns the field's JSON, or none if it's left out.
fn Drawn.taken_at(self) -> Text? {
  var text = @time()
  match @unset {
    none => {}
    some(:unreal(part, pick)) => {
      value = part.from + pick % (part.to - part.from + 1)
      text = "{text[..part.at]}{value.zero_pad(2)}{text[part.at + 2..]}"
    }
    some(:empty) => return `""`
    some(:null) => return "null"
    some(:left_out) => return none
  }

  json.quote("{text[..19]}{if @has_fraction { ".000" } else { "" }}{text[19..]}")
}

fn Drawn.celsius(self) -> Text? {
  match @number {
    :possible(hundredths) => "{hundredths}e-2"
    :just_past(is_cold, zeros) => "{if is_cold { -100 } else { 150 }}.{"0".repeat(zeros)}1"
    :far_past(is_cold, zeros) => "{if is_cold { -101 } else { 151 }}e{zeros}"
    :failed(failure, capitals) => {
      letters = List.filled_by(failure.word.size, i => {
        letter = failure.word[i..i + 1]
        if (capitals >> i) % 2 == 1 { letter.upper_ascii() } else { copy letter }
      })

      json.quote(letters.join(""))
    }
    :null => "null"
    :left_out => none
  }
}

test "whatever times and numbers a batch has, each good reading is kept and each bad one named" (
  drawn: DrawnBatch,
) {
  set_time_limit(2m)
  var items = List<Text>(), good = Set<Moment>(), bad = List<Text>()
  for index, each in drawn {
    var item = json.object()
    if each.celsius() is some(value) { item = item.raw("celsius", value) }
    if each.taken_at() is some(value) { item = item.raw("taken_at", value) }
    items.push(item.finish())
    at = (time.parse("{each.time()[..19]}Z") else panic("it's a time")) - 1h * each.offset

    // It has to be from 2000 to mid-January of 2027. The scene is in March, far from a year's end.
    match each.number {
      _ if each.unset is not none or at.seconds() < 946_684_800 => bad.push("{index} clock_not_set")
      _ if at.seconds() >= 1_800_000_000 => bad.push("{index} in_future")
      :possible(_) => good.add(at)
      :just_past(_, _) | :far_past(_, _) => bad.push("{index} impossible_temperature")
      :failed(_, _) | :null | :left_out => bad.push("{index} no_temperature")
    }
  }

  with_server(() => {
    device = add_device(add_household("ann"), "T-1")
    receipt = upload_json(device, items.map(item => item[..]))
    expect receipt.status() == 200
    expect rejections(receipt) == bad
    expect receipt.int_at("added") == good.size
    expect test_db.rows("select 1 from reading").size == good.size
  })
}
