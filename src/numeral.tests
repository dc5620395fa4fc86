// How a number that a device sends is rounded, and judged against the range.
import keys
import server/scenarios
import ./scene { rejections, seen, upload_in_turn, with_nursery }

with scenarios
with Keys, keys.KeyChecks = scene.fake_keys()

test "a temperature with more than two places is stored, with the rest of its batch" {
  with_nursery((ann, _, device) => {
    batch = ["20", "21.0625", "21.299999237060547"]
    expect upload_in_turn(device, batch).body == `{"added":3,"duplicates":0,"rejected":[]}`
    expect seen(ann, device) == "20.00 21.06 21.30"
    expect upload_in_turn(device, batch).body == `{"added":0,"duplicates":3,"rejected":[]}`
  })
}

test "a temperature is rounded from its digits, with a tie going to the even hundredth" {
  with_nursery((ann, _, device) => {
    receipt = upload_in_turn(device, [
      "21.125",
      "21.135",
      "2.675",
      "21.12500000000000000001",
      "-5.555",
      "-0.004",
      "1e-999999999",
      `"21.0625"`,
    ])
    expect receipt.body == `{"added":8,"duplicates":0,"rejected":[]}`
    expect seen(ann, device) == "21.12 21.14 2.68 21.13 -5.56 0.00 0.00 21.06"
  })
}

test "the range is judged on the number as it was sent" {
  with_nursery((ann, _, device) => {
    receipt = upload_in_turn(device, ["149.996", "150.004", "-99.996", "-100.001", `"999.123"`])
    expect receipt.int_at("added") == 2
    expect rejections(receipt) == [1, 3, 4].map(index => "{index} impossible_temperature")
    expect seen(ann, device) == "150.00 -100.00"
  })
}

test "an exponent may be any size" {
  huge = "9".repeat(30)
  with_nursery((ann, _, device) => {
    texts = ["1e{huge}", "-1e{huge}", "0e{huge}", "-1e-{huge}", `"2e1"`, "1.5E2", "-1e+2", "-0"]
    receipt = upload_in_turn(device, texts.map(text => text[..]))
    expect rejections(receipt) == [0, 1].map(index => "{index} impossible_temperature")
    expect seen(ann, device) == "0.00 0.00 20.00 150.00 -100.00 0.00"
  })
}

test "a history and a report use the rounded temperature" {
  with_nursery((ann, room, device) => {
    expect scene.upload(device, [("00:00:00", "17.996"), ("00:30:00", "17.994")]).status() == 200
    expect scene.history(ann, room, "00:00", "01:00") == "00:00=18 00:30=17.99"
    report = scene.report(ann, room, "01:00")
    expect (report.int_at("measured_minutes"), report.int_at("minutes_too_cold")) == (60, 30)
    expect report.json_at("hours_outside_comfort") == "0.50"
    expect report.json_at("average_celsius") == "18.00"
  })
}

// ## Drawn numbers

type Whole = Int where 0 <= it <= 16_000
type Run = Int where 0 <= it <= 400
type Digit = Int where 0 <= it <= 9
type Tail = List<Digit> where it.size <= 30

// What follows the hundredths, as a share of one. It's never zero.
type Share = tiny | under_half | just_under_half | half | just_over_half | over_half | nearly_all
type Notation = plain | no_point | below_one

// It's further from zero than `hundredths`, and nearer than the next. It's made from its answer, so
// nothing here reads a number.
data Drawn {
  is_negative: Bool,
  hundredths: Whole,
  share: Share,
  run: Run,
  tail: Tail,
  notation: Notation,
  is_quoted: Bool,
}

type DrawnBatch = List<Drawn> where it.size <= 40

fn Drawn.text(self) -> Text {
  (zeros, nines) = ("0".repeat(@run), "9".repeat(@run))
  tail = @tail.map(digit => "{digit}").join("") + "1"
  rest = match @share {
    :tiny => "0{zeros}{tail}"
    :under_half => "{1 + @run % 4}{tail}"
    :just_under_half => "4{nines}{tail}"
    :half => "5{zeros}"
    :just_over_half => "5{zeros}{tail}"
    :over_half => "{6 + @run % 4}{zeros}"
    :nearly_all => "9{nines}{tail}"
  }

  digits = "{@hundredths.zero_pad(5)}{rest}"
  size = match @notation {
    :plain => "{@hundredths / 100}.{digits[3..]}"
    :no_point => "{digits[digits.skip(0, "0")..]}e-{2 + rest.size}"
    :below_one => "0.{zeros}{digits}E+{(3 + @run).zero_pad(@tail.size)}"
  }

  number = if @is_negative { "-{size}" } else { size }
  if @is_quoted { json.quote(number) } else { number }
}

// Returns none if it's outside -100 to 150.
fn Drawn.nearest(self) -> Degrees? {
  if @hundredths >= if @is_negative { 10_000 } else { 15_000 } { return none }
  step = match @share {
    :tiny | :under_half | :just_under_half => 0
    :half => @hundredths % 2
    :just_over_half | :over_half | :nearly_all => 1
  }

  Degrees.units((@hundredths + step) * if @is_negative { -1 } else { 1 })
}

test "however a number is written, its nearest hundredth is stored or it's rejected by itself" (
  drawn: DrawnBatch,
) {
  set_time_limit(2m)
  with_nursery((ann, _, device) => {
    texts = drawn.map(each => each.text())
    receipt = upload_in_turn(device, texts.map(text => text[..]))
    expect receipt.status() == 200
    expect seen(ann, device)
      == drawn.filter_map(each => each.nearest()).map(each => each.text()).join(" ")

    var impossible = List<Text>()
    for index, each in drawn {
      if each.nearest() is none { impossible.push("{index} impossible_temperature") }
    }

    expect rejections(receipt) == impossible
  })
}
