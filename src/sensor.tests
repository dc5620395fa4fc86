const nursery = 1
const garage = 2

// It's owned from minute 100 to 200, and its readings last 10 minutes.
fn minutes_counted(room: Int, placements: [(Minute, Int?)], taken: [Minute]) -> List<Int> {
  sensor = Sensor {
    device: uuid.nil,
    owned: Span { from: 100, until: 200 },
    stale_after: 10,
    placements: placements.map(((from, to)) => MinutePlacement { from, room: to }),
    readings: taken.map(minute => MinuteReading { taken: minute, celsius: 20 }),
  }

  var counted = List<Int>()
  for minute in 0..300 {
    if sensor.reading_at(room, minute) is not none { counted.push(minute) }
  }

  counted
}

test "a reading counts until it goes stale" {
  expect minutes_counted(nursery, [(100, nursery)], [120])
    == [120, 121, 122, 123, 124, 125, 126, 127, 128, 129]
}

test "a reading stops counting when its sensor moves, and doesn't follow it" {
  expect minutes_counted(nursery, [(100, nursery), (122, garage)], [120]) == [120, 121]
  expect minutes_counted(garage, [(100, nursery), (122, garage)], [120]).is_empty()
}

test "a reading doesn't count again when its sensor comes back" {
  placements: List<(Minute, Int?)> = [(100, nursery), (122, none), (124, nursery)]
  expect minutes_counted(nursery, placements, [120]) == [120, 121]
}

test "a reading counts only while the device is owned, even if it was placed earlier" {
  expect minutes_counted(nursery, [(50, nursery)], [99, 198, 200]) == [198, 199]
}

test "nothing counts without a placement, or without a reading" {
  expect minutes_counted(nursery, [], [120]).is_empty()
  expect minutes_counted(nursery, [(100, nursery)], []).is_empty()
}
