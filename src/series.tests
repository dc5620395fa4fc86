import ./sensor { MinutePlacement }

const a = Uuid { high: 0, low: 1 }
const b = Uuid { high: 0, low: 2 }

// It's always in room 1, and its readings last 3 minutes.
fn sensor_of(device: Uuid, taken: [Minute]) -> Sensor {
  Sensor {
    device,
    owned: Span { from: 0, until: 100 },
    stale_after: 3,
    placements: [MinutePlacement { from: 0, room: 1 }],
    readings: taken.map(minute => MinuteReading { taken: minute, celsius: 20 }),
  }
}

// Returns a letter for the device of each of the first ten minutes, in capitals if it's the main
// one.
fn sources(a_taken: [Minute], b_taken: [Minute], mains: [(Minute, Uuid?)]) -> Text {
  evidence = Evidence {
    room: 1,
    sensors: [sensor_of(a, a_taken), sensor_of(b, b_taken)],
    main_sensors: mains.map(((from, device)) => MinuteMainSensor { from, device }),
  }

  var letters = ""
  for sample in evidence.samples(Span { from: 0, until: 10 }) {
    letters.add(match sample {
      none => "."
      some(it) if it.device == a => if it.is_main { "A" } else { "a" }
      some(it) => if it.is_main { "B" } else { "b" }
    })
  }

  letters
}

test "with no main sensor the newest reading wins, and a tie goes to the first sensor" {
  expect sources([0, 6], [1, 6], []) == "abbb..aaa."
}

test "the main sensor wins over a newer reading, until it goes stale" {
  expect sources([0], [1, 2], [(0, a)]) == "AAAbb....."
}

test "a new main sensor doesn't change the minutes before it" {
  expect sources([0, 3, 6], [0, 3, 6], [(1, a), (4, b), (7, none)]) == "aAAABBBaa."
}
