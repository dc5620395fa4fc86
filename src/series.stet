// A room's temperature minute by minute, from whichever devices were there.
import uuid { Uuid }
import ./sensor { MinuteReading, Sensor }
import ./units { Minute, Span }

// This device, or none, is the room's main sensor until the next choice.
pub data MinuteMainSensor { from: Minute, device: Uuid? }

// All that's needed to tell a room's temperature over some span.
pub data Evidence { room: Int, sensors: List<Sensor>, main_sensors: List<MinuteMainSensor> }
  where every i in 1..main_sensors.size { main_sensors[i - 1].from < main_sensors[i].from }

// The reading that stands for a minute.
pub data Sample { device: Uuid, reading: MinuteReading, is_main: Bool }

spec fn Evidence.is_main(self, device: Uuid, minute: Int) -> Bool {
  any chosen in @main_sensors {
    chosen.device == some(device)
      and chosen.from <= minute
      and every later in @main_sensors { not (chosen.from < later.from <= minute) }
  }
}

fn Evidence.main_at(self, minute: Minute) -> Uuid? {
  claim every device: Uuid { (result == some(device)) == @is_main(device, minute) }

  begun = @main_sensors.partition_point(each => each.from <= minute)
  (try @main_sensors[..begun].last()).device
}

// The main sensor wins, and otherwise the newest reading does.
spec fn Sample.is_as_good_as(self, is_main: Bool, taken: Int) -> Bool {
  if @is_main == is_main { @reading.taken >= taken } else { @is_main }
}

// What the minute would show if the sensor at this position were chosen.
spec fn Evidence.offer(self, at: Int, minute: Minute) -> Sample? {
  sensor = try @sensors.get(at)
  reading = try sensor.reading_at(@room, minute)
  Sample { device: sensor.device, reading, is_main: @is_main(sensor.device, minute) }
}

pub fn Evidence.sample_at(self, minute: Minute) -> Sample? {
  // The reading is a real one, and it counts.
  claim if result is some(sample) {
    sample.is_main == @is_main(sample.device, minute) and any sensor in @sensors {
      sensor.device == sample.device
        and sensor.readings.has(sample.reading)
        and sensor.counts(sample.reading, @room, minute)
    }
  }

  // If any reading counts then the minute isn't unknown, and no better reading was passed over.
  claim every sensor in @sensors {
    every reading in sensor.readings {
      if sensor.counts(reading, @room, minute) {
        result is some(sample)
          and sample.is_as_good_as(@is_main(sensor.device, minute), reading.taken)
      }
    }
  }

  // Of two sensors that tie, it takes the one that's listed first.
  claim if result is some(sample) {
    any i in 0..@sensors.size {
      @offer(i, minute) == some(sample) and every j in 0..i {
        if @offer(j, minute) is some(rival) {
          not rival.is_as_good_as(sample.is_main, sample.reading.taken)
        }
      }
    }
  }

  // The harm: a household is never shown a reading from before or after it owned the device.
  claim if result is some(sample) {
    any sensor in @sensors {
      sensor.device == sample.device
        and sensor.owned.from <= sample.reading.taken < sensor.owned.until
    }
  }

  main = @main_at(minute)
  var best: Sample? = none
  for sensor in @sensors {
    reading = sensor.reading_at(@room, minute) else continue
    is_main = main == some(sensor.device)
    if best is some(held) and (held.is_main, held.reading.taken) >= (is_main, reading.taken) {
      continue
    }

    best = Sample { device: sensor.device, reading, is_main }
  }

  best
}

// Returns an item for each minute of the span, which is none if that minute is unknown.
pub fn Evidence.samples(self, span: Span) -> List<Sample?> {
  require span.from <= span.until
  claim result.size == span.until - span.from
  claim every i in 0..result.size { result[i] == @sample_at(span.from + i) }

  List.filled_by(span.until - span.from, i => @sample_at(span.from + i))
}

// The harm: no minute depends on what a device measured for another owner, even if that was loaded.
// Nor does it depend on stale or later readings, so a long period can be loaded in parts.
pub proof fn other_readings_change_nothing(a: Evidence, b: Evidence, minute: Minute) {
  require a.room == b.room, a.main_sensors == b.main_sensors, a.sensors.size == b.sensors.size
  require every i in 0..a.sensors.size { a.sensors[i].agrees_with(b.sensors[i], minute) }
  claim a.sample_at(minute) == b.sample_at(minute)
}
