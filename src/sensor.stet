// Which of a device's readings counts for a room at a given minute.
import uuid { Uuid }
import ./units { Celsius, Lifetime, Minute, Span }

// A device's last reading in a minute.
pub data MinuteReading { taken: Minute, celsius: Celsius }

// The device is in this room, or in none, until its next placement.
pub data MinutePlacement { from: Minute, room: Int? }

// A device while one household owned it.
pub data Sensor {
  device: Uuid,
  owned: Span,
  stale_after: Lifetime,
  placements: List<MinutePlacement>,
  readings: List<MinuteReading>,
}
  where every i in 1..placements.size { placements[i - 1].from < placements[i].from }
    and every i in 1..readings.size { readings[i - 1].taken < readings[i].taken }

// The sensor was put in the room by `first`, and wasn't moved again up to and including `last`.
spec fn Sensor.stayed_in(self, room: Int, first: Int, last: Int) -> Bool {
  any put in @placements {
    put.room == some(room)
      and put.from <= first
      and every moved in @placements { not (put.from < moved.from <= last) }
  }
}

pub spec fn Sensor.counts(self, reading: MinuteReading, room: Int, minute: Int) -> Bool {
  @owned.from <= reading.taken <= minute < @owned.until
    and minute - reading.taken < @stale_after
    and @stayed_in(room, reading.taken, minute)
}

// Returns the newest reading that counts.
pub fn Sensor.reading_at(self, room: Int, minute: Minute) -> MinuteReading? {
  claim if result is some(found) { @readings.has(found) and @counts(found, room, minute) }
  claim every other in @readings {
    if @counts(other, room, minute) { result is some(found) and other.taken <= found.taken }
  }

  placement = try @placements[..@placements.partition_point(each => each.from <= minute)].last()
  if placement.room != some(room) or minute >= @owned.until { return none }

  reading = try @readings[..@readings.partition_point(each => each.taken <= minute)].last()
  if reading.taken < max(placement.from, @owned.from) { return none }
  if minute - reading.taken >= @stale_after { return none }
  reading
}

// They differ at most in readings that were taken for another owner, that are stale by this minute,
// or that come after it.
pub spec fn Sensor.agrees_with(self, other: Sensor, minute: Int) -> Bool {
  @device == other.device
    and @owned == other.owned
    and @stale_after == other.stale_after
    and @placements == other.placements
    and every reading: MinuteReading {
      if @owned.from <= reading.taken < @owned.until
          and minute - @stale_after < reading.taken <= minute {
        @readings.has(reading) == other.readings.has(reading)
      }
    }
}
