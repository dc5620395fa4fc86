// Loads what a room's temperature is worked out from.
import sql { Row }
import uuid { Uuid }
import server/db { Tx }
import ./access { Household }
import ./dates { minute_of, start_of }
import ./main_sensors { MainSensor }
import ./placements { Placement }
import ./sensor { MinutePlacement, MinuteReading, Sensor }
import ./series { Evidence, MinuteMainSensor }
import ./units { Celsius, Lifetime, Span }

// An ownership whose device was placed in the room.
data PlacedOwnership is Row {
  id: Int,
  device_id: Uuid,
  starts_at: Moment,
  ends_at: Moment?,
  stale_after_minutes: Lifetime,
}

pub fn load(home: Household, edit tx: Tx, room_id: Int, span: Span, now: Moment) -> Evidence {
  var sensors = List<Sensor>()
  for held in ownerships_in_room(home, edit tx, room_id, span) {
    // A device that's still owned says nothing of the minutes that haven't begun.
    until = if held.ends_at is some(end) { minute_of(end) } else { minute_of(now) + 1 }
    sensors.push(Sensor {
      device: held.device_id,
      owned: Span { from: minute_of(held.starts_at), until },
      stale_after: held.stale_after_minutes,
      placements: placements_of(home, edit tx, held, span),
      readings: readings_of(home, edit tx, held, span),
    })
  }

  Evidence { room: room_id, sensors, main_sensors: main_sensors_of(home, edit tx, room_id, span) }
}

// Those whose device was in the room for some of the span, oldest first.
fn ownerships_in_room(
  home: Household,
  edit tx: Tx,
  room_id: Int,
  span: Span,
) -> List<PlacedOwnership> {
  (from, until, placed) = (start_of(span.from), start_of(span.until), access.own_placements(home))
  tx.all<PlacedOwnership>("""
    select ownership.id, device_id, starts_at, ends_at, stale_after_minutes
    from {access.own_ownerships(home)}
    join {access.devices_ever_owned(home)} on device.id = ownership.device_id
    where starts_at < {until} and (ends_at is null or ends_at > {from}) and (
      {room_id} = (
        select put.room_id from {placed} put
        where put.ownership_id = ownership.id and put.starts_at <= {from}
        order by put.starts_at desc limit 1)
      or exists (
        select 1 from {placed} put
        where put.ownership_id = ownership.id and put.room_id = {room_id}
          and put.starts_at > {from} and put.starts_at < {until}))
    order by starts_at, ownership.id
    """)
}

// The one that's in force as the span starts, and those that start in it.
fn placements_of(
  home: Household,
  edit tx: Tx,
  held: PlacedOwnership,
  span: Span,
) -> List<MinutePlacement> {
  (from, until) = (start_of(span.from), start_of(span.until))
  placed = access.own_placements(home).where("ownership_id = {held.id}")
  rows = tx.all<Placement>("""
    select * from {placed} where starts_at < {until} and starts_at >= coalesce(
      (select max(put.starts_at) from {placed} put where put.starts_at <= {from}), {from})
    order by starts_at
    """)
  rows.map(each => MinutePlacement { from: minute_of(each.starts_at), room: each.room_id })
}

// The one that's in force as the span starts, and those that start in it.
fn main_sensors_of(
  home: Household,
  edit tx: Tx,
  room_id: Int,
  span: Span,
) -> List<MinuteMainSensor> {
  (from, until) = (start_of(span.from), start_of(span.until))
  chosen = access.own_main_sensors(home).where("room_id = {room_id}")
  rows = tx.all<MainSensor>("""
    select * from {chosen} where starts_at < {until} and starts_at >= coalesce(
      (select max(choice.starts_at) from {chosen} choice where choice.starts_at <= {from}), {from})
    order by starts_at
    """)
  rows.map(each => MinuteMainSensor { from: minute_of(each.starts_at), device: each.device_id })
}

data LastInMinute is Row { taken_at: Moment, celsius: Celsius }

// The last reading of each minute, from far enough back to cover the start of the span. Those from
// the household's other times of owning the device are left to their own ownerships.
fn readings_of(
  home: Household,
  edit tx: Tx,
  held: PlacedOwnership,
  span: Span,
) -> List<MinuteReading> {
  from = max(start_of(span.from - held.stale_after_minutes), held.starts_at)
  until = if held.ends_at is some(end) {
    min(start_of(span.until), end)
  } else {
    start_of(span.until)
  }

  rows = tx.all<LastInMinute>("""
    select distinct on (date_bin('1 minute', taken_at, 'epoch')) taken_at, celsius
    from {access.readings_seen_by(home, held.device_id)}
    where taken_at >= {from} and taken_at < {until}
    order by date_bin('1 minute', taken_at, 'epoch'), taken_at desc
    """)
  rows.map(each => MinuteReading { taken: minute_of(each.taken_at), celsius: each.celsius })
}
