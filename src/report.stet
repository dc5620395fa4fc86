// A room's figures for a period: its average, its time outside the comfort range, and its gaps.
import json { Json }
import server/db { Tx }
import server/http
import server/verbs { Verbs }
import ./access { Household }
import ./dates { Period, start_of }
import ./evidence
import ./limits
import ./rooms
import ./summary { Comfort }
import ./units { Celsius, Degrees, Span }

pub fn add_routes(edit router: http.Router<Text>) {
  router.with(limits.long_read, group => group.read("GET /rooms/:room_id/report", show_report))
}

const most_days = 366

// Readings are loaded for this many minutes at a time, so that a year's are never all in memory.
pub const window = 7 * 24 * 60

type Hours = Decimal(2)
data Gap { from: Moment, until: Moment }

data Report {
  room: rooms.Room,
  from: Moment,
  until: Moment,
  measured_minutes: Int,
  unknown_minutes: Int,
  average_celsius: Degrees?,
  minutes_too_cold: Int,
  minutes_too_warm: Int,
  hours_outside_comfort: Hours,
  gaps: List<Gap>,
}

Report is Json { writes_null = true }

fn show_report(home: Household, room_id: Int, period: Period) -> Report {
  // The reply is the report on this room and this period, unchanged.
  claim if succeeds {
    any report_on(_, _, id, asked) returned made {
      id == room_id and asked == period and result == made
    }
  }

  limits.in_turn(() => db.snapshot(tx => report_on(home, edit tx, room_id, period)))
}

fn report_on(home: Household, edit tx: Tx, room_id: Int, period: Period) -> Report {
  claim if succeeds {
    (result.measured_minutes + result.unknown_minutes) * 60_000_000
      == period.until.micros() - period.from.micros()
  }

  // It's the report on this room's temperatures, over just the period that was asked for.
  claim if succeeds {
    any temperatures(_, _, id, span) returned minutes {
      id == room_id and period.is_same_as(span) and any rooms.find(_, _, found_id) returned room {
        found_id == room_id and result == report_of(room, span, minutes)
      }
    }
  }

  span = period.span(most_days)
  room = rooms.find(home, edit tx, room_id)
  report_of(room, span, temperatures(home, edit tx, room_id, span))
}

fn report_of(room: rooms.Room, span: Span, minutes: [Celsius?]) -> Report {
  require minutes.size == span.until - span.from
  claim result.room == room
  claim result.from == start_of(span.from) and result.until == start_of(span.until)
  claim result.measured_minutes == minutes.count(each => each is not none)
  claim result.unknown_minutes == minutes.count(each => each is none)
  claim summary.is_average(result.average_celsius, minutes)
  claim result.minutes_too_cold == minutes.count(each => each is some(it) and it < room.comfort_low)
  claim result.minutes_too_warm
    == minutes.count(each => each is some(it) and it > room.comfort_high)

  // The hours are within half a hundredth of those minutes.
  spec outside = result.minutes_too_cold + result.minutes_too_warm
  claim -30 <= result.hours_outside_comfort.units * 60 - outside * 100 <= 30

  // A minute is in a gap exactly when it's unknown, and no gap reaches outside the period.
  claim every i in 0..minutes.size {
    (minutes[i] is none) == any gap in result.gaps {
      gap.from.micros() <= (span.from + i) * 60_000_000 < gap.until.micros()
    }
  }

  claim every gap in result.gaps { result.from <= gap.from < gap.until <= result.until }
  claim every i in 1..result.gaps.size { result.gaps[i - 1].until < result.gaps[i].from }

  comfort = Comfort { low: room.comfort_low, high: room.comfort_high }
  figures = summary.summarize(span, minutes, comfort)
  Report {
    room,
    from: start_of(span.from),
    until: start_of(span.until),
    measured_minutes: figures.measured,
    unknown_minutes: figures.unknown,
    average_celsius: figures.average,
    minutes_too_cold: figures.too_cold,
    minutes_too_warm: figures.too_warm,
    hours_outside_comfort: Hours(figures.too_cold + figures.too_warm).div(60, :half_even),
    gaps: figures.gaps.map(gap => Gap { from: start_of(gap.from), until: start_of(gap.until) }),
  }
}

fn temperatures(home: Household, edit tx: Tx, room_id: Int, span: Span) -> List<Celsius?> {
  require span.from <= span.until
  claim if succeeds { result.size == span.until - span.from }

  // Each minute has the temperature that was chosen for it, from a load of this room that covers
  // it.
  claim if succeeds {
    every i in 0..result.size {
      any evidence.load(_, _, room, part, _) returned loaded {
        room == room_id
          and part.from <= span.from + i < part.until
          and result[i] == loaded.sample_at(span.from + i)?.reading.celsius
      }
    }
  }

  now = Clock.now()
  var minutes = List<Celsius?>()
  while span.from + minutes.size < span.until {
    from = span.from + minutes.size
    part = Span { from, until: min(from + window, span.until) }
    samples = evidence.load(home, edit tx, room_id, part, now).samples(part)
    minutes.append(samples.map(sample => sample?.reading.celsius))
  }

  minutes
}
