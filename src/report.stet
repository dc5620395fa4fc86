// A room's figures for a period: its average, its time outside the comfort range, and its gaps.
import json { Json }
import server/db { Tx }
import server/http
import server/verbs { Verbs }
import ./access { Household }
import ./dates { Period, start_of }
import ./evidence
import ./limits
import ./rooms
import ./summary { Comfort }
import ./units { Celsius, Degrees, Span }

pub fn add_routes(edit router: http.Router<Text>) {
  router.with(limits.long_read, group => group.read("GET /rooms/:room_id/report", show_report))
}

const most_days = 366

// Readings are loaded for this many minutes at a time, so that a year's are never all in memory.
pub const window = 7 * 24 * 60

type Hours = Decimal(2)
data Gap { from: Moment, until: Moment }

data Report {
  room: rooms.Room,
  from: Moment,
  until: Moment,
  measured_minutes: Int,
  unknown_minutes: Int,
  average_celsius: Degrees?,
  minutes_too_cold: Int,
  minutes_too_warm: Int,
  hours_outside_comfort: Hours,
  gaps: List<Gap>,
}

Report is Json { writes_null = true }

fn show_report(home: Household, room_id: Int, period: Period) -> Report {
  limits.in_turn(() => db.snapshot(tx => report_on(home, edit tx, room_id, period)))
}

fn report_on(home: Household, edit tx: Tx, room_id: Int, period: Period) -> Report {
  claim if succeeds {
    (result.measured_minutes + result.unknown_minutes) * 60_000_000
      == period.until.micros() - period.from.micros()
  }

  span = period.span(most_days)
  room = rooms.find(home, edit tx, room_id)
  comfort = Comfort { low: room.comfort_low, high: room.comfort_high }
  figures = summary.summarize(span, temperatures(home, edit tx, room_id, span), comfort)
  Report {
    room,
    from: period.from,
    until: period.until,
    measured_minutes: figures.measured,
    unknown_minutes: figures.unknown,
    average_celsius: figures.average,
    minutes_too_cold: figures.too_cold,
    minutes_too_warm: figures.too_warm,
    hours_outside_comfort: Hours(figures.too_cold + figures.too_warm).div(60, :half_even),
    gaps: figures.gaps.map(gap => Gap { from: start_of(gap.from), until: start_of(gap.until) }),
  }
}

fn temperatures(home: Household, edit tx: Tx, room_id: Int, span: Span) -> List<Celsius?> {
  require span.from <= span.until
  claim if succeeds { result.size == span.until - span.from }

  now = Clock.now()
  var minutes = List<Celsius?>()
  while span.from + minutes.size < span.until {
    from = span.from + minutes.size
    part = Span { from, until: min(from + window, span.until) }
    samples = evidence.load(home, edit tx, room_id, part, now).samples(part)
    minutes.append(samples.map(sample => sample?.reading.celsius))
  }

  minutes
}
