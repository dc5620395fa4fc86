// The times that callers send, and their minutes.
import error
import server/http
import ./units { Minute, Span }

// The start of 2000. Anything earlier comes from a clock that was never set.
pub const earliest = Moment.from_seconds(946_684_800)

// Every change of owner, room or main sensor is on a whole minute. So a reading is on the same side
// of one as the minute in which it was taken, and no minute is shared between two households.
pub type WholeMinute = Moment
  where it >= earliest and it.micros() % 60_000_000 == 0, "must be a whole minute, from 2000 on"

// A seller who could date a sale in the future would go on seeing the buyer's home until then. The
// end of the current minute is allowed, so that a seller can keep all that's been taken so far.
pub fn check_has_happened(at: WholeMinute, now: Moment) {
  if at > now.round_up(1m) {
    fail error.bad_request("That's in the future.", code: "in_future")
  }
}

// Returns the minute that a moment is in.
pub fn minute_of(at: Moment) -> Minute {
  claim result * 60_000_000 <= at.micros() < (result + 1) * 60_000_000

  at.micros().floor_div(60_000_000)
}

pub fn start_of(minute: Minute) -> Moment {
  claim result.micros() == minute * 60_000_000

  Moment.from_seconds(minute * 60)
}

pub data Period is http.Query { from: WholeMinute, until: WholeMinute }

pub spec fn Period.is_same_as(self, span: Span) -> Bool {
  span.from * 60_000_000 == @from.micros() and span.until * 60_000_000 == @until.micros()
}

pub fn Period.span(self, most_days: Int) -> Span {
  claim if succeeds { @is_same_as(result) }
  claim succeeds == (0 < @until.micros() - @from.micros() <= most_days * 86_400_000_000)

  error.check(@from < @until, "from has to be before until.")
  if @until - @from > 24h * most_days {
    fail error.bad_request("The period can be at most {most_days} days.", code: "period_too_long")
  }

  Span { from: minute_of(@from), until: minute_of(@until) }
}
