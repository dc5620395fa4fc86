// The times that callers send.
import error

// The start of 2000. Anything earlier comes from a clock that was never set.
pub const earliest = Moment.from_seconds(946_684_800)

// Every change of owner, room or main sensor is on a whole minute. So a reading is on the same side
// of one as the minute in which it was taken, and no minute is shared between two households.
pub type WholeMinute = Moment
  where it >= earliest and it.micros() % 60_000_000 == 0, "must be a whole minute, from 2000 on"

// A seller who could date a sale in the future would go on seeing the buyer's home until then. The
// end of the current minute is allowed, so that a seller can keep all that's been taken so far.
pub fn check_has_happened(at: WholeMinute, now: Moment) {
  if at > now.round_up(1m) {
    fail error.bad_request("That's in the future.", code: "in_future")
  }
}
