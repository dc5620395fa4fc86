// How much a caller may store, list and have worked out at once.
import error
import server/http
import server/owned
import server/slots

// Reads a list's `after` and `limit` from the query string.
pub type Paging = owned.Wanted<1_000>

pub const rooms_per_household = 500
pub const sales_of_one_device = 100  // by one household
pub const placements_per_ownership = 10_000
pub const main_sensors_per_room = 10_000

// Fails unless there's room for one more.
pub fn check_quota(used: Int, most: Int) {
  if used >= most {
    fail error.conflict("There can be at most {most} of these.", code: "quota_reached")
  }
}

// For the routes that work through a period. With a time limit of their own, the CPU limit is on
// each stretch between two waits, and not on the whole request.
pub const long_read = http.Options { time_limit: 2m, cpu: 2s }

// Long reads take turns, so that they leave database connections for uploads, and one household's
// leave room for another's.
pub fn in_turn<R>(read: fn() -> R fails error.Error) -> R {
  slots.run_when_free("long reads", () => 6, 1m, max_per_tenant: 2, read)
    else fail error.unavailable("too many long reads are waiting", code: "busy")
}
