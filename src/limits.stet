// How much a caller may store, and list at once.
import error
import server/owned

// Reads a list's `after` and `limit` from the query string.
pub type Paging = owned.Wanted<1_000>

pub const rooms_per_household = 500
pub const sales_of_one_device = 100  // by one household
pub const placements_per_ownership = 10_000
pub const main_sensors_per_room = 10_000

// Fails unless there's room for one more.
pub fn check_quota(used: Int, most: Int) {
  if used >= most {
    fail error.conflict("There can be at most {most} of these.", code: "quota_reached")
  }
}
