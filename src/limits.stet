// How much a caller may store, and list at once.
import error
import sql
import server/db { Tx }
import server/owned
import server/row

// Reads a list's `after` and `limit` from the query string.
pub type Paging = owned.Wanted<1_000>

pub const rooms_per_household = 500
pub const placements_per_ownership = 10_000

// Fails unless one more row fits beside those that `count` counts.
pub fn check_quota(edit tx: Tx, count: sql.Statement<Int>, most: Int) {
  if row.required(tx.one<Int>(count)) >= most {
    fail error.conflict("There can be at most {most} of these.", code: "quota_reached")
  }
}
