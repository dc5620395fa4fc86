// A household pages through the readings that were taken while it owned the device.
import codec
import sql
import time
import uuid { Uuid }
import server/db { Page, Tx }
import server/http
import server/verbs { Verbs }
import ./access { Household, Reading }
import ./dates
import ./devices
import ./limits { Paging }

pub fn add_routes(edit router: http.Router<Text>) {
  router.query("GET /devices/:device_id/readings", list_readings)
}

fn list_readings(home: Household, edit tx: Tx, device_id: Uuid, paging: Paging) -> Page<Reading> {
  // Each one was taken by this device while this household owned it.
  claim if succeeds {
    any devices.ownerships_of(_, _, _) returned held {
      every reading in result.items {
        reading.device_id == device_id and any each in held {
          each.household_id == home.id()
            and each.device_id == device_id
            and each.starts_at <= reading.taken_at
            and if each.ends_at is some(end) { reading.taken_at < end }
        }
      }
    }
  }

  ownerships = devices.ownerships_of(home, edit tx, device_id)
  page = page_of(home, edit tx, device_id, paging.page())

  // A proof can't see what a statement returns, so a slip in the SQL would otherwise be a leak.
  for reading in page.items {
    if reading.device_id != device_id or not ownerships.any(each => each.covers(reading.taken_at)) {
      panic("only readings from the household's own time are selected")
    }
  }

  page
}

// Each ownership takes one step into the index, so a page is as quick wherever it starts, and
// however many readings other owners have. `tx.page` can't do that, since it doesn't show its
// cursor.
fn page_of(home: Household, edit tx: Tx, device_id: Uuid, wanted: db.PageRequest) -> Page<Reading> {
  seen = access.readings_seen_by(home, device_id)
  from = start_of_page(edit tx, seen, wanted.after) else return Page { items: [], next: none }

  // Until it has statistics on an upload, Postgres would rather sort all of the later readings.
  _ = tx.one<Text>("select set_config('enable_sort', 'off', true)")
  var items = tx.all<Reading>("""
    select found.*
    from (
      select * from {access.own_ownerships(home)}
      where device_id = {device_id} and (ends_at is null or ends_at > {from}) order by starts_at
    ) held, lateral (
      select * from {seen} taken
      where taken.taken_at >= greatest(held.starts_at, {from}::timestamptz)
        and taken.taken_at < coalesce(held.ends_at, 'infinity')
      order by taken.taken_at limit {wanted.limit + 1}) found
    order by held.starts_at, found.taken_at limit {wanted.limit + 1}
    """)
  if items.size <= wanted.limit { return Page { items, next: none } }

  items.truncate(wanted.limit)
  next = cursor_at(items[wanted.limit - 1].taken_at + 1us)
  Page { items, next }
}

// ## Cursors

// A cursor is the first moment that its page may have.
fn cursor_at(from: Moment) -> Text { codec.base64_url("{from}") }

fn read_cursor(cursor: Str) -> Moment? {
  from = try time.parse(try codec.from_base64(cursor))
  if from >= dates.earliest { from } else { none }
}

// Returns the first moment that a page may have, or none if it has no readings.
fn start_of_page(edit tx: Tx, seen: sql.Rows<Reading>, after: Text?) -> Moment? {
  cursor = after else return dates.earliest
  if read_cursor(cursor) is some(from) { return from }

  // A client may have kept a cursor from a build that used `tx.page`. Any other gets its 400.
  tx.page<Reading>(seen, "device_id, taken_at", db.PageRequest { after, limit: 1 }).items
    .first()?.taken_at
}
