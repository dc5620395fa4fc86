// The log of all that support changes. A repair moves a recorded date, in support.stet, and a
// correction cancels a record or changes an owner, in corrections.stet. The route and the table are
// named for repairs, but have both.
import json { Json }
import sql { Row }
import server/db { Page, Tx }
import server/http { Staff }
import server/row
import server/row_ids { Id }
import server/verbs { Verbs }
import ./access { Repairs }
import ./limits { Paging }

pub fn add_routes(edit router: http.Router<Text>) {
  router.read("GET /support/repairs", list_entries)
}

pub type Reason = Text where not it.is_blank() and it.char_count() <= 1_000

pub type Kind = ownership | placement | main_sensor
pub Kind is Row

pub type Action = move | cancel | reassign | record
pub Action is Row

// Records as support's lists showed them at the time.
type Records = json.AsText<List<json.RawJson>>

// A repair's action is `move`, and it has a record's id and two dates. A correction has two lists.
pub data Entry is Json, Row {
  id: Id<Repairs>,
  action: Action,
  kind: Kind,
  record_id: Int?,
  old_starts_at: Moment?,
  new_starts_at: Moment?,
  reason: Text,
  made_by: Text,
  made_at: Moment,
  before: Records?,
  after: Records?,
}

fn list_entries(staff: Staff<Text>, paging: Paging) -> Page<Entry> {
  db.page<Entry>(access.log_entries(staff), "id desc", paging.page())
}

pub fn log_repair(
  staff: Staff<Text>,
  edit tx: Tx,
  kind: Kind,
  reason: Str,
  id: Int,
  was: Moment,
  now: Moment,
) -> Id<Repairs> {
  row.required(tx.execute_one<Id<Repairs>>("""
    insert into {access.log_entries(staff)} (kind, record_id, old_starts_at, new_starts_at, reason, made_by)
    values ({kind}, {id}, {was}, {now}, {reason}, {staff.id}) returning id
    """))
}

pub fn log_correction<T: Json>(
  staff: Staff<Text>,
  edit tx: Tx,
  action: Action,
  kind: Kind,
  reason: Str,
  before: [T],
  after: [T],
) -> Entry {
  (was, now) = (json.encode(before), json.encode(after))
  row.required(tx.execute_one<Entry>("""
    insert into {access.log_entries(staff)} (action, kind, reason, made_by, before, after, first_id)
    values (
      {action}, {kind}, {reason}, {staff.id}, {was}::text::json, {now}::text::json,
      ({was}::text::json -> 0 ->> 'id')::bigint)
    returning *
    """))
}
