// Support staff look up recorded dates, and repair those that are mistaken.
import error
import json { Json }
import sql { Row }
import uuid { Uuid }
import server/db { Page, Tx }
import server/http { Staff }
import server/verbs { Verbs }
import ./access
import ./dates { WholeMinute }
import ./devices { Ownership }
import ./limits { Paging }

pub fn add_routes(edit router: http.Router<Text>) {
  router.read("GET /support/devices/:device_id/ownerships", list_ownerships)
  router.change("PATCH /support/ownerships/:id", repair_ownership)
  router.read("GET /support/repairs", list_repairs)
}

type Reason = Text where not it.is_blank() and it.char_count() <= 1_000
data NewDate is Json { starts_at: WholeMinute, reason: Reason }

type Kind = ownership
Kind is Row

data Repair is Json, Row {
  id: Int,
  kind: Kind,
  record_id: Int,
  old_starts_at: Moment,
  new_starts_at: Moment,
  reason: Text,
  made_by: Text,
  made_at: Moment,
}

fn list_repairs(staff: Staff<Text>, paging: Paging) -> Page<Repair> {
  db.page<Repair>(access.repairs(staff), "id desc", paging.page())
}

fn log_repair(staff: Staff<Text>, edit tx: Tx, kind: Kind, id: Int, was: Moment, new: NewDate) {
  tx.execute("""
    insert into {access.repairs(staff)} (kind, record_id, old_starts_at, new_starts_at, reason, made_by)
    values ({kind}, {id}, {was}, {new.starts_at}, {new.reason}, {staff.id})
    """)
}

// ## Ownerships

fn list_ownerships(staff: Staff<Text>, device_id: Uuid, paging: Paging) -> Page<Ownership> {
  rows = access.all_ownerships(staff).where("device_id = {device_id}")
  db.page<Ownership>(rows, "starts_at, id", paging.page())
}

// Moves the seller's end along with the buyer's start. Placements keep their dates, and any part of
// one that's now outside its ownership stops counting, so a repair can always be undone.
fn repair_ownership(staff: Staff<Text>, edit tx: Tx, id: Int, new: NewDate) -> Ownership {
  rows = access.all_ownerships(staff)
  bought = error.found(tx.find<Ownership>(rows, id))
  sold = tx.one<Ownership>(
    "select * from {rows} where device_id = {bought.device_id} and ends_at = {bought.starts_at}"
  )
  dates.check_has_happened(new.starts_at, Clock.now())
  is_too_early = sold is some(earlier) and new.starts_at <= earlier.starts_at
  is_too_late = bought.ends_at is some(end) and new.starts_at >= end
  if is_too_early or is_too_late {
    fail error.conflict("That would change the order of the device's owners.", code: "out_of_order")
  }

  if sold is some(earlier) {
    tx.must_change("update {rows} set ends_at = {new.starts_at} where id = {earlier.id}")
  }

  tx.must_change("update {rows} set starts_at = {new.starts_at} where id = {id}")
  log_repair(staff, edit tx, :ownership, id, bought.starts_at, new)
  Ownership { ..bought, starts_at: new.starts_at }
}
