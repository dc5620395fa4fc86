// Writes each change to a device's owners, once its route has checked it: a sale, a repaired date
// or a correction. Each then settles the device's placements in the same way:
// - A household that loses an ownership loses its placements too.
// - An ownership takes in those of any that's joined to it, and those of its household's that are
//   dated in it. Any other placement stays where it is.
// - Where that brings two together for one minute, the later ownership's stays.
import sql
import uuid { Uuid }
import server/db { Tx }
import server/http { Staff }
import server/row
import server/row_ids { Id }
import ./access { Household, Placements, Repairs }
import ./devices { Ownership }
import ./owners { Change }

// ## Ownerships

// Ends the seller's present ownership, and starts the buyer's at the same moment. It returns
// nothing, since the seller mustn't learn of the buyer's placements.
pub fn sell(seller: Household, edit tx: Tx, device_id: Uuid, buyer_id: Uuid, at: Moment) {
  rows = access.for_sale(seller, device_id)
  tx.must_change("update {rows} set ends_at = {at}")
  bought = row.required(tx.execute_one<Ownership>("""
    insert into {rows} (device_id, household_id, starts_at)
    values ({device_id}, {buyer_id}, {at}) returning *
    """))
  gather_placements(edit tx, bought, none)
}

// Moves the seller's end, if there was a seller, along with the buyer's start.
pub fn move_start(
  staff: Staff<Text>,
  edit tx: Tx,
  sold: Ownership?,
  bought: Ownership,
  to: Moment,
  entry: Id<Repairs>,
) {
  rows = access.all_ownerships(staff)
  if sold is some(earlier) {
    tx.must_change("update {rows} set ends_at = {to} where id = {earlier.id}")
    gather_placements(edit tx, Ownership { ..earlier, ends_at: to }, entry)
  }

  tx.must_change("update {rows} set starts_at = {to} where id = {bought.id}")
  gather_placements(edit tx, Ownership { ..bought, starts_at: to }, entry)
}

pub fn correct(staff: Staff<Text>, edit tx: Tx, change: Change, entry: Id<Repairs>) {
  for was in change.before {
    if change.heir_of(was) is not none { continue }
    its_own: sql.Where<Placements> = "household_id = {was.household_id} and ownership_id = {was.id}"
    lose_placements(staff, edit tx, its_own, entry)
  }

  rows = access.all_ownerships(staff)
  for now in change.after {
    if change.before.any(was => was.id == now.id) {
      tx.must_change("""
        update {rows} set household_id = {now.household_id}, ends_at = {now.ends_at} where id = {now.id}
        """)
    } else {
      tx.insert(rows, now)
    }

    joined = change.before.filter(was => was.id != now.id and change.heir_of(was) == some(now.id))
    gather_placements(edit tx, now, entry, joined.map(was => was.id))
  }

  // These go last, once no placement refers to them.
  for was in change.before {
    if change.after.any(now => now.id == was.id) { continue }
    tx.must_change("delete from {rows} where id = {was.id}")
  }
}

// ## Placements

// Call it whenever an ownership gains time, with the entry in the log if there is one. `joined` are
// the ownerships that are becoming part of it, which mustn't have been deleted yet.
fn gather_placements(edit tx: Tx, held: Ownership, entry: Id<Repairs>?, joined: [Int] = []) {
  latest_first =
    tx.all<Int>("select id from {access.holders_ownerships(held)} order by starts_at desc")
  if latest_first == [held.id] { return }

  var ways: List<sql.Where<Placements>> = [
    """
      ownership_id = any({latest_first})
        and starts_at >= {held.starts_at} and starts_at < coalesce({held.ends_at}, timestamptz 'infinity')
      """,
  ]
  if not joined.is_empty() { ways.push("ownership_id = any({[held.id] + joined})") }
  gathered = access.holders_placements(held).where_any(ways)

  // This ranks them in one pass. With a join, or a lookup for each, stale statistics can have
  // Postgres scan all of the household's placements for every one.
  latest: sql.Fragment<Keeper> = """
    first_value(id) over (
      partition by starts_at order by array_position({latest_first}::bigint[], ownership_id))
    """
  discard(edit tx, gathered, latest, entry)
  tx.execute("update {gathered} set ownership_id = {held.id} where ownership_id <> {held.id}")
}

// For placements that are cancelled, or go with their ownership. None takes their place.
pub fn lose_placements(
  staff: Staff<Text>,
  edit tx: Tx,
  which: sql.Where<Placements>,
  entry: Id<Repairs>,
) {
  discard(edit tx, access.all_placements(staff).where(which), "null::bigint", entry)
}

// SQL for the id of the placement that keeps a row's minute, or null if none does.
type Keeper {}

// Deletes each of the rows that isn't its own keeper, and keeps a copy, as the database requires.
fn discard(
  edit tx: Tx,
  rows: sql.Writable<Placements, sql.Everyone>,
  keeper: sql.Fragment<Keeper>,
  entry: Id<Repairs>?,
) {
  lost = tx.execute_all<Int>("""
    insert into {access.lost_placements()}
      (id, repair_id, replaced_by, household_id, ownership_id, room_id, starts_at)
    select id, {entry}, kept_id, household_id, ownership_id, room_id, starts_at
    from (select *, {keeper} as kept_id from {rows}) put
    where kept_id is distinct from id returning id
    """)
  if not lost.is_empty() { tx.execute("delete from {rows} where id = any({lost})") }
}
