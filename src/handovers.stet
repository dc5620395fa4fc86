// Writes each change to a device's owners, once its route has checked it: a sale, a repaired date
// or a correction. It also settles what then becomes of the device's placements.
import sql
import uuid { Uuid }
import server/db { Tx }
import server/http { Staff }
import server/row
import server/row_ids { Id }
import ./access { Household, Placements, Repairs }
import ./devices { Ownership }
import ./owners { Change }

// ## Ownerships

// Ends the seller's present ownership, and starts the buyer's at the same moment. It returns
// nothing, since the seller mustn't learn of the buyer's placements.
pub fn sell(seller: Household, edit tx: Tx, device_id: Uuid, buyer_id: Uuid, at: Moment) {
  rows = access.for_sale(seller, device_id)
  tx.must_change("update {rows} set ends_at = {at}")
  bought = row.required(tx.execute_one<Ownership>("""
    insert into {rows} (device_id, household_id, starts_at)
    values ({device_id}, {buyer_id}, {at}) returning *
    """))
  gather_placements(edit tx, bought, none)
}

// Moves the seller's end, if there was a seller, along with the buyer's start.
pub fn move_start(
  staff: Staff<Text>,
  edit tx: Tx,
  sold: Ownership?,
  bought: Ownership,
  to: Moment,
  entry: Id<Repairs>,
) {
  rows = access.all_ownerships(staff)
  if sold is some(earlier) {
    tx.must_change("update {rows} set ends_at = {to} where id = {earlier.id}")
    gather_placements(edit tx, Ownership { ..earlier, ends_at: to }, entry)
  }

  tx.must_change("update {rows} set starts_at = {to} where id = {bought.id}")
  gather_placements(edit tx, Ownership { ..bought, starts_at: to }, entry)
}

pub fn correct(staff: Staff<Text>, edit tx: Tx, change: Change, entry: Id<Repairs>) {
  rows = access.all_ownerships(staff)
  added = change.after.filter(each => not change.before.any(was => was.id == each.id))
  _ = tx.insert_all(rows, added)
  for was in change.before {
    pass_on_placements(staff, edit tx, entry, was, change.heir_of(was))
    if change.after.first_where(each => each.id == was.id) is some(now) {
      tx.must_change("""
        update {rows} set household_id = {now.household_id}, ends_at = {now.ends_at} where id = {now.id}
        """)
    } else {
      tx.must_change("delete from {rows} where id = {was.id}")
    }
  }

  for now in change.after { gather_placements(edit tx, now, entry) }
}

// ## Placements

// The heir starts no later than `was`, so it's the heir's placement that goes if they share a
// minute.
fn pass_on_placements(
  staff: Staff<Text>,
  edit tx: Tx,
  entry: Id<Repairs>,
  was: Ownership,
  heir: Int?,
) {
  its_own: sql.Where<Placements> = "household_id = {was.household_id} and ownership_id = {was.id}"
  heir_id = heir else return lose_placements(staff, edit tx, entry, its_own)
  if heir_id == was.id { return }

  // This groups them in one pass. With a join, or a lookup for each, stale statistics can have
  // Postgres scan all of the household's placements for every one.
  both = access.all_placements(staff)
    .where("household_id = {was.household_id} and ownership_id in ({heir_id}, {was.id})")
  lose_placements(staff, edit tx, entry, """
    id = any(array(
      select min(put.id) filter (where put.ownership_id = {heir_id}) from {both} put
      group by put.starts_at having count(*) = 2))
    """)
  tx.execute("update {access.all_placements(staff).where(its_own)} set ownership_id = {heir_id}")
}

// Gives an ownership each of its household's placements of the device that's dated in it. Of two
// for one minute, the later ownership's stays. Call it whenever an ownership gains time, with the
// entry in the log if there is one.
fn gather_placements(edit tx: Tx, held: Ownership, entry: Id<Repairs>?) {
  latest_first =
    tx.all<Int>("select id from {access.holders_ownerships(held)} order by starts_at desc")
  if latest_first == [held.id] { return }

  dated = access.holders_placements(held).where("""
    ownership_id = any({latest_first})
      and starts_at >= {held.starts_at} and starts_at < coalesce({held.ends_at}, timestamptz 'infinity')
    """)
  replaced = tx.execute_all<Int>("""
    insert into {access.lost_placements()}
      (id, repair_id, replaced_by, household_id, ownership_id, room_id, starts_at)
    select id, {entry}, kept_id, household_id, ownership_id, room_id, starts_at
    from (
      select *, first_value(id) over (
        partition by starts_at order by array_position({latest_first}::bigint[], ownership_id)) as kept_id
      from {dated}) put
    where id <> kept_id returning id
    """)
  if not replaced.is_empty() { tx.execute("delete from {dated} where id = any({replaced})") }
  tx.execute("update {dated} set ownership_id = {held.id} where ownership_id <> {held.id}")
}

// Deletes these placements, and keeps a copy of each beside the entry.
pub fn lose_placements(
  staff: Staff<Text>,
  edit tx: Tx,
  entry: Id<Repairs>,
  which: sql.Where<Placements>,
) {
  rows = access.all_placements(staff).where(which)
  tx.execute("""
    insert into {access.lost_placements()}
      (id, repair_id, household_id, ownership_id, room_id, starts_at)
    select id, {entry}, household_id, ownership_id, room_id, starts_at from {rows}
    """)
  tx.execute("delete from {rows}")
}
