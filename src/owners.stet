// What a correction does to a device's ownerships. It uses no database.
import uuid { Uuid }
import ./devices { Ownership }

// An ownership, with those that end as it starts and start as it ends.
pub data Around { earlier: Ownership?, held: Ownership, later: Ownership? }

// The ownerships in `after` take the place of those in `before`. Each list is oldest first.
pub data Change { before: List<Ownership>, after: List<Ownership> }

// Gives all of the held time to this household, as one ownership with any of its own on either
// side.
pub fn Around.given_to(self, household_id: Uuid) -> Change {
  var before: List<Ownership> = [@held]
  if @earlier is some(earlier) and earlier.household_id == household_id {
    before.insert(0, earlier)
  }

  if @later is some(later) and later.household_id == household_id { before.push(later) }
  joined = Ownership { ..before[0], household_id, ends_at: before[before.size - 1].ends_at }
  Change { before, after: [joined] }
}

// Gives the held time from `at` on to this buyer, as a new ownership that has this id.
pub fn Around.sold_to(self, buyer_id: Uuid, at: Moment, id: Int) -> Change {
  require @held.starts_at < at and @held.covers(at) and buyer_id != @held.household_id

  var before: List<Ownership> = [@held]
  if @later is some(later) and later.household_id == buyer_id { before.push(later) }
  bought = Ownership {
    id,
    device_id: @held.device_id,
    household_id: buyer_id,
    starts_at: at,
    ends_at: before[before.size - 1].ends_at,
  }

  Change { before, after: [Ownership { ..@held, ends_at: at }, bought] }
}

// Returns the id of the ownership that has this one's placements afterward, or none if they're
// lost.
pub fn Change.heir_of(self, was: Ownership) -> Int? {
  @after.first_where(
    each => each.household_id == was.household_id and each.covers(was.starts_at)
  )?.id
}
