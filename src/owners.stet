// What a correction does to a device's ownerships. It uses no database.
import uuid { Uuid }
import ./devices { Ownership }

// An ownership, with those that end as it starts and start as it ends.
pub data Around { earlier: Ownership?, held: Ownership, later: Ownership? }
  where held.covers(held.starts_at)
    and not (earlier is some(it)
      and (it.ends_at != some(held.starts_at) or not it.covers(it.starts_at)))
    and not (later is some(it)
      and (held.ends_at != some(it.starts_at) or not it.covers(it.starts_at)))

// The ownerships in `after` take the place of those in `before`. Each list is oldest first.
pub data Change { before: List<Ownership>, after: List<Ownership> }

spec fn gives(each: Ownership, home: Uuid, at: Moment) -> Bool {
  each.household_id == home and each.starts_at <= at and if each.ends_at is some(end) { at < end }
}

spec fn Around.has(self, each: Ownership) -> Bool {
  @earlier == some(each) or @held == each or @later == some(each)
}

spec fn Around.was_owner(self, home: Uuid, at: Moment) -> Bool {
  gives(@held, home, at)
    or (@earlier is some(it) and gives(it, home, at))
    or (@later is some(it) and gives(it, home, at))
}

// By one of the change's ownerships, or by one that it leaves alone.
spec fn Around.is_owner_after(self, change: Change, home: Uuid, at: Moment) -> Bool {
  (any each in change.after { gives(each, home, at) })
    or (not change.before.has(@held) and gives(@held, home, at))
    or (@earlier is some(it) and not change.before.has(it) and gives(it, home, at))
    or (@later is some(it) and not change.before.has(it) and gives(it, home, at))
}

// Gives all of the held time to this household, as one ownership with any of its own on either
// side.
pub fn Around.given_to(self, household_id: Uuid) -> Change {
  // The household has all of that time. The harm: no other moment changes hands, or loses its
  // owner.
  claim every home: Uuid, at: Moment {
    @is_owner_after(result, home, at)
      == if gives(@held, @held.household_id, at) {
        home == household_id
      } else {
        @was_owner(home, at)
      }
  }

  // It's one ownership, with none of the household's left on either side.
  claim result.after.size == 1 and every was in result.before { @has(was) }
  claim if @earlier is some(it) { result.before.has(it) == (it.household_id == household_id) }
  claim if @later is some(it) { result.before.has(it) == (it.household_id == household_id) }

  // It has the household's own placements, and nobody else's.
  claim every was in result.before {
    result.heir_of(was)
      == if was.household_id == household_id { some(result.after[0].id) } else { none }
  }

  var before: List<Ownership> = [@held]
  if @earlier is some(earlier) and earlier.household_id == household_id {
    before.insert(0, earlier)
  }

  if @later is some(later) and later.household_id == household_id { before.push(later) }
  joined = Ownership { ..before[0], household_id, ends_at: before[before.size - 1].ends_at }
  Change { before, after: [joined] }
}

// Gives the held time from `at` on to this buyer, as a new ownership that has this id.
pub fn Around.sold_to(self, buyer_id: Uuid, at: Moment, id: Int) -> Change {
  require @held.starts_at < at and @held.covers(at) and buyer_id != @held.household_id

  // The buyer has the rest of that time. The harm: no other moment changes hands, or loses its
  // owner.
  claim every home: Uuid, then: Moment {
    @is_owner_after(result, home, then)
      == if at <= then and gives(@held, @held.household_id, then) {
        home == buyer_id
      } else {
        @was_owner(home, then)
      }
  }

  // It's one ownership, with none of the buyer's left after it.
  claim result.after.size == 2 and every was in result.before { @has(was) }
  claim result.after[1].household_id == buyer_id and result.after[1].id == id
  claim if @later is some(it) { result.before.has(it) == (it.household_id == buyer_id) }

  // The seller keeps their placements, and the buyer has only their own.
  claim every was in result.before {
    result.heir_of(was) == some(if was == @held { @held.id } else { id })
  }

  var before: List<Ownership> = [@held]
  if @later is some(later) and later.household_id == buyer_id { before.push(later) }
  bought = Ownership {
    id,
    device_id: @held.device_id,
    household_id: buyer_id,
    starts_at: at,
    ends_at: before[before.size - 1].ends_at,
  }

  Change { before, after: [Ownership { ..@held, ends_at: at }, bought] }
}

// Returns the id of the ownership that has this one's placements afterward, or none if they're
// lost.
pub fn Change.heir_of(self, was: Ownership) -> Int? {
  @after.first_where(
    each => each.household_id == was.household_id and each.covers(was.starts_at)
  )?.id
}
