// Devices, and who has owned them.
import error
import format
import json { Json }
import sql { Row }
import uuid { Uuid }
import server/db { Page, Tx }
import server/http { Created }
import server/row
import server/verbs { Verbs }
import ./access { Household, Operator }
import ./accounts { Added, Name }
import ./dates { WholeMinute }
import ./handovers
import ./limits { Paging }
import ./units { Celsius, Lifetime }

pub fn add_routes(edit router: http.Router<Text>) {
  router.change("POST /devices", add_device)
  router.query("GET /devices", list_devices)
  router.change("POST /devices/:device_id/transfers", transfer)
}

pub data Ownership is Row {
  id: Int,
  device_id: Uuid,
  household_id: Uuid,
  starts_at: Moment,
  ends_at: Moment?,
}

pub Ownership is Json { writes_null = true }

pub fn Ownership.covers(self, at: Moment) -> Bool {
  @starts_at <= at and not (@ends_at is some(end) and end <= at)
}

// Oldest first. A device that the household has never owned gets 404, as if it didn't exist.
pub fn ownerships_of(home: Household, edit tx: Tx, device_id: Uuid) -> List<Ownership> {
  claim if succeeds {
    every each in result {
      each.household_id == home.id() and each.device_id == device_id
    }
  }

  found = tx.all<Ownership>(
    "select * from {access.own_ownerships(home)} where device_id = {device_id} order by starts_at"
  )
  if found.is_empty() { fail error.not_found() }
  if found.any(each => each.household_id != home.id() or each.device_id != device_id) {
    panic("only the household's own ownerships of this device are selected")
  }

  found
}

// Picks from one household's ownerships of a device.
pub fn ownership_at(ownerships: [Ownership], at: Moment) -> Ownership {
  ownerships.first_where(each => each.covers(at))
    else fail error.conflict("The household didn't own the device then.", code: "not_owned_then")
}

pub fn check_is_household(edit tx: Tx, id: Uuid) {
  if not access.is_household(edit tx, id) {
    fail error.bad_request("There's no such household.", code: "unknown_household")
  }
}

data NewDevice is Json {
  serial: Name,
  stale_after_minutes: Lifetime = 30,
  household_id: Uuid,
  starts_at: WholeMinute,
}

// A device has an account of its own, whose id it shares.
fn add_device(operator: Operator, edit tx: Tx, new: NewDevice) -> Created<Added> {
  dates.check_has_happened(new.starts_at, Clock.now())
  check_is_household(edit tx, new.household_id)
  added = row.required(tx.execute_one<Added>("""
    insert into {access.all_accounts(operator)} (name, role) values ({new.serial}, 'device')
    returning id
    """))
  _ = tx.execute_one<Added>("""
    insert into {access.all_devices(operator)} (id, serial, stale_after_minutes)
    values ({added.id}, {new.serial}, {new.stale_after_minutes})
    on conflict (serial) do nothing returning id
    """)
    else fail error.conflict("A device has that serial already.", code: "serial_taken")
  tx.execute("""
    insert into {access.all_ownerships(operator.staff)} (device_id, household_id, starts_at)
    values ({added.id}, {new.household_id}, {new.starts_at})
    """)
  Created(added)
}

data OwnedDevice is Row {
  ownership_id: Int,
  device_id: Uuid,
  serial: Text,
  stale_after_minutes: Int,
  starts_at: Moment,
  ends_at: Moment?,
}

OwnedDevice is Json { writes_null = true }

data LatestReading is Json { taken_at: Moment, celsius: Celsius }

data ListedDevice {
  owned: format.Flat<OwnedDevice>,
  latest_reading: LatestReading?,
  is_silent: Bool,
}

ListedDevice is Json { writes_null = true }

spec fn LatestReading.is_own(self, found: access.Latest, home: Household, device_id: Uuid) -> Bool {
  @taken_at == found.taken_at
    and @celsius == found.celsius
    and found.taken_by == device_id
    and found.held.device_id == device_id
    and found.held.household_id == home.id()
    and found.held.starts_at <= @taken_at
    and if found.held.ends_at is some(end) { @taken_at < end }
}

// A device that was sold and bought back is listed twice, with the same reading.
fn list_devices(home: Household, edit tx: Tx, paging: Paging) -> Page<ListedDevice> {
  // Each reading was taken by that item's device while this household owned it.
  claim if succeeds {
    any access.latest_seen_by(_, _, _) returned loaded {
      every item in result.items {
        if item.latest_reading is some(shown) {
          any found in loaded { shown.is_own(found, home, item.owned.value.device_id) }
        }
      }
    }
  }

  // Each item is judged by the reading that it shows, and by its own device's lifetime.
  claim if succeeds {
    any Clock.now() returned now {
      every item in result.items {
        item.is_silent == is_silent(item.latest_reading, item.owned.value.stale_after_minutes, now)
      }
    }
  }

  rows: sql.Rows<OwnedDevice> = """
    select ownership.id as ownership_id, device_id, serial, stale_after_minutes, starts_at, ends_at
    from {access.own_ownerships(home)}
    join {access.devices_ever_owned(home)} on device.id = ownership.device_id
    """
  page = tx.page<OwnedDevice>(rows, "ownership_id", paging.page())
  latest = latest_readings(home, edit tx, page.items.map(each => each.device_id))
  now = Clock.now()
  items = page.items.map(owned => {
    latest_reading = latest.get(owned.device_id)
    ListedDevice {
      owned: format.Flat(copy owned),
      latest_reading,
      is_silent: is_silent(latest_reading, owned.stale_after_minutes, now),
    }
  })

  Page { items, next: page.next }
}

fn is_silent(latest: LatestReading?, stale_after: Int, now: Moment) -> Bool {
  claim if latest is none { result }
  claim if latest is some(it) {
    result
      == (now.micros() >= (it.taken_at.micros().floor_div(60_000_000) + stale_after) * 60_000_000)
  }

  // The harm: a flat battery goes unnoticed for longer than the device's lifetime, or a reading
  // that's brand new or from a fast clock raises a false alarm.
  claim if latest is some(it) and now.micros() - it.taken_at.micros() >= stale_after * 60_000_000 {
    result
  }

  claim if latest is some(it) and stale_after >= 1 and it.taken_at >= now { not result }

  reading = latest else return true
  dates.minute_of(now) - dates.minute_of(reading.taken_at) >= stale_after
}

fn latest_readings(home: Household, edit tx: Tx, device_ids: [Uuid]) -> Map<Uuid, LatestReading> {
  claim if succeeds {
    any access.latest_seen_by(_, _, _) returned loaded {
      every device_id: Uuid {
        if result.get(device_id) is some(shown) {
          any found in loaded { shown.is_own(found, home, device_id) }
        }
      }
    }
  }

  var latest = Map<Uuid, LatestReading>()
  for found in access.latest_seen_by(home, edit tx, device_ids) {
    // A proof can't see what a statement returns, so a slip in the SQL would otherwise be a leak.
    if found.held.household_id != home.id()
        or found.held.device_id != found.taken_by
        or not found.held.covers(found.taken_at) {
      panic("only readings from the household's own time are selected")
    }

    latest[found.taken_by] = LatestReading { taken_at: found.taken_at, celsius: found.celsius }
  }

  latest
}

data Transfer is Json { household_id: Uuid, starts_at: WholeMinute }

// Replies with the seller's ownership, which has now ended.
fn transfer(seller: Household, edit tx: Tx, device_id: Uuid, new: Transfer) -> Created<Ownership> {
  ownerships = ownerships_of(seller, edit tx, device_id)
  present = ownerships.first_where(each => each.ends_at is none)
    else fail error.conflict("The device has been passed on already.", code: "not_owner")
  dates.check_has_happened(new.starts_at, Clock.now())
  if new.starts_at <= present.starts_at {
    fail error.conflict("A sale has to come after the seller got the device.", code: "out_of_order")
  }

  error.check(new.household_id != seller.id(), "The buyer has to be another household.")
  check_is_household(edit tx, new.household_id)
  limits.check_quota(ownerships.size - 1, limits.sales_of_one_device)
  handovers.sell(seller, edit tx, device_id, new.household_id, new.starts_at)
  Created(Ownership { ..copy present, ends_at: new.starts_at })
}
