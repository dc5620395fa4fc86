// A placement goes by its date, however and whenever the sales around it were recorded.
import keys
import sql
import server/scenarios { Reply }
import server/test_db
import ./database
import ./scene {
  Account, add_room, average, listed, minutes, ownership, place, reassign, record_sale, repair,
  sell,
}

with scenarios
with Keys, keys.KeyChecks = scene.fake_keys()

const until = "01:00"  // Each report here ends then.

data Start { ann: Account, bob: Account, sam: Account, device: Account, nursery: Int, garage: Int }

fn upload_four(device: Account) {
  readings = [("00:05:00", "20"), ("00:15:00", "25"), ("00:22:00", "15"), ("00:35:00", "10")]
  expect scene.upload(device, readings).int_at("added") == 4
}

// Ann has placed T-1 in her nursery at 00:00, and her garage at 00:30. Sam is in support.
fn with_garage(check: fn(Start)) {
  scene.with_server(() => {
    (ann, bob) = (scene.add_household("ann"), scene.add_household("bob"))
    device = scene.add_device(ann, "T-1")
    (nursery, garage) = (add_room(ann, "Nursery"), add_room(ann, "Garage"))
    _ = (place(ann, device, nursery, "00:00"), place(ann, device, garage, "00:30"))
    upload_four(device)
    expect (minutes(ann, nursery, until), minutes(ann, garage, until)) == (25, 25)
    check(Start { ann, bob, sam: scene.add_support("sam"), device, nursery, garage })
  })
}

// Returns that field of each placement that the household lists.
fn placed(home: Account, device: Account, field: Str) -> List<Int> {
  listed(home.client.get("/devices/{device.id}/placements"), "items", [field])
    .map(value => value.to_int() else panic("it's an id"))
}

test "a placement still counts after support records a loan, and can move to either side of it" {
  with_garage(start => {
    Start { ann, bob, sam, device, nursery, garage } = start
    ids = placed(ann, device, "id")
    _ = record_sale(sam, device, bob, "00:10")
    back = record_sale(sam, device, ann, "00:20").int_at("after.1.id")
    expect (minutes(ann, nursery, until), minutes(ann, garage, until), average(ann, garage, until))
      == (5, 25, "10.00")
    expect placed(ann, device, "id") == ids and placed(ann, device, "ownership_id") == [1, back]
    expect bob.client.get("/devices/{device.id}/readings").int_at("items.size") == 1
    expect placed(bob, device, "id").is_empty()

    record = "placements/{ids[1]}"
    expect repair(sam, record, "00:21").int_at("ownership_id") == back
    expect (minutes(ann, garage, until), average(ann, garage, until)) == (38, "11.71")
    for (time, code) in [("00:15", "not_owned_then"), ("00:00", "minute_taken")] {
      refused = repair(sam, record, time)
      expect (refused.status(), refused.text_at("code")) == (409, code)
    }

    moved = repair(sam, record, "00:08")
    expect (moved.status(), moved.int_at("ownership_id")) == (200, 1)
    expect (minutes(ann, nursery, until), minutes(ann, garage, until)) == (3, 0)
  })
}

test "a placement still counts after the households record a loan late, and can be replaced" {
  with_garage(start => {
    Start { ann, bob, device, garage, .. } = start
    _ = (sell(ann, device, bob, "00:10"), sell(bob, device, ann, "00:20"))
    expect minutes(ann, garage, until) == 25

    attic = add_room(ann, "Attic")
    _ = place(ann, device, attic, "00:30")
    expect (placed(ann, device, "id").size, minutes(ann, attic, until), minutes(ann, garage, until))
      == (2, 25, 0)
  })
}

test "as a loan's dates are moved, a placement counts whenever its household owned the device" {
  with_garage(start => {
    Start { ann, bob, sam, device, garage, .. } = start
    _ = (sell(ann, device, bob, "00:40"), sell(bob, device, ann, "00:50"))
    expect minutes(ann, garage, until) == 5
    for (sale, time, expected) in [
      (1, "00:10", 0),
      (2, "00:32", 0),
      (2, "00:30", 25),
      (2, "00:50", 0),
      (1, "00:40", 5),
    ] {
      expect repair(sam, ownership(sam, device, sale), time).status() == 200
      expect minutes(ann, garage, until) == expected
    }
  })
}

test "a placement joins an ownership that's reassigned to its household, and is lost with it" {
  with_garage(start => {
    Start { ann, bob, sam, device, nursery, garage } = start
    cat = scene.add_household("cat")
    _ = (sell(ann, device, bob, "00:10"), sell(bob, device, cat, "00:20"))
    expect placed(cat, device, "id").is_empty()

    sale = ownership(sam, device, 2)
    expect reassign(sam, sale, ann).status() == 201
    expect minutes(ann, garage, until) == 25
    for home in [cat, ann] { expect reassign(sam, sale, home).status() == 201 }
    expect minutes(ann, garage, until) == 0 and placed(ann, device, "room_id") == [nursery]
  })
}

// Upgrades a database in which Ann lent T-1 to Bob from 00:10 to 00:20, so that her ownerships are
// 1 and 3. Her rooms are 1 to 3. `check` is given Ann, Bob and the device.
fn after_upgrade(more: [Sql], check: fn(Account, Account, Account)) {
  inserts: List<Sql> = [
    """
      insert into account (id, name, role) values
        ('00000000-0000-4000-8000-000000000001', 'ann', 'household'),
        ('00000000-0000-4000-8000-000000000002', 'bob', 'household'),
        ('00000000-0000-4000-8000-000000000003', 'T-1', 'device')
      """,
    "insert into device select id, name, 30 from account where role = 'device'",
    """
      insert into room (id, household_id, name, comfort_low, comfort_high)
      select n, id, 'Old', 18, 24 from account, generate_series(1, 3) n where name = 'ann'
      """,
    """
      insert into ownership (device_id, household_id, starts_at, ends_at)
      select device.id, account.id, since, lead(since) over (order by since)
      from device, account join (values
        ('ann', timestamptz '2027-03-01T00:00Z'), ('bob', '2027-03-01T00:10Z'), ('ann', '2027-03-01T00:20Z')
      ) sale (name, since) using (name)
      order by since
      """,
  ]
  scene.with_upgrade(database.keep_replaced_placements, inserts + more, () => {
    check(
      scene.signed_in("ann", "00000000-0000-4000-8000-000000000001"),
      scene.signed_in("bob", "00000000-0000-4000-8000-000000000002"),
      scene.signed_in("T-1", "00000000-0000-4000-8000-000000000003"),
    )
  })
}

const nursery_and_garage: Sql = """
  insert into placement (household_id, ownership_id, room_id, starts_at)
  select household_id, 1, id, timestamptz '2027-03-01T00:00Z' + (id - 1) * interval '30 minutes'
  from room where id < 3
  """

test "a placement that a loan had blanked counts after the upgrade" {
  after_upgrade([nursery_and_garage], (ann, _, device) => {
    upload_four(device)
    expect minutes(ann, 2, until) == 25
  })
}

test "a blanked placement that had been recorded again is replaced by the upgrade" {
  attic: Sql = """
    insert into placement (household_id, ownership_id, room_id, starts_at)
    select household_id, 3, id, '2027-03-01T00:30Z' from room where id = 3
    """
  after_upgrade([nursery_and_garage, attic], (ann, _, device) => {
    upload_four(device)
    expect placed(ann, device, "room_id") == [1, 3]
    expect (minutes(ann, 3, until), minutes(ann, 2, until)) == (25, 0)
  })
}

// T-1 changes hands every 10 minutes until 00:50, so Ann's ownerships are 1, 3 and 5. In each of
// those spells, every choice among the three has placements for some one minute. Bob's first
// ownership has one for every minute, and so has Ann's of another device.
const every_mix: List<Sql> = [
  """
    with sold as (update ownership set ends_at = '2027-03-01T00:30Z' where id = 3)
    insert into ownership (device_id, household_id, starts_at, ends_at)
    select device.id, account.id, since, lead(since) over (order by since)
    from device, account join (values
      ('bob', timestamptz '2027-03-01T00:30Z'), ('ann', '2027-03-01T00:40Z'), ('bob', '2027-03-01T00:50Z')
    ) sale (name, since) using (name)
    order by since
    """,
  "insert into account (name, role) values ('T-2', 'device')",
  "insert into device select id, name, 30 from account where name = 'T-2'",
  """
    insert into ownership (device_id, household_id, starts_at)
    select device.id, account.id, '2027-03-01T00:00Z' from device, account
    where serial = 'T-2' and name = 'ann'
    """,
  """
    insert into placement (id, household_id, ownership_id, starts_at)
    select minute * 10 + id, household_id, id, timestamptz '2027-03-01T00:00Z' + minute * interval '1 minute'
    from ownership, generate_series(0, 59) minute
    where (id in (2, 7) or id in (1, 3, 5) and (minute % 10) & (1 << (id::int / 2)) > 0)
    """,
]

// `spells` has, for each ten minutes, the household's ownership then, if it has one. `stored` are
// the ownerships in which `every_mix` has its placements for a minute, oldest first.
fn expect_by_date(home: Account, device: Account, spells: [Int?], stored: fn(Int) -> List<Int>) {
  var ids = List<Int>(), ownerships = List<Int>()
  for minute in 0..60 {
    (all, held) = (stored(minute), spells[minute / 10])
    for was in all.last_items(if held is none { all.size } else { 1 }) {
      ids.push(minute * 10 + was)
      ownerships.push(held else was)
    }
  }

  expect placed(home, device, "id") == ids
  expect placed(home, device, "ownership_id") == ownerships
}

fn anns_at(minute: Int) -> List<Int> {
  [1, 3, 5].filter(id => ((minute % 10) >> (id / 2)) % 2 == 1)
}

test "any stored placements go by their dates at the upgrade, or once that time is the household's" {
  after_upgrade(every_mix, (ann, bob, device) => {
    sam = scene.add_support("sam")
    expect_by_date(ann, device, [1, none, 3, none, 5, none], anns_at)
    expect_by_date(bob, device, [none, 2, none, 4, none, 6], _ => [2])

    expect sell(bob, device, ann, "00:51").status() == 201
    expect_by_date(ann, device, [1, none, 3, none, 5, 8], anns_at)
    expect repair(sam, "ownerships/2", "00:19").status() == 200
    expect repair(sam, "ownerships/5", "00:31").status() == 200
    expect_by_date(ann, device, [1, 1, 3, 5, 5, 8], anns_at)
    expect test_db.rows("select 1 from placement where ownership_id = 7").size == 60

    // Each spell had 13 of Ann's, for 8 minutes, and there's a copy of those that were replaced.
    expect test_db.rows("select 1 from lost_placement").size == 6 * 5
  })
}

test "a join keeps one placement for each minute, whether or not the household owned the device then" {
  after_upgrade(every_mix, (ann, _, device) => {
    expect scene.cancel(scene.add_support("sam"), "ownerships/2").status() == 201

    // Her first ownership now lasts until 00:30, and has her second's placements in place of its
    // own.
    var ids = List<Int>(), ownerships = List<Int>()
    for minute in 0..60 {
      held = if minute < 30 { some(1) } else if 40 <= minute < 50 { some(5) } else { none }
      all = anns_at(minute).filter(id => id != 1 or not anns_at(minute).has(3))
      for was in all.last_items(if held is none { all.size } else { 1 }) {
        ids.push(minute * 10 + was)
        ownerships.push(held else if was == 3 { 1 } else { was })
      }
    }

    expect placed(ann, device, "id") == ids and placed(ann, device, "ownership_id") == ownerships
  })
}
