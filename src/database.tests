// Tries the rules about recorded dates with statements that no route sends, and an upgrade.
import json
import keys
import sql
import tasks
import server/scenarios
import server/test_db
import ./scene { Account, repair, run_sql, with_server }

with scenarios
with Keys, keys.KeyChecks = scene.fake_keys()

// Records a placement and a main sensor at 01:00, and a sale at 05:00. Returns a member of staff,
// and the paths that repair those three.
fn record_dates() -> (Account, List<Text>) {
  (ann, bo) = (scene.add_household("ann"), scene.add_household("bo"))
  (device, room) = (scene.add_device(ann, "T-1"), scene.add_room(ann, "Hall"))
  _ = (scene.add_room(ann, "Shed"), scene.sell(ann, device, bo, "05:00"))
  placement = scene.place(ann, device, room, "01:00").int_at("id")
  choice = scene.choose_main(ann, room, device.id, "01:00").int_at("id")
  (scene.add_support("sam"), ["placements/{placement}", "main-sensors/{choice}", "ownerships/2"])
}

// Returns the name of the rule that refuses the statement, or "none".
fn rule_broken_by(statement: Sql) -> Text {
  run_sql(statement) catch e { return "{e}".trim_prefix("it broke the rule ") }
  "none"
}

// Tries to set each of the three dates to 02:00.
fn expect_unlogged_changes_are_refused() {
  expect rule_broken_by("""
    update ownership set
      starts_at = case when id = 2 then '2027-03-01T02:00Z' else starts_at end,
      ends_at = case when id = 1 then timestamptz '2027-03-01T02:00Z' end
    """)
    .ends_with("_is_logged")
  expect rule_broken_by("update placement set starts_at = '2027-03-01T02:00Z'")
    == "placement_start_is_logged"
  expect rule_broken_by("update main_sensor set starts_at = '2027-03-01T02:00Z'")
    == "main_sensor_start_is_logged"
}

const rules_file: Str = embed "database_rules.stet"

test "database_rules.stet has just the rules that are in force" {
  declared = rules_file.lines().filter_map(line => line.strip_prefix("pub const ")?.cut(' ').0)
  with_server(() => {
    in_force = test_db.rows("""
      select distinct substring(tgname from '^st_rule_(.*)_[0-9]+$') from pg_trigger
      where starts_with(tgname, 'st_rule_') order by 1
      """)
    expect in_force.filter_map(row => copy row[0]).join(" ") == declared.sorted().join(" ")
  })
}

test "a date can't be changed with no entry in the log, even as an earlier repair changed it" {
  with_server(() => {
    (sam, records) = record_dates()
    expect rule_broken_by("update ownership set starts_at = '2027-03-01T02:00Z' where id = 1")
      == "ownership_start_is_logged"
    expect_unlogged_changes_are_refused()

    for record in records {
      for time in ["03:00", "02:00", "03:00"] { expect repair(sam, record, time).status() == 200 }
    }

    expect_unlogged_changes_are_refused()
  })
}

test "a sale's date can't be changed by putting in an owner, or by replacing a record" {
  with_server(() => {
    _ = record_dates()
    expect rule_broken_by("""
      with cut as (update ownership set ends_at = '2027-03-01T04:00Z' where id = 1)
      insert into ownership (device_id, household_id, starts_at, ends_at)
      select device_id, household_id, '2027-03-01T04:00Z', starts_at from ownership where id = 2
      """)
      == "ownership_change_is_logged"
    expect rule_broken_by("delete from placement") == "placement_loss_is_kept"
    expect rule_broken_by("delete from main_sensor") == "main_sensor_loss_is_logged"
    expect rule_broken_by("update placement set id = 1") == "placement_stays_with_its_household"
    expect rule_broken_by(
      "update main_sensor set room_id = (select id from room where name = 'Shed')"
    ) == "main_sensor_is_the_same"
    expect rule_broken_by(
      "update ownership set household_id = (select id from account where name = 'ann')"
    ) == "ownership_change_is_logged"

    _ = scene.add_device(scene.add_household("cy"), "T-2")
    expect rule_broken_by("delete from ownership where id = (select max(id) from ownership)")
      == "ownership_loss_is_logged"
  })
}

test "an entry in the log needs its change, a reason and a member of staff, and is then final" {
  with_server(() => {
    (sam, records) = record_dates()
    expect repair(sam, records[0], "02:00").status() == 200
    expect rule_broken_by("""
      insert into repair (kind, record_id, old_starts_at, new_starts_at, reason, made_by)
      select kind, record_id, new_starts_at, '2027-03-01T03:00Z', reason, made_by from repair
      """)
      == "move_was_made"
    expect rule_broken_by("""
      insert into repair (kind, record_id, old_starts_at, new_starts_at, reason, made_by)
      select kind, record_id, new_starts_at, new_starts_at, '', made_by from repair
      """)
      == "repair_is_by_staff"
    expect rule_broken_by("""
      insert into repair (kind, record_id, old_starts_at, new_starts_at, reason, made_by)
      select kind, record_id, new_starts_at, new_starts_at, reason, account.id
      from repair, account where account.name = 'ann'
      """)
      == "repair_is_by_staff"
    expect rule_broken_by("update repair set reason = 'none'") == "repair_is_final"
    expect rule_broken_by("truncate repair") != "none"
    expect sam.client.get("/support/repairs").int_at("items.size") == 1
  })
}

test "repairs of one date at once, by support and the operator, are each logged from the last" {
  with_server(() => {
    (sam, records) = record_dates()
    staff = [copy sam, Account { id: "operator", client: scene.operator() }]
    times = ["02:00", "03:00", "03:00", "04:00"]
    for record in records {
      expect tasks.map_index(4, i => repair(staff[i % 2], record, times[i]).status()) == [200; 4]
      log = sam.client.get("/support/repairs")
      for i in 0..3 {
        expect log.text_at("items.{i}.old_starts_at") == log.text_at("items.{i + 1}.new_starts_at")
      }
    }
  })
}

test "rooms from before ids were random keep their ids, and their place in the list" {
  inserts: List<Sql> = [
    "insert into account (id, name, role) values ('00000000-0000-4000-8000-000000000001', 'ann', 'household')",
    """
      insert into room (household_id, name, comfort_low, comfort_high)
      select id, 'Old', 18, 24 from account, generate_series(1, 2)
      """,
  ]
  scene.with_upgrade(random_ids, inserts, () => {
    ann = scene.signed_in("ann", "00000000-0000-4000-8000-000000000001")
    added = scene.add_room(ann, "New")
    listed = ann.client.get("/rooms")
    expect List.filled_by(3, i => listed.int_at("items.{i}.id")) == [1, 2, added]
  })
}

test "a date that was repaired before there were corrections is still in the log, as a move" {
  inserts: List<Sql> = [
    "insert into account (id, name, role) values ('00000000-0000-4000-8000-000000000001', 'ann', 'household')",
    "insert into account (name, role) values ('T-1', 'device')",
    "insert into device select id, name, 30 from account where role = 'device'",
    """
      insert into ownership (device_id, household_id, starts_at)
      select id, '00000000-0000-4000-8000-000000000001', '2026-01-01T01:00Z' from device
      """,
    """
      insert into repair (kind, record_id, old_starts_at, new_starts_at, reason, made_by, made_at)
      values ('ownership', 1, '2026-01-01T00:00Z', '2026-01-01T01:00Z', 'late', 'operator', '2026-02-01Z')
      """,
  ]
  scene.with_upgrade(log_corrections, inserts, () => {
    expect scene.operator().get("/support/repairs").json_at("items.0")
      == json.object()
        .put("id", 1)
        .put("action", "move")
        .put("kind", "ownership")
        .put("record_id", 1)
        .put("old_starts_at", "2026-01-01T00:00:00.000Z")
        .put("new_starts_at", "2026-01-01T01:00:00.000Z")
        .put("reason", "late")
        .put("made_by", "operator")
        .put("made_at", "2026-02-01T00:00:00.000Z")
        .finish()
  })
}

test "a placement or a main sensor is only deleted along with an entry that keeps it as it was" {
  with_server(() => {
    (sam, records) = record_dates()
    expect rule_broken_by("""
      insert into repair (action, kind, reason, made_by, before, after, first_id)
      select 'cancel', 'placement', 'why', 'operator', json_agg(placement), '[]', min(id)
      from placement
      """)
      == "correction_was_made"
    expect rule_broken_by("""
      with gone as (delete from main_sensor returning id, room_id, starts_at)
      insert into repair (action, kind, reason, made_by, before, after, first_id)
      select 'cancel', 'main_sensor', 'why', 'operator', json_agg(gone), '[]', min(id)
      from gone
      """)
      == "main_sensor_loss_is_logged"

    // An earlier entry won't do.
    expect scene.cancel(sam, records[1]).status() == 201
    expect repair(sam, records[2], "06:00").status() == 200
    expect rule_broken_by("""
      with gone as (delete from placement returning *)
      insert into lost_placement
      select id, (select min(id) from repair), household_id, ownership_id, room_id, starts_at
      from gone
      """)
      == "placement_loss_is_kept"

    expect scene.cancel(sam, records[0]).status() == 201
    expect rule_broken_by("update lost_placement set room_id = null") == "lost_placement_is_final"
    expect rule_broken_by("delete from lost_placement") == "lost_placement_is_kept"
  })
}

test "an owner only changes as the latest entry says, and takes over nobody's placements" {
  with_server(() => {
    (sam, _) = record_dates()
    (cy, di) = (scene.add_household("cy"), scene.add_household("di"))
    for home in [cy, di, cy] {
      expect scene.reassign(sam, "ownerships/2", home).status() == 201
    }

    expect rule_broken_by("""
      update ownership set household_id = (select id from account where name = 'di') where id = 2
      """)
      == "ownership_change_is_logged"
    expect rule_broken_by("""
      insert into repair (action, kind, reason, made_by, before, after, first_id)
      select action, kind, reason, made_by, after, before, first_id
      from repair order by id desc limit 1
      """)
      == "correction_was_made"
    expect rule_broken_by("""
      update placement set room_id = null, ownership_id = 2,
        household_id = (select id from account where name = 'cy')
      """)
      == "placement_stays_with_its_household"

    expect scene.place(cy, scene.add_device(cy, "T-2"), none, "06:00").status() == 201
    expect rule_broken_by("update placement set ownership_id = 2 where ownership_id = 3")
      == "placement_stays_with_its_household"
  })
}

test "a placement only changes ownership by its date or a join, and only gives way to one for its minute" {
  with_server(() => {
    (ann, bo) = (scene.add_household("ann"), scene.add_household("bo"))
    (device, _) = (scene.add_device(ann, "T-1"), scene.add_device(ann, "T-2"))
    _ = (scene.sell(ann, device, bo, "02:00"), scene.sell(bo, device, ann, "03:00"))
    _ = (scene.place(ann, device, none, "01:00"), scene.place(ann, device, none, "04:00"))
    expect rule_broken_by("update placement set ownership_id = 1")
      == "placement_stays_with_its_household"
    expect rule_broken_by("update placement set ownership_id = 2")
      == "placement_stays_with_its_household"
    expect rule_broken_by("update placement set ownership_id = 4")
      == "placement_stays_with_its_household"
    expect rule_broken_by("""
      with gone as (delete from placement where ownership_id = 1 returning *)
      insert into lost_placement (id, replaced_by, household_id, ownership_id, starts_at)
      select id, (select id from placement where ownership_id = 4), household_id, ownership_id, starts_at
      from gone
      """)
      == "lost_placement_has_a_cause"

    // This is a proper join, but for the placement going to the other device.
    expect rule_broken_by("""
      with moved as (update placement set ownership_id = 2 where ownership_id = 4),
        gone as (delete from ownership where id in (3, 4)),
        joined as (update ownership set ends_at = null where id = 1 returning *)
      insert into repair (action, kind, reason, made_by, before, after, first_id)
      select 'cancel', 'ownership', 'why', 'operator', json_agg(ownership order by id),
        (select json_agg(joined) from joined), 1
      from ownership where id <> 2
      """)
      == "placement_follows_its_join"
  })
}
