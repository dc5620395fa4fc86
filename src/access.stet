// Who is calling, and which rows they may reach. A statement takes each table from one of these
// functions, and the library adds the owner's condition, so a handler can't forget it.

import error
import json { Json }
import keys
import sql { Row }
import uuid { Uuid }
import server/auth
import server/db { Tx }
import server/http { SignedIn, Staff }
import server/row_ids
import server/tables
import server/verbs
import ./devices { Ownership }
import ./units { Celsius }

// ## Callers

// In order of rank, since the library knows a role by its number. The operator has no account.
pub type Role = device | household | support | operator
pub Role is Row

// Whoever runs the service. They add accounts and devices, and hand out tokens. Support can't,
// since a household's token would show them its temperatures.
pub check Operator { pub staff: Staff<Text> }

pub Operator is verbs.Caller<Text> {
  checks = ["operator"]
  role = Int(Role.operator)
  fn admit(take by: Staff<Text>, _given: (), edit _tx: verbs.NoDatabase) -> Operator {
    Operator { staff: by }
  }
}

pub check Household { caller: SignedIn<Text> }

pub Household is verbs.Caller<Text> {
  checks = ["household"]
  fn admit(take by: SignedIn<Text>, _given: (), edit _tx: verbs.NoDatabase) -> Household {
    if by.role != Int(Role.household) { fail error.forbidden() }
    Household { caller: by }
  }
}

pub check Device { caller: SignedIn<Text> }

pub Device is verbs.Caller<Text> {
  checks = ["device"]
  fn admit(take by: SignedIn<Text>, _given: (), edit _tx: verbs.NoDatabase) -> Device {
    if by.role != Int(Role.device) { fail error.forbidden() }
    Device { caller: by }
  }
}

pub fn Household.id(self) -> Uuid { account_id(@caller) }

fn account_id(caller: SignedIn<Text>) -> Uuid {
  uuid.parse(caller.id) else panic("only the operator's id isn't an account's")
}

data Identity is Row { id: Text, role: Role }

// The operator's token is a setting. Every other is stored, as its hash.
pub fn sign_in(request: http.SignInRequest, admin_token: keys.Key) -> auth.SignIn<Text> {
  proof = auth.verify_key("ADMIN_TOKEN", request.bearer(), admin_token) catch e {
    return auth.key_unavailable(e)
  }

  if proof is not none {
    return auth.by_proof_lookup(proof, _ => :found("operator", Int(Role.operator)))
  }

  auth.by_hash(request.bearer(), hash => {
    owner = Accounts.whole().find_by_token<Identity>("token_hash", hash) else return :unknown
    :found(owner.id, Int(owner.role))
  })
}

// ## Accounts

pub type Accounts {}

Accounts is tables.OfMember {
  name = "account"
  member_column = "id"
}

pub fn all_accounts(operator: Operator) -> sql.Writable<Accounts, sql.Everyone> {
  Accounts.whole().for_staff(operator.staff)
}

// Whoever has a household's id may learn that it is one, so as to give it a device.
pub fn is_household(edit tx: Tx, id: Uuid) -> Bool {
  Accounts.whole().any_owner_lookup_in<Identity>(edit tx, "id", id)?.role == some(:household)
}

pub fn own_account(home: Household) -> sql.Rows<Accounts> { Accounts.readable(home.caller.owner()) }

// ## Rooms

pub type Rooms {}

Rooms is tables.OfMember {
  name = "room"
  member_column = "household_id"
}

pub Rooms is row_ids.Table {
  Key = Int
  fn column() -> row_ids.Column { Rooms.whole().ids_in("id") }
}

pub fn own_rooms(home: Household) -> sql.Writable<Rooms> { Rooms.writable(home.caller.owner()) }

// ## Devices and their owners

pub type Devices {}

Devices is tables.Shared {
  name = "device"
  fixed = ["id"]
}

pub type Ownerships {}

Ownerships is tables.Shared {
  name = "ownership"
  fixed = ["device_id"]
}

pub fn all_devices(_: Operator) -> sql.Writable<Devices, sql.Everyone> { Devices.rows() }

pub fn all_ownerships(_: Staff<Text>) -> sql.Writable<Ownerships, sql.Everyone> {
  Ownerships.rows()
}

// Past and present. None of them says who else has owned the device.
pub fn own_ownerships(home: Household) -> sql.Rows<Ownerships> {
  Ownerships.rows().where("household_id = {home.id()}").read_only()
}

pub fn devices_ever_owned(home: Household) -> sql.Rows<Devices> {
  Devices.rows().where("id in (select ownership.device_id from {own_ownerships(home)})").read_only()
}

// ## Placements

pub type Placements {}

Placements is tables.OfMember {
  name = "placement"
  member_column = "household_id"
}

pub fn own_placements(home: Household) -> sql.Writable<Placements> {
  Placements.writable(home.caller.owner())
}

// ## Main sensors

pub type MainSensors {}

MainSensors is tables.OfMember {
  name = "main_sensor"
  member_column = "household_id"
}

pub fn own_main_sensors(home: Household) -> sql.Writable<MainSensors> {
  MainSensors.writable(home.caller.owner())
}

// ## Readings
// A reading is stored with its device alone. Its household and room are worked out each time that
// it's read, so it doesn't matter when it arrived, or whether a date has been repaired since.

pub type Readings {}

Readings is tables.OfMember {
  name = "reading"
  member_column = "device_id"
}

pub fn uploads_of(device: Device) -> sql.Writable<Readings> {
  Readings.writable(device.caller.owner())
}

pub data Reading is Json, Row { device_id: Uuid, taken_at: Moment, celsius: Celsius }

// A household only reaches readings through this and `latest_seen_by`. Its times of owning the
// device are gathered once, and not searched again for each reading.
pub fn readings_seen_by(home: Household, device_id: Uuid) -> sql.Rows<Reading> {
  Readings.whole().any_owner_read<Reading>("""
    reading.device_id = {device_id} and reading.taken_at <@ (
      select range_agg(tstzrange(ownership.starts_at, ownership.ends_at, '[)'))
      from {own_ownerships(home)} where ownership.device_id = {device_id})
    """)
}

// A reading, and the ownership in which it was found.
pub data Latest is Row { taken_by: Uuid, taken_at: Moment, celsius: Celsius, held: Ownership }

// For each of the devices that has one, the latest reading from any time that the household owned
// it. Each ownership takes one step into the index, however many readings lie in it or after it.
pub fn latest_seen_by(home: Household, edit tx: Tx, device_ids: [Uuid]) -> List<Latest> {
  // A filter can't name the ownership, so the subquery is what keeps other owners' readings out.
  readings = Readings.whole().any_owner_read<Reading>("true")
  tx.all<Latest>("""
    select distinct on (ownership.device_id)
      latest.device_id as taken_by, taken_at, celsius, ownership.*
    from {own_ownerships(home)}, lateral (
      select * from {readings} taken
      where taken.device_id = ownership.device_id and taken.taken_at >= ownership.starts_at
        and taken.taken_at < coalesce(ownership.ends_at, 'infinity')
      order by taken.taken_at desc limit 1) latest
    where ownership.device_id = any({device_ids})
    order by ownership.device_id, latest.taken_at desc
    """)
}

// ## Handovers
// A sale writes the buyer's rows on the seller's word. So package.stet lets only handovers.stet use
// these, and it tells a seller nothing of them.

// The seller's present ownership, beside which the buyer's may be added. It's the only way for a
// household to write an ownership.
pub fn for_sale(seller: Household, device_id: Uuid) -> sql.Writable<Ownerships, sql.Everyone> {
  Ownerships.rows()
    .where("device_id = {device_id} and household_id = {seller.id()} and ends_at is null")
}

// All of its household's ownerships of its device.
pub fn holders_ownerships(held: Ownership) -> sql.Rows<Ownerships> {
  Ownerships.rows()
    .where("device_id = {held.device_id} and household_id = {held.household_id}")
    .read_only()
}

pub fn holders_placements(held: Ownership) -> sql.Writable<Placements, sql.Everyone> {
  Placements.whole().shared().where("household_id = {held.household_id}")
}

pub type LostPlacements {}
LostPlacements is tables.Shared { name = "lost_placement" }

pub fn lost_placements() -> sql.Writable<LostPlacements, sql.Everyone> { LostPlacements.rows() }

// ## Support
// Staff reach every household's dates, but no readings.

// The whole log, with its corrections. Don't rename this type, or a correction that's sent again
// under its key after the upgrade gets 409, and not its first reply.
pub type Repairs {}
Repairs is tables.Shared { name = "repair" }

pub Repairs is row_ids.Table {
  Key = Int
  fn column() -> row_ids.Column { Repairs.whole().ids_in("id") }
}

pub fn log_entries(_: Staff<Text>) -> sql.Writable<Repairs, sql.Everyone> { Repairs.rows() }

pub fn known_devices(_: Staff<Text>) -> sql.Rows<Devices> { Devices.rows().read_only() }

pub fn all_placements(staff: Staff<Text>) -> sql.Writable<Placements, sql.Everyone> {
  Placements.whole().for_staff(staff)
}

pub fn all_main_sensors(staff: Staff<Text>) -> sql.Writable<MainSensors, sql.Everyone> {
  MainSensors.whole().for_staff(staff)
}
