// Devices upload readings, and a household lists those that were taken while it owned the device.
import codec
import json { Json }
import sql { Row }
import time
import uuid { Uuid }
import server/db { Page, Tx }
import server/http
import server/verbs { Verbs }
import ./access { Device, Household, Reading }
import ./dates
import ./devices
import ./limits { Paging }
import ./numeral { Numeral }
import ./units { Celsius }

pub fn add_routes(edit router: http.Router<Text>) {
  // A batch is safe to send again as it is, so it needs no key.
  router.with(http.Options { max_body: 256 << 10 }, group => {
    group.change("POST /readings", upload, key: :ignored)
  })

  router.query("GET /devices/:device_id/readings", list_readings)
}

// How far ahead a device's clock may run.
const clock_slack = 5m

// When a reading was taken, or none if its clock gave no real time. Refusing that here would refuse
// its whole batch.
data Stamp { moment: Moment? = none }

Stamp is StandIn {
  fn stand_in(self) -> json.RawJson { json.encode_raw(@moment) }

  rejection = "must be a date and time, such as 2026-01-02T03:04:05Z"

  fn from_stand_in(take raw: json.RawJson) -> Stamp? {
    if raw.text() == "null" { return Stamp {} }
    text = try json.try_decode<Text>(raw.text())
    moment = time.parse_moment(text)
    if moment is none and not text.is_empty() and not has_form_of_time(text) { return none }
    Stamp { moment }
  }
}

// A time's digits can all be ones, as in 1111-11-11T11:11:11+11:11, which leaves only its form to
// judge.
fn has_form_of_time(text: Str) -> Bool {
  time.parse(text.bytes.map(each => if each.is_digit() { '1' } else { each })) is not none
}

// A temperature as it was sent. A sensor's glitch can be any number, and a measurement that failed
// has none. Refusing either of those here would refuse its whole batch.
data Reported { raw: json.RawJson, number: Numeral? }

const left_out = Reported { raw: json.encode_raw<Int?>(none), number: none }
const failure_words: List<Text> = ["", "NaN", "Infinity", "-Infinity"]

fn is_failure(raw: json.RawJson) -> Bool {
  text = json.try_decode<Text>(raw.text()) else return raw.text() == "null"
  failure_words.any(word => text.equals_no_case_ascii(word))
}

Reported is StandIn {
  fn stand_in(self) -> json.RawJson { @raw }

  rejection = "must be a number or null"

  fn from_stand_in(take raw: json.RawJson) -> Reported? {
    if is_failure(raw) { return Reported { raw, number: none } }
    number = try numeral.read(raw)
    Reported { raw, number }
  }
}

data Sent is Json { taken_at: Stamp = Stamp {}, celsius: Reported = left_out }
type SentList = List<Sent> where it.size <= 1_000
data Batch is Json { readings: SentList }

data NewReading is Row { taken_at: Moment, celsius: Celsius }

type Fault = in_future | clock_not_set | no_temperature | impossible_temperature
type Verdict = plausible(NewReading) | rejected(Fault)

fn judge(sent: Sent, now: Moment) -> Verdict {
  taken_at = sent.taken_at.moment else return :rejected(:clock_not_set)
  if taken_at < dates.earliest { return :rejected(:clock_not_set) }
  if taken_at > now + clock_slack { return :rejected(:in_future) }
  number = sent.celsius.number else return :rejected(:no_temperature)
  celsius = number.celsius() else return :rejected(:impossible_temperature)
  :plausible(NewReading { taken_at, celsius })
}

data Rejection { index: Int, reason: Fault }
data Receipt is Json { added: Int, duplicates: Int, rejected: List<Rejection> }

// It's from 2000 on, at most 5 minutes ahead, and has a number from -100 to 150 °C.
spec fn Sent.is_plausible(self, now: Moment) -> Bool {
  @taken_at.moment is some(at)
    and 946_684_800_000_000 <= at.micros() <= now.micros() + 300_000_000
    and @celsius.number is some(number)
    and number.is_possible()
}

// Returns the readings to add, given the moments that have one. It isn't given their temperatures,
// which may be another owner's. A bad reading is rejected by itself, or a device could never get
// past it to send the rest.
fn sift(batch: [Sent], stored: Set<Moment>, now: Moment) -> (List<NewReading>, Receipt) {
  spec new = result.0
  spec receipt = result.1
  claim receipt.added == new.size
  claim receipt.added + receipt.duplicates + receipt.rejected.size == batch.size

  // Only a plausible reading from the batch is added, to the nearest hundredth, and never for a
  // moment that has one.
  claim every reading in new {
    not stored.has(reading.taken_at) and any sent in batch {
      sent.is_plausible(now)
        and sent.taken_at.moment == some(reading.taken_at)
        and sent.celsius.number is some(number)
        and number.rounds_to(reading.celsius)
    }
  }

  claim every i in 0..new.size {
    every j in 0..i { new[i].taken_at != new[j].taken_at }
  }

  // The harm: wherever a plausible reading comes in a batch, its moment isn't left without one.
  claim every sent in batch {
    if sent.is_plausible(now) {
      sent.taken_at.moment is some(at)
        and (stored.has(at) or any reading in new { reading.taken_at == at })
    }
  }

  // Whoever has the device's token reads the receipt, so what it rejects depends on the batch
  // alone.
  claim every i in 0..batch.size {
    batch[i].is_plausible(now) != any rejection in receipt.rejected { rejection.index == i }
  }

  var known = copy stored, added = List<NewReading>(), duplicates = 0, rejected = List<Rejection>()
  for index, sent in batch {
    invariant every at: Moment {
      known.has(at) == (stored.has(at) or any reading in added { reading.taken_at == at })
    }

    match judge(sent, now) {
      :plausible(reading) if known.has(reading.taken_at) => duplicates += 1
      :plausible(reading) => {
        known.add(reading.taken_at)
        added.push(reading)
      }
      :rejected(reason) => rejected.push(Rejection { index, reason })
    }
  }

  count = added.size
  (added, Receipt { added: count, duplicates, rejected })
}

fn upload(device: Device, edit tx: Tx, batch: Batch) -> Receipt {
  // The receipt is that of the whole batch, unchanged.
  claim if succeeds {
    any sift(sent, _, _) returned sifted { sent == batch.readings and result == sifted.1 }
  }

  (rows, now) = (access.uploads_of(device), Clock.now())

  // Only these go to the database, which refuses a whole statement for a date that it can't read.
  plausible = batch.readings.filter(each => judge(each, now) is :plausible(_))
  moments = plausible.filter_map(each => each.taken_at.moment)
  stored = Set.of(tx.all<Moment>("select taken_at from {rows} where taken_at = any({moments})"))
  (added, receipt) = sift(batch.readings, stored, now)

  // They're sorted so that two batches that overlap can't deadlock.
  _ = tx.insert_all(rows, added.sorted_by(each => each.taken_at))
  receipt
}

fn list_readings(home: Household, edit tx: Tx, device_id: Uuid, paging: Paging) -> Page<Reading> {
  // Each one was taken by this device while this household owned it.
  claim if succeeds {
    any devices.ownerships_of(_, _, _) returned held {
      every reading in result.items {
        reading.device_id == device_id and any each in held {
          each.household_id == home.id()
            and each.device_id == device_id
            and each.starts_at <= reading.taken_at
            and if each.ends_at is some(end) { reading.taken_at < end }
        }
      }
    }
  }

  ownerships = devices.ownerships_of(home, edit tx, device_id)
  page = page_of(home, edit tx, device_id, paging.page())

  // A proof can't see what a statement returns, so a slip in the SQL would otherwise be a leak.
  for reading in page.items {
    if reading.device_id != device_id or not ownerships.any(each => each.covers(reading.taken_at)) {
      panic("only readings from the household's own time are selected")
    }
  }

  page
}

// Each ownership takes one step into the index, so a page is as quick wherever it starts, and
// however many readings other owners have. `tx.page` can't do that, since it doesn't show its
// cursor.
fn page_of(home: Household, edit tx: Tx, device_id: Uuid, wanted: db.PageRequest) -> Page<Reading> {
  seen = access.readings_seen_by(home, device_id)
  from = start_of_page(edit tx, seen, wanted.after) else return Page { items: [], next: none }

  // Until it has statistics on an upload, Postgres would rather sort all of the later readings.
  _ = tx.one<Text>("select set_config('enable_sort', 'off', true)")
  var items = tx.all<Reading>("""
    select found.*
    from (
      select * from {access.own_ownerships(home)}
      where device_id = {device_id} and (ends_at is null or ends_at > {from}) order by starts_at
    ) held, lateral (
      select * from {seen} taken
      where taken.taken_at >= greatest(held.starts_at, {from}::timestamptz)
        and taken.taken_at < coalesce(held.ends_at, 'infinity')
      order by taken.taken_at limit {wanted.limit + 1}) found
    order by held.starts_at, found.taken_at limit {wanted.limit + 1}
    """)
  if items.size <= wanted.limit { return Page { items, next: none } }

  items.truncate(wanted.limit)
  next = codec.base64_url("{items[wanted.limit - 1].taken_at + 1us}")
  Page { items, next }
}

// Returns the first moment that a page may have, or none if it has no readings.
fn start_of_page(edit tx: Tx, seen: sql.Rows<Reading>, after: Text?) -> Moment? {
  cursor = after else return dates.earliest
  if codec.from_base64(cursor) is some(text)
      and time.parse(text) is some(at)
      and at >= dates.earliest {
    return at
  }

  // A client may have kept a cursor from a build that used `tx.page`. Any other gets its 400.
  tx.page<Reading>(seen, "device_id, taken_at", db.PageRequest { after, limit: 1 }).items
    .first()?.taken_at
}
