// A device uploads a batch. Each of its readings is judged by itself, and stored if it's plausible
// and new.
import json { Json }
import sql { Row }
import server/db { Tx }
import server/http
import server/verbs { Verbs }
import ./access { Device }
import ./batches { Batch, Sent }
import ./dates
import ./units { Celsius }

pub fn add_routes(edit router: http.Router<Text>) {
  // A batch is safe to send again as it is, so it needs no key.
  router.with(http.Options { max_body: 256 << 10 }, group => {
    group.change("POST /readings", upload, key: :ignored)
  })
}

// How far ahead a device's clock may run.
const clock_slack = 5m

data NewReading is Row { taken_at: Moment, celsius: Celsius }

type Fault = in_future | clock_not_set | no_temperature | impossible_temperature
type Verdict = plausible(NewReading) | rejected(Fault)

fn judge(sent: Sent, now: Moment) -> Verdict {
  taken_at = sent.taken_at.moment else return :rejected(:clock_not_set)
  if taken_at < dates.earliest { return :rejected(:clock_not_set) }
  if taken_at > now + clock_slack { return :rejected(:in_future) }
  number = sent.celsius.number else return :rejected(:no_temperature)
  celsius = number.celsius() else return :rejected(:impossible_temperature)
  :plausible(NewReading { taken_at, celsius })
}

data Rejection { index: Int, reason: Fault }
data Receipt is Json { added: Int, duplicates: Int, rejected: List<Rejection> }

// It's from 2000 on, at most 5 minutes ahead, and has a number from -100 to 150 °C.
spec fn is_plausible(sent: Sent, now: Moment) -> Bool {
  sent.taken_at.moment is some(at)
    and 946_684_800_000_000 <= at.micros() <= now.micros() + 300_000_000
    and sent.celsius.number is some(number)
    and number.is_possible()
}

// Returns the readings to add, given the moments that have one. It isn't given their temperatures,
// which may be another owner's. A bad reading is rejected by itself, or a device could never get
// past it to send the rest.
fn sift(batch: [Sent], stored: Set<Moment>, now: Moment) -> (List<NewReading>, Receipt) {
  spec new = result.0
  spec receipt = result.1
  claim receipt.added == new.size
  claim receipt.added + receipt.duplicates + receipt.rejected.size == batch.size

  // Only a plausible reading from the batch is added, to the nearest hundredth, and never for a
  // moment that has one.
  claim every reading in new {
    not stored.has(reading.taken_at) and any sent in batch {
      is_plausible(sent, now)
        and sent.taken_at.moment == some(reading.taken_at)
        and sent.celsius.number is some(number)
        and number.rounds_to(reading.celsius)
    }
  }

  claim every i in 0..new.size {
    every j in 0..i { new[i].taken_at != new[j].taken_at }
  }

  // The harm: wherever a plausible reading comes in a batch, its moment isn't left without one.
  claim every sent in batch {
    if is_plausible(sent, now) {
      sent.taken_at.moment is some(at)
        and (stored.has(at) or any reading in new { reading.taken_at == at })
    }
  }

  // Whoever has the device's token reads the receipt, so what it rejects depends on the batch
  // alone.
  claim every i in 0..batch.size {
    is_plausible(batch[i], now) != any rejection in receipt.rejected { rejection.index == i }
  }

  var known = copy stored, added = List<NewReading>(), duplicates = 0, rejected = List<Rejection>()
  for index, sent in batch {
    invariant every at: Moment {
      known.has(at) == (stored.has(at) or any reading in added { reading.taken_at == at })
    }

    match judge(sent, now) {
      :plausible(reading) if known.has(reading.taken_at) => duplicates += 1
      :plausible(reading) => {
        known.add(reading.taken_at)
        added.push(reading)
      }
      :rejected(reason) => rejected.push(Rejection { index, reason })
    }
  }

  count = added.size
  (added, Receipt { added: count, duplicates, rejected })
}

fn upload(device: Device, edit tx: Tx, batch: Batch) -> Receipt {
  // The receipt is that of the whole batch, unchanged.
  claim if succeeds {
    any sift(sent, _, _) returned sifted { sent == batch.readings and result == sifted.1 }
  }

  (rows, now) = (access.uploads_of(device), Clock.now())

  // Only these go to the database, which refuses a whole statement for a date that it can't read.
  plausible = batch.readings.filter(each => judge(each, now) is :plausible(_))
  moments = plausible.filter_map(each => each.taken_at.moment)
  stored = Set.of(tx.all<Moment>("select taken_at from {rows} where taken_at = any({moments})"))
  (added, receipt) = sift(batch.readings, stored, now)

  // They're sorted so that two batches that overlap can't deadlock.
  _ = tx.insert_all(rows, added.sorted_by(each => each.taken_at))
  receipt
}
