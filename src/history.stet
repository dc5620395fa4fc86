// A room's temperature over a period, as stretches of minutes that have the same source and value.
import json { Json }
import uuid { Uuid }
import server/db
import server/http
import server/verbs { Verbs }
import ./access { Household }
import ./dates { Period, start_of }
import ./evidence
import ./limits
import ./rooms
import ./series { Sample }
import ./units { Celsius, Minute }

pub fn add_routes(edit router: http.Router<Text>) {
  router.with(limits.long_read, group => group.read("GET /rooms/:room_id/history", show_history))
}

const most_days = 31

// The last three are null where the temperature is unknown.
data Stretch { from: Moment, until: Moment, celsius: Celsius?, device_id: Uuid?, is_main: Bool? }
Stretch is Json { writes_null = true }

data History is Json { stretches: List<Stretch> }

fn show_history(home: Household, room_id: Int, period: Period) -> History {
  // The stretches are those of this room's minutes, over just the period that was asked for.
  claim if succeeds {
    any evidence.load(_, _, room, span, _) returned loaded {
      room == room_id
        and period.is_same_as(span)
        and result.stretches == stretches(span.from, loaded.samples(span))
    }
  }

  span = period.span(most_days)
  samples = limits.in_turn(() => db.snapshot(tx => {
    _ = rooms.find(home, edit tx, room_id)
    evidence.load(home, edit tx, room_id, span, Clock.now()).samples(span)
  }))

  History { stretches: stretches(span.from, samples) }
}

spec fn Stretch.covers(self, minute: Int) -> Bool {
  @from.micros() <= minute * 60_000_000 < @until.micros()
}

spec fn Stretch.shows(self, sample: Sample?) -> Bool {
  match sample {
    some(it) => @celsius == some(it.reading.celsius)
      and @device_id == some(it.device)
      and @is_main == some(it.is_main)
    none => @celsius is none and @device_id is none and @is_main is none
  }
}

fn stretches(from: Minute, samples: [Sample?]) -> List<Stretch> {
  // The stretches follow one another from the period's start to its end, and none is empty.
  claim result.is_empty() == samples.is_empty()
  claim if result.first() is some(first) { first.from.micros() == from * 60_000_000 }
  claim if result.last() is some(last) { last.until.micros() == (from + samples.size) * 60_000_000 }
  claim every i in 1..result.size { result[i - 1].until == result[i].from }
  claim every each in result { each.from < each.until }
  claim result.sum(each => each.until.micros() - each.from.micros()) == samples.size * 60_000_000

  // Each minute shows the reading that was chosen for it, or nothing if there was none.
  claim every i in 0..samples.size {
    every each in result {
      if each.covers(from + i) { each.shows(samples[i]) }
    }
  }

  // No stretch is split in two.
  claim every i in 1..result.size {
    result[i - 1].celsius != result[i].celsius
      or result[i - 1].device_id != result[i].device_id
      or result[i - 1].is_main != result[i].is_main
  }

  var found = List<Stretch>()
  for at, sample in samples {
    next = Stretch {
      from: start_of(from + at),
      until: start_of(from + at + 1),
      celsius: sample?.reading.celsius,
      device_id: sample?.device,
      is_main: sample?.is_main,
    }

    if edit found.last() is some(last) and last.shows_same_as(next) {
      last.until = next.until
    } else {
      found.push(next)
    }
  }

  found
}

fn Stretch.shows_same_as(self, other: Stretch) -> Bool {
  (@celsius, @device_id, @is_main) == (other.celsius, other.device_id, other.is_main)
}
