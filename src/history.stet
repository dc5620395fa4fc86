// A room's temperature over a period, as stretches of minutes that have the same source and value.
import json { Json }
import uuid { Uuid }
import server/db
import server/http
import server/verbs { Verbs }
import ./access { Household }
import ./dates { Period, start_of }
import ./evidence
import ./limits
import ./rooms
import ./series { Sample }
import ./units { Celsius, Minute }

pub fn add_routes(edit router: http.Router<Text>) {
  router.with(limits.long_read, group => group.read("GET /rooms/:room_id/history", show_history))
}

const most_days = 31

// The last three are null where the temperature is unknown.
data Stretch { from: Moment, until: Moment, celsius: Celsius?, device_id: Uuid?, is_main: Bool? }
Stretch is Json { writes_null = true }

data History is Json { stretches: List<Stretch> }

fn show_history(home: Household, room_id: Int, period: Period) -> History {
  span = period.span(most_days)
  samples = limits.in_turn(() => db.snapshot(tx => {
    _ = rooms.find(home, edit tx, room_id)
    evidence.load(home, edit tx, room_id, span, Clock.now()).samples(span)
  }))

  History { stretches: stretches(span.from, samples) }
}

fn stretches(from: Minute, samples: [Sample?]) -> List<Stretch> {
  // The stretches follow one another, and together last as long as the period.
  claim every i in 1..result.size { result[i - 1].until == result[i].from }
  claim result.sum(each => each.until.micros() - each.from.micros()) == samples.size * 60_000_000

  var found = List<Stretch>()
  for at, sample in samples {
    next = Stretch {
      from: start_of(from + at),
      until: start_of(from + at + 1),
      celsius: sample?.reading.celsius,
      device_id: sample?.device,
      is_main: sample?.is_main,
    }

    if edit found.last() is some(last) and last.shows_same_as(next) {
      last.until = next.until
    } else {
      found.push(next)
    }
  }

  found
}

fn Stretch.shows_same_as(self, other: Stretch) -> Bool {
  (@celsius, @device_id, @is_main) == (other.celsius, other.device_id, other.is_main)
}
