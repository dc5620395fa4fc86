// The figures for a period, from its temperature in each minute.
import ./units { Celsius, Degrees, Span }

// Both ends are comfortable.
pub data Comfort { low: Celsius, high: Celsius }

pub data Summary {
  measured: Size,
  unknown: Size,
  too_cold: Size,
  too_warm: Size,
  average: Degrees?,
  gaps: List<Span>,
}

// `minutes` has an item for each minute of the period, which is none if it's unknown.
pub fn summarize(period: Span, minutes: [Celsius?], comfort: Comfort) -> Summary {
  require minutes.size == period.until - period.from
  claim result.measured + result.unknown == period.until - period.from
  claim result.measured == minutes.count(each => each is not none)
  claim result.too_cold == minutes.count(each => each is some(it) and it < comfort.low)
  claim result.too_warm == minutes.count(each => each is some(it) and it > comfort.high)
  claim result.average == average(minutes)
  claim result.gaps == gaps(period, minutes)

  // The harm: the list of gaps and the count of unknown minutes never disagree.
  claim result.gaps.sum(gap => gap.until - gap.from) == result.unknown

  Summary {
    measured: minutes.count(each => each is not none),
    unknown: minutes.count(each => each is none),
    too_cold: minutes.count(each => each is some(it) and it < comfort.low),
    too_warm: minutes.count(each => each is some(it) and it > comfort.high),
    average: average(minutes),
    gaps: gaps(period, minutes),
  }
}

spec fn total_hundredths(minutes: [Celsius?]) -> Int {
  minutes.sum(each => if each is some(it) { it.units } else { 0 })
}

// It's within half a hundredth of the exact average, and none only if no minute was measured.
pub spec fn is_average(shown: Degrees?, minutes: [Celsius?]) -> Bool {
  count = minutes.count(each => each is not none)
  match shown {
    some(mean) =>
      count > 0 and -count <= 2 * (mean.units * count - total_hundredths(minutes)) <= count
    none => count == 0
  }
}

// Each measured minute weighs the same, however many readings there were.
fn average(minutes: [Celsius?]) -> Degrees? {
  claim is_average(result, minutes)

  var total: Degrees = 0, measured = 0
  for each in minutes {
    total += each else continue
    measured += 1
  }

  if measured == 0 { none } else { total.div(measured, :half_even) }
}

fn gaps(period: Span, minutes: [Celsius?]) -> List<Span> {
  require minutes.size == period.until - period.from

  // A minute is in a gap exactly when it's unknown.
  claim every i in 0..minutes.size {
    (minutes[i] is none) == any gap in result { gap.from <= period.from + i < gap.until }
  }

  // The gaps are inside the period and in order, and none is split in two.
  claim every gap in result { period.from <= gap.from < gap.until <= period.until }
  claim every i in 1..result.size { result[i - 1].until < result[i].from }
  claim result.sum(gap => gap.until - gap.from) == minutes.count(each => each is none)

  var found = List<Span>()
  for at, each in minutes {
    if each is not none { continue }
    minute = period.from + at
    if edit found.last() is some(gap) and gap.until == minute {
      gap.until = minute + 1
    } else {
      found.push(Span { from: minute, until: minute + 1 })
    }
  }

  found
}
