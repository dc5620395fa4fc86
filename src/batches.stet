// Reads the JSON that a device uploads. A batch is only refused here if it's malformed, and
// uploads.stet judges each of its readings.
import json { Json }
import time
import ./numeral { Numeral }

// When a reading was taken, or none if its clock gave no real time. Refusing that here would refuse
// its whole batch.
pub data Stamp { moment: Moment? = none }

Stamp is StandIn {
  fn stand_in(self) -> json.RawJson { json.encode_raw(@moment) }

  rejection = "must be a date and time, such as 2026-01-02T03:04:05Z"

  fn from_stand_in(take raw: json.RawJson) -> Stamp? {
    if raw.text() == "null" { return Stamp {} }
    text = try json.try_decode<Text>(raw.text())
    moment = time.parse_moment(text)
    if moment is none and not text.is_empty() and not has_form_of_time(text) { return none }
    Stamp { moment }
  }
}

// A time's digits can all be ones, as in 1111-11-11T11:11:11+11:11, which leaves only its form to
// judge.
fn has_form_of_time(text: Str) -> Bool {
  time.parse(text.bytes.map(each => if each.is_digit() { '1' } else { each })) is not none
}

// A temperature as it was sent. A sensor's glitch can be any number, and a measurement that failed
// has none. Refusing either of those here would refuse its whole batch.
pub data Reported { raw: json.RawJson, number: Numeral? }

const left_out = Reported { raw: json.encode_raw<Int?>(none), number: none }
const failure_words: List<Text> = ["", "NaN", "Infinity", "-Infinity"]

fn is_failure(raw: json.RawJson) -> Bool {
  text = json.try_decode<Text>(raw.text()) else return raw.text() == "null"
  failure_words.any(word => text.equals_no_case_ascii(word))
}

Reported is StandIn {
  fn stand_in(self) -> json.RawJson { @raw }

  rejection = "must be a number or null"

  fn from_stand_in(take raw: json.RawJson) -> Reported? {
    if is_failure(raw) { return Reported { raw, number: none } }
    number = try numeral.read(raw)
    Reported { raw, number }
  }
}

pub data Sent is Json { taken_at: Stamp = Stamp {}, celsius: Reported = left_out }
pub type SentList = List<Sent> where it.size <= 1_000
pub data Batch is Json { readings: SentList }
