# Sensors That Change Homes

This service tells a household how warm each of its rooms has been. For any period, it gives a
room's history, its average temperature, the hours that it was too cold or too warm, and the gaps in
which no reading can be trusted.

A thermometer may spend winter in a nursery, summer in a garage and the next year with a new owner.
Households record those moves and sales, and each reading counts for the room and the household that
had the device when it was taken, however late it's uploaded. A household sees no other owner's
readings. If something was recorded wrongly, support staff can put it right, and the histories follow.
NOTES.md has the finer rules.

## Running it
It's an HTTP service, which needs Postgres 14 or later and creates its own tables. To upgrade it,
stop the older build before you start the new one.

    stet release
    export ADMIN_TOKEN=$(openssl rand -hex 16)
    export DATABASE_URL=postgres://user@localhost/sensors
    out/main >server.log 2>&1 &    # on 127.0.0.1:8080, unless HOST or PORT says otherwise

### A room's history
Run this in the same shell, with curl 7.82 or later. The operator, whose token is `ADMIN_TOKEN`, adds
two households, and gives Ann two thermometers.

```sh
call() { curl -s -w '\n' "127.0.0.1:${PORT:-8080}$2" -H "Authorization: Bearer $1" ${3:+--json} ${3:+"$3"}; }
field() { sed "s/.*\"$1\":\"*\([^\",}]*\).*/\1/"; }
add() { call "$@" | field id; }
token() { call $ADMIN_TOKEN /accounts/$1/token '{}' | field token; }
at() { echo "\"2026-01-01T$1:00Z\""; }

ann=$(add $ADMIN_TOKEN /accounts '{"name":"Ann","role":"household"}')
bob=$(add $ADMIN_TOKEN /accounts '{"name":"Bob","role":"household"}')
t1=$(add $ADMIN_TOKEN /devices '{"serial":"T-1","household_id":"'$ann'","starts_at":'$(at 00:00)'}')
t2=$(add $ADMIN_TOKEN /devices '{"serial":"T-2","household_id":"'$ann'","starts_at":'$(at 00:00)'}')
```

Ann puts both in her nursery, and makes T-1 its main sensor. She moves T-1 to the garage at 00:20,
and sells it to Bob at 00:40. Only then do the thermometers upload what they measured.

```sh
home=$(token $ann)
nursery=$(add $home /rooms '{"name":"Nursery"}')
garage=$(add $home /rooms '{"name":"Garage"}')
call $home /devices/$t1/placements '{"room_id":'$nursery',"starts_at":'$(at 00:00)'}'
call $home /devices/$t2/placements '{"room_id":'$nursery',"starts_at":'$(at 00:00)'}'
call $home /rooms/$nursery/main-sensors '{"device_id":"'$t1'","starts_at":'$(at 00:00)'}'
call $home /devices/$t1/placements '{"room_id":'$garage',"starts_at":'$(at 00:20)'}'
call $home /devices/$t1/transfers '{"household_id":"'$bob'","starts_at":'$(at 00:40)'}'

call $(token $t1) /readings '{"readings":[{"taken_at":'$(at 00:00)',"celsius":20},
  {"taken_at":'$(at 00:25)',"celsius":12}, {"taken_at":'$(at 00:45)',"celsius":22}]}'
call $(token $t2) /readings '{"readings":[{"taken_at":'$(at 00:10)',"celsius":17}]}'
```

She asks about the nursery's first hour. Here `show` only makes a reply easier to read.

```sh
show() { sed "s/$t1/T-1/g; s/$t2/T-2/g; s/2026-01-01T//g; s/:00.000Z//g" | grep -o '{[^{}]*}'; }
hour='from=2026-01-01T00:00:00Z&until=2026-01-01T01:00:00Z'
call $home "/rooms/$nursery/history?$hour" | show
call $home "/rooms/$nursery/report?$hour" | tr , '\n' | grep -E 'minutes|average|hours'
```
```text
{"from":"00:00","until":"00:20","celsius":20.00,"device_id":"T-1","is_main":true}
{"from":"00:20","until":"00:40","celsius":17.00,"device_id":"T-2","is_main":false}
{"from":"00:40","until":"01:00","celsius":null,"device_id":null,"is_main":null}
"measured_minutes":40
"unknown_minutes":20
"average_celsius":18.50
"minutes_too_cold":20
"minutes_too_warm":0
"hours_outside_comfort":0.33
```

The nursery shows its main sensor until that's moved, although T-2 has a newer reading. It then shows
T-2, until that reading goes stale after 30 minutes, and the rest is unknown. The garage has 12 °C
from 00:25 until the sale. The reading from 00:45 is Bob's, and it's the only one that he can see.

```sh
call $home "/rooms/$garage/history?$hour" | show
call $(token $bob) /devices/$t1/readings | show
```
```text
{"from":"00:00","until":"00:25","celsius":null,"device_id":null,"is_main":null}
{"from":"00:25","until":"00:40","celsius":12.00,"device_id":"T-1","is_main":false}
{"from":"00:40","until":"01:00","celsius":null,"device_id":null,"is_main":null}
{"device_id":"T-1","taken_at":"00:45","celsius":22.00}
```

### Correcting a mistake
Say that Ann really sold T-1 to Cat. A member of support finds the device's last ownership, which is
Bob's, and gives it to Cat.

```sh
cat=$(add $ADMIN_TOKEN /accounts '{"name":"Cat","role":"household"}')
staff=$(token $(add $ADMIN_TOKEN /accounts '{"name":"Sam","role":"support"}'))
found=$(call $staff '/support/devices?serial=T-1' | field id)
sale=$(call $staff /support/devices/$found/ownerships | field id)
call $staff /support/ownerships/$sale/reassign '{"household_id":"'$cat'","reason":"Wrong buyer"}'
```

The reading is Cat's at once, but what Bob has already seen can't be taken back.

```sh
call $(token $cat) /devices/$t1/readings | show
```
```text
{"device_id":"T-1","taken_at":"00:45","celsius":22.00}
```

Support can also cancel a sale that never happened, or record one that was missed. If only a sale's
date is wrong, they should move it with `PATCH`, so that both households keep their placements.

## Routes
Every route but `/healthz` takes a bearer token. The operator's is `ADMIN_TOKEN`, and it works on
support's routes too.

| Caller | Route | Takes, or gives |
|-|-|-|
| Anyone | `GET /healthz` | Gives 200, or 503 within 5 seconds while the database can't be reached, and tells nothing else |
| Operator | `POST /accounts` | `name`, and a `role` of `household` or `support` |
| | `POST /devices` | `serial`, `household_id`, `starts_at`, `stale_after_minutes` (30) |
| | `POST /accounts/:id/token` | Gives a new token for an account or a device, and ends its last |
| Device | `POST /readings` | `readings`, each with `taken_at` and `celsius`. Gives `added`, `duplicates` and `rejected` |
| Household | `GET /household` | Gives its id, which a seller needs |
| | `GET`, `POST /rooms`, `PATCH /rooms/:id` | `name`, `comfort_low` (18), `comfort_high` (24) |
| | `GET /devices` | Gives each device that it has owned, and when, with its `latest_reading` and `is_silent` |
| | `GET`, `POST /devices/:id/placements` | `room_id` or null, `starts_at` |
| | `POST /devices/:id/transfers` | The buyer's `household_id`, `starts_at` |
| | `GET /devices/:id/readings` | Gives those taken while it owned the device |
| | `GET`, `POST /rooms/:id/main-sensors` | `device_id` or null, `starts_at` |
| | `GET /rooms/:id/history?from=&until=` | Gives each stretch's temperature and device, for up to 31 days |
| | `GET /rooms/:id/report?from=&until=` | Gives the average, hours outside comfort and gaps, for up to 366 days |
| Support | `GET /support/devices?serial=` | Gives the `id` and `serial` of the device with exactly that serial, or nothing |
| | `GET /support/devices/:id/ownerships`, `…/placements`, `GET /support/rooms/:id/main-sensors` | Gives the recorded dates |
| | `PATCH /support/ownerships/:id`, `/support/placements/:id`, `/support/main-sensors/:id` | `starts_at`, `reason` |
| | `POST /support/ownerships/:id/cancel` | `reason`. The owner before gets its time. 409 `first_owner` if there's none |
| | `POST /support/ownerships/:id/reassign` | `household_id`, `reason`. 409 `same_owner` if it's theirs already |
| | `POST /support/devices/:id/transfers` | A missed sale's `household_id`, `starts_at`, `reason`. 409 `out_of_order` before the first ownership, `minute_taken` where one starts, or `same_owner` |
| | `POST /support/placements/:id/cancel`, `/support/main-sensors/:id/cancel` | `reason`. The one before it runs on |
| | `GET /support/repairs` | Gives the log of repairs and corrections, newest first |

Times are RFC 3339, and all but `taken_at` are whole minutes. A period includes `from` and not
`until`. Temperatures are in °C, and a comfort range has up to two decimal places. A list gives
`items`, and a `next` to pass as `?after=` if there are more than `?limit=` (1,000). An error is
`{"error": …}`, often with a `code` or a `field`. An upload can simply be sent again, and so can any
other write but a new token, if it has an `Idempotency-Key` header.

**An upload** takes any JSON number as `celsius`, with or without quotes, and keeps it rounded to
hundredths. A bad reading is left out by itself, with its `index` and the first `reason` that applies:
- `clock_not_set`: its `taken_at` is before 2000, null, empty or left out, or has the usual form but
  names no real time, as `0000-00-00T00:00:00Z` does.
- `in_future`: it's over 5 minutes ahead.
- `no_temperature`: its `celsius` is null, left out, empty, `"NaN"`, `"Infinity"` or `"-Infinity"`, in
  capitals or not.
- `impossible_temperature`: it's outside -100 to 150 before rounding.

A batch that's malformed in any other way, or has over 1,000 readings, gets 400. One of over 256 KiB
gets 413.

**The list of devices** has an item for each ownership. Its `latest_reading` is the household's last
from that device by `taken_at`, even if that's stale or from a fast clock. `is_silent` is true if
there's none, or it's stale. So a device that's been sold goes silent for its seller, even if it works.

**Each entry in the log** has `id`, `action`, `kind`, `reason`, `made_by` and `made_at`. A repair of a
date has the action `move`, with `record_id`, `old_starts_at` and `new_starts_at`. Each of support's
POSTs is a correction, and replies 201 with its entry. That has the action `cancel`, `reassign` or
`record`, and lists the records that it changed as `before` and `after`, oldest first. A record that's
unknown or cancelled gets 404, and an unknown household gets 400 `unknown_household`.

## Limits to know about
- **Writes that race on one device can get 503, and should be sent again.** With 12 callers
  correcting, selling and placing one device at once, 27 of 19,500 calls did.
- **A wrong clock can put a reading on the wrong side of a sale,** since the device's `taken_at`
  decides whose it is. So check a device's clock before it changes hands.
- **A stored temperature can't be corrected.** Of two for one moment, the first to arrive stays. The
  other counts as a duplicate, and the device isn't told that they differ.
- **A sale needs only the seller's word,** so anyone who has a household's id can give it a device.
  Only support can take that off its list, where it stays even if it's passed on. If a sale is
  missed or wrong, the recorded owner sees the readings until support corrects it.
- **Support controls who sees what.** No route shows them a temperature, but they can give any part
  of a device's past to any household, including their own. No household has to agree, or is told.
  So give that role with care, and read the log.
- **A correction to an owner can't be fully undone.** The placements that a household loses don't
  come back with the ownership, so it has to record them again. Only the table `lost_placement` has
  a copy.
- **A choice of main sensor stays when support takes that device away.** It still ends the choice
  before it, so the room may show a spare until support cancels it too.
- **A household can undo a repair** or a cancellation of a placement or a main sensor, by recording
  a new one at the old date. That isn't in the log.
- **A device's token outlasts a sale,** so the operator holds and installs it, and households
  shouldn't have it. Whoever has it can add false readings in any owner's time, and test whether a
  moment has a reading, but can't learn a temperature. If it leaks, the operator replaces it, and
  the readings that it added stay.
- **Households can tell a little of each other's activity.** Ownership ids run in sequence, and the
  time that a reply takes isn't hidden.
- **The largest calls take seconds.** A year's report takes about one for each sensor that reads once
  a minute, and joining two ownerships with 10,000 placements each takes about two. A page of
  readings or devices takes milliseconds, or a second for 1,000 devices that were each bought back
  100 times.

## What's proved
The proofs are about what the program works out from the records that it has loaded, in calls that
succeed. They take a device's word for when each reading was taken.

- **Only a reading that counts is shown for a room.** It was taken while the household owned the
  device, it isn't stale, and its sensor has neither moved nor been sold since. Readings that were
  taken for another owner change nothing.
- **The main sensor is used whenever it has a reading that counts.** Otherwise one from the latest
  minute is, and a minute is unknown only if no reading counts.
- **A history covers its period with no hole or overlap.** Each minute shows its reading's
  temperature, device and `is_main`, and no stretch is split in two.
- **A report's measured and unknown minutes add up exactly to its period.** It chooses readings as a
  history does, and its gaps are exactly the unknown minutes. The minutes that were too cold or too
  warm for the room are exact, and the average and the hours are right to the nearest hundredth.
- **An upload accounts for every reading,** as added, duplicate or rejected. One is rejected just when
  it has no time or no number, or is from before 2000, over 5 minutes ahead, or outside -100 to
  150 °C. Of the rest, exactly one is added for each moment that has no reading yet, and no others
  are. It's rounded to the nearest hundredth, with a tie going to the even one.
- **The ownerships that are worked out for a correction give the new owner just the time in
  question,** joined with their own on either side. Every other moment keeps its owner. Each
  ownership's placements are assigned to the same household, or to nobody if it loses that ownership.
- **A device is listed as silent just when** the list shows no reading for it, or a stale one.

## What's enforced
- **The program checks on every call** that each reading in a device's list, and each
  `latest_reading`, was taken while the caller owned that device. Otherwise the reply is a 500. It's
  proved that neither list gets past this check.
- **The compiler checks** that only those two lists, histories and reports use the queries for a
  household's readings, and that only an upload uses a device's.
- **The database checks on every write** that a device has one owner at a time, and one placement for
  any minute of an ownership. A placement is in a room of its own household, and never passes to
  another. Readings are never edited, and the log is never edited or cut. An ownership only changes
  hands, and a sale, a placement or a main sensor only changes its date, along with an entry in the
  log that has a reason and names staff. None of them is deleted unless a copy is kept.
  src/database_rules.stet has the rules in full.

## What's only tested
Everything else is only tested. That includes:
- **Each call from end to end:** who may make it, reading the request, loading the right records,
  saving the result and writing the reply. So it's only tested that a history or a report loads the
  caller's own ownerships, and that no route deletes a reading.
- **Changes of owner:** ordinary sales, repairs of dates, and which repairs and corrections are
  allowed. So is a correction being worked out for the right household and date, a missed sale being
  logged, and the log naming the real caller.
- **Settling placements afterward:** giving each to the ownership at its date, and which of two for
  one minute stays.
- **The details of an upload:** reading a number's digits, which JSON counts as no time or no number,
  a bad reading not blocking its batch, the reason that it's given, and the first of two for one
  moment being kept.
- **The details of a history or a report:** taking the last reading in a minute, which of two tied
  sensors is used, leaving out minutes that haven't begun, and which way a half rounds.
- **The lists:** finding a device's latest reading whenever it has one, and leaving no reading out.
- **Callers that act at once, the health check, upgrades and speed.**

`stet prove` checks the proofs, and `stet test --scripts` runs the tests. src/model.tests compares the
whole server with a slow model of the rules, on generated moves, sales, uploads, repairs and
corrections. src/privacy.tests changes one owner's data, and compares another's replies byte for byte.
The scripts in test/ run the built program on the example above, the largest inputs, races and
outages. slow/paging.sh pages through a year of readings, and is run by hand.
