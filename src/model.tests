// Runs generated actions on the server and on a slow model, which is written from the rules in
// NOTES.md and calls none of the server's code. Times are minutes after midnight, and temperatures
// are hundredths of a degree.
import decimal
import json
import keys
import time
import server/scenarios { Reply }
import ./report { window }
import ./scene { Account, at, clock, listed, outcome, with_server }

with scenarios
with Keys, keys.KeyChecks = scene.fake_keys()

// There are three households with two rooms each, and two devices. The third household only gets a
// device by a correction.
type Which = Int where 0 <= it <= 1
type Home = Int where 0 <= it <= 2
type When = Int where 0 <= it < 12
const minutes = 16
type Now = Int where 0 <= it <= minutes
const lifetimes = [3, 5]

type Action =
  | measure(device: Which, minute: When, is_late_in_minute: Bool)
  | fail_to_measure(device: Which, minute: When, is_late_in_minute: Bool)
  | place(device: Which, room: Which?, minute: When)
  | sell(device: Which, minute: When)
  | choose_main(home: Which, room: Which, device: Which?, minute: When)
  | repair_sale(pick: When, minute: When)
  | repair_move(pick: When, minute: When)
  | repair_choice(pick: When, minute: When)

type Actions = List<Action> where it.size <= 24

type Correction =
  | cancel_sale(pick: When)
  | reassign(pick: When, home: Home)
  | record_sale(device: Which, home: Home, minute: When)
  | cancel_move(pick: When)
  | cancel_choice(pick: When)

type Rounds = List<(Action, Correction)> where it.size <= 16

// Sales are in order of device and then time, and a move has its sale's id.
data Sale { id: Int, device: Int, buyer: Int, minute: Int }
data Move { id: Int, sale: Int, room: Int?, minute: Int }
data Choice { id: Int, home: Int, room: Int, device: Int?, minute: Int }
data Taken { device: Int, second: Int, celsius: Int }
data Repair { kind: Text, id: Int, was: Int, minute: Int }
data Corrected { action: Text, kind: Text, before: List<Text>, after: List<Text> }
type Entry = moved(Repair) | corrected(Corrected)

// What a room's history shows for a minute that isn't unknown.
data Source { celsius: Int, device: Int, is_main: Bool }

data Model {
  sales: List<Sale>,
  moves: List<Move> = [],
  choices: List<Choice> = [],
  readings: List<Taken> = [],
  log: List<Entry> = [],
  last_sale_id: Int = 2,
}

fn Model.sale(self, id: Int) -> Sale {
  @sales.first_where(sale => sale.id == id) else panic("a move goes with its sale")
}

fn Model.sale_at(self, device: Int, minute: Int) -> Int? {
  @sales.last_where(sale => sale.device == device and sale.minute <= minute)?.id
}

fn Model.owner_at(self, device: Int, minute: Int) -> Int? {
  @sale_at(device, minute).map(id => @sale(id).buyer)
}

fn Model.add_sale(edit self, device: Int, buyer: Int, minute: Int) {
  @last_sale_id += 1
  @sales.push(Sale { id: @last_sale_id, device, buyer, minute })
  @sales.sort_by(sale => (sale.device, sale.minute))
}

fn Model.move_at(self, device: Int, minute: Int) -> Move? {
  sale = try @sale_at(device, minute)
  @moves.filter(move => move.sale == sale and move.minute <= minute).max_by(move => move.minute)
}

fn Model.source(self, home: Int, room: Int, minute: Int) -> Source? {
  chosen = @choices.filter(each => (each.home, each.room) == (home, room) and each.minute <= minute)
  main_device = chosen.max_by(each => each.minute)?.device
  var ranked = List<((Bool, Int, Int, Int, Int), Source)>()
  for reading in @readings {
    taken = reading.second / 60
    move = @move_at(reading.device, taken) else continue
    sale = @sale(move.sale)
    if sale.buyer != home or move.room != some(room) { continue }
    if not (taken <= minute < taken + lifetimes[reading.device]) { continue }
    if @move_at(reading.device, minute) != some(move) { continue }
    is_main = main_device == some(reading.device)
    rank = (is_main, taken, -sale.minute, -move.sale, reading.second)
    ranked.push((rank, Source { celsius: reading.celsius, device: reading.device, is_main }))
  }

  ranked.max_by(each => each.0).map(best => best.1)
}

data World { homes: List<Account>, rooms: List<List<Int>>, devices: List<Account>, staff: Account }

// A minute that's negative is on an earlier day.
fn moment(minute: Int) -> Text {
  time.format((time.parse(at("00:00")) else panic("it's a time")) + 1m * minute)
}

// Returns the nearest hundredth, or the even one of two that are as near.
fn nearest(thousandths: Int) -> Int {
  either = [thousandths / 10, thousandths / 10 + 1]
  either.min_by(each => ((each * 10 - thousandths).abs(), each % 2)) else panic("there are two")
}

fn Model.act(edit self, world: World, action: Action) {
  match action {
    :measure(device, minute, is_late) => {
      // No two are the same, and from the first few on they're too cold, comfortable and too warm.
      // Some are ties, and the fourth is only comfortable once it's rounded.
      thousandths = (3 + @readings.size * 7 % 37) * 1_000 + [5, 15, -6, 4, -5][@readings.size % 5]
      second = if is_late { 59 } else { 0 }
      time = "{clock(minute)}:{second.zero_pad(2)}"
      is_new =
        not @readings.any(each => (each.device, each.second) == (device, minute * 60 + second))
      receipt = scene.upload(world.devices[device], [(time[..], decimal.text(thousandths, 3)[..])])
      expect (receipt.int_at("added") == 1) == is_new
      if is_new {
        @readings.push(Taken {
          device,
          second: minute * 60 + second,
          celsius: nearest(thousandths),
        })
      }
    }
    :fail_to_measure(device, minute, is_late) => {
      time = "{clock(minute)}:{if is_late { "59" } else { "00" }}"
      expect scene.upload(world.devices[device], [(time[..], "null")]).body
        == `{"added":0,"duplicates":0,"rejected":[{"index":0,"reason":"no_temperature"}]}`
    }
    :place(device, room, minute) => {
      sale = @sale_at(device, minute) else return
      home = @sale(sale).buyer
      room_id = room.map(which => world.rooms[home][which])
      id = scene.place(world.homes[home], world.devices[device], room_id, clock(minute))
        .int_at("id")
      @moves.retain(move => (move.sale, move.minute) != (sale, minute))
      @moves.push(Move { id, sale, room, minute })
    }
    :sell(device, minute) => {
      last = @sales.last_where(sale => sale.device == device) else panic("each has an owner")
      buyer = if last.buyer == 0 { 1 } else { 0 }
      reply = scene.sell(
        world.homes[last.buyer],
        world.devices[device],
        world.homes[buyer],
        clock(minute),
      )
      expect reply.status() == if minute > last.minute { 201 } else { 409 }
      if reply.status() == 201 { @add_sale(device, buyer, minute) }
    }
    :choose_main(home, room, device, minute) => {
      id = device.map(which => copy world.devices[which].id)
      reply = scene.choose_main(world.homes[home], world.rooms[home][room], id, clock(minute))
      if device is some(which) and @owner_at(which, minute) != some(home) {
        has_owned = @sales.any(sale => (sale.device, sale.buyer) == (which, home))
        expect reply.status() == if has_owned { 409 } else { 404 }
        return
      }

      expect reply.status() == 201
      @choices.retain(each => (each.home, each.room, each.minute) != (home, room, minute))
      @choices.push(Choice { id: reply.int_at("id"), home, room, device, minute })
    }
    :repair_sale(pick, minute) => {
      index = pick % @sales.size
      (id, device) = (@sales[index].id, @sales[index].device)
      fits = @sales[..index].all(sale => sale.device != device or sale.minute < minute)
        and @sales[index + 1..].all(sale => sale.device != device or sale.minute > minute)
      reply = scene.repair(world.staff, "ownerships/{id}", clock(minute))
      expect reply.status() == if fits { 200 } else { 409 }
      if fits {
        @log.push(:moved(Repair { kind: "ownership", id, was: @sales[index].minute, minute }))
        @sales[index].minute = minute
      }
    }
    :repair_move(pick, minute) => {
      if @moves.is_empty() { return }
      index = pick % @moves.size
      move = @moves[index]
      sale = @sale(move.sale)
      fits = @owner_at(sale.device, minute) == some(sale.buyer)
        and @moves_for(sale.buyer, sale.device, minute).all(other => other == move)
      reply = scene.repair(world.staff, "placements/{move.id}", clock(minute))
      expect reply.status() == if fits { 200 } else { 409 }
      if fits {
        @log.push(:moved(Repair { kind: "placement", id: move.id, was: move.minute, minute }))
        @moves[index].minute = minute
      }
    }
    :repair_choice(pick, minute) => {
      if @choices.is_empty() { return }
      index = pick % @choices.size
      choice = @choices[index]
      is_taken = @choices.any(other => {
        other != choice
          and (other.home, other.room, other.minute) == (choice.home, choice.room, minute)
      })

      fits = not is_taken
        and not (choice.device is some(which) and @owner_at(which, minute) != some(choice.home))
      reply = scene.repair(world.staff, "main-sensors/{choice.id}", clock(minute))
      expect reply.status() == if fits { 200 } else { 409 }
      if fits {
        @log.push(:moved(Repair { kind: "main_sensor", id: choice.id, was: choice.minute, minute }))
        @choices[index].minute = minute
      }
    }
  }

  @go_by_dates()
}

fn Model.moves_for(self, home: Int, device: Int, minute: Int) -> List<Move> {
  @moves.filter(move => {
    sale = @sale(move.sale)
    (sale.buyer, sale.device, move.minute) == (home, device, minute)
  })
}

// If a placement's household owns the device at that minute, it belongs to that ownership. Of two
// for one minute, the later ownership's stays.
fn Model.go_by_dates(edit self) {
  var standing = List<Move>()
  for move in @moves {
    Sale { device, buyer, .. } = @sale(move.sale)
    if @sale_at(device, move.minute) is some(sale) and @sale(sale).buyer == buyer {
      last = @moves_for(buyer, device, move.minute).max_by(each => @sale(each.sale).minute)
      if last == some(move) { standing.push(Move { ..move, sale }) }
    } else {
      standing.push(move)
    }
  }

  @moves = standing
}

// Two ownerships in a row by one household become one, and the later one's placements prevail.
fn Model.join_sales(edit self) {
  for i in reverse 1..@sales.size {
    (earlier, later) = (@sales[i - 1], @sales[i])
    if (earlier.device, earlier.buyer) != (later.device, later.buyer) { continue }
    taken = @moves.filter(move => move.sale == later.id).map(move => move.minute)
    @moves.retain(move => not (move.sale == earlier.id and taken.has(move.minute)))
    for edit move in @moves {
      if move.sale == later.id { move.sale = earlier.id }
    }

    _ = @sales.remove(i)
  }
}

// Returns the entry's action and kind, or none if the correction is refused.
fn Model.amend(edit self, world: World, correction: Correction) -> (Text, Text)? {
  match correction {
    :cancel_sale(pick) => {
      index = pick % @sales.size
      sale = @sales[index]
      is_first = @sale_at(sale.device, sale.minute - 1) is none
      expect outcome(scene.cancel(world.staff, "ownerships/{sale.id}"))
        == if is_first { "409 first_owner" } else { "made" }
      if is_first { return none }
      @moves.retain(move => move.sale != sale.id)
      _ = @sales.remove(index)
      ("cancel", "ownership")
    }
    :reassign(pick, home) => {
      index = pick % @sales.size
      sale = @sales[index]
      expect outcome(scene.reassign(world.staff, "ownerships/{sale.id}", world.homes[home]))
        == if sale.buyer == home { "409 same_owner" } else { "made" }
      if sale.buyer == home { return none }
      @moves.retain(move => move.sale != sale.id)
      @sales[index].buyer = home
      ("reassign", "ownership")
    }
    :record_sale(device, home, minute) => {
      expected = match @owner_at(device, minute) {
        none => "409 out_of_order"
        some(_) if @sale_at(device, minute) != @sale_at(device, minute - 1) => "409 minute_taken"
        some(owner) => if owner == home { "409 same_owner" } else { "made" }
      }

      expect outcome(
        scene.record_sale(world.staff, world.devices[device], world.homes[home], clock(minute))
      ) == expected
      if expected != "made" { return none }
      @add_sale(device, home, minute)
      ("record", "ownership")
    }
    :cancel_move(pick) => {
      if @moves.is_empty() { return none }
      move = @moves.remove(pick % @moves.size)
      expect outcome(scene.cancel(world.staff, "placements/{move.id}")) == "made"
      ("cancel", "placement")
    }
    :cancel_choice(pick) => {
      if @choices.is_empty() { return none }
      choice = @choices.remove(pick % @choices.size)
      expect outcome(scene.cancel(world.staff, "main-sensors/{choice.id}")) == "made"
      ("cancel", "main_sensor")
    }
  }
}

// Its entry has the records of its kind that were there before and aren't now, and the reverse.
fn Model.correct(edit self, world: World, correction: Correction) {
  earlier = copy self
  (action, kind) = @amend(world, correction) else return
  @join_sales()
  @go_by_dates()
  (was, now) = (earlier.records(world, kind), @records(world, kind))
  (before, after) = (was.filter(each => not now.has(each)), now.filter(each => not was.has(each)))
  @log.push(:corrected(Corrected { action, kind, before, after }))
}

// The fields that support's lists show.
fn fields_of(kind: Str) -> List<Str> {
  match kind {
    "ownership" => ["id", "device_id", "household_id", "starts_at", "ends_at"]
    "placement" => ["id", "ownership_id", "room_id", "starts_at"]
    else => ["id", "room_id", "device_id", "starts_at"]
  }
}

// Returns those fields of each record that stands, by device or room, and then oldest first.
fn Model.records(self, world: World, kind: Str) -> List<Text> {
  match kind {
    "ownership" => @sales.map(sale => {
      next = @sales.first_where(each => each.device == sale.device and each.minute > sale.minute)
      end = next.map(each => moment(each.minute)) else "null"
      "{sale.id} {world.devices[sale.device].id} {world.homes[sale.buyer].id} {moment(sale.minute)} {end}"
    })
    "placement" => @moves
      .sorted_by(move => (@sale(move.sale).device, move.minute, move.id))
      .map(move => {
        room = move.room.map(which => "{world.rooms[@sale(move.sale).buyer][which]}") else "null"
        "{move.id} {move.sale} {room} {moment(move.minute)}"
      })
    else => @choices.sorted_by(each => (each.home, each.room, each.minute)).map(each => {
      device = each.device.map(which => copy world.devices[which].id) else "null"
      "{each.id} {world.rooms[each.home][each.room]} {device} {moment(each.minute)}"
    })
  }
}

// Minutes in a row that have the same value.
data Run<T> { from: Int, until: Int, value: T }

fn runs<T: Equal + Copy>(from: Int, values: [T]) -> List<Run<T>> {
  var found = List<Run<T>>()
  for i, value in values {
    if i == 0 or value != values[i - 1] { found.push(Run { from: from + i, until: 0, value }) }
    found[found.size - 1].until = from + i + 1
  }

  found
}

fn is_to_nearest_hundredth(shown: Str, total: Int, count: Int) -> Bool {
  shown.to_float() is some(number) and (number - F64(total) / F64(count)).abs() < 0.00501
}

// Nobody owns a device before midnight.
fn Model.sources(self, home: Int, room: Int, from: Int) -> List<Source?> {
  List.filled_by(minutes - from, i => if from + i < 0 {
    none
  } else {
    @source(home, room, from + i)
  })
}

fn World.get(self, home: Int, room: Int, view: Str, from: Int) -> Reply {
  query = "from={moment(from)}&until={moment(minutes)}"
  @homes[home].client.get("/rooms/{@rooms[home][room]}/{view}?{query}")
}

fn Model.compare_history(self, world: World, home: Int, room: Int, from: Int) {
  expected = runs(from, @sources(home, room, from)).map(run => {
    shown = match run.value {
      some(it) => "{decimal.text(it.celsius, 2)} {world.devices[it.device].id} {it.is_main}"
      none => "null null null"
    }

    "{moment(run.from)} {moment(run.until)} {shown}"
  })

  history = world.get(home, room, "history", from)
  expect listed(history, "stretches", ["from", "until", "celsius", "device_id", "is_main"])
    == expected
}

fn Model.compare_report(self, world: World, home: Int, room: Int, from: Int) {
  (report, sources) = (world.get(home, room, "report", from), @sources(home, room, from))
  known = sources.filter_map(each => each?.celsius)
  expect report.int_at("measured_minutes") == known.size
  expect report.int_at("unknown_minutes") == sources.size - known.size

  (cold, warm) = (known.count(each => each < 1_800), known.count(each => each > 2_400))
  expect (report.int_at("minutes_too_cold"), report.int_at("minutes_too_warm")) == (cold, warm)
  expect is_to_nearest_hundredth(report.json_at("hours_outside_comfort"), cold + warm, 60)

  average = report.json_at("average_celsius")
  expect if known.is_empty() {
    average == "null"
  } else {
    is_to_nearest_hundredth(average, known.sum(), known.size * 100)
  }

  gaps = runs(from, sources.map(each => each is none)).filter(run => run.value)
  expect listed(report, "gaps", ["from", "until"])
    == gaps.map(gap => "{moment(gap.from)} {moment(gap.until)}")
}

fn Model.compare_repairs(self, world: World) {
  log = world.staff.client.get("/support/repairs")
  expect listed(log, "items", ["made_by"]) == @log.map(_ => copy world.staff.id)
  for i, entry in @log.reversed() {
    shown = ["action", "kind"].map(field => log.text_at("items.{i}.{field}"))
    match entry {
      :moved(it) => {
        expect shown == ["move", it.kind] and log.int_at("items.{i}.record_id") == it.id
        expect log.text_at("items.{i}.old_starts_at") == moment(it.was)
        expect log.text_at("items.{i}.new_starts_at") == moment(it.minute)
      }
      :corrected(it) => {
        expect shown == [it.action, it.kind]
        expect listed(log, "items.{i}.before", fields_of(it.kind)) == it.before
        expect listed(log, "items.{i}.after", fields_of(it.kind)) == it.after
      }
    }
  }
}

fn Model.compare_records(self, world: World) {
  rooms = world.rooms.flat_map(each => copy each)
  for (kind, paths) in [
    ("ownership", world.devices.map(device => "devices/{device.id}/ownerships")),
    ("placement", world.devices.map(device => "devices/{device.id}/placements")),
    ("main_sensor", rooms.map(room => "rooms/{room}/main-sensors")),
  ] {
    expect paths.flat_map(
      path => listed(world.staff.client.get("/support/{path}"), "items", fields_of(kind))
    ) == @records(world, kind)
  }
}

fn Model.readings_of(self, home: Int, device: Int) -> List<Taken> {
  @readings.filter(
    each => each.device == device and @owner_at(device, each.second / 60) == some(home)
  )
}

fn Model.compare_readings(self, world: World, home: Int, device: Int) {
  reply = world.homes[home].client.get("/devices/{world.devices[device].id}/readings")
  if not @sales.any(sale => (sale.device, sale.buyer) == (device, home)) {
    expect reply.status() == 404
    return
  }

  theirs = @readings_of(home, device)
  expect listed(reply, "items", ["celsius"])
    == theirs.sorted_by(each => each.second).map(each => decimal.text(each.celsius, 2))
}

// This turns the clock back to the middle of minute `now`, so that only some readings are stale.
fn Model.compare_devices(self, world: World, now: Int) {
  scene.set_clock("{clock(now)}:30")
  for home, account in world.homes {
    reply = account.client.get("/devices")
    held = @sales.filter(sale => sale.buyer == home).sorted_by(sale => sale.id)
    expect listed(reply, "items", ["ownership_id"]) == held.map(sale => "{sale.id}")
    for i, sale in held {
      theirs = @readings_of(home, sale.device)
      latest = theirs.max_by(each => each.second)
      shown = latest.map(
        it => json.object()
          .put(
            "taken_at",
            at(clock(it.second / 60)).replace(":00.", ":{(it.second % 60).zero_pad(2)}."),
          )
          .raw("celsius", decimal.text(it.celsius, 2))
          .finish()
      )
      expect reply.json_at("items.{i}.latest_reading") == (shown else "null")

      is_silent = theirs.all(each => each.second / 60 + lifetimes[sale.device] <= now)
      expect reply.json_at("items.{i}.is_silent") == "{is_silent}"
    }
  }
}

// Both devices start in the first household's first room, with readings for the actions to disturb.
// The first is the main sensor for a while. In the last minute, one device has two readings, and
// the two devices tie.
const opening: List<Action> = [
  :place(0, 0, 0),
  :place(1, 0, 0),
  :choose_main(0, 0, 0, 3),
  :choose_main(0, 0, none, 8),
  :measure(0, 1, false),
  :measure(1, 2, true),
  :measure(0, 5, true),
  :measure(1, 7, false),
  :measure(0, 9, true),
  :measure(0, 9, false),
  :measure(1, 9, false),
]

// Adds the accounts, rooms and devices, and runs the opening and then the actions.
fn play(actions: [Action]) -> (World, Model) {
  homes = ["ann", "bo", "cy"].map(name => scene.add_household(name))
  world = World {
    homes,
    rooms: homes.map(home => ["Hall", "Shed"].map(name => scene.add_room(home, name))),
    devices: List.filled_by(2, i => scene.add_device(homes[0], "T-{i}", lifetimes[i])),
    staff: scene.add_support("sam"),
  }

  var model = Model {
    sales: List.filled_by(2, device => Sale { id: device + 1, device, buyer: 0, minute: 0 }),
  }

  for action in opening + actions { model.act(world, action) }
  (world, model)
}

// A report that starts a week before `join` goes on to its second load of readings at that minute.
test "the server agrees with a plain model" (actions: Actions, from: When, join: When, now: Now) {
  set_time_limit(5m)
  with_server(() => {
    (world, model) = play(actions)
    for home in 0..2 {
      for which in 0..2 {
        model.compare_history(world, home, which, from)
        model.compare_report(world, home, which, from)
        model.compare_report(world, home, which, join - window)
        model.compare_readings(world, home, which)
      }
    }

    model.compare_records(world)
    model.compare_repairs(world)
    model.compare_devices(world, now)
  })
}

// The first device goes there and back twice. Its first owner's placement for minute 10 ends
// up in her second ownership, and in the other household's time.
const trades: List<Action> = [
  :place(0, 1, 7),
  :place(0, 1, 10),
  :sell(0, 2),
  :place(0, 0, 2),
  :choose_main(1, 0, 0, 3),
  :sell(0, 6),
  :place(0, 0, 7),
  :sell(0, 8),
  :place(0, 1, 9),
  :sell(0, 11),
  :sell(1, 7),
  :place(1, 0, 7),
]

// The model forgets a record that no longer stands, so it shows what a household would have seen if
// the rest had been made rightly in the first place.
test "after any corrections, the server agrees with the records that still stand" (
  rounds: Rounds,
  now: Now,
) {
  set_time_limit(5m)
  with_server(() => {
    (world, traded) = play(trades)
    var model = traded

    // A database from before placements went by their dates can have two for one minute.
    scene.run_sql("""
      insert into placement (id, household_id, ownership_id, starts_at)
      select 1, household_id, id, '2027-03-01T00:10Z' from ownership where id = 6
      """)
    model.moves.push(Move { id: 1, sale: 6, room: none, minute: 10 })

    for (action, correction) in rounds {
      model.correct(world, correction)
      model.act(world, action)
    }

    for home in 0..3 {
      for which in 0..2 {
        model.compare_history(world, home, which, 0)
        model.compare_report(world, home, which, 0)
        model.compare_readings(world, home, which)
      }
    }

    model.compare_records(world)
    model.compare_repairs(world)
    model.compare_devices(world, now)
  })
}

test "a report is right wherever its loads join, among a move, a sale and a new main sensor" {
  set_time_limit(5m)
  with_server(() => {
    (world, model) = play([
      :choose_main(0, 0, 1, 4),
      :place(1, 1, 6),
      :place(1, 0, 9),
      :sell(0, 7),
      :place(0, 0, 8),
      :measure(0, 6, true),
      :measure(0, 7, false),
      :measure(1, 4, false),
    ])
    for join in 0..minutes {
      for (home, room) in [(0, 0), (0, 1), (1, 0)] {
        model.compare_report(world, home, room, join - window)
      }
    }
  })
}
