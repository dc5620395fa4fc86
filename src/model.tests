// Runs generated actions on the server and on a slow model, which is written from the rules in
// NOTES.md and calls none of the server's code. Times are minutes after midnight.
import keys
import server/scenarios
import ./scene { Account, at, with_server }

with scenarios
with Keys, keys.KeyChecks = scene.fake_keys()

// There are two households with two rooms each, and two devices.
type Which = Int where 0 <= it <= 1
type When = Int where 0 <= it < 12
const minutes = 16
const lifetimes = [3, 5]

type Action =
  | measure(device: Which, minute: When, is_late_in_minute: Bool)
  | place(device: Which, room: Which?, minute: When)
  | sell(device: Which, minute: When)
  | designate(home: Which, room: Which, device: Which?, minute: When)
  | repair_sale(pick: When, minute: When)
  | repair_move(pick: When, minute: When)

type Actions = List<Action> where it.size <= 24

// A sale's id on the server is one more than its position.
data Sale { device: Int, buyer: Int, minute: Int }
data Move { id: Int, sale: Int, room: Int?, minute: Int }
data Choice { home: Int, room: Int, device: Int?, minute: Int }
data Taken { device: Int, second: Int, celsius: Int }

data Model {
  sales: List<Sale>,
  moves: List<Move> = [],
  choices: List<Choice> = [],
  readings: List<Taken> = [],
}

fn Model.sale_at(self, device: Int, minute: Int) -> Int? {
  @sales.find_last_where(sale => sale.device == device and sale.minute <= minute)
}

fn Model.move_at(self, device: Int, minute: Int) -> Move? {
  sale = try @sale_at(device, minute)
  @moves.filter(move => move.sale == sale and move.minute <= minute).max_by(move => move.minute)
}

fn Model.temperature(self, home: Int, room: Int, minute: Int) -> Int? {
  chosen = @choices.filter(each => (each.home, each.room) == (home, room) and each.minute <= minute)
  main_device = chosen.max_by(each => each.minute)?.device
  var ranked = List<(Bool, Int, Int, Int, Int, Int)>()
  for reading in @readings {
    taken = reading.second / 60
    move = @move_at(reading.device, taken) else continue
    sale = @sales[move.sale]
    if sale.buyer != home or move.room != some(room) { continue }
    if not (taken <= minute < taken + lifetimes[reading.device]) { continue }
    if @move_at(reading.device, minute) != some(move) { continue }
    is_main = main_device == some(reading.device)
    ranked.push((is_main, taken, -sale.minute, -move.sale, reading.second, reading.celsius))
  }

  ranked.max().map(best => best.5)
}

data World { homes: List<Account>, rooms: List<List<Int>>, devices: List<Account>, staff: Account }

fn clock(minute: Int) -> Text { "00:{minute.zero_pad(2)}" }

fn Model.act(edit self, world: World, action: Action) {
  match action {
    :measure(device, minute, is_late) => {
      (second, celsius) = (if is_late { 59 } else { 0 }, @readings.size + 10)
      time = "{clock(minute)}:{second.zero_pad(2)}"
      is_new =
        not @readings.any(each => (each.device, each.second) == (device, minute * 60 + second))
      receipt = scene.upload(world.devices[device], [(time[..], "{celsius}"[..])])
      expect (receipt.int_at("added") == 1) == is_new
      if is_new {
        @readings.push(Taken { device, second: minute * 60 + second, celsius })
      }
    }
    :place(device, room, minute) => {
      sale = @sale_at(device, minute) else return
      home = @sales[sale].buyer
      room_id = room.map(which => world.rooms[home][which])
      id = scene.place(world.homes[home], world.devices[device], room_id, clock(minute))
        .int_at("id")
      @moves.retain(move => (move.sale, move.minute) != (sale, minute))
      @moves.push(Move { id, sale, room, minute })
    }
    :sell(device, minute) => {
      last = @sales.last_where(sale => sale.device == device) else panic("each has an owner")
      buyer = 1 - last.buyer
      reply = scene.sell(
        world.homes[last.buyer],
        world.devices[device],
        world.homes[buyer],
        clock(minute),
      )
      expect reply.status() == if minute > last.minute { 201 } else { 409 }
      if reply.status() == 201 { @sales.push(Sale { device, buyer, minute }) }
    }
    :designate(home, room, device, minute) => {
      id = device.map(which => copy world.devices[which].id)
      reply = scene.designate(world.homes[home], world.rooms[home][room], id, clock(minute))
      if device is some(which)
          and @sale_at(which, minute).map(sale => @sales[sale].buyer) != some(home) {
        has_owned = @sales.any(sale => (sale.device, sale.buyer) == (which, home))
        expect reply.status() == if has_owned { 409 } else { 404 }
        return
      }

      expect reply.status() == 201
      @choices.retain(each => (each.home, each.room, each.minute) != (home, room, minute))
      @choices.push(Choice { home, room, device, minute })
    }
    :repair_sale(pick, minute) => {
      index = pick % @sales.size
      device = @sales[index].device
      fits = @sales[..index].all(sale => sale.device != device or sale.minute < minute)
        and @sales[index + 1..].all(sale => sale.device != device or sale.minute > minute)
      reply = scene.repair(world.staff, "ownerships/{index + 1}", clock(minute))
      expect reply.status() == if fits { 200 } else { 409 }
      if fits { @sales[index].minute = minute }
    }
    :repair_move(pick, minute) => {
      index = pick % @moves.size
      move = @moves[index]
      fits = @sale_at(@sales[move.sale].device, minute) == some(move.sale)
        and not @moves.any(
          other => other != move and (other.sale, other.minute) == (move.sale, minute)
        )
      reply = scene.repair(world.staff, "placements/{move.id}", clock(minute))
      expect reply.status() == if fits { 200 } else { 409 }
      if fits { @moves[index].minute = minute }
    }
  }
}

fn Model.compare_room(self, world: World, home: Int, room: Int, from: Int) {
  (owner, room_id) = (world.homes[home], world.rooms[home][room])
  expected = List.filled_by(minutes - from, i => @temperature(home, room, from + i))
  query = "from={at(clock(from))}&until={at(clock(minutes))}"

  history = owner.client.get("/rooms/{room_id}/history?{query}")
  var shown = List<Int?>()
  for i in 0..history.int_at("stretches.size") {
    until = history.text_at("stretches.{i}.until")[14..16].to_int() else panic("it's a minute")
    shown.grow_to(
      until - from,
      history.json_at("stretches.{i}.celsius").trim_suffix(".00").to_int(),
    )
  }

  expect shown == expected

  report = owner.client.get("/rooms/{room_id}/report?{query}")
  known = expected.filter_map(each => each)
  expect report.int_at("measured_minutes") == known.size
  expect report.int_at("unknown_minutes") == expected.size - known.size
  expect report.int_at("minutes_too_cold") == known.count(each => each < 18)
  expect report.int_at("minutes_too_warm") == known.count(each => each > 24)
  match report.json_at("average_celsius").to_float() {
    none => { expect known.is_empty() }
    some(average) => {
      expect (average - F64(known.sum()) / F64(known.size)).abs() < 0.00501
    }
  }
}

fn Model.compare_readings(self, world: World, home: Int, device: Int) {
  reply = world.homes[home].client.get("/devices/{world.devices[device].id}/readings")
  if not @sales.any(sale => (sale.device, sale.buyer) == (device, home)) {
    expect reply.status() == 404
    return
  }

  theirs = @readings.filter(each => {
    each.device == device
      and @sale_at(device, each.second / 60) is some(sale)
      and @sales[sale].buyer == home
  })

  expect List.filled_by(reply.int_at("items.size"), i => reply.json_at("items.{i}.celsius"))
    == theirs.sorted_by(each => each.second).map(each => "{each.celsius}.00")
}

// Both devices start in the first household's first room, with readings for the actions to disturb.
// In the last minute, one device has two readings, and the two devices tie.
const opening: List<Action> = [
  :place(0, 0, 0),
  :place(1, 0, 0),
  :measure(0, 1, false),
  :measure(1, 2, true),
  :measure(0, 5, true),
  :measure(1, 7, false),
  :measure(0, 9, true),
  :measure(0, 9, false),
  :measure(1, 9, false),
]

test "the server agrees with a plain model" (actions: Actions, from: When) {
  set_time_limit(5m)
  with_server(() => {
    homes = ["ann", "bo"].map(name => scene.add_household(name))
    world = World {
      homes,
      rooms: homes.map(home => ["Hall", "Shed"].map(name => scene.add_room(home, name))),
      devices: List.filled_by(2, i => scene.add_device(homes[0], "T-{i}", lifetimes[i])),
      staff: scene.add_support("sam"),
    }

    var model = Model { sales: List.filled_by(2, device => Sale { device, buyer: 0, minute: 0 }) }
    for action in opening + actions { model.act(world, action) }
    for home in 0..2 {
      for which in 0..2 {
        model.compare_room(world, home, which, from)
        model.compare_readings(world, home, which)
      }
    }
  })
}
