// These tests break each rule on purpose. The mutations never do, so nothing else would notice if a
// rule were weakened or removed.
import ../share/dates { Dates }
import ./helpers { march }
import ./rows { Allotment, Rates, Stock }
import ./stays

const double = RoomType { name: "Double", description: "", count: 3, price: 100 }

fn one_night() -> Dates { Dates { arrival: march(12), departure: march(13) } }

fn wedding(rooms: Int) -> Block {
  allotments = Map.of(["double"], id => (Text(id), Allotment { rooms, rate: 80 }))
  Block { name: "Lee", note: "", dates: one_night(), deadline: march(5).start_of_day(), allotments }
}

fn hold() -> Hold {
  Hold { block_id: "lee", room_type: "double", date: march(12) }
}

fn note(edit db: State, number: Int, user_id: Str = "ann") {
  entry = Entry {
    at: Moment.epoch(),
    user_id,
    event: :changed,
    room_name: "",
    dates: one_night(),
    total: 0,
  }

  db.history.put((number, "{db.history.size()}"), entry)
}

fn put_night(edit db: State, number: Int, stock: Stock, price: Int = 100) {
  night = Night { date: march(12), room_type: "double", stock, price: Money.units(price * 100) }
  db.nights.put((number, march(12)), night)
  note(edit db, number)
}

fn force_cancel(edit db: State, number: Int) {
  stays.keep_nights(edit db, number, one_night())
  _ = db.stays.update(number, stay => { stay.is_canceled = true })
  db.nights.remove((number, march(12)))
  note(edit db, number)
}

fn force_stay(edit db: State, number: Int, stock: Stock = :general, party: Text? = none) {
  db.stays.put(number, Stay { room_type: "double", dates: one_night(), party })
  put_night(edit db, number, stock)
}

// Of three Doubles on March 12, one is free, one is blocked and stay 1 has the third. Stay 9 has
// been canceled.
pub fn sample_state() -> State {
  var db = State {}
  db.room_types.insert("double", double)
  db.blocks.insert("lee", wedding(1))
  db.holds.insert("first", hold())
  force_stay(edit db, 1)
  force_stay(edit db, 9)
  force_cancel(edit db, 9)
  db
}

// Returns the rule that stops Ann from making this edit on a day in March, or "" if none does.
fn broken_by(role: Role, day: Int = 1, make_edit: fn(edit State)) -> Text {
  broken_in(sample_state(), role, day, make_edit)
}

fn broken_in(before: State, role: Role, day: Int, make_edit: fn(edit State)) -> Text {
  var after = copy before
  var tx = saved_state.fake_tx("ann", march(day).start_of_day() + 12h, role.rank())
  make_edit(edit after)
  saved_state.run_rules(before, after, edit tx)
  if tx.broken_rule is some(rule) { "{rule.text()}" } else { "" }
}

test "only a manager sets someone else's name" {
  expect broken_by(:clerk, db => db.names.put("ann", "Ann")) == ""
  expect broken_by(:clerk, db => db.names.put("bo", "Bo")).contains("someone else's name")
  expect broken_by(:manager, db => db.names.put("bo", "Bo")) == ""
}

test "nobody is given a name that's in use, however it's typed" {
  name = each("Ann", "ANN", " ann ", "Ann B.")
  rule = broken_by(:manager, db => {
    db.names.put("ann", "Ann")
    db.names.put("bo", name)
  })

  expect if name == "Ann B." { rule == "" } else { rule.contains("in use") }
}

test "no invitation is left waiting whose sender isn't a manager" {
  expect broken_by(:manager, db => db.senders.put("spare", "gone")).contains("its sender")
}

test "only a manager changes room types" {
  cheaper = RoomType { ..double, price: 1 }
  expect broken_by(:clerk, db => db.room_types.put("double", cheaper)).contains("only a manager")
  expect broken_by(:manager, db => db.room_types.put("double", cheaper)) == ""
}

fn season(first: Int, last: Int, room_type: Str = "double") -> Season {
  rates = Map.of([room_type], id => (Text(id), Rates { nightly: 100, weekend: none }))
  Season { name: "Spring", first_night: march(first), last_night: march(last), minimum: 2, rates }
}

test "only a manager changes seasons" {
  expect broken_by(:clerk, db => db.seasons.put("spring", season(1, 9))).contains("only a manager")
  expect broken_by(:manager, db => db.seasons.put("spring", season(1, 9))) == ""
}

test "no night is left with two general prices" {
  (first, last, is_allowed) = each((3, 9, false), (9, 10, false), (3, 8, true), (10, 11, true))
  rule = broken_by(:manager, db => {
    db.seasons.put("spring", season(3, 9))
    db.seasons.put("other", season(first, last))
  })

  expect if is_allowed { rule == "" } else { rule.contains("one general price") }
}

test "a room type isn't removed from under a season" {
  var before = State {}
  before.room_types.put("double", double)
  before.seasons.put("spring", season(1, 9))
  var after = copy before
  after.room_types.remove("double")
  expect not nothing_in_use_is_removed(before, after)
}

test "only a manager changes the settings" {
  expect broken_by(:clerk, db => { db.hotel.name = "Ann's" }).contains("only a manager")
  expect broken_by(:manager, db => { db.hotel.name = "Ann's" }) == ""
}

fn release(edit db: State) {
  db.blocks.put("lee", Block { ..wedding(1), is_released: true })
  db.holds.remove("first")
}

test "only a manager or its deadline releases a block" {
  expect broken_by(:clerk, 4, release).contains("only a manager")
  expect broken_by(:clerk, 5, release) == "" and broken_by(:manager, 4, release) == ""
}

test "no night is oversold by a stay, a block or a lower count" {
  expect broken_by(:clerk, db => force_stay(edit db, 2)) == ""
  expect broken_by(:clerk, db => {
    for number in 2..=3 { force_stay(edit db, number) }
  }).contains("oversold")

  expect broken_by(:manager, db => db.room_types.put("double", RoomType { ..double, count: 1 }))
    .contains("oversold")

  by_a_block = broken_by(:manager, db => {
    db.blocks.put("lee", wedding(3))
    for id in ["second", "third"] { db.holds.put(id, hold()) }
  })

  expect by_a_block.contains("oversold")
}

test "a block holds just what its party hasn't booked, and nothing once it's released" {
  released = Block { ..wedding(1), is_released: true }
  expect broken_by(:manager, db => db.holds.remove("first")).contains("a block holds")
  expect broken_by(:manager, db => db.holds.put("stray", Hold { ..hold(), date: march(20) }))
    .contains("a block holds")
  expect broken_by(:manager, db => db.blocks.put("lee", released)).contains("a block holds")
  expect broken_by(:manager, db => force_stay(edit db, 2, :block("lee"), "lee"))
    .contains("a block holds")
}

// With so few rows to choose from, generated edits often meet.
type Pick = Int where 0 <= it <= 1
data Place { block: Pick, room_type: Pick, night: Pick }

type BlockEdit =
  | put_hold(Pick, Place)
  | remove_hold(Pick)
  | put_night(Pick, Place)
  | remove_night(Pick)
  | put_block(Place, rooms: Pick, is_released: Bool)
  | remove_block(Pick)

fn Place.hold(self) -> Hold {
  Hold {
    block_id: ["lee", "kim"][@block],
    room_type: ["double", "suite"][@room_type],
    date: march(12 + @night),
  }
}

fn apply(edit db: State, step: BlockEdit) {
  match step {
    :put_hold(id, place) => db.holds.put(["first", "second"][id], place.hold())
    :remove_hold(id) => db.holds.remove(["first", "second"][id])
    :put_night(number, place) => {
      Hold { block_id, room_type, date } = place.hold()
      db.nights.put((number, march(12)), Night {
        date,
        room_type,
        stock: :block(block_id),
        price: 80,
      })
    }
    :remove_night(number) => db.nights.remove((number, march(12)))
    :put_block(place, rooms, is_released) => {
      Hold { block_id, room_type, date } = place.hold()
      allotments = Map.of([room_type], id => (Text(id), Allotment { rooms: rooms + 1, rate: 80 }))
      dates = Dates { arrival: date, departure: march(date.day + 1) }
      db.blocks.put(block_id, Block { ..wedding(1), dates, allotments, is_released })
    }
    :remove_block(id) => db.blocks.remove(["lee", "kim"][id])
  }
}

fn adds_up_by_recount(db: State) -> Bool {
  for i in 0..8 {
    room = Place { block: i % 2, room_type: i / 2 % 2, night: i / 4 }.hold()
    held = db.holds.all().values().count(it => it == room)
    booked = db.nights.all().values().count(it => {
      it.stock == :block(room.block_id) and it.room_type == room.room_type and it.date == room.date
    })

    block = db.blocks.get(room.block_id) else wedding(0)
    promised = if block.dates.arrival == room.date {
      block.allotments.get(room.room_type)?.rooms else 0
    } else {
      0
    }

    is_right = if block.is_released {
      held == 0 and booked <= promised
    } else {
      held + booked == promised
    }

    if not is_right { return false }
  }

  true
}

type BlockEdits = List<BlockEdit> where it.size <= 3

test "checking the rows that changed finds just what a recount of every block does" (
  steps: BlockEdits,
) {
  // The party has booked one of its block's two rooms.
  var before = sample_state()
  before.blocks.put("lee", wedding(2))
  force_stay(edit before, 1, :block("lee"), "lee")

  var after = copy before
  for step in steps { apply(edit after, step) }
  expect blocks_add_up(before, after) == adds_up_by_recount(after)

  // When the server starts on rows that another release saved, every row counts as changed.
  expect blocks_add_up(State {}, after) == adds_up_by_recount(after)
}

fn book_from_block(edit db: State, party: Text?) {
  db.holds.remove("first")
  force_stay(edit db, 2, :block("lee"), party)
}

test "only its party books from a block, and only before the deadline" {
  expect broken_by(:clerk, 4, db => book_from_block(edit db, "lee")) == ""
  expect broken_by(:clerk, 5, db => book_from_block(edit db, "lee")).contains("only its party")
  expect broken_by(:clerk, 4, db => book_from_block(edit db, none)).contains("only its party")
}

test "a date is only added to a stay that meets its minimum, unless it's tonight or from a block" {
  (day, is_from_block) = each((11, false), (12, false), (4, true))
  rule = broken_by(:manager, day, db => {
    db.seasons.put("spring", season(12, 12))
    if is_from_block { book_from_block(edit db, "lee") } else { force_stay(edit db, 2) }
  })

  expect if is_from_block or day == 12 { rule == "" } else { rule.contains("its minimum") }
}

test "only a stay that comes back for its own wedding's night is let off a minimum" {
  (number, party, wedding_day) =
    each((9, "lee", 12), (9, "lee", 13), (9, "kim", 12), (2, "lee", 12))
  var before = sample_state()
  before.seasons.put("spring", season(12, 12))
  before.holds.remove("first")
  for (id, day) in [("lee", wedding_day), ("kim", 20)] {
    dates = Dates { arrival: march(day), departure: march(day + 1) }
    before.blocks.put(id, Block { ..wedding(1), dates, is_released: true })
  }

  _ = before.stays.update(9, stay => { stay.party = party })
  rule = broken_in(before, :clerk, 6, db => force_stay(edit db, number, party: party))
  is_let_off = number == 9 and party == "lee" and wedding_day == 12
  expect if is_let_off { rule == "" } else { rule.contains("its minimum") }
}

test "an agreed price doesn't change, and nor does its currency" {
  expect broken_by(:manager, db => put_night(edit db, 1, :general, 130)).contains("keeps its price")
  expect broken_by(:manager, db => { db.hotel.currency = :eur }).contains("currency")
}

fn move_to_suite(edit db: State, moves_stay: Bool = true, moves_night: Bool = true) {
  db.room_types.put("suite", RoomType { ..double, name: "Suite", price: 250 })
  if moves_stay {
    _ = db.stays.update(1, stay => { stay.room_type = "suite" })
  }

  if moves_night {
    db.nights.put((1, march(12)), Night {
      date: march(12),
      room_type: "suite",
      stock: :general,
      price: 250,
    })
  }

  note(edit db, 1)
}

test "a stay and its nights from tonight move to another room type together" {
  expect broken_by(:manager, 12, db => move_to_suite(edit db)) == ""
  expect broken_by(:manager, 12, db => move_to_suite(edit db, moves_stay: false))
    .contains("keeps its price")
  expect broken_by(:manager, 12, db => move_to_suite(edit db, moves_night: false))
    .contains("in its room type")
  expect broken_by(:manager, 13, db => move_to_suite(edit db, moves_night: false))
    .contains("of its last night")

  in_the_wrong_room = broken_by(:manager, db => {
    force_stay(edit db, 2)
    _ = db.stays.update(2, stay => { stay.room_type = "suite" })
  })

  expect in_the_wrong_room.contains("in its room type")
}

test "a stay doesn't join a party later" {
  expect broken_by(:manager, db => force_stay(edit db, 1, party: "lee")).contains("keeps its party")
}

test "a canceled stay only comes back with its nights, their prices and their wording" {
  expect broken_by(:clerk, db => force_stay(edit db, 9)) == ""
  rule = broken_by(:manager, db => {
    force_stay(edit db, 9)
    match each(0..3) {
      0 => _ = db.nights.update((9, march(12)), night => { night.price = 130 })
      1 => _ = db.nights.update((9, march(12)), night => { night.wording.season_name = "Spring" })
      else => _ = db.stays.update(9, stay => { stay.dates.departure = march(14) })
    }
  })

  expect rule.contains("comes back as it was")
}

test "a stay isn't canceled without keeping its nights, and those aren't altered later" {
  expect broken_by(:clerk, db => force_cancel(edit db, 1)) == ""
  key = (each(1, 9), march(12))
  rule = broken_by(:manager, db => {
    force_cancel(edit db, 1)
    match each(0..3) {
      0 => db.canceled_nights.remove(key)
      1 => _ = db.canceled_nights.update(key, night => { night.price = 1 })
      else => _ = db.canceled_nights.update(key, night => { night.wording.is_weekend = true })
    }
  })

  expect rule.contains("kept as they were")
}

test "a night that has passed isn't booked" {
  expect broken_by(:clerk, 12, db => force_stay(edit db, 2)) == ""
  expect broken_by(:clerk, 13, db => force_stay(edit db, 2)).contains("has passed")
}

// At noon in UTC, it's still the night before in Honolulu.
test "a new time zone brings back no booked night" {
  day = each(12, 13, 14)
  rule = broken_by(:manager, day, db => { db.hotel.zone = "Pacific/Honolulu" })
  expect if day == 13 { rule.contains("brings back") } else { rule == "" }
}

test "a stay has a room on each of its nights, and none once it's canceled" {
  edit_stay = each(true, false)
  rule = broken_by(:clerk, db => {
    if edit_stay {
      stays.keep_nights(edit db, 1, one_night())
      _ = db.stays.update(1, stay => { stay.is_canceled = true })
    } else {
      db.nights.remove((1, march(12)))
    }

    note(edit db, 1)
  })

  expect rule.contains("just its nights")
}

test "a block isn't removed from under a member of its party" {
  rule = broken_by(:manager, db => {
    force_stay(edit db, 2, party: "lee")
    db.holds.remove("first")
    db.blocks.remove("lee")
  })

  expect rule.contains("isn't removed")
}

test "a room type isn't removed from under a stay, even a canceled one" {
  rule = broken_by(:manager, db => {
    release(edit db)
    db.blocks.remove("lee")
    force_cancel(edit db, 1)
    db.room_types.remove("double")
  })

  expect rule.contains("isn't removed")
}

test "the history can't be skipped, forged or erased" {
  guest = Private("desk", Guest { name: "Ida", contact: "", notes: "" })
  expect broken_by(:manager, db => db.guests.put(1, guest)).contains("is recorded")
  expect broken_by(:manager, db => note(edit db, 1, "bo")).contains("the history")
  expect broken_by(:manager, db => db.history.remove((1, "0"))).contains("the history")
}
