// How the manager sets rooms aside for a wedding.
import calls { Edit, Seen }
import time { Date, TimeOfDay }
import server/backend { Now, Staff, Tx, User }
import ../share/dates { Dates }
import ../share/values { Line, Name, Price, RoomCount }
import ./access
import ./deadlines
import ./hotel_clock
import ./rows { Allotment, Block }
import ./state { State }
import ./stock
import ./phrases

const max_nights = 31

// What the screens say of a block wherever it appears.
pub data BlockHead { key id: Text, name: Text, dates: Dates, deadline: Moment, is_open: Bool }

pub fn BlockHead.new(id: Str, block: Block, now: Moment) -> BlockHead {
  Block { name, dates, deadline, .. } = block
  BlockHead { id, name, dates, deadline, is_open: block.is_open(now) }
}

// Every block, in the order that their parties arrive.
pub fn heads(db: State, now: Moment) -> List<BlockHead> {
  all = db.blocks.all().map(row => BlockHead(row.key(), row.value(), now))
  all.sorted_by(block => block.dates.arrival)
}

// A block as its form has it. The deadline is on the hotel's clock.
pub data Terms {
  name: Name,
  note: Line = "",
  arrival: Date,
  departure: Date,
  deadline_date: Date,
  deadline_time: TimeOfDay = TimeOfDay { hour: 18, minute: 0, second: 0, ms: 0 },
  lines: List<TermsLine>,
}

// The form has a line for every room type, with 0 rooms for those that the block leaves alone.
pub data TermsLine { key room_type: Text, rooms: RoomCount, rate: Price }

fn lines_of(db: State, allotments: Map<Text, Allotment>) -> List<TermsLine> {
  db.room_types.all().map(row => {
    allotment = allotments.get(row.key()) else Allotment { rooms: 0, rate: row.value().price }
    TermsLine { room_type: row.key(), rooms: allotment.rooms, rate: allotment.rate }
  })
}

pub fn terms_of(db: State, block: Block) -> Terms {
  deadline = hotel_clock.local_time(db.hotel.zone, block.deadline)
  Terms {
    name: block.name,
    note: block.note,
    arrival: block.dates.arrival,
    departure: block.dates.departure,
    deadline_date: deadline.date,
    deadline_time: TimeOfDay { ..deadline.time, second: 0, ms: 0 },
    lines: lines_of(db, block.allotments),
  }
}

// The weddings that a guest could still come for.
export query upcoming(_: User, db: State, now: Now) -> List<BlockHead> {
  tonight = db.tonight(now)
  heads(db, now).filter(block => block.dates.departure > tonight)
}

export query blank_lines(_: Staff, db: State) -> List<TermsLine> { lines_of(db, Map()) }

export query terms(_: Staff, db: State, id: Text) -> Terms { terms_of(db, access.block(db, id)) }

export mutation add(_: Staff, edit db: State, edit tx: Tx, typed: Terms) -> Text {
  set_aside(edit db, edit tx, typed)
}

pub fn set_aside(edit db: State, edit tx: Tx, typed: Terms) -> Text {
  // No block that's still to reach its deadline goes past it.
  claim if succeeds {
    every id: Text {
      if (old db).blocks.row(id) is some(was) and tx.now < was.deadline {
        db.blocks.row(id) is some(block) and tx.now < block.deadline
      }
    }
  }

  id = tx.new_id()
  block = block_from(db, typed, tx.now)
  save(edit db, edit tx, id, block)
  id
}

// A block that has been released holds its rooms again, since the new deadline has to be ahead.
export mutation update(
  _: Staff,
  edit db: State,
  edit tx: Tx,
  id: Text,
  change: Edit<Terms>,
) -> Terms {
  block = block_from(db, change.over(terms_of(db, access.block(db, id))), tx.now)
  save(edit db, edit tx, id, block)
  terms_of(db, block)
}

// Brings the deadline forward to now.
export mutation release(_: Staff, edit db: State, edit tx: Tx, seen: Seen<BlockHead>) {
  claim if succeeds { db.blocks.row(seen.value.id)?.is_released == true }
  claim if succeeds { stock.frees_its_rooms(old db, db, seen.value.id) }

  id = seen.value.id
  block = access.block(db, id)
  if not block.is_open(tx.now) { fail calls.invalid("That block has already been released.") }
  seen.check_unchanged(BlockHead(id, block, tx.now))
  stock.drop_holds(edit db, id)
  db.blocks.put(id, Block { ..block, deadline: tx.now, is_released: true })
}

export mutation delete(_: Staff, edit db: State, edit tx: Tx, seen: Seen<BlockHead>) {
  claim if succeeds { stock.frees_its_rooms(old db, db, seen.value.id) }

  id = seen.value.id
  seen.check_unchanged(BlockHead(id, access.block(db, id), tx.now))
  if db.uses_block(id) {
    fail calls.invalid(
      "Guests have booked for this wedding, so its block can't be deleted. Release it instead."
    )
  }

  prove every room_type: Text {
    every date: Date {
      if db.nights_match_stays() { db.nights_from(id, room_type, date).size() == 0 }
    }
  } by {
    state.booked_has_a_row(db, id, room_type, date)
  }

  stock.drop_holds(edit db, id)
  db.blocks.remove(id)
}

fn save(edit db: State, edit tx: Tx, id: Str, block: Block) {
  proved require not block.is_released
  claim if succeeds and (old db).rooms_fit() { db.rooms_fit() }
  claim if succeeds and (old db).blocks_are_held() { db.blocks_are_held() }

  if block.room_nights() > stock.max_room_nights {
    fail calls.invalid("A block can hold up to {stock.max_room_nights.with_commas()} room nights.")
  }

  check_covers_bookings(db, id, block)
  deadlines.catch_up(edit db, tx.now)
  stock.hold_block(edit db, edit tx, id, block)
  db.blocks.put(id, block)
}

fn check_covers_bookings(db: State, id: Str, block: Block) {
  claim if succeeds {
    every room_type: Text {
      every date: Date {
        db.nights_from(id, room_type, date).size() <= state.promised_by(block, room_type, date)
      }
    }
  }

  nights = db.nights.all_by(it => it.block).under(id).values()
  prove every key: (Int, Date) {
    if db.nights.row(key) is some(night) and night.stock == :block(id) { nights.has(night) }
  }

  prove every room_type: Text {
    every date: Date {
      if db.nights_from(id, room_type, date).size() > 0 {
        any night in nights { night.room_type == room_type and night.date == date }
      }
    }
  } by {
    state.booked_has_a_row(db, id, room_type, date)
  }

  for done, night in nights {
    invariant every it in nights[..done] {
      db.nights_from(id, it.room_type, it.date).size()
        <= state.promised_by(block, it.room_type, it.date)
    }

    booked = db.booked_from(id, night.room_type, night.date)
    if booked > block.promised(night.room_type, night.date) {
      rooms = phrases.rooms(booked, db.room_name(night.room_type))
      fail calls.invalid(
        "The party has already booked {rooms} from this block on {phrases.day(night.date)}."
      )
    }
  }
}

fn block_from(db: State, typed: Terms, now: Moment) -> Block {
  Terms { name, note, arrival, departure, deadline_date, deadline_time, lines } = typed
  if departure <= arrival {
    fail calls.invalid("The departure has to be after the arrival.", field: "departure")
  }

  dates = Dates { arrival, departure }
  if dates.night_count() > max_nights {
    fail calls.invalid("A block can be up to {max_nights} nights long.", field: "departure")
  }

  deadline = hotel_clock.moment_at(db.hotel.zone, deadline_date, deadline_time)
  if deadline <= now {
    fail calls.invalid("That deadline has already passed.", field: "deadline_date")
  }

  if deadline_date > arrival {
    fail calls.invalid("The deadline can't be after the day of arrival.", field: "deadline_date")
  }

  Block { name, note, dates, deadline, allotments: allotments_from(db, lines) }
}

fn allotments_from(db: State, lines: [TermsLine]) -> Map<Text, Allotment> {
  var allotments = Map<Text, Allotment>()
  for line in lines {
    if line.rooms == 0 { continue }
    room = access.room_type(db, line.room_type)
    if allotments.has(line.room_type) { fail calls.invalid("{room.name} is listed twice.") }
    allotments[line.room_type] = Allotment { rooms: line.rooms, rate: line.rate }
  }

  if allotments.is_empty() { fail calls.invalid("Set aside at least one room.") }
  allotments
}
