// Moves rooms between free, blocked and booked. No other module adds or removes a hold or a night.
// A function here may fail halfway through its edits, since a mutation that fails saves nothing.
part stock_effects

import calls
import time { Date }
import server/backend { Tx }
import ../share/values { RoomCount }
import ./pricing
import ./rows { Block, Hold, Night, Stay }
import ./state { State }
import ./phrases

// A block is released in one change, which the desk waits for. This many take under half a second.
pub const max_room_nights = 15_500

// Sets aside what a block promises and its party hasn't booked, in place of what it held before.
pub fn hold_block(edit db: State, edit tx: Tx, block_id: Str, block: Block) {
  proved require block.room_nights() <= max_room_nights
  claim if succeeds { holds_for(old db, db, block_id, block, _ => true) }
  claim if succeeds and (old db).rooms_fit() { db.rooms_fit() }

  drop_holds(edit db, block_id)
  nights = block.dates.nights()
  for room_type, allotment in block.allotments {
    invariant holds_for(old db, db, block_id, block, of_type => not _rest.has(of_type))
    invariant if (old db).rooms_fit() { db.rooms_fit() }

    hold_allotment(edit db, edit tx, block_id, room_type, allotment.rooms, nights)
  }
}

fn hold_allotment(
  edit db: State,
  edit tx: Tx,
  block_id: Str,
  room_type: Str,
  rooms: RoomCount,
  nights: [Date],
) {
  proved require nights.all_distinct(date => date)
  claim if succeeds { holds_more(old db, db, block_id, room_type, rooms, nights) }
  claim if succeeds and (old db).rooms_fit() { db.rooms_fit() }

  for done, date in nights {
    invariant holds_more(old db, db, block_id, room_type, rooms, nights[..done])
    invariant if (old db).rooms_fit() { db.rooms_fit() }

    prove not nights[..done].has(date)
    unbooked = rooms - db.booked_from(block_id, room_type, date)
    hold_rooms(edit db, edit tx, Hold { block_id, room_type, date }, unbooked)
  }
}

fn hold_rooms(edit db: State, edit tx: Tx, hold: Hold, count: Int) {
  claim if succeeds { db.holds_change_by(old db, hold, max(count, 0)) }
  claim if succeeds and (old db).rooms_fit() { db.rooms_fit() }

  free = db.free(hold.room_type, hold.date)
  if free < count {
    rooms = phrases.rooms(free, db.room_name(hold.room_type))
    fail calls.invalid(
      "The hotel has {rooms} to spare on {phrases.day(hold.date)}, and this block needs {count}."
    )
  }

  for done in 0..count {
    invariant if (old db).rooms_fit() { db.rooms_fit() }
    invariant db.holds_change_by(old db, hold, done)

    db.add_hold(tx.new_id(), hold)
  }
}

pub fn drop_holds(edit db: State, block_id: Str) {
  claim every id: Text {
    if (old db).holds.row(id)?.block_id == block_id {
      db.holds.row(id) is none
    } else {
      identical(db.holds.row(id), (old db).holds.row(id))
    }
  }

  claim frees_its_rooms(old db, db, block_id)
  claim others_hold_the_same(old db, db, block_id)
  claim if (old db).rooms_fit() { db.rooms_fit() }

  ids = db.holds.all_by(it => it.block).under(block_id).keys()
  prove every id: Text {
    ids.has(id) == (db.holds.row(id) is some(hold) and hold.block_id == block_id)
  }

  for done, id in ids {
    invariant others_hold_the_same(old db, db, block_id)
    invariant every it: Text {
      if ids[..done].has(it) {
        db.holds.row(it) is none
      } else {
        identical(db.holds.row(it), (old db).holds.row(it))
      }
    }

    invariant every room_type: Text {
      every date: Date {
        db.taken(room_type, date) - db.holds_of(block_id, room_type, date).size()
          == (old db).taken(room_type, date) - (old db).holds_of(block_id, room_type, date).size()
      }
    }

    invariant if (old db).rooms_fit() { db.rooms_fit() }

    db.remove_hold(id)
  }

  proof state.no_holds_count_as_none(db, block_id)
}

// Books each night that the stay doesn't have yet.
pub fn take_nights(edit db: State, now: Moment, number: Int, stay: Stay) {
  claim if fails {
    any date: Date {
      stay.wants(date)
        and (old db).nights.row((number, date)) is none
        and not pricing.has_room(old db, now, stay, date)
    }
  }

  claim if succeeds {
    adds_missing_nights(old db, db, now, number, stay, _ => true)
  }

  claim if succeeds and (old db).blocks_are_held() { db.blocks_are_held() }
  claim if succeeds and (old db).rooms_fit() { db.rooms_fit() }

  dates = stay.dates.nights()
  for done, date in dates {
    invariant every later: Date {
      dates[..done].has(later) or has_same_rooms(old db, db, later)
    }

    invariant adds_missing_nights(old db, db, now, number, stay, it => dates[..done].has(it))
    invariant if (old db).blocks_are_held() { db.blocks_are_held() }
    invariant if (old db).rooms_fit() { db.rooms_fit() }

    prove not dates[..done].has(date)
    if not stay.wants(date) or db.nights.has((number, date)) { continue }
    night = pricing.new_night(db, now, stay, date) else fail sold_out(db, stay.room_type, date)
    prove pricing.is_priced_afresh(old db, now, stay, date, night)
    prove if pricing.has_room_waiting(old db, now, stay, date) { night.stock is :block(_) }
    take_night(edit db, number, night)
    prove every it: Date {
      dates[..done + 1].has(it) == (it == date or dates[..done].has(it))
    }
  }
}

// Books each night of a canceled stay again, as it was agreed.
pub fn take_nights_back(edit db: State, now: Moment, number: Int, stay: Stay) {
  claim if fails {
    any date: Date {
      stay.dates.has_night(date) and not pricing.has_room_again(old db, now, number, stay, date)
    }
  }

  claim if succeeds {
    adds_agreed_nights(old db, db, now, number, stay, it => stay.dates.has_night(it))
  }

  claim if succeeds and (old db).blocks_are_held() { db.blocks_are_held() }
  claim if succeeds and (old db).rooms_fit() { db.rooms_fit() }

  dates = stay.dates.nights()
  for done, date in dates {
    invariant every later: Date {
      dates[..done].has(later) or has_same_rooms(old db, db, later)
    }

    invariant adds_agreed_nights(old db, db, now, number, stay, it => dates[..done].has(it))

    prove not dates[..done].has(date)
    night = pricing.returning_night(db, now, number, stay, date)
      else fail sold_out(db, stay.room_type, date)
    prove pricing.is_booked_again(old db, now, number, stay, date, night)
    take_night(edit db, number, night)
  }
}

fn take_night(edit db: State, number: Int, night: Night) {
  proved require night.stock is :block(_) or db.free(night.room_type, night.date) >= 1
  claim (old db).nights.row((number, night.date)) is none
  claim db.nights.differs_only_at((old db).nights, (number, night.date))
  claim identical(db.nights.row((number, night.date)), some(night))
  claim every date: Date { date == night.date or has_same_rooms(old db, db, date) }
  claim if (old db).blocks_are_held() { db.blocks_are_held() }
  claim if (old db).rooms_fit() { db.rooms_fit() }

  if night.stock is :block(block_id) {
    held = db.holds.all_with_key(it => it.block, (block_id, night.room_type, night.date)).keys()
    db.remove_hold(held.first() else panic("a block's room is only given while it's held"))
  }

  db.add_night(number, night)
}

fn sold_out(db: State, room_type: Str, date: Date) -> calls.CallError {
  calls.invalid("No {db.room_name(room_type)} room is free on {phrases.day(date)}.")
}

// Gives up each night that the stay no longer needs as it is.
pub fn give_back_nights(edit db: State, edit tx: Tx, number: Int, stay: Stay) {
  claim if (old db).rooms_fit() { succeeds }
  claim if succeeds { loses_no_rooms(old db, db, tx.now) }
  claim if succeeds {
    drops_changed_nights(old db, db, db.tonight(tx.now), stay, key => key.0 == number)
  }

  claim if succeeds and (old db).blocks_are_held() { db.blocks_are_held() }
  claim if succeeds and (old db).rooms_fit() { db.rooms_fit() }

  tonight = db.tonight(tx.now)
  keys = db.nights.all().under(number).keys()
  prove every key: (Int, Date) {
    keys.has(key) == (key.0 == number and db.nights.row(key) is not none)
  }

  for done, key in keys {
    invariant loses_no_rooms(old db, db, tx.now)
    invariant drops_changed_nights(old db, db, tonight, stay, it => keys[..done].has(it))
    invariant if (old db).blocks_are_held() { db.blocks_are_held() }
    invariant if (old db).rooms_fit() { db.rooms_fit() }

    night = db.nights.get(key) else continue
    if pricing.is_unchanged(key.1, night, stay, tonight) { continue }
    give_back_night(edit db, edit tx, key, night)
  }
}

// A room goes back to the block that supplied it. If that has been released, it's simply free.
fn give_back_night(edit db: State, edit tx: Tx, key: (Int, Date), night: Night) {
  proved require identical(db.nights.row(key), some(night))
  claim if (old db).rooms_fit() { succeeds }
  claim if succeeds { loses_no_rooms(old db, db, tx.now) }
  claim if succeeds and (old db).blocks_are_held() { db.blocks_are_held() }
  claim if succeeds and (old db).rooms_fit() { db.rooms_fit() }

  db.remove_night(key)
  :block(block_id) = night.stock else return
  if db.blocks.get(block_id)?.is_released == false {
    hold_rooms(edit db, edit tx, Hold { block_id, room_type: night.room_type, date: night.date }, 1)
  }
}
