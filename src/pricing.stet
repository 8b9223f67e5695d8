// Decides which stock supplies each night of a stay, and at what price.
import time { Date }
import ../share/values { Price }
import ./rows { Night, Stay }
import ./state { State }

// Whether a night that's booked stays as it is when its stay becomes `changed`. A guest who moves
// to another room type has still spent the past nights in the old one.
pub fn is_unchanged(date: Date, night: Night, changed: Stay, tonight: Date) -> Bool {
  changed.wants(date) and (night.room_type == changed.room_type or date < tonight)
}

// What a stay would get if it booked this night now, or none if there's no room for it.
pub fn offer(db: State, now: Moment, stay: Stay, date: Date) -> Night? {
  claim if result is some(night) {
    night.date == date
      and night.room_type == stay.room_type
      and (night.stock is :block(_) or db.free(stay.room_type, date) >= 1)
  }

  // Nobody is turned away while a room is free.
  claim if db.free(stay.room_type, date) >= 1 { result is not none }

  // A blocked room only goes to its own party, before the deadline, and at the block's rate.
  claim if result is some(night) and night.stock is :block(id) {
    stay.party == id
      and db.blocks.row(id) is some(block)
      and now < block.deadline
      and not block.is_released
      and block.allotments.get(stay.room_type)?.rate == night.price
  }

  room_type = stay.room_type
  if stay.party is some(id) and block_rate(db, now, id, room_type, date) is some(rate) {
    return Night { date, room_type, stock: :block(id), price: rate }
  }

  room = try db.room_types.get(room_type)
  if db.free(room_type, date) < 1 { return none }
  Night { date, room_type, stock: :general, price: room.price }
}

// Returns none unless the block is open and still holds such a room.
fn block_rate(db: State, now: Moment, id: Str, room_type: Str, date: Date) -> Price? {
  block = try db.blocks.get(id)
  if not block.is_open(now) or db.held_by(id, room_type, date) < 1 { return none }
  block.allotments.get(room_type)?.rate
}
