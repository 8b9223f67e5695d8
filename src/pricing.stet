// Decides which stock supplies each night of a stay, and at what price.
import time { Date }
import ../share/values { Price }
import ./rows { Night, Stay }
import ./state { State }

// What a stay would get if it booked this night now, or none if there's no room for it.
pub fn offer(db: State, now: Moment, stay: Stay, date: Date) -> Night? {
  room_type = stay.room_type
  if stay.party is some(id) and block_rate(db, now, id, room_type, date) is some(rate) {
    return Night { date, room_type, stock: :block(id), price: rate }
  }

  room = try db.room_types.get(room_type)
  if db.free(room_type, date) < 1 { return none }
  Night { date, room_type, stock: :general, price: room.price }
}

// Returns none unless the block is open and still holds such a room.
fn block_rate(db: State, now: Moment, id: Str, room_type: Str, date: Date) -> Price? {
  block = try db.blocks.get(id)
  if not block.is_open(now) or db.held_by(id, room_type, date) < 1 { return none }
  block.allotments.get(room_type)?.rate
}
