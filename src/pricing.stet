// Decides which stock supplies each night of a stay, and at what price.
import time { Date }
import ../share/values { Price }
import ./rows { Night, Stay }
import ./state { GeneralPrice, State }

// Whether a night that's booked stays as it is when its stay becomes `changed`. A guest who moves
// to another room type has still spent the past nights in the old one.
pub fn is_unchanged(date: Date, night: Night, changed: Stay, tonight: Date) -> Bool {
  changed.wants(date) and (night.room_type == changed.room_type or date < tonight)
}

// What a stay would get if it booked this night now, or none if there's no room for it.
pub fn new_night(db: State, now: Moment, stay: Stay, date: Date) -> Night? {
  claim if result is some(night) {
    night.date == date
      and night.room_type == stay.room_type
      and (night.stock is :block(_) or db.free(stay.room_type, date) >= 1)
  }

  // A guest is turned away just when no room is free and none is waiting for them.
  claim (result is none) == not has_room(db, now, stay, date)

  // They get a room that's waiting for them, and never one from general stock in its place.
  claim if result is some(night) {
    (night.stock is :block(_)) == has_room_waiting(db, now, stay, date)
  }

  // A night from general stock has that night's general price.
  claim if result is some(night) and night.stock is :general { has_general_price(db, night) }

  // A blocked room only goes to its own party, before the deadline, and at the block's rate.
  claim if result is some(night) and night.stock is :block(id) {
    stay.party == id
      and db.blocks.row(id) is some(block)
      and now < block.deadline
      and not block.is_released
      and block.allotments.get(stay.room_type)?.rate == night.price
  }

  room_type = stay.room_type
  if stay.party is some(id) and block_rate(db, now, id, room_type, date) is some(rate) {
    return Night { date, room_type, stock: :block(id), price: rate }
  }

  GeneralPrice { price, wording } = try db.general_price(room_type, date)
  if db.free(room_type, date) < 1 { return none }
  Night { date, room_type, stock: :general, price, wording }
}

// What a canceled stay would get if it took this night back now, or none if there's no room for it.
// If its block has no room for it any more, it gets a free one, and still at the agreed price.
pub fn returning_night(db: State, now: Moment, number: Int, stay: Stay, date: Date) -> Night? {
  claim if result is some(night) {
    is_booked_again(db, now, number, stay, date, night)
      and (night.stock is :block(_) or db.free(stay.room_type, date) >= 1)
  }

  claim (result is none) == not has_room_again(db, now, number, stay, date)

  Night { stock, price, wording, .. } = try db.canceled_nights.get((number, date))
  room_type = stay.room_type
  if stay.party is some(id)
      and stock == :block(id)
      and block_rate(db, now, id, room_type, date) is not none {
    return Night { date, room_type, stock, price, wording }
  }

  if db.free(room_type, date) < 1 { return none }
  Night { date, room_type, stock: :general, price, wording }
}

pub spec fn has_room(db: State, now: Moment, stay: Stay, date: Date) -> Bool {
  db.on_sale(stay.room_type, date) >= 1 or has_room_waiting(db, now, stay, date)
}

// Whether the stay's party has a block that's still open, and that holds such a room that night.
pub spec fn has_room_waiting(db: State, now: Moment, stay: Stay, date: Date) -> Bool {
  stay.party is some(id)
    and db.blocks.row(id) is some(block)
    and now < block.deadline
    and not block.is_released
    and block.allotments.has(stay.room_type)
    and db.holds_of(id, stay.room_type, date).size() >= 1
}

// A night of the stay's room type, at today's price for its stock.
pub spec fn is_priced_afresh(db: State, now: Moment, stay: Stay, date: Date, night: Night) -> Bool {
  night.date == date and night.room_type == stay.room_type and match night.stock {
    :general => has_general_price(db, night)
    :block(id) => stay.party == id
      and db.blocks.row(id) is some(block)
      and now < block.deadline
      and not block.is_released
      and block.allotments.get(stay.room_type)?.rate == night.price
  }
}

// The proofs about stays only pass this along, so `opaque` spares them the search through seasons.
spec fn has_general_price(db: State, night: Night) -> Bool {
  opaque

  db.general_price(night.room_type, night.date) is some(general)
    and general.price == night.price
    and general.wording == night.wording
}

pub spec fn has_room_again(db: State, now: Moment, number: Int, stay: Stay, date: Date) -> Bool {
  db.canceled_nights.row((number, date)) is some(agreed)
    and (db.on_sale(stay.room_type, date) >= 1 or fits_its_block(db, now, stay, date, agreed))
}

// The night has its agreed price and wording. It's from a block just if it was, and still fits.
pub spec fn is_booked_again(
  db: State,
  now: Moment,
  number: Int,
  stay: Stay,
  date: Date,
  night: Night,
) -> Bool {
  db.canceled_nights.row((number, date)) is some(agreed)
    and night.date == date
    and night.room_type == stay.room_type
    and night.price == agreed.price
    and night.wording == agreed.wording
    and night.stock
      == if fits_its_block(db, now, stay, date, agreed) { agreed.stock } else { :general }
}

pub spec fn fits_its_block(db: State, now: Moment, stay: Stay, date: Date, agreed: Night) -> Bool {
  agreed.stock is :block(id) and stay.party == id and has_room_waiting(db, now, stay, date)
}

// Returns none unless the block is open and still holds such a room.
fn block_rate(db: State, now: Moment, id: Str, room_type: Str, date: Date) -> Price? {
  block = try db.blocks.get(id)
  if not block.is_open(now) or db.held_by(id, room_type, date) < 1 { return none }
  block.allotments.get(room_type)?.rate
}
