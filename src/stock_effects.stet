// What the functions of stock.stet do to the book, for their claims. None of this runs.
part of stock

// Of the room types that are done, the block holds what it promises and its party hasn't booked.
// Other blocks hold what they did.
spec fn holds_for(
  was: State,
  db: State,
  block_id: Text,
  block: Block,
  is_done: fn(Text) -> Bool,
) -> Bool {
  every id: Text {
    every room_type: Text {
      every date: Date {
        db.holds_of(id, room_type, date).size()
          == if id != block_id {
            was.holds_of(id, room_type, date).size()
          } else if is_done(room_type) {
            max(
              0,
              state.promised_by(block, room_type, date)
                - was.nights_from(id, room_type, date).size(),
            )
          } else {
            0
          }
      }
    }
  }
}

spec fn holds_more(
  was: State,
  db: State,
  block_id: Text,
  of_type: Text,
  rooms: Int,
  nights: [Date],
) -> Bool {
  every id: Text {
    every room_type: Text {
      every date: Date {
        db.holds_of(id, room_type, date).size()
          == was.holds_of(id, room_type, date).size()
            + (if id == block_id and room_type == of_type and nights.has(date) {
              max(0, rooms - was.nights_from(id, room_type, date).size())
            } else {
              0
            })
      }
    }
  }
}

// The block holds nothing, and each room that it held is free.
pub spec fn frees_its_rooms(was: State, db: State, block_id: Text) -> Bool {
  every room_type: Text {
    every date: Date {
      db.holds_of(block_id, room_type, date).size() == 0
        and db.on_sale(room_type, date)
          == was.on_sale(room_type, date) + was.holds_of(block_id, room_type, date).size()
    }
  }
}

spec fn others_hold_the_same(was: State, db: State, block_id: Text) -> Bool {
  every id: Text {
    every room_type: Text {
      every date: Date {
        id == block_id
          or db.holds_of(id, room_type, date).size() == was.holds_of(id, room_type, date).size()
      }
    }
  }
}

spec fn has_same_rooms(was: State, db: State, date: Date) -> Bool {
  every room_type: Text { db.on_sale(room_type, date) == was.on_sale(room_type, date) }
    and every id: Text {
      every room_type: Text {
        db.holds_of(id, room_type, date).size() == was.holds_of(id, room_type, date).size()
      }
    }
}

// Each night has as many free rooms as it had, and so does each block whose deadline is ahead.
pub spec fn loses_no_rooms(was: State, db: State, now: Moment) -> Bool {
  every room_type: Text {
    every date: Date { db.on_sale(room_type, date) >= was.on_sale(room_type, date) }
  }
    and every id: Text {
      every room_type: Text {
        every date: Date {
          if was.blocks.row(id) is some(block) and now < block.deadline {
            db.holds_of(id, room_type, date).size() >= was.holds_of(id, room_type, date).size()
          }
        }
      }
    }
}

// Of the nights that are done, each that the stay wanted and lacked is now booked. The rest are as
// they were.
spec fn adds_missing_nights(
  was: State,
  db: State,
  now: Moment,
  number: Int,
  stay: Stay,
  is_done: fn(Date) -> Bool,
) -> Bool {
  every key: (Int, Date) {
    if key.0 == number and is_done(key.1) and stay.wants(key.1) and was.nights.row(key) is none {
      db.nights.row(key) is some(night)
        and pricing.is_priced_afresh(was, now, stay, key.1, night)
        and if pricing.has_room_waiting(was, now, stay, key.1) { night.stock is :block(_) }
    } else {
      identical(db.nights.row(key), was.nights.row(key))
    }
  }
}

// Each of the stay's nights that's done is booked as it was agreed. The rest are as they were.
pub spec fn adds_agreed_nights(
  was: State,
  db: State,
  now: Moment,
  number: Int,
  stay: Stay,
  is_done: fn(Date) -> Bool,
) -> Bool {
  every key: (Int, Date) {
    if key.0 == number and is_done(key.1) {
      was.nights.row(key) is none
        and db.nights.row(key) is some(night)
        and pricing.is_booked_again(was, now, number, stay, key.1, night)
    } else {
      identical(db.nights.row(key), was.nights.row(key))
    }
  }
}

spec fn drops_changed_nights(
  was: State,
  db: State,
  tonight: Date,
  stay: Stay,
  is_done: fn((Int, Date)) -> Bool,
) -> Bool {
  every key: (Int, Date) {
    if is_done(key)
        and was.nights.row(key) is some(night)
        and not pricing.is_unchanged(key.1, night, stay, tonight) {
      db.nights.row(key) is none
    } else {
      identical(db.nights.row(key), was.nights.row(key))
    }
  }
}
