// What booking or changing a stay does to the book, for the claims of stays.stet. None of this
// runs.
part of stays

// All that the rules ask of such a change. With this their proofs needn't follow it step by step,
// which is more than they have time for.
spec fn keeps_the_rules(was: State, db: State, now: Moment, tonight: Date) -> Bool {
  (if was.rooms_fit() { db.rooms_fit() })
    and (if was.blocks_are_held() { db.blocks_are_held() })
    and (if was.nights_match_stays() {
      db.nights_match_stays() and state.past_nights_stand(was, db, tonight)
    })
    and (if was.stays_are_in_their_rooms(tonight) { db.stays_are_in_their_rooms(tonight) })
    and state.added_dates_meet_minimums(was, db, tonight)
    and only_releases_due_blocks(was, db, now)
    and only_books_new_nights(was, db, now)
    and stays_keep_their_standing(was, db)
}

spec fn only_releases_due_blocks(was: State, db: State, now: Moment) -> Bool {
  every id: Text {
    identical(db.blocks.row(id), was.blocks.row(id))
      or (was.blocks.row(id) is some(block)
        and block.deadline <= now
        and identical(db.blocks.row(id), some(Block { ..block, is_released: true })))
  }
}

// A night that isn't as it was is from stock that its stay may use. If it replaces another, it has
// followed its stay to a new room type.
spec fn only_books_new_nights(was: State, db: State, now: Moment) -> Bool {
  every key: (Int, Date) {
    if db.nights.row(key) is some(night) and not identical(was.nights.row(key), some(night)) {
      db.stays.row(key.0) is some(stay)
        and stay.room_type == night.room_type
        and was.nights.row(key)?.room_type != night.room_type
        and if night.stock is :block(id) {
          stay.party == id and db.blocks.row(id) is some(block) and now < block.deadline
        }
    }
  }
}

spec fn stays_keep_their_standing(was: State, db: State) -> Bool {
  every number: Int {
    if was.stays.row(number) is some(saved) {
      db.stays.row(number) is some(stay)
        and stay.party == saved.party
        and (stay.is_canceled or not saved.is_canceled)
    }
  }
}
