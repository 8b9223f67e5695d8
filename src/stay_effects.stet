// What booking, changing, canceling or bringing back a stay does to the book, for their claims.
// None of this runs.
part of stays

// All that the rules ask of such a change. With this their proofs needn't follow it step by step,
// which is more than they have time for.
spec fn keeps_the_rules(was: State, db: State, now: Moment, tonight: Date) -> Bool {
  (if was.rooms_fit() { db.rooms_fit() })
    and (if was.blocks_are_held() { db.blocks_are_held() })
    and (if was.nights_match_stays() {
      db.nights_match_stays() and state.past_nights_stand(was, db, tonight)
    })
    and (if was.stays_are_in_their_rooms(tonight) { db.stays_are_in_their_rooms(tonight) })
    and state.added_dates_meet_minimums(was, db, tonight)
    and only_releases_due_blocks(was, db, now)
    and only_books_new_nights(was, db, now)
    and stays_keep_their_party(was, db)
}

spec fn only_releases_due_blocks(was: State, db: State, now: Moment) -> Bool {
  every id: Text {
    identical(db.blocks.row(id), was.blocks.row(id))
      or (was.blocks.row(id) is some(block)
        and block.deadline <= now
        and identical(db.blocks.row(id), some(Block { ..block, is_released: true })))
  }
}

// A night that isn't as it was is from stock that its stay may use. If it replaces another, it has
// followed its stay to a new room type.
spec fn only_books_new_nights(was: State, db: State, now: Moment) -> Bool {
  every key: (Int, Date) {
    if db.nights.row(key) is some(night) and not identical(was.nights.row(key), some(night)) {
      db.stays.row(key.0) is some(stay)
        and stay.room_type == night.room_type
        and was.nights.row(key)?.room_type != night.room_type
        and if night.stock is :block(id) {
          stay.party == id and db.blocks.row(id) is some(block) and now < block.deadline
        }
    }
  }
}

spec fn stays_keep_their_party(was: State, db: State) -> Bool {
  every number: Int {
    if was.stays.row(number) is some(saved) {
      db.stays.row(number) is some(stay) and stay.party == saved.party
    }
  }
}

// ## Booking and changing

spec fn cancels_and_brings_back_nothing(was: State, db: State) -> Bool {
  identical(db.canceled_nights, was.canceled_nights) and every number: Int {
    if was.stays.row(number) is some(saved) {
      db.stays.row(number) is some(stay)
        and if saved.is_canceled { identical(stay, saved) } else { not stay.is_canceled }
    }
  }
}

spec fn is_as_requested(stay: Stay, request: Request, tonight: Date) -> Bool {
  not stay.is_canceled
    and stay.dates.arrival == request.arrival
    and stay.dates.departure == request.departure
    and (stay.room_type == request.room_type or request.departure == tonight)
}

// The stay keeps each night that it still wants, if that has passed or is in the right room type.
// The others that it wants are booked at today's prices, and from its party's block wherever a room
// was waiting there. No other stay's night changes.
spec fn has_nights_for(
  was: State,
  db: State,
  now: Moment,
  tonight: Date,
  number: Int,
  stay: Stay,
) -> Bool {
  every key: (Int, Date) {
    if key.0 != number {
      identical(db.nights.row(key), was.nights.row(key))
    } else if not stay.wants(key.1) {
      db.nights.row(key) is none
    } else if was.nights.row(key) is some(agreed)
        and (agreed.room_type == stay.room_type or key.1 < tonight) {
      identical(db.nights.row(key), was.nights.row(key))
    } else {
      db.nights.row(key) is some(night)
        and pricing.is_priced_afresh(db, now, stay, key.1, night)
        and if pricing.has_room_waiting(was, now, stay, key.1) { night.stock is :block(_) }
    }
  }
}

// The date is new to the stay, is after tonight, and would come from general stock in a season
// whose minimum is longer than the whole stay. Only the proof of `save` has to look inside, so
// `opaque` spares those of its callers the search through seasons.
spec fn is_too_short_for(was: State, now: Moment, number: Int, stay: Stay, date: Date) -> Bool {
  opaque

  was.nights.row((number, date)) is none
    and date > was.tonight(now)
    and not pricing.has_room_waiting(was, now, stay, date)
    and was.season_on(stay.room_type, date) is some(season)
    and stay.dates.night_count() < season.minimum
}

// ## Canceling and bringing back

spec fn copies_nights(was: State, db: State, number: Int, is_done: fn(Date) -> Bool) -> Bool {
  every key: (Int, Date) {
    identical(
      db.canceled_nights.row(key),
      if key.0 == number and is_done(key.1) {
        was.nights.row(key)
      } else {
        was.canceled_nights.row(key)
      },
    )
  }
}

// The stay was canceled and no longer is, so a second call for it can't succeed. It has the nights
// that were kept, and no other stay is touched.
spec fn brings_back_just(was: State, db: State, number: Int) -> Bool {
  was.stays.row(number) is some(saved)
    and saved.is_canceled
    and identical(db.stays.row(number), some(Stay { ..saved, is_canceled: false }))
    and db.stays.differs_only_at(was.stays, number)
    and identical(db.guests, was.guests)
    and every key: (Int, Date) {
      if key.0 != number {
        identical(db.nights.row(key), was.nights.row(key))
          and identical(db.canceled_nights.row(key), was.canceled_nights.row(key))
      } else if saved.dates.has_night(key.1) {
        state.is_as_agreed(db.nights.row(key), was.canceled_nights.row(key))
      }
    }
}

spec fn has_its_nights_again(was: State, db: State, now: Moment, number: Int, stay: Stay) -> Bool {
  stock.adds_agreed_nights(was, db, now, number, stay, date => stay.dates.has_night(date))
}

spec fn is_within_its_wedding(db: State, stay: Stay) -> Bool {
  stay.party is some(id)
    and db.blocks.row(id) is some(block)
    and block.dates.arrival <= stay.dates.arrival
    and stay.dates.departure <= block.dates.departure
}

// The date is after tonight and isn't one of the stay's wedding's, and would come from general
// stock in a season whose minimum is longer than the whole stay.
spec fn is_too_short_to_return(
  was: State,
  now: Moment,
  number: Int,
  stay: Stay,
  date: Date,
) -> Bool {
  date > was.tonight(now)
    and not (stay.party is some(id)
      and was.blocks.row(id) is some(block)
      and block.dates.has_night(date))
    and was.canceled_nights.row((number, date)) is some(agreed)
    and not pricing.fits_its_block(was, now, stay, date, agreed)
    and was.season_on(stay.room_type, date) is some(season)
    and stay.dates.night_count() < season.minimum
}
