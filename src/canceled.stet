// Canceling a stay, and bringing it back with the nights that were kept.
part of stays

export mutation cancel(_: User, edit db: State, edit tx: Tx, seen: Seen<Booking>) {
  claim if succeeds { db.stays.row(seen.value.number)?.is_canceled == true }
  claim if succeeds { state.cancels_just(old db, db, seen.value.number) }

  number = seen.value.number
  saved = stay_as_seen(db, seen)
  if saved.dates.arrival < db.tonight(tx.now) {
    fail calls.invalid("That stay has begun, so it can't be canceled. Shorten it instead.")
  }

  keep_nights(edit db, number, saved.dates)
  save(edit db, edit tx, number, Stay { ..saved, is_canceled: true }, :canceled)
}

// Copies the nights of a stay that's about to give them up.
pub fn keep_nights(edit db: State, number: Int, dates: Dates) {
  claim copies_nights(old db, db, number, it => dates.has_night(it))

  nights = dates.nights()
  for done, date in nights {
    invariant copies_nights(old db, db, number, it => nights[..done].has(it))

    night = db.nights.get((number, date)) else panic("a stay has a room on each of its nights")
    db.canceled_nights.put((number, date), night)
  }
}

export mutation bring_back(
  _: User,
  edit db: State,
  edit tx: Tx,
  seen: Seen<Booking>,
  quoted: Seen<List<Item>>,
) {
  claim if succeeds { brings_back_just(old db, db, seen.value.number) }
  claim if succeeds { keeps_the_rules(old db, db, tx.now, db.tonight(tx.now)) }
  claim if succeeds { state.only_adds_history(old db, db, tx.user_id) }

  number = seen.value.number
  stay = returning_stay(db, number, db.tonight(tx.now))
  check_as_seen(db, seen)
  deadlines.catch_up(edit db, tx.now)
  restore(edit db, edit tx, number, stay)
  check_as_quoted(db, number, quoted)
}

// The stay as it would be if it came back. Whether there are rooms for it is left to the caller.
pub fn returning_stay(db: State, number: Int, tonight: Date) -> Stay {
  claim succeeds
    == (db.stays.row(number) is some(stay)
      and stay.is_canceled
      and stay.dates.arrival >= tonight
      and every date: Date {
        if stay.dates.has_night(date) {
          db.canceled_nights.row((number, date))?.room_type == stay.room_type
        }
      })

  claim if succeeds {
    db.stays.row(number) is some(stay) and identical(result, Stay { ..stay, is_canceled: false })
  }

  saved = access.stay(db, number)
  if not saved.is_canceled {
    fail calls.invalid("That stay isn't canceled. Someone may have just brought it back.")
  }

  for date in saved.dates.nights() {
    agreed = db.canceled_nights.get((number, date))
      else fail calls.invalid("Its prices weren't kept when it was canceled.")

    // A guest who had moved can only have been canceled if the server's clock was put back.
    if agreed.room_type != saved.room_type {
      fail calls.invalid("Its nights were in more than one room type.")
    }
  }

  if saved.dates.arrival < tonight { fail calls.invalid("Its first night has already passed.") }
  Stay { ..saved, is_canceled: false }
}

fn restore(edit db: State, edit tx: Tx, number: Int, stay: Stay) {
  proved require not stay.is_canceled
  proved require identical(db.stays.row(number), some(Stay { ..stay, is_canceled: true }))

  // It's only refused for a night that has no room for it, or has a minimum that it doesn't meet.
  claim if fails {
    any date: Date {
      stay.dates.has_night(date)
        and (not pricing.has_room_again(old db, tx.now, number, stay, date)
          or is_too_short_to_return(old db, tx.now, number, stay, date))
    }
  }

  // A guest who only has their wedding's nights is never turned away while there's a room.
  claim if fails and is_within_its_wedding(old db, stay) {
    any date: Date {
      stay.dates.has_night(date) and not pricing.has_room_again(old db, tx.now, number, stay, date)
    }
  }

  claim if succeeds { has_its_nights_again(old db, db, tx.now, number, stay) }
  claim if succeeds {
    state.added_dates_meet_minimums(old db, db, db.tonight(tx.now))
  }

  claim every key: (Int, Date) {
    key.0 == number or identical(db.canceled_nights.row(key), (old db).canceled_nights.row(key))
  }

  claim if succeeds { only_books_new_nights(old db, db, tx.now) }
  claim if succeeds { state.only_adds_history(old db, db, tx.user_id) }
  claim if succeeds {
    db.stays.differs_only_at((old db).stays, number) and db.stays.row(number) == stay
  }

  claim if succeeds and (old db).rooms_fit() { db.rooms_fit() }
  claim if succeeds and (old db).blocks_are_held() { db.blocks_are_held() }
  claim if succeeds and (old db).nights_match_stays() { db.nights_match_stays() }

  stock.take_nights_back(edit db, tx.now, number, stay)
  minimums.check(db, db.tonight(tx.now), number, stay, :bringing_back)
  db.stays.put(number, stay)
  _ = db.canceled_nights.remove_range(:under(number))
  history.record(edit db, edit tx, number, stay, :brought_back)
}
