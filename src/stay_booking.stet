// Booking a stay, and changing its dates or its room type.
part of stays

const first_number = 1001

// What the clerk asks for.
pub data Request { room_type: Text, arrival: Date, departure: Date }

// Returns the new stay's number.
export mutation book(
  _: User,
  edit db: State,
  edit tx: Tx,
  request: Request,
  party: Text?,
  quoted: Seen<List<Item>>,
  details: GuestDetails,
) -> Int {
  claim if succeeds { (old db).stays.row(result) is none }
  claim if succeeds {
    db.stays.row(result) is some(stay)
      and is_as_requested(stay, request, db.tonight(tx.now))
      and stay.party == party
  }

  claim if succeeds { keeps_the_rules(old db, db, tx.now, db.tonight(tx.now)) }
  claim if succeeds { cancels_and_brings_back_nothing(old db, db) }
  claim if succeeds { state.only_adds_history(old db, db, tx.user_id) }

  dates = stay_dates.for_booking(request.arrival, request.departure, db.tonight(tx.now))
  _ = access.room_type(db, request.room_type)
  if party is some(id) { _ = access.block(db, id) }

  number = add(edit db, edit tx, Stay { room_type: request.room_type, dates, party }, details)
  check_as_quoted(db, number, quoted)
  number
}

pub fn add(edit db: State, edit tx: Tx, stay: Stay, details: GuestDetails) -> Int {
  number = first_number + db.stays.size()
  if db.stays.has(number) { panic("stays are numbered in order, and never removed") }
  save(edit db, edit tx, number, stay, :booked)
  db.guests.insert(number, access.for_desk(details.to_save()))
  number
}

export mutation change(
  _: User,
  edit db: State,
  edit tx: Tx,
  seen: Seen<Booking>,
  request: Request,
  quoted: Seen<List<Item>>,
) {
  claim if succeeds {
    db.stays.row(seen.value.number) is some(changed)
      and is_as_requested(changed, request, db.tonight(tx.now))
  }

  claim if succeeds { keeps_the_rules(old db, db, tx.now, db.tonight(tx.now)) }
  claim if succeeds { cancels_and_brings_back_nothing(old db, db) }
  claim if succeeds { state.only_adds_history(old db, db, tx.user_id) }

  (number, tonight) = (seen.value.number, db.tonight(tx.now))
  saved = stay_as_seen(db, seen)
  dates = stay_dates.for_change(saved.dates, request.arrival, request.departure, tonight)
  _ = access.room_type(db, request.room_type)

  // A guest who leaves today has no night left to spend in another room type.
  room_type = if dates.departure > tonight {
    request.room_type
  } else {
    db.nights.get((number, days_after(tonight, -1)))?.room_type
      else panic("they were here last night")
  }

  stay = Stay { ..saved, room_type, dates }
  if stay != saved { save(edit db, edit tx, number, stay, :changed) }
  prove if (old db).stays_are_in_their_rooms(tonight) { db.stays_are_in_their_rooms(tonight) }
  check_as_quoted(db, number, quoted)
}

fn save(edit db: State, edit tx: Tx, number: Int, stay: Stay, event: Event) {
  proved require if db.stays.row(number) is some(saved) { saved.party == stay.party }

  // A stay is only refused for a night that it doesn't have yet, and that has no room for it or
  // has a minimum that it doesn't meet.
  claim if fails and (old db).rooms_fit() {
    any date: Date {
      stay.wants(date)
        and (old db).nights.row((number, date))?.room_type != stay.room_type
        and (not pricing.has_room(old db, tx.now, stay, date)
          or is_too_short_for(old db, tx.now, number, stay, date))
    }
  }

  claim if succeeds {
    has_nights_for(old db, db, tx.now, db.tonight(tx.now), number, stay)
  }

  claim if succeeds {
    state.added_dates_meet_minimums(old db, db, db.tonight(tx.now))
  }

  claim if succeeds { only_releases_due_blocks(old db, db, tx.now) }
  claim if succeeds { only_books_new_nights(old db, db, tx.now) }
  claim if succeeds { state.only_adds_history(old db, db, tx.user_id) }
  claim if succeeds {
    db.stays.differs_only_at((old db).stays, number) and db.stays.row(number) == stay
  }

  claim if succeeds and (old db).rooms_fit() { db.rooms_fit() }
  claim if succeeds and (old db).blocks_are_held() { db.blocks_are_held() }
  claim if succeeds and (old db).nights_match_stays() { db.nights_match_stays() }

  had = booked_dates(db, number)
  deadlines.catch_up(edit db, tx.now)
  stock.give_back_nights(edit db, edit tx, number, stay)
  stock.take_nights(edit db, tx.now, number, stay)
  prove has_nights_for(old db, db, tx.now, db.tonight(tx.now), number, stay)

  // Only now is it known which stock supplies each night, and that none lacks a room.
  minimums.check(db, db.tonight(tx.now), number, stay, :booking_or_change(had))
  db.stays.put(number, stay)
  prove every date: Date {
    if (old db).nights.row((number, date)) is none
        and db.nights.row((number, date)) is some(night) {
      db.meets_minimum(db.tonight(tx.now), (number, date), night)
    }
  }

  history.record(edit db, edit tx, number, stay, event)
}

fn booked_dates(db: State, number: Int) -> Set<Date> {
  claim every date: Date {
    result.has(date) == (db.nights.row((number, date)) is not none)
  }

  Set.of(db.nights.all().under(number).keys().map(key => key.1))
}
