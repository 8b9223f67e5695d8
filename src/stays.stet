// How a clerk books, changes, cancels and brings back a stay. Each mutation is one transaction, so
// two clerks can't both take the last room, and a refusal saves nothing, however late it comes.
part stay_effects

import calls { Edit, Seen }
import time { Date }
import server/backend { Tx, User }
import ../share/bill { Item }
import ../share/dates { Dates, days_after }
import ../share/values { Line, Name, Notes }
import ./access
import ./canceled
import ./deadlines
import ./history
import ./minimums
import ./quotes
import ./rows { Block, Event, Guest, Stay }
import ./state { State }
import ./stay_dates
import ./stock
import ./pricing

const first_number = 1001

// What the clerk asks for.
pub data Request { room_type: Text, arrival: Date, departure: Date }

pub data GuestDetails { name: Name, contact: Line = "", notes: Notes = "" }

pub fn GuestDetails.new(saved: Guest) -> GuestDetails {
  GuestDetails { name: saved.name, contact: saved.contact, notes: saved.notes }
}

fn GuestDetails.to_save(self) -> Guest { Guest { name: @name, contact: @contact, notes: @notes } }

// A stay as a clerk sees it. They can only change it, cancel it or bring it back while this is
// still true.
pub data Booking {
  number: Int,
  room_type: Text,
  dates: Dates,
  is_canceled: Bool,
  items: List<Item>,
  times_brought_back: Int = 0,  // so that a late press can't undo what has been done since
}

pub fn booking_of(db: State, number: Int) -> Booking {
  Stay { room_type, dates, is_canceled, .. } = access.stay(db, number)
  items = db.nights.all().under(number).values().map(night => quotes.item(db, night))
  times_brought_back =
    db.history.all().under(number).values().count(it => it.event is :brought_back)
  Booking { number, room_type, dates, is_canceled, items, times_brought_back }
}

export query booking(_: User, db: State, number: Int) -> Booking { booking_of(db, number) }

export query guest(user: User, db: State, number: Int) -> GuestDetails {
  GuestDetails(access.guest(db, user, number))
}

// Returns the new stay's number.
export mutation book(
  _: User,
  edit db: State,
  edit tx: Tx,
  request: Request,
  party: Text?,
  quoted: Seen<List<Item>>,
  details: GuestDetails,
) -> Int {
  claim if succeeds { (old db).stays.row(result) is none }
  claim if succeeds {
    db.stays.row(result) is some(stay)
      and is_as_requested(stay, request, db.tonight(tx.now))
      and stay.party == party
  }

  claim if succeeds { keeps_the_rules(old db, db, tx.now, db.tonight(tx.now)) }
  claim if succeeds { cancels_and_brings_back_nothing(old db, db) }
  claim if succeeds { state.only_adds_history(old db, db, tx.user_id) }

  dates = stay_dates.for_booking(request.arrival, request.departure, db.tonight(tx.now))
  _ = access.room_type(db, request.room_type)
  if party is some(id) { _ = access.block(db, id) }

  number = add(edit db, edit tx, Stay { room_type: request.room_type, dates, party }, details)
  check_as_quoted(db, number, quoted)
  number
}

pub fn add(edit db: State, edit tx: Tx, stay: Stay, details: GuestDetails) -> Int {
  number = first_number + db.stays.size()
  if db.stays.has(number) { panic("stays are numbered in order, and never removed") }
  save(edit db, edit tx, number, stay, :booked)
  db.guests.insert(number, access.for_desk(details.to_save()))
  number
}

export mutation change(
  _: User,
  edit db: State,
  edit tx: Tx,
  seen: Seen<Booking>,
  request: Request,
  quoted: Seen<List<Item>>,
) {
  claim if succeeds {
    db.stays.row(seen.value.number) is some(changed)
      and is_as_requested(changed, request, db.tonight(tx.now))
  }

  claim if succeeds { keeps_the_rules(old db, db, tx.now, db.tonight(tx.now)) }
  claim if succeeds { cancels_and_brings_back_nothing(old db, db) }
  claim if succeeds { state.only_adds_history(old db, db, tx.user_id) }

  (number, tonight) = (seen.value.number, db.tonight(tx.now))
  saved = stay_as_seen(db, seen)
  dates = stay_dates.for_change(saved.dates, request.arrival, request.departure, tonight)
  _ = access.room_type(db, request.room_type)

  // A guest who leaves today has no night left to spend in another room type.
  room_type = if dates.departure > tonight {
    request.room_type
  } else {
    db.nights.get((number, days_after(tonight, -1)))?.room_type
      else panic("they were here last night")
  }

  stay = Stay { ..saved, room_type, dates }
  if stay != saved { save(edit db, edit tx, number, stay, :changed) }
  prove if (old db).stays_are_in_their_rooms(tonight) { db.stays_are_in_their_rooms(tonight) }
  check_as_quoted(db, number, quoted)
}

spec fn is_as_requested(stay: Stay, request: Request, tonight: Date) -> Bool {
  not stay.is_canceled
    and stay.dates.arrival == request.arrival
    and stay.dates.departure == request.departure
    and (stay.room_type == request.room_type or request.departure == tonight)
}

export mutation cancel(_: User, edit db: State, edit tx: Tx, seen: Seen<Booking>) {
  claim if succeeds { db.stays.row(seen.value.number)?.is_canceled == true }

  number = seen.value.number
  saved = stay_as_seen(db, seen)
  if saved.dates.arrival < db.tonight(tx.now) {
    fail calls.invalid("That stay has begun, so it can't be canceled. Shorten it instead.")
  }

  canceled.keep_nights(edit db, number, saved.dates)
  save(edit db, edit tx, number, Stay { ..saved, is_canceled: true }, :canceled)
}

export mutation bring_back(
  _: User,
  edit db: State,
  edit tx: Tx,
  seen: Seen<Booking>,
  quoted: Seen<List<Item>>,
) {
  claim if succeeds { brings_back_just(old db, db, seen.value.number) }
  claim if succeeds { keeps_the_rules(old db, db, tx.now, db.tonight(tx.now)) }
  claim if succeeds { state.only_adds_history(old db, db, tx.user_id) }

  number = seen.value.number
  stay = canceled.returning_stay(db, number, db.tonight(tx.now))
  check_as_seen(db, seen)
  deadlines.catch_up(edit db, tx.now)
  restore(edit db, edit tx, number, stay)
  check_as_quoted(db, number, quoted)
}

fn restore(edit db: State, edit tx: Tx, number: Int, stay: Stay) {
  proved require not stay.is_canceled
  proved require identical(db.stays.row(number), some(Stay { ..stay, is_canceled: true }))

  // It's only refused for a night that has no room for it, or has a minimum that it doesn't meet.
  claim if fails {
    any date: Date {
      stay.dates.has_night(date)
        and (not pricing.has_room_again(old db, tx.now, number, stay, date)
          or is_too_short_to_return(old db, tx.now, number, stay, date))
    }
  }

  // A guest who only has their wedding's nights is never turned away while there's a room.
  claim if fails and is_within_its_wedding(old db, stay) {
    any date: Date {
      stay.dates.has_night(date) and not pricing.has_room_again(old db, tx.now, number, stay, date)
    }
  }

  claim if succeeds { has_its_nights_again(old db, db, tx.now, number, stay) }
  claim if succeeds {
    state.added_dates_meet_minimums(old db, db, db.tonight(tx.now))
  }

  claim every key: (Int, Date) {
    key.0 == number or identical(db.canceled_nights.row(key), (old db).canceled_nights.row(key))
  }

  claim if succeeds { only_books_new_nights(old db, db, tx.now) }
  claim if succeeds { state.only_adds_history(old db, db, tx.user_id) }
  claim if succeeds {
    db.stays.differs_only_at((old db).stays, number) and db.stays.row(number) == stay
  }

  claim if succeeds and (old db).rooms_fit() { db.rooms_fit() }
  claim if succeeds and (old db).blocks_are_held() { db.blocks_are_held() }
  claim if succeeds and (old db).nights_match_stays() { db.nights_match_stays() }

  stock.take_nights_back(edit db, tx.now, number, stay)
  wedding = canceled.wedding_dates(db, stay)
  dates = stay.dates.nights().filter(date => wedding?.has_night(date) != true)
  prove every date in dates { db.nights.row((number, date))?.date == date }
  minimums.check(db, db.tonight(tx.now), number, stay.dates, dates)
  db.stays.put(number, stay)
  prove every date: Date {
    if stay.dates.has_night(date) {
      dates.has(date) or state.comes_back_for_its_wedding(old db, db, (number, date))
    }
  }

  _ = db.canceled_nights.remove_range(:under(number))
  history.record(edit db, edit tx, number, stay, :brought_back)
}

fn stay_as_seen(db: State, seen: Seen<Booking>) -> Stay {
  saved = access.stay(db, seen.value.number)
  if saved.is_canceled { fail calls.invalid("That stay has been canceled.") }
  check_as_seen(db, seen)
  saved
}

fn check_as_seen(db: State, seen: Seen<Booking>) {
  seen.check_unchanged(
    booking_of(db, seen.value.number),
    message: "Someone has changed this stay since you saw it. Check it, and try again.",
  )
}

fn save(edit db: State, edit tx: Tx, number: Int, stay: Stay, event: Event) {
  proved require if db.stays.row(number) is some(saved) { saved.party == stay.party }

  // A stay is only refused for a night that it doesn't have yet, and that has no room for it or
  // has a minimum that it doesn't meet.
  claim if fails and (old db).rooms_fit() {
    any date: Date {
      stay.wants(date)
        and (old db).nights.row((number, date))?.room_type != stay.room_type
        and (not pricing.has_room(old db, tx.now, stay, date)
          or is_too_short_for(old db, tx.now, number, stay, date))
    }
  }

  claim if succeeds {
    has_nights_for(old db, db, tx.now, db.tonight(tx.now), number, stay)
  }

  claim if succeeds {
    state.added_dates_meet_minimums(old db, db, db.tonight(tx.now))
  }

  claim if succeeds { only_releases_due_blocks(old db, db, tx.now) }
  claim if succeeds { only_books_new_nights(old db, db, tx.now) }
  claim if succeeds { state.only_adds_history(old db, db, tx.user_id) }
  claim if succeeds {
    db.stays.differs_only_at((old db).stays, number) and db.stays.row(number) == stay
  }

  claim if succeeds and (old db).rooms_fit() { db.rooms_fit() }
  claim if succeeds and (old db).blocks_are_held() { db.blocks_are_held() }
  claim if succeeds and (old db).nights_match_stays() { db.nights_match_stays() }

  new_dates = stay.dates.nights().filter(date => not db.nights.has((number, date)))
  prove every date: Date {
    new_dates.has(date) == (stay.dates.has_night(date) and db.nights.row((number, date)) is none)
  }

  deadlines.catch_up(edit db, tx.now)
  stock.give_back_nights(edit db, edit tx, number, stay)
  stock.take_nights(edit db, tx.now, number, stay)
  prove has_nights_for(old db, db, tx.now, db.tonight(tx.now), number, stay)

  // Only now is it known which stock supplies each night, and that none lacks a room.
  minimums.check(db, db.tonight(tx.now), number, stay.dates, new_dates)
  db.stays.put(number, stay)
  prove every date in new_dates {
    if db.nights.row((number, date)) is some(night) {
      db.meets_minimum(db.tonight(tx.now), (number, date), night)
    }
  }

  history.record(edit db, edit tx, number, stay, event)
}

// The date is new to the stay, is after tonight, and would come from general stock in a season
// whose minimum is longer than the whole stay.
spec fn is_too_short_for(was: State, now: Moment, number: Int, stay: Stay, date: Date) -> Bool {
  opaque

  was.nights.row((number, date)) is none
    and date > was.tonight(now)
    and not pricing.has_room_waiting(was, now, stay, date)
    and was.season_on(stay.room_type, date) is some(season)
    and stay.dates.night_count() < season.minimum
}

// The stay keeps each night that it still wants, if that has passed or is in the right room type.
// The others that it wants are booked at today's prices, and from its party's block wherever a room
// was waiting there. No other stay's night changes.
spec fn has_nights_for(
  was: State,
  db: State,
  now: Moment,
  tonight: Date,
  number: Int,
  stay: Stay,
) -> Bool {
  every key: (Int, Date) {
    if key.0 != number {
      identical(db.nights.row(key), was.nights.row(key))
    } else if not stay.wants(key.1) {
      db.nights.row(key) is none
    } else if was.nights.row(key) is some(agreed)
        and (agreed.room_type == stay.room_type or key.1 < tonight) {
      identical(db.nights.row(key), was.nights.row(key))
    } else {
      db.nights.row(key) is some(night)
        and pricing.is_priced_afresh(db, now, stay, key.1, night)
        and if pricing.has_room_waiting(was, now, stay, key.1) { night.stock is :block(_) }
    }
  }
}

// This compares the nights as they're about to be saved, so no slip in a quote can get past it.
fn check_as_quoted(db: State, number: Int, quoted: Seen<List<Item>>) {
  quoted.check_unchanged(
    booking_of(db, number).items,
    message: "The price or the stock has changed since you saw it. Check the nights, and try again.",
  )
}

export mutation update_guest(
  user: User,
  edit db: State,
  edit tx: Tx,
  number: Int,
  change: Edit<GuestDetails>,
) -> GuestDetails {
  saved = GuestDetails(access.guest(db, user, number))
  details = change.over(saved)
  if details != saved {
    db.guests.put(number, access.for_desk(details.to_save()))
    history.record(edit db, edit tx, number, access.stay(db, number), :guest_edited)
  }

  details
}
