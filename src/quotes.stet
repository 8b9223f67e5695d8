// What a stay would cost, night by night, before the clerk commits to it.
import calls { CallError }
import time { Date }
import server/backend { Now, User }
import ../share/answer { Answer }
import ../share/bill { Item }
import ../share/minimum { Minimum }
import ./access
import ./blocks { BlockHead }
import ./deadlines
import ./minimums { Occasion }
import ./pricing
import ./rows { Night, Stay }
import ./state { State }
import ./stay_dates
import ./stays

// The stay in one room type. It can be booked if no night is `sold_out`, and it isn't `too_short`.
pub data Quote {
  key room_type: Text,
  name: Text,
  description: Text,
  items: List<Item> = [],
  sold_out: List<Date> = [],
  held_for: List<BlockHead> = [],  // empty unless each of those nights has a room that's held
  too_short: Minimum? = none,      // none if a night is sold out
}

// If a query fails as `invalid`, an open screen goes on showing its last result. So a reason that
// can arise while it's open, as when the day turns, has to be sent as a result too.
fn answer<T: Owned + Copy>(make_offer: fn() -> T fails CallError) -> Answer<T> {
  :offer(make_offer()) catch refusal {
    if refusal.kind is :invalid { :refusal(refusal.message) } else { fail refusal }
  }
}

// Gives a quote for each room type.
export query for_booking(
  _: User,
  stored: State,
  now: Now,
  arrival: Date,
  departure: Date,
  party: Text?,
) -> Answer<List<Quote>> {
  answer(() => {
    db = deadlines.caught_up(stored, now)
    dates = stay_dates.for_booking(arrival, departure, db.tonight(now))
    if party is some(id) { _ = access.block(db, id) }
    db.room_types.all().keys().map(room_type => {
      stay = Stay { room_type, dates, party }
      quote(
        db,
        now,
        stay,
        :booking_or_change(had: Set()),
        date => pricing.new_night(db, now, stay, date),
      )
    })
  })
}

// The same for a stay that's already booked, which keeps its unchanged nights.
export query for_change(
  _: User,
  stored: State,
  now: Now,
  number: Int,
  arrival: Date,
  departure: Date,
) -> Answer<List<Quote>> {
  answer(() => {
    db = deadlines.caught_up(stored, now)
    (saved, tonight) = (access.stay(db, number), db.tonight(now))
    dates = stay_dates.for_change(saved.dates, arrival, departure, tonight)
    occasion = Occasion.booking_or_change(had: Set.of(saved.dates.nights()))
    db.room_types.all().keys().map(room_type => {
      stay = Stay { ..saved, room_type, dates }
      quote(db, now, stay, occasion, date => match db.nights.get((number, date)) {
        some(night) if pricing.is_unchanged(date, night, stay, tonight) => some(night)
        else => pricing.new_night(db, now, stay, date)
      })
    })
  })
}

// What a canceled stay would come back with. It's a refusal if no room could bring it back.
export query for_bringing_back(_: User, stored: State, now: Now, number: Int) -> Answer<Quote> {
  answer(() => {
    db = deadlines.caught_up(stored, now)
    stay = stays.returning_stay(db, number, db.tonight(now))
    quote(
      db,
      now,
      stay,
      :bringing_back,
      date => pricing.returning_night(db, now, number, stay, date),
    )
  })
}

// `night_on` gives the night that the stay would have on a date, or none if there's no room.
fn quote(
  db: State,
  now: Moment,
  stay: Stay,
  occasion: Occasion,
  night_on: fn(Date) -> Night?,
) -> Quote {
  room = access.room_type(db, stay.room_type)
  var made = Quote { room_type: stay.room_type, name: room.name, description: room.description }
  var nights = List<(Date, Night)>()
  for date in stay.dates.nights() {
    if night_on(date) is some(night) {
      made.items.push(stays.item(db, night))
      nights.push((date, night))
    } else {
      made.sold_out.push(date)
    }
  }

  if made.sold_out.is_empty() {
    made.too_short = minimums.unmet(db, db.tonight(now), stay, occasion, nights)
  } else {
    made.held_for = weddings_in_the_way(db, now, stay.room_type, made.sold_out)
  }

  made
}

// The weddings that hold such a room on these nights, with the soonest deadline first. It names
// none if some night has no room held, since the caller would then have nothing to wait for.
fn weddings_in_the_way(db: State, now: Moment, room_type: Str, nights: [Date]) -> List<BlockHead> {
  if nights.any(date => db.tally(room_type, date).blocked == 0) { return [] }
  holding = blocks.heads(db, now).filter(block => {
    block.is_open and nights.any(date => db.held_by(block.id, room_type, date) > 0)
  })

  holding.sorted_by(block => block.deadline)
}
