// A stay as a clerk sees it, and the checks that it's still so when they press. What they can do to
// it is in the parts below, which are one module because a call's address has its module's name.
//
// Each mutation is one transaction, so two clerks can't both take the last room, and a refusal
// saves nothing, however late it comes.
part canceled
part stay_booking
part stay_effects
part stay_guests

import calls { Edit, Seen }
import time { Date }
import server/backend { Tx, User }
import ../share/bill { Item }
import ../share/dates { Dates, days_after }
import ../share/values { Line, Name, Notes }
import ./access
import ./deadlines
import ./history
import ./minimums
import ./pricing
import ./rows { Block, Event, Guest, Night, Stay }
import ./state { State }
import ./stay_dates
import ./stock

// A clerk can only change a stay, cancel it or bring it back while this is still true of it.
pub data Booking {
  number: Int,
  room_type: Text,
  dates: Dates,
  is_canceled: Bool,
  items: List<Item>,
  times_brought_back: Int = 0,  // so that a late press can't undo what has been done since
}

pub fn booking_of(db: State, number: Int) -> Booking {
  Stay { room_type, dates, is_canceled, .. } = access.stay(db, number)
  items = db.nights.all().under(number).values().map(night => item(db, night))
  times_brought_back =
    db.history.all().under(number).values().count(it => it.event is :brought_back)
  Booking { number, room_type, dates, is_canceled, items, times_brought_back }
}

// A night as a bill shows it.
pub fn item(db: State, night: Night) -> Item {
  block_name = match night.stock {
    :general => none
    :block(id) => db.blocks.get(id)?.name
  }

  Item {
    date: night.date,
    room_name: db.room_name(night.room_type),
    block_name,
    price: night.price,
    wording: night.wording,
    currency: db.hotel.currency,
  }
}

export query booking(_: User, db: State, number: Int) -> Booking { booking_of(db, number) }

fn stay_as_seen(db: State, seen: Seen<Booking>) -> Stay {
  saved = access.stay(db, seen.value.number)
  if saved.is_canceled { fail calls.invalid("That stay has been canceled.") }
  check_as_seen(db, seen)
  saved
}

fn check_as_seen(db: State, seen: Seen<Booking>) {
  seen.check_unchanged(
    booking_of(db, seen.value.number),
    message: "Someone has changed this stay since you saw it. Check it, and try again.",
  )
}

// This compares the nights as they're about to be saved, so no slip in a quote can get past it.
fn check_as_quoted(db: State, number: Int, quoted: Seen<List<Item>>) {
  quoted.check_unchanged(
    booking_of(db, number).items,
    message: "The price or the stock has changed since you saw it. Check the nights, and try again.",
  )
}
