// The hotel's name, time zone and currency.
import calls { Edit }
import time { Date }
import tzdata
import server/backend { Now, Staff, Tx, User }
import ../share/values { Currency, Name }
import ./deadlines
import ./hotel_clock
import ./rooms
import ./rows { Hotel }
import ./state { State }
import ./phrases

// `zone` is none while its field is blank.
pub data Settings { name: Name, zone: Text?, currency: Currency }

fn Settings.new(saved: Hotel) -> Settings {
  Settings { name: saved.name, zone: saved.zone, currency: saved.currency }
}

export query settings(_: User, db: State) -> Settings { Settings(db.hotel) }

export query tonight(_: User, db: State, now: Now) -> Date { db.tonight(now) }

export query zones(_: Staff) -> List<Text> { tzdata.names() }

export mutation update(_: Staff, edit db: State, edit tx: Tx, change: Edit<Settings>) -> Settings {
  typed = change.over(Settings(db.hotel))
  zone = typed.zone else ""
  if not hotel_clock.is_zone(zone) { fail calls.invalid("Choose a time zone from the list.") }
  if typed.currency != db.hotel.currency and db.stays.size() > 0 {
    fail calls.invalid(
      "Stays have been priced in {db.hotel.currency.code}, so the currency can't change.",
      field: "currency",
    )
  }

  (old_tonight, new_tonight) = (db.tonight(tx.now), hotel_clock.tonight(zone, tx.now))
  if db.booked_night_in(new_tonight, old_tonight) is some(date) {
    fail calls.invalid(
      "The night of {phrases.day(date)} has passed here, but not in that time zone. Try again later."
    )
  }

  if new_tonight < old_tonight {
    deadlines.catch_up(edit db, tx.now)
    rooms.apply_counts_from(edit db, new_tonight)
  }

  db.hotel = Hotel { name: typed.name, zone, currency: typed.currency }
  typed
}
