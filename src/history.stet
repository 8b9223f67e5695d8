// Who did what to each stay.
import server/backend { Tx, User }
import ../share/dates { Dates }
import ../share/values { Money }
import ./account
import ./rows { Entry, Stay }
import ./state { State }

pub type Event = rows.Event

pub data ShownEntry {
  at: Moment,
  clerk: Text,
  event: Event,
  room_name: Text,
  dates: Dates,
  total: Money,
}

// Notes how the stay stands after the event.
pub fn record(edit db: State, edit tx: Tx, number: Int, stay: Stay, event: Event) {
  entry = Entry {
    at: tx.now,
    user_id: tx.user_id,
    event,
    room_name: db.room_name(stay.room_type),
    dates: stay.dates,
    total: db.price_of(number),
  }

  db.history.insert((number, tx.new_id()), entry)
}

// Gives the newest entry first.
export query of_stay(_: User, db: State, number: Int) -> List<ShownEntry> {
  db.history.all().under(number).reversed().values().map(entry => {
    Entry { at, user_id, event, room_name, dates, total } = entry
    ShownEntry { at, clerk: account.name_of(db, user_id), event, room_name, dates, total }
  })
}
