// What the server saves. Rows are held in memory, and each change is synced to a log on disk before
// the reply is sent. rules.stet has what every change has to keep true.
part rules

import time { Date }
import server/members
import server/saved_state
import server/store
import ../share/values { Currency, Line, Name, Price, RoomCount }
import ./hotel_clock
import ./roles { Role }

pub data Hotel { name: Name = "Stay Desk", zone: Text = "UTC", currency: Currency = :usd }

pub data RoomType { name: Name, description: Line, count: RoomCount, price: Price }

pub type State {
  pub hotel: Hotel = Hotel {},
  pub names: store.Table<Text, Name> = store.Table(),           // by user id
  pub room_types: store.Table<Text, RoomType> = store.Table(),  // by id
}

pub State is store.Tables

pub fn State.tonight(self, now: Moment) -> Date { hotel_clock.tonight(@hotel.zone, now) }

pub const database = saved_state.Database<State>.new()

// Users sign in with an email address that they've shown is theirs. Their session is in a cookie.
pub const store_options: saved_state.Options = saved_state.Options {
  members: members.Options {
    token_transport: :cookie,
    names: :confirmed_emails,
    top_role: Role.manager.rank(),  // This lets one manager remove another who has left.
  },
}
