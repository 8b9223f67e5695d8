// What the server saves. Rows are held in memory, and each change is synced to a log on disk before
// the reply is sent. rules.stet has what every change has to keep true.
part counting
part counting_lemmas
part editing_rows
part general_prices
part invariants
part rules
part validity

import json { Json }
import time { Date }
import unicode
import server/members
import server/private_rows { Private }
import server/saved_state
import server/store
import ../share/bill { Wording }
import ../share/dates { is_weekend }
import ../share/tally { Tally }
import ../share/values { Money, Name, Price, RoomCount }
import ./hotel_clock
import ./roles { Role }
import ./rows {
  Block, BlockIndexes, Entry, Guest, Hold, HoldIndexes, Hotel, Night, NightIndexes, Rates, RoomType,
  Season, SeasonIndexes, Stay, StayIndexes,
}

pub type State {
  pub hotel: Hotel = Hotel {},
  pub names: store.Table<Text, Name> = store.Table(),           // by user id
  pub room_types: store.Table<Text, RoomType> = store.Table(),  // by id
  pub seasons: store.Table<Text, Season, store.InMemory, SeasonIndexes> = store.Table(),
  pub blocks: store.Table<Text, Block, store.InMemory, BlockIndexes> = store.Table(),
  pub holds: store.Table<Text, Hold, store.InMemory, HoldIndexes> = store.Table(),

  // Each of these keys begins with the stay's number.
  pub stays: store.Table<Int, Stay, store.InMemory, StayIndexes> = store.Table(),
  pub guests: store.Table<Int, Private<Guest>> = store.Table(),
  pub nights: store.Table<(Int, Date), Night, store.InMemory, NightIndexes> = store.Table(),
  pub history: store.Table<(Int, Text), Entry> = store.Table(),

  // The nights that each canceled stay had, which take no rooms. Earlier releases didn't keep them.
  pub canceled_nights: store.Table<(Int, Date), Night> = store.Table(),

  // Who last sent each invitation, by the invitee's id. Earlier releases didn't keep that.
  pub senders: store.Table<Text, Text> = store.Table(),
}

pub State is store.Tables

pub fn State.tonight(self, now: Moment) -> Date { hotel_clock.tonight(@hotel.zone, now) }

pub fn State.room_name(self, id: Str) -> Text { @room_types.get(id)?.name else "" }

pub fn State.is_someone_elses_name(self, user_id: Str, name: Str) -> Bool {
  wanted = unicode.name_key(name)
  @names.all().to_list().any(((id, taken)) => id != user_id and unicode.name_key(taken) == wanted)
}

pub fn State.price_of(self, number: Int) -> Money {
  Money.units(@nights.all().under(number).values().sum(night => night.price.units))
}

pub const database = saved_state.Database<State>.new()

// Users sign in with an email address that they've shown is theirs. Their session is in a cookie.
pub const store_options: saved_state.Options = saved_state.Options {
  members: members.Options {
    token_transport: :cookie,
    names: :confirmed_emails,
    top_role: Role.manager.rank(),  // This lets one manager remove another who has left.
  },
}
