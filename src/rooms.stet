// The hotel's room types, which the manager lists.
import calls { Edit, Seen }
import fields
import time { Date }
import unicode
import server/backend { Staff, Tx, User }
import ../share/values { Line, Name, Price, RoomCount }
import ./access
import ./deadlines
import ./rows { RoomType }
import ./state { State }
import ./phrases

pub data RoomDetails {
  name: Name,
  description: Line,
  count: RoomCount,
  price: Price,
  weekend_price: Price? = none,
}

pub data ListedRoom { key id: Text, details: RoomDetails }

pub RoomDetails is fields.Fields
pub ListedRoom is fields.Fields

fn RoomDetails.new(saved: RoomType) -> RoomDetails {
  RoomType { name, description, count, price, weekend_price, .. } = saved
  RoomDetails { name, description, count, price, weekend_price }
}

export query list(_: User, db: State) -> List<ListedRoom> {
  db.room_types.all().map(row => ListedRoom { id: row.key(), details: RoomDetails(row.value()) })
}

export mutation add(_: Staff, edit db: State, edit tx: Tx, details: RoomDetails) -> Text {
  claim if succeeds { is_as_typed(db, result, details, db.tonight(tx.now)) }

  RoomDetails { name, description, count, price, weekend_price } = details
  id = tx.new_id()
  check_name_is_free(db, id, name)
  db.room_types.insert(id, RoomType { name, description, count, price, weekend_price })
  id
}

export mutation update(
  _: Staff,
  edit db: State,
  edit tx: Tx,
  id: Text,
  change: Edit<RoomDetails>,
) -> RoomDetails {
  claim if succeeds {
    result == change.over(RoomDetails(access.room_type(old db, id)))
  }

  claim if succeeds { is_as_typed(db, id, result, db.tonight(tx.now)) }
  claim identical(db.nights, (old db).nights)

  saved = access.room_type(db, id)
  details = change.over(RoomDetails(saved))
  RoomDetails { name, description, count, price, weekend_price } = details
  check_name_is_free(db, id, name)
  deadlines.catch_up(edit db, tx.now)
  var room = RoomType { ..saved, name, description, price, weekend_price }
  room.set_count(count, db.tonight(tx.now))
  db.room_types.put(id, room)
  check_enough_rooms(db, id)
  details
}

// The room type has the manager's prices, and her count on every night from tonight.
spec fn is_as_typed(db: State, id: Text, typed: RoomDetails, tonight: Date) -> Bool {
  db.room_types.row(id) is some(room)
    and room.price == typed.price
    and room.weekend_price == typed.weekend_price
    and every date: Date { date < tonight or db.capacity(id, date) == typed.count }
}

// Gives each room type its count on the nights that a new time zone has brought back.
pub fn apply_counts_from(edit db: State, tonight: Date) {
  claim if succeeds { has_counts_from(old db, db, tonight, _ => true) }
  claim if succeeds and (old db).rooms_fit() { db.rooms_fit() }

  ids = db.room_types.all().keys()
  for done, id in ids {
    invariant has_counts_from(old db, db, tonight, it => ids[..done].has(it))

    var room = access.room_type(db, id)
    room.set_count(room.count, tonight)
    db.room_types.put(id, room)
    check_enough_rooms(db, id)
  }
}

spec fn has_counts_from(was: State, db: State, tonight: Date, is_done: fn(Text) -> Bool) -> Bool {
  every id: Text {
    if is_done(id) and was.room_types.row(id) is some(saved) {
      db.room_types.row(id) is some(room)
        and identical(room, RoomType { ..saved, earlier_counts: room.earlier_counts })
        and every date: Date {
          room.count_on(date) == if date < tonight { saved.count_on(date) } else { saved.count }
        }
    } else {
      identical(db.room_types.row(id), was.room_types.row(id))
    }
  }
}

export mutation remove(_: Staff, edit db: State, seen: Seen<ListedRoom>) {
  id = seen.value.id
  seen.check_unchanged(ListedRoom { id, details: RoomDetails(access.room_type(db, id)) })
  if db.season_that_prices(id) is some(season) {
    fail calls.invalid(
      "{season.name} prices that room type, so it can't be removed. Take it out of the season first."
    )
  }

  db.room_types.remove(id)

  // A guest who has moved to another type still has their past nights in this one.
  if db.uses_room_type(id) or db.oversold_night(id) is not none {
    fail calls.invalid(
      "That room type is in the book, so it can't be removed. Set its count to 0 instead."
    )
  }
}

fn check_enough_rooms(db: State, id: Str) {
  date = db.oversold_night(id) else return
  tally = db.tally(id, date)
  needed = phrases.rooms(tally.blocked + tally.booked, db.room_name(id))
  fail calls.invalid(
    "The hotel needs {needed} on {phrases.day(date)} for its stays and blocks.",
    field: "count",
  )
}

fn check_name_is_free(db: State, id: Str, name: Str) {
  for row in db.room_types.all() {
    if row.key() != id and unicode.name_key(row.value().name) == unicode.name_key(name) {
      fail calls.invalid("There's already a room type with that name.", field: "name")
    }
  }
}
