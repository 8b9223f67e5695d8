// The hotel's room types, which the manager lists.
import calls { Edit, Seen }
import fields
import unicode
import server/backend { Staff, Tx, User }
import ../share/values { Line, Name, Price, RoomCount }
import ./access
import ./state { RoomType, State }

pub data RoomDetails { name: Name, description: Line, count: RoomCount, price: Price }
pub data ListedRoom { key id: Text, details: RoomDetails }

pub RoomDetails is fields.Fields
pub ListedRoom is fields.Fields

fn RoomDetails.new(saved: RoomType) -> RoomDetails {
  RoomType { name, description, count, price, .. } = saved
  RoomDetails { name, description, count, price }
}

export query list(_: User, db: State) -> List<ListedRoom> {
  db.room_types.all().map(row => ListedRoom { id: row.key(), details: RoomDetails(row.value()) })
}

export mutation add(_: Staff, edit db: State, edit tx: Tx, details: RoomDetails) -> Text {
  RoomDetails { name, description, count, price } = details
  id = tx.new_id()
  check_name_is_free(db, id, name)
  db.room_types.insert(id, RoomType { name, description, count, price })
  id
}

export mutation update(
  _: Staff,
  edit db: State,
  id: Text,
  change: Edit<RoomDetails>,
) -> RoomDetails {
  saved = access.room_type(db, id)
  details = change.over(RoomDetails(saved))
  RoomDetails { name, description, count, price } = details
  check_name_is_free(db, id, name)
  db.room_types.put(id, RoomType { name, description, count, price })
  details
}

export mutation remove(_: Staff, edit db: State, seen: Seen<ListedRoom>) {
  id = seen.value.id
  seen.check_unchanged(ListedRoom { id, details: RoomDetails(access.room_type(db, id)) })
  db.room_types.remove(id)
}

fn check_name_is_free(db: State, id: Str, name: Str) {
  for row in db.room_types.all() {
    if row.key() != id and unicode.name_key(row.value().name) == unicode.name_key(name) {
      fail calls.invalid("There's already a room type with that name.", field: "name")
    }
  }
}
