// Who may see what. Everyone with an account works at the hotel, and sees the whole book. An export
// that's only for a manager takes `Staff`, and the rules stop one that forgets to.
import calls
import server/backend { User }
import server/private_rows { Private }
import ./roles
import ./rows { Block, Guest, RoomType, Season, Stay }
import ./state { State }

pub fn is_manager(user: User) -> Bool { roles.with_rank(user.role) is :manager }

pub fn room_type(db: State, id: Str) -> RoomType {
  db.room_types.get(id) else fail calls.not_found("That room type has been removed.")
}

pub fn season(db: State, id: Str) -> Season {
  db.seasons.get(id) else fail calls.not_found("That season has been deleted.")
}

pub fn block(db: State, id: Str) -> Block {
  db.blocks.get(id) else fail calls.not_found("That block has been deleted.")
}

const no_such_stay = "There's no stay with that number."

pub fn stay(db: State, number: Int) -> Stay {
  db.stays.get(number) else fail calls.not_found(no_such_stay)
}

// Guests' details belong to the desk as a whole.
const desk = "desk"

pub fn for_desk(take details: Guest) -> Private<Guest> { Private(desk, details) }

// Only the server can make a User, so an export that lets visitors in has none to pass for them.
pub fn guest(db: State, _user: User, number: Int) -> Guest {
  stored = db.guests.get(number) else fail calls.not_found(no_such_stay)
  stored.read(private_rows.read_as(desk)) else panic("every guest is saved by for_desk")
}
