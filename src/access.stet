// Who may see what. Everyone with an account works at the hotel, and sees the whole book. An export
// that's only for a manager takes `Staff`, and the rules stop one that forgets to.
import calls
import server/backend { User }
import ./roles
import ./rows { Block, RoomType }
import ./state { State }

pub fn is_manager(user: User) -> Bool { roles.with_rank(user.role) is :manager }

pub fn room_type(db: State, id: Str) -> RoomType {
  db.room_types.get(id) else fail calls.not_found("That room type has been removed.")
}

pub fn block(db: State, id: Str) -> Block {
  db.blocks.get(id) else fail calls.not_found("That block has been deleted.")
}
