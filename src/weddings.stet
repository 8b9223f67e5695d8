// How much of each block its party has booked.
import server/backend { Now, User }
import ../share/values { Price }
import ./access
import ./blocks { BlockHead }
import ./deadlines
import ./listing { ListedStay }
import ./state { State }

// A wedding, with its block counted in room nights.
pub data Pickup { block: BlockHead, promised: Int, booked: Int, held: Int }

pub data Wedding { pickup: Pickup, note: Text, rooms: List<RoomPickup>, guests: List<ListedStay> }

// `booked` and `held` have a count for each of the block's nights.
pub data RoomPickup {
  key name: Text,
  promised: Int,
  rate: Price,
  booked: List<Int>,
  held: List<Int>,
}

pub fn pickup(db: State, block: BlockHead) -> Pickup {
  Pickup {
    block,
    promised: access.block(db, block.id).room_nights(),
    booked: db.nights.all_by(it => it.block).under(block.id).count(),
    held: db.holds.all_by(it => it.block).under(block.id).count(),
  }
}

export query list(_: User, stored: State, now: Now) -> List<Pickup> {
  db = deadlines.caught_up(stored, now)
  blocks.heads(db, now).map(block => pickup(db, block))
}

export query one(user: User, stored: State, now: Now, id: Text) -> Wedding {
  db = deadlines.caught_up(stored, now)
  block = access.block(db, id)
  nights = block.dates.nights()
  rooms = block.allotments.map((room_type, allotment) => RoomPickup {
    name: db.room_name(room_type),
    promised: allotment.rooms,
    rate: allotment.rate,
    booked: nights.map(date => db.booked_from(id, room_type, date)),
    held: nights.map(date => db.held_by(id, room_type, date)),
  })

  numbers = db.stays.all_with_key(it => it.party, id).keys()
  guests = listing.all_listed(db, user, db.tonight(now), numbers)
  Wedding { pickup: pickup(db, BlockHead(id, block, now)), note: block.note, rooms, guests }
}
