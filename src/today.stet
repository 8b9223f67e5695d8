// What the desk has to deal with today.
import time { Date }
import server/backend { Now, User }
import ../share/dates { days_after }
import ../share/tally { Tally }
import ../share/values { Price }
import ./blocks
import ./deadlines
import ./listing { ListedStay }
import ./state { State }
import ./weddings { Pickup }

pub data Today {
  tonight: Date,
  stays: List<ListedStay>,  // those that have last night or tonight
  rooms: List<RoomTonight>,
  deadlines: List<Pickup>,  // the soonest first
}

pub data RoomTonight { key id: Text, name: Text, price: Price, tally: Tally }

const deadlines_shown = 3

export query summary(user: User, stored: State, now: Now) -> Today {
  claim if succeeds {
    every room in result.rooms {
      stored.general_price(room.id, stored.tonight(now))?.price == room.price
    }
  }

  db = deadlines.caught_up(stored, now)
  tonight = db.tonight(now)
  rooms = db.room_types.all().to_list().map(((id, room)) => {
    general = db.general_price(id, tonight) else panic("a listed room type has a price")
    RoomTonight { id, name: room.name, price: general.price, tally: db.tally(id, tonight) }
  })

  var open = blocks.heads(db, now).filter(block => block.is_open).sorted_by(block => block.deadline)
  open.truncate(deadlines_shown)
  Today {
    tonight,
    stays: listing.all_listed(db, user, tonight, stays_around(db, tonight)),
    rooms,
    deadlines: open.map(block => weddings.pickup(db, block)),
  }
}

fn stays_around(db: State, tonight: Date) -> List<Int> {
  var numbers = List<Int>()
  for room_type in db.room_types.all().keys() {
    for date in [days_after(tonight, -1), tonight] {
      for (number, _) in db.nights.all_with_key(it => it.night, (room_type, date)).keys() {
        if not numbers.has(number) { numbers.push(number) }
      }
    }
  }

  numbers
}
