// The calendar of free, blocked and booked rooms.
import time { Date }
import server/backend { Now, User }
import ../share/dates { days_after }
import ../share/tally { Tally }
import ./access
import ./blocks { BlockHead }
import ./deadlines
import ./seasons { ListedSeason }
import ./state { GeneralPrice, State }
import ./stays

const nights_shown = 14

pub data Calendar {
  nights: List<Date>,
  rows: List<CalendarRow>,
  seasons: List<ListedSeason>,
  blocks: List<BlockHead>,
}

// A room type, with a tally for each of the calendar's nights, and a price unless that has passed.
pub data CalendarRow { key id: Text, name: Text, tallies: List<Tally>, prices: List<GeneralPrice?> }

// Begins with tonight, unless it's given another night.
export query fortnight(_: User, stored: State, now: Now, start: Date?) -> Calendar {
  claim if succeeds {
    every row in result.rows {
      every i, date in result.nights {
        row.prices.get(i) is some(shown)
          and shown
            == if date < stored.tonight(now) { none } else { stored.general_price(row.id, date) }
      }
    }
  }

  db = deadlines.caught_up(stored, now)
  tonight = db.tonight(now)
  first = start else tonight
  nights = first.through(days_after(first, nights_shown - 1))
  rows = db.room_types.all().to_list().map(((id, room)) => CalendarRow {
    id,
    name: room.name,
    tallies: nights.map(date => db.tally(id, date)),
    prices: nights.map(date => if date < tonight { none } else { db.general_price(id, date) }),
  })

  in_view = blocks.heads(db, now).filter(block => nights.any(date => block.dates.has_night(date)))
  Calendar { nights, rows, seasons: seasons.covering(db, nights), blocks: in_view }
}

// Who has the rooms of one type on one night.
pub data NightDetails { tally: Tally, holders: List<Holder>, sleepers: List<Sleeper> }
pub data Holder { block: BlockHead, rooms: Int }
pub data Sleeper { key number: Int, guest: Text, block_name: Text? }

export query night(
  user: User,
  stored: State,
  now: Now,
  room_type: Text,
  date: Date,
) -> NightDetails {
  db = deadlines.caught_up(stored, now)
  holders = blocks.heads(db, now)
    .map(block => Holder { block, rooms: db.held_by(block.id, room_type, date) })
  var sleepers = List<Sleeper>()
  for row in db.nights.all_with_key(it => it.night, (room_type, date)) {
    (number, block_name) = (row.key().0, stays.item(db, row.value()).block_name)
    sleepers.push(Sleeper { number, guest: access.guest(db, user, number).name, block_name })
  }

  NightDetails {
    tally: db.tally(room_type, date),
    holders: holders.filter(it => it.rooms > 0),
    sleepers,
  }
}
