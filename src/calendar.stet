// The calendar of free, blocked and booked rooms.
import time { Date }
import server/backend { Now, User }
import ../share/dates { days_after }
import ../share/tally { Tally }
import ./blocks { BlockHead }
import ./state { State }

const nights_shown = 14

pub data Calendar { nights: List<Date>, rows: List<CalendarRow>, blocks: List<BlockHead> }

// A room type, with a tally for each of the calendar's nights.
pub data CalendarRow { key id: Text, name: Text, tallies: List<Tally> }

// Begins with tonight, unless it's given another night.
export query fortnight(_: User, db: State, now: Now, start: Date?) -> Calendar {
  first = start else db.tonight(now)
  nights = first.through(days_after(first, nights_shown - 1))
  rows = db.room_types.all().to_list().map(((id, room)) => CalendarRow {
    id,
    name: room.name,
    tallies: nights.map(date => db.tally(id, date)),
  })

  in_view = blocks.heads(db, now).filter(block => nights.any(date => block.dates.has_night(date)))
  Calendar { nights, rows, blocks: in_view }
}
