// What the book keeps of a canceled stay, so that it can be brought back.
import calls
import time { Date }
import ../share/dates { Dates }
import ./access
import ./rows { Stay }
import ./state { State }

// Copies the nights of a stay that's about to give them up.
pub fn keep_nights(edit db: State, number: Int, dates: Dates) {
  for date in dates.nights() {
    night = db.nights.get((number, date)) else panic("a stay has a room on each of its nights")
    db.canceled_nights.put((number, date), night)
  }
}

// The stay as it would be if it came back. Whether there are rooms for it is left to the caller.
pub fn returning_stay(db: State, number: Int, tonight: Date) -> Stay {
  saved = access.stay(db, number)
  if not saved.is_canceled {
    fail calls.invalid("That stay isn't canceled. Someone may have just brought it back.")
  }

  for date in saved.dates.nights() {
    agreed = db.canceled_nights.get((number, date))
      else fail calls.invalid("Its prices weren't kept when it was canceled.")

    // A guest who had moved can only have been canceled if the server's clock was put back.
    if agreed.room_type != saved.room_type {
      fail calls.invalid("Its nights were in more than one room type.")
    }
  }

  if saved.dates.arrival < tonight { fail calls.invalid("Its first night has already passed.") }
  Stay { ..saved, is_canceled: false }
}
