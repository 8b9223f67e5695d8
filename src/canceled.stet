// What the book keeps of a canceled stay, so that it can be brought back.
import calls
import time { Date }
import ../share/dates { Dates }
import ./access
import ./rows { Stay }
import ./state { State }

// Copies the nights of a stay that's about to give them up.
pub fn keep_nights(edit db: State, number: Int, dates: Dates) {
  claim copies_nights(old db, db, number, it => dates.has_night(it))

  nights = dates.nights()
  for done, date in nights {
    invariant copies_nights(old db, db, number, it => nights[..done].has(it))

    night = db.nights.get((number, date)) else panic("a stay has a room on each of its nights")
    db.canceled_nights.put((number, date), night)
  }
}

spec fn copies_nights(was: State, db: State, number: Int, is_done: fn(Date) -> Bool) -> Bool {
  every key: (Int, Date) {
    identical(
      db.canceled_nights.row(key),
      if key.0 == number and is_done(key.1) {
        was.nights.row(key)
      } else {
        was.canceled_nights.row(key)
      },
    )
  }
}

// The dates that bring no minimum when a stay comes back, whichever stock supplies them.
pub fn wedding_dates(db: State, stay: Stay) -> Dates? { db.blocks.get(try stay.party)?.dates }

// The stay as it would be if it came back. Whether there are rooms for it is left to the caller.
pub fn returning_stay(db: State, number: Int, tonight: Date) -> Stay {
  claim succeeds
    == (db.stays.row(number) is some(stay)
      and stay.is_canceled
      and stay.dates.arrival >= tonight
      and every date: Date {
        if stay.dates.has_night(date) {
          db.canceled_nights.row((number, date))?.room_type == stay.room_type
        }
      })

  claim if succeeds {
    db.stays.row(number) is some(stay) and identical(result, Stay { ..stay, is_canceled: false })
  }

  saved = access.stay(db, number)
  if not saved.is_canceled {
    fail calls.invalid("That stay isn't canceled. Someone may have just brought it back.")
  }

  for date in saved.dates.nights() {
    agreed = db.canceled_nights.get((number, date))
      else fail calls.invalid("Its prices weren't kept when it was canceled.")

    // A guest who had moved can only have been canceled if the server's clock was put back.
    if agreed.room_type != saved.room_type {
      fail calls.invalid("Its nights were in more than one room type.")
    }
  }

  if saved.dates.arrival < tonight { fail calls.invalid("Its first night has already passed.") }
  Stay { ..saved, is_canceled: false }
}
