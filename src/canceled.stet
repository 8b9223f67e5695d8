// What the book keeps of a canceled stay, so that it can be brought back.
import ../share/dates { Dates }
import ./state { State }

// Copies the nights of a stay that's about to give them up.
pub fn keep_nights(edit db: State, number: Int, dates: Dates) {
  for date in dates.nights() {
    night = db.nights.get((number, date)) else panic("a stay has a room on each of its nights")
    db.canceled_nights.put((number, date), night)
  }
}
