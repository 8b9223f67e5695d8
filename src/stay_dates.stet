// Which dates a stay may be given.
import calls
import time { Date }
import ../share/dates { Dates }

const max_nights = 365

pub fn for_booking(arrival: Date, departure: Date, tonight: Date) -> Dates {
  if arrival < tonight { fail calls.invalid("That arrival date has already passed.") }
  in_order(arrival, departure)
}

fn in_order(arrival: Date, departure: Date) -> Dates {
  if departure <= arrival {
    fail calls.invalid("The departure has to be after the arrival.")
  }

  dates = Dates { arrival, departure }
  if dates.night_count() > max_nights {
    fail calls.invalid("A stay can be up to {max_nights} nights long.")
  }

  dates
}
