// Which dates a stay may be given.
import calls
import time { Date }
import ../share/dates { Dates }

const max_nights = 365

pub fn for_booking(arrival: Date, departure: Date, tonight: Date) -> Dates {
  if arrival < tonight { fail calls.invalid("That arrival date has already passed.") }
  in_order(arrival, departure)
}

pub fn for_change(booked: Dates, arrival: Date, departure: Date, tonight: Date) -> Dates {
  // No night that has passed is added or dropped.
  claim if succeeds {
    every date: Date {
      date >= tonight or result.has_night(date) == booked.has_night(date)
    }
  }

  if booked.arrival >= tonight { return for_booking(arrival, departure, tonight) }
  if booked.departure < tonight {
    fail calls.invalid("That stay is over, so it can't be changed.")
  }

  if arrival != booked.arrival {
    fail calls.invalid("That stay has begun, so its arrival can't change.")
  }

  if departure < tonight {
    fail calls.invalid("That departure date has already passed.")
  }

  in_order(arrival, departure)
}

fn in_order(arrival: Date, departure: Date) -> Dates {
  if departure <= arrival {
    fail calls.invalid("The departure has to be after the arrival.")
  }

  dates = Dates { arrival, departure }
  if dates.night_count() > max_nights {
    fail calls.invalid("A stay can be up to {max_nights} nights long.")
  }

  dates
}
