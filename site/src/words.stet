// How the screens write dates, and the phrases that have them.
import locale
import time { Date }

// As in "Fri, Mar 12".
pub fn day(date: Date) -> Text {
  "{locale.date(date, :short_weekday)}, {locale.date(date, :month_and_day)}"
}

// As in "Mar 12 – Mar 14, 2027".
pub fn span(first: Date, last: Date) -> Text {
  start = locale.date(first, if first.year == last.year { :month_and_day } else { :medium })
  "{start} – {locale.date(last)}"
}

pub fn nights(arrival: Date, departure: Date) -> Text {
  time.days_between(arrival, departure).with_noun("night", "nights")
}

pub fn no_room(room_name: Str, night: Date) -> Text {
  "No {room_name} room is free on {day(night)}."
}
