// How the server's messages write things.
import time { Date }
import zone

pub fn day(date: Date) -> Text { zone.format("%a, %b %-d", date.start_of_day()) }

pub fn day_and_year(date: Date) -> Text { "{day(date)}, {date.year}" }

pub fn rooms(count: Int, room_name: Str) -> Text {
  count.with_noun("{room_name} room", "{room_name} rooms")
}

expect day(Date { year: 2027, month: 3, day: 5 }) == "Fri, Mar 5"
expect rooms(1, "Twin") == "1 Twin room" and rooms(0, "Twin") == "0 Twin rooms"
