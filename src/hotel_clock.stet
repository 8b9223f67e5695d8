// The time at the hotel, which may not be the server's or the browser's.
import time { Date, TimeOfDay }
import tzdata
import zone { LocalTime, Zone }

// Until this hour of the morning it's still the night before, so a late guest can have a room.
const day_turns_at = 4

pub fn is_zone(name: Str) -> Bool { tzdata.load(name) is not none }

fn zone_named(name: Str) -> Zone {
  tzdata.load(name) else panic("a time zone is checked before it's saved")
}

pub fn local_time(zone_name: Str, moment: Moment) -> LocalTime {
  zone_named(zone_name).to_local(moment)
}

// If the clocks skip or repeat this time, it's the later reading, so a deadline is never early.
pub fn moment_at(zone_name: Str, date: Date, time_of_day: TimeOfDay) -> Moment {
  match zone_named(zone_name).to_moment(LocalTime { date, time: time_of_day }) {
    :unique(moment) | :ambiguous(_, moment) | :skipped(_, moment) => moment
  }
}

// The earliest night that hasn't passed.
pub fn tonight(zone_name: Str, now: Moment) -> Date {
  local = local_time(zone_name, now)
  if local.time.hour >= day_turns_at { return local.date }
  local.date.plus_days(-1) else panic("the clock is past the year 0")
}

test "the day turns at 4:00 on the hotel's clock, even when the clocks go forward" {
  cases = [
    ("2027-03-02T08:59:00Z", "2027-03-01"),
    ("2027-03-02T09:00:00Z", "2027-03-02"),
    ("2027-03-14T07:59:00Z", "2027-03-13"),
    ("2027-03-14T08:00:00Z", "2027-03-14"),
  ]
  for (now, night) in cases {
    expect "{tonight("America/New_York", time.parse(now) else never)}" == night
  }
}
