fn new_year() -> Moment { time.parse("2027-01-01T00:00:00Z") else never }

test "in every zone, the day never turns back or skips, even when the clocks change" {
  set_time_limit(2m)
  for name in tzdata.names() {
    clock = zone_named(name)
    for day in 0..365 {
      start = new_year() + 24h * day
      if day > 0 and clock.to_local(start).time == clock.to_local(start + 24h).time { continue }
      for quarter in 0..96 {
        now = start + 15m * quarter
        expect time.days_between(tonight(name, now), tonight(name, now + 15m)) is 0 | 1
      }
    }
  }
}

test "a deadline at a time that the clocks skip or repeat is never early" {
  cases = [("2027-03-14", 2, "2027-03-14T07:30:00Z"), ("2027-11-07", 1, "2027-11-07T06:30:00Z")]
  for (day, hour, moment) in cases {
    typed = TimeOfDay { hour, minute: 30, second: 0, ms: 0 }
    expect moment_at("America/New_York", Date.parse(day) else never, typed) == time.parse(moment)
  }
}
