// The dates of a stay or a block. A night goes by the date on which it begins.
import time { Date }

pub data Dates { arrival: Date, departure: Date } where @arrival < @departure

pub fn Dates.has_night(self, date: Date) -> Bool { @arrival <= date < @departure }

pub fn Dates.night_count(self) -> Int { time.days_between(@arrival, @departure) }

pub fn Dates.nights(self) -> List<Date> {
  claim every date: Date { result.has(date) == (@arrival <= date < @departure) }
  claim result.all_distinct(date => date)

  @arrival.through(@departure).filter(date => @has_night(date))
}

pub fn is_weekend(night: Date) -> Bool { night.weekday() is 5 | 6 }  // Friday or Saturday

// Anyone can type a date at the very end of the calendar, so this stays put and doesn't fail there.
pub fn days_after(date: Date, days: Int) -> Date { date.plus_days(days) else date }

test "the day of departure isn't a night, and a leap day is" {
  dates = Dates {
    arrival: Date { year: 2028, month: 2, day: 28 },
    departure: Date { year: 2028, month: 3, day: 1 },
  }

  expect dates.nights().map(date => "{date}") == ["2028-02-28", "2028-02-29"]
  expect dates.night_count() == 2
}
