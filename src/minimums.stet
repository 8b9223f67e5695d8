// Decides whether a stay is long enough for the seasons of the dates that it adds.
import calls
import time { Date }
import ../share/dates { Dates }
import ../share/minimum { Minimum }
import ./rows { Night, Season }
import ./state { State }

// Refuses a stay that has just been given rooms on `new_dates`, if it's too short for one of them.
pub fn check(db: State, tonight: Date, number: Int, dates: Dates, new_dates: [Date]) {
  claim fails == any date in new_dates {
    db.nights.row((number, date)) is some(night)
      and applying_minimum(db, tonight, night) > dates.night_count()
  }

  added = new_dates.filter_map(date => db.nights.get((number, date)))
  if unmet(db, tonight, dates, added) is some(minimum) { fail calls.invalid(minimum.refusal()) }
}

// Returns the longest minimum that applies, if the stay is shorter than that. `added` has its
// nights on the dates that it didn't have before, apart from those of a wedding it comes back for.
pub fn unmet(db: State, tonight: Date, dates: Dates, added: [Night]) -> Minimum? {
  // No minimum that applies is missed, and none is longer than the one that's named.
  claim every night in added {
    applying_minimum(db, tonight, night)
      <= if result is some(minimum) { minimum.nights } else { dates.night_count() }
  }

  claim if result is some(minimum) {
    dates.night_count() < minimum.nights and any night in added {
      applying_minimum(db, tonight, night) == minimum.nights
        and db.season_on(night.room_type, night.date) is some(season)
        and season.name == minimum.season_name
    }
  }

  seasons = added.filter_map(night => binding_season(db, tonight, night))
  strictest = try seasons.max_by(season => season.minimum)
  if dates.night_count() >= strictest.minimum { return none }
  Minimum { season_name: strictest.name, nights: strictest.minimum }
}

fn binding_season(db: State, tonight: Date, night: Night) -> Season? {
  if night.date <= tonight or night.stock is :block(_) { return none }
  db.season_on(night.room_type, night.date)
}

spec fn applying_minimum(db: State, tonight: Date, night: Night) -> Int {
  if night.date > tonight
      and night.stock is :general
      and db.season_on(night.room_type, night.date) is some(season) {
    season.minimum
  } else {
    0
  }
}
