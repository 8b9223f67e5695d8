// Decides whether a stay is long enough for the seasons of the dates that it adds.
import time { Date }
import ../share/dates { Dates }
import ../share/minimum { Minimum }
import ./rows { Night, Season }
import ./state { State }

// Returns the longest minimum that applies, if the stay is shorter than that. `added` has its
// nights on the dates that it didn't have before.
pub fn unmet(db: State, tonight: Date, dates: Dates, added: [Night]) -> Minimum? {
  seasons = added.filter_map(night => binding_season(db, tonight, night))
  strictest = try seasons.max_by(season => season.minimum)
  if dates.night_count() >= strictest.minimum { return none }
  Minimum { season_name: strictest.name, nights: strictest.minimum }
}

fn binding_season(db: State, tonight: Date, night: Night) -> Season? {
  if night.date <= tonight or night.stock is :block(_) { return none }
  db.season_on(night.room_type, night.date)
}
