// Decides which of a stay's nights bring a minimum, and whether the stay is long enough for them.
// Quotes and saves both ask here. rules.stet then checks each save in its own way.
import calls
import time { Date }
import ../share/minimum { Minimum }
import ./rows { Night, Season, Stay }
import ./state { State }

// Why a stay is being given its nights. `had` has the dates that it had before, if it isn't new.
pub type Occasion = booking_or_change(had: Set<Date>) | bringing_back

// The season whose minimum this night brings, if it brings one.
fn binding_season(
  db: State,
  tonight: Date,
  stay: Stay,
  occasion: Occasion,
  date: Date,
  night: Night,
) -> Season? {
  // A walk-in can have tonight alone, and a block's rooms come on the block's terms.
  if date <= tonight or night.stock is :block(_) { return none }

  is_let_off = match occasion {
    // So a stay can always be shortened, or moved to another room type.
    :booking_or_change(had) => had.has(date)

    // A guest can come back for their wedding, even once its block has been released.
    :bringing_back =>
      stay.party is some(id) and db.blocks.read(id, block => block.dates.has_night(date)) == true
  }

  if is_let_off { none } else { db.season_on(night.room_type, date) }
}

// Returns the longest minimum that its `nights` bring, if the stay is shorter than that.
pub fn unmet(
  db: State,
  tonight: Date,
  stay: Stay,
  occasion: Occasion,
  nights: [(Date, Night)],
) -> Minimum? {
  // No minimum that applies is missed, and none is longer than the one that's named.
  claim every it in nights {
    applying_minimum(db, tonight, stay, occasion, it.0, it.1)
      <= if result is some(minimum) { minimum.nights } else { stay.dates.night_count() }
  }

  claim if result is some(minimum) {
    stay.dates.night_count() < minimum.nights and any it in nights {
      applying_minimum(db, tonight, stay, occasion, it.0, it.1) == minimum.nights
        and db.season_on(it.1.room_type, it.0) is some(season)
        and season.name == minimum.season_name
    }
  }

  seasons =
    nights.filter_map(((date, night)) => binding_season(db, tonight, stay, occasion, date, night))
  strictest = try seasons.max_by(season => season.minimum)
  if stay.dates.night_count() >= strictest.minimum { return none }
  Minimum { season_name: strictest.name, nights: strictest.minimum }
}

// Refuses a stay that has just been given its rooms, if it's too short for one of its nights.
pub fn check(db: State, tonight: Date, number: Int, stay: Stay, occasion: Occasion) {
  claim fails == any date: Date {
    stay.dates.has_night(date)
      and db.nights.row((number, date)) is some(night)
      and applying_minimum(db, tonight, stay, occasion, date, night) > stay.dates.night_count()
  }

  nights = stay.dates.nights().filter_map(date => (date, try db.nights.get((number, date))))
  if unmet(db, tonight, stay, occasion, nights) is some(minimum) {
    fail calls.invalid(minimum.refusal())
  }
}

// The claims' own statement of the rule, which mustn't call `binding_season`.
spec fn applying_minimum(
  db: State,
  tonight: Date,
  stay: Stay,
  occasion: Occasion,
  date: Date,
  night: Night,
) -> Int {
  is_for_its_wedding = stay.party is some(id)
    and db.blocks.row(id) is some(block)
    and block.dates.arrival <= date < block.dates.departure
  if date > tonight
      and night.stock is :general
      and (if occasion is :booking_or_change(had) {
        not had.has(date)
      } else {
        not is_for_its_wedding
      })
      and db.season_on(night.room_type, date) is some(season) {
    season.minimum
  } else {
    0
  }
}
