// What a room from general stock costs on each night. The calendar, Today, quotes and bookings all
// ask here, so they agree.
part of state

pub data GeneralPrice { price: Price, wording: Wording }

// Calls have always had the wording under this name.
pub GeneralPrice is Json { wording as "basis" }

// Returns none if there's no such room type.
pub fn State.general_price(self, room_type: Str, date: Date) -> GeneralPrice? {
  claim if @season_on(room_type, date) is some(season) {
    season.rates.get(room_type) is some(rates)
      and result is some(general)
      and is_priced_from(general, rates.nightly, rates.weekend, date)
      and general.wording.season_name == some(season.name)
  } else if @room_types.row(room_type) is some(room) {
    result is some(general)
      and is_priced_from(general, room.price, room.weekend_price, date)
      and general.wording.season_name is none
  } else {
    result is none
  }

  if @season_on(room_type, date) is some(season) {
    return priced_by(try season.rates.get(room_type), season.name, date)
  }

  room = try @room_types.get(room_type)
  priced_by(Rates { nightly: room.price, weekend: room.weekend_price }, none, date)
}

// Friday and Saturday have the weekend price if there is one, and just those nights say so.
spec fn is_priced_from(general: GeneralPrice, nightly: Price, weekend: Price?, date: Date) -> Bool {
  if (date.weekday() == 5 or date.weekday() == 6) and weekend is some(price) {
    general.price == price and general.wording.is_weekend
  } else {
    general.price == nightly and not general.wording.is_weekend
  }
}

fn priced_by(rates: Rates, season_name: Text?, date: Date) -> GeneralPrice {
  if is_weekend(date) and rates.weekend is some(price) {
    return GeneralPrice { price, wording: Wording { season_name, is_weekend: true } }
  }

  GeneralPrice { price: rates.nightly, wording: Wording { season_name } }
}

// The shortest season that covers this night for this room type.
pub fn State.season_on(self, room_type: Str, date: Date) -> Season? {
  claim every id: Text {
    if @seasons.row(id) is some(other) and prices(other, room_type, date) {
      result is some(season) and length(season) <= length(other)
    }
  }

  claim if result is some(season) {
    prices(season, room_type, date) and any id: Text { identical(@seasons.row(id), some(season)) }
  }

  // A quote asks this for every night of every room type, so it only copies the season that wins.
  covering = @seasons.all_with_key(it => it.night, date).keys()
  prove every id: Text {
    covering.has(id) == (@seasons.row(id) is some(season) and season.covers(date))
  }

  pricing = covering.filter(id => @seasons.read(id, it => it.rates.has(room_type)) == true)
  prove every id: Text {
    pricing.has(id) == (@seasons.row(id) is some(season) and prices(season, room_type, date))
  }

  shortest = try pricing.min_by(id => @nights_in_season(id))
  prove every id in pricing { @nights_in_season(shortest) <= @nights_in_season(id) }
  @seasons.get(shortest)
}

fn State.nights_in_season(self, id: Text) -> Int {
  claim if @seasons.row(id) is some(season) { result == length(season) }

  @seasons.read(id, season => season.night_count()) else panic("it was found by its index")
}

// Returns a season that would leave some night with two prices, if `season` were saved under `id`.
pub fn State.clashing_season(self, id: Str, season: Season) -> Season? {
  claim (result is none) == every other_id: Text {
    if other_id != id and @seasons.row(other_id) is some(other) { can_coexist(season, other) }
  }

  @seasons.all().to_list().first_where(row => row.0 != id and clash(season, row.1))?.1
}

// Whether both price some room type on some night, with neither giving way to the other.
fn clash(season: Season, other: Season) -> Bool {
  claim result == not can_coexist(season, other)

  first_shared = max(season.first_night, other.first_night)
  if not season.covers(first_shared) or not other.covers(first_shared) { return false }
  if season.is_inside(other) or other.is_inside(season) { return false }
  room_type = season.rates.keys().first_where(id => other.rates.has(id)) else return false
  prove prices(season, room_type, first_shared) and prices(other, room_type, first_shared)
  true
}

pub fn State.season_that_prices(self, room_type: Str) -> Season? {
  @seasons.all().values().first_where(season => season.rates.has(room_type))
}

// Two books that have the same room types and the same seasons give each night the same price,
// whatever ids those seasons have. So the order that they were entered in can't matter.
pub proof fn order_does_not_matter(one: State, other: State, room_type: Text, date: Date) {
  require one.seasons_nest() and identical(one.room_types, other.room_types)
  require has_each_season_of(one, other) and has_each_season_of(other, one)
  claim one.general_price(room_type, date) == other.general_price(room_type, date)

  if one.season_on(room_type, date) is some(first)
      and other.season_on(room_type, date) is some(second) {
    // Each is the shortest, so neither lies within the other, and they must be the same season.
    prove not can_coexist(first, second)
  }
}

spec fn has_each_season_of(db: State, other: State) -> Bool {
  every id: Text {
    if other.seasons.row(id) is some(season) {
      any own_id: Text { identical(db.seasons.row(own_id), some(season)) }
    }
  }
}
