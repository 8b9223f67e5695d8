// What a room from general stock costs on each night. The calendar, Today, quotes and bookings all
// ask here, so they agree.
part of state

pub data GeneralPrice { price: Price, basis: Basis }

// Returns none if there's no such room type.
pub fn State.general_price(self, room_type: Str, date: Date) -> GeneralPrice? {
  if @season_on(room_type, date) is some(season) {
    return priced_by(try season.rates.get(room_type), season.name, date)
  }

  room = try @room_types.get(room_type)
  priced_by(Rates { nightly: room.price, weekend: room.weekend_price }, none, date)
}

fn priced_by(rates: Rates, season_name: Text?, date: Date) -> GeneralPrice {
  if is_weekend(date) and rates.weekend is some(price) {
    return GeneralPrice { price, basis: Basis { season_name, is_weekend: true } }
  }

  GeneralPrice { price: rates.nightly, basis: Basis { season_name } }
}

// The shortest season that covers this night for this room type.
pub fn State.season_on(self, room_type: Str, date: Date) -> Season? {
  // A quote asks this for every night of every room type, so it only copies the season that wins.
  covering = @seasons.all_with_key(it => it.night, date).keys()
  pricing = covering.filter(id => @seasons.read(id, it => it.rates.has(room_type)) == true)
  @seasons.get(try pricing.min_by(id => @seasons.read(id, it => it.night_count()) else never))
}

// Returns a season that would leave some night with two prices, if `season` were saved under `id`.
pub fn State.clashing_season(self, id: Str, season: Season) -> Season? {
  @seasons.all().to_list().first_where(row => row.0 != id and season.clashes_with(row.1))?.1
}

pub fn State.season_that_prices(self, room_type: Str) -> Season? {
  @seasons.all().values().first_where(season => season.rates.has(room_type))
}
