// What a room from general stock costs on each night. The calendar, Today, quotes and bookings all
// ask here, so they agree.
part of state

pub data GeneralPrice { price: Price, basis: Basis }

// Returns none if there's no such room type.
pub fn State.general_price(self, room_type: Str, date: Date) -> GeneralPrice? {
  room = try @room_types.get(room_type)
  if is_weekend(date) and room.weekend_price is some(price) {
    return GeneralPrice { price, basis: Basis { is_weekend: true } }
  }

  GeneralPrice { price: room.price, basis: Basis {} }
}

// Returns a season that would leave some night with two prices, if `season` were saved under `id`.
pub fn State.clashing_season(self, id: Str, season: Season) -> Season? {
  @seasons.all().to_list().first_where(row => row.0 != id and season.clashes_with(row.1))?.1
}

pub fn State.season_that_prices(self, room_type: Str) -> Season? {
  @seasons.all().values().first_where(season => season.rates.has(room_type))
}
