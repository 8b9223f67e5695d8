// Counts the rooms on a night. Each room that's taken has a row, and those that are left are free,
// so there's no running total to drift.
part of state

// The store's `count_by` is only known to be exact up to this, so the claims have to say so. No
// hotel comes near it.
const count_limit = 1 << 50

pub fn State.total(self, room_type: Str, date: Date) -> RoomCount {
  if @room_types.get(room_type) is some(room) { room.count_on(date) } else { 0 }
}

pub fn State.tally(self, room_type: Str, date: Date) -> Tally {
  claim result.free + result.blocked + result.booked == result.total
  claim result.total == @capacity(room_type, date)
  claim result.blocked == min(@holds_on(room_type, date).size(), count_limit)
  claim result.booked == min(@nights_on(room_type, date).size(), count_limit)
  claim if @on_sale(room_type, date) >= 0 { result.free == @on_sale(room_type, date) }

  total = @total(room_type, date)
  blocked = @holds.count_by(it => it.night, (room_type, date))
  booked = @nights.count_by(it => it.night, (room_type, date))
  Tally { total, free: total - blocked - booked, blocked, booked }
}

pub fn State.free(self, room_type: Str, date: Date) -> Int { @tally(room_type, date).free }

pub fn State.held_by(self, block_id: Str, room_type: Str, date: Date) -> Int {
  claim result == min(@holds_of(block_id, room_type, date).size(), count_limit)

  @holds.count_by(it => it.block, (block_id, room_type, date))
}

pub fn State.booked_from(self, block_id: Str, room_type: Str, date: Date) -> Int {
  claim result == min(@nights_from(block_id, room_type, date).size(), count_limit)

  @nights.count_by(it => it.block, (block_id, room_type, date))
}

// Returns a night on which more rooms of this type are taken than the hotel has, if there is one.
pub fn State.oversold_night(self, room_type: Str) -> Date? {
  claim if result is none {
    every date: Date { @taken(room_type, date) <= @capacity(room_type, date) }
  }

  holds = @holds.all_by(it => it.night).under(room_type).values()
  prove every id: Text {
    if @holds.row(id) is some(hold) and hold.room_type == room_type { holds.has(hold) }
  }

  if holds.first_where(it => @free(room_type, it.date) < 0) is some(hold) { return hold.date }
  nights = @nights.all_by(it => it.night).under(room_type).values()
  prove every key: (Int, Date) {
    if @nights.row(key) is some(night) and night.room_type == room_type { nights.has(night) }
  }

  prove every date: Date {
    if @taken(room_type, date) > 0 {
      (any hold in holds { hold.date == date }) or (any night in nights { night.date == date })
    }
  } by {
    taken_has_a_row(self, room_type, date)
  }

  nights.first_where(it => @free(room_type, it.date) < 0)?.date
}

// Returns a night that someone has booked, from `first` up to but not including `end`.
pub fn State.booked_night_in(self, first: Date, end: Date) -> Date? {
  claim if result is some(date) { first <= date < end }
  claim if result is none {
    every key: (Int, Date) {
      if first <= key.1 < end { @nights.row(key) is none }
    }
  }

  if first >= end { return none }
  @nights.all().keys().first_where(key => first <= key.1 < end)?.1
}

pub fn State.uses_room_type(self, id: Str) -> Bool {
  @blocks.all().values().any(block => block.allotments.has(id))
    or @stays.count_by(it => it.room_type, id) > 0
    or @season_that_prices(id) is not none
}

pub fn State.uses_block(self, id: Str) -> Bool {
  claim every number: Int {
    if @stays.row(number) is some(stay) and stay.party == id { result }
  }

  @stays.count_by(it => it.party, id) > 0
}
