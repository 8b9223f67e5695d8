// What's always true of the whole book, for the proofs. None of this runs. It counts the rows
// themselves, and not through the indexes that the code uses.
part of state

pub spec fn State.rooms_fit(self) -> Bool {
  every room_type: Text {
    every date: Date { @taken(room_type, date) <= @capacity(room_type, date) }
  }
}

pub spec fn State.capacity(self, room_type: Text, date: Date) -> Int {
  if @room_types.row(room_type) is some(room) { room.count_on(date) } else { 0 }
}

// When a room type is edited, past nights keep their total, and the others get its count.
spec fn counts_apply_from(before: State, after: State, tonight: Date) -> Bool {
  every id: Text {
    if before.room_types.row(id) is some(was)
        and after.room_types.row(id) is some(room)
        and not identical(room, was) {
      every date: Date {
        after.capacity(id, date)
          == if date < tonight { before.capacity(id, date) } else { room.count }
      }
    }
  }
}

// From tonight on, each room type's total is the count that the manager sees.
pub spec fn State.totals_are_current(self, tonight: Date) -> Bool {
  every id: Text {
    if @room_types.row(id) is some(room) {
      every date: Date { date < tonight or @capacity(id, date) == room.count }
    }
  }
}

pub spec fn State.on_sale(self, room_type: Text, date: Date) -> Int {
  @capacity(room_type, date) - @taken(room_type, date)
}

pub spec fn State.taken(self, room_type: Text, date: Date) -> Int {
  @holds_on(room_type, date).size() + @nights_on(room_type, date).size()
}

pub spec fn State.holds_on(self, room_type: Text, date: Date) -> SpecMap<Text, Hold> {
  @holds.contents().filter((_, hold) => hold.room_type == room_type and hold.date == date)
}

pub spec fn State.nights_on(self, room_type: Text, date: Date) -> SpecMap<(Int, Date), Night> {
  @nights.contents().filter((_, night) => night.room_type == room_type and night.date == date)
}

pub spec fn State.holds_of(
  self,
  block_id: Text,
  room_type: Text,
  date: Date,
) -> SpecMap<Text, Hold> {
  @holds.contents().filter(
    (_, hold) => hold.block_id == block_id and hold.room_type == room_type and hold.date == date
  )
}

pub spec fn State.nights_from(
  self,
  block_id: Text,
  room_type: Text,
  date: Date,
) -> SpecMap<(Int, Date), Night> {
  @nights.contents().filter(
    (_, night) => night.stock == :block(block_id)
      and night.room_type == room_type
      and night.date == date
  )
}

// Each block holds just what it promised and its party hasn't booked, and nothing once it's
// released.
pub spec fn State.blocks_are_held(self) -> Bool {
  every block_id: Text {
    every room_type: Text {
      every date: Date { @holds_the_rest(block_id, room_type, date) }
    }
  }
}

pub spec fn State.holds_the_rest(self, block_id: Text, room_type: Text, date: Date) -> Bool {
  block = @blocks.row(block_id)
  unbooked = promised_by(block, room_type, date) - @nights_from(block_id, room_type, date).size()
  unbooked >= 0
    and @holds_of(block_id, room_type, date).size()
      == if block?.is_released == false { unbooked } else { 0 }
}

pub spec fn promised_by(saved: Block?, room_type: Text, date: Date) -> Int {
  block = saved else return 0
  allotment = block.allotments.get(room_type) else return 0
  if block.dates.arrival <= date < block.dates.departure { allotment.rooms } else { 0 }
}

// A stay has a room on just its nights, and any that's from a block is from its own party's.
pub spec fn State.nights_match_stays(self) -> Bool {
  every key: (Int, Date) {
    if @stays.row(key.0) is some(stay) and stay.wants(key.1) {
      @nights.row(key) is some(night)
        and night.date == key.1
        and if night.stock is :block(id) { stay.party == id }
    } else {
      @nights.row(key) is none
    }
  }
}

// A guest who has moved spent their past nights in another room type, but has no more there.
pub spec fn State.stays_are_in_their_rooms(self, tonight: Date) -> Bool {
  every key: (Int, Date) {
    if @nights.row(key) is some(night) and key.1 >= tonight {
      @stays.row(key.0)?.room_type == night.room_type
    }
  }
}

pub spec fn State.seasons_nest(self) -> Bool {
  every id: Text {
    every other_id: Text {
      if id != other_id
          and @seasons.row(id) is some(season)
          and @seasons.row(other_id) is some(other) {
        can_coexist(season, other)
      }
    }
  }
}

// If both price a room type on a night, one lies wholly within the other and is shorter.
pub spec fn can_coexist(season: Season, other: Season) -> Bool {
  every room_type: Text {
    every date: Date {
      if prices(season, room_type, date) and prices(other, room_type, date) {
        lies_within(season, other) or lies_within(other, season)
      }
    }
  }
}

spec fn prices(season: Season, room_type: Text, date: Date) -> Bool {
  season.rates.has(room_type) and season.first_night <= date <= season.last_night
}

spec fn lies_within(inner: Season, outer: Season) -> Bool {
  outer.first_night <= inner.first_night
    and inner.last_night <= outer.last_night
    and length(inner) < length(outer)
}

spec fn length(season: Season) -> Int {
  time.days_between(season.first_night, season.last_night) + 1
}

// `opaque` lets a proof pass this along whole. Once it looks inside, it also has to show that
// `meets_minimum` can't panic, and the proof of `restore` then fails.
pub spec fn added_dates_meet_minimums(was: State, db: State, tonight: Date) -> Bool {
  opaque

  every key: (Int, Date) {
    if was.nights.row(key) is none and db.nights.row(key) is some(night) {
      comes_back_for_its_wedding(was, db, key) or db.meets_minimum(tonight, key, night)
    }
  }
}

// The stay wasn't canceled and now is, and its nights have been kept. No other stay is touched.
pub spec fn cancels_just(was: State, db: State, number: Int) -> Bool {
  was.stays.row(number) is some(saved)
    and not saved.is_canceled
    and identical(db.stays.row(number), some(Stay { ..saved, is_canceled: true }))
    and db.stays.differs_only_at(was.stays, number)
    and every key: (Int, Date) {
      if key.0 == number and saved.dates.has_night(key.1) {
        identical(db.canceled_nights.row(key), was.nights.row(key))
      } else {
        identical(db.canceled_nights.row(key), was.canceled_nights.row(key))
      }
    }
}

pub spec fn past_nights_stand(was: State, db: State, tonight: Date) -> Bool {
  every key: (Int, Date) {
    key.1 >= tonight or identical(db.nights.row(key), was.nights.row(key))
  }
}

pub spec fn only_adds_history(was: State, db: State, user_id: Text) -> Bool {
  every key: (Int, Text) {
    identical(db.history.row(key), was.history.row(key))
      or (was.history.row(key) is none and db.history.row(key)?.user_id == user_id)
  }
}

pub proof fn new_state_is_valid(tonight: Date) {
  claim State {}.rooms_fit() and State {}.blocks_are_held() and State {}.seasons_nest()
  claim State {}.totals_are_current(tonight)
  claim State {}.nights_match_stays() and State {}.stays_are_in_their_rooms(tonight)
}
