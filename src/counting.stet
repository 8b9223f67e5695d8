// Counts the rooms on a night. Each room that's taken has a row, and those that are left are free,
// so there's no running total to drift.
part of state

pub fn State.total(self, room_type: Str, date: Date) -> RoomCount {
  if @room_types.get(room_type) is some(room) { room.count_on(date) } else { 0 }
}

pub fn State.tally(self, room_type: Str, date: Date) -> Tally {
  total = @total(room_type, date)
  blocked = @holds.count_by(it => it.night, (room_type, date))
  booked = @nights.count_by(it => it.night, (room_type, date))
  Tally { total, free: total - blocked - booked, blocked, booked }
}

pub fn State.free(self, room_type: Str, date: Date) -> Int { @tally(room_type, date).free }

pub fn State.held_by(self, block_id: Str, room_type: Str, date: Date) -> Int {
  @holds.count_by(it => it.block, (block_id, room_type, date))
}

pub fn State.booked_from(self, block_id: Str, room_type: Str, date: Date) -> Int {
  @nights.count_by(it => it.block, (block_id, room_type, date))
}

// Returns a night on which more rooms of this type are taken than the hotel has, if there is one.
pub fn State.oversold_night(self, room_type: Str) -> Date? {
  for hold in @holds.all_by(it => it.night).under(room_type).values() {
    if @free(room_type, hold.date) < 0 { return hold.date }
  }

  for night in @nights.all_by(it => it.night).under(room_type).values() {
    if @free(room_type, night.date) < 0 { return night.date }
  }

  none
}

pub fn State.uses_room_type(self, id: Str) -> Bool {
  @blocks.all().values().any(block => block.allotments.has(id))
    or @stays.count_by(it => it.room_type, id) > 0
    or @nights.all_by(it => it.night).under(id).count() > 0
}

pub fn State.uses_block(self, id: Str) -> Bool { @stays.count_by(it => it.party, id) > 0 }
