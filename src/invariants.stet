// How the rows have to agree. Each function looks at what a change has touched, and counts the rows
// for itself, without the code that made the change.
part of state

fn nothing_is_oversold(before: State, after: State) -> Bool {
  holds_fit = after.holds.all_new_values(
    before.holds,
    hold => (hold.room_type, hold.date),
    ((room_type, date)) => after.free(room_type, date) >= 0,
  )
  nights_fit = after.nights.all_new_values(
    before.nights,
    night => (night.room_type, night.date),
    ((room_type, date)) => after.free(room_type, date) >= 0,
  )
  counts_fit =
    after.room_types.all_changes(before.room_types, (id, _, _) => after.oversold_night(id) is none)
  holds_fit and nights_fit and counts_fit
}

fn nothing_in_use_is_removed(before: State, after: State) -> Bool {
  after.room_types.all_changes(
    before.room_types,
    (id, _, room) => room is not none or not after.uses_room_type(id),
  )
    and after.blocks.all_changes(
      before.blocks,
      (id, _, block) => block is not none or not after.uses_block(id),
    )
}

fn no_seasons_clash(before: State, after: State) -> Bool {
  after.seasons.all_changes(before.seasons, (id, _, season) => {
    after.clashing_season(id, season else return true) is none
  })
}

fn blocks_add_up(before: State, after: State) -> Bool {
  // Every change is proved to keep the blocks held, so this never refuses a clerk's work.
  claim if after.blocks_are_held() { result }

  holds_add_up = after.holds.all_new_values(
    before.holds,
    hold => hold,
    hold => after.adds_up(hold.block_id, hold.room_type, hold.date),
  )
    and after.holds.all_old_rows(
      before.holds,
      hold => after.adds_up(hold.block_id, hold.room_type, hold.date),
    )
  nights_add_up = after.nights.all_changes(before.nights, (_, old_night, new_night) => {
    after.adds_up_around(old_night) and after.adds_up_around(new_night)
  })

  promises_add_up = after.blocks.all_changes(before.blocks, (id, old_block, new_block) => {
    after.adds_up_throughout(id, old_block) and after.adds_up_throughout(id, new_block)
  })

  holds_add_up and nights_add_up and promises_add_up
}

fn State.adds_up_around(self, changed: Night?) -> Bool {
  night = changed else return true
  :block(id) = night.stock else return true
  @adds_up(id, night.room_type, night.date)
}

fn State.adds_up_throughout(self, id: Str, changed: Block?) -> Bool {
  claim if @blocks_are_held() { result }
  claim every room_type: Text {
    every date: Date {
      if result and promised_by(changed, room_type, date) > 0 {
        @holds_the_rest(id, room_type, date)
      }
    }
  }

  block = changed else return true
  nights = block.dates.nights()
  block.allotments.all((room_type, _) => nights.all(date => @adds_up(id, room_type, date)))
}

fn State.adds_up(self, id: Str, room_type: Str, date: Date) -> Bool {
  claim result == @holds_the_rest(id, room_type, date)

  (held, booked) = (@held_by(id, room_type, date), @booked_from(id, room_type, date))
  block = @blocks.get(id) else return held == 0 and booked == 0
  unbooked = block.promised(room_type, date) - booked
  unbooked >= 0 and held == if block.is_released { 0 } else { unbooked }
}

fn stays_have_their_nights(before: State, after: State) -> Bool {
  after.stays.all_changes(before.stays, (number, _, _) => after.has_its_nights(number))
    and after.nights.all_changes(before.nights, (key, _, night) => {
      is_wanted = after.stays.get(key.0) is some(stay) and stay.wants(key.1)
      if night is some(saved) { is_wanted and saved.date == key.1 } else { not is_wanted }
    })
}

fn State.has_its_nights(self, number: Int) -> Bool {
  stay = @stays.get(number) else return false
  dates = @nights.all().under(number).keys().map(key => key.1)
  if stay.is_canceled { dates.is_empty() } else { dates == stay.dates.nights() }
}
