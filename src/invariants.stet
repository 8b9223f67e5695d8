// How the rows have to agree. Each function looks at what a change has touched, and counts the rows
// for itself, without the code that made the change.
part of state

fn nothing_is_oversold(before: State, after: State) -> Bool {
  holds_fit = after.holds.all_new_values(
    before.holds,
    hold => (hold.room_type, hold.date),
    ((room_type, date)) => after.free(room_type, date) >= 0,
  )
  nights_fit = after.nights.all_new_values(
    before.nights,
    night => (night.room_type, night.date),
    ((room_type, date)) => after.free(room_type, date) >= 0,
  )
  counts_fit =
    after.room_types.all_changes(before.room_types, (id, _, _) => after.oversold_night(id) is none)
  holds_fit and nights_fit and counts_fit
}

fn nothing_in_use_is_removed(before: State, after: State) -> Bool {
  after.room_types.all_changes(
    before.room_types,
    (id, _, room) => room is not none or not after.uses_room_type(id),
  )
    and after.blocks.all_changes(
      before.blocks,
      (id, _, block) => block is not none or not after.uses_block(id),
    )
}

fn blocks_add_up(before: State, after: State) -> Bool {
  // One change can touch hundreds of a block's rows, so this collects the ids and counts once.
  var touched = Set<Text>()
  _ = after.holds.all_changes(before.holds, (_, old_hold, new_hold) => {
    if old_hold is some(hold) { touched.add(hold.block_id) }
    if new_hold is some(hold) { touched.add(hold.block_id) }
    true
  })

  _ = after.nights.all_changes(before.nights, (_, old_night, new_night) => {
    if old_night?.stock is some(:block(id)) { touched.add(id) }
    if new_night?.stock is some(:block(id)) { touched.add(id) }
    true
  })

  touched.all(id => after.block_adds_up(id))
    and after.blocks.all_changes(before.blocks, (id, _, _) => after.block_adds_up(id))
}

fn State.block_adds_up(self, id: Str) -> Bool {
  var unexplained = @holds.all_by(it => it.block).under(id).count()
    + @nights.all_by(it => it.block).under(id).count()
  block = @blocks.get(id) else return unexplained == 0
  for room_type, allotment in block.allotments {
    for date in block.dates.nights() {
      (held, booked) = (@held_by(id, room_type, date), @booked_from(id, room_type, date))
      should_hold = if block.is_released { 0 } else { allotment.rooms - booked }
      if booked > allotment.rooms or held != should_hold { return false }
      unexplained -= held + booked
    }
  }

  unexplained == 0
}

fn stays_have_their_nights(before: State, after: State) -> Bool {
  after.stays.all_changes(before.stays, (number, _, _) => after.has_its_nights(number))
    and after.nights.all_changes(before.nights, (key, _, night) => {
      is_wanted = after.stays.get(key.0) is some(stay) and stay.wants(key.1)
      if night is some(saved) { is_wanted and saved.date == key.1 } else { not is_wanted }
    })
}

fn State.has_its_nights(self, number: Int) -> Bool {
  stay = @stays.get(number) else return false
  dates = @nights.all().under(number).keys().map(key => key.1)
  if stay.is_canceled { dates.is_empty() } else { dates == stay.dates.nights() }
}
