// The rules of NOTES.md. They run after every change, whichever mutation or job made it, and if one
// is broken, nothing is saved.
part of state

pub State is saved_state.Stored {
  keeps_members = true
  keeps_jobs = true
  staff_role = Role.manager.rank()

  fn rules(before: State, after: State, edit tx: saved_state.Tx) {
    State { hotel, names, room_types, blocks, holds: _ } = after
    is_manager = tx.role >= Role.manager.rank()

    only_own_name = names.all_changes(before.names, (id, _, _) => id == tx.user_id)
    tx.guard_rule("only a manager sets someone else's name", is_manager or only_own_name)

    kept_hotel =
      tx.keeps_rule("only a manager changes the settings", is_manager or hotel == before.hotel)
    proved require kept_hotel

    same_rooms = room_types.all_changes(before.room_types, (_, _, _) => false)
    kept_rooms = tx.keeps_rule("only a manager changes room types", is_manager or same_rooms)
    proved require kept_rooms

    only_releases = blocks.all_changes(before.blocks, (_, old_block, new_block) => {
      old_block is some(was)
        and was.deadline <= tx.now
        and new_block == Block { ..was, is_released: true }
    })

    tx.guard_rule("only a manager or its deadline changes a block", is_manager or only_releases)
  }

  // These are about how the rows agree, so a new release also tests them on the rows it starts
  // with.
  fn invariants(before: State, after: State, edit checks: saved_state.Checks) {
    checks.guard_rule("no night is oversold", nothing_is_oversold(before, after))
    checks.guard_rule("a block holds what its party hasn't booked", blocks_add_up(before, after))
    checks.guard_rule("a room type that's in the book stays", room_types_stay(before, after))
  }
}

fn nothing_is_oversold(before: State, after: State) -> Bool {
  after.holds.all_new_values(
    before.holds,
    hold => (hold.room_type, hold.date),
    ((room_type, date)) => after.free(room_type, date) >= 0,
  )
    and after.room_types.all_changes(
      before.room_types,
      (id, _, _) => after.oversold_night(id) is none,
    )
}

fn room_types_stay(before: State, after: State) -> Bool {
  after.room_types.all_changes(
    before.room_types,
    (id, _, room) => room is not none or not after.uses_room_type(id),
  )
}

fn blocks_add_up(before: State, after: State) -> Bool {
  var touched = Set<Text>()
  _ = after.blocks.all_changes(before.blocks, (id, _, _) => {
    touched.add(id)
    true
  })

  _ = after.holds.all_changes(before.holds, (_, old_hold, new_hold) => {
    if old_hold is some(hold) { touched.add(hold.block_id) }
    if new_hold is some(hold) { touched.add(hold.block_id) }
    true
  })

  touched.all(id => after.block_adds_up(id))
}

fn State.block_adds_up(self, id: Str) -> Bool {
  var unexplained = @holds.all_by(it => it.block).under(id).count()
  block = @blocks.get(id) else return unexplained == 0
  for room_type, allotment in block.allotments {
    for date in block.dates.nights() {
      held = @held_by(id, room_type, date)
      if held != (if block.is_released { 0 } else { allotment.rooms }) { return false }
      unexplained -= held
    }
  }

  unexplained == 0
}
