// The rules of NOTES.md. They run after every change, whichever mutation or job made it, and if one
// is broken, nothing is saved.
part of state

pub State is saved_state.Stored {
  keeps_members = true
  keeps_jobs = true
  staff_role = Role.manager.rank()

  fn rules(before: State, after: State, edit tx: saved_state.Tx) {
    State { hotel, names, room_types } = after
    is_manager = tx.role >= Role.manager.rank()

    only_own_name = names.all_changes(before.names, (id, _, _) => id == tx.user_id)
    tx.guard_rule("only a manager sets someone else's name", is_manager or only_own_name)

    kept_hotel =
      tx.keeps_rule("only a manager changes the settings", is_manager or hotel == before.hotel)
    proved require kept_hotel

    same_rooms = room_types.all_changes(before.room_types, (_, _, _) => false)
    kept_rooms = tx.keeps_rule("only a manager changes room types", is_manager or same_rooms)
    proved require kept_rooms
  }
}
