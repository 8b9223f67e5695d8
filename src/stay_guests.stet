// A guest's name, how to reach them, and the desk's notes.
part of stays

pub data GuestDetails { name: Name, contact: Line = "", notes: Notes = "" }

pub fn GuestDetails.new(saved: Guest) -> GuestDetails {
  GuestDetails { name: saved.name, contact: saved.contact, notes: saved.notes }
}

fn GuestDetails.to_save(self) -> Guest { Guest { name: @name, contact: @contact, notes: @notes } }

export query guest(user: User, db: State, number: Int) -> GuestDetails {
  GuestDetails(access.guest(db, user, number))
}

export mutation update_guest(
  user: User,
  edit db: State,
  edit tx: Tx,
  number: Int,
  change: Edit<GuestDetails>,
) -> GuestDetails {
  saved = GuestDetails(access.guest(db, user, number))
  details = change.over(saved)
  if details != saved {
    db.guests.put(number, access.for_desk(details.to_save()))
    history.record(edit db, edit tx, number, access.stay(db, number), :guest_edited)
  }

  details
}
