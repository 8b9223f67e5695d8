// Stays as the screens list them.
import fields
import time { Date }
import server/backend { Now, User }
import ../share/values { Money }
import ./access
import ./rows { Stay }
import ./state { State }

pub type Status = upcoming | arriving | staying | leaving | past | canceled

pub data ListedStay {
  key number: Int,
  guest: Text,
  contact: Text,
  notes: Text,
  room_name: Text,
  arrival: Date,
  departure: Date,
  party: Text?,
  wedding_name: Text?,
  total: Money,
  status: Status,
}

pub ListedStay is fields.Fields

pub fn status_of(stay: Stay, tonight: Date) -> Status {
  if stay.is_canceled { return :canceled }
  if tonight < stay.dates.arrival { return :upcoming }
  if tonight == stay.dates.arrival { return :arriving }
  if tonight < stay.dates.departure { return :staying }
  if tonight == stay.dates.departure { :leaving } else { :past }
}

pub fn listed(db: State, user: User, tonight: Date, number: Int) -> ListedStay {
  (stay, guest) = (access.stay(db, number), access.guest(db, user, number))
  ListedStay {
    number,
    guest: guest.name,
    contact: guest.contact,
    notes: guest.notes,
    room_name: db.room_name(stay.room_type),
    arrival: stay.dates.arrival,
    departure: stay.dates.departure,
    party: stay.party,
    wedding_name: if stay.party is some(id) { db.blocks.get(id)?.name } else { none },
    total: db.price_of(number),
    status: status_of(stay, tonight),
  }
}

export query one(user: User, db: State, now: Now, number: Int) -> ListedStay {
  listed(db, user, db.tonight(now), number)
}
