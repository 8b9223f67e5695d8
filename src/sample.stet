// A made-up hotel, for trying the app out. It goes through the same code as the desk's own work.
import calls
import random
import time { Date }
import server/backend { Staff, Tx }
import ../share/dates { Dates, days_after }
import ./blocks { Terms, TermsLine }
import ./pricing
import ./rows { RoomType, Stay }
import ./state { State }
import ./stays { GuestDetails }

const room_types: List<RoomType> = [
  RoomType {
    name: "Garden Double",
    description: "A queen bed, over the garden",
    count: 10,
    price: 145,
  },
  RoomType { name: "Twin", description: "Two single beds, on the courtyard", count: 6, price: 130 },
  RoomType {
    name: "Lake View King",
    description: "A king bed and a balcony",
    count: 5,
    price: 195,
  },
  RoomType {
    name: "Attic Suite",
    description: "Sleeps four, with a sitting room",
    count: 2,
    price: 310,
  },
]

const first_names: List<Text> = [
  "Amara", "Ben", "Chiara", "Dev", "Elin", "Farid", "Grace", "Hugo", "Ines", "Jonas", "Keiko",
  "Liam", "Marta", "Noor", "Oscar", "Priya", "Rosa",
]

const last_names: List<Text> = [
  "Adeyemi", "Bergström", "Castillo", "Doyle", "Eriksen", "Fontaine", "Gupta", "Haddad", "Ito",
  "Jansen", "Kowalski", "Lindqvist", "Moreau", "Novak", "O'Brien", "Park", "Quinn", "Rossi",
  "Silva",
]

const notes: List<Text> = [
  "Arrives after 10 pm",
  "Needs a cot",
  "Ground floor, please",
  "Anniversary",
]

export mutation load(_: Staff, edit db: State, edit tx: Tx) {
  claim if succeeds {
    every key: (Int, Date) { (old db).nights.row(key) is none }
  }

  claim if succeeds {
    every id: Text { (old db).room_types.row(id) is none }
  }

  claim if succeeds {
    every id: Text { db.seasons.row(id) is none }
  }

  claim if succeeds { only_adds_to(old db, db, tx.now, db.tonight(tx.now)) }
  claim if succeeds { state.only_adds_history(old db, db, tx.user_id) }
  claim if succeeds { db.totals_are_current(db.tonight(tx.now)) }

  if db.room_types.size() > 0 or db.seasons.size() > 0 or db.nights.size() > 0 {
    fail calls.invalid("The sample can only be loaded into an empty book.")
  }

  for room in room_types { db.room_types.insert(tx.new_id(), room) }

  tonight = db.tonight(tx.now)
  friday = days_after(tonight.monday(), 11)  // of next week
  add_wedding(edit db, edit tx, "Okafor & Lind", friday, days_after(tonight, 2), guests: 5)
  add_wedding(
    edit db,
    edit tx,
    "Romero & Chen",
    days_after(friday, 14),
    days_after(tonight, 12),
    guests: 2,
  )
  add_other_guests(edit db, edit tx, tonight)
}

fn add_wedding(edit db: State, edit tx: Tx, name: Str, arrival: Date, deadline: Date, guests: Int) {
  claim if succeeds { only_adds_to(old db, db, tx.now, db.tonight(tx.now)) }
  claim if succeeds { state.only_adds_history(old db, db, tx.user_id) }

  ids = db.room_types.all().keys()
  terms = Terms {
    name,
    note: "The planner is June Abbott, on 555-0142.",
    arrival,
    departure: days_after(arrival, 2),
    deadline_date: deadline,
    lines: [
      TermsLine { room_type: ids[0], rooms: 7, rate: 120 },
      TermsLine { room_type: ids[1], rooms: 4, rate: 110 },
      TermsLine { room_type: ids[3], rooms: 1, rate: 250 },
    ],
  }

  party = blocks.set_aside(edit db, edit tx, terms)
  for i in 0..guests {
    invariant only_adds_to(old db, db, tx.now, db.tonight(tx.now))

    // Every third guest comes a night early and leaves a night late.
    extra = if i % 3 == 0 { 1 } else { 0 }
    dates = Dates {
      arrival: days_after(arrival, -extra),
      departure: days_after(arrival, 2 + extra),
    }

    book_if_free(edit db, edit tx, Stay { room_type: ids[i % 2], dates, party })
  }
}

fn add_other_guests(edit db: State, edit tx: Tx, tonight: Date) {
  claim if succeeds { only_adds_to(old db, db, tx.now, db.tonight(tx.now)) }
  claim if succeeds { state.only_adds_history(old db, db, tx.user_id) }

  ids = db.room_types.all().keys()
  var rng = random.new(7)
  for day in 0..28 {
    invariant only_adds_to(old db, db, tx.now, db.tonight(tx.now))

    for _ in 0..6 - day / 5 {
      dates = Dates {
        arrival: days_after(tonight, day),
        departure: days_after(tonight, day + 1 + rng.below(4)),
      }

      room_type = ids[[0, 0, 0, 1, 1, 2, 2, 3][rng.below(8)]]
      book_if_free(edit db, edit tx, Stay { room_type, dates, party: none })
    }
  }
}

fn book_if_free(edit db: State, edit tx: Tx, stay: Stay) {
  claim if succeeds { only_adds_to(old db, db, tx.now, db.tonight(tx.now)) }
  claim if succeeds { state.only_adds_history(old db, db, tx.user_id) }

  if stay.dates.arrival < db.tonight(tx.now) { panic("the sample begins tonight") }
  if stay.dates.nights().any(date => pricing.new_night(db, tx.now, stay, date) is none) { return }
  _ = stays.add(edit db, edit tx, stay, made_up_guest(db.stays.size()))
}

fn made_up_guest(index: Int) -> GuestDetails {
  GuestDetails {
    name: "{first_names[index * 5 % first_names.size]} {last_names[index * 7 % last_names.size]}",
    contact: "555-01{(index % 100).zero_pad(2)}",
    notes: notes.get(index % 9) else "",
  }
}

// The rules compare the start of a change with its end, so each step has to carry them along.
spec fn only_adds_to(was: State, db: State, now: Moment, tonight: Date) -> Bool {
  (if was.rooms_fit() { db.rooms_fit() })
    and (if was.blocks_are_held() { db.blocks_are_held() })
    and (if was.nights_match_stays() {
      db.nights_match_stays() and state.past_nights_stand(was, db, tonight)
    })
    and (if was.stays_are_in_their_rooms(tonight) { db.stays_are_in_their_rooms(tonight) })
    and (if is_all_in_time(was, now) { is_all_in_time(db, now) })
    and every number: Int {
      was.stays.row(number) is none or identical(db.stays.row(number), was.stays.row(number))
    }
}

spec fn is_all_in_time(db: State, now: Moment) -> Bool {
  every key: (Int, Date) {
    if db.nights.row(key) is some(night) and night.stock is :block(id) {
      db.blocks.row(id) is some(block)
        and now < block.deadline
        and db.stays.row(key.0) is some(stay)
        and stay.party == id
    }
  }
}
