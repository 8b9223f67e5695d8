// How the counts of validity.stet follow from the rows. None of this runs.
part of state

proof fn taken_has_a_row(db: State, room_type: Text, date: Date) {
  claim if db.taken(room_type, date) > 0 {
    (any id: Text {
      db.holds.row(id) is some(hold) and hold.room_type == room_type and hold.date == date
    })
      or (any key: (Int, Date) {
        db.nights.row(key) is some(night) and night.room_type == room_type and night.date == date
      })
  }

  (holds, nights) = (db.holds_on(room_type, date), db.nights_on(room_type, date))
  prove if holds.size() > 0 { holds.has(holds.keys()[0]) }
  prove if nights.size() > 0 { nights.has(nights.keys()[0]) }
}

pub proof fn no_holds_count_as_none(db: State, block_id: Text) {
  require every id: Text { db.holds.row(id)?.block_id != block_id }
  claim every room_type: Text {
    every date: Date { db.holds_of(block_id, room_type, date).size() == 0 }
  } by {
    holds = db.holds_of(block_id, room_type, date)
    prove if holds.size() > 0 { holds.has(holds.keys()[0]) }
  }
}

pub proof fn booked_has_a_row(db: State, block_id: Text, room_type: Text, date: Date) {
  claim if db.nights_from(block_id, room_type, date).size() > 0 {
    any key: (Int, Date) {
      db.nights.row(key) is some(night)
        and night.stock == :block(block_id)
        and night.room_type == room_type
        and night.date == date
    }
  }
}

proof fn same_size_but_for<K: Key, V>(was: SpecMap<K, V>, now: SpecMap<K, V>, key: K) {
  require every other: K { other == key or was.has(other) == now.has(other) }
  claim was.size() - (if was.has(key) { 1 } else { 0 })
    == now.size() - (if now.has(key) { 1 } else { 0 })

  // Each has no more other keys than the other does.
  pigeonhole(was.without(key).keys(), it => it, now.without(key).keys())
  pigeonhole(now.without(key).keys(), it => it, was.without(key).keys())
}

// An edit to one hold changes no count but by that hold.
pub proof fn one_hold_changed(was: State, db: State, id: Text) {
  require db.holds.differs_only_at(was.holds, id)
  claim every room_type: Text {
    every date: Date {
      db.holds_on(room_type, date).size()
          - (if db.holds_on(room_type, date).has(id) { 1 } else { 0 })
        == was.holds_on(room_type, date).size()
          - (if was.holds_on(room_type, date).has(id) { 1 } else { 0 })
    }
  } by {
    same_size_but_for(was.holds_on(room_type, date), db.holds_on(room_type, date), id)
  }

  claim every block_id: Text {
    every room_type: Text {
      every date: Date {
        db.holds_of(block_id, room_type, date).size()
            - (if db.holds_of(block_id, room_type, date).has(id) { 1 } else { 0 })
          == was.holds_of(block_id, room_type, date).size()
            - (if was.holds_of(block_id, room_type, date).has(id) { 1 } else { 0 })
      }
    }
  } by {
    same_size_but_for(
      was.holds_of(block_id, room_type, date),
      db.holds_of(block_id, room_type, date),
      id,
    )
  }
}

pub proof fn one_night_changed(was: State, db: State, key: (Int, Date)) {
  require db.nights.differs_only_at(was.nights, key)
  claim every room_type: Text {
    every date: Date {
      db.nights_on(room_type, date).size()
          - (if db.nights_on(room_type, date).has(key) { 1 } else { 0 })
        == was.nights_on(room_type, date).size()
          - (if was.nights_on(room_type, date).has(key) { 1 } else { 0 })
    }
  } by {
    same_size_but_for(was.nights_on(room_type, date), db.nights_on(room_type, date), key)
  }

  claim every block_id: Text {
    every room_type: Text {
      every date: Date {
        db.nights_from(block_id, room_type, date).size()
            - (if db.nights_from(block_id, room_type, date).has(key) { 1 } else { 0 })
          == was.nights_from(block_id, room_type, date).size()
            - (if was.nights_from(block_id, room_type, date).has(key) { 1 } else { 0 })
      }
    }
  } by {
    same_size_but_for(
      was.nights_from(block_id, room_type, date),
      db.nights_from(block_id, room_type, date),
      key,
    )
  }
}
