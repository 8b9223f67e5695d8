// The four edits that take a room or give one back, and what each does to the counts.
part of state

pub fn State.add_hold(edit self, id: Text, hold: Hold) {
  claim @holds_change_by(old self, hold, 1)

  @holds.insert(id, hold)
  proof one_hold_changed(old self, self, id)
}

pub fn State.add_night(edit self, number: Int, night: Night) {
  claim @nights_change_by(old self, night, 1)

  @nights.insert((number, night.date), night)
  proof one_night_changed(old self, self, (number, night.date))
}

pub fn State.remove_hold(edit self, id: Text) {
  claim @holds_change_by(old self, (old self).holds.row(id), -1)

  @holds.remove(id)
  proof one_hold_changed(old self, self, id)
}

pub fn State.remove_night(edit self, key: (Int, Date)) {
  claim @nights_change_by(old self, (old self).nights.row(key), -1)

  @nights.remove(key)
  proof one_night_changed(old self, self, key)
}

// Each count that includes such a hold has moved by `step`, and no other count of holds has.
pub spec fn State.holds_change_by(self, was: State, changed: Hold?, step: Int) -> Bool {
  every room_type: Text {
    every date: Date {
      @holds_on(room_type, date).size()
        == was.holds_on(room_type, date).size()
          + (if changed is some(hold) and hold.room_type == room_type and hold.date == date {
            step
          } else {
            0
          })
    }
  }
    and every block_id: Text {
      every room_type: Text {
        every date: Date {
          @holds_of(block_id, room_type, date).size()
            == was.holds_of(block_id, room_type, date).size()
              + (if changed == Hold { block_id, room_type, date } { step } else { 0 })
        }
      }
    }
}

pub spec fn State.nights_change_by(self, was: State, changed: Night?, step: Int) -> Bool {
  every room_type: Text {
    every date: Date {
      @nights_on(room_type, date).size()
        == was.nights_on(room_type, date).size()
          + (if changed is some(night) and night.room_type == room_type and night.date == date {
            step
          } else {
            0
          })
    }
  }
    and every block_id: Text {
      every room_type: Text {
        every date: Date {
          @nights_from(block_id, room_type, date).size()
            == was.nights_from(block_id, room_type, date).size()
              + (if changed is some(night)
                  and night.stock == :block(block_id)
                  and night.room_type == room_type
                  and night.date == date {
                    step
                  } else {
                    0
                  })
        }
      }
    }
}
