// The small hotel that most scenes are played in. A scene starts on Monday, March 1, at 09:00 UTC.
import time { Date }
import server/scenarios { TestClient }
import ./account { signed_in }
import ./blocks { BlockHead, Terms, TermsLine }
import ./calendar
import ./rooms { add_room }

pub data Inn { manager: TestClient, double: Text, suite: Text }

// It has three Doubles at $100, and one Suite at $250.
pub fn open_inn() -> Inn {
  manager = signed_in("manager")
  (double, suite) = (add_room(manager, "Double", 3, 100), add_room(manager, "Suite", 1, 250))
  Inn { manager, double, suite }
}

pub fn march(day: Int) -> Date { Date.of(2027, 3, day) else panic("March has no such day") }

// Doubles at $80 on the nights of March 12 and 13, held until 18:00 on March 5.
pub fn Inn.wedding_terms(self, rooms: Int = 2) -> Terms {
  Terms {
    name: "Lee wedding",
    arrival: march(12),
    departure: march(14),
    deadline_date: march(5),
    lines: [TermsLine { room_type: @double, rooms, rate: 80 }],
  }
}

pub fn Inn.add_wedding(self, rooms: Int = 2) -> Text {
  @manager.send(Server.blocks.add(@wedding_terms(rooms)))
}

pub fn Inn.wedding_head(self) -> BlockHead {
  copy @manager.send(Server.calendar.fortnight(march(12))).blocks[0]
}

// The Doubles that are "free blocked booked" on each night from `first` through `last` of March.
pub fn Inn.doubles(self, first: Int, last: Int) -> List<Text> {
  tallies = copy @manager.send(Server.calendar.fortnight(march(first))).rows[0].tallies
  tallies[..last - first + 1].map(tally => "{tally.free} {tally.blocked} {tally.booked}")
}
