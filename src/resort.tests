// The hotel of the scenes about prices. A scene starts on Monday, March 1, 2027, at 09:00 UTC.
import calls { ExportCall }
import time { Date }
import server/scenarios { TestClient }
import ../share/bill { Item }
import ./account { signed_in }
import ./blocks { Terms, TermsLine }
import ./quotes { Quote, ask }
import ./rooms { add_room, set_weekend_price }
import ./stays { Request, to_book_as, to_change_as }

pub data Resort { manager: TestClient, double: Text, suite: Text }

// It has four Doubles at $100, or $130 on weekends, and two Suites at $250.
pub fn open_resort() -> Resort {
  manager = signed_in("manager")
  (double, suite) = (add_room(manager, "Double", 4, 100), add_room(manager, "Suite", 2, 250))
  set_weekend_price(manager, double, 130)
  Resort { manager, double, suite }
}

// The Lee wedding holds Doubles from July 9 to 11 at $90, until June 1.
pub fn Resort.add_wedding(self, rooms: Int = 1) -> Text {
  terms = Terms {
    name: "Lee wedding",
    arrival: on("07-09"),
    departure: on("07-11"),
    deadline_date: on("06-01"),
    lines: [TermsLine { room_type: @double, rooms, rate: 90 }],
  }

  @manager.send(Server.blocks.add(terms))
}

// Takes a month and a day of 2027, as in "07-09".
pub fn on(day: Str) -> Date { Date.parse("2027-{day}") else panic("2027 has no such day") }

fn request(room_type: Str, arrival: Str, departure: Str) -> Request {
  Request { room_type, arrival: on(arrival), departure: on(departure) }
}

pub fn Resort.quote(
  self,
  room_type: Str,
  arrival: Str,
  departure: Str,
  party: Text? = none,
) -> Quote {
  offered = ask(@manager, Server.quotes.for_booking(on(arrival), on(departure), party))
  offered.first_where(it => it.room_type == room_type) else panic("not quoted")
}

pub fn Resort.to_book(
  self,
  room_type: Str,
  arrival: Str,
  departure: Str,
  party: Text? = none,
) -> ExportCall<Int> {
  to_book_as(@manager, request(room_type, arrival, departure), party)
}

pub fn Resort.book(self, room_type: Str, arrival: Str, departure: Str, party: Text? = none) -> Int {
  @manager.send(@to_book(room_type, arrival, departure, party))
}

pub fn Resort.change(self, number: Int, room_type: Str, arrival: Str, departure: Str) {
  @manager.send(to_change_as(@manager, number, request(room_type, arrival, departure)))
}

pub fn Resort.bill(self, number: Int) -> Text {
  itemized(@manager.send(Server.stays.booking(number)).items)
}

// As in "100, 150 (Summer), 180 (Summer, weekend) = 430".
pub fn itemized(items: [Item]) -> Text {
  nights = items.map(item => {
    if item.basis.in_words() is some(words) { "{item.price} ({words})" } else { "{item.price}" }
  })

  "{nights.join(", ")} = {bill.total(items)}".replace(".00", "")
}
