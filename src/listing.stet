// Stays as the screens list them.
import fields
import text_search
import time { Date }
import extra/data_table { Query, ServerPage }
import server/backend { Now, User }
import ../share/values { Money }
import ./access
import ./rows { Guest, Stay }
import ./state { State }

pub type Status = upcoming | arriving | staying | leaving | past | canceled

pub data ListedStay {
  key number: Int,
  guest: Text,
  contact: Text,
  notes: Text,
  room_name: Text,
  arrival: Date,
  departure: Date,
  party: Text?,
  wedding_name: Text?,
  total: Money,
  status: Status,
}

pub ListedStay is fields.Fields

pub fn status_of(stay: Stay, tonight: Date) -> Status {
  if stay.is_canceled { return :canceled }
  if tonight < stay.dates.arrival { return :upcoming }
  if tonight == stay.dates.arrival { return :arriving }
  if tonight < stay.dates.departure { return :staying }
  if tonight == stay.dates.departure { :leaving } else { :past }
}

pub fn listed(db: State, user: User, tonight: Date, number: Int) -> ListedStay {
  (stay, guest) = (access.stay(db, number), access.guest(db, user, number))
  ListedStay {
    number,
    guest: guest.name,
    contact: guest.contact,
    notes: guest.notes,
    room_name: db.room_name(stay.room_type),
    arrival: stay.dates.arrival,
    departure: stay.dates.departure,
    party: stay.party,
    wedding_name: wedding_name(db, stay),
    total: db.price_of(number),
    status: status_of(stay, tonight),
  }
}

export query one(user: User, db: State, now: Now, number: Int) -> ListedStay {
  listed(db, user, db.tonight(now), number)
}

pub fn all_listed(db: State, user: User, tonight: Date, numbers: [Int]) -> List<ListedStay> {
  numbers.map(number => listed(db, user, tonight, number))
}

// This finds and sorts the stays' numbers, and only adds up the prices of the page that's shown.
export query search(user: User, db: State, now: Now, query: Query) -> ServerPage<ListedStay> {
  tonight = db.tonight(now)
  (words, statuses) = (query.search_words(), query.filter_values("status"))
  order = query.order("-number")
  var found = List<(SortKey, Int)>()
  for row in db.stays.all() {
    (number, stay) = (row.key(), row.value())
    if not statuses.is_empty() and not statuses.has(status_of(stay, tonight).name) { continue }
    guest = access.guest(db, user, number)
    if has_words(db, number, stay, guest, words) {
      found.push((sort_key(order.field, stay, guest), number))
    }
  }

  found.sort()
  if order.is_descending { found.reverse() }
  page = query.page_of(found.map(it => it.1))
  ServerPage {
    rows: all_listed(db, user, tonight, page.rows),
    total: page.total,
    query: page.query,
  }
}

fn has_words(db: State, number: Int, stay: Stay, guest: Guest, words: [Text]) -> Bool {
  if words.is_empty() { return true }
  text: Text = "{number} {guest.name} {guest.contact} {wedding_name(db, stay) else ""}"
  words.all(word => text_search.contains(text, word))
}

fn wedding_name(db: State, stay: Stay) -> Text? { db.blocks.get(try stay.party)?.name }

type SortKey = (Int, Text)

fn sort_key(field: Str, stay: Stay, guest: Guest) -> SortKey {
  match field {
    "guest" => (0, text_search.fold(guest.name))
    "arrival" => (stay.dates.arrival.day_number(), "")
    "departure" => (stay.dates.departure.day_number(), "")
    else => (0, "")
  }
}
