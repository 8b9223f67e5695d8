// What scenes share. A scene starts on Monday, March 1, 2027, just after 9:00 UTC.
import calls { Edit, ExportCall, Seen }
import test_tabs { BrowserTab, css }
import time { Date }
import server/scenarios {
  Checkpoint, TestClient, anonymous, as_user, becomes_true, checkpoint, last_as_reply, move_clock,
  wait,
}
import ../share/answer { Answer }
import ../share/bill { Item }
import ../share/values { Currency, MinimumStay, Name, Price }
import ./account
import ./blocks { BlockHead, Terms, TermsLine }
import ./calendar
import ./history
import ./hotel { Settings }
import ./people
import ./quotes { Quote }
import ./reset
import ./roles { Role }
import ./rooms { ListedRoom, RoomDetails }
import ./seasons { SeasonLine, SeasonTerms }
import ./stays { GuestDetails, Request }

// ## People

// The settings in `play` add a manager, who is `signed_in("manager")`.
pub fn signed_in(name: Str) -> TestClient {
  signing_in = Server.account.sign_in("{name}@example.com", "a-password")
  as_user(name).with_login(anonymous().post_call(signing_in))
}

// Returns someone whom the manager has invited, and their account's id.
pub fn invited(name: Str, role: Role = :clerk) -> (TestClient, Text) {
  (admin, since) = (signed_in("manager"), checkpoint())
  admin.send(Server.people.invite(name, "{name}@example.com", role))
  anonymous().send(Server.reset.set_password(mailed_code(name, since), "a-password"))
  (signed_in(name), id_of(admin, name))
}

pub fn clerk(name: Str) -> TestClient { invited(name).0 }

pub fn id_of(staff: TestClient, name: Str) -> Text {
  everyone = staff.send(Server.people.list())
  copy (everyone.first_where(it => it.email == "{name}@example.com") else panic("not listed")).id
}

// Returns the code in the newest mail to them, which starts with that or with a link that ends in
// it.
pub fn mailed_code(name: Str, since: Checkpoint) -> Text {
  to_them: Text = "MAIL {name.lower_ascii()}@example.com"
  expect becomes_true(20s, () => not since.outgoing_calls(to_them).is_empty())
  line = copy last_as_reply(since.outgoing_calls(to_them)).body.lines()[0]
  Text(line.cut('#').1 else line)
}

// ## The hotels

pub data Inn { manager: TestClient, double: Text, suite: Text }

// It has three Doubles at $100, and one Suite at $250.
pub fn open_inn() -> Inn {
  manager = signed_in("manager")
  (double, suite) = (add_room(manager, "Double", 3, 100), add_room(manager, "Suite", 1, 250))
  Inn { manager, double, suite }
}

pub fn march(day: Int) -> Date { Date.of(2027, 3, day) else panic("March has no such day") }

// Doubles at $80 on the nights of March 12 and 13, held until 18:00 on March 5.
pub fn Inn.wedding_terms(self, rooms: Int = 2) -> Terms {
  Terms {
    name: "Lee wedding",
    arrival: march(12),
    departure: march(14),
    deadline_date: march(5),
    lines: [TermsLine { room_type: @double, rooms, rate: 80 }],
  }
}

pub fn Inn.add_wedding(self, rooms: Int = 2) -> Text {
  @manager.send(Server.blocks.add(@wedding_terms(rooms)))
}

pub fn Inn.wedding_head(self) -> BlockHead {
  copy @manager.send(Server.calendar.fortnight(march(12))).blocks[0]
}

// The Doubles that are "free blocked booked" on each night from `first` through `last` of March.
pub fn Inn.doubles(self, first: Int, last: Int) -> List<Text> {
  tallies = copy @manager.send(Server.calendar.fortnight(march(first))).rows[0].tallies
  tallies[..last - first + 1].map(tally => "{tally.free} {tally.blocked} {tally.booked}")
}

// It's then March 4, and there's a stay with each status.
pub fn busy_inn() -> Inn {
  inn = open_inn()
  desk = inn.manager
  _ = booked(desk, inn.double, 1, 3, name: "Pat Past")
  _ = booked(desk, inn.double, 2, 4, name: "Lou Leaving")
  _ = booked(desk, inn.suite, 3, 6, name: "Sam Staying")
  _ = booked(desk, inn.double, 4, 5, name: "Áda Arriving")
  _ = booked(desk, inn.double, 11, 13, inn.add_wedding(), name: "Uma Upcoming")
  desk.send(to_cancel(desk, booked(desk, inn.double, 4, 7, name: "Cal Canceled")))
  wait(72h)
  inn
}

pub data Resort { manager: TestClient, double: Text, suite: Text }

// It has four Doubles at $100, or $130 on weekends, and two Suites at $250.
pub fn open_resort() -> Resort {
  manager = signed_in("manager")
  (double, suite) = (add_room(manager, "Double", 4, 100), add_room(manager, "Suite", 2, 250))
  set_weekend_price(manager, double, 130)
  Resort { manager, double, suite }
}

// The Lee wedding holds Doubles from July 9 to 11 at $90, until June 1.
pub fn Resort.add_wedding(self, rooms: Int = 1) -> Text {
  terms = Terms {
    name: "Lee wedding",
    arrival: on("07-09"),
    departure: on("07-11"),
    deadline_date: on("06-01"),
    lines: [TermsLine { room_type: @double, rooms, rate: 90 }],
  }

  @manager.send(Server.blocks.add(terms))
}

// Takes a month and a day of 2027, as in "07-09".
pub fn on(day: Str) -> Date { Date.parse("2027-{day}") else panic("2027 has no such day") }

fn request(room_type: Str, arrival: Str, departure: Str) -> Request {
  Request { room_type, arrival: on(arrival), departure: on(departure) }
}

pub fn Resort.quote(
  self,
  room_type: Str,
  arrival: Str,
  departure: Str,
  party: Text? = none,
) -> Quote {
  offered = ask(@manager, Server.quotes.for_booking(on(arrival), on(departure), party))
  offered.first_where(it => it.room_type == room_type) else panic("not quoted")
}

pub fn Resort.to_book(
  self,
  room_type: Str,
  arrival: Str,
  departure: Str,
  party: Text? = none,
) -> ExportCall<Int> {
  to_book_as(@manager, request(room_type, arrival, departure), party)
}

pub fn Resort.book(self, room_type: Str, arrival: Str, departure: Str, party: Text? = none) -> Int {
  @manager.send(@to_book(room_type, arrival, departure, party))
}

pub fn Resort.change(self, number: Int, room_type: Str, arrival: Str, departure: Str) {
  @manager.send(to_change_as(@manager, number, request(room_type, arrival, departure)))
}

pub fn Resort.bill(self, number: Int) -> Text {
  itemized(@manager.send(Server.stays.booking(number)).items)
}

// As in "100, 150 (Summer), 180 (Summer, weekend) = 430".
pub fn itemized(items: [Item]) -> Text {
  nights = items.map(item => {
    if item.basis.in_words() is some(words) { "{item.price} ({words})" } else { "{item.price}" }
  })

  "{nights.join(", ")} = {bill.total(items)}".replace(".00", "")
}

pub fn set_hotel(client: TestClient, zone: Str, currency: Currency = :usd) {
  saved = client.send(Server.hotel.settings())
  _ = client.send(Server.hotel.update(Edit.of(saved, Settings { ..saved, zone, currency })))
}

pub fn add_room(manager: TestClient, name: Str, count: Int, price: Price) -> Text {
  manager.send(Server.rooms.add(RoomDetails { name, description: "", count, price }))
}

pub fn listed_room(client: TestClient, id: Str) -> ListedRoom {
  client.send(Server.rooms.list()).first_where(room => room.id == id) else panic("not listed")
}

pub fn set_room(manager: TestClient, id: Str, count: Int, price: Price) {
  saved = listed_room(manager, id).details
  _ = manager.send(Server.rooms.update(id, Edit.of(saved, RoomDetails { ..saved, count, price })))
}

pub fn set_weekend_price(manager: TestClient, id: Str, weekend_price: Price?) {
  saved = listed_room(manager, id).details
  _ = manager.send(Server.rooms.update(id, Edit.of(saved, RoomDetails { ..saved, weekend_price })))
}

// ## Blocks

// A scene starts at 09:00 on March 1, and the wedding's deadline is at 18:00 on March 5.
pub const until_deadline = 105h

// A query counts an overdue block as released, so this asks from before the deadline.
pub fn is_release_saved(inn: Inn) -> Bool {
  move_clock(-2h)
  not inn.wedding_head().is_open
}

pub fn edit_block(inn: Inn, id: Str, make_edit: fn(edit Terms)) {
  saved = inn.manager.send(Server.blocks.terms(id))
  var typed = copy saved
  make_edit(edit typed)
  _ = inn.manager.send(Server.blocks.update(id, Edit.of(saved, typed)))
}

// ## Seasons

// A season in which one room type is $200 a night.
pub fn season(
  name: Name,
  first: Str,
  last: Str,
  room_type: Str,
  minimum: MinimumStay = 1,
) -> SeasonTerms {
  lines: List<SeasonLine> = [SeasonLine { room_type, nightly: 200 }]
  SeasonTerms { name, first_night: on(first), last_night: on(last), minimum, lines }
}

pub fn add_season(resort: Resort, typed: SeasonTerms) -> Text {
  resort.manager.send(Server.seasons.add(typed))
}

// Summer is July and August, with Doubles at $150, or $180 on weekends. Within it, the Regatta has
// the nights of July 9 to 11, a Friday to a Sunday, at $220 and with a minimum of 3. This returns
// their ids. The order shouldn't matter, so it can be turned round.
pub fn add_seasons(resort: Resort, is_regatta_first: Bool = false) -> (Text, Text) {
  var summer = season("Summer", "07-01", "08-31", resort.double)
  var regatta = season("Regatta", "07-09", "07-11", resort.double, minimum: 3)
  summer.lines[0] = SeasonLine { room_type: resort.double, nightly: 150, weekend: 180 }
  regatta.lines[0].nightly = 220
  if not is_regatta_first {
    return (add_season(resort, summer), add_season(resort, regatta))
  }

  regatta_id = add_season(resort, regatta)
  (add_season(resort, summer), regatta_id)
}

pub fn to_edit_season(
  resort: Resort,
  id: Str,
  make_edit: fn(edit SeasonTerms),
) -> ExportCall<SeasonTerms> {
  saved = resort.manager.send(Server.seasons.terms(id))
  var typed = copy saved
  make_edit(edit typed)
  Server.seasons.update(id, Edit.of(saved, typed))
}

pub fn edit_season(resort: Resort, id: Str, make_edit: fn(edit SeasonTerms)) {
  _ = resort.manager.send(to_edit_season(resort, id, make_edit))
}

pub fn to_delete_season(resort: Resort, id: Str) -> ExportCall<()> {
  all = resort.manager.send(Server.seasons.list())
  Server.seasons.delete(Seen.of(all.first_where(it => it.id == id) else panic("not listed")))
}

// Gives the resort its Summer, with Doubles at $150, or $180 on weekends, and the Lee wedding, with
// two Doubles. This returns their ids.
pub fn add_summer_and_wedding(resort: Resort) -> (Text, Text) {
  var summer = season("Summer", "07-01", "08-31", resort.double)
  summer.lines[0] = SeasonLine { room_type: resort.double, nightly: 150, weekend: 180 }
  (add_season(resort, summer), resort.add_wedding(rooms: 2))
}

// ## Stays

// Returns the offer, or fails with the reason why there's none, as saving would.
pub fn ask<T: Owned + Copy>(client: TestClient, call: ExportCall<Answer<T>>) -> T {
  match client.send(call) {
    :offer(offered) => offered
    :refusal(reason) => fail calls.invalid(reason)
  }
}

// Writes each night as its day of the month, its stock, its price and any wording.
pub fn in_brief(items: [Item]) -> List<Text> {
  items.map(night => {
    basis = night.basis.in_words() else ""
    Text("{night.date.day} {night.block_name else "general"} {night.price} {basis}".trim())
  })
}

fn items_for(room_type: Str, offered: [Quote]) -> Seen<List<Item>> {
  Seen.of(
    copy (offered.first_where(it => it.room_type == room_type) else panic("not quoted")).items
  )
}

// Gets a quote for two days in March, and returns the call that would book it.
pub fn to_book(
  client: TestClient,
  room_type: Str,
  arrival: Int,
  departure: Int,
  party: Text? = none,
  name: Str = "Ida Marsh",
) -> ExportCall<Int> {
  request = Request { room_type, arrival: march(arrival), departure: march(departure) }
  to_book_as(client, request, party, name)
}

pub fn to_book_as(
  client: TestClient,
  request: Request,
  party: Text?,
  name: Str = "Ida Marsh",
) -> ExportCall<Int> {
  offered = ask(client, Server.quotes.for_booking(request.arrival, request.departure, party))
  Server.stays.book(request, party, items_for(request.room_type, offered), GuestDetails { name })
}

pub fn booked(
  client: TestClient,
  room_type: Str,
  arrival: Int,
  departure: Int,
  party: Text? = none,
  name: Str = "Ida Marsh",
) -> Int {
  client.send(to_book(client, room_type, arrival, departure, party, name))
}

// Gets a quote for new dates, and returns the call that would change the stay.
pub fn to_change(
  client: TestClient,
  number: Int,
  room_type: Str,
  arrival: Int,
  departure: Int,
) -> ExportCall<()> {
  request = Request { room_type, arrival: march(arrival), departure: march(departure) }
  to_change_as(client, number, request)
}

pub fn to_change_as(client: TestClient, number: Int, request: Request) -> ExportCall<()> {
  offered = ask(client, Server.quotes.for_change(number, request.arrival, request.departure))
  seen = Seen.of(client.send(Server.stays.booking(number)))
  Server.stays.change(seen, request, items_for(request.room_type, offered))
}

pub fn to_cancel(client: TestClient, number: Int) -> ExportCall<()> {
  Server.stays.cancel(Seen.of(client.send(Server.stays.booking(number))))
}

// Asks what a canceled stay would come back with, and returns the call that would bring it back.
pub fn to_bring_back(client: TestClient, number: Int) -> ExportCall<()> {
  offered = ask(client, Server.quotes.for_bringing_back(number))
  seen = Seen.of(client.send(Server.stays.booking(number)))
  Server.stays.bring_back(seen, Seen.of(offered.items))
}

pub fn nights_of(client: TestClient, number: Int) -> List<Text> {
  in_brief(client.send(Server.stays.booking(number)).items)
}

pub fn rooms_on(resort: Resort, room_type: Str, day: Str) -> Text {
  resort.manager.send(Server.calendar.night(room_type, on(day))).tally.in_words()
}

pub fn cancel(client: TestClient, number: Int) { client.send(to_cancel(client, number)) }

pub fn bring_back(client: TestClient, number: Int) { client.send(to_bring_back(client, number)) }

// Books a stay and cancels it.
pub fn canceled_stay(inn: Inn, room_type: Str, first: Int, end: Int, party: Text? = none) -> Int {
  number = booked(inn.manager, room_type, first, end, party)
  cancel(inn.manager, number)
  number
}

// Gives the newest first.
pub fn events(client: TestClient, number: Int) -> List<Text> {
  client.send(Server.history.of_stay(number)).map(entry => Text(entry.event.name))
}

// ## Screens

pub fn sign_in_by_form(tab: BrowserTab, name: Str, password: Str) {
  tab.type("Email", "{name}@example.com")
  tab.type("Password", password)
  tab.click("Sign in")
}

pub fn bill_rows(tab: BrowserTab) -> List<Text> { tab.texts(css(".bill tbody tr, .bill tfoot tr")) }

// Asking for a box moves the test to Chromium, whose date fields take one key at a time.
pub fn press_keys(tab: BrowserTab, label: Str, keys: [Str]) {
  _ = tab.bounding_box(label)
  tab.press_in(label, keys[0])
  for key in keys[1..] { tab.press(key) }
}
