// What scenes share. A scene starts on Monday, March 1, 2027, just after 9:00 UTC.
//
// The manager does whatever an Inn is asked to, unless `by` names someone else. A method that
// begins with `to_` looks at the book and returns a call, to be sent later or by anyone.
import calls { Edit, ExportCall, Seen }
import test_tabs { BrowserTab, css }
import time { Date, TimeOfDay }
import server/scenarios {
  Checkpoint, TestClient, anonymous, as_user, becomes_true, checkpoint, last_as_reply, move_clock,
  wait,
}
import ../share/answer { Answer }
import ../share/bill { Item }
import ../share/values { Currency, MinimumStay, Name, Price }
import ./account
import ./blocks { BlockHead, Terms, TermsLine }
import ./calendar
import ./history
import ./hotel { Settings }
import ./people
import ./quotes { Quote }
import ./reset
import ./roles { Role }
import ./rooms { ListedRoom, RoomDetails }
import ./seasons { SeasonLine, SeasonTerms }
import ./stays { Booking, GuestDetails, Request }

// ## Dates and times

pub fn january(day: Int, year: Int = 2027) -> Date { date(year, 1, day) }
pub fn february(day: Int, year: Int = 2027) -> Date { date(year, 2, day) }
pub fn march(day: Int, year: Int = 2027) -> Date { date(year, 3, day) }
pub fn june(day: Int, year: Int = 2027) -> Date { date(year, 6, day) }
pub fn july(day: Int, year: Int = 2027) -> Date { date(year, 7, day) }
pub fn august(day: Int, year: Int = 2027) -> Date { date(year, 8, day) }
pub fn september(day: Int, year: Int = 2027) -> Date { date(year, 9, day) }
pub fn november(day: Int, year: Int = 2027) -> Date { date(year, 11, day) }
pub fn december(day: Int, year: Int = 2027) -> Date { date(year, 12, day) }

fn date(year: Int, month: Int, day: Int) -> Date {
  Date.of(year, month, day) else panic("there's no such day")
}

// A moment in UTC, which is the hotel's zone unless the scene has set another.
pub fn at(day: Date, clock: Str = "09:00") -> Moment {
  time_of_day = TimeOfDay.parse(clock) else panic("there's no such time")
  day.start_of_day() + Duration.from_ms(time_of_day.ms_since_midnight())
}

pub fn wait_until(moment: Moment) { wait(time_until(moment)) }

// No time passes, so the job that watches deadlines takes up to 2 s to notice.
pub fn move_clock_to(moment: Moment) { move_clock(time_until(moment)) }

fn time_until(moment: Moment) -> Duration { Duration.from_ms(moment.ms() - checkpoint().at) }

// ## People

// The settings in `play` add a manager, who is `signed_in("manager")`.
pub fn signed_in(name: Str) -> TestClient {
  signing_in = Server.account.sign_in("{name}@example.com", "a-password")
  as_user(name).with_login(anonymous().post_call(signing_in))
}

// Returns someone whom the manager has invited, and their account's id.
pub fn invited(name: Str, role: Role = :clerk) -> (TestClient, Text) {
  (admin, since) = (signed_in("manager"), checkpoint())
  admin.send(Server.people.invite(name, "{name}@example.com", role))
  anonymous().send(Server.reset.set_password(mailed_code(name, since), "a-password"))
  (signed_in(name), id_of(admin, name))
}

pub fn clerk(name: Str) -> TestClient { invited(name).0 }

pub fn id_of(staff: TestClient, name: Str) -> Text {
  everyone = staff.send(Server.people.list())
  copy (everyone.first_where(it => it.email == "{name}@example.com") else panic("not listed")).id
}

// Returns the code in the newest mail to them, which starts with that or with a link that ends in
// it.
pub fn mailed_code(name: Str, since: Checkpoint) -> Text {
  to_them: Text = "MAIL {name.lower_ascii()}@example.com"
  expect becomes_true(20s, () => not since.outgoing_calls(to_them).is_empty())
  line = copy last_as_reply(since.outgoing_calls(to_them)).body.lines()[0]
  Text(line.cut('#').1 else line)
}

// ## The hotel

pub data Inn { manager: TestClient, double: Text, suite: Text }

// Most scenes are played here. It has three Doubles at $100, and one Suite at $250.
pub fn open_inn() -> Inn { open_with(doubles: 3, suites: 1) }

// The scenes about prices have four Doubles at $100, or $130 on weekends, and two Suites at $250.
pub fn open_resort() -> Inn {
  resort = open_with(doubles: 4, suites: 2)
  set_weekend_price(resort.manager, resort.double, 130)
  resort
}

fn open_with(doubles: Int, suites: Int) -> Inn {
  manager = signed_in("manager")
  double = add_room(manager, "Double", doubles, 100)
  Inn { manager, double, suite: add_room(manager, "Suite", suites, 250) }
}

// On March 4, there's a stay with each status.
pub fn busy_inn() -> Inn {
  inn = open_inn()
  _ = inn.book(inn.double, march(1), march(3), name: "Pat Past")
  _ = inn.book(inn.double, march(2), march(4), name: "Lou Leaving")
  _ = inn.book(inn.suite, march(3), march(6), name: "Sam Staying")
  _ = inn.book(inn.double, march(4), march(5), name: "Áda Arriving")
  _ = inn.book(inn.double, march(11), march(13), inn.add_wedding(), name: "Uma Upcoming")
  inn.cancel(inn.book(inn.double, march(4), march(7), name: "Cal Canceled"))
  wait_until(at(march(4)))
  inn
}

pub fn set_hotel(client: TestClient, zone: Str, currency: Currency = :usd) {
  saved = client.send(Server.hotel.settings())
  _ = client.send(Server.hotel.update(Edit.of(saved, Settings { ..saved, zone, currency })))
}

pub fn add_room(manager: TestClient, name: Str, count: Int, price: Price) -> Text {
  manager.send(Server.rooms.add(RoomDetails { name, description: "", count, price }))
}

pub fn listed_room(client: TestClient, id: Str) -> ListedRoom {
  client.send(Server.rooms.list()).first_where(room => room.id == id) else panic("not listed")
}

pub fn set_room(manager: TestClient, id: Str, count: Int, price: Price) {
  saved = listed_room(manager, id).details
  _ = manager.send(Server.rooms.update(id, Edit.of(saved, RoomDetails { ..saved, count, price })))
}

pub fn set_weekend_price(manager: TestClient, id: Str, weekend_price: Price?) {
  saved = listed_room(manager, id).details
  _ = manager.send(Server.rooms.update(id, Edit.of(saved, RoomDetails { ..saved, weekend_price })))
}

// The calendar's "free blocked booked" for the night of `first`, or for each one through `last`.
pub fn Inn.rooms(self, room_type: Str, first: Date, last: Date? = none) -> List<Text> {
  rows = @manager.send(Server.calendar.fortnight(first)).rows
  row = rows.first_where(it => it.id == room_type) else panic("not listed")
  tallies = row.tallies[..time.days_between(first, last else first) + 1]
  tallies.map(tally => "{tally.free} {tally.blocked} {tally.booked}")
}

// ## Blocks

// Doubles at $80 on the nights of March 12 and 13, held until 18:00 on March 5.
pub fn Inn.wedding_terms(self, rooms: Int = 2) -> Terms {
  Terms {
    name: "Lee wedding",
    arrival: march(12),
    departure: march(14),
    deadline_date: march(5),
    lines: [TermsLine { room_type: @double, rooms, rate: 80 }],
  }
}

pub fn lee_deadline() -> Moment { at(march(5), "18:00") }

pub fn Inn.add_wedding(self, rooms: Int = 2) -> Text {
  @manager.send(Server.blocks.add(@wedding_terms(rooms)))
}

// The same wedding in summer, with Doubles at $90 on the nights of July 9 and 10, until June 1.
pub fn Inn.add_july_wedding(self, rooms: Int = 1) -> Text {
  var terms = Terms { ..@wedding_terms(rooms), arrival: july(9), departure: july(11) }
  (terms.deadline_date, terms.lines[0].rate) = (june(1), 90)
  @manager.send(Server.blocks.add(terms))
}

pub fn Inn.wedding_head(self) -> BlockHead {
  copy @manager.send(Server.calendar.fortnight(march(12))).blocks[0]
}

// A query counts an overdue block as released, so this asks from before the deadline.
pub fn Inn.is_release_saved(self) -> Bool {
  move_clock_to(lee_deadline() - 1h)
  not @wedding_head().is_open
}

pub fn Inn.to_edit_block(self, id: Str, make_edit: fn(edit Terms)) -> ExportCall<Terms> {
  saved = @manager.send(Server.blocks.terms(id))
  var typed = copy saved
  make_edit(edit typed)
  Server.blocks.update(id, Edit.of(saved, typed))
}

pub fn Inn.edit_block(self, id: Str, make_edit: fn(edit Terms)) {
  _ = @manager.send(@to_edit_block(id, make_edit))
}

// ## Seasons

// A season in which one room type is $200 a night.
pub fn season(
  name: Name,
  first_night: Date,
  last_night: Date,
  room_type: Str,
  minimum: MinimumStay = 1,
) -> SeasonTerms {
  lines: List<SeasonLine> = [SeasonLine { room_type, nightly: 200 }]
  SeasonTerms { name, first_night, last_night, minimum, lines }
}

pub fn Inn.add_season(self, typed: SeasonTerms) -> Text { @manager.send(Server.seasons.add(typed)) }

// July and August, with Doubles at $150, or $180 on weekends.
pub fn Inn.add_summer(self) -> Text {
  var summer = season("Summer", july(1), august(31), @double)
  summer.lines[0] = SeasonLine { room_type: @double, nightly: 150, weekend: 180 }
  @add_season(summer)
}

// Within Summer, the Regatta has the nights of July 9 to 11, a Friday to a Sunday, at $220 and with
// a minimum of 3. This returns Summer's id. The order shouldn't matter, so it can be turned round.
pub fn Inn.add_summer_and_regatta(self, is_regatta_first: Bool = false) -> Text {
  var regatta = season("Regatta", july(9), july(11), @double, minimum: 3)
  regatta.lines[0].nightly = 220
  if is_regatta_first { _ = @add_season(regatta) }
  summer = @add_summer()
  if not is_regatta_first { _ = @add_season(regatta) }
  summer
}

pub fn Inn.to_edit_season(
  self,
  id: Str,
  make_edit: fn(edit SeasonTerms),
) -> ExportCall<SeasonTerms> {
  saved = @manager.send(Server.seasons.terms(id))
  var typed = copy saved
  make_edit(edit typed)
  Server.seasons.update(id, Edit.of(saved, typed))
}

pub fn Inn.edit_season(self, id: Str, make_edit: fn(edit SeasonTerms)) {
  _ = @manager.send(@to_edit_season(id, make_edit))
}

pub fn Inn.to_delete_season(self, id: Str) -> ExportCall<()> {
  all = @manager.send(Server.seasons.list())
  Server.seasons.delete(Seen.of(all.first_where(it => it.id == id) else panic("not listed")))
}

// ## Stays

// Returns the offer, or fails with the reason why there's none, as saving would.
pub fn Inn.ask<T: Owned + Copy>(self, call: ExportCall<Answer<T>>) -> T {
  match @manager.send(call) {
    :offer(offer) => offer
    :refusal(reason) => fail calls.invalid(reason)
  }
}

fn quote_for(room_type: Str, all: [Quote]) -> Quote {
  all.first_where(it => it.room_type == room_type) else panic("not quoted")
}

pub fn Inn.quote(
  self,
  room_type: Str,
  arrival: Date,
  departure: Date,
  party: Text? = none,
) -> Quote {
  quote_for(room_type, @ask(Server.quotes.for_booking(arrival, departure, party)))
}

pub fn Inn.to_book(
  self,
  room_type: Str,
  arrival: Date,
  departure: Date,
  party: Text? = none,
  name: Str = "Ida Marsh",
) -> ExportCall<Int> {
  quoted = Seen.of(@quote(room_type, arrival, departure, party).items)
  Server.stays.book(Request { room_type, arrival, departure }, party, quoted, GuestDetails { name })
}

pub fn Inn.book(
  self,
  room_type: Str,
  arrival: Date,
  departure: Date,
  party: Text? = none,
  name: Str = "Ida Marsh",
  by: TestClient? = none,
) -> Int {
  (by else @manager).send(@to_book(room_type, arrival, departure, party, name))
}

fn Inn.seen(self, number: Int) -> Seen<Booking> {
  Seen.of(@manager.send(Server.stays.booking(number)))
}

pub fn Inn.to_change(
  self,
  number: Int,
  room_type: Str,
  arrival: Date,
  departure: Date,
) -> ExportCall<()> {
  quote = quote_for(room_type, @ask(Server.quotes.for_change(number, arrival, departure)))
  Server.stays.change(
    @seen(number),
    Request { room_type, arrival, departure },
    Seen.of(quote.items),
  )
}

pub fn Inn.change(
  self,
  number: Int,
  room_type: Str,
  arrival: Date,
  departure: Date,
  by: TestClient? = none,
) {
  (by else @manager).send(@to_change(number, room_type, arrival, departure))
}

pub fn Inn.to_cancel(self, number: Int) -> ExportCall<()> { Server.stays.cancel(@seen(number)) }

pub fn Inn.cancel(self, number: Int, by: TestClient? = none) {
  (by else @manager).send(@to_cancel(number))
}

pub fn Inn.book_and_cancel(
  self,
  room_type: Str,
  arrival: Date,
  departure: Date,
  party: Text? = none,
) -> Int {
  number = @book(room_type, arrival, departure, party)
  @cancel(number)
  number
}

pub fn Inn.to_bring_back(self, number: Int) -> ExportCall<()> {
  quote = @ask(Server.quotes.for_bringing_back(number))
  Server.stays.bring_back(@seen(number), Seen.of(quote.items))
}

pub fn Inn.bring_back(self, number: Int) { @manager.send(@to_bring_back(number)) }

// Gives the newest first.
pub fn Inn.events(self, number: Int) -> List<Text> {
  @manager.send(Server.history.of_stay(number)).map(entry => Text(entry.event.name))
}

pub fn Inn.is_left_canceled(self, number: Int) -> Bool {
  @manager.send(Server.stays.booking(number)).is_canceled and @events(number)[0] == "canceled"
}

pub fn Inn.bill(self, number: Int) -> Text {
  itemized(@manager.send(Server.stays.booking(number)).items)
}

// Gives each night's day of the month, its price, any block that it's from and any wording, as in
// "8: $150 (Summer), 9: $90 from Lee wedding = $240".
pub fn itemized(items: [Item]) -> Text {
  nights = items.map(item => {
    var line: Text = "{item.date.day}: ${item.price}"
    if item.block_name is some(name) { line += " from {name}" }
    if item.wording.in_words() is some(words) { line += " ({words})" }
    line
  })

  "{nights.join(", ")} = ${bill.total(items)}".replace(".00", "")
}

// ## Screens

pub fn sign_in_by_form(tab: BrowserTab, name: Str, password: Str) {
  tab.type("Email", "{name}@example.com")
  tab.type("Password", password)
  tab.click("Sign in")
}

pub fn bill_rows(tab: BrowserTab) -> List<Text> { tab.texts(css(".bill tbody tr, .bill tfoot tr")) }

// Asking for a box moves the test to Chromium, whose date fields take one key at a time.
pub fn press_keys(tab: BrowserTab, label: Str, keys: [Str]) {
  _ = tab.bounding_box(label)
  tab.press_in(label, keys[0])
  for key in keys[1..] { tab.press(key) }
}
