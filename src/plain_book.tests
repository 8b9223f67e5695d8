// Compares the server with a plain reservation book, written from NOTES.md, over long runs of
// random work. This book keeps no holds, and works out every count from its list of stays.
import calls { Edit, Seen }
import random
import server/scenarios
import ../share/values { Money, Price }
import ./blocks { TermsLine }
import ./calendar
import ./helpers { Inn, at, march, open_inn, set_room, set_weekend_price, wait_until }
import ./main { play }
import ./quotes
import ./seasons { SeasonLine, SeasonTerms }
import ./today

const last_day = 18

// A room type is 0 for the Doubles or 1 for the Suites, and a date is a day of March.
data PlainNight { day: Int, room: Int, is_from_block: Bool, price: Int, wording: Text = "" }
data PlainStay { is_party: Bool, nights: List<PlainNight> = [], last_bill: List<PlainNight> = [] }

// It has a nightly and a weekend price for each room type, and only prices those with the first.
data PlainSeason { name: Text, days: List<Int>, minimum: Int, prices: List<(Int?, Int?)> }

data Book {
  today: Int = 1,
  totals: List<List<Int>> = [List.filled(last_day + 1, 3), List.filled(last_day + 1, 1)],
  prices: List<Int> = [100, 250],
  weekend_prices: List<Int?> = [none, none],
  seasons: List<PlainSeason> = [],
  block_rooms: Int = 2,
  rate: Int = 80,
  deadline: Int = 5,
  stays: List<PlainStay> = [],
}

fn Book.count(self, is_counted: fn(PlainNight) -> Bool) -> Int {
  @stays.sum(stay => stay.nights.count(night => is_counted(night)))
}

fn Book.booked(self, room: Int, day: Int) -> Int {
  @count(night => night.room == room and night.day == day)
}

fn Book.picked_up(self, day: Int) -> Int {
  @count(night => night.is_from_block and night.day == day)
}

fn Book.blocked(self, room: Int, day: Int) -> Int {
  if room == 0 and 12 <= day <= 13 and @today <= @deadline {
    @block_rooms - @picked_up(day)
  } else {
    0
  }
}

fn Book.free(self, room: Int, day: Int) -> Int {
  @totals[room][day] - @blocked(room, day) - @booked(room, day)
}

fn Book.fits(self) -> Bool {
  for day in 1..=last_day {
    if @free(0, day) < 0 or @free(1, day) < 0 or @picked_up(day) > @block_rooms { return false }
  }

  true
}

fn Book.seasons_on(self, room: Int, day: Int) -> List<PlainSeason> {
  found = @seasons.filter(season => season.days.has(day) and season.prices[room].0 is not none)
  found.sorted_by(season => season.days.size)
}

// On each night, a season has to be shorter than the next, and have no night that it lacks.
fn Book.seasons_nest(self) -> Bool {
  for room in 0..2 {
    for day in 1..=last_day {
      found = @seasons_on(room, day)
      for i in 1..max(found.size, 1) {
        (inner, outer) = (found[i - 1].days, found[i].days)
        if inner == outer or inner.any(it => not outer.has(it)) { return false }
      }
    }
  }

  true
}

// March 5 is a Friday.
fn Book.general_night(self, room: Int, day: Int) -> PlainNight {
  found = @seasons_on(room, day)
  (nightly, weekend) = if found.is_empty() {
    (some(@prices[room]), @weekend_prices[room])
  } else {
    found[0].prices[room]
  }

  name = found.first()?.name else ""
  if day % 7 >= 5 and weekend is some(price) {
    wording: Text = if name == "" { "Weekend" } else { "{name}, weekend" }
    return PlainNight { day, room, is_from_block: false, price, wording }
  }

  PlainNight { day, room, is_from_block: false, price: nightly else never, wording: name }
}

// Gives a stay these nights. Returns false if that would alter the past, or miss a minimum.
fn Book.set_nights(edit self, index: Int, room: Int, arrival: Int, departure: Int) -> Bool {
  stay = copy @stays[index]
  var nights = List<PlainNight>()
  for day in arrival..departure {
    is_from_block = stay.is_party and @blocked(room, day) > 0
    is_added = not stay.nights.any(night => night.day == day)
    minimum = @seasons_on(room, day).first()?.minimum else 1
    if is_added and day > @today and not is_from_block and departure - arrival < minimum {
      return false
    }

    fresh = if is_from_block {
      PlainNight { day, room, is_from_block, price: @rate }
    } else {
      @general_night(room, day)
    }

    kept =
      stay.nights.first_where(night => night.day == day and (night.room == room or day < @today))
    nights.push(kept else fresh)
  }

  @stays[index].nights = nights
  nights.filter(night => night.day < @today) == stay.nights.filter(night => night.day < @today)
}

// Gives a canceled stay the bill that it last had. Returns false if that would alter the past, or
// miss a minimum.
fn Book.bring_back(edit self, index: Int) -> Bool {
  var nights = copy @stays[index].last_bill
  length = nights.size
  for edit night in nights {
    if @blocked(night.room, night.day) == 0 { night.is_from_block = false }
    minimum = @seasons_on(night.room, night.day).first()?.minimum else 1
    is_for_wedding = @stays[index].is_party and 12 <= night.day <= 13
    if night.day < @today or (night.day > @today and not is_for_wedding and length < minimum) {
      return false
    }
  }

  @stays[index].nights = nights
  true
}

type Step =
  | book(room: Int, arrival: Int, departure: Int, is_party: Bool)
  | change(index: Int, room: Int, arrival: Int, departure: Int)
  | cancel(index: Int)
  | bring_back(index: Int)
  | set_room(room: Int, count: Int, price: Int)
  | set_block(rooms: Int, rate: Int, deadline: Int)
  | set_weekend(room: Int, price: Int?)
  | set_season(PlainSeason)
  | delete_season(name: Text)

// Returns whether the step is allowed. If it isn't, the caller throws this book away.
fn Book.apply(edit self, step: Step) -> Bool {
  match step {
    :book(room, arrival, departure, is_party) => {
      @stays.push(PlainStay { is_party })
      @set_nights(@stays.size - 1, room, arrival, departure) and @fits()
    }
    :change(index, room, arrival, departure) => {
      not @stays[index].nights.is_empty()
        and @set_nights(index, room, arrival, departure)
        and departure >= @today
        and @fits()
    }
    :cancel(index) => {
      @stays[index].last_bill = copy @stays[index].nights
      not @stays[index].nights.is_empty() and @set_nights(index, 0, 0, 0)
    }
    :bring_back(index) => @stays[index].nights.is_empty() and @bring_back(index) and @fits()
    :set_room(room, count, price) => {
      for day in @today..=last_day { @totals[room][day] = count }
      @prices[room] = price
      @fits()
    }
    :set_block(rooms, rate, deadline) => {
      (@block_rooms, @rate, @deadline) = (rooms, rate, deadline)
      @today <= deadline <= 12 and @fits()
    }
    :set_weekend(room, price) => {
      @weekend_prices[room] = price
      true
    }
    :set_season(season) => {
      @seasons.retain(it => it.name != season.name)
      @seasons.push(season)
      season.prices.any(it => it.0 is not none) and @seasons_nest()
    }
    :delete_season(name) => {
      @seasons.retain(it => it.name != name)
      true
    }
  }
}

fn send(inn: Inn, wedding: Str, step: Step) {
  (client, ids) = (inn.manager, [inn.double, inn.suite])
  match step {
    :book(room, arrival, departure, is_party) => {
      _ = inn.book(
        ids[room],
        march(arrival),
        march(departure),
        if is_party { Text(wedding) } else { none },
      )
    }
    :change(index, room, arrival, departure) =>
      inn.change(1001 + index, ids[room], march(arrival), march(departure))
    :cancel(index) => inn.cancel(1001 + index)
    :bring_back(index) => inn.bring_back(1001 + index)
    :set_room(room, count, price) => set_room(client, ids[room], count, Money.units(price * 100))
    :set_block(rooms, rate, deadline) => inn.edit_block(wedding, typed => {
      typed.lines[0] = TermsLine { room_type: inn.double, rooms, rate: Money.units(rate * 100) }
      typed.deadline_date = march(deadline)
    })
    :set_weekend(room, price) => set_weekend_price(client, ids[room], dollars(price))
    :set_season(season) => send_season(inn, season)
    :delete_season(name) => for listed in client.send(Server.seasons.list()) {
      if listed.name == name { client.send(Server.seasons.delete(Seen.of(listed))) }
    }
  }
}

fn dollars(price: Int?) -> Price? { Price.of(Money.units((try price) * 100)) }

// Edits the season that has this name, or else adds it.
fn send_season(inn: Inn, season: PlainSeason) {
  (client, ids) = (inn.manager, [inn.double, inn.suite])
  typed = SeasonTerms {
    name: season.name,
    first_night: march(season.days[0]),
    last_night: march(season.days[season.days.size - 1]),
    minimum: season.minimum,
    lines: List.filled_by(2, room => SeasonLine {
      room_type: ids[room],
      nightly: dollars(season.prices[room].0),
      weekend: dollars(season.prices[room].1),
    }),
  }

  if client.send(Server.seasons.list()).first_where(it => it.name == season.name) is some(listed) {
    saved = client.send(Server.seasons.terms(listed.id))
    _ = client.send(Server.seasons.update(listed.id, Edit.of(saved, typed)))
  } else {
    _ = inn.add_season(typed)
  }
}

// Whether its quote says that this step can be saved, or none if it's one that has no quote.
fn is_quoted_as_allowed(inn: Inn, wedding: Str, book: Book, step: Step) -> Bool? {
  if step is :bring_back(index) {
    quote = inn.ask(Server.quotes.for_bringing_back(1001 + index)) catch refusal {
      return if refusal.kind is :invalid { false } else { panic("{refusal.message}") }
    }

    return quote.sold_out.is_empty() and quote.too_short is none
  }

  (room, asking) = match step {
    :book(room, arrival, departure, is_party) => {
      party = if is_party { some(Text(wedding)) } else { none }
      (room, Server.quotes.for_booking(march(arrival), march(departure), party))
    }
    :change(index, room, arrival, departure) if not book.stays[index].nights.is_empty() =>
      (room, Server.quotes.for_change(1001 + index, march(arrival), march(departure)))
    else => return none
  }

  quotes = inn.ask(asking) catch refusal {
    return if refusal.kind is :invalid { false } else { panic("{refusal.message}") }
  }

  quotes[room].sold_out.is_empty() and quotes[room].too_short is none
}

fn random_weekend_price(edit rng: random.Rng) -> Int? {
  if rng.below(2) == 0 { none } else { rng.below(3) * 60 }
}

fn random_pricing(edit rng: random.Rng) -> Step {
  name: Text = "Season {rng.below(4)}"
  match rng.below(6) {
    0 => :set_weekend(rng.below(2), random_weekend_price(edit rng))
    1 => :delete_season(name)
    else => {
      first = 9 + rng.below(6)
      days = List.filled_by(1 + rng.below(last_day - first), i => first + i)
      var prices = List<(Int?, Int?)>()
      for _ in 0..2 {
        prices.push(
          if rng.below(3) == 0 {
            (none, none)
          } else {
            (some(rng.below(300)), random_weekend_price(edit rng))
          }
        )
      }

      :set_season(PlainSeason { name, days, minimum: 1 + rng.below(3), prices })
    }
  }
}

fn random_step(edit rng: random.Rng, book: Book) -> Step {
  (room, arrival, price) = (rng.below(4) / 3, 9 + rng.below(6), 50 + rng.below(200))
  departure = arrival + 1 + rng.below(3)
  match rng.below(if book.stays.is_empty() { 5 } else { 14 }) {
    0 => :set_room(room, rng.below(7), price)
    1 => :set_block(1 + rng.below(4), price, book.today - 1 + rng.below(3))
    2..=4 => :book(room, arrival, departure, rng.below(2) == 0)
    5..=6 => :cancel(rng.below(book.stays.size))
    7..=9 => {
      // This is the first canceled stay from some place on, or else one that isn't canceled.
      from = rng.below(book.stays.size)
      :bring_back(from + (book.stays[from..].find_where(stay => stay.nights.is_empty()) else 0))
    }
    else => {
      index = rng.below(book.stays.size)
      first = if rng.below(2) == 0 {
        book.stays[index].nights.first()?.day else arrival
      } else {
        arrival
      }

      :change(index, room, first, first + 1 + rng.below(4))
    }
  }
}

fn expect_same_rooms(inn: Inn, book: Book) {
  for room, row in inn.manager.send(Server.calendar.fortnight(march(5))).rows {
    plain = List.filled_by(
      14,
      i => (book.free(room, 5 + i), book.blocked(room, 5 + i), book.booked(room, 5 + i)),
    )
    expect row.tallies.map(tally => (tally.free, tally.blocked, tally.booked)) == plain
    prices = List.filled_by(14, i => if 5 + i < book.today {
      none
    } else {
      dollars(book.general_night(room, 5 + i).price)
    })

    expect row.prices.map(it => it?.price) == prices
  }
}

fn expect_same_prices(inn: Inn, book: Book) {
  for room, shown in inn.manager.send(Server.today.summary()).rooms {
    expect shown.price == dollars(book.general_night(room, book.today).price)
  }

  for index, stay in book.stays {
    plain = stay.nights.map(night => {
      stock = if night.is_from_block { " from Lee wedding" } else { "" }
      wording: Text = if night.wording == "" { "" } else { " ({night.wording})" }
      Text("{night.day}: ${night.price}{stock}{wording}")
    })

    expect inn.bill(1001 + index) == "{plain.join(", ")} = ${stay.nights.sum(it => it.price)}"
  }
}

test "the server allows, counts and charges just what a plain book does" with scenarios {
  set_time_limit(5m)
  play(() => {
    inn = open_inn()
    wedding = inn.add_wedding()
    var rng = random.new(each(1, 2, 3, 4, 5, 6)), book = Book {}
    for day in [4, 6, 9, 10, 11, 12, 13, 14] {
      wait_until(at(march(day)))
      book.today = day
      for turn in 0..42 {
        step = if turn % 7 < 2 { random_pricing(edit rng) } else { random_step(edit rng, book) }
        var next = copy book
        is_allowed = next.apply(step)
        if is_quoted_as_allowed(inn, wedding, book, step) is some(answer) {
          expect answer == is_allowed
        }

        expect is_allowed != (send(inn, wedding, step) fails e and e.kind is :invalid)
        if is_allowed { book = next }
        expect_same_rooms(inn, book)
      }

      expect_same_prices(inn, book)
    }
  })
}
