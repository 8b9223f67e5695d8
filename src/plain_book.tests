// Compares the server with a plain reservation book, written from NOTES.md, over long runs of
// random work. This book keeps no holds, and works out every count from its list of stays.
import random
import server/scenarios { wait }
import ../share/values { Money }
import ./blocks { TermsLine, edit_block }
import ./inn { Inn, march, open_inn }
import ./main { play }
import ./rooms { set_room }
import ./stays { booked, nights_of, to_cancel, to_change }
import ./calendar

const last_day = 18

// A room type is 0 for the Doubles or 1 for the Suites, and a date is a day of March.
data PlainNight { day: Int, room: Int, is_from_block: Bool, price: Int }
data PlainStay { is_party: Bool, nights: List<PlainNight> = [] }

data Book {
  today: Int = 1,
  totals: List<List<Int>> = [List.filled(last_day + 1, 3), List.filled(last_day + 1, 1)],
  prices: List<Int> = [100, 250],
  block_rooms: Int = 2,
  rate: Int = 80,
  deadline: Int = 5,
  stays: List<PlainStay> = [],
}

fn Book.count(self, is_counted: fn(PlainNight) -> Bool) -> Int {
  @stays.sum(stay => stay.nights.count(night => is_counted(night)))
}

fn Book.booked(self, room: Int, day: Int) -> Int {
  @count(night => night.room == room and night.day == day)
}

fn Book.picked_up(self, day: Int) -> Int {
  @count(night => night.is_from_block and night.day == day)
}

fn Book.blocked(self, room: Int, day: Int) -> Int {
  if room == 0 and 12 <= day <= 13 and @today <= @deadline {
    @block_rooms - @picked_up(day)
  } else {
    0
  }
}

fn Book.free(self, room: Int, day: Int) -> Int {
  @totals[room][day] - @blocked(room, day) - @booked(room, day)
}

fn Book.fits(self) -> Bool {
  for day in 1..=last_day {
    if @free(0, day) < 0 or @free(1, day) < 0 or @picked_up(day) > @block_rooms { return false }
  }

  true
}

// Gives a stay these nights. Returns false if that would alter the past.
fn Book.set_nights(edit self, index: Int, room: Int, arrival: Int, departure: Int) -> Bool {
  stay = copy @stays[index]
  var nights = List<PlainNight>()
  for day in arrival..departure {
    is_from_block = stay.is_party and @blocked(room, day) > 0
    price = if is_from_block { @rate } else { @prices[room] }
    kept =
      stay.nights.first_where(night => night.day == day and (night.room == room or day < @today))
    nights.push(kept else PlainNight { day, room, is_from_block, price })
  }

  @stays[index].nights = nights
  nights.filter(night => night.day < @today) == stay.nights.filter(night => night.day < @today)
}

type Step =
  | book(room: Int, arrival: Int, departure: Int, is_party: Bool)
  | change(index: Int, room: Int, arrival: Int, departure: Int)
  | cancel(index: Int)
  | set_room(room: Int, count: Int, price: Int)
  | set_block(rooms: Int, rate: Int, deadline: Int)

// Returns whether the step is allowed. If it isn't, the caller throws this book away.
fn Book.apply(edit self, step: Step) -> Bool {
  match step {
    :book(room, arrival, departure, is_party) => {
      @stays.push(PlainStay { is_party })
      @set_nights(@stays.size - 1, room, arrival, departure) and @fits()
    }
    :change(index, room, arrival, departure) => {
      not @stays[index].nights.is_empty()
        and @set_nights(index, room, arrival, departure)
        and departure >= @today
        and @fits()
    }
    :cancel(index) => not @stays[index].nights.is_empty() and @set_nights(index, 0, 0, 0)
    :set_room(room, count, price) => {
      for day in @today..=last_day { @totals[room][day] = count }
      @prices[room] = price
      @fits()
    }
    :set_block(rooms, rate, deadline) => {
      (@block_rooms, @rate, @deadline) = (rooms, rate, deadline)
      @today <= deadline <= 12 and @fits()
    }
  }
}

fn send(inn: Inn, wedding: Str, step: Step) {
  (client, ids) = (inn.manager, [inn.double, inn.suite])
  match step {
    :book(room, arrival, departure, is_party) => {
      _ = booked(client, ids[room], arrival, departure, if is_party { Text(wedding) } else { none })
    }
    :change(index, room, arrival, departure) =>
      client.send(to_change(client, 1001 + index, ids[room], arrival, departure))
    :cancel(index) => client.send(to_cancel(client, 1001 + index))
    :set_room(room, count, price) => set_room(client, ids[room], count, Money.units(price * 100))
    :set_block(rooms, rate, deadline) => edit_block(inn, wedding, typed => {
      typed.lines[0] = TermsLine { room_type: inn.double, rooms, rate: Money.units(rate * 100) }
      typed.deadline_date = march(deadline)
    })
  }
}

fn random_step(edit rng: random.Rng, book: Book) -> Step {
  (room, arrival, price) = (rng.below(4) / 3, 9 + rng.below(6), 50 + rng.below(200))
  departure = arrival + 1 + rng.below(3)
  match rng.below(if book.stays.is_empty() { 5 } else { 11 }) {
    0 => :set_room(room, rng.below(7), price)
    1 => :set_block(1 + rng.below(4), price, book.today - 1 + rng.below(3))
    2..=4 => :book(room, arrival, departure, rng.below(2) == 0)
    5..=6 => :cancel(rng.below(book.stays.size))
    else => {
      index = rng.below(book.stays.size)
      first = if rng.below(2) == 0 {
        book.stays[index].nights.first()?.day else arrival
      } else {
        arrival
      }

      :change(index, room, first, first + 1 + rng.below(4))
    }
  }
}

fn expect_same_rooms(inn: Inn, book: Book) {
  for room, row in inn.manager.send(Server.calendar.fortnight(march(5))).rows {
    plain = List.filled_by(
      14,
      i => (book.free(room, 5 + i), book.blocked(room, 5 + i), book.booked(room, 5 + i)),
    )
    expect row.tallies.map(tally => (tally.free, tally.blocked, tally.booked)) == plain
  }
}

fn expect_same_prices(inn: Inn, book: Book) {
  for index, stay in book.stays {
    plain = stay.nights.map(night => {
      "{night.day} {if night.is_from_block { "Lee wedding" } else { "general" }} {night.price}.00"
    })

    expect nights_of(inn.manager, 1001 + index) == plain
  }
}

test "the server allows, counts and charges just what a plain book does" with scenarios {
  set_time_limit(5m)
  play(() => {
    inn = open_inn()
    wedding = inn.add_wedding()
    var rng = random.new(each(1, 2, 3, 4, 5, 6)), book = Book {}
    for day in [4, 6, 9, 10, 11, 12, 13, 14] {
      wait(24h * (day - book.today))
      book.today = day
      for _ in 0..25 {
        step = random_step(edit rng, book)
        var next = copy book
        is_allowed = next.apply(step)
        expect is_allowed != (send(inn, wedding, step) fails e and e.kind is :invalid)
        if is_allowed { book = next }
        expect_same_rooms(inn, book)
      }

      expect_same_prices(inn, book)
    }
  })
}
