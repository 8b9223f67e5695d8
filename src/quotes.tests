import server/scenarios
import ../share/bill
import ./blocks { Terms }
import ./helpers { at, december, itemized, lee_deadline, march, open_inn, wait_until }
import ./main { play }

test "a wedding guest's nights beyond the block come from general stock" with scenarios {
  play(() => {
    inn = open_inn()
    quotes = inn.ask(Server.quotes.for_booking(march(11), march(15), inn.add_wedding()))
    expect itemized(quotes[0].items)
      == "11: $100, 12: $80 from Lee wedding, 13: $80 from Lee wedding, 14: $100 = $360"
    expect bill.total(quotes[0].items) == 360

    // The block has no Suites.
    expect bill.total(quotes[1].items) == 1000
  })
}

test "blocked rooms are for the party alone, and after the deadline for everyone" with scenarios {
  play(() => {
    inn = open_inn()
    wedding = inn.add_wedding(rooms: 3)
    for_anyone = Server.quotes.for_booking(march(11), march(13), none)
    expect inn.ask(for_anyone)[0].sold_out == [march(12)]

    wait_until(lee_deadline() + 1s)
    for asking in [for_anyone, Server.quotes.for_booking(march(11), march(13), wedding)] {
      expect itemized(inn.ask(asking)[0].items) == "11: $100, 12: $100 = $200"
    }
  })
}

test "a stay is only called held if every night that lacks a room has one of its type held"
    with scenarios {
  play(() => {
    inn = open_inn()
    lee = inn.add_wedding(rooms: 1)
    kim = Terms {
      ..inn.wedding_terms(rooms: 2),
      name: "Kim wedding",
      arrival: march(13),
      departure: march(16),
      deadline_date: march(3),
    }

    _ = inn.manager.send(Server.blocks.add(kim))
    for _ in 0..2 { _ = inn.book(inn.double, march(11), march(13)) }
    _ = (inn.book(inn.double, march(11), march(12)), inn.book(inn.suite, march(12), march(13)))

    // The 11th is all booked. Lee holds the last room on the 12th, and both hold the 13th.
    cases: List<(Int, Int, Text?, Text)> = [
      (12, 13, none, "Lee wedding"),
      (12, 17, none, "Kim wedding, Lee wedding"),
      (11, 14, none, ""),
      (14, 16, none, ""),
      (12, 14, lee, ""),
    ]
    for (arrival, departure, party, names) in cases {
      quotes = inn.ask(Server.quotes.for_booking(march(arrival), march(departure), party))
      expect quotes.map(it => it.held_for.map(block => block.name).join(", ")) == [names, ""]
    }

    // Once Lee's room is taken, its next guest is only kept out by Kim's.
    _ = inn.book(inn.double, march(13), march(14), lee)
    quotes = inn.ask(Server.quotes.for_booking(march(13), march(14), lee))
    expect quotes[0].held_for.map(block => block.name) == ["Kim wedding"]
  })
}

test "dates that can't be booked are explained" with scenarios {
  play(() => {
    inn = open_inn()
    wait_until(at(march(2)))
    mistakes = [
      (march(1), march(3), "That arrival date has already passed."),
      (march(3), march(3), "The departure has to be after the arrival."),
      (march(3), december(31, year: 9999), "A stay can be up to 365 nights long."),
    ]
    for (arrival, departure, reason) in mistakes {
      expect inn.manager.send(Server.quotes.for_booking(arrival, departure, none)).reason()
        == reason
    }
  })
}
