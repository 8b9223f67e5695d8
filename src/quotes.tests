import server/scenarios { wait }
import ../share/bill
import ./deadlines { until_deadline }
import ./inn { march, open_inn }
import ./main { play }

// Writes each night as its day of the month, its stock and its price.
pub fn in_brief(items: [Item]) -> List<Text> {
  items.map(night => "{night.date.day} {night.block_name else "general"} {night.price}")
}

test "a wedding guest's nights beyond the block come from general stock" with scenarios {
  play(() => {
    inn = open_inn()
    quotes = inn.manager.send(Server.quotes.for_booking(march(11), march(15), inn.add_wedding()))
    expect in_brief(quotes[0].items)
      == ["11 general 100.00", "12 Lee wedding 80.00", "13 Lee wedding 80.00", "14 general 100.00"]
    expect bill.total(quotes[0].items) == 360

    // The block has no Suites.
    expect bill.total(quotes[1].items) == 1000
  })
}

test "blocked rooms are for the party alone, and after the deadline for everyone" with scenarios {
  play(() => {
    inn = open_inn()
    wedding = inn.add_wedding(rooms: 3)
    for_anyone = Server.quotes.for_booking(march(11), march(13), none)
    expect inn.manager.send(for_anyone)[0].sold_out == [march(12)]

    wait(until_deadline + 1s)
    for asking in [for_anyone, Server.quotes.for_booking(march(11), march(13), wedding)] {
      expect in_brief(inn.manager.send(asking)[0].items)
        == ["11 general 100.00", "12 general 100.00"]
    }
  })
}

test "dates that can't be booked are explained" with scenarios {
  play(() => {
    inn = open_inn()
    wait(24h)
    mistakes = [
      (march(1), march(3), "That arrival date has already passed."),
      (march(3), march(3), "The departure has to be after the arrival."),
      (march(3), Date { year: 9999, month: 12, day: 31 }, "A stay can be up to 365 nights long."),
    ]
    for (arrival, departure, reason) in mistakes {
      expect inn.manager.send(Server.quotes.for_booking(arrival, departure, none)) fails e
        and e.message == reason
    }
  })
}
