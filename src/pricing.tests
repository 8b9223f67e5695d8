import test_tabs { css }
import server/scenarios
import ./helpers {
  at, august, clerk, itemized, july, june, march, open_resort, september, set_weekend_price,
  wait_until,
}
import ./main { play }
import ./seasons { SeasonLine }
import ./stays

// ## Weekends

test "Friday and Saturday cost the weekend price, if the room type has one" with scenarios {
  play(() => {
    resort = open_resort()
    for (room_type, nights) in [
      (resort.double, "24: $100, 25: $130 (Weekend), 26: $130 (Weekend), 27: $100 = $460"),
      (resort.suite, "24: $250, 25: $250, 26: $250, 27: $250 = $1000"),
    ] {
      expect itemized(resort.quote(room_type, june(24), june(28)).items) == nights
      expect resort.bill(resort.book(room_type, june(24), june(28))) == nights
    }
  })
}

test "a weekend price of 0 is a price, and a new one leaves booked nights alone" with scenarios {
  play(() => {
    resort = open_resort()
    set_weekend_price(resort.manager, resort.double, 0)
    number = resort.book(resort.double, june(24), june(26))
    set_weekend_price(resort.manager, resort.double, none)
    resort.change(number, resort.double, june(24), june(27))
    set_weekend_price(resort.manager, resort.double, 130)
    expect resort.bill(number) == "24: $100, 25: $0 (Weekend), 26: $100 = $200"
  })
}

test "Today has the weekend price from 4:00 on Friday until 4:00 on Sunday"
    with scenarios, test_tabs {
  play(() => {
    resort = open_resort()
    (moment, price) = each(
      (at(march(5), "03:00"), "$100.00"),
      (at(march(5), "04:00"), "$130.00"),
      (at(march(7), "03:00"), "$130.00"),
      (at(march(7), "04:00"), "$100.00"),
    )
    wait_until(moment)
    expect resort.manager.open_tab("/").texts(css(".room-line .number")) == [price, "$250.00"]
  })
}

test "a quote and a bill say which nights are at a weekend price" with scenarios, test_tabs {
  play(() => {
    tab = open_resort().manager.open_tab("/book?arrival=2027-06-24&departure=2027-06-26")
    tab.click("Double")
    nights: List<Text> = [
      "Thu, Jun 24 Double General stock $100.00",
      "Fri, Jun 25 Double General stock Weekend $130.00",
    ]
    expect tab.texts(css(".bill tbody tr")) == nights
    tab.type("Guest's name", "Ida")
    tab.click("Book this stay")
    expect tab.address() == "/stays/1001" and tab.texts(css(".bill tbody tr")) == nights
  })
}

// ## Seasons

test "the shortest season prices a night, whichever was entered first" with scenarios {
  play(() => {
    resort = open_resort()
    _ = resort.add_summer_and_regatta(is_regatta_first: each(false, true))
    for (arrival, departure, nights) in [
      (june(24), june(28), "24: $100, 25: $130 (Weekend), 26: $130 (Weekend), 27: $100 = $460"),
      (june(30), july(3), "30: $100, 1: $150 (Summer), 2: $180 (Summer, weekend) = $430"),
      (august(31), september(2), "31: $150 (Summer), 1: $100 = $250"),
      (
        july(8),
        july(13),
        "8: $150 (Summer), 9: $220 (Regatta), 10: $220 (Regatta), 11: $220 (Regatta), 12: $150 (Summer) = $960",
      ),
      (july(11), july(14), "11: $220 (Regatta), 12: $150 (Summer), 13: $150 (Summer) = $520"),
    ] {
      expect itemized(resort.quote(resort.double, arrival, departure).items) == nights
      expect resort.bill(resort.book(resort.double, arrival, departure)) == nights
    }

    expect resort.bill(resort.book(resort.suite, july(10), july(11))) == "10: $250 = $250"
  })
}

test "a booked night keeps its price and its wording when its season is edited or deleted"
    with scenarios {
  play(() => {
    (resort, bo) = (open_resort(), clerk("bo"))
    (double, summer) = (resort.double, resort.add_summer_and_regatta())
    number = resort.book(double, july(1), july(3))
    shown_at_330 = resort.to_book(double, july(1), july(3))
    resort.edit_season(summer, typed => {
      typed.name = "High Summer"
      typed.lines[0] = SeasonLine { room_type: double, nightly: 160, weekend: 200 }
    })

    expect bo.send(shown_at_330) fails e and e.message.contains("has changed since you saw it")
    expect bo.send(Server.stays.booking(number + 1)) fails e and e.kind is :not_found

    agreed = "1: $150 (Summer), 2: $180 (Summer, weekend), 3: $200 (High Summer, weekend), 4: $160 (High Summer)"
    resort.change(number, double, july(1), july(5))
    expect resort.bill(number) == "{agreed} = $690"
    resort.manager.send(resort.to_delete_season(summer))
    resort.change(number, double, july(1), july(6))
    expect resort.bill(number) == "{agreed}, 5: $100 = $790"
  })
}

test "a night that was booked before its season gets no wording, and nor does one from a block"
    with scenarios {
  play(() => {
    resort = open_resort()
    number = resort.book(resort.double, july(8), july(9), resort.add_july_wedding())
    _ = resort.add_summer_and_regatta()
    resort.change(number, resort.double, july(8), july(12))
    expect resort.bill(number)
      == "8: $100, 9: $90 from Lee wedding, 10: $90 from Lee wedding, 11: $220 (Regatta) = $500"
  })
}
