import test_tabs { css }
import server/scenarios { wait }
import ./main { play }
import ./resort { itemized, open_resort }
import ./rooms { set_weekend_price }

// ## Weekends

test "Friday and Saturday cost the weekend price, if the room type has one" with scenarios {
  play(() => {
    resort = open_resort()
    for (room_type, nights) in [
      (resort.double, "100, 130 (Weekend), 130 (Weekend), 100 = 460"),
      (resort.suite, "250, 250, 250, 250 = 1000"),
    ] {
      expect itemized(resort.quote(room_type, "06-24", "06-28").items) == nights
      expect resort.bill(resort.book(room_type, "06-24", "06-28")) == nights
    }
  })
}

test "a weekend price of 0 is a price, and a new one leaves booked nights alone" with scenarios {
  play(() => {
    resort = open_resort()
    set_weekend_price(resort.manager, resort.double, 0)
    number = resort.book(resort.double, "06-24", "06-26")
    set_weekend_price(resort.manager, resort.double, none)
    resort.change(number, resort.double, "06-24", "06-27")
    set_weekend_price(resort.manager, resort.double, 130)
    expect resort.bill(number) == "100, 0 (Weekend), 100 = 200"
  })
}

test "Today has the weekend price from 4:00 on Friday until 4:00 on Sunday"
    with scenarios, test_tabs {
  play(() => {
    resort = open_resort()
    (hours, price) = each((90, "$100.00"), (91, "$130.00"), (138, "$130.00"), (139, "$100.00"))
    wait(1h * hours)
    expect resort.manager.open_tab("/").texts(css(".room-line .number")) == [price, "$250.00"]
  })
}

test "a quote and a bill say which nights are at a weekend price" with scenarios, test_tabs {
  play(() => {
    tab = open_resort().manager.open_tab("/book?arrival=2027-06-24&departure=2027-06-26")
    tab.click("Double")
    nights: List<Text> = [
      "Thu, Jun 24 Double General stock $100.00",
      "Fri, Jun 25 Double General stock Weekend $130.00",
    ]
    expect tab.texts(css(".bill tbody tr")) == nights
    tab.type("Guest's name", "Ida")
    tab.click("Book this stay")
    expect tab.address() == "/stays/1001" and tab.texts(css(".bill tbody tr")) == nights
  })
}
