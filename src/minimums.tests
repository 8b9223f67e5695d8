import test_tabs { css }
import server/scenarios { wait }
import ./blocks { Terms }
import ./helpers {
  Inn, at, august, clerk, july, june, march, move_clock_to, open_inn, open_resort, season,
  signed_in, wait_until,
}
import ./main { play }
import ./quotes

const too_short = "That stay is too short. Regatta has a minimum of 3 nights."

// Doubles at $200 on the nights of March 10 to 20, with a minimum of 3.
fn Inn.add_fair(self) {
  _ = @add_season(season("Fair", march(10), march(20), @double, minimum: 3))
}

// ## Booking and changing

test "a stay with a night in the regatta needs three, which may lie outside it" with scenarios {
  play(() => {
    resort = open_resort()
    _ = resort.add_summer_and_regatta()
    for (arrival, departure) in [(july(10), july(12)), (july(8), july(10)), (july(11), july(12))] {
      expect resort.book(resort.double, arrival, departure) fails e and e.message == too_short
    }

    for (arrival, departure) in [(july(11), july(14)), (july(8), july(9)), (july(12), july(13))] {
      _ = resort.book(resort.double, arrival, departure)
    }
  })
}

test "a night has the minimum of the season that prices it, and the longest is named"
    with scenarios {
  play(() => {
    resort = open_resort()
    summer = resort.add_summer_and_regatta()
    resort.edit_season(summer, typed => { typed.minimum = 7 })
    _ = resort.book(resort.double, july(9), july(12))
    for (arrival, departure) in [(july(8), july(10)), (july(11), july(13))] {
      expect resort.quote(resort.double, arrival, departure).too_short
        == Minimum { season_name: "Summer", nights: 7 }
      expect resort.book(resort.double, arrival, departure) fails e
        and e.message.contains("Summer has a minimum of 7 nights")
    }
  })
}

test "a block's nights have no minimum, but count toward one" with scenarios {
  play(() => {
    resort = open_resort()
    (double, wedding, _) =
      (resort.double, resort.add_july_wedding(), resort.add_summer_and_regatta())
    first = resort.book(double, july(9), july(11), wedding)
    expect resort.bill(first) == "9: $90 from Lee wedding, 10: $90 from Lee wedding = $180"
    expect resort.book(double, july(9), july(11), wedding) fails e and e.message == too_short
    expect resort.bill(resort.book(double, july(9), july(12), wedding))
      == "9: $220 (Regatta), 10: $220 (Regatta), 11: $220 (Regatta) = $660"
    resort.change(first, double, july(9), july(12))
    expect resort.bill(first)
      == "9: $90 from Lee wedding, 10: $90 from Lee wedding, 11: $220 (Regatta) = $400"
  })
}

test "a minimum stops an extension, but not shortening, a new room type or canceling"
    with scenarios {
  play(() => {
    resort = open_resort()
    (double, _) = (resort.double, resort.add_summer_and_regatta())
    number = resort.book(double, july(9), july(12))
    resort.change(number, double, july(9), july(10))
    expect resort.change(number, double, july(9), july(11)) fails e and e.message == too_short
    expect resort.bill(number) == "9: $220 (Regatta) = $220"

    // The date that this adds is Summer's.
    resort.change(number, double, july(8), july(10))
    resort.cancel(number)

    moved = resort.book(resort.suite, july(10), july(11))
    expect resort.change(moved, double, july(10), july(12)) fails e and e.message == too_short
    resort.change(moved, double, july(10), july(11))
    expect resort.bill(moved) == "10: $220 (Regatta) = $220"
  })
}

test "a walk-in can have tonight alone, and past nights count when they stay on"
    with scenarios, test_tabs {
  play(() => {
    resort = open_resort()
    _ = resort.add_summer_and_regatta()
    early = resort.book(resort.double, july(8), july(11))
    resort.change(early, resort.double, july(8), july(10))

    // It's still the night of July 10, and the manager's session has ended.
    wait_until(at(july(11), "02:00"))
    desk = Inn { ..resort, manager: signed_in("manager") }
    expect desk.manager.open_tab("/").texts(css(".room-line .number")) == ["$220.00", "$250.00"]
    expect desk.bill(desk.book(desk.double, july(10), july(11))) == "10: $220 (Regatta) = $220"
    expect desk.book(desk.double, july(10), july(12)) fails e and e.message == too_short
    desk.change(early, desk.double, july(8), july(12))
  })
}

test "a night with no room is named ahead of a minimum" with scenarios {
  play(() => {
    resort = open_resort()
    for _ in 0..2 { _ = resort.book(resort.suite, july(10), july(11)) }
    _ = resort.add_season(season("Regatta", july(9), july(11), resort.suite, minimum: 3))
    expect resort.quote(resort.suite, july(9), july(11)).too_short is none
    expect resort.book(resort.suite, july(9), july(11)) fails e
      and e.message == "No Suite room is free on Sat, Jul 10."
  })
}

test "an offer says that the stay is too short, and can't be booked or saved"
    with scenarios, test_tabs {
  play(() => {
    resort = open_resort()
    _ = (resort.book(resort.double, july(10), july(11)), resort.add_summer_and_regatta())
    (address, button) = each(
      ("/book?arrival=2027-07-10&room={resort.double}", "Book this stay"),
      ("/stays/1001/change", "Save the change"),
    )
    tab = clerk("ann").open_tab(address)
    tab.type("Departure", "2027-07-12")
    expect tab.texts(css(".quote-price")) == ["Too short Regatta: at least 3 nights", "$500.00"]
    expect tab.texts(css("aside .alert")) == [too_short] and not tab.is_visible(button)
    tab.type("Departure", "2027-07-13")
    expect not tab.is_disabled(button)
  })
}

test "a minimum that's set while the clerk's form is open stops their press"
    with scenarios, test_tabs {
  play(() => {
    resort = open_resort()
    summer = resort.add_summer_and_regatta()
    tab = clerk("ann")
      .open_tab("/book?arrival=2027-07-01&departure=2027-07-03&room={resort.double}")
    tab.type("Guest's name", "Ida")
    tab.set_network(:late_request(2s))
    tab.click("Book this stay")
    resort.edit_season(summer, typed => { typed.minimum = 3 })
    tab.set_network(:ok)
    wait(5s)
    expect tab.has_text(css("aside"), "Summer has a minimum of 3 nights.")
    expect resort.bill(1001) fails e and e.kind is :not_found
  })
}

test "after the deadline, a wedding's night brings a minimum to a guest who stays on"
    with scenarios, test_tabs {
  play(() => {
    inn = open_inn()
    number = inn.book(inn.double, march(12), march(13), inn.add_wedding())
    inn.add_fair()
    wait_until(at(march(6)))
    tab = inn.manager.open_tab("/stays/{number}/change")
    tab.click("One more night")
    expect tab.texts(css("aside .alert"))
      == ["That stay is too short. Fair has a minimum of 3 nights."]
    expect inn.change(number, inn.double, march(12), march(14)) fails e
      and e.message.contains("Fair has a minimum")

    tab.click("One more night")
    expect tab.texts(css(".bill .price, .total")) == ["$80.00", "$200.00", "$200.00", "$480.00"]
    expect tab.texts(css(".difference")) == ["$400.00 more than the $80.00 that was agreed."]
  })
}

// No screen asks this, but the server answers it.
test "a quote for changing a canceled stay goes by its own dates, and not its wedding's"
    with scenarios {
  play(() => {
    inn = open_inn()
    number = inn.book_and_cancel(inn.double, march(11), march(12), inn.add_wedding())
    inn.add_fair()
    wait_until(at(march(6)))
    expect inn.ask(Server.quotes.for_change(number, march(11), march(12)))[0].too_short is none
    expect inn.ask(Server.quotes.for_change(number, march(12), march(13)))[0].too_short?.nights == 3
  })
}

// ## Bringing back

test "a new minimum stops a stay from coming back just where it would stop a booking"
    with scenarios {
  play(() => {
    inn = open_inn()
    wedding = inn.add_wedding()
    (short, long) = (
      inn.book_and_cancel(inn.double, march(3), march(4)),
      inn.book_and_cancel(inn.double, march(3), march(5)),
    )
    (walk_in, guest) = (
      inn.book_and_cancel(inn.double, march(1), march(2)),
      inn.book_and_cancel(inn.double, march(12), march(13), wedding),
    )
    call = inn.to_bring_back(short)
    _ = inn.add_season(season("Fair", march(1), march(14), inn.double, minimum: 2))

    expect inn.manager.send(call) fails e and e.message.contains("Fair has a minimum of 2 nights")
    expect inn.is_left_canceled(short)
    for number in [long, walk_in, guest] { inn.bring_back(number) }
  })
}

// Summer has a minimum of 3, and Doubles at $200. Stay 1001 is a Lee guest's, until July 11, and is
// canceled on June 2, after the deadline. This also returns the ids of Summer and the wedding.
fn cancel_lee_guest(arrival: Date) -> (Inn, Text, Text) {
  var resort = open_resort()
  summer = resort.add_season(season("Summer", july(1), august(31), resort.double, minimum: 3))
  wedding = resort.add_july_wedding(rooms: 2)
  number = resort.book(resort.double, arrival, july(11), wedding)
  wait_until(at(june(2)))
  resort.manager = signed_in("manager")
  resort.cancel(number)
  (resort, summer, wedding)
}

test "after the deadline, no minimum keeps a guest from their wedding's nights"
    with scenarios, test_tabs {
  play(() => {
    (resort, _, wedding) = cancel_lee_guest(july(9))
    tab = resort.manager.open_tab("/stays/1001")
    for _ in 0..2 {
      expect tab.texts(css(".alert")) == []
      tab.click("Bring back")
      tab.click("Bring it back")
      expect resort.bill(1001) == "9: $90, 10: $90 = $180"
      expect resort.rooms(resort.double, july(9)) == ["3 0 1"]
      tab.click("Cancel stay")
      tab.click("Cancel it")
    }

    expect resort.book(resort.double, july(9), july(11), wedding) fails e
      and e.message.contains("Summer has a minimum of 3 nights")
  })
}

test "a wedding guest's other nights still bring their minimum" with scenarios, test_tabs {
  play(() => {
    (resort, summer, _) = cancel_lee_guest(july(8))
    resort.edit_season(summer, typed => { typed.minimum = 4 })
    tab = resort.manager.open_tab("/stays/1001")
    expect tab.texts(css(".alert"))
      == ["It can't be brought back. That stay is too short. Summer has a minimum of 4 nights."]
    expect resort.bring_back(1001) fails e and e.message.contains("a minimum of 4")

    resort.edit_season(summer, typed => { typed.minimum = 3 })
    wait(3s)
    tab.click("Bring back")
    tab.click("Bring it back")
    expect resort.bill(1001) == "8: $200 (Summer), 9: $90, 10: $90 = $380"
  })
}

test "a wedding's nights are those that its block has now" with scenarios, test_tabs {
  play(() => {
    inn = open_inn()
    wedding = inn.add_wedding()
    number = inn.book_and_cancel(inn.double, march(12), march(14), wedding)
    inn.add_fair()
    inn.edit_block(wedding, typed => { typed.arrival = march(13) })
    tab = inn.manager.open_tab("/stays/{number}")
    expect tab.texts(css(".alert"))
      == ["It can't be brought back. That stay is too short. Fair has a minimum of 3 nights."]
    expect inn.bring_back(number) fails e and e.message.contains("Fair has a minimum")

    inn.edit_block(wedding, typed => { typed.arrival = march(12) })
    wait(3s)
    tab.click("Bring back")
    tab.click("Bring it back")
    expect inn.bill(number) == "12: $80 from Lee wedding, 13: $80 from Lee wedding = $160"
    expect inn.rooms(inn.double, march(12), march(13)) == ["1 1 1", "1 1 1"]
  })
}

test "bringing back and booking both name the weddings in the way, and only then a minimum"
    with scenarios, test_tabs {
  play(() => {
    inn = open_inn()
    (_, number) = (inn.add_wedding(), inn.book_and_cancel(inn.double, march(12), march(14)))
    kim = Terms { ..inn.wedding_terms(rooms: 1), name: "Kim wedding", deadline_date: march(3) }
    _ = inn.manager.send(Server.blocks.add(kim))
    inn.add_fair()
    stay = inn.manager.open_tab("/stays/{number}")
    form = inn.manager.open_tab("/book?arrival=2027-03-12&departure=2027-03-14&room={inn.double}")
    held =
      "for Kim wedding until Mar 3, 2027, 6:00 PM, and for Lee wedding until Mar 5, 2027, 6:00 PM"
    expect stay.texts(css(".alert"))
      == ["It can't be brought back. No Double room is free on Fri, Mar 12. Held {held}."]
    expect form.texts(css(".quote-price, .held-for"))[..2] == ["Held Mar 12 and 1 more", held]
    expect form.texts(css(".alert"))
      == ["Held {held}. Any Double room that's still held then goes back on sale."]
    for tab in [stay, form] { expect not tab.has_text(css("main"), "Fair") }

    move_clock_to(at(march(3), "19:00"))
    wait(3s)
    for tab in [stay, form] {
      expect tab.has_text(css(".alert"), "Fair has a minimum of 3 nights.")
      expect not tab.has_text(css("main"), "Held")
    }
  })
}
