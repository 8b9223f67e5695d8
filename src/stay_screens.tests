// What a clerk sees and does on the screens for one stay.
import calls { Edit }
import test_tabs { BrowserTab, css }
import server/scenarios { wait }
import ./helpers {
  at, bill_rows, clerk, listed_room, march, open_inn, set_hotel, set_room, wait_until,
}
import ./history
import ./main { play }
import ./rooms { RoomDetails }

test "a stay's screen itemizes its price, and says which stock supplies each night"
    with scenarios, test_tabs {
  play(() => {
    (inn, ann) = (open_inn(), clerk("ann"))
    tab = ann.open_tab(
      "/stays/{inn.book(inn.double, march(11), march(13), inn.add_wedding(), by: ann)}"
    )
    expect tab.texts(css(".facts dd"))
      == ["Thu, Mar 11, 2027", "Sat, Mar 13, 2027", "Double", "Lee wedding"]
    expect bill_rows(tab) == [
      "Thu, Mar 11 Double General stock $100.00",
      "Fri, Mar 12 Double Lee wedding $80.00",
      "Total for 2 nights $180.00",
    ]
    expect tab.texts(css(".history li"))
      == ["Booked by ann Double, Mar 11 – Mar 13, 2027, $180.00 Mar 1, 2027, 9:00 AM"]
  })
}

test "a bill has today's names for a room type and a wedding, and the history has the old one"
    with scenarios, test_tabs {
  play(() => {
    inn = open_inn()
    wedding = inn.add_wedding()
    number = inn.book(inn.double, march(11), march(13), wedding)
    saved = listed_room(inn.manager, inn.double).details
    renaming = Edit.of(saved, RoomDetails { ..saved, name: "Queen" })
    _ = inn.manager.send(Server.rooms.update(inn.double, renaming))
    inn.edit_block(wedding, typed => { typed.name = "Li wedding" })

    tab = inn.manager.open_tab("/stays/{number}")
    expect bill_rows(tab) == [
      "Thu, Mar 11 Queen General stock $100.00",
      "Fri, Mar 12 Queen Li wedding $80.00",
      "Total for 2 nights $180.00",
    ]
    expect tab.has_text(css(".history"), "Double, Mar 11 – Mar 13, 2027, $180.00")
  })
}

test "a clerk corrects a guest's details, and then cancels the stay" with scenarios, test_tabs {
  play(() => {
    (inn, ann) = (open_inn(), clerk("ann"))
    tab = ann.open_tab("/stays/{inn.book(inn.double, march(3), march(4), by: ann)}")
    tab.click("Edit guest")
    tab.type("Guest's name", "Ida March")
    tab.click("Save")
    expect tab.texts(css("h1")) == ["Ida March"]

    tab.click("Cancel stay")
    expect tab.has_text(css("dialog"), "its agreed prices are kept")
    tab.click("Keep it")
    expect inn.rooms(inn.double, march(3)) == ["2 0 1"]
    tab.click("Cancel stay")
    tab.click("Cancel it")
    expect inn.rooms(inn.double, march(3)) == ["3 0 0"]
    expect tab.is_visible("Canceled") and not tab.is_visible("Cancel stay")
  })
}

test "a cancellation is stopped if the stay was extended while the clerk was being asked"
    with scenarios, test_tabs {
  play(() => {
    (inn, ann) = (open_inn(), clerk("ann"))
    number = inn.book(inn.double, march(3), march(4), by: ann)
    tab = ann.open_tab("/stays/{number}")
    tab.click("Cancel stay")
    inn.change(number, inn.double, march(3), march(5))
    wait(3s)
    tab.click("Cancel it")
    expect tab.has_text(css("body"), "has changed since")
    expect inn.rooms(inn.double, march(3), march(4)) == ["2 0 1", "2 0 1"]
  })
}

// ## Booking

fn fill_in(tab: BrowserTab, arrival: Int, departure: Int, room_name: Str) {
  tab.type("Arrival", "{march(arrival)}")
  tab.type("Departure", "{march(departure)}")
  tab.click(room_name)
  tab.type("Guest's name", "Ida Marsh")
}

test "a clerk books a wedding guest who stays on, once, even if the reply is lost"
    with scenarios, test_tabs {
  play(() => {
    inn = open_inn()
    _ = (inn.add_wedding(), inn.book(inn.suite, march(14), march(15)))
    tab = clerk("ann").open_tab("/book")
    fill_in(tab, 13, 15, "Double")
    tab.type("Wedding party", "Lee wedding")
    expect tab.texts(css(".quote-price")) == ["$180.00 1 night from the block", "Sold out Mar 14"]
    quoted: List<Text> = [
      "Sat, Mar 13 Double Lee wedding $80.00",
      "Sun, Mar 14 Double General stock $100.00",
      "Total for 2 nights $180.00",
    ]
    expect bill_rows(tab) == quoted

    tab.set_network(each(:ok, :lost_reply(1)))
    tab.click("Book this stay")
    wait(45s)
    expect tab.address() == "/stays/1002" and bill_rows(tab) == quoted
    expect inn.rooms(inn.double, march(13), march(14)) == ["1 1 1", "2 0 1"]
  })
}

test "of two clerks who both see the last room, the second is told, and keeps what they typed"
    with scenarios, test_tabs {
  play(() => {
    _ = open_inn()
    (ann, bo) = (clerk("ann").open_tab("/book"), clerk("bo").open_tab("/book"))
    for tab in [ann, bo] { fill_in(tab, 3, 4, "Suite") }
    bo.set_network(:late_request(2s))
    bo.click("Book this stay")
    ann.click("Book this stay")
    bo.set_network(:ok)
    wait(5s)
    expect ann.address() == "/stays/1001"
    expect bo.is_visible("No Suite room is free on Wed, Mar 3.")

    bo.click("Double")
    bo.click("Book this stay")
    expect bo.address() == "/stays/1002" and bo.texts(css("h1")) == ["Ida Marsh"]
  })
}

test "a price that changes while the clerk is typing stops the booking until they've seen it"
    with scenarios, test_tabs {
  play(() => {
    inn = open_inn()
    tab = clerk("ann").open_tab("/book")
    fill_in(tab, 3, 4, "Double")
    set_room(inn.manager, inn.double, 3, 130)
    wait(3s)
    tab.click("Book this stay")
    expect tab.has_text(css("body"), "has changed since")
      and inn.rooms(inn.double, march(3)) == ["3 0 0"]
    tab.click("Book this stay")
    expect tab.address() == "/stays/1001" and tab.texts(css(".total")) == ["$130.00"]
  })
}

test "whatever the manager changes, a press books just if the bill still reads the same"
    with scenarios, test_tabs {
  play(() => {
    inn = open_inn()
    wedding = inn.add_wedding()
    tab = inn.manager.open_tab("/book?wedding={wedding}")
    fill_in(tab, 11, 13, "Double")
    shown = bill_rows(tab)
    match each(0..7) {
      0 => set_hotel(inn.manager, "UTC", :inr)
      1 => set_hotel(inn.manager, "Europe/Rome")
      2 => set_room(inn.manager, inn.double, 3, 130)
      3 => set_room(inn.manager, inn.double, 4, 100)
      4 => inn.edit_block(wedding, typed => { typed.lines[0].rate = 95 })
      5 => inn.edit_block(wedding, typed => { typed.lines[0].rooms = 1 })
      else => inn.edit_block(wedding, typed => { typed.arrival = march(13) })
    }

    wait(3s)
    is_the_same = bill_rows(tab) == shown
    tab.click("Book this stay")
    expect (tab.address() == "/stays/1001") == is_the_same
  })
}

test "a date that has passed is explained, and can't be booked" with scenarios, test_tabs {
  play(() => {
    tab = open_inn().manager.open_tab("/book")
    tab.click("Double")
    tab.type("Arrival", "2027-02-28")
    expect tab.is_visible("That arrival date has already passed.")
    expect not tab.is_visible("Book this stay")
  })
}

test "a quote can't be booked until it has come, and the next booking starts blank"
    with scenarios, test_tabs {
  play(() => {
    tab = open_inn().manager.open_tab("/book")
    fill_in(tab, 3, 4, "Double")
    tab.set_network(:late_request(2s), only: "for_booking")
    tab.type("Departure", "2027-03-05")
    expect tab.is_disabled("Book this stay")
    tab.set_network(:ok)
    wait(5s)
    tab.click("Book this stay")
    expect tab.address() == "/stays/1001" and tab.texts(css(".total")) == ["$200.00"]

    tab.visit("/book")
    expect tab.value("Guest's name") == "" and tab.value("Arrival") == "2027-03-01"
    expect not tab.has_text(css("body"), "Ida") and not tab.has_text(css("body"), "saved")
  })
}

test "a clerk looks at the calendar halfway through a booking, and then finishes it"
    with scenarios, test_tabs {
  play(() => {
    tab = open_inn().manager.open_tab("/book")
    fill_in(tab, 3, 5, "Suite")
    tab.click("Calendar")
    tab.back()
    tab.click("Book this stay")
    expect tab.texts(css("h1, .total")) == ["Ida Marsh", "$500.00"]
  })
}

// ## Changing

test "a change shows which nights are kept, added and given up, and the difference"
    with scenarios, test_tabs {
  play(() => {
    (inn, ann) = (open_inn(), clerk("ann"))
    tab = ann.open_tab("/stays/{inn.book(inn.double, march(3), march(5), by: ann)}")
    set_room(inn.manager, inn.double, 3, 130)
    tab.click("Extend or change")
    expect tab.is_disabled("Save the change")
    tab.type("Arrival", "2027-03-04")
    expect tab.texts(css(".difference")) == ["$100.00 less than the $200.00 that was agreed."]
    tab.click("One more night")
    expect tab.texts(css(".difference")) == ["$30.00 more than the $200.00 that was agreed."]
    expect bill_rows(tab) == [
      "Wed, Mar 3 Double General stock $100.00 Given up",
      "Thu, Mar 4 Double General stock $100.00 As agreed",
      "Fri, Mar 5 Double General stock $130.00 New",
      "Total for 2 nights $230.00",
    ]

    tab.click("Save the change")
    expect tab.address() == "/stays/1001" and tab.texts(css(".total")) == ["$230.00"]
  })
}

test "a change into a full night is explained, and can't be saved" with scenarios, test_tabs {
  play(() => {
    (inn, ann) = (open_inn(), clerk("ann"))
    (number, _) = (
      inn.book(inn.suite, march(3), march(5), by: ann),
      inn.book(inn.suite, march(5), march(6), by: ann),
    )
    tab = ann.open_tab("/stays/{number}/change")
    tab.click("One more night")
    expect tab.has_text(css("aside"), "No Suite room is free on Fri, Mar 5.")
    expect not tab.is_visible("Save the change")
  })
}

test "a change into a night that's held names the wedding, until its deadline"
    with scenarios, test_tabs {
  play(() => {
    inn = open_inn()
    set_hotel(inn.manager, "America/New_York")
    _ = (inn.add_wedding(rooms: 3), inn.book(inn.double, march(11), march(12)))
    wait_until(at(march(5), "22:59"))  // 17:59 in New York
    tab = inn.manager.open_tab("/stays/1001/change")
    tab.click("One more night")
    expect tab.texts(css(".quote-price, .held-for"))[..2]
      == ["Held Mar 12", "for Lee wedding until Mar 5, 2027, 6:00 PM"]
    expect tab.has_text(css("aside"), "Held for Lee wedding until Mar 5, 2027, 6:00 PM.")
    expect not tab.is_visible("Save the change")
    wait(65s)
    expect not tab.has_text(css("main"), "Held") and not tab.is_disabled("Save the change")
  })
}

test "an open change form follows another clerk's change, and doesn't undo it"
    with scenarios, test_tabs {
  play(() => {
    (inn, ann) = (open_inn(), clerk("ann"))
    number = inn.book(inn.double, march(3), march(5), by: ann)
    tab = ann.open_tab("/stays/{number}/change")
    inn.change(number, inn.double, march(2), march(5))
    wait(3s)
    expect tab.has_text(css("main"), "This stay has just been changed")
    tab.click("One more night")
    tab.click("Save the change")
    expect inn.rooms(inn.double, march(2), march(6))
      == ["2 0 1", "2 0 1", "2 0 1", "2 0 1", "3 0 0"]
  })
}

test "a new room type for a guest who leaves today is no change, and can't be saved"
    with scenarios, test_tabs {
  play(() => {
    inn = open_inn()
    number = inn.book(inn.double, march(1), march(2))
    wait_until(at(march(2)))
    tab = inn.manager.open_tab("/stays/{number}/change")
    tab.click("Suite")
    expect tab.is_disabled("Save the change")
    tab.click("One more night")
    expect not tab.is_disabled("Save the change")
  })
}

test "the clerk is told that a stay has been changed just when its history says so"
    with scenarios, test_tabs {
  play(() => {
    inn = open_inn()
    wedding = inn.add_wedding()
    number = inn.book(inn.double, march(12), march(13), wedding)
    step = each(0..5)
    if step >= 3 { wait_until(at(march(13))) }
    tab = inn.manager.open_tab("/stays/{number}/change")
    match step {
      0 => inn.edit_block(wedding, typed => { typed.name = "Li wedding" })
      1 => set_room(inn.manager, inn.double, 4, 130)
      2 => inn.change(number, inn.suite, march(12), march(13))
      3 => tab.click("Suite")
      else => tab.click("One more night")
    }

    wait(3s)
    if not tab.is_disabled("Save the change") { tab.click("Save the change") }
    is_changed = inn.manager.send(Server.history.of_stay(number)).size > 1
    expect tab.has_text(css("body"), "been changed") == is_changed
  })
}

test "a stay that has begun has no Cancel, and one that's over has no Change"
    with scenarios, test_tabs {
  play(() => {
    inn = open_inn()
    address = "/stays/{inn.book(inn.double, march(1), march(2))}"
    wait_until(at(march(2)))
    tab = inn.manager.open_tab(address)
    expect tab.is_visible("Extend or change") and not tab.is_visible("Cancel stay")
    tab.close()
    wait_until(at(march(3)))
    expect not inn.manager.open_tab(address).is_visible("Extend or change")
  })
}
