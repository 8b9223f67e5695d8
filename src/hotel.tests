import random
import test_tabs { css, role }
import server/scenarios
import ./helpers {
  add_room, at, clerk, march, open_inn, set_hotel, set_room, signed_in, wait_until,
}
import ./main { play }
import ./today

test "a manager names the hotel, and picks its zone and currency" with scenarios, test_tabs {
  play(() => {
    manager = signed_in("manager")
    _ = add_room(manager, "Double", 2, 100)
    tab = manager.open_tab("/settings")
    tab.type("Hotel name", "The Heron")
    tab.type("Time zone", "Honolulu")
    tab.click(role(:option, "Pacific/Honolulu"))
    tab.type("Currency", "Euro")
    tab.click("Save")
    expect tab.texts(css(".brand")) == ["The Heron"]

    // It's 09:00 on March 1 in UTC, which is 23:00 the day before in Honolulu.
    expect "{manager.send(Server.hotel.tonight())}" == "2027-02-28"
    tab.visit("/rooms")
    expect tab.is_visible("€100.00")
  })
}

test "typing narrows the list of zones, and Down and Enter pick the one that's left"
    with scenarios, test_tabs {
  set_time_limit(2m)
  play(() => {
    manager = signed_in("manager")
    tab = manager.open_tab("/settings")
    tab.type("Time zone", each("New York", "new york", "America/New", "America/New_York"))
    expect tab.texts(css("[role=option]")) == ["America/New York"]
    tab.press("down")
    tab.press("enter")
    tab.click("Save")
    expect manager.send(Server.hotel.settings()).zone == "America/New_York"
    expect tab.value("Time zone") == "America/New York"
  })
}

test "for any piece of a zone's name, in capitals or not, just the zones that have it are listed"
    with scenarios, test_tabs {
  set_time_limit(2m)
  play(() => {
    tab = signed_in("manager").open_tab("/settings")
    names = tzdata.names().map(zone => zone.replace("_", " "))
    var rng = random.new(1)
    for _ in 0..25 {
      name = names[rng.below(names.size)].lower_ascii()
      start = rng.below(name.size)
      piece = name[start..min(name.size, start + 2 + rng.below(8))].trim()
      tab.type("Time zone", if rng.below(2) == 0 { piece.upper_ascii() } else { Text(piece) })
      expect tab.texts(css("[role=option]")) == names.filter(it => it.lower_ascii().contains(piece))
    }
  })
}

test "if no zone has what's typed, the list says so, and nothing is saved"
    with scenarios, test_tabs {
  set_time_limit(2m)
  play(() => {
    manager = signed_in("manager")
    set_hotel(manager, "Europe/Rome")
    tab = manager.open_tab("/settings")
    tab.type("Time zone", "Atlantis")
    expect tab.count(css("[role=option]")) == 0
    expect tab.is_visible("No time zone has that in its name.")
    tab.press("down")
    tab.press("enter")
    tab.click("Save")
    expect tab.is_visible("Choose one of the options.")
    expect manager.send(Server.hotel.settings()).zone == "Europe/Rome"
  })
}

test "a zone has to exist, and only a manager sets it" with scenarios {
  play(() => {
    expect set_hotel(signed_in("manager"), "Mars/Olympus") fails e
      and e.message.contains("time zone")
    expect set_hotel(clerk("ann"), "Europe/Rome") fails e and e.kind is :forbidden
  })
}

test "a new time zone can't be used to cancel a night that has passed" with scenarios {
  play(() => {
    inn = open_inn()
    number = inn.book(inn.double, march(1), march(3))

    // At 09:00 on March 2 in UTC, the night of March 1 has three hours left in Los Angeles.
    wait_until(at(march(2)))
    expect set_hotel(inn.manager, "America/Los_Angeles") fails e
      and e.message.contains("The night of Mon, Mar 1 has passed here")

    wait_until(at(march(2), "12:00"))
    set_hotel(inn.manager, "America/Los_Angeles")
    expect inn.cancel(number) fails e and e.message.contains("has begun")
  })
}

test "a new time zone doesn't put rooms on sale that the hotel doesn't have" with scenarios {
  play(() => {
    inn = open_inn()
    set_room(inn.manager, inn.double, 1, 100)

    // It's still the night of February 28 in Los Angeles.
    set_hotel(inn.manager, "America/Los_Angeles")
    expect inn.manager.send(Server.today.summary()).rooms[0].tally.free == 1
  })
}

test "the currency is fixed once a price has been agreed" with scenarios {
  play(() => {
    inn = open_inn()
    _ = inn.book(inn.double, march(3), march(4))
    expect set_hotel(inn.manager, "UTC", :eur) fails e and e.message.contains("currency")
  })
}
