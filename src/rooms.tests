import test_tabs { css, role }
import server/scenarios
import ./helpers {
  add_room, at, clerk, january, listed_room, march, open_inn, open_resort, season, set_hotel,
  set_room, signed_in, wait_until,
}
import ./main { play }

test "a manager adds, edits and removes a room type" with scenarios, test_tabs {
  play(() => {
    tab = signed_in("manager").open_tab("/rooms")
    tab.click("Add room type")
    tab.type("Name", "Double")
    tab.type("Number of rooms", "8")
    tab.type("Price a night", "-1")
    tab.click("Save")
    expect tab.is_visible("Enter a price from 0 to 1,000,000.")
    tab.type("Price a night", "120.50")
    tab.click("Save")
    expect tab.texts(css("tbody td"))[..3] == ["Double", "8", "$120.50"]

    tab.click("Edit Double")
    tab.type("Number of rooms", "9")
    tab.click("Save")
    expect tab.texts(css("tbody td"))[..3] == ["Double", "9", "$120.50"]

    tab.click("Remove Double")
    tab.click("Remove")
    expect not tab.is_visible("Double")
  })
}

test "a manager gives a room type a weekend price, and clears it" with scenarios, test_tabs {
  play(() => {
    tab = signed_in("manager").open_tab("/rooms")
    tab.click("Add room type")
    for (label, text) in [
      ("Name", "Double"), ("Number of rooms", "4"), ("Price a night", "100"),
      ("Weekend price", "130"),
    ] {
      tab.type(role(:field, label), text)
    }

    tab.click("Save")
    expect tab.texts(css("tbody td"))[2..4] == ["$100.00", "$130.00"]
    for (typed, shown) in [("0", "$0.00"), ("", "Same")] {
      tab.click("Edit Double")
      tab.type(role(:field, "Weekend price"), typed)
      tab.click("Save")
      expect tab.texts(css("tbody td"))[2..4] == ["$100.00", shown]
    }
  })
}

test "two room types can't share a name" with scenarios {
  play(() => {
    manager = signed_in("manager")
    _ = add_room(manager, "Double", 2, 100)
    expect add_room(manager, " double", 3, 90) fails e and e.message.contains("already a room type")
  })
}

test "a clerk sees the room types, but can't change them" with scenarios, test_tabs {
  play(() => {
    (id, ann) = (add_room(signed_in("manager"), "Double", 2, 100), clerk("ann"))
    tab = ann.open_tab("/rooms")
    expect tab.is_visible("Double")
    expect not tab.is_visible("Add room type") and not tab.is_visible("Edit Double")

    room = listed_room(ann, id)
    cheaper = Edit.of(room.details, RoomDetails { ..room.details, price: 1 })
    expect add_room(ann, "Suite", 1, 200) fails e and e.kind is :forbidden
    expect ann.send(Server.rooms.update(id, cheaper)) fails e and e.kind is :forbidden
    expect ann.send(Server.rooms.remove(Seen.of(room))) fails e and e.kind is :forbidden
  })
}

test "a new count applies from tonight, even if a new time zone has turned the day back"
    with scenarios {
  play(() => {
    inn = open_inn()
    wait_until(at(march(3)))
    set_room(inn.manager, inn.double, 5, 100)
    expect inn.rooms(inn.double, march(1), march(3)) == ["3 0 0", "3 0 0", "5 0 0"]

    // It's 09:00 on March 3 in UTC, which is still the night of March 2 in Los Angeles.
    set_hotel(inn.manager, "America/Los_Angeles")
    count = each(1, 5)
    set_room(inn.manager, inn.double, count, 100)
    expect inn.rooms(inn.double, march(1), march(3)) == ["3 0 0", "{count} 0 0", "{count} 0 0"]
  })
}

test "a past night keeps its total when the hotel gives up rooms" with scenarios {
  play(() => {
    inn = open_inn()
    _ = inn.book(inn.double, march(1), march(2))
    expect set_room(inn.manager, inn.double, 0, 100) fails e
      and e.message.contains("needs 1 Double room on")
    wait_until(at(march(2)))
    set_room(inn.manager, inn.double, 0, 100)
    expect inn.rooms(inn.double, march(1), march(2)) == ["2 0 1", "0 0 0"]
  })
}

test "rooms that are blocked can't be taken off the list" with scenarios {
  play(() => {
    inn = open_inn()
    _ = inn.add_wedding(rooms: 2)
    expect set_room(inn.manager, inn.double, 1, 100) fails e
      and e.message == "The hotel needs 2 Double rooms on Fri, Mar 12 for its stays and blocks."
    removing = Server.rooms.remove(Seen.of(listed_room(inn.manager, inn.double)))
    expect inn.manager.send(removing) fails e and e.message.contains("can't be removed")
    set_room(inn.manager, inn.double, 2, 100)
  })
}

test "a room type can't be removed while a season prices it" with scenarios {
  play(() => {
    resort = open_resort()
    id = resort.add_season(season("Winter", january(1), january(31), resort.suite))
    removing = Server.rooms.remove(Seen.of(listed_room(resort.manager, resort.suite)))
    expect resort.manager.send(removing) fails e
      and e.message.contains("Winter prices that room type")
    resort.manager.send(resort.to_delete_season(id))
    resort.manager.send(removing)
  })
}
