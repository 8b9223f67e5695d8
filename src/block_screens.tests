// What the manager sees and does on the forms for a block.
import calls { Seen }
import test_tabs { BrowserTab, css }
import server/scenarios { wait }
import ./helpers { add_room, listed_room, open_inn, signed_in }
import ./main { play }
import ./rooms

test "a manager sets rooms aside, is told of mistakes, and edits the block"
    with scenarios, test_tabs {
  play(() => {
    tab = open_inn().manager.open_tab("/weddings")
    tab.click("Set rooms aside")
    tab.type("Wedding", "Okafor")
    tab.type("Arrival", "2027-03-12")
    tab.type("Departure", "2027-03-13")
    tab.type("Deadline", "2027-02-05")
    tab.type("Double rooms", "4")
    tab.type("Double rate", "85.50")
    tab.click("Hold these rooms")
    expect tab.texts(css(".field-error")) == ["That deadline has already passed."]
    tab.type("Deadline", "2027-03-05")
    tab.click("Hold these rooms")
    expect tab.is_visible(
      "The hotel has 3 Double rooms to spare on Fri, Mar 12, and this block needs 4."
    )
    tab.type("Double rooms", "3")
    tab.click("Hold these rooms")
    expect tab.texts(css(".pickup tbody th")) == ["Double 3 at $85.50"]

    tab.click("Edit block")
    tab.type("Suite rooms", "1")
    tab.click("Hold these rooms")
    expect tab.texts(css(".pickup tbody th")) == ["Double 3 at $85.50", "Suite 1 at $250.00"]
  })
}

test "a manager holds a released block's rooms again" with scenarios, test_tabs {
  play(() => {
    inn = open_inn()
    tab = inn.manager.open_tab("/weddings/{inn.add_wedding()}")
    tab.click("Release now")
    tab.click("Release it")
    tab.click("Hold rooms again")
    expect tab.value("Time (UTC)") == "09:00"
    tab.type("Deadline", "2027-03-08")
    tab.click("Hold these rooms")
    expect tab.texts(css(".pickup td")) == ["0 booked, 2 blocked", "0 booked, 2 blocked"]
  })
}

fn fill_in(tab: BrowserTab) {
  tab.type("Wedding", "Okafor")
  tab.type("Arrival", "2027-03-12")
  tab.type("Departure", "2027-03-13")
  tab.type("Deadline", "2027-03-05")
  tab.type("Double rooms", "1")
  tab.type("Double rate", "90")
  tab.type("Suite rooms", "1")
}

test "a new block can still be saved if one of its room types has just been removed"
    with scenarios, test_tabs {
  play(() => {
    inn = open_inn()
    tab = inn.manager.open_tab("/new-block")
    fill_in(tab)
    inn.manager.send(Server.rooms.remove(Seen.of(listed_room(inn.manager, inn.suite))))
    wait(3s)
    tab.click("Hold these rooms")
    expect tab.texts(css(".pickup tbody th")) == ["Double 1 at $90.00"]
  })
}

test "a block's form has a line for each room type, and saves just the lines that it shows"
    with scenarios, test_tabs {
  play(() => {
    inn = open_inn()
    edit_address = "/weddings/{inn.add_wedding()}/edit"
    tab = inn.manager.open_tab(each("/new-block", edit_address))
    fill_in(tab)
    if each(true, false) {
      _ = add_room(inn.manager, "Twin", 2, 70)
    } else {
      inn.manager.send(Server.rooms.remove(Seen.of(listed_room(inn.manager, inn.suite))))
    }

    wait(3s)
    names = inn.manager.send(Server.rooms.list()).map(room => Text(room.details.name))
    expect tab.texts(css(".form-line strong")) == names
    for name in names { tab.type("{name} rooms", "1") }

    // A form that edits stops one press, and may ask about what someone else has changed.
    if tab.address() == edit_address {
      tab.click("Hold these rooms")
      if tab.is_visible("Keep mine") { tab.click("Keep mine") }
    }

    tab.click("Hold these rooms")
    expect tab.texts(css(".pickup tbody th")).map(line => Text(line.cut(' ').0)) == names
  })
}

test "an old list of room types doesn't take a line out of a block" with scenarios, test_tabs {
  play(() => {
    inn = open_inn()
    id = inn.add_wedding()
    tab = inn.manager.open_tab("/weddings/{id}/edit")
    tab.click("Weddings")
    _ = add_room(inn.manager, "Twin", 2, 70)
    inn.edit_block(id, typed => { typed.lines[2].rooms = 2 })
    wait(each(0s, 3s))

    tab.set_network(:late_request(2s), only: each("rooms/list", "blocks/terms"))
    if each(true, false) {
      tab.back()
    } else {
      tab.click("Lee wedding")
      tab.click("Edit block")
    }

    wait(10s)
    expect tab.value("Twin rooms") == "2"
  })
}

test "\"Cancel\" leaves a block's form, and saves nothing" with scenarios, test_tabs {
  play(() => {
    inn = open_inn()
    id = inn.add_wedding()
    tab = inn.manager.open_tab("/new-block")
    tab.click("Cancel")
    expect tab.address() == "/weddings"

    tab.visit("/weddings/{id}/edit")
    tab.type("Double rooms", "3")
    tab.click("Cancel")
    expect tab.address() == "/weddings/{id}"
    expect tab.texts(css(".pickup tbody th")) == ["Double 2 at $80.00"]
  })
}

test "in an empty book, a new block's form asks for rooms, and gains a line for the first"
    with scenarios, test_tabs {
  play(() => {
    manager = signed_in("manager")
    tab = manager.open_tab("/new-block")
    expect tab.is_visible("List the hotel's rooms first.")
    if each(false, true) { tab.type("Wedding", "Okafor") }
    _ = add_room(manager, "Twin", 2, 70)
    wait(3s)
    expect [tab.value("Twin rooms"), tab.value("Twin rate")] == ["0", "70.00"]
    expect not tab.is_visible("List the hotel's rooms first.")
  })
}

test "a block's form keeps its other lines when the first room type is removed"
    with scenarios, test_tabs {
  play(() => {
    inn = open_inn()
    tab = inn.manager.open_tab("/new-block")
    tab.type("Suite rate", "33")
    inn.manager.send(Server.rooms.remove(Seen.of(listed_room(inn.manager, inn.double))))
    wait(3s)
    expect tab.texts(css(".form-line strong")) == ["Suite"] and tab.value("Suite rate") == "33"
  })
}
