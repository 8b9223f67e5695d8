// A screen that's left open stops offering what can no longer be saved.
import test_tabs { css }
import server/scenarios { wait }
import ./canceled { canceled_stay }
import ./inn { open_inn }
import ./main { play }
import ./people { clerk }
import ./stays { booked }

// From the start of a scene to 3:55 on March 2.
const until_small_hours = 18h + 55m

test "at 4:00, the reason takes the place of a booking's offer" with scenarios, test_tabs {
  play(() => {
    (inn, ann) = (open_inn(), clerk("ann"))
    wait(until_small_hours)
    tab = ann.open_tab("/book")
    tab.type("Departure", "2027-03-04")
    tab.click("Suite")
    tab.type("Guest's name", "Ida Marsh")
    expect tab.texts(css(".total")) == ["$750.00"]

    wait(10m)
    expect tab.texts(css("aside")) == ["Nights and price That arrival date has already passed."]
    expect tab.count(css("[role=alert]")) == 1 and not tab.has_text(css("main"), "$750")
    expect tab.value("Guest's name") == "Ida Marsh"

    tab.type("Arrival", "2027-03-02")
    tab.click("Book this stay")
    expect tab.texts(css("h1, .total")) == ["Ida Marsh", "$500.00"]
    expect inn.manager.send(Server.stays.booking(1001)).room_type == inn.suite
  })
}

test "once a stay has begun, its change form goes back to the saved arrival"
    with scenarios, test_tabs {
  play(() => {
    (inn, ann) = (open_inn(), clerk("ann"))
    number = booked(ann, inn.double, 1, 4)
    wait(until_small_hours)
    tab = ann.open_tab("/stays/{number}/change")
    tab.type("Arrival", "2027-03-02")
    expect tab.has_text(css("aside"), "Given up")

    wait(10m)
    expect tab.value("Arrival") == "2027-03-01" and tab.is_disabled("Arrival")
    expect not tab.has_text(css("aside"), "Given up") and tab.count(css("[role=alert]")) == 0
    tab.click("One more night")
    expect tab.texts(css(".total")) == ["$400.00"]
    tab.click("Save the change")
    expect tab.texts(css(".facts dd, .total"))
      == ["Mon, Mar 1, 2027", "Fri, Mar 5, 2027", "Double", "$400.00"]
  })
}

test "at 4:00, the reason takes the place of \"Bring back\"" with scenarios, test_tabs {
  play(() => {
    inn = open_inn()
    number = canceled_stay(inn, inn.double, 1, 4)
    wait(until_small_hours)
    tab = inn.manager.open_tab("/stays/{number}")
    if each(false, true) { tab.click("Bring back") }
    wait(10m)
    expect tab.texts(css("[role=alert]"))
      == ["It can't be brought back. Its first night has already passed."]
    expect not tab.is_visible("Bring back") and not tab.is_visible("Bring it back")
  })
}
