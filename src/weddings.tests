import test_tabs { css }
import server/scenarios
import ./helpers { at, clerk, march, open_inn, signed_in, wait_until }
import ./main { play }

test "a wedding shows how much of its block is booked, and by whom" with scenarios, test_tabs {
  play(() => {
    (inn, ann) = (open_inn(), clerk("ann"))
    id = inn.add_wedding()
    _ = (
      inn.book(inn.double, march(11), march(13), id, by: ann),
      inn.book(inn.double, march(12), march(14), name: "A Stranger", by: ann),
    )
    inn.cancel(inn.book(inn.double, march(12), march(14), id, name: "Cal", by: ann), by: ann)

    tab = ann.open_tab("/weddings")
    expect tab.texts(css(".tile")) == [
      "Lee wedding Mar 12 – Mar 14, 2027 1 of 4 room nights booked Held until Mar 5, 2027, 6:00 PM (in 4 days)",
    ]
    tab.click("Lee wedding")
    expect tab.texts(css(".facts dd"))[2] == "1 of 4"
    expect tab.texts(css(".pickup tbody tr > *"))
      == ["Double 2 at $80.00", "1 booked, 1 blocked", "0 booked, 2 blocked"]
    expect tab.texts(css("main li")) == [
      "Ida Marsh Double · 2 nights from Mar 11 $180.00",
      "Cal Double · 2 nights from Mar 12 Canceled",
    ]
    expect not tab.is_visible("Release now") and not tab.is_visible("Edit block")

    tab.click("Book a guest")
    tab.click("Double")
    expect tab.texts(css(".total")) == ["$160.00"]
  })
}

test "a manager releases a block early, and then deletes it" with scenarios, test_tabs {
  play(() => {
    inn = open_inn()
    tab = inn.manager.open_tab("/weddings/{inn.add_wedding()}")
    tab.click("Release now")
    tab.click("Release it")
    expect tab.texts(css(".pickup td")) == ["0 booked, 2 released", "0 booked, 2 released"]
    expect tab.is_visible("Released Mar 1, 2027, 9:00 AM")

    tab.click("Delete")
    tab.click("Delete it")
    expect tab.is_visible("No weddings are coming up.")
  })
}

test "a wedding takes guests through its last night, and is past once its party has left"
    with scenarios, test_tabs {
  play(() => {
    id = open_inn().add_wedding()
    (day, takes_guests, is_past) = each((13, true, false), (14, false, false), (15, false, true))
    wait_until(at(march(day)))
    tab = signed_in("manager").open_tab("/book")
    expect tab.texts(css("option")).has("Lee wedding") == takes_guests
    tab.visit("/weddings/{id}")
    expect tab.is_visible("Book a guest") == takes_guests
    tab.click("Weddings")
    expect tab.texts(css("main h2")).join(", ")
      == if is_past { "Past weddings, Lee wedding" } else { "Lee wedding" }
    expect tab.is_visible("No weddings are coming up.") == is_past
  })
}
