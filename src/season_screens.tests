// What the manager and a clerk see and do on the screens for seasons.
import calls { Seen }
import test_tabs { BrowserTab, css }
import server/scenarios { wait }
import ./helpers {
  add_room, clerk, february, january, listed_room, open_resort, season, september, signed_in,
}
import ./main { play }
import ./rooms

fn rows(tab: BrowserTab) -> List<Text> { tab.texts(css("tbody tr")) }

fn fill_in(tab: BrowserTab) {
  tab.type("Name", "Harvest")
  tab.type("First night", "2027-08-25")
  tab.type("Last night", "2027-09-05")
  tab.type("Suite nightly price", "300")
}

test "a manager adds a season, is told of mistakes, and edits and deletes it"
    with scenarios, test_tabs {
  play(() => {
    resort = open_resort()
    _ = resort.add_summer_and_regatta()
    tab = resort.manager.open_tab("/")
    tab.click("Seasons")
    tab.click("Add season")
    fill_in(tab)
    tab.type("Double nightly price", "140")
    tab.type("Minimum stay, in nights", "15")
    tab.click("Save")
    expect tab.texts(css(".field-error")) == ["Enter a number of nights from 1 to 14."]
    tab.type("Minimum stay, in nights", "2")
    tab.click("Save")
    expect tab.has_text(css("form"), "That overlaps Summer")
    tab.type("Double nightly price", "")
    tab.click("Save")
    expect rows(tab)[2] == "Harvest Aug 25 – Sep 5, 2027 2 nights Suite $300.00"

    tab.click("Edit Harvest")
    tab.type("First night", "2027-09-01")
    tab.type("Double nightly price", "140")
    tab.type("Double weekend price", "0")
    tab.type("Suite nightly price", "")
    tab.click("Save")
    expect rows(tab)[2] == "Harvest Sep 1 – Sep 5, 2027 2 nights Double $140.00, weekends $0.00"

    tab.click("Delete Harvest")
    tab.click("Delete")
    expect tab.texts(css("tbody strong")) == ["Summer", "Regatta"]
  })
}

test "a clerk reads the seasons, with those that are over at the end" with scenarios, test_tabs {
  play(() => {
    resort = open_resort()
    tab = clerk("ann").open_tab("/seasons")
    expect tab.is_visible("No seasons have been added yet.")
    _ = (
      resort.add_season(season("Winter", january(1), february(28), resort.suite)),
      resort.add_summer_and_regatta(),
    )
    wait(3s)
    expect rows(tab) == [
      "Summer Jul 1 – Aug 31, 2027 1 night Double $150.00, weekends $180.00",
      "Regatta Jul 9 – Jul 11, 2027 3 nights Double $220.00",
      "Winter Jan 1 – Feb 28, 2027 1 night Suite $200.00",
    ]
    for label in ["Add season", "Edit Summer", "Delete Summer"] { expect not tab.is_visible(label) }
    tab.visit("/seasons/new")
    expect not tab.is_visible("Save")
  })
}

test "a season's form follows the room types that are added and removed" with scenarios, test_tabs {
  play(() => {
    resort = open_resort()
    edit_address =
      "/seasons/{resort.add_season(season("Fall", september(1), september(5), resort.double))}/edit"
    tab = resort.manager.open_tab(each("/seasons/new", edit_address))
    fill_in(tab)
    _ = add_room(resort.manager, "Twin", 2, 70)
    resort.manager.send(Server.rooms.remove(Seen.of(listed_room(resort.manager, resort.suite))))
    wait(3s)
    expect tab.texts(css(".form-line strong")) == ["Double", "Twin"]

    // The field that she was in has gone, so the page drops her keys until she picks another.
    tab.click("Double nightly price")
    tab.type("Double nightly price", "")
    tab.type("Twin nightly price", "80")

    // A form that edits stops one press, and may ask about what someone else has changed.
    if tab.address() == edit_address {
      tab.click("Save")
      if tab.is_visible("Keep mine") { tab.click("Keep mine") }
    }

    tab.click("Save")
    expect rows(tab)[0] == "Harvest Aug 25 – Sep 5, 2027 1 night Twin $80.00"
  })
}

test "in an empty book, a new season's form asks for rooms, and gains a line for the first"
    with scenarios, test_tabs {
  play(() => {
    manager = signed_in("manager")
    tab = manager.open_tab("/seasons/new")
    expect tab.is_visible("List the hotel's rooms first.")
    if each(false, true) { tab.type("Name", "Harvest") }
    _ = add_room(manager, "Twin", 2, 70)
    wait(3s)
    expect tab.value("Twin nightly price") == ""
    expect not tab.is_visible("List the hotel's rooms first.")
    tab.click("Cancel")
    expect tab.address() == "/seasons"
  })
}

test "a season's form keeps its other lines when the first room type is removed"
    with scenarios, test_tabs {
  play(() => {
    resort = open_resort()
    tab = resort.manager.open_tab("/seasons/new")
    tab.type("Suite nightly price", "33")
    resort.manager.send(Server.rooms.remove(Seen.of(listed_room(resort.manager, resort.double))))
    wait(3s)
    expect tab.texts(css(".form-line strong")) == ["Suite"]
      and tab.value("Suite nightly price") == "33"
  })
}
