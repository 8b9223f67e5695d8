// What the manager and a clerk see and do on the screens for seasons.
import calls { Seen }
import test_tabs { BrowserTab, css }
import server/scenarios { TestClient, wait }
import ./helpers {
  add_room, clerk, december, february, january, june, listed_room, open_resort, season, september,
  signed_in,
}
import ./main { play }
import ./rooms
import ./sample
import ./seasons { SeasonLine, SeasonTerms }

fn rows(tab: BrowserTab) -> List<Text> { tab.texts(css("tbody tr")) }

fn fill_in(tab: BrowserTab) {
  tab.type("Name", "Harvest")
  tab.type("First night", "2027-08-25")
  tab.type("Last night", "2027-09-05")
  tab.type("Suite nightly price", "300")
}

test "a manager adds a season, is told of mistakes, and edits and deletes it"
    with scenarios, test_tabs {
  play(() => {
    resort = open_resort()
    _ = resort.add_summer_and_regatta()
    tab = resort.manager.open_tab("/")
    tab.click("Seasons")
    tab.click("Add season")
    fill_in(tab)
    tab.type("Double nightly price", "140")
    tab.type("Minimum stay, in nights", "15")
    tab.click("Save")
    expect tab.texts(css(".field-error")) == ["Enter a number of nights from 1 to 14."]
    tab.type("Minimum stay, in nights", "2")
    tab.click("Save")
    expect tab.has_text(css("form"), "That overlaps Summer")
    tab.type("Double nightly price", "")
    tab.click("Save")
    expect rows(tab)[2] == "Harvest Aug 25 – Sep 5, 2027 2 nights Suite $300.00"

    tab.click("Edit Harvest")
    tab.type("First night", "2027-09-01")
    tab.type("Double nightly price", "140")
    tab.type("Double weekend price", "0")
    tab.type("Suite nightly price", "")
    tab.click("Save")
    expect rows(tab)[2] == "Harvest Sep 1 – Sep 5, 2027 2 nights Double $140.00, weekends $0.00"

    tab.click("Delete Harvest")
    tab.click("Delete")
    expect tab.texts(css("tbody strong")) == ["Summer", "Regatta"]
  })
}

test "a clerk reads the seasons, with those that are over at the end" with scenarios, test_tabs {
  play(() => {
    resort = open_resort()
    tab = clerk("ann").open_tab("/seasons")
    expect tab.is_visible("No seasons have been added yet.")
    _ = (
      resort.add_season(season("Winter", january(1), february(28), resort.suite)),
      resort.add_summer_and_regatta(),
    )
    wait(3s)
    expect rows(tab) == [
      "Summer Jul 1 – Aug 31, 2027 1 night Double $150.00, weekends $180.00",
      "Regatta Jul 9 – Jul 11, 2027 3 nights Double $220.00",
      "Winter Jan 1 – Feb 28, 2027 1 night Suite $200.00",
    ]
    for label in ["Add season", "Edit Summer", "Delete Summer"] { expect not tab.is_visible(label) }
    tab.visit("/seasons/new")
    expect not tab.is_visible("Save")
  })
}

test "a season's form follows the room types that are added and removed" with scenarios, test_tabs {
  play(() => {
    resort = open_resort()
    edit_address =
      "/seasons/{resort.add_season(season("Fall", september(1), september(5), resort.double))}/edit"
    tab = resort.manager.open_tab(each("/seasons/new", edit_address))
    fill_in(tab)
    _ = add_room(resort.manager, "Twin", 2, 70)
    resort.manager.send(Server.rooms.remove(Seen.of(listed_room(resort.manager, resort.suite))))
    wait(3s)
    expect tab.texts(css(".season-line strong")) == ["Double", "Twin"]

    // The field that she was in has gone, so the page drops her keys until she picks another.
    tab.click("Double nightly price")
    tab.type("Double nightly price", "")
    tab.type("Twin nightly price", "80")

    // A form that edits stops one press, and may ask about what someone else has changed.
    if tab.address() == edit_address {
      tab.click("Save")
      if tab.is_visible("Keep mine") { tab.click("Keep mine") }
    }

    tab.click("Save")
    expect rows(tab)[0] == "Harvest Aug 25 – Sep 5, 2027 1 night Twin $80.00"
  })
}

test "on a phone, the edit and delete icons are a finger apart" with scenarios, test_tabs {
  set_time_limit(2m)
  play(() => {
    resort = open_resort()
    _ = resort.add_summer_and_regatta()
    tab = resort.manager.open_tab(each("/rooms", "/seasons"))
    tab.resize(360, 800)
    icons = tab.bounding_boxes(css(".row-buttons svg"))
    expect icons.size == 4 and icons[1].x - (icons[0].x + icons[0].width) >= 44.0
    expect tab.bounding_boxes(css(".row-buttons > *")).all(it => min(it.width, it.height) >= 44.0)
    expect not tab.overflows_horizontally(css("main"))
  })
}

test "on a phone, a season's prices have the whole width" with scenarios, test_tabs {
  set_time_limit(2m)
  play(() => {
    resort = open_resort()
    _ = resort.add_summer_and_regatta()
    tab = resort.manager.open_tab("/seasons")
    tab.resize(360, 800)
    whole = tab.bounding_box(css("table")).width
    expect tab.bounding_boxes(css(".prices")).map(it => it.width) == [whole, whole]
  })
}

// Loads the sample hotel, and gives it a June with each room type at $149, or $189 on weekends.
fn sample_with_june() -> TestClient {
  manager = signed_in("manager")
  manager.send(Server.sample.load())
  lines = manager.send(Server.rooms.list())
    .map(room => SeasonLine { room_type: room.id, nightly: 149, weekend: 189 })
  _ = manager.send(Server.seasons.add(SeasonTerms {
    ..season("June", june(1), june(30), ""),
    lines,
  }))

  manager
}

// Whether a heading or a cell is cut short, or something has to be scrolled to sideways.
fn is_cut_off(tab: BrowserTab) -> Bool {
  tab.overflows_horizontally(css("html, .data-table, td, .table-sort span"))
}

test "a season's dates, prices and icons all show, on a phone, a tablet or a desk"
    with scenarios, test_tabs {
  set_time_limit(2m)
  play(() => {
    tab = sample_with_june().open_tab("/seasons")
    for width in [390, 820, 1024, 1280] {
      tab.resize(width, 1000)
      expect not is_cut_off(tab) and tab.has_text(css("tbody"), "Jun 1 – Jun 30, 2027")
      expect tab.texts(css(".prices p"))
        == ["Garden Double", "Twin", "Lake View King", "Attic Suite"].map(
          name => Text("{name} $149.00, weekends $189.00")
        )
      boxes = tab.bounding_boxes(css(".prices p, .row-buttons svg"))
      expect boxes.size == 6 and boxes.all(it => it.x >= 0.0 and it.x + it.width <= F64(width))
    }
  })
}

test "no table is cut off at any width, even with long names and dates" with scenarios, test_tabs {
  set_time_limit(4m)
  play(() => {
    manager = sample_with_june()
    attic = add_room(manager, "Panoramic penthouse with a terrace", 1, 12_500)
    var holidays =
      season("Christmas and New Year holidays", december(20), december(31), attic, minimum: 14)
    holidays.last_night = january(30, year: 2028)
    holidays.lines[0] = SeasonLine { room_type: attic, nightly: 14_900, weekend: 18_900 }
    _ = manager.send(Server.seasons.add(holidays))

    tab = manager.open_tab(each("/seasons", "/rooms", "/stays"))
    var cut_off_at = List<Int>()
    for width in 330..1400 by 20 {
      tab.resize(width, 1000)
      if is_cut_off(tab) { cut_off_at.push(width) }
    }

    expect cut_off_at == []
  })
}
