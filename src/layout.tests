// Nothing is cut off or out of reach, on a phone, a tablet or a desk. These run in Chromium.
import test_tabs { BrowserTab, css }
import server/scenarios { TestClient }
import ./helpers { add_room, december, january, june, open_resort, season, set_room, signed_in }
import ./main { play }
import ./rooms
import ./sample
import ./seasons { SeasonLine, SeasonTerms }

// ## Today and the calendar

test "each arrival's second line is shown whole" with scenarios, test_tabs {
  set_time_limit(2m)
  play(() => {
    manager = signed_in("manager")
    manager.send(Server.sample.load())
    tab = manager.open_tab("/")
    for width in [1280, 360] {
      tab.resize(width, 800)
      for n in 1..=6 {
        expect not tab.overflows_horizontally(
          css("[aria-label=Arriving] li:nth-child({n}) a + small")
        )
      }
    }
  })
}

test "on a phone, even the highest price is whole on the calendar and on Today"
    with scenarios, test_tabs {
  set_time_limit(2m)
  play(() => {
    resort = open_resort()
    set_room(resort.manager, resort.suite, 2, 1_000_000)
    tab = resort.manager.open_tab("/calendar")
    tab.resize(360, 740)
    expect not tab.overflows_horizontally(css(".room:last-child td:nth-child(2) .price"))
    expect not tab.overflows_horizontally(css("html"))
    tab.click("Today")
    expect not tab.overflows_horizontally(css(".room-line:last-child .row"))
    expect not tab.overflows_horizontally(css("html"))
  })
}

// ## Tables

test "on a phone, the edit and delete icons are a finger apart" with scenarios, test_tabs {
  set_time_limit(2m)
  play(() => {
    resort = open_resort()
    _ = resort.add_summer_and_regatta()
    tab = resort.manager.open_tab(each("/rooms", "/seasons"))
    tab.resize(360, 800)
    icons = tab.bounding_boxes(css(".row-buttons svg"))
    expect icons.size == 4 and icons[1].x - (icons[0].x + icons[0].width) >= 44.0
    expect tab.bounding_boxes(css(".row-buttons > *")).all(it => min(it.width, it.height) >= 44.0)
    expect not tab.overflows_horizontally(css("main"))
  })
}

test "on a phone, a season's prices have the whole width" with scenarios, test_tabs {
  set_time_limit(2m)
  play(() => {
    resort = open_resort()
    _ = resort.add_summer_and_regatta()
    tab = resort.manager.open_tab("/seasons")
    tab.resize(360, 800)
    whole = tab.bounding_box(css("table")).width
    expect tab.bounding_boxes(css(".prices")).map(it => it.width) == [whole, whole]
  })
}

// Loads the sample hotel, and gives it a June with each room type at $149, or $189 on weekends.
fn sample_with_june() -> TestClient {
  manager = signed_in("manager")
  manager.send(Server.sample.load())
  lines = manager.send(Server.rooms.list())
    .map(room => SeasonLine { room_type: room.id, nightly: 149, weekend: 189 })
  _ = manager.send(Server.seasons.add(SeasonTerms {
    ..season("June", june(1), june(30), ""),
    lines,
  }))

  manager
}

// Whether a heading or a cell is cut short, or something has to be scrolled to sideways.
fn is_cut_off(tab: BrowserTab) -> Bool {
  tab.overflows_horizontally(css("html, .data-table, td, .table-sort span"))
}

test "a season's dates, prices and icons all show, on a phone, a tablet or a desk"
    with scenarios, test_tabs {
  set_time_limit(2m)
  play(() => {
    tab = sample_with_june().open_tab("/seasons")
    for width in [390, 820, 1024, 1280] {
      tab.resize(width, 1000)
      expect not is_cut_off(tab) and tab.has_text(css("tbody"), "Jun 1 – Jun 30, 2027")
      expect tab.texts(css(".prices p"))
        == ["Garden Double", "Twin", "Lake View King", "Attic Suite"].map(
          name => Text("{name} $149.00, weekends $189.00")
        )
      boxes = tab.bounding_boxes(css(".prices p, .row-buttons svg"))
      expect boxes.size == 6 and boxes.all(it => it.x >= 0.0 and it.x + it.width <= F64(width))
    }
  })
}

test "no table is cut off at any width, even with long names and dates" with scenarios, test_tabs {
  set_time_limit(4m)
  play(() => {
    manager = sample_with_june()
    attic = add_room(manager, "Panoramic penthouse with a terrace", 1, 12_500)
    var holidays =
      season("Christmas and New Year holidays", december(20), december(31), attic, minimum: 14)
    holidays.last_night = january(30, year: 2028)
    holidays.lines[0] = SeasonLine { room_type: attic, nightly: 14_900, weekend: 18_900 }
    _ = manager.send(Server.seasons.add(holidays))

    tab = manager.open_tab(each("/seasons", "/rooms", "/stays"))
    var cut_off_at = List<Int>()
    for width in 330..1400 by 20 {
      tab.resize(width, 1000)
      if is_cut_off(tab) { cut_off_at.push(width) }
    }

    expect cut_off_at == []
  })
}
