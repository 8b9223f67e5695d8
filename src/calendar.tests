import test_tabs { BrowserTab, css }
import server/scenarios { wait }
import ./helpers {
  at, clerk, july, june, lee_deadline, march, open_inn, open_resort, season, set_room, wait_until,
}
import ./main { play }

// The figures of one kind that a row draws for its first four nights.
fn figures(tab: BrowserTab, row: Str, kind: Str) -> Text {
  tab.texts(css("{row} .figures > .{kind}"))[..4].join(" ")
}

test "the calendar draws each night's rooms, and frees a block at its deadline"
    with scenarios, test_tabs {
  set_time_limit(2m)
  play(() => {
    (inn, ann) = (open_inn(), clerk("ann"))
    _ = (
      inn.book(inn.double, march(11), march(13), inn.add_wedding(rooms: 3), by: ann),
      inn.book(inn.suite, march(12), march(15), by: ann),
    )
    wait_until(lee_deadline() - 1m)
    tab = ann.open_tab("/calendar?start=2027-03-11")
    expect tab.texts(css(".room th, tfoot th"))
      == ["Double 3 rooms", "Suite 1 room", "Whole hotel 4 rooms"]
    expect figures(tab, ".room", "free") == "2 0 0 3"
    expect figures(tab, ".room", "blocked") == "0 2 3 0"
    expect figures(tab, ".room", "booked") == "1 1 0 0"
    expect figures(tab, "tfoot", "free") == "3 0 0 3"
    expect figures(tab, "tfoot", "blocked") == "0 2 3 0"
    expect figures(tab, "tfoot", "booked") == "1 2 1 1"
    expect [2, 3, 4].map(n => tab.attribute(css(".wedding td:nth-child({n})"), "colspan") else "")
      == ["1", "2", "11"]
    for (kind, rooms) in [("free", 0), ("blocked", 3), ("booked", 1)] {
      bar = css("tfoot td:nth-child(4) .tally-bar .{kind}")
      (part, whole) =
        (tab.bounding_box(bar), tab.bounding_box(css("tfoot td:nth-child(4) .tally-bar")))
      expect (part.width / whole.width * 4.0).round() == F64(rooms) and part.height == whole.height
    }

    wait(65s)
    expect figures(tab, ".room", "free") == "2 2 3 3"
      and figures(tab, ".room", "blocked") == "0 0 0 0"
    expect tab.texts(css(".wedding")) == ["Lee wedding Released"]
  })
}

test "a night lists who has its rooms, and leads to booking it" with scenarios, test_tabs {
  play(() => {
    (inn, ann) = (open_inn(), clerk("ann"))
    _ = inn.book(inn.double, march(12), march(13), inn.add_wedding(), by: ann)
    _ = (
      inn.book(inn.double, march(11), march(12), name: "Gone", by: ann),
      inn.book(inn.suite, march(12), march(13), name: "Upstairs", by: ann),
    )
    tab = ann.open_tab("/calendar")
    tab.click("A week later")
    expect tab.is_visible("The nights of Mar 8 – Mar 21, 2027")
    tab.click("Double, Fri, Mar 12: 1 free, 1 blocked, 1 booked")
    expect tab.texts(css("dialog li"))
      == ["Lee wedding Until Mar 5, 2027, 6:00 PM 1 room", "Ida Marsh Lee wedding"]

    tab.click("Book from this night")
    expect tab.value("Arrival") == "2027-03-12" and tab.value("Departure") == "2027-03-13"
    expect tab.is_checked("Double")
  })
}

test "a night's details count its rooms as the calendar does" with scenarios {
  play(() => {
    inn = open_inn()
    number = inn.book(inn.double, march(11), march(13), inn.add_wedding())
    _ = inn.book(inn.suite, march(12), march(13))
    for step in 0..3 {
      if step == 1 { inn.cancel(number) }
      if step == 2 { inn.bring_back(number) }
      calendar = inn.manager.send(Server.calendar.fortnight(march(11)))
      for row in calendar.rows {
        for i, night in calendar.nights {
          expect inn.manager.send(Server.calendar.night(row.id, night)).tally == row.tallies[i]
        }
      }
    }
  })
}

test "the calendar has the seasons in view, and each night's general price"
    with scenarios, test_tabs {
  play(() => {
    resort = open_resort()
    _ = (
      resort.add_summer_and_regatta(is_regatta_first: each(false, true)),
      resort.add_july_wedding(),
    )
    for (name, first, last) in [
      ("Gone", july(1), july(7)), ("Ending", june(1), july(8)), ("To come", july(22), july(23)),
    ] {
      _ = resort.add_season(season(name, first, last, resort.suite))
    }

    tab = clerk("ann").open_tab("/calendar?start=2027-07-08")
    expect tab.texts(css(".season"))
      == ["Ending Suite", "Summer Double", "Regatta At least 3 nights Double"]
    expect [2, 3, 4].map(
      n => tab.attribute(css(".season:nth-child(3) td:nth-child({n})"), "colspan") else ""
    ) == ["1", "3", "10"]
    prices = tab.texts(css(".room .price"))
    expect prices[..5] == ["$150.00", "$220.00", "$220.00", "$220.00", "$150.00"]
    expect prices[7..11] == ["$150.00", "$180.00", "$180.00", "$150.00"]
    expect prices[14..17] == ["$200.00", "$250.00", "$250.00"]
  })
}

test "a night that has passed has no price" with scenarios, test_tabs {
  play(() => {
    resort = open_resort()
    wait_until(at(march(5)))
    tab = resort.manager.open_tab("/calendar?start=2027-03-01")
    expect tab.count(css(".room .price")) == 20
    expect tab.texts(css(".room td:nth-child(6) .price")) == ["$130.00", "$250.00"]
  })
}

test "a row's heading gives the range of a count that changes in view" with scenarios, test_tabs {
  play(() => {
    inn = open_inn()
    _ = inn.add_wedding()
    wait_until(at(march(3)))
    set_room(inn.manager, inn.double, 5, 100)
    tab = inn.manager.open_tab("/calendar?start=2027-03-01")
    headings = css(".room th, tfoot th")
    expect tab.texts(headings)
      == ["Double 3 to 5 rooms", "Suite 1 room", "Whole hotel 4 to 6 rooms"]
    tab.click("Tonight")
    expect tab.texts(headings) == ["Double 5 rooms", "Suite 1 room", "Whole hotel 6 rooms"]
  })
}
