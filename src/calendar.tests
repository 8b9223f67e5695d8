import test_tabs { BrowserTab, css }
import server/scenarios { wait }
import ./deadlines { until_deadline }
import ./inn { open_inn }
import ./main { play }
import ./people { clerk }
import ./stays { booked }

// The figures of one kind that a row draws for its first four nights.
fn figures(tab: BrowserTab, row: Str, kind: Str) -> Text {
  tab.texts(css("{row} .figures > .{kind}"))[..4].join(" ")
}

test "the calendar draws each night's rooms, and frees a block at its deadline"
    with scenarios, test_tabs {
  set_time_limit(2m)
  play(() => {
    (inn, ann) = (open_inn(), clerk("ann"))
    _ = (booked(ann, inn.double, 11, 13, inn.add_wedding(rooms: 3)), booked(ann, inn.suite, 12, 15))
    wait(until_deadline - 1m)
    tab = ann.open_tab("/calendar?start=2027-03-11")
    expect tab.texts(css(".room th, tfoot th"))
      == ["Double 3 rooms", "Suite 1 room", "Whole hotel 4 rooms"]
    expect figures(tab, ".room", "free") == "2 0 0 3"
    expect figures(tab, ".room", "blocked") == "0 2 3 0"
    expect figures(tab, ".room", "booked") == "1 1 0 0"
    expect figures(tab, "tfoot", "free") == "3 0 0 3"
    expect figures(tab, "tfoot", "blocked") == "0 2 3 0"
    expect figures(tab, "tfoot", "booked") == "1 2 1 1"
    expect [2, 3, 4].map(n => tab.attribute(css(".wedding td:nth-child({n})"), "colspan") else "")
      == ["1", "2", "11"]
    for (kind, rooms) in [("free", 0), ("blocked", 3), ("booked", 1)] {
      bar = css("tfoot td:nth-child(4) .tally-bar .{kind}")
      (part, whole) =
        (tab.bounding_box(bar), tab.bounding_box(css("tfoot td:nth-child(4) .tally-bar")))
      expect (part.width / whole.width * 4.0).round() == F64(rooms) and part.height == whole.height
    }

    wait(65s)
    expect figures(tab, ".room", "free") == "2 2 3 3"
      and figures(tab, ".room", "blocked") == "0 0 0 0"
    expect tab.texts(css(".wedding")) == ["Lee wedding Released"]
  })
}

test "a night lists who has its rooms, and leads to booking it" with scenarios, test_tabs {
  play(() => {
    (inn, ann) = (open_inn(), clerk("ann"))
    _ = booked(ann, inn.double, 12, 13, inn.add_wedding())
    _ = (
      booked(ann, inn.double, 11, 12, name: "Gone"),
      booked(ann, inn.suite, 12, 13, name: "Upstairs"),
    )
    tab = ann.open_tab("/calendar")
    tab.click("A week later")
    expect tab.is_visible("The nights of Mar 8 – Mar 21, 2027")
    tab.click("Double, Fri, Mar 12: 1 free, 1 blocked, 1 booked")
    expect tab.texts(css("dialog li"))
      == ["Lee wedding Until Mar 5, 2027, 6:00 PM 1 room", "Ida Marsh Lee wedding"]

    tab.click("Book from this night")
    expect tab.value("Arrival") == "2027-03-12" and tab.value("Departure") == "2027-03-13"
    expect tab.is_checked("Double")
  })
}
