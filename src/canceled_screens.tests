// What a clerk sees and does on a canceled stay's screen.
import calls { Seen }
import test_tabs { css }
import server/scenarios { kill, start, wait }
import ../share/bill { Item }
import ./helpers {
  at, bill_rows, clerk, july, june, lee_deadline, march, open_inn, open_resort, season, set_room,
  wait_until,
}
import ./main { play, play_with_old_book }
import ./stays

test "a second clerk is shown a canceled stay's bill, and brings it back"
    with scenarios, test_tabs {
  play(() => {
    (resort, ann) = (open_resort(), clerk("ann"))
    _ = (resort.add_summer(), resort.add_july_wedding(rooms: 2))
    address = "/stays/{resort.book(resort.double, june(30), july(3), by: ann)}"
    first = ann.open_tab(address)
    first.click("Edit guest")
    first.type("Phone or email", "555-0199")
    first.click("Save")
    expect not first.is_visible("Bring back")
    first.click("Cancel stay")
    first.click("Cancel it")
    expect resort.rooms(resort.double, june(30), july(2)) == ["4 0 0", "4 0 0", "4 0 0"]

    tab = clerk("bo").open_tab(address)
    tab.click("Bring back")
    agreed: List<Text> = [
      "Wed, Jun 30 Double General stock $100.00",
      "Thu, Jul 1 Double General stock Summer $150.00",
      "Fri, Jul 2 Double General stock Summer, weekend $180.00",
      "Total for 3 nights $430.00",
    ]
    expect bill_rows(tab) == agreed
    tab.click("Leave it canceled")
    expect tab.is_visible("Canceled") and bill_rows(tab) == []

    tab.click("Bring back")
    tab.set_network(each(:ok, :lost_reply(1)))
    tab.click("Bring it back")
    wait(45s)
    expect tab.texts(css("h1, hgroup p")) == ["Ida Marsh", "Stay 1001 Upcoming"]
    expect tab.has_text(css(".guest"), "555-0199") and bill_rows(tab) == agreed
    expect resort.rooms(resort.double, june(30), july(2)) == ["3 0 1", "3 0 1", "3 0 1"]
    expect tab.texts(css(".history li")) == [
      "Brought back by bo Double, Jun 30 – Jul 3, 2027, $430.00 Mar 1, 2027, 9:00 AM",
      "Canceled by ann Mar 1, 2027, 9:00 AM",
      "Guest's details edited by ann Mar 1, 2027, 9:00 AM",
      "Booked by ann Double, Jun 30 – Jul 3, 2027, $430.00 Mar 1, 2027, 9:00 AM",
    ]
    expect tab.is_visible("Extend or change") and not tab.is_visible("Bring back")

    // Canceling it again doesn't bring the old question back.
    tab.click("Cancel stay")
    tab.click("Cancel it")
    expect tab.is_visible("Bring back") and not tab.is_visible("Bring it back")
  })
}

test "after a restart, two clerks bring a stay back at once, and the guest arrives once"
    with scenarios, test_tabs {
  play(() => {
    (resort, ann, bo) = (open_resort(), clerk("ann"), clerk("bo"))
    _ = (resort.add_summer(), resort.add_july_wedding(rooms: 2))
    number = resort.book(resort.suite, march(1), march(3))
    resort.cancel(number, by: ann)
    kill()
    start([])

    tabs = [ann.open_tab("/stays/{number}"), bo.open_tab("/stays/{number}")]
    for tab in tabs {
      tab.click("Bring back")
      tab.set_network(:late_request(2s), only: "bring_back")
    }

    for tab in tabs { tab.click("Bring it back") }
    wait(4s)
    for tab in tabs {
      expect tab.is_visible("Arriving") and tab.texts(css(".total")) == ["$500.00"]
    }

    expect tabs.count(tab => tab.is_visible("Stay 1001 has been brought back.")) == 1
    expect tabs.count(tab => tab.has_text(css("body"), "may have just brought it back")) == 1
    expect resort.events(number) == ["brought_back", "canceled", "booked"]
    expect resort.rooms(resort.suite, march(1)) == ["1 0 1"]
    expect ann.open_tab("/").texts(css("[aria-label=Arriving] a")) == ["Ida Marsh"]
  })
}

test "a stay that can't come back says why, in place of the button" with scenarios, test_tabs {
  play(() => {
    inn = open_inn()
    number = inn.book_and_cancel(inn.double, march(12), march(13))
    reason = match each(0..4) {
      0 => {
        for _ in 0..3 { _ = inn.book(inn.double, march(12), march(13)) }
        "No Double room is free on Fri, Mar 12."
      }
      1 => {
        _ = inn.add_wedding(rooms: 3)
        "No Double room is free on Fri, Mar 12. Held for Lee wedding until Mar 5, 2027, 6:00 PM."
      }
      2 => {
        _ = inn.add_season(season("Fair", march(12), march(14), inn.double, minimum: 2))
        "That stay is too short. Fair has a minimum of 2 nights."
      }
      else => {
        wait_until(at(march(13)))
        "Its first night has already passed."
      }
    }

    tab = inn.manager.open_tab("/stays/{number}")
    expect tab.texts(css(".alert")) == ["It can't be brought back. {reason}"]
    expect tab.is_visible("Canceled") and not tab.is_visible("Bring back")
  })
}

test "if the room is sold while the clerk is being asked, they're told, until it's free again"
    with scenarios, test_tabs {
  play(() => {
    inn = open_inn()
    tab = clerk("ann").open_tab("/stays/{inn.book_and_cancel(inn.suite, march(3), march(4))}")
    tab.click("Bring back")
    other = inn.book(inn.suite, march(3), march(4))
    wait(3s)
    expect tab.is_visible("It can't be brought back. No Suite room is free on Wed, Mar 3.")
    expect not tab.is_visible("Bring it back")
    inn.cancel(other)
    wait(3s)
    expect tab.is_visible("Bring back") and not tab.is_visible("Bring it back")
  })
}

test "a deadline that passes while the clerk is being asked stops one press"
    with scenarios, test_tabs {
  play(() => {
    inn = open_inn()
    number = inn.book_and_cancel(inn.double, march(12), march(13), inn.add_wedding())
    wait_until(lee_deadline() - 1m)
    tab = inn.manager.open_tab("/stays/{number}")
    tab.click("Bring back")
    expect bill_rows(tab)[0] == "Fri, Mar 12 Double Lee wedding $80.00"
    wait(65s)
    tab.click("Bring it back")
    expect tab.has_text(css("dialog"), "has changed since")
      and inn.rooms(inn.double, march(12)) == ["3 0 0"]
    tab.click("Bring it back")
    expect bill_rows(tab)[0] == "Fri, Mar 12 Double General stock $80.00"
    expect inn.rooms(inn.double, march(12)) == ["2 0 1"]
  })
}

test "in a book from before, a canceled stay says that its prices weren't kept, and others come back"
    with scenarios, test_tabs {
  play_with_old_book(() => {
    inn = open_inn()
    kill()
    start(["OLD_BOOK=1"])
    tab = inn.manager.open_tab("/stays/1001")
    expect tab.texts(css(".alert"))
      == ["It can't be brought back. Its prices weren't kept when it was canceled."]
    expect tab.is_visible("Canceled") and not tab.is_visible("Bring back")
    seen = Seen.of(inn.manager.send(Server.stays.booking(1001)))
    expect inn.manager.send(Server.stays.bring_back(seen, Seen.of(List<Item>()))) fails e
      and e.message.contains("weren't kept")

    tab.visit("/stays/1002")
    as_it_was = bill_rows(tab)
    inn.cancel(1002)
    set_room(inn.manager, inn.double, 3, 130)
    inn.bring_back(1002)
    tab.reload()
    expect bill_rows(tab) == as_it_was and tab.texts(css(".total")) == ["$200.00"]
  })
}
