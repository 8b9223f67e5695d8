import test_tabs { css }
import server/scenarios { becomes_true }
import ./blocks { Terms }
import ./helpers { at, busy_inn, march, open_inn, wait_until }
import ./main { play }

test "today has who comes, goes and stays, and follows another clerk's booking"
    with scenarios, test_tabs {
  play(() => {
    inn = busy_inn()
    tab = inn.manager.open_tab("/")
    expect tab.is_visible("Thursday, March 4, 2027")
    expect tab.texts(css(".stats dd")) == ["1", "1", "2 of 4", "2"]
    expect tab.texts(css("[aria-label=Arriving] a")) == ["Áda Arriving"]
    expect tab.texts(css("[aria-label=Leaving] a")) == ["Lou Leaving"]
    expect tab.texts(css("[aria-label='Staying on'] li"))
      == ["Sam Staying Suite · 3 nights from Mar 3 $750.00"]
    expect tab.texts(css(".room-line small"))
      == ["2 free, 0 blocked, 1 booked", "0 free, 0 blocked, 1 booked"]
    expect tab.texts(css(".room-line .number")) == ["$100.00", "$250.00"]
    expect tab.texts(css(".tile h2")) == ["Lee wedding"]

    _ = inn.book(inn.double, march(4), march(5))
    expect becomes_true(3s, () => tab.texts(css(".stats dd")) == ["2", "1", "3 of 4", "1"])
  })
}

test "the next deadlines are those still ahead, soonest first" with scenarios, test_tabs {
  play(() => {
    inn = open_inn()
    for (name, arrival, deadline) in [("Later", 10, 9), ("Sooner", 13, 4), ("Passed", 12, 1)] {
      terms = Terms {
        ..inn.wedding_terms(rooms: 1),
        name,
        arrival: march(arrival),
        deadline_date: march(deadline),
      }

      _ = inn.manager.send(Server.blocks.add(terms))
    }

    wait_until(at(march(2)))
    expect inn.manager.open_tab("/").texts(css(".tile h2")) == ["Sooner", "Later"]
  })
}

test "only three deadlines are shown, and the next moves up when one passes"
    with scenarios, test_tabs {
  play(() => {
    inn = open_inn()
    _ = inn.add_wedding()
    later = Terms { ..inn.wedding_terms(rooms: 1), arrival: march(20), departure: march(21) }
    for (name, deadline_date) in [("A", march(4)), ("B", march(9)), ("C", march(2))] {
      _ = inn.manager.send(Server.blocks.add(Terms { ..later, name, deadline_date }))
    }

    tab = inn.manager.open_tab("/")
    expect tab.texts(css(".tile h2")) == ["C", "A", "Lee wedding"]
    tab.close()
    wait_until(at(march(2), "19:00"))
    expect inn.manager.open_tab("/").texts(css(".tile h2")) == ["A", "Lee wedding", "B"]
  })
}
