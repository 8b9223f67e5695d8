import test_tabs { css }
import server/scenarios
import ./helpers { busy_inn }
import ./main { play }

test "the list has every stay, newest first, with its status and total" with scenarios, test_tabs {
  play(() => {
    tab = busy_inn().manager.open_tab("/stays")
    expect tab.texts(css("tbody tr")) == [
      "Cal Canceled Canceled Mar 4, 2027 Mar 7, 2027 Double $0.00 1006",
      "Uma Upcoming Lee wedding Upcoming Mar 11, 2027 Mar 13, 2027 Double $180.00 1005",
      "Áda Arriving Arriving Mar 4, 2027 Mar 5, 2027 Double $100.00 1004",
      "Sam Staying Staying Mar 3, 2027 Mar 6, 2027 Suite $750.00 1003",
      "Lou Leaving Leaving Mar 2, 2027 Mar 4, 2027 Double $200.00 1002",
      "Pat Past Past Mar 1, 2027 Mar 3, 2027 Double $200.00 1001",
    ]
  })
}

test "stays can be searched, filtered, sorted and paged" with scenarios {
  play(() => {
    desk = busy_inn().manager
    cases = [
      (Query { search: "arriving ada" }, "1004"),
      (Query { search: "lee" }, "1005"),
      (Query { search: "1002" }, "1002"),
      (Query { search: "nobody" }, ""),
      (Query { filter: "status:past,status:staying" }, "1003 1001"),
      (Query { sort: "guest" }, "1004 1006 1002 1001 1003 1005"),
      (Query { sort: "arrival" }, "1001 1002 1003 1004 1006 1005"),
      (Query { sort: "-departure", page: 2, page_size: 2 }, "1003 1004"),
    ]
    for (query, numbers) in cases {
      expect desk.send(Server.listing.search(query)).rows.map(it => "{it.number}").join(" ")
        == numbers
    }
  })
}
