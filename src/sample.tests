import test_tabs { css }
import server/scenarios
import ./helpers { clerk, signed_in }
import ./main { play }

test "only a manager loads the sample, and only into an empty book" with scenarios, test_tabs {
  play(() => {
    (manager, ann) = (signed_in("manager"), clerk("ann"))
    expect not ann.open_tab("/").is_visible("Load a sample hotel")
    expect ann.send(Server.sample.load()) fails e and e.kind is :forbidden

    tab = manager.open_tab("/")
    tab.click("Load a sample hotel")
    tab.click("Load it")
    expect tab.texts(css(".stats dd")) == ["6", "0", "6 of 23", "17"]
    expect tab.texts(css(".tile h2")) == ["Okafor & Lind", "Romero & Chen"]
    expect manager.send(Server.sample.load()) fails e and e.message.contains("empty book")
  })
}

test "the sample has a stay that's only held, and one that's sold out" with scenarios, test_tabs {
  play(() => {
    manager = signed_in("manager")
    manager.send(Server.sample.load())
    tab = manager.open_tab("/book?arrival=2027-03-11&departure=2027-03-15")
    tab.click("Garden Double")
    expect tab.texts(css(".quote:has(:checked) :is(.quote-price, .held-for)"))
      == ["Held Mar 12 and 1 more", "for Okafor & Lind until Mar 3, 2027, 6:00 PM"]
    expect not tab.is_visible("Book this stay")

    tab.visit("/book?arrival=2027-03-05&departure=2027-03-06")
    tab.click("Lake View King")
    expect tab.texts(css(".quote:has(:checked) :is(.quote-price, .held-for)")) == ["Sold out Mar 5"]
  })
}
