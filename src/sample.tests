import test_tabs { css }
import server/scenarios
import ./account { signed_in }
import ./main { play }
import ./people { clerk }

test "only a manager loads the sample, and only into an empty book" with scenarios, test_tabs {
  play(() => {
    (manager, ann) = (signed_in("manager"), clerk("ann"))
    expect not ann.open_tab("/").is_visible("Load a sample hotel")
    expect ann.send(Server.sample.load()) fails e and e.kind is :forbidden

    tab = manager.open_tab("/")
    tab.click("Load a sample hotel")
    tab.click("Load it")
    expect tab.texts(css(".stats dd")) == ["6", "0", "6 of 23", "17"]
    expect tab.texts(css(".tile h2")) == ["Okafor & Lind", "Romero & Chen"]
    expect manager.send(Server.sample.load()) fails e and e.message.contains("empty book")
  })
}
