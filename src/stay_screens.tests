// What a clerk sees and does on the screens for one stay.
import test_tabs { BrowserTab, css }
import server/scenarios { wait }
import ./inn { open_inn }
import ./main { play }
import ./people { clerk }
import ./stays { booked, to_change }

fn bill_rows(tab: BrowserTab) -> List<Text> { tab.texts(css(".bill tbody tr, .bill tfoot tr")) }

test "a stay's screen itemizes its price, and says which stock supplies each night"
    with scenarios, test_tabs {
  play(() => {
    (inn, ann) = (open_inn(), clerk("ann"))
    tab = ann.open_tab("/stays/{booked(ann, inn.double, 11, 13, inn.add_wedding())}")
    expect tab.texts(css(".facts dd"))
      == ["Thu, Mar 11, 2027", "Sat, Mar 13, 2027", "Double", "Lee wedding"]
    expect bill_rows(tab) == [
      "Thu, Mar 11 Double General stock $100.00",
      "Fri, Mar 12 Double Lee wedding $80.00",
      "Total for 2 nights $180.00",
    ]
    expect tab.texts(css(".history li"))
      == ["Booked by ann Double, Mar 11 – Mar 13, 2027, $180.00 Mar 1, 2027, 9:00 AM"]
  })
}

test "a clerk corrects a guest's details, and then cancels the stay" with scenarios, test_tabs {
  play(() => {
    (inn, ann) = (open_inn(), clerk("ann"))
    tab = ann.open_tab("/stays/{booked(ann, inn.double, 3, 4)}")
    tab.click("Edit guest")
    tab.type("Guest's name", "Ida March")
    tab.click("Save")
    expect tab.texts(css("h1")) == ["Ida March"]

    tab.click("Cancel stay")
    tab.click("Keep it")
    expect inn.doubles(3, 3) == ["2 0 1"]
    tab.click("Cancel stay")
    tab.click("Cancel it")
    expect inn.doubles(3, 3) == ["3 0 0"]
    expect tab.is_visible("Canceled") and not tab.is_visible("Cancel stay")
  })
}

test "a cancellation is stopped if the stay was extended while the clerk was being asked"
    with scenarios, test_tabs {
  play(() => {
    (inn, ann) = (open_inn(), clerk("ann"))
    number = booked(ann, inn.double, 3, 4)
    tab = ann.open_tab("/stays/{number}")
    tab.click("Cancel stay")
    inn.manager.send(to_change(inn.manager, number, inn.double, 3, 5))
    wait(3s)
    tab.click("Cancel it")
    expect tab.has_text(css("body"), "has changed since")
    expect inn.doubles(3, 4) == ["2 0 1", "2 0 1"]
  })
}
