// The example in README.md, step by step. Change the two together.
import test_tabs { css, open_tab, role }
import server/scenarios
import ./helpers { at, bill_rows, march, sign_in_by_form, wait_until }
import ./main { play }

test "README's example runs as it's shown" with scenarios, test_tabs {
  play(() => {
    tab = open_tab("/")
    sign_in_by_form(tab, "manager", "a-password")

    tab.click("Rooms")
    tab.click("Add room type")
    for (label, text) in [("Name", "Double"), ("Number of rooms", "3"), ("Price a night", "100")] {
      tab.type(role(:field, label), text)
    }

    tab.click("Save")

    tab.click("Weddings")
    tab.click("Set rooms aside")
    for (label, text) in [
      ("Wedding", "Lee wedding"), ("Arrival", "2035-06-12"), ("Departure", "2035-06-14"),
      ("Double rooms", "2"), ("Double rate", "80"), ("Deadline", "2027-03-01"),
      ("Time (UTC)", "09:05"),
    ] {
      tab.type(label, text)
    }

    tab.click("Hold these rooms")

    tab.click("Book a guest")
    tab.type("Departure", "2035-06-15")
    tab.click("Double")
    agreed: List<Text> = [
      "Tue, Jun 12 Double Lee wedding $80.00",
      "Wed, Jun 13 Double Lee wedding $80.00",
      "Thu, Jun 14 Double General stock $100.00",
      "Total for 3 nights $260.00",
    ]
    expect bill_rows(tab) == agreed
    tab.type("Guest's name", "Ida")
    tab.click("Book this stay")

    tab.click("Calendar")
    tab.type("First night", "2035-06-12")
    nights = ["Double, Tue, Jun 12", "Double, Wed, Jun 13"]
    expect nights.all(night => tab.is_visible("{night}: 1 free, 1 blocked, 1 booked"))

    wait_until(at(march(1), "09:05") + 3s)
    expect tab.texts(css(".wedding")) == ["Lee wedding Released"]
    expect nights.all(night => tab.is_visible("{night}: 2 free, 0 blocked, 1 booked"))
    tab.visit("/stays/1001")
    expect bill_rows(tab) == agreed
  })
}
