// What someone enters isn't lost, and isn't taken for something else.
import test_tabs { BrowserTab }
import server/scenarios { wait }
import ./inn { open_inn }
import ./main { play }
import ./stays { booked }

data Form { address: Text, entries: List<(Text, Text)>, choice: Text? = none }

fn forms(wedding: Str) -> List<Form> {
  dates: List<(Text, Text)> = [("Arrival", "2027-03-11"), ("Departure", "2027-03-15")]
  booking = dates + [("Wedding party", "Lee wedding"), ("Guest's name", "Ida"), ("Notes", "Cot")]
  block = dates + [("Wedding", "Okafor"), ("Suite rooms", "1")]
  [
    Form { address: "/book", entries: booking },
    Form { address: "/book", entries: booking, choice: "Double" },
    Form { address: "/book?arrival=2027-03-20", entries: booking, choice: "Suite" },
    Form { address: "/new-block", entries: block },
    Form { address: "/weddings/{wedding}/edit", entries: block },
    Form { address: "/seasons/new", entries: [("Name", "Summer"), ("Suite nightly price", "300")] },
    Form { address: "/settings/people", entries: [("Their name", "Ann")] },
  ]
}

test "each form is as it was left, after Back or a reload" with scenarios, test_tabs {
  play(() => {
    inn = open_inn()
    all = forms(inn.add_wedding())
    Form { address, entries, choice } = all[each(0..all.size)]
    tab = inn.manager.open_tab(address)
    for (label, text) in entries { tab.type(label, text) }
    if choice is some(label) { tab.click(label) }
    wait(2s)

    as_left = tab.screen()
    if each(true, false) {
      tab.click("Calendar")
      tab.back()
    } else {
      tab.reload()
    }

    wait(2s)
    expect tab.screen().lines() == as_left.lines()
  })
}

// Asking for a box moves the test to Chromium, whose date fields take one key at a time.
fn press_keys(tab: BrowserTab, label: Str, keys: [Str]) {
  _ = tab.bounding_box(label)
  tab.press_in(label, keys[0])
  for key in keys[1..] { tab.press(key) }
}

test "a departure of April 31 isn't booked as April 3" with scenarios, test_tabs {
  set_time_limit(2m)
  play(() => {
    tab = open_inn().manager.open_tab("/book?arrival=2027-04-01")
    tab.click("Double")
    press_keys(tab, "Departure", ["0", "4", "3", "1"])
    tab.type("Guest's name", "Ida")
    tab.click("Book this stay")
    expect tab.address().starts_with("/book")
  })
}

test "no form is saved until each of its dates is whole" with scenarios, test_tabs {
  set_time_limit(3m)
  play(() => {
    inn = open_inn()
    screens: List<(Text, Text)> = [
      ("/stays/{booked(inn.manager, inn.double, 3, 5)}/change", "Save the change"),
      ("/book?room={inn.double}", "Book this stay"),
      ("/weddings/{inn.add_wedding()}/edit", "Hold these rooms"),
    ]
    (address, button) = screens[each(0..screens.size)]
    tab = inn.manager.open_tab(address)
    if button == "Book this stay" { tab.type("Guest's name", "Ida") }
    tab.type("Departure", "2027-03-15")
    tab.type("Arrival", "2027-03-11")

    label = each("Arrival", "Departure")
    whole = tab.value(label)
    press_keys(tab, label, ["backspace"])
    tab.click(button)
    expect tab.is_visible(button)

    tab.type(label, whole)
    tab.click(button)
    expect not tab.is_visible(button)
  })
}
