// What someone enters isn't lost, and isn't taken for something else.
import test_tabs { BrowserTab, css }
import server/scenarios { wait }
import ../share/dates { days_after }
import ./helpers { march, november, open_inn, press_keys }
import ./main { play }

data Form { address: Text, entries: List<(Text, Text)>, choice: Text? = none }

fn forms(wedding: Str) -> List<Form> {
  dates: List<(Text, Text)> = [("Arrival", "2027-03-11"), ("Departure", "2027-03-15")]
  booking = dates + [("Wedding party", "Lee wedding"), ("Guest's name", "Ida"), ("Notes", "Cot")]
  block = dates + [("Wedding", "Okafor"), ("Suite rooms", "1")]
  [
    Form { address: "/book", entries: booking },
    Form { address: "/book", entries: booking, choice: "Double" },
    Form { address: "/book?arrival=2027-03-20", entries: booking, choice: "Suite" },
    Form { address: "/new-block", entries: block },
    Form { address: "/weddings/{wedding}/edit", entries: block },
    Form { address: "/seasons/new", entries: [("Name", "Summer"), ("Suite nightly price", "300")] },
    Form { address: "/settings/people", entries: [("Their name", "Ann")] },
  ]
}

test "each form is as it was left, after Back or a reload" with scenarios, test_tabs {
  play(() => {
    inn = open_inn()
    all = forms(inn.add_wedding())
    Form { address, entries, choice } = all[each(0..all.size)]
    tab = inn.manager.open_tab(address)
    for (label, text) in entries { tab.type(label, text) }
    if choice is some(label) { tab.click(label) }
    wait(2s)

    as_left = tab.screen()
    if each(true, false) {
      tab.click("Calendar")
      tab.back()
    } else {
      tab.reload()
    }

    wait(2s)
    expect tab.screen().lines() == as_left.lines()
  })
}

test "a half-made change starts over if the stay is changed while the clerk is away"
    with scenarios, test_tabs {
  play(() => {
    inn = open_inn()
    number = inn.book(inn.double, march(3), march(5))
    tab = inn.manager.open_tab("/stays/{number}/change")
    tab.type("Departure", "2027-03-09")
    wait(2s)

    is_reloaded = each(true, false)
    if is_reloaded { tab.set_network(:offline) } else { tab.click("Calendar") }
    (room_type, arrival, departure) =
      each((inn.double, 2, 5), (inn.double, 3, 6), (inn.suite, 3, 5))
    inn.change(number, room_type, march(arrival), march(departure))
    tab.set_network(:ok)
    if is_reloaded { tab.reload() } else { tab.back() }
    wait(3s)
    expect [tab.value("Arrival"), tab.value("Departure")]
      == ["{march(arrival)}", "{march(departure)}"]
    expect tab.is_disabled("Save the change")
  })
}

test "a departure of April 31 isn't booked as April 3" with scenarios, test_tabs {
  set_time_limit(2m)
  play(() => {
    tab = open_inn().manager.open_tab("/book?arrival=2027-04-01")
    tab.click("Double")
    press_keys(tab, "Departure", ["0", "4", "3", "1"])
    tab.type("Guest's name", "Ida")
    tab.click("Book this stay")
    expect tab.address().starts_with("/book")
  })
}

test "no form is saved until each of its dates is whole" with scenarios, test_tabs {
  set_time_limit(3m)
  play(() => {
    inn = open_inn()
    screens: List<(Text, Text)> = [
      ("/stays/{inn.book(inn.double, march(3), march(5))}/change", "Save the change"),
      ("/book?room={inn.double}", "Book this stay"),
      ("/weddings/{inn.add_wedding()}/edit", "Hold these rooms"),
    ]
    (address, button) = screens[each(0..screens.size)]
    tab = inn.manager.open_tab(address)
    if button == "Book this stay" { tab.type("Guest's name", "Ida") }
    tab.type("Departure", "2027-03-15")
    tab.type("Arrival", "2027-03-11")

    label = each("Arrival", "Departure")
    whole = tab.value(label)
    press_keys(tab, label, ["backspace"])
    tab.click(button)
    expect tab.is_visible(button)

    tab.type(label, whole)
    tab.click(button)
    expect not tab.is_visible(button)
  })
}

// ## On a slow line

// Types in Chromium, where the reply to each key's call of `query` takes `delay`.
fn type_slowly(tab: BrowserTab, label: Str, keys: Str, query: Str, delay: Duration, gap: Duration) {
  _ = tab.bounding_box(label)
  tab.focus(label)
  for key in keys.chars {
    tab.set_network(:late_reply(delay), only: query, optional: true)
    tab.press("{key}")
    wait(gap)
  }

  tab.set_network(:ok)
  wait(3s)
}

test "the calendar goes to the date that's typed, though replies are slower than keys"
    with scenarios, test_tabs {
  set_time_limit(3m)
  play(() => {
    inn = open_inn()
    _ = inn.book(inn.suite, november(25, year: 2028), november(26, year: 2028))
    tab = inn.manager.open_tab("/calendar")

    // A press takes a while in a scene, so it's with the last that a reply comes amid the year.
    (delay, gap) = each((250ms, 200ms), (120ms, 100ms), (400ms, 300ms), (500ms, 200ms))
    type_slowly(tab, "First night", "11252028", "fortnight", delay, gap)
    expect tab.value("First night") == "2028-11-25"
    expect tab.is_visible("The nights of Nov 25 – Dec 8, 2028")
    expect tab.texts(css(".room td:nth-child(2) .figures > .free")) == ["3", "0"]

    tab.click("A week later")
    expect tab.value("First night") == "2028-12-02"
    expect tab.is_visible("The nights of Dec 2 – Dec 15, 2028")
  })
}

// Each of these fields makes a call as it's typed in.
test "a date field ends with what was typed, whichever key a reply comes after"
    with scenarios, test_tabs {
  set_time_limit(5m)
  play(() => {
    inn = open_inn()
    change = "/stays/{inn.book(inn.double, march(3), march(5))}/change"
    fields: List<(Text, Text, Text, Text)> = [
      ("/calendar", "First night", "fortnight", "Jan 25 – Feb 7, 2028"),
      ("/book?room={inn.double}", "Departure", "for_booking", "Total for 330 nights"),
      (change, "Departure", "for_change", "Total for 328 nights"),
    ]
    (address, label, query, outcome) = fields[each(0..fields.size)]
    tab = inn.manager.open_tab(address)
    type_slowly(tab, label, "01252028", query, each(300ms, 500ms, 700ms, 900ms), 200ms)
    expect tab.value(label) == "2028-01-25" and tab.has_text(css("main"), outcome)
  })
}

test "each press of the calendar's arrows moves it a week, even before the last is answered"
    with scenarios, test_tabs {
  play(() => {
    tab = open_inn().manager.open_tab("/calendar")
    var first = march(1)
    for _ in 0..3 {
      (label, days) = each(("A week later", 7), ("A week earlier", -7))
      tab.set_network(:late_reply(1500ms), only: "fortnight", optional: true)
      tab.click(label)
      first = days_after(first, days)
    }

    wait(5s)
    expect tab.value("First night") == "{first}"
    expect tab.texts(css("thead b"))[0] == "{first.day}"
  })
}
