// What someone has entered is still there when they come back to it.
import test_tabs
import server/scenarios { wait }
import ./inn { open_inn }
import ./main { play }

data Form { address: Text, entries: List<(Text, Text)>, choice: Text? = none }

fn forms(wedding: Str) -> List<Form> {
  dates: List<(Text, Text)> = [("Arrival", "2027-03-11"), ("Departure", "2027-03-15")]
  booking = dates + [("Wedding party", "Lee wedding"), ("Guest's name", "Ida"), ("Notes", "Cot")]
  block = dates + [("Wedding", "Okafor"), ("Suite rooms", "1")]
  [
    Form { address: "/book", entries: booking },
    Form { address: "/book", entries: booking, choice: "Double" },
    Form { address: "/book?arrival=2027-03-20", entries: booking, choice: "Suite" },
    Form { address: "/new-block", entries: block },
    Form { address: "/weddings/{wedding}/edit", entries: block },
    Form { address: "/settings/people", entries: [("Their name", "Ann")] },
  ]
}

test "each form is as it was left, after Back or a reload" with scenarios, test_tabs {
  play(() => {
    inn = open_inn()
    all = forms(inn.add_wedding())
    Form { address, entries, choice } = all[each(0..all.size)]
    tab = inn.manager.open_tab(address)
    for (label, text) in entries { tab.type(label, text) }
    if choice is some(label) { tab.click(label) }
    wait(2s)

    as_left = tab.screen()
    if each(true, false) {
      tab.click("Calendar")
      tab.back()
    } else {
      tab.reload()
    }

    wait(2s)
    expect tab.screen().lines() == as_left.lines()
  })
}
