// A screen that's left open stops offering what can no longer be saved.
import calls { Seen }
import test_tabs { BrowserTab, css }
import server/scenarios { wait }
import ./blocks { Terms }
import ./helpers {
  Inn, add_room, at, clerk, invited, listed_room, march, move_clock_to, open_inn, press_keys,
  season, wait_until,
}
import ./main { play }
import ./people
import ./rooms
import ./stays

test "at 4:00, the reason takes the place of a booking's offer" with scenarios, test_tabs {
  play(() => {
    (inn, ann) = (open_inn(), clerk("ann"))
    wait_until(at(march(2), "03:55"))
    tab = ann.open_tab("/book")
    tab.type("Departure", "2027-03-04")
    tab.click("Suite")
    tab.type("Guest's name", "Ida Marsh")
    expect tab.texts(css(".total")) == ["$750.00"]

    wait_until(at(march(2), "04:05"))
    expect tab.texts(css("aside")) == ["Nights and price That arrival date has already passed."]
    expect tab.count(css("[role=alert]")) == 1 and not tab.has_text(css("main"), "$750")
    expect tab.value("Guest's name") == "Ida Marsh"

    tab.type("Arrival", "2027-03-02")
    tab.click("Book this stay")
    expect tab.texts(css("h1, .total")) == ["Ida Marsh", "$500.00"]
    expect inn.manager.send(Server.stays.booking(1001)).room_type == inn.suite
  })
}

test "once a stay has begun, its change form goes back to the saved arrival"
    with scenarios, test_tabs {
  set_time_limit(3m)
  play(() => {
    (inn, ann) = (open_inn(), clerk("ann"))
    number = inn.book(inn.double, march(1), march(4), by: ann)
    wait_until(at(march(2), "03:55"))
    tab = ann.open_tab("/stays/{number}/change")
    if each(false, true) {
      press_keys(tab, "Arrival", ["0", "3", "0", "2"])  // This leaves the clerk in the field.
    } else {
      tab.type("Arrival", "2027-03-02")
    }

    expect tab.has_text(css("aside"), "Given up")

    wait_until(at(march(2), "04:05"))
    if each(false, true) { tab.reload() }
    expect tab.value("Arrival") == "2027-03-01" and tab.is_disabled("Arrival")

    // The page quotes the date that was typed in a notice, which is outside `main`.
    expect not tab.has_text(css("aside"), "Given up") and tab.count(css("main [role=alert]")) == 0
    tab.click("One more night")
    expect tab.texts(css(".total")) == ["$400.00"]
    tab.click("Save the change")
    expect tab.texts(css(".facts dd, .total"))
      == ["Mon, Mar 1, 2027", "Fri, Mar 5, 2027", "Double", "$400.00"]
  })
}

test "at 4:00, the reason takes the place of \"Bring back\"" with scenarios, test_tabs {
  play(() => {
    inn = open_inn()
    number = inn.book_and_cancel(inn.double, march(1), march(4))
    wait_until(at(march(2), "03:55"))
    tab = inn.manager.open_tab("/stays/{number}")
    if each(false, true) { tab.click("Bring back") }
    wait_until(at(march(2), "04:05"))
    expect tab.texts(css("[role=alert]"))
      == ["It can't be brought back. Its first night has already passed."]
    expect not tab.is_visible("Bring back") and not tab.is_visible("Bring it back")
  })
}

// ## Every screen, and whatever happens to the book

data Scene { inn: Inn, twin: Text, wedding: Text, fair: Text, ann: Text }

// At 3:55 on March 2, stay 1001 has a Double from March 1 to 4, and stay 1002 is canceled. The
// wedding's deadline is at 4:00.
fn set_scene(ann: Str) -> Scene {
  inn = open_inn()
  _ = (inn.book(inn.double, march(1), march(4)), inn.book_and_cancel(inn.suite, march(1), march(4)))
  var terms = Terms { ..inn.wedding_terms(), deadline_date: march(2) }
  terms.deadline_time.hour = 4
  wedding = inn.manager.send(Server.blocks.add(terms))
  fair = inn.add_season(season("Fair", march(20), march(22), inn.double))
  twin = add_room(inn.manager, "Twin", 1, 70)
  wait_until(at(march(2), "03:55"))
  Scene { inn, twin, wedding, fair, ann }
}

type Happening =
  | day_turns
  | stay_is_over
  | stay_is_canceled
  | stay_comes_back
  | suite_is_sold
  | guest_books
  | block_is_deleted
  | season_is_deleted
  | room_is_removed
  | ann_is_demoted

fn Scene.play_out(self, happening: Happening) {
  desk = @inn.manager
  match happening {
    :day_turns => move_clock_to(at(march(2), "04:00"))
    :stay_is_over => move_clock_to(at(march(5), "04:05"))
    :stay_is_canceled => @inn.cancel(1001)
    :stay_comes_back => @inn.bring_back(1002)
    :suite_is_sold => _ = @inn.book(@inn.suite, march(2), march(4))
    :guest_books => _ = @inn.book(@inn.double, march(12), march(14), @wedding)
    :block_is_deleted => desk.send(Server.blocks.delete(Seen.of(@inn.wedding_head())))
    :season_is_deleted => desk.send(@inn.to_delete_season(@fair))
    :room_is_removed => desk.send(Server.rooms.remove(Seen.of(listed_room(desk, @twin))))
    :ann_is_demoted => desk.send(Server.people.set_role(@ann, :clerk))
  }

  wait(3s)
}

// Each screen's address, and a button to press on it.
fn Scene.screens(self) -> List<(Text, Text?)> {
  booking = "/book?arrival=2027-03-01&departure=2027-03-04"
  [
    ("/", none),
    ("/calendar?start=2027-03-01", css("[aria-label^='Suite, Mon, Mar 1:']")),
    ("{booking}&room={@inn.suite}", none),
    ("{booking}&room={@twin}&wedding={@wedding}", none),
    ("/stays/1001", "Cancel stay"),
    ("/stays/1001/change", "One more night"),
    ("/stays/1002", "Bring back"),
    ("/weddings/{@wedding}", "Release now"),
    ("/weddings/{@wedding}", "Delete"),
    ("/weddings/{@wedding}/edit", none),
    ("/seasons", "Delete Fair"),
    ("/seasons/{@fair}/edit", none),
    ("/rooms", "Edit Twin"),
    ("/rooms", "Add room type"),
    ("/settings/people", none),
  ]
}

// The page says so when it takes a question away, which a new screen has no need to.
fn shown_on(tab: BrowserTab) -> List<Text> {
  lines = tab.screen().lines().map(line => Text(line))
  lines.filter(line => not line.starts_with("This page changed before you could answer"))
}

const stories: List<List<Happening>> = [
  [:guest_books, :day_turns, :suite_is_sold, :stay_is_over, :ann_is_demoted],
  [:stay_is_canceled, :stay_comes_back, :block_is_deleted, :season_is_deleted, :room_is_removed],
]

test "whatever happens, a screen that's left open offers just what a new one does"
    with scenarios, test_tabs {
  set_time_limit(9m)
  play(() => {
    (ann, ann_id) = invited("ann", :manager)
    scene = set_scene(ann_id)
    screens = scene.screens()
    (address, button) = screens[each(0..screens.size)]
    left_open = ann.open_tab(address)
    if button is some(label) { left_open.click(label) }

    for happening in stories[each(0..stories.size)] {
      scene.play_out(happening)
      fresh = ann.open_tab(address, browser: happening.name)
      if button is some(label) and fresh.is_visible(label) { fresh.click(label) }
      expect shown_on(left_open) == shown_on(fresh)
      fresh.close()
    }
  })
}
