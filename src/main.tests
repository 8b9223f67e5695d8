// Scenes run the real main on a simulated network, disk and clock.
import server/members
import server/password_reset
import server/rules
import server/scenarios
import ../share/dates { Dates }
import ./helpers { march, signed_in }  // so that stet eval has signed_in
import ./rows { Stay }
import ./stays { GuestDetails }

// The server starts with one manager, and with a relay that keeps its mail for the scene to read.
fn scene_settings() -> List<Text> {
  [
    "ADMIN_EMAIL=manager@example.com",
    "ADMIN_PASSWORD=a-password",
    "SMTP={scenarios.mail_relay_address("smtp")}",
    "MAIL_FROM=app@example.com",
    "SITE_URL=https://app.example",
  ]
}

// Starts the server and runs a scene.
pub fn play(scene: fn()) { scenarios.run(main, settings: scene_settings(), scene) }

// Saves the rows that the release before "Bring back" would have. Stay 1001 has been canceled, and
// its nights are gone. Stay 1002 has a Double on March 3 and 4, for $200.
fn save_old_book() {
  with saved_state.Store = database.open(state.store_options) {
    database.change(rules.no_caller(), (db, tx) => {
      dates = Dates { arrival: march(3), departure: march(5) }
      stay = Stay { room_type: db.room_types.all().keys()[0], dates, party: none }
      for is_canceled in [true, false] {
        _ = stays.add(edit db, edit tx, Stay { ..stay, is_canceled }, GuestDetails { name: "Ida" })
      }
    })
  }
}

// Invites old@example.com as the releases did that kept no senders.
fn save_old_invitation() {
  with saved_state.Store = database.open(state.store_options) {
    database.change(rules.no_caller(), (_, tx) => {
      _ = password_reset.invite(edit tx, "old@example.com", members.allowed_by_app(), database)
    })
  }
}

fn main_or_old_book() -> u8 {
  if Env.get("OLD_INVITATION") == "1" {
    save_old_invitation() catch e { panic("{e}") }
  }

  if Env.get("OLD_BOOK") == "1" {
    save_old_book() catch e { panic("{e}") }
  }

  main()
}

// In such a scene, `start(["OLD_BOOK=1"])` or `start(["OLD_INVITATION=1"])` adds those rows before
// the server starts.
pub fn play_with_old_book(scene: fn()) {
  scenarios.run(main_or_old_book, settings: scene_settings(), scene)
}
