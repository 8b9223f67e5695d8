import server/access_test { Customer }
import server/scenarios { anonymous }
import server/two_worlds
import ./helpers { clerk, invited, march, open_inn, signed_in }
import ./main { play }
import ./people

// This finds each export by itself, and fails if a visitor or a former employee can use one, or if
// a clerk can use one that's for managers. Everything is `:shared`, since they all keep one book.
test "each route refuses those who may not use it" with scenarios {
  set_time_limit(5m)
  access_test.run(play, set_up_users, [:shared("/*")])
}

// The test above lets a `:shared` route send anything. This one plays a scene twice, changing only
// a secret, and fails if any route then sends an outsider something different.
test "only a manager can tell what a clerk's email address is" with scenarios {
  set_time_limit(5m)
  two_worlds.run(play, worlds => {
    (manager, (bo, _)) = (signed_in("manager"), invited("bo"))
    _ = worlds.secretly_either(
      owner: manager,
      outsiders: [bo, anonymous()],
      () => manager.post_call(Server.people.invite("Ann", "ann@example.com", :clerk)),
      () => manager.post_call(Server.people.invite("Ann", "amy@example.com", :clerk)),
    )
  })
}

test "a visitor can't tell who is staying" with scenarios {
  set_time_limit(5m)
  two_worlds.run(play, worlds => {
    inn = open_inn()
    desk = inn.manager
    _ = worlds.secretly_either(
      owner: desk,
      outsiders: [anonymous()],
      () => desk.post_call(inn.to_book(inn.double, march(1), march(2), name: "Ida Marsh")),
      () => desk.post_call(inn.to_book(inn.double, march(1), march(2), name: "Eve Stone")),
    )
  })
}

// What a clerk may use comes after `except`, so a route that's added later has to refuse them.
const only_for_managers = """
  /_calls/* except /_calls/account/* /_calls/reset/* /_calls/session /_calls/sign_out
  /_calls/calendar/* /_calls/history/* /_calls/listing/* /_calls/quotes/* /_calls/stays/*
  /_calls/today/* /_calls/weddings/* /_calls/blocks/upcoming /_calls/rooms/list
  /_calls/hotel/settings /_calls/hotel/tonight /_calls/seasons/list
  """

// This is called for each of two users, on one server.
fn set_up_users(name: Str) -> Customer {
  (user, signed_out, manager) = (clerk(name), clerk("old-{name}"), signed_in("manager"))
  expect signed_out.post("/_calls/sign_out", "").status() == 204
  (leaver, leaver_id) = invited("left-{name}")
  Customer {
    people: [copy user],
    staff: [copy manager],
    staff_only: [only_for_managers],
    refused: [(signed_out, "/_calls/account/my_name")],
    leavers: [(leaver, manager.new_call(Server.people.set_disabled(leaver_id, true)))],
  }
}
