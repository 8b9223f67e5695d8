import tasks
import server/scenarios { anonymous, kill, start }
import ./helpers {
  at, clerk, lee_deadline, listed_room, march, open_inn, set_hotel, set_room, wait_until,
}
import ./main { play }
import ./rooms

// ## Booking

test "a wedding guest takes blocked rooms while they last, and then free ones" with scenarios {
  play(() => {
    (inn, ann) = (open_inn(), clerk("ann"))
    wedding = inn.add_wedding(rooms: 1)
    _ = inn.book(inn.double, march(11), march(13), wedding, by: ann)
    expect inn.rooms(inn.double, march(11), march(14)) == ["2 0 1", "2 0 1", "2 1 0", "3 0 0"]

    second = inn.book(inn.double, march(12), march(15), wedding, by: ann)
    expect inn.bill(second) == "12: $100, 13: $80 from Lee wedding, 14: $100 = $280"
    expect inn.rooms(inn.double, march(11), march(14)) == ["2 0 1", "1 0 2", "2 0 1", "2 0 1"]
  })
}

test "a stay isn't booked at a price that the clerk wasn't shown" with scenarios {
  play(() => {
    (inn, ann) = (open_inn(), clerk("ann"))
    call = inn.to_book(inn.double, march(11), march(13), inn.add_wedding())
    if each(true, false) {
      set_room(inn.manager, inn.double, 3, 130)
    } else {
      wait_until(lee_deadline())
    }

    expect ann.send(call) fails e and e.message.contains("has changed since you saw it")
    expect inn.rooms(inn.double, march(11)) == ["3 0 0"]
  })
}

test "a stay that was quoted in dollars isn't booked in rupees" with scenarios {
  play(() => {
    inn = open_inn()
    call = inn.to_book(inn.double, march(3), march(4))
    set_hotel(inn.manager, "UTC", :inr)
    expect inn.manager.send(call) fails e and e.message.contains("has changed since you saw it")
  })
}

test "a stay is booked once, even if the server crashes or its disk fails" with scenarios {
  set_time_limit(3m)
  play(() => {
    inn = open_inn()
    (client, call) = (
      inn.manager.with_header("idempotency-key", "k1"),
      inn.to_book(inn.double, march(3), march(4)),
    )
    _ = simulate(() => client.post_call(call))
    expect client.send(call) == 1001
    kill()
    start([])
    expect inn.rooms(inn.double, march(3), march(4)) == ["2 0 1", "3 0 0"]
  })
}

test "a stranger can't read a guest's details, or book" with scenarios {
  play(() => {
    inn = open_inn()
    number = inn.book(inn.double, march(3), march(4))
    expect anonymous().send(Server.stays.guest(number)) fails e and e.kind is :signed_out
    expect anonymous().send(inn.to_book(inn.double, march(3), march(4))) fails e
      and e.kind is :signed_out
  })
}

test "a guest who walks in after midnight can have that night, until 4:00" with scenarios {
  play(() => {
    inn = open_inn()
    wait_until(at(march(2), "03:59"))
    _ = inn.book(inn.double, march(1), march(2))
    wait_until(at(march(2), "04:00"))
    expect inn.book(inn.double, march(1), march(2)) fails e and e.message.contains("already passed")
  })
}

// ## Changing and canceling

test "unchanged nights keep their price, and a night that comes back is priced afresh"
    with scenarios {
  play(() => {
    (inn, ann) = (open_inn(), clerk("ann"))
    number = inn.book(inn.double, march(11), march(13), inn.add_wedding(), by: ann)
    set_room(inn.manager, inn.double, 3, 130)
    wait_until(lee_deadline())
    inn.change(number, inn.double, march(10), march(14), by: ann)
    expect inn.bill(number) == "10: $130, 11: $100, 12: $80 from Lee wedding, 13: $130 = $440"

    inn.change(number, inn.double, march(12), march(13), by: ann)
    inn.change(number, inn.double, march(11), march(13), by: ann)
    expect inn.bill(number) == "11: $130, 12: $80 from Lee wedding = $210"
  })
}

test "a move that's refused at its last night leaves the stay and the rooms as they were"
    with scenarios {
  play(() => {
    (inn, ann) = (open_inn(), clerk("ann"))
    number = inn.book(inn.double, march(11), march(14), inn.add_wedding(), by: ann)
    (as_it_was, moving) = (
      ann.send(Server.stays.booking(number)),
      inn.to_change(number, inn.suite, march(12), march(16)),
    )
    _ = inn.book(inn.suite, march(15), march(16))

    expect ann.send(moving) fails e and e.message == "No Suite room is free on Mon, Mar 15."
    expect ann.send(Server.stays.booking(number)) == as_it_was
    expect inn.rooms(inn.double, march(11), march(13)) == ["2 0 1", "1 1 1", "1 1 1"]
    _ = inn.book(inn.suite, march(12), march(15), by: ann)
  })
}

test "a canceled room returns to its block before the deadline, and to sale after it"
    with scenarios {
  play(() => {
    (inn, ann) = (open_inn(), clerk("ann"))
    wedding = inn.add_wedding()
    (early, late) = (
      inn.book(inn.double, march(11), march(13), wedding, by: ann),
      inn.book(inn.double, march(12), march(13), wedding, by: ann),
    )
    inn.cancel(early, by: ann)
    expect inn.rooms(inn.double, march(11), march(12)) == ["3 0 0", "1 1 1"]
    expect inn.cancel(early, by: ann) fails e and e.message == "That stay has been canceled."
    expect inn.change(early, inn.double, march(3), march(4), by: ann) fails e
      and e.message == "That stay has been canceled."

    wait_until(lee_deadline())
    inn.cancel(late, by: ann)
    expect inn.rooms(inn.double, march(11), march(12)) == ["3 0 0", "3 0 0"]
  })
}

test "a screen that's behind can't undo or cancel another clerk's change" with scenarios {
  play(() => {
    (inn, ann) = (open_inn(), clerk("ann"))
    number = inn.book(inn.double, march(3), march(5), by: ann)
    stale = [inn.to_change(number, inn.double, march(2), march(5)), inn.to_cancel(number)]
    inn.change(number, inn.double, march(3), march(6))
    for call in stale {
      expect ann.send(call) fails e and e.message.contains("Someone has changed")
    }

    expect inn.rooms(inn.double, march(2), march(5)) == ["3 0 0", "2 0 1", "2 0 1", "2 0 1"]
  })
}

test "a guest who has arrived can move or leave early, but their past nights stand" with scenarios {
  play(() => {
    (inn, ann) = (open_inn(), clerk("ann"))
    number = inn.book(inn.double, march(1), march(6), by: ann)
    wait_until(at(march(3)))
    expect inn.cancel(number, by: ann) fails e and e.message.contains("Shorten it instead")
    expect inn.to_change(number, inn.double, march(2), march(6)) fails e
      and e.message.contains("has begun")
    expect inn.to_change(number, inn.double, march(1), march(2)) fails e
      and e.message.contains("already passed")

    inn.change(number, inn.suite, march(1), march(4), by: ann)
    expect inn.bill(number) == "1: $100, 2: $100, 3: $250 = $450"

    removing = Server.rooms.remove(Seen.of(listed_room(ann, inn.double)))
    expect inn.manager.send(removing) fails e and e.message.contains("can't be removed")

    extending = inn.to_change(number, inn.suite, march(1), march(9))
    wait_until(at(march(5)))
    expect ann.send(extending) fails e and e.message.contains("is over")
  })
}

test "a guest who was to move today, but leaves instead, is listed in the room that they had"
    with scenarios {
  play(() => {
    inn = open_inn()
    number = inn.book(inn.double, march(1), march(5))
    wait_until(at(march(3)))
    inn.change(number, inn.suite, march(1), march(5))
    inn.change(number, each(inn.suite, inn.double), march(1), march(3))
    expect inn.manager.send(Server.stays.booking(number)).room_type == inn.double
    expect inn.bill(number) == "1: $100, 2: $100 = $200"
  })
}
