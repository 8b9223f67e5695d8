import tasks
import server/scenarios { kill, start }
import ./helpers {
  at, july, june, lee_deadline, march, move_clock_to, open_inn, open_resort, set_room, wait_until,
}
import ./main { play }
import ./seasons { SeasonLine }
import ./stays
import ./weddings

// ## Its bill

test "a stay comes back with the bill that it last had, whatever has become of the prices"
    with scenarios {
  play(() => {
    resort = open_resort()
    (summer, _) = (resort.add_summer(), resort.add_july_wedding(rooms: 2))
    number = resort.book(resort.double, june(30), july(3))
    resort.cancel(number)
    set_room(resort.manager, resort.double, 4, 110)
    resort.edit_season(summer, typed => {
      typed.name = "High Summer"
      typed.lines[0] = SeasonLine { room_type: resort.double, nightly: 160, weekend: 200 }
    })

    resort.bring_back(number)
    expect resort.bill(number) == "30: $100, 1: $150 (Summer), 2: $180 (Summer, weekend) = $430"
    resort.change(number, resort.double, june(30), july(5))
    extended = "30: $100, 1: $150 (Summer), 2: $180 (Summer, weekend), 3: $200 (High Summer, weekend), 4: $160 (High Summer) = $790"
    expect resort.bill(number) == extended

    resort.cancel(number)
    resort.manager.send(resort.to_delete_season(summer))
    resort.bring_back(number)
    expect resort.bill(number) == extended
    expect resort.manager.send(Server.stays.booking(number)).dates
      == Dates { arrival: june(30), departure: july(5) }
  })
}

test "a stay that was moved between two cancelings comes back as it was at the second"
    with scenarios {
  play(() => {
    inn = open_inn()
    number = inn.book_and_cancel(inn.double, march(3), march(6))
    inn.bring_back(number)
    inn.change(number, inn.suite, march(4), march(5))
    inn.cancel(number)
    inn.bring_back(number)
    expect inn.bill(number) == "4: $250 = $250"
    expect inn.rooms(inn.double, march(3), march(5)) == ["3 0 0", "3 0 0", "3 0 0"]
  })
}

// ## Its stock

test "a wedding guest comes back into the block" with scenarios {
  play(() => {
    resort = open_resort()
    (_, wedding) = (resort.add_summer(), resort.add_july_wedding(rooms: 2))
    number = resort.book(resort.double, july(8), july(11), wedding)
    resort.cancel(number)
    expect resort.rooms(resort.double, july(9)) == ["2 2 0"]

    resort.bring_back(number)
    expect resort.bill(number)
      == "8: $150 (Summer), 9: $90 from Lee wedding, 10: $90 from Lee wedding = $330"
    expect resort.manager.send(Server.weddings.one(wedding)).guests
        .map(it => (it.number, it.status.name))
      == [(number, "upcoming")]
    expect resort.rooms(resort.double, july(9)) == ["2 1 1"]
  })
}

test "if the block has no room for a night any more, a free one is taken, at the agreed price"
    with scenarios {
  play(() => {
    inn = open_inn()
    wedding = inn.add_wedding(rooms: 1)
    number = inn.book_and_cancel(inn.double, march(12), march(13), wedding)
    as_first_shown = inn.to_bring_back(number)
    rooms: List<Text> = match each(0..4) {
      0 => {
        wait_until(lee_deadline())
        ["2 0 1", "3 0 0"]
      }
      // The job is late.
      1 => {
        move_clock_to(lee_deadline())
        ["2 0 1", "3 0 0"]
      }
      2 => {
        _ = inn.book(inn.double, march(12), march(13), wedding)
        ["1 0 2", "2 1 0"]
      }
      else => {
        inn.edit_block(wedding, typed => { typed.arrival = march(13) })
        ["2 0 1", "2 1 0"]
      }
    }

    expect inn.manager.send(as_first_shown) fails e and e.message.contains("the stock has changed")
    inn.bring_back(number)
    expect inn.bill(number) == "12: $80 = $80"
      and inn.rooms(inn.double, march(12), march(13)) == rooms
  })
}

test "a block's new rate doesn't reach a night that comes back, and nor do its new nights"
    with scenarios {
  play(() => {
    inn = open_inn()
    wedding = inn.add_wedding()
    number = inn.book_and_cancel(inn.double, march(11), march(13), wedding)
    inn.edit_block(wedding, typed => { (typed.arrival, typed.lines[0].rate) = (march(11), 95) })
    inn.bring_back(number)
    expect inn.bill(number) == "11: $100, 12: $80 from Lee wedding = $180"
    expect inn.rooms(inn.double, march(11), march(12)) == ["0 2 1", "1 1 1"]
  })
}

// ## Refusals

test "a stay is left canceled if a night has been sold, held or given up" with scenarios {
  play(() => {
    inn = open_inn()
    set_room(inn.manager, inn.double, 1, 100)
    number = inn.book_and_cancel(inn.double, march(11), march(13))
    (call, cause) = (inn.to_bring_back(number), each(0..3))
    match cause {
      0 => _ = inn.book(inn.double, march(12), march(13))
      1 => _ = inn.add_wedding(rooms: 1)
      else => set_room(inn.manager, inn.double, 0, 100)
    }

    (rooms, day) = (
      inn.rooms(inn.double, march(11), march(12)),
      if cause == 2 { "Thu, Mar 11" } else { "Fri, Mar 12" },
    )
    expect inn.manager.send(call) fails e and e.message == "No Double room is free on {day}."
    expect inn.is_left_canceled(number) and inn.rooms(inn.double, march(11), march(12)) == rooms
  })
}

test "a stay gets an overdue block's room, even if the job hasn't released it yet" with scenarios {
  play(() => {
    inn = open_inn()
    number = inn.book_and_cancel(inn.double, march(12), march(13))
    call = inn.to_bring_back(number)
    _ = inn.add_wedding(rooms: 3)
    move_clock_to(lee_deadline())
    inn.manager.send(call)
    expect inn.rooms(inn.double, march(12), march(13)) == ["2 0 1", "3 0 0"]
  })
}

test "a stay can come back until its first night has passed, at 4:00" with scenarios {
  play(() => {
    inn = open_inn()
    early = inn.book_and_cancel(inn.double, march(1), march(3))
    late = inn.book_and_cancel(inn.double, march(1), march(3))
    call = inn.to_bring_back(late)
    wait_until(at(march(2), "03:59"))
    inn.bring_back(early)
    wait_until(at(march(2), "04:00"))
    expect inn.manager.send(call) fails e and e.message == "Its first night has already passed."
    expect inn.is_left_canceled(late)
      and inn.rooms(inn.double, march(1), march(2)) == ["2 0 1", "2 0 1"]
  })
}

test "a guest who had moved, and was canceled after the clock was put back, stays canceled"
    with scenarios {
  play(() => {
    inn = open_inn()
    number = inn.book(inn.double, march(1), march(3))
    wait_until(at(march(2), "05:00"))
    inn.change(number, inn.suite, march(1), march(3))
    move_clock_to(at(march(2), "03:00"))
    inn.cancel(number)
    expect inn.bring_back(number) fails e and e.message.contains("more than one room type")
  })
}

// ## Only once

test "a stay comes back once, even if the server crashes or its disk fails" with scenarios {
  set_time_limit(3m)
  play(() => {
    inn = open_inn()
    number = inn.book_and_cancel(inn.double, march(3), march(4))
    (client, call) = (inn.manager.with_header("idempotency-key", "k1"), inn.to_bring_back(number))
    _ = simulate(() => client.post_call(call))
    client.send(call)
    kill()
    start([])
    expect inn.events(number) == ["brought_back", "canceled", "booked"]
    expect inn.rooms(inn.double, march(3), march(4)) == ["2 0 1", "3 0 0"]
  })
}

test "a late press can't undo a newer bringing back, or a newer canceling" with scenarios {
  play(() => {
    inn = open_inn()
    number = inn.book(inn.double, march(3), march(4))
    late_canceling = inn.to_cancel(number)
    inn.cancel(number)
    late_bringing_back = inn.to_bring_back(number)
    inn.bring_back(number)
    expect inn.manager.send(late_canceling) fails e and e.message.contains("Someone has changed")

    inn.cancel(number)
    expect inn.manager.send(late_bringing_back) fails e
      and e.message.contains("Someone has changed")
    expect inn.is_left_canceled(number)
  })
}
