import tasks
import server/scenarios { TestClient, kill, move_clock, start, wait }
import ./helpers {
  add_summer_and_wedding, booked, bring_back, cancel, canceled_stay, clerk, edit_block, edit_season,
  events, march, nights_of, on, open_inn, open_resort, rooms_on, season, set_room, to_bring_back,
  to_cancel, to_change, to_delete_season, until_deadline,
}
import ./main { play }
import ./seasons { SeasonLine }
import ./stays
import ./weddings

fn is_left_canceled(client: TestClient, number: Int) -> Bool {
  client.send(Server.stays.booking(number)).is_canceled and events(client, number)[0] == "canceled"
}

// ## Its bill

test "a stay comes back with the bill that it last had, whatever has become of the prices"
    with scenarios {
  play(() => {
    resort = open_resort()
    (desk, (summer, _)) = (resort.manager, add_summer_and_wedding(resort))
    number = resort.book(resort.double, "06-30", "07-03")
    cancel(desk, number)
    set_room(desk, resort.double, 4, 110)
    edit_season(resort, summer, typed => {
      typed.name = "High Summer"
      typed.lines[0] = SeasonLine { room_type: resort.double, nightly: 160, weekend: 200 }
    })

    bring_back(desk, number)
    expect resort.bill(number) == "100, 150 (Summer), 180 (Summer, weekend) = 430"
    resort.change(number, resort.double, "06-30", "07-05")
    extended = "100, 150 (Summer), 180 (Summer, weekend), 200 (High Summer, weekend), 160 (High Summer) = 790"
    expect resort.bill(number) == extended

    cancel(desk, number)
    desk.send(to_delete_season(resort, summer))
    bring_back(desk, number)
    expect resort.bill(number) == extended
    expect desk.send(Server.stays.booking(number)).dates
      == Dates { arrival: on("06-30"), departure: on("07-05") }
  })
}

test "a stay that was moved between two cancelings comes back as it was at the second"
    with scenarios {
  play(() => {
    inn = open_inn()
    (desk, number) = (inn.manager, canceled_stay(inn, inn.double, 3, 6))
    bring_back(desk, number)
    desk.send(to_change(desk, number, inn.suite, 4, 5))
    cancel(desk, number)
    bring_back(desk, number)
    expect nights_of(desk, number) == ["4 general 250.00"]
    expect inn.doubles(3, 5) == ["3 0 0", "3 0 0", "3 0 0"]
  })
}

// ## Its stock

test "a wedding guest comes back into the block" with scenarios {
  play(() => {
    resort = open_resort()
    (desk, (_, wedding)) = (resort.manager, add_summer_and_wedding(resort))
    number = resort.book(resort.double, "07-08", "07-11", wedding)
    cancel(desk, number)
    expect rooms_on(resort, resort.double, "07-09") == "2 free, 2 blocked, 0 booked"

    bring_back(desk, number)
    expect resort.bill(number) == "150 (Summer), 90, 90 = 330"
    expect desk.send(Server.weddings.one(wedding)).guests.map(it => (it.number, it.status.name))
      == [(number, "upcoming")]
    expect rooms_on(resort, resort.double, "07-09") == "2 free, 1 blocked, 1 booked"
  })
}

test "if the block has no room for a night any more, a free one is taken, at the agreed price"
    with scenarios {
  play(() => {
    inn = open_inn()
    (desk, wedding) = (inn.manager, inn.add_wedding(rooms: 1))
    number = canceled_stay(inn, inn.double, 12, 13, wedding)
    as_first_shown = to_bring_back(desk, number)
    rooms: List<Text> = match each(0..4) {
      0 => {
        wait(until_deadline)
        ["2 0 1", "3 0 0"]
      }
      // The job is late.
      1 => {
        move_clock(until_deadline)
        ["2 0 1", "3 0 0"]
      }
      2 => {
        _ = booked(desk, inn.double, 12, 13, wedding)
        ["1 0 2", "2 1 0"]
      }
      else => {
        edit_block(inn, wedding, typed => { typed.arrival = march(13) })
        ["2 0 1", "2 1 0"]
      }
    }

    expect desk.send(as_first_shown) fails e and e.message.contains("the stock has changed")
    bring_back(desk, number)
    expect nights_of(desk, number) == ["12 general 80.00"] and inn.doubles(12, 13) == rooms
  })
}

test "a block's new rate doesn't reach a night that comes back, and nor do its new nights"
    with scenarios {
  play(() => {
    inn = open_inn()
    wedding = inn.add_wedding()
    number = canceled_stay(inn, inn.double, 11, 13, wedding)
    edit_block(inn, wedding, typed => { (typed.arrival, typed.lines[0].rate) = (march(11), 95) })
    bring_back(inn.manager, number)
    expect nights_of(inn.manager, number) == ["11 general 100.00", "12 Lee wedding 80.00"]
    expect inn.doubles(11, 12) == ["0 2 1", "1 1 1"]
  })
}

// ## Refusals

test "a stay is left canceled if a night has been sold, held or given up" with scenarios {
  play(() => {
    inn = open_inn()
    set_room(inn.manager, inn.double, 1, 100)
    (desk, number) = (inn.manager, canceled_stay(inn, inn.double, 11, 13))
    (call, cause) = (to_bring_back(desk, number), each(0..3))
    match cause {
      0 => _ = booked(desk, inn.double, 12, 13)
      1 => _ = inn.add_wedding(rooms: 1)
      else => set_room(desk, inn.double, 0, 100)
    }

    (rooms, day) = (inn.doubles(11, 12), if cause == 2 { "Thu, Mar 11" } else { "Fri, Mar 12" })
    expect desk.send(call) fails e and e.message == "No Double room is free on {day}."
    expect is_left_canceled(desk, number) and inn.doubles(11, 12) == rooms
  })
}

test "a stay gets an overdue block's room, even if the job hasn't released it yet" with scenarios {
  play(() => {
    inn = open_inn()
    number = canceled_stay(inn, inn.double, 12, 13)
    call = to_bring_back(inn.manager, number)
    _ = inn.add_wedding(rooms: 3)
    move_clock(until_deadline)
    inn.manager.send(call)
    expect inn.doubles(12, 13) == ["2 0 1", "3 0 0"]
  })
}

test "a stay can come back until its first night has passed, at 4:00" with scenarios {
  play(() => {
    inn = open_inn()
    (desk, early) = (inn.manager, canceled_stay(inn, inn.double, 1, 3))
    late = canceled_stay(inn, inn.double, 1, 3)
    call = to_bring_back(desk, late)
    wait(18h + 59m)
    bring_back(desk, early)
    wait(1m)
    expect desk.send(call) fails e and e.message == "Its first night has already passed."
    expect is_left_canceled(desk, late) and inn.doubles(1, 2) == ["2 0 1", "2 0 1"]
  })
}

test "a new minimum stops a stay from coming back just where it would stop a booking"
    with scenarios {
  play(() => {
    inn = open_inn()
    (desk, wedding) = (inn.manager, inn.add_wedding())
    (short, long) = (canceled_stay(inn, inn.double, 3, 4), canceled_stay(inn, inn.double, 3, 5))
    (walk_in, guest) =
      (canceled_stay(inn, inn.double, 1, 2), canceled_stay(inn, inn.double, 12, 13, wedding))
    call = to_bring_back(desk, short)
    _ = desk.send(Server.seasons.add(season("Fair", "03-01", "03-14", inn.double, minimum: 2)))

    expect desk.send(call) fails e and e.message.contains("Fair has a minimum of 2 nights")
    expect is_left_canceled(desk, short)
    for number in [long, walk_in, guest] { bring_back(desk, number) }
  })
}

test "a guest who had moved, and was canceled after the clock was put back, stays canceled"
    with scenarios {
  play(() => {
    inn = open_inn()
    (desk, number) = (inn.manager, booked(inn.manager, inn.double, 1, 3))
    wait(20h)
    desk.send(to_change(desk, number, inn.suite, 1, 3))
    move_clock(-2h)
    cancel(desk, number)
    expect bring_back(desk, number) fails e and e.message.contains("more than one room type")
  })
}

// ## Several clerks

test "four clerks bring a stay back at once, and it comes back once" with scenarios {
  set_time_limit(2m)
  play(() => {
    inn = open_inn()
    number = canceled_stay(inn, inn.double, 11, 13, inn.add_wedding())
    clerks = ["ann", "bo", "cy", "di"].map(name => clerk(name))
    call = to_bring_back(inn.manager, number)
    replies = simulate(only: [], () => tasks.map_index(clerks.size, i => clerks[i].post_call(call)))
    expect replies.count(reply => reply.status() == 200) == 1
    expect replies.count(reply => reply.contains("Someone may have just brought it back.")) == 3
    expect events(inn.manager, number) == ["brought_back", "canceled", "booked"]
    expect inn.doubles(11, 12) == ["2 0 1", "1 1 1"]
  })
}

test "a stay comes back once, even if the server crashes or its disk fails" with scenarios {
  set_time_limit(3m)
  play(() => {
    inn = open_inn()
    number = canceled_stay(inn, inn.double, 3, 4)
    (client, call) =
      (inn.manager.with_header("idempotency-key", "k1"), to_bring_back(inn.manager, number))
    _ = simulate(() => client.post_call(call))
    client.send(call)
    kill()
    start([])
    expect events(inn.manager, number) == ["brought_back", "canceled", "booked"]
    expect inn.doubles(3, 4) == ["2 0 1", "3 0 0"]
  })
}

test "a late press can't undo a newer bringing back, or a newer canceling" with scenarios {
  play(() => {
    inn = open_inn()
    (desk, number) = (inn.manager, booked(inn.manager, inn.double, 3, 4))
    late_canceling = to_cancel(desk, number)
    cancel(desk, number)
    late_bringing_back = to_bring_back(desk, number)
    bring_back(desk, number)
    expect desk.send(late_canceling) fails e and e.message.contains("Someone has changed")

    cancel(desk, number)
    expect desk.send(late_bringing_back) fails e and e.message.contains("Someone has changed")
    expect is_left_canceled(desk, number)
  })
}
