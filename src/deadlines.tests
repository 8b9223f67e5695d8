import calls { Seen }
import server/saved_state
import server/scenarios { kill, move_clock, start, wait }
import ../share/dates { Dates }
import ./blocks { edit_block }
import ./hotel { set_hotel }
import ./inn { march, open_inn }
import ./main { play }
import ./people { clerk }
import ./quotes
import ./rows { Stay }
import ./state { sample_state }
import ./stays { GuestDetails }

// A scene starts at 09:00 on March 1, and the wedding's deadline is at 18:00 on March 5.
pub const until_deadline = 105h

test "a block's rooms go on sale at its deadline, and no sooner" with scenarios {
  play(() => {
    inn = open_inn()
    _ = inn.add_wedding()
    expect inn.doubles(11, 14) == ["3 0 0", "1 2 0", "1 2 0", "3 0 0"]
    wait(until_deadline - 1m)
    expect inn.doubles(12, 13) == ["1 2 0", "1 2 0"]
    wait(1m)
    expect inn.doubles(12, 13) == ["3 0 0", "3 0 0"]
  })
}

test "a deadline goes by the hotel's clock" with scenarios {
  play(() => {
    inn = open_inn()
    set_hotel(inn.manager, "America/New_York")
    _ = inn.add_wedding()
    wait(until_deadline + 5h - 1m)
    expect inn.doubles(12, 12) == ["1 2 0"]
    wait(1m)
    expect inn.doubles(12, 12) == ["3 0 0"]
  })
}

test "a deadline that passes while the server is down is kept when it starts" with scenarios {
  play(() => {
    inn = open_inn()
    _ = inn.add_wedding()
    kill()
    wait(until_deadline + 1h)
    start([])
    wait(1s)
    expect inn.doubles(12, 13) == ["3 0 0", "3 0 0"]
  })
}

test "released rooms aren't blocked again if the server's clock is put back" with scenarios {
  play(() => {
    inn = open_inn()
    _ = inn.add_wedding()
    wait(until_deadline + 1m)
    move_clock(-1h)
    expect inn.doubles(12, 13) == ["3 0 0", "3 0 0"] and not inn.wedding_head().is_open
  })
}

test "a later deadline keeps the rooms for longer, or holds them again" with scenarios {
  play(() => {
    inn = open_inn()
    id = inn.add_wedding()
    wait(until_deadline + each(-1h, 1h))
    edit_block(inn, id, typed => { typed.deadline_date = march(6) })
    wait(20h)
    expect inn.doubles(12, 12) == ["1 2 0"]
    wait(6h)
    expect inn.doubles(12, 12) == ["3 0 0"]
  })
}

test "only a manager releases a block early, or deletes it" with scenarios {
  play(() => {
    inn = open_inn()
    _ = inn.add_wedding()
    seen = Seen.of(inn.wedding_head())
    ending = if each(true, false) {
      Server.blocks.release(seen)
    } else {
      Server.blocks.delete(seen)
    }

    expect clerk("ann").send(ending) fails e and e.kind is :forbidden
    inn.manager.send(ending)
    expect inn.doubles(12, 13) == ["3 0 0", "3 0 0"]
  })
}

// The sample has one free room on March 12, and one that's blocked until March 5 begins.
test "a booking gets an overdue block's room, even if the job hasn't released it yet" {
  lateness = each(-1ms, 0ms)
  var db = sample_state(), tx = saved_state.fake_tx("ann", march(5).start_of_day() + lateness)
  stay = Stay {
    room_type: "double",
    dates: Dates { arrival: march(12), departure: march(13) },
    party: none,
  }

  guest = GuestDetails { name: "Ida" }
  _ = stays.add(edit db, edit tx, stay, guest)
  expect (stays.add(edit db, edit tx, stay, guest) fails _) == (lateness < 0ms)
}

// The job takes up to 2 s to notice that the clock has moved.
test "a quote offers an overdue block's rooms, even if the job hasn't released them yet"
    with scenarios {
  play(() => {
    inn = open_inn()
    _ = inn.add_wedding(rooms: 3)
    move_clock(until_deadline)
    offered = inn.manager.send(Server.quotes.for_booking(march(12), march(14), none))
    expect offered[0].sold_out == []
  })
}
