import calls { ExportCall, Seen }
import server/saved_state
import server/scenarios { kill, start, wait }
import ../share/dates { Dates }
import ./blocks { Terms }
import ./calendar
import ./helpers {
  Inn, at, clerk, lee_deadline, march, move_clock_to, open_inn, set_hotel, set_room, wait_until,
}
import ./main { play }
import ./quotes
import ./rows { Stay }
import ./state { sample_state }
import ./stays { GuestDetails }
import ./today
import ./weddings

test "a block's rooms go on sale at its deadline, and no sooner" with scenarios {
  play(() => {
    inn = open_inn()
    _ = inn.add_wedding()
    expect inn.rooms(inn.double, march(11), march(14)) == ["3 0 0", "1 2 0", "1 2 0", "3 0 0"]
    wait_until(lee_deadline() - 1m)
    expect inn.rooms(inn.double, march(12), march(13)) == ["1 2 0", "1 2 0"]
    wait_until(lee_deadline())
    expect inn.rooms(inn.double, march(12), march(13)) == ["3 0 0", "3 0 0"]
    expect inn.is_release_saved()
  })
}

test "a deadline goes by the hotel's clock" with scenarios {
  play(() => {
    inn = open_inn()
    set_hotel(inn.manager, "America/New_York")
    _ = inn.add_wedding()
    wait_until(at(march(5), "22:59"))  // 17:59 in New York
    expect inn.rooms(inn.double, march(12)) == ["1 2 0"]
    wait_until(at(march(5), "23:00"))
    expect inn.rooms(inn.double, march(12)) == ["3 0 0"]
  })
}

test "a deadline that passes while the server is down is kept when it starts" with scenarios {
  play(() => {
    inn = open_inn()
    _ = inn.add_wedding()
    kill()
    wait_until(lee_deadline() + 1h)
    start([])
    wait(1s)
    expect inn.rooms(inn.double, march(12), march(13)) == ["3 0 0", "3 0 0"]
    expect inn.is_release_saved()
  })
}

test "released rooms aren't blocked again if the server's clock is put back" with scenarios {
  play(() => {
    inn = open_inn()
    _ = inn.add_wedding()
    wait_until(lee_deadline() + 1m)
    move_clock_to(lee_deadline() - 59m)
    expect inn.rooms(inn.double, march(12), march(13)) == ["3 0 0", "3 0 0"]
      and not inn.wedding_head().is_open
  })
}

test "a later deadline keeps the rooms for longer, or holds them again" with scenarios {
  play(() => {
    inn = open_inn()
    id = inn.add_wedding()
    wait_until(lee_deadline() + each(-1h, 1h))
    inn.edit_block(id, typed => { typed.deadline_date = march(6) })
    wait_until(at(march(6), "17:59"))
    expect inn.rooms(inn.double, march(12)) == ["1 2 0"]
    wait_until(at(march(6), "18:00"))
    expect inn.rooms(inn.double, march(12)) == ["3 0 0"]
  })
}

test "only a manager releases a block early, or deletes it" with scenarios {
  play(() => {
    inn = open_inn()
    _ = inn.add_wedding()
    seen = Seen.of(inn.wedding_head())
    ending = if each(true, false) {
      Server.blocks.release(seen)
    } else {
      Server.blocks.delete(seen)
    }

    expect clerk("ann").send(ending) fails e and e.kind is :forbidden
    inn.manager.send(ending)
    expect inn.rooms(inn.double, march(12), march(13)) == ["3 0 0", "3 0 0"]
  })
}

// The sample has one free room on March 12, and one that's blocked until March 5 begins.
test "a booking gets an overdue block's room, even if the job hasn't released it yet" {
  lateness = each(-1ms, 0ms)
  var db = sample_state(), tx = saved_state.fake_tx("ann", march(5).start_of_day() + lateness)
  stay = Stay {
    room_type: "double",
    dates: Dates { arrival: march(12), departure: march(13) },
    party: none,
  }

  guest = GuestDetails { name: "Ida" }
  _ = stays.add(edit db, edit tx, stay, guest)
  expect (stays.add(edit db, edit tx, stay, guest) fails _) == (lateness < 0ms)
}

// The job takes up to 2 s to notice that the clock has moved.
test "a quote offers an overdue block's rooms, even if the job hasn't released them yet"
    with scenarios {
  play(() => {
    inn = open_inn()
    _ = inn.add_wedding(rooms: 3)
    move_clock_to(lee_deadline())
    quotes = inn.ask(Server.quotes.for_booking(march(12), march(14), none))
    expect quotes[0].sold_out == []
  })
}

fn Inn.reply<T: Owned>(self, call: ExportCall<T>) -> Text {
  reply = @manager.post_call(call)
  expect reply.status() == 200 and not reply.contains("refusal")
  copy reply.body
}

// All that the desk can ask about the rooms of March 5.
fn Inn.every_answer(self, wedding: Str, number: Int, canceled: Int) -> List<Text> {
  [
    @reply(Server.today.summary()),
    @reply(Server.calendar.fortnight(march(5))),
    @reply(Server.calendar.night(@double, march(5))),
    @reply(Server.quotes.for_booking(march(5), march(7), none)),
    @reply(Server.quotes.for_booking(march(5), march(7), wedding)),
    @reply(Server.quotes.for_change(number, march(5), march(7))),
    @reply(Server.quotes.for_bringing_back(canceled)),
    @reply(Server.blocks.upcoming()),
    @reply(Server.weddings.list()),
    @reply(Server.weddings.one(wedding)),
  ]
}

test "nobody can tell whether the job has got to an overdue block yet" with scenarios {
  play(() => {
    inn = open_inn()
    terms = Terms { ..inn.wedding_terms(rooms: each(1, 2, 3)), arrival: march(5) }
    wedding = inn.manager.send(Server.blocks.add(terms))
    canceled = inn.book(inn.double, march(5), march(7), wedding)
    inn.cancel(canceled)
    number = inn.book(inn.double, march(6), march(7), wedding)

    move_clock_to(lee_deadline() + each(0s, 1h))
    before_the_job = inn.every_answer(wedding, number, canceled)
    wait(4s)
    expect before_the_job == inn.every_answer(wedding, number, canceled)
  })
}

test "the manager can use an overdue block's rooms in any way, before the job gets to it"
    with scenarios {
  play(() => {
    inn = open_inn()
    other = Terms { ..inn.wedding_terms(rooms: 1), name: "Kim wedding", deadline_date: march(9) }
    (_, other_id) = (inn.add_wedding(rooms: 2), inn.manager.send(Server.blocks.add(other)))

    move_clock_to(lee_deadline())
    rooms = match each(1, 2, 3) {
      1 => {
        _ = inn.manager.send(Server.blocks.add(other))
        "1 2 0"
      }
      2 => {
        inn.edit_block(other_id, typed => { typed.lines[0].rooms = 3 })
        "0 3 0"
      }
      else => {
        set_room(inn.manager, inn.double, 1, 100)
        "0 1 0"
      }
    }

    expect inn.rooms(inn.double, march(12)) == [rooms]
  })
}
