// A clerk races a colleague, the manager or a deadline. Whichever comes first, each caller's answer
// has to fit the book that's left. Each outcome has its own `expect`, so `stet test` says if one is
// never met.
import calls { Edit, ExportCall, Seen }
import sim
import tasks
import server/scenarios { becomes_true, wait }
import ./blocks
import ./helpers {
  Inn, clerk, lee_deadline, listed_room, march, move_clock_to, open_inn, season, set_room,
}
import ./history
import ./main { play }
import ./rooms { RoomDetails }
import ./seasons
import ./stays

// Returns "ok", or why the call was refused. Signing a clerk in would leave time for fewer orders,
// so the manager makes every call.
fn Inn.answer<T: Owned>(self, call: ExportCall<T>) -> Text {
  _ = @manager.send(call) catch refusal { return refusal.message }
  "ok"
}

fn Inn.race<A: Owned, B: Owned>(self, first: ExportCall<A>, second: ExportCall<B>) -> List<Text> {
  tasks.map_index(2, i => if i == 0 { @answer(first) } else { @answer(second) })
}

const sold_out = "No Double room is free on Fri, Mar 12."

const quote_is_old =
  "The price or the stock has changed since you saw it. Check the nights, and try again."

// ## Against another clerk

test "four clerks race for the last free room, and one gets it" with scenarios {
  set_time_limit(2m)
  play(() => {
    inn = open_inn()
    _ = inn.add_wedding(rooms: 2)
    clerks = ["ann", "bo", "cy", "di"].map(name => clerk(name))
    call = inn.to_book(inn.double, march(11), march(13))
    replies = simulate(only: [], () => tasks.map_index(clerks.size, i => clerks[i].post_call(call)))
    expect replies.count(reply => reply.status() == 200) == 1
    expect replies.count(reply => reply.contains("No Double room is free on Fri, Mar 12.")) == 3
    expect inn.rooms(inn.double, march(11), march(13)) == ["2 0 1", "0 2 1", "1 2 0"]
  })
}

test "of an extension and a booking that race for one room, just one is saved" with scenarios {
  set_time_limit(2m)
  play(() => {
    inn = open_inn()
    (ann, bo, number) = (clerk("ann"), clerk("bo"), inn.book(inn.suite, march(3), march(4)))
    (extending, other) = (
      inn.to_change(number, inn.suite, march(3), march(5)),
      inn.to_book(inn.suite, march(4), march(5)),
    )
    replies = simulate(only: [], () => {
      tasks.map_index(2, i => if i == 0 { ann.post_call(extending) } else { bo.post_call(other) })
    })

    is_extended = ann.send(Server.stays.booking(number)).items.size == 2
    expect replies.map(reply => reply.status() == 200) == [is_extended, not is_extended]
  })
}

test "four clerks bring a stay back at once, and it comes back once" with scenarios {
  set_time_limit(2m)
  play(() => {
    inn = open_inn()
    number = inn.book_and_cancel(inn.double, march(11), march(13), inn.add_wedding())
    clerks = ["ann", "bo", "cy", "di"].map(name => clerk(name))
    call = inn.to_bring_back(number)
    replies = simulate(only: [], () => tasks.map_index(clerks.size, i => clerks[i].post_call(call)))
    expect replies.count(reply => reply.status() == 200) == 1
    expect replies.count(reply => reply.contains("Someone may have just brought it back.")) == 3
    expect inn.events(number) == ["brought_back", "canceled", "booked"]
    expect inn.rooms(inn.double, march(11), march(12)) == ["2 0 1", "1 1 1"]
  })
}

test "a canceled stay races a new booking for its room" with scenarios {
  set_time_limit(2m)
  play(() => {
    inn = open_inn()
    _ = inn.add_wedding(rooms: 2)
    returning = inn.to_bring_back(inn.book_and_cancel(inn.double, march(11), march(13)))
    booking = inn.to_book(inn.double, march(12), march(13))

    answers = simulate(only: [], () => inn.race(returning, booking))
    if answers[0] == "ok" {
      expect answers[1] == sold_out
        and inn.rooms(inn.double, march(11), march(12)) == ["2 0 1", "0 2 1"]
    } else {
      expect answers == [sold_out, "ok"]
        and inn.rooms(inn.double, march(11), march(12)) == ["3 0 0", "0 2 1"]
    }
  })
}

// ## Against the manager

test "a booking races the manager, who is giving up its room" with scenarios {
  set_time_limit(2m)
  play(() => {
    inn = open_inn()
    _ = inn.add_wedding(rooms: 2)
    saved = listed_room(inn.manager, inn.double).details
    lowering = Server.rooms.update(inn.double, Edit.of(saved, RoomDetails { ..saved, count: 2 }))
    booking = inn.to_book(inn.double, march(12), march(13))

    answers = simulate(only: [], () => inn.race(booking, lowering))
    if answers[0] == "ok" {
      expect answers[1] == "The hotel needs 3 Double rooms on Fri, Mar 12 for its stays and blocks."
      expect inn.rooms(inn.double, march(12), march(13)) == ["0 2 1", "1 2 0"]
    } else {
      expect answers == [sold_out, "ok"]
      expect inn.rooms(inn.double, march(12), march(13)) == ["0 2 0", "0 2 0"]
    }
  })
}

test "a booking races the manager, who is adding its room to a block" with scenarios {
  set_time_limit(2m)
  play(() => {
    inn = open_inn()
    growing = inn.to_edit_block(inn.add_wedding(rooms: 2), typed => { typed.lines[0].rooms = 3 })
    booking = inn.to_book(inn.double, march(12), march(13))

    answers = simulate(only: [], () => inn.race(booking, growing))
    if answers[0] == "ok" {
      expect answers[1].contains("2 Double rooms to spare on Fri, Mar 12")
      expect inn.rooms(inn.double, march(12), march(13)) == ["0 2 1", "1 2 0"]
    } else {
      expect answers == [sold_out, "ok"]
      expect inn.rooms(inn.double, march(12), march(13)) == ["0 3 0", "0 3 0"]
    }
  })
}

test "a wedding guest races the manager, who is taking their night out of the block"
    with scenarios {
  set_time_limit(2m)
  play(() => {
    inn = open_inn()
    wedding = inn.add_wedding()
    shrinking = inn.to_edit_block(wedding, typed => { typed.arrival = march(13) })
    booking = inn.to_book(inn.double, march(12), march(13), wedding)

    answers = simulate(only: [], () => inn.race(booking, shrinking))
    if answers[0] == "ok" {
      expect answers[1].contains("already booked 1 Double room from this block on Fri, Mar 12")
      expect inn.rooms(inn.double, march(12), march(13)) == ["1 1 1", "1 2 0"]
    } else {
      expect answers == [quote_is_old, "ok"]
      expect inn.rooms(inn.double, march(12), march(13)) == ["3 0 0", "1 2 0"]
    }
  })
}

test "a wedding guest races the manager, who is raising the block's rate" with scenarios {
  set_time_limit(2m)
  play(() => {
    inn = open_inn()
    wedding = inn.add_wedding()
    raising = inn.to_edit_block(wedding, typed => { typed.lines[0].rate = 95 })
    booking = inn.to_book(inn.double, march(12), march(13), wedding)

    answers = simulate(only: [], () => inn.race(booking, raising))
    if answers == ["ok", "ok"] {
      expect inn.bill(1001) == "12: $80 from Lee wedding = $80"
      expect inn.rooms(inn.double, march(12), march(13)) == ["1 1 1", "1 2 0"]
    } else {
      expect answers == [quote_is_old, "ok"]
      expect inn.rooms(inn.double, march(12), march(13)) == ["1 2 0", "1 2 0"]
    }
  })
}

test "a wedding guest races the manager, who is deleting the block" with scenarios {
  set_time_limit(2m)
  play(() => {
    inn = open_inn()
    booking = inn.to_book(inn.double, march(12), march(13), inn.add_wedding())
    deleting = Server.blocks.delete(Seen.of(inn.wedding_head()))

    answers = simulate(only: [], () => inn.race(booking, deleting))
    if answers[0] == "ok" {
      expect answers[1].contains("its block can't be deleted")
      expect inn.rooms(inn.double, march(12), march(13)) == ["1 1 1", "1 2 0"]
    } else {
      expect answers == ["That block has been deleted.", "ok"]
      expect inn.rooms(inn.double, march(12), march(13)) == ["3 0 0", "3 0 0"]
    }
  })
}

// ## Against a deadline

// The job takes up to 2 s to notice that the clock has moved. So with no warning, it's late.
fn go_to(moment: Moment, warning: Duration) {
  move_clock_to(moment - warning)
  wait(warning)
}

fn Inn.booked_at(self, number: Int) -> Moment {
  @manager.send(Server.history.of_stay(number))[0].at
}

test "at the deadline, a wedding guest and a stranger race for the only room" with scenarios {
  set_time_limit(3m)
  play(() => {
    inn = open_inn()
    set_room(inn.manager, inn.double, 1, 100)
    stranger = inn.to_book(inn.double, march(12), march(13))
    guest = inn.to_book(inn.double, march(12), march(13), inn.add_wedding(rooms: 1))

    lead = each(1s, 3ms, 2ms, 1ms, 0ms)
    go_to(lee_deadline() - lead, each(3s, 0s))
    sim.set_max_delay(2ms)
    answers = simulate(only: [], () => inn.race(guest, stranger))
    if lead == 1s { expect answers[0] == "ok" }
    if lead == 0ms { expect answers[1] == "ok" }

    wait(4s)
    if answers[0] == "ok" {
      expect answers[1] == sold_out and inn.booked_at(1001) < lee_deadline()
      expect inn.bill(1001) == "12: $80 from Lee wedding = $80"
    } else if answers[1] == "ok" {
      expect [sold_out, quote_is_old].has(answers[0]) and inn.booked_at(1001) >= lee_deadline()
      expect inn.bill(1001) == "12: $100 = $100"
    } else {
      expect answers == [quote_is_old, sold_out]  // One came too late, and the other too soon.
    }

    expect inn.rooms(inn.double, march(12), march(13))
      == [if answers.has("ok") { "0 0 1" } else { "1 0 0" }, "1 0 0"]
  })
}

test "a room that's given back at the deadline ends up on sale" with scenarios {
  set_time_limit(3m)
  play(() => {
    inn = open_inn()
    number = inn.book(inn.double, march(12), march(14), inn.add_wedding())
    (canceling, other) = (inn.to_cancel(number), inn.to_book(inn.double, march(12), march(13)))

    go_to(lee_deadline() - each(1s, 2ms, 0ms), each(3s, 0s))
    expect simulate(only: [], () => inn.race(canceling, other)) == ["ok", "ok"]
    wait(4s)
    expect inn.rooms(inn.double, march(12), march(13)) == ["2 0 1", "3 0 0"]
  })
}

test "at the deadline, a stranger races the manager, who is putting it off" with scenarios {
  set_time_limit(3m)
  play(() => {
    inn = open_inn()
    stranger = inn.to_book(inn.double, march(12), march(13))
    wedding = inn.add_wedding(rooms: 3)
    postponing = inn.to_edit_block(wedding, typed => { typed.deadline_date = march(6) })

    go_to(lee_deadline(), each(3s, 0s))
    answers = simulate(only: [], () => inn.race(stranger, postponing))
    wait(4s)
    if answers[0] == "ok" {
      expect answers[1].contains("2 Double rooms to spare on Fri, Mar 12")
      expect inn.rooms(inn.double, march(12), march(13)) == ["2 0 1", "3 0 0"]
        and not inn.wedding_head().is_open
    } else {
      expect answers == [sold_out, "ok"]
      expect inn.rooms(inn.double, march(12), march(13)) == ["0 3 0", "0 3 0"]
        and inn.wedding_head().is_open
    }
  })
}

test "a block is released even if the server crashes or its disk fails at the deadline"
    with scenarios {
  set_time_limit(3m)
  play(() => {
    inn = open_inn()
    _ = inn.book(inn.double, march(12), march(13), inn.add_wedding())
    go_to(lee_deadline() - 1s, 3s)
    simulate(() => wait(2s))
    expect becomes_true(2m, () => inn.rooms(inn.double, march(12), march(13)) == ["2 0 1", "3 0 0"])
    wait(2m)
    expect inn.is_release_saved()
  })
}

// ## Against a season

test "a booking races the manager, who is setting a minimum that it doesn't meet" with scenarios {
  set_time_limit(2m)
  play(() => {
    inn = open_inn()
    adding = Server.seasons.add(season("Fair", march(12), march(14), inn.double, minimum: 2))
    booking = inn.to_book(inn.double, march(12), march(13))

    answers = simulate(only: [], () => inn.race(booking, adding))
    if answers == ["ok", "ok"] {
      expect inn.bill(1001) == "12: $100 = $100"
    } else {
      expect answers == ["That stay is too short. Fair has a minimum of 2 nights.", "ok"]
      expect inn.rooms(inn.double, march(12)) == ["3 0 0"]
    }
  })
}

test "of two overlapping seasons that are added at once, just one is saved" with scenarios {
  set_time_limit(2m)
  play(() => {
    inn = open_inn()
    fair = Server.seasons.add(season("Fair", march(12), march(14), inn.double))
    races = Server.seasons.add(season("Races", march(14), march(16), inn.double))

    answers = simulate(only: [], () => inn.race(fair, races))
    saved = inn.manager.send(Server.seasons.list()).map(it => it.name)
    if answers[0] == "ok" {
      expect answers[1].contains("overlaps Fair") and saved == ["Fair"]
    } else {
      expect answers[0].contains("overlaps Races") and answers[1] == "ok" and saved == ["Races"]
    }
  })
}

test "a new season races the removal of its room type" with scenarios {
  set_time_limit(2m)
  play(() => {
    inn = open_inn()
    adding = Server.seasons.add(season("Fair", march(12), march(14), inn.suite))
    removing = Server.rooms.remove(Seen.of(listed_room(inn.manager, inn.suite)))

    answers = simulate(only: [], () => inn.race(adding, removing))
    if answers[0] == "ok" {
      expect answers[1].contains("Fair prices that room type")
    } else {
      expect answers == ["That room type has been removed.", "ok"]
    }
  })
}
