import server/scenarios
import ../share/dates { days_after }
import ./helpers { add_room, clerk, december, february, lee_deadline, march, open_inn, wait_until }
import ./main { play }

test "two weddings can't hold the same room" with scenarios {
  play(() => {
    inn = open_inn()
    first = inn.add_wedding(rooms: 2)
    expect inn.add_wedding(rooms: 2) fails e
      and e.message
        == "The hotel has 1 Double room to spare on Fri, Mar 12, and this block needs 2."
    inn.edit_block(first, typed => { typed.lines[0].rooms = 1 })
    _ = inn.add_wedding(rooms: 2)
    expect inn.edit_block(first, typed => { typed.lines[0].rooms = 2 }) fails e
      and e.message.contains("to spare")
  })
}

test "each mistake in a block is explained" with scenarios {
  play(() => {
    inn = open_inn()
    usual = inn.wedding_terms()
    mistakes = [
      (Terms { ..usual, departure: march(12) }, "after the arrival"),
      (Terms { ..usual, departure: december(31, year: 9999) }, "up to 31 nights"),
      (Terms { ..usual, deadline_date: february(28) }, "already passed"),
      (Terms { ..usual, deadline_date: march(13) }, "after the day of arrival"),
      (Terms { ..usual, lines: usual.lines + usual.lines }, "listed twice"),
      (Terms { ..usual, lines: [TermsLine { room_type: "attic", rooms: 1, rate: 5 }] }, "removed"),
      (inn.wedding_terms(rooms: 0), "at least one room"),
    ]
    for (typed, reason) in mistakes {
      expect inn.manager.send(Server.blocks.add(typed)) fails e and e.message.contains(reason)
    }
  })
}

test "a block's limit counts the rooms of all its types" with scenarios {
  play(() => {
    inn = open_inn()
    var typed = Terms { ..inn.wedding_terms(rooms: 1), departure: days_after(march(12), 31) }
    tower = add_room(inn.manager, "Tower", 500, 100)
    typed.lines.push(TermsLine { room_type: tower, rooms: 500, rate: 80 })
    expect inn.manager.send(Server.blocks.add(typed)) fails e
      and e.message == "A block can hold up to 15,500 room nights."
  })
}

test "a block can't shrink, move or go from under its guests, who keep their rate" with scenarios {
  play(() => {
    inn = open_inn()
    id = inn.add_wedding()
    (number, _) = (
      inn.book(inn.double, march(12), march(13), id),
      inn.book(inn.double, march(12), march(13), id),
    )
    reason = "The party has already booked 2 Double rooms from this block on Fri, Mar 12."
    expect inn.edit_block(id, typed => { typed.lines[0].rooms = 1 }) fails e and e.message == reason
    expect inn.edit_block(id, typed => { typed.arrival = march(13) }) fails e
      and e.message == reason
    expect inn.manager.send(Server.blocks.delete(Seen.of(inn.wedding_head()))) fails e
      and e.message.contains("can't be deleted")

    inn.edit_block(id, typed => {
      typed.lines[0] = TermsLine { room_type: inn.double, rooms: 3, rate: 95 }
    })

    expect inn.rooms(inn.double, march(12), march(13)) == ["0 1 2", "0 3 0"]
    expect inn.bill(number) == "12: $80 from Lee wedding = $80"
  })
}

test "a released block can't take back rooms that have been sold" with scenarios {
  play(() => {
    inn = open_inn()
    id = inn.add_wedding(rooms: 3)
    wait_until(lee_deadline())
    _ = inn.book(inn.double, march(13), march(14))
    expect inn.edit_block(id, typed => { typed.deadline_date = march(9) }) fails e
      and e.message.contains("to spare on Sat, Mar 13")
    expect inn.rooms(inn.double, march(12), march(13)) == ["3 0 0", "2 0 1"]
  })
}

test "a clerk can't add or edit a block" with scenarios {
  play(() => {
    (inn, ann) = (open_inn(), clerk("ann"))
    (id, typed) = (inn.add_wedding(), inn.wedding_terms(rooms: 1))
    change = Edit.of(inn.manager.send(Server.blocks.terms(id)), typed)
    expect ann.send(Server.blocks.add(typed)) fails e and e.kind is :forbidden
    expect ann.send(Server.blocks.update(id, change)) fails e and e.kind is :forbidden
  })
}
