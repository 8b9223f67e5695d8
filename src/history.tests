import calls { Edit }
import server/scenarios
import ./account
import ./helpers { booked, clerk, open_inn, to_cancel, to_change }
import ./main { play }
import ./stays { GuestDetails }

test "a stay's history has each change, but not a save that changed nothing" with scenarios {
  play(() => {
    (inn, ann, bo) = (open_inn(), clerk("ann"), clerk("bo"))
    number = booked(ann, inn.double, 3, 5)
    for _ in 0..2 { bo.send(to_change(bo, number, inn.double, 3, 6)) }
    guest = ann.send(Server.stays.guest(number))
    _ = ann.send(Server.stays.update_guest(number, Edit.of(guest, GuestDetails {
      ..guest,
      notes: "Cot",
    })))

    bo.send(to_cancel(bo, number))

    entries = ann.send(Server.history.of_stay(number))
    expect entries.map(entry => "{entry.clerk} {entry.event.name} {entry.total}")
      == ["bo canceled 0.00", "ann guest_edited 300.00", "bo changed 300.00", "ann booked 200.00"]
  })
}

test "a clerk can't put their cancellation under a colleague's name" with scenarios {
  play(() => {
    (inn, ann, bo) = (open_inn(), clerk("ann"), clerk("bo"))
    number = booked(bo, inn.double, 3, 5)
    ann.send(to_cancel(ann, number))
    expect ann.send(Server.account.rename(Edit.of("ann", "bo"))) fails e
      and e.message.contains("already has that name")
    expect bo.send(Server.history.of_stay(number)).map(entry => entry.clerk) == ["ann", "bo"]
  })
}
