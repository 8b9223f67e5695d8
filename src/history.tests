import calls { Edit }
import server/scenarios
import ./account
import ./helpers { clerk, march, open_inn }
import ./main { play }
import ./stays { GuestDetails }

test "a stay's history has each change, but not a save that changed nothing" with scenarios {
  play(() => {
    (inn, ann, bo) = (open_inn(), clerk("ann"), clerk("bo"))
    number = inn.book(inn.double, march(3), march(5), by: ann)
    for _ in 0..2 { inn.change(number, inn.double, march(3), march(6), by: bo) }
    guest = ann.send(Server.stays.guest(number))
    _ = ann.send(Server.stays.update_guest(number, Edit.of(guest, GuestDetails {
      ..guest,
      notes: "Cot",
    })))

    inn.cancel(number, by: bo)

    entries = ann.send(Server.history.of_stay(number))
    expect entries.map(entry => "{entry.clerk} {entry.event.name} {entry.total}")
      == ["bo canceled 0.00", "ann guest_edited 300.00", "bo changed 300.00", "ann booked 200.00"]
  })
}

test "a clerk can't put their cancellation under a colleague's name" with scenarios {
  play(() => {
    (inn, ann, bo) = (open_inn(), clerk("ann"), clerk("bo"))
    number = inn.book(inn.double, march(3), march(5), by: bo)
    inn.cancel(number, by: ann)
    expect ann.send(Server.account.rename(Edit.of("ann", "bo"))) fails e
      and e.message.contains("already has that name")
    expect bo.send(Server.history.of_stay(number)).map(entry => entry.clerk) == ["ann", "bo"]
  })
}
