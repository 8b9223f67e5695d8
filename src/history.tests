import calls { Edit }
import server/scenarios
import ./inn { open_inn }
import ./main { play }
import ./people { clerk }
import ./stays { GuestDetails, booked, to_cancel, to_change }

test "a stay's history has each change, but not a save that changed nothing" with scenarios {
  play(() => {
    (inn, ann, bo) = (open_inn(), clerk("ann"), clerk("bo"))
    number = booked(ann, inn.double, 3, 5)
    for _ in 0..2 { bo.send(to_change(bo, number, inn.double, 3, 6)) }
    guest = ann.send(Server.stays.guest(number))
    _ = ann.send(Server.stays.update_guest(number, Edit.of(guest, GuestDetails {
      ..guest,
      notes: "Cot",
    })))

    bo.send(to_cancel(bo, number))

    entries = ann.send(Server.history.of_stay(number))
    expect entries.map(entry => "{entry.clerk} {entry.event.name} {entry.total}")
      == ["bo canceled 0.00", "ann guest_edited 300.00", "bo changed 300.00", "ann booked 200.00"]
  })
}
