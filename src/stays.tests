import calls { ExportCall }
import tasks
import server/scenarios { TestClient, anonymous, kill, start, wait }
import ./deadlines { until_deadline }
import ./hotel { set_hotel }
import ./inn { march, open_inn }
import ./main { play }
import ./people { clerk }
import ./quotes { Quote, in_brief }
import ./rooms { set_room }

fn items_for(room_type: Str, offered: [Quote]) -> Seen<List<Item>> {
  Seen.of(
    copy (offered.first_where(it => it.room_type == room_type) else panic("not quoted")).items
  )
}

// Gets a quote for two days in March, and returns the call that would book it.
pub fn to_book(
  client: TestClient,
  room_type: Str,
  arrival: Int,
  departure: Int,
  party: Text? = none,
  name: Str = "Ida Marsh",
) -> ExportCall<Int> {
  request = Request { room_type, arrival: march(arrival), departure: march(departure) }
  offered = client.send(Server.quotes.for_booking(request.arrival, request.departure, party))
  Server.stays.book(request, party, items_for(room_type, offered), GuestDetails { name })
}

pub fn booked(
  client: TestClient,
  room_type: Str,
  arrival: Int,
  departure: Int,
  party: Text? = none,
  name: Str = "Ida Marsh",
) -> Int {
  client.send(to_book(client, room_type, arrival, departure, party, name))
}

pub fn nights_of(client: TestClient, number: Int) -> List<Text> {
  in_brief(client.send(Server.stays.booking(number)).items)
}

// ## Booking

test "a wedding guest takes blocked rooms while they last, and then free ones" with scenarios {
  play(() => {
    (inn, ann) = (open_inn(), clerk("ann"))
    wedding = inn.add_wedding(rooms: 1)
    _ = booked(ann, inn.double, 11, 13, wedding)
    expect inn.doubles(11, 14) == ["2 0 1", "2 0 1", "2 1 0", "3 0 0"]

    second = booked(ann, inn.double, 12, 15, wedding)
    expect nights_of(ann, second)
      == ["12 general 100.00", "13 Lee wedding 80.00", "14 general 100.00"]
    expect inn.doubles(11, 14) == ["2 0 1", "1 0 2", "2 0 1", "2 0 1"]
  })
}

test "four clerks race for the last free room, and one gets it" with scenarios {
  set_time_limit(2m)
  play(() => {
    inn = open_inn()
    _ = inn.add_wedding(rooms: 2)
    clerks = ["ann", "bo", "cy", "di"].map(name => clerk(name))
    call = to_book(inn.manager, inn.double, 11, 13)
    replies = simulate(only: [], () => tasks.map_index(clerks.size, i => clerks[i].post_call(call)))
    expect replies.count(reply => reply.status() == 200) == 1
    expect replies.count(reply => reply.contains("No Double room is free on Fri, Mar 12.")) == 3
    expect inn.doubles(11, 13) == ["2 0 1", "0 2 1", "1 2 0"]
  })
}

test "a stay isn't booked at a price that the clerk wasn't shown" with scenarios {
  play(() => {
    (inn, ann) = (open_inn(), clerk("ann"))
    call = to_book(ann, inn.double, 11, 13, inn.add_wedding())
    if each(true, false) { set_room(inn.manager, inn.double, 3, 130) } else { wait(until_deadline) }
    expect ann.send(call) fails e and e.message.contains("has changed since you saw it")
    expect inn.doubles(11, 11) == ["3 0 0"]
  })
}

test "a stay is booked once, even if the server crashes or its disk fails" with scenarios {
  set_time_limit(3m)
  play(() => {
    inn = open_inn()
    (client, call) =
      (inn.manager.with_header("idempotency-key", "k1"), to_book(inn.manager, inn.double, 3, 4))
    _ = simulate(() => client.post_call(call))
    expect client.send(call) == 1001
    kill()
    start([])
    expect inn.doubles(3, 4) == ["2 0 1", "3 0 0"]
  })
}

test "a stranger can't read a guest's details, or book" with scenarios {
  play(() => {
    inn = open_inn()
    number = booked(inn.manager, inn.double, 3, 4)
    expect anonymous().send(Server.stays.guest(number)) fails e and e.kind is :signed_out
    expect anonymous().send(to_book(inn.manager, inn.double, 3, 4)) fails e
      and e.kind is :signed_out
  })
}

test "the currency is fixed once a price has been agreed" with scenarios {
  play(() => {
    inn = open_inn()
    _ = booked(inn.manager, inn.double, 3, 4)
    expect set_hotel(inn.manager, "UTC", :eur) fails e and e.message.contains("currency")
  })
}
