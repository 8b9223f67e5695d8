// Extending, shortening or moving a stay, with what that does to its price.
import calls
import router
import time { Date }
import widgets/toasts
import ../../share/bill { Item }
import ../../share/dates { days_after }
import ../../src/listing
import ../../src/quotes
import ../../src/stays { Booking, Request }
import ./bill_table { BillTable }
import ./layout { Desk, Field }
import ./parts { Amount }
import ./quote_views { RoomPicker, WhenBookable }
import ./quoting { form_quotes }
import ./words

view ChangeScreen(number: Int) at "/stays/{number}/change" in Desk {
  live stay = await Server.listing.one(number)
  live booking = await Server.stays.booking(number)
  var first_seen = as_booked(@booking)

  <title>"Change stay {number}"</title>
  <header>
    <hgroup>
      <h1>"Change {@stay.guest}'s stay"</h1>
      <p>
        "Now {@stay.room_name}, {words.span(@stay.arrival, @stay.departure)}. Unchanged nights keep their price."
      </p>
    </hgroup>
    <button on.click={router.push("/stays/{number}")}>"Leave it as it is"</button>
  </header>
  if @booking.is_canceled {
    <p class="alert warning" role="alert">"This stay has been canceled."</p>
    return
  }
  if as_booked(@booking) != @first_seen {
    <p class="alert warning" role="alert">
      "This stay has just been changed, so the form has started over from how it is now."
    </p>
  }

  // Without the key, the old dates would stay in the form, and saving would undo the other change.
  <ChangeForm
    key={as_booked(@booking)}
    booking={@booking}
    has_begun={@stay.status is :staying | :leaving | :past}
  />
}

fn as_booked(booking: Booking) -> Request {
  Request {
    room_type: booking.room_type,
    arrival: booking.dates.arrival,
    departure: booking.dates.departure,
  }
}

view ChangeForm(booking: Booking, has_begun: Bool) {
  var typed = as_booked(booking)

  // An arrival that was typed before the stay began can no longer be saved.
  live request = if has_begun {
    Request { ..@typed, arrival: booking.dates.arrival }
  } else {
    @typed
  }

  live latest = Server.quotes.for_change(booking.number, @request.arrival, @request.departure)
  live quoted = form_quotes(@latest, @latest.failure, @request.room_type)

  <div class="with-aside with-quote">
    <div class="stack">
      <div class="fields">
        <Field
          label="Arrival"
          form="change"
          type="date"
          required
          disabled={has_begun}
          value={@request.arrival}
          on.change={@typed.arrival = value}
        />
        <Field label="Departure" form="change" type="date" required value={edit @typed.departure}/>
      </div>
      <NightButtons arrival={@request.arrival} departure={edit @typed.departure}/>
      <RoomPicker quoted={@quoted} room_type={edit @typed.room_type}/>
    </div>
    <aside class="card stack">
      <h2>"Nights and price"</h2>
      <WhenBookable quoted={@quoted}>
        <Confirmation
          key={@request}
          booking={booking}
          request={@request}
          items={@quoted.items}
          is_stale={@quoted.is_stale}
        />
      </WhenBookable>
    </aside>
  </div>
}

view NightButtons(arrival: Date, edit departure: Date) {
  <div class="row">
    <button
      class="small end"
      disabled={@departure <= days_after(arrival, 1)}
      on.click={@departure = days_after(@departure, -1)}
    >
      "One night fewer"
    </button>
    <button class="small" on.click={@departure = days_after(@departure, 1)}>
      "One more night"
    </button>
  </div>
}

view Confirmation(booking: Booking, request: Request, items: List<Item>, is_stale: Bool) {
  live stay = calls.deciding_on(booking)
  live price = calls.deciding_on(items)
  live difference = bill.total(items) - bill.total(booking.items)
  live is_changed = items != booking.items

  <form
    id="change"
    on.submit={
      await Server.stays.change(@stay.seen, request, @price.seen)
      toasts.show("Stay {booking.number} has been changed.", kind: :success)
      router.push("/stays/{booking.number}")
    }
  >
    <BillTable items={items} agreed={copy booking.items}/>
    if @difference != 0 {
      <p class="difference">
        <strong>
          <Amount of={@difference.abs()}/> if @difference > 0 { " more" } else { " less" }
        </strong>
        " than the " <Amount of={bill.total(booking.items)}/> " that was agreed."
      </p>
    }
    <button class="primary" disabled={is_stale or not @is_changed}>"Save the change"</button>
  </form>
}
