// Booking a stay. The address has the dates, the room type and the wedding, so a link can fill them
// in, and Back or a reload finds them again. The `key={1}` lets Stet put the guest's details back.
import calls
import router
import time { Date }
import widgets/toasts
import ../../share/bill { Item }
import ../../share/dates { Dates, days_after }
import ../../src/blocks { BlockHead }
import ../../src/hotel
import ../../src/quotes
import ../../src/stays { GuestDetails, Request }
import ./bill_table { BillTable }
import ./layout { Desk, Field }
import ./quote_views { RoomPicker, WhenBookable }
import ./quoting { form_quotes }
import ./words

view BookScreen(
  edit arrival: Date? = none,
  edit departure: Date? = none,
  edit room: Text = "",
  edit wedding: Text? = none,
) at "/book" in Desk {
  live tonight = await Server.hotel.tonight()
  live weddings = await Server.blocks.upcoming()
  var opened_on = @tonight  // so that the dates don't move under the clerk when the day turns
  live first = @arrival else @opened_on
  live last = @departure else days_after(@first, 1)
  live request = Request { room_type: @room, arrival: @first, departure: @last }
  live latest = Server.quotes.for_booking(@first, @last, @wedding)
  live quoted = form_quotes(@latest, @latest.failure, @room)

  <title>"Book a stay"</title>
  <h1>"Book a stay"</h1>
  <div class="with-aside with-quote">
    <div class="stack" key={1}>
      <div class="fields">
        <Field
          label="Arrival"
          form="booking"
          type="date"
          required
          value={@first}
          on.change={@arrival = value}
          on.blur={@departure = max(@last, days_after(@first, 1))}
        />
        <Field
          label="Departure"
          form="booking"
          type="date"
          required
          value={@last}
          on.change={@departure = value}
        />
      </div>
      <PartyField party={edit @wedding} weddings={@weddings}/>
      <RoomPicker quoted={@quoted} room_type={edit @room}/>
      <div class="fields">
        <Field label="Guest's name" form="booking" name="name" required autocomplete="off"/>
        <Field label="Phone or email" form="booking" name="contact" autocomplete="off"/>
      </div>
      <label>"Notes" <textarea form="booking" name="notes"></textarea></label>
    </div>
    <aside class="card stack">
      <h2>"Nights and price"</h2>
      <WhenBookable quoted={@quoted}>
        <Confirmation
          key={(@request, @wedding)}
          request={@request}
          party={@wedding}
          items={@quoted.items}
          is_stale={@quoted.is_stale}
        />
      </WhenBookable>
    </aside>
  </div>
}

// A price that changes under the clerk's eyes stops their next press. This view starts over when
// they ask for something else, so that a quote that they've left behind stops nothing.
view Confirmation(request: Request, party: Text?, items: List<Item>, is_stale: Bool) {
  live price = calls.deciding_on(items)

  <form
    id="booking"
    on.submit={
      number = await Server.stays.book(request, party, @price.seen, form)
      toasts.show("Stay {number} is booked.", kind: :success)
      router.push("/stays/{number}")
    }
  >
    <BillTable items={items}/>
    <button class="primary" disabled={is_stale}>"Book this stay"</button>
  </form>
}

view PartyField(edit party: Text?, weddings: List<BlockHead>) {
  <div>
    <label>
      "Wedding party"
      <select value={edit @party}>
        <option value="">"None"</option>
        for wedding in weddings { <option value={wedding.id}>{wedding.name}</option> }
      </select>
    </label>
    if weddings.first_where(it => it.id == @party) is some(wedding) {
      <small class="under">
        if wedding.is_open {
          Dates { arrival, departure } = wedding.dates
          "Its block covers {words.nights(arrival, departure)} from {words.day(arrival)}. Other nights come from general stock."
        } else {
          "Its block has been released, so every night comes from general stock."
        }
      </small>
    }
  </div>
}
