// Offers to bring a canceled stay back, or says why that can't be done.
import calls
import widgets/dialog
import widgets/toasts
import ../../share/bill { Item }
import ../../src/quotes
import ../../src/stays { Booking }
import ./bill_table { BillTable }
import ./quote_views { HeldFor }
import ./quoting { verdict }
import ./words

pub view CanceledStay(guest_name: Str, booking: Booking) {
  live answer = Server.quotes.for_bringing_back(booking.number)

  <p class="empty">"This stay was canceled, and its rooms were given back."</p>
  if @answer.failure is some(failure) {
    <p class="alert warning screen-only" role="alert">{failure.message}</p>
  } else if @answer is some(:refusal(reason)) {
    <Refusal>{reason}</Refusal>
  } else if @answer is some(:offer(quote)) {
    match verdict(quote) {
      :sold_out(first, _) => <Refusal>{words.no_room(quote.name, first)}</Refusal>
      :held(first, _, weddings) => <Refusal>
        "{words.no_room(quote.name, first)} Held " <HeldFor weddings={weddings}/> "."
      </Refusal>
      :too_short(minimum) => <Refusal>{minimum.refusal()}</Refusal>
      :bookable => <BringBackButton guest_name={guest_name} booking={booking} items={quote.items}/>
    }
  }
}

view Refusal(children: view()) {
  <p class="alert warning screen-only" role="alert">
    <span>"It can't be brought back. " children()</span>
  </p>
}

view BringBackButton(guest_name: Str, booking: Booking, items: List<Item>) {
  var is_asking = false

  <button class="primary bring-back screen-only" on.click={@is_asking = true}>"Bring back"</button>
  if @is_asking {
    <Question
      guest_name={guest_name}
      booking={booking}
      items={items}
      on.close={@is_asking = false}
    />
  }
}

view Question(guest_name: Str, booking: Booking, items: List<Item>, on.close) {
  live stay = calls.deciding_on(booking)
  live price = calls.deciding_on(items)

  <dialog.AlertDialog aria-label="Bring back this stay?" on.close={on.close()}>
    <form
      on.submit={
        await Server.stays.bring_back(@stay.seen, @price.seen)
        toasts.show("Stay {booking.number} has been brought back.", kind: :success)
      }
    >
      <h2>"Bring back {guest_name}'s stay?"</h2>
      <BillTable items={items}/>
      <footer>
        <button type="button" on.click={on.close()}>"Leave it canceled"</button>
        <button class="primary">"Bring it back"</button>
      </footer>
    </form>
  </dialog.AlertDialog>
}
